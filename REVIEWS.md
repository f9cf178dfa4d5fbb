# Reviews

## 2027-01-08, second review, at dc283c1
No new bug was found. The code is the same as in the first review, below, and its two bugs still happen. This one looked where that one didn't.

### For the owner to decide
The program keeps to README.md and NOTES.md in each of these.
1. **Two stray quotes can drop a product with no warning.** Here they're ditto marks, typed by hand in a column that's ignored:

       name,target,ceiling,category,shipping,voucher,notes
       Keripik tempe,8000,15000,food,,,new recipe
       Keripik pisang,9000,15000,food,,,"
       Keripik singkong,7000,15000,food,,,"

   With sample/marketplace.json, Keripik singkong is left out, the report says "Products priced: 2 of 2", and the exit code is 0. That's the right reading of CSV, where all between the quotes is one cell, and a spreadsheet wouldn't save a ditto mark that way. Should the report say when a cell has swallowed a line that looks like a product?
2. **`--all-dips` has no limit on memory either, and README.md gives only its time.** With uncapped fees of 8.25% and 4%, the second rounded up, a step of Rp1 and a ceiling of Rp1 billion, one product has 2.5 million dips. That took 29 s, with peaks of about 500 MB in the program and 500 MB in its Python. Memory grows with the dips, and nothing is printed until the end, so a run that uses it all up would give no report. When the Python was killed during a call, there was a panic and exit code 101, which README.md doesn't list. No figure was shown. Is it enough to say so in README.md?
3. **Thousands of bands are slow for orders of several units.** Take a table of flat fees with 3,000 bands each: commission rises by Rp500 every Rp10.000, and shipping by Rp300 every Rp7.000. With a ceiling of Rp10 million, one product took 3 s for one unit, and 131 s for 1 to 10 units. With 1,000 bands each, it took 0.6 s and 19 s. It isn't counted as a bug, since a marketplace is unlikely to have so many. Does any?

### What was tried
- 4,000 generated products' files, most of them then damaged by a character or two or cut short, against Python's CSV reader. They had all four separators, shuffled columns and awkward quoted text. No accepted file was read differently. The program refused 61 that Python takes, for a stray quote or a lone CR.
- The marketplace's file with Indonesian thousands marks in amounts, as in `100.000`, and with nulls, quoted numbers, exponents, and a category repeated by way of an escape. Each was refused or read rightly.
- A name of 10 MB, 100,000 extra columns, 3 million blank rows, Excel's `sep=;` line, and names with emoji, line breaks and marks that turn the text's direction.
- Where it runs: an empty or odd environment, a link on the PATH, a moved or renamed program, closed standard streams, a file name that isn't UTF-8, and 40 runs at once. Also signals to the program and to its Python. Killing the Python between calls left the report the same.
- Twenty ways to write the options, prices and targets of Rp0, and the largest markup, step and flat fees together.
- README.md's times for `--all-dips` and for fees of nearly 100%, which held, and the 15 given cases, which pass.

README.md's "How sure it is" wasn't checked again, as the issue asked.

## 2027-01-08, at 326b119
Two small bugs, both in reading the products' file. None was found in the prices, shortfalls, limits, dips or tag prices. The examples use sample/marketplace.json unless they say otherwise.

### Bugs
**1. A zero-width space beside a cell isn't ignored, and in the header it can give a price that falls short, with no warning.**

    printf 'name,target,ceiling,category,shipping,voucher,max_units\342\200\213\nKopi Toraja,70000,100000,food,gratis-ongkir,HEMAT10,3\n' > products.csv

- Input: README's Kopi Toraja, with U+200B after `max_units`, as pasted text can have. It can't be seen.
- Right answer: Rp85.600, for orders of 1 to 3 units. NOTES.md says that "spaces of any kind around a cell are ignored", and the program already takes a cell of just U+200B as empty.
- What it did: it exited with 0, priced one unit only, and suggested Rp77.700. Two units at that price leave Rp63.535 each, against a target of Rp70.000. U+FEFF and U+2060 do the same. In a row, `food` followed by U+200B stops the report with `the marketplace has no category "food"`, which looks untrue.

**2. A space beside a quoted cell gets the whole file refused.**

    name,target,ceiling,category,shipping,voucher
    "Kopi, Gayo" ,8000,15000,food,,

- Right answer: a new price of Rp9.700, by the same line of NOTES.md. The same space is ignored beside a cell without quotes.
- What it did: it exited with 2, and said "there's text after a cell's closing quote". With the space in front, as in `A, "8000", 15000`, it says to "put the whole cell in quotes", which it already is. No wrong figure is shown.

### For the owner to decide
These follow README.md or NOTES.md, but could hurt a merchant.
1. **A misspelled optional column is ignored.** With `max units` for `max_units`, Kopi Toraja gets the same Rp77.700 as in bug 1. The only sign is that the heading doesn't mention orders. Should the report name the columns that it ignored?
2. **A buyer who doesn't use the voucher can leave the merchant short.** Add a voucher `{"flat": 1000}`, and give it to a fashion product with no shipping and a target of Rp92.800. The new price is Rp100.000, "on target". Without the voucher, that sale is in the higher band and leaves Rp90.750. Is a voucher always applied?
3. **A tag price can be in a dip, and its row doesn't say so,** though an old price's would. Kemeja batik with a target of Rp86.000 and `--ending 0000` gets Rp100.000, which leaves Rp2.909 less than Rp99.900. The dip is listed below it.
4. **A file that's cut short in its last cell is accepted.** Cut the sample after its last comma, and Kopi Gayo loses its voucher and gets Rp154.000, where it should get no price. The report doesn't show which fees or voucher a product was priced with.
5. **A special case in the Python can go unnoticed.** In a copy whose Python paid Rp99.000 at Rp97.000, at the old price of Rp101.200 and at a dip's end, Rp103.300, Kemeja batik still got Rp98.100 and the same dips, with exit code 0. The owner has said that the arithmetic is fixed, so this matters only if that changes.

### What was tried
- About 5,700 generated marketplaces, with each whole report compared with a separate model that tries every price and order. They had rates up to 99.99%, vouchers up to 100%, ties, targets just in and out of reach, endings and `--all-dips`. None differed.
- About 4,900 more for time, with ceilings up to Rp10 billion and up to 100 units. None failed, or took over 1.3 s. 200,000 products took 35 s, 100 bands in each fee with 100 units took 4 s, and 20 million dips took under 4 minutes, which is within what README.md says.
- Odd files: byte-order marks, line ends, separators, quotes, control characters, repeated rows and headers, repeated JSON names, odd numbers, the largest amounts, pipes and links. Also bad endings, a full disk, a missing keeps.foreign, stray Python modules in the working folder, and a Python that disagrees at the new price.
- README.md's "How sure it is", against the claims. Two statements said too much, and are corrected:
  - The Python isn't compared with the copy at the old price, or at a dip's ends as such (5 above).
  - The claims about limits share `Listing.limited_to` with the code. In a copy where it allowed one unit too many, `stet prove` passed, and Kopi Bali's limit was 1 instead of 2. The tests caught it.
