# What the Merchant Keeps

This program tells a small Indonesian merchant what to charge on a marketplace. You give it the amount that you want to keep from each product. It finds the lowest price that leaves you that much after commission, vouchers and shipping contributions, and compares it with the price from the marketplace's old shortcut, which just adds a markup.

## An example
[sample/products.csv](sample/products.csv) lists four products. The *target* is what you want to keep for each unit, and the *ceiling* is the most that you're willing to charge for it.

    name,target,ceiling,category,shipping,voucher
    Keripik tempe,8000,15000,food,,
    Kemeja batik,88000,125000,fashion,gratis-ongkir,
    Kursi rotan,900000,1000000,furniture,gratis-ongkir,HEMAT10
    Kopi Gayo 1 kg,140000,160000,food,gratis-ongkir,HEMAT10

The fees are in [sample/marketplace.json](sample/marketplace.json), whose rates are made up. From the project's folder, build the program and run it on the two files:

    stet build -o tmp/keeps
    tmp/keeps sample/marketplace.json sample/products.csv

It prints this report:

    Keripik tempe: target Rp8.000, ceiling Rp15.000
      Old price  Rp9.200  leaves  Rp7.559  Rp441 short
      New price  Rp9.700  leaves  Rp8.038  Rp38 over; charge Rp500 more

    Kemeja batik: target Rp88.000, ceiling Rp125.000
      Old price  Rp101.200  leaves  Rp87.806  Rp194 short; in a dip
      New price   Rp98.100  leaves  Rp88.021  Rp21 over; charge Rp3.100 less
      ! Dip: charging Rp30.000 to Rp31.200 leaves up to Rp1.105 less than charging Rp29.900
      ! Dip: charging Rp100.000 to Rp103.300 leaves up to Rp2.909 less than charging Rp99.900

    Kursi rotan: target Rp900.000, ceiling Rp1.000.000
      Old price  Rp1.035.000  leaves  Rp963.750  Rp63.750 over; above the ceiling
      New price    Rp971.300  leaves  Rp900.050  Rp50 over; charge Rp63.700 less
      ! Dip: charging Rp30.000 to Rp31.200 leaves up to Rp1.106 less than charging Rp29.900
      ! Dip: charging Rp150.000 to Rp166.500 leaves up to Rp13.335 less than charging Rp149.900

    Kopi Gayo 1 kg: target Rp140.000, ceiling Rp160.000
      Old price  Rp161.000  leaves  Rp131.696  Rp8.304 short; above the ceiling
      No price: Rp3.717 short. The most you can keep within the ceiling is Rp136.283.
      ! Dip: charging Rp30.000 to Rp31.200 leaves up to Rp1.104 less than charging Rp29.900
      ! Dip: charging Rp150.000 to Rp160.000 leaves up to Rp13.671 less than charging Rp149.900

    Products priced: 3 of 4. Old prices that fall short: 3.
    Dips of only Rp1 are left out. --all-dips lists them.

- The *old price* is the shortcut's, and is shown only for comparison.
- The *new price* is the one to charge. If no price within your ceiling meets the target, the report gives the shortfall and suggests no price.
- A *dip* is a range of prices where charging more leaves you less, as it can where a dearer fee or a voucher starts. Rounding alone can make thousands of dips of Rp1, so those are listed only if you add `--all-dips`. The new price always takes them into account.

To build, you need Stet, Python 3.11 or later and a C compiler. If you move the program, keep the folder tmp/keeps.foreign beside it.

## The two files
Both files have to be UTF-8, and any other encoding is refused, so in Excel, save as "CSV UTF-8". Amounts are whole rupiah in plain digits (`85000`, not `85.000`), and go up to a trillion.

### The marketplace
The marketplace's file is JSON, and has these names:

| Name | Meaning |
|-|-|
| `markup_percent` | This is what the old shortcut adds to a target. |
| `min_price`, `price_step` | A *permitted* price is a multiple of the step, from the minimum up to and including the product's ceiling. Each is 1 if it's left out. |
| `commission` | This has a fee for each category. |
| `shipping` | This has a fee for each shipping program, if there are any. |
| `vouchers` | This has a discount for each code, if there are any. |

A voucher comes off first. If the order's total is `min_spend` or more, you give `percent` off that total, rounded down and limited to `cap`, plus `flat`. A voucher is always taken as used when the order qualifies.

A fee is charged on what the buyer pays after the voucher. Its `bands` rise by their `start`, from 0. The band that the amount falls in takes `percent` of all of it, limited to `cap`, plus `flat`. The fee's `rounding` is `down`, `up` or the default, `nearest`, where a half goes up.

In a band or a voucher, a missing `cap` means no cap, and any other missing number is 0. Percentages have up to two decimal places. They go up to 100, or for the markup, up to a million.

### The products
The products' file is CSV, and its cells can be separated by commas, semicolons, bars (`|`) or tabs. It needs the columns `name`, `target`, `ceiling`, `category`, `shipping` and `voucher`. The last three name entries in the marketplace's file, and a shipping or voucher cell may be empty. The columns `min_units` and `max_units` are optional, and the next section explains them. Spaces around a cell are ignored, even zero-width ones, whether or not it's quoted.

Any other column is ignored. The program can't tell a misspelled optional column from an extra one, so the end of the report gives the title of each column that wasn't read:

    Columns ignored: "SKU", "max units".

A cell in quotes can have several lines. The program can't tell ditto marks (`"`) from such a cell, so two of them swallow the products after the first mark, up to and including the one with the second. If the header or any product has a line break inside quotes, the report's last line says so, and the exit code is still 0:

    Rows that run over several lines: 1. The first starts on line 3, so check its quotes.

## Orders of several units
A product can allow orders from `min_units` to `max_units`:

    name,target,ceiling,category,shipping,voucher,min_units,max_units
    Kopi Toraja,70000,100000,food,gratis-ongkir,HEMAT10,,3
    Kopi Bali,50000,58000,food,gratis-ongkir,HEMAT10,1,5

Each is 1 to 100 in plain digits. A missing or empty minimum is 1, and a missing or empty maximum equals the minimum. The maximum can't be below the minimum, and the ceiling times the maximum can't be above a trillion.

An order is one sale, so vouchers, bands, caps and flat fees apply once, to its total. The *worst order* is the size that leaves least per unit, rounded down, and the smallest if several then tie. What a price *leaves* is that figure, throughout the report. Prices, targets and ceilings are still for one unit.

On the sample's fees, Rp77.700 would do for one bag of Kopi Toraja, but two bags qualify for the voucher. So the report begins like this:

    Kopi Toraja: target Rp70.000, ceiling Rp100.000, orders of 1 to 3 units
      Old price  Rp80.500  leaves  Rp65.848  Rp4.152 short
      New price  Rp85.600  leaves  Rp70.059  Rp59 over; charge Rp5.100 more
      Worst order at the old price: 2 units leave Rp131.696
      Worst order at the new price: 2 units leave Rp140.118
      ! Dip: charging Rp30.000 to Rp30.500 leaves up to Rp533 less than charging Rp29.900
      ! Dip: charging Rp50.000 to Rp54.400 leaves up to Rp3.663 less than charging Rp49.900
      ! Dip: charging Rp75.000 to Rp76.000 leaves up to Rp881 less than charging Rp74.900

    Kopi Bali: target Rp50.000, ceiling Rp58.000, orders of 1 to 5 units
      Old price  Rp57.500  leaves  Rp47.064  Rp2.936 short
      Worst order at the old price: 3 units leave Rp141.192
      No price: Rp2.524 short. The most you can keep within the ceiling is Rp47.476.
      Limiting orders to 2 units would reach the target.
      ! Dip: charging Rp30.000 to Rp32.700 leaves up to Rp2.286 less than charging Rp29.900
      ! Dip: charging Rp50.000 leaves Rp22 less than charging Rp49.900

The limit that's named for Kopi Bali is the highest `max_units` that would give a price, with the same minimum.

## Prices that end in 900
With `--ending DIGITS`, the report also suggests a *tag price*, which is the new price raised to the next one with that ending:

    tmp/keeps --ending 900 sample/marketplace.json sample/products.csv

Kemeja batik's part of the report now begins like this:

    Kemeja batik: target Rp88.000, ceiling Rp125.000
      Old price  Rp101.200  leaves  Rp87.806  Rp194 short; in a dip
      New price   Rp98.100  leaves  Rp88.021  Rp21 over; charge Rp3.100 less
      Tag price   Rp98.900  leaves  Rp88.749  Rp749 over; charge Rp2.300 less

The ending is one to six plain digits. Leading zeros count, so `000` asks for whole thousands, and a shorter price is read with zeros in front. A new price that has the ending is its own tag price. For orders of several units, the worst order at the tag price is shown too. You can use the option together with `--all-dips`.

A tag price always meets the target and is permitted. If the next price with the ending falls short in a dip, or isn't a multiple of the price step, the tag price is the first one after it that will do, however far that is. If there's none within the ceiling, the row is left out, and the report doesn't say why. So with the sample's step of Rp100, `--ending 99` never gives one.

## Exit codes
| Code | Meaning |
|-|-|
| 0 | The report was printed, even if a target is out of reach. |
| 1 | The old Python routine disagreed with the search, so there's no report. |
| 2 | A file or an option is bad. |
| 3 | The report couldn't be written. |
| 101 | The Python died during a call. |
| 141 | The output's pipe was closed, as it can be by `head`. |

## Time and memory
These times are rough, and depend on the machine. `--ending` adds little to them.

| On the sample's fees | Time | With `--all-dips` |
|-|-|-|
| 10,000 products of one unit, at the highest ceiling | 1 s | 2 s |
| 1,000 products of 1 to 10 units, with ceilings of Rp1 million | 2 s | 4 s |
| One product of 1 to 100 units, at the highest ceiling for that, Rp10 billion | 0.25 s | 0.25 s |
| 1,000 of those | 20 s | 36 s |

Other fees can take longer:
- With fees that add up to nearly 100%, one product of 1 to 100 units can take a few seconds.
- Thousands of bands are slow for orders of several units. With 3,000 bands in each fee and a ceiling of Rp10 million, a product takes about 2 s for one unit, and about 100 s for 1 to 10 units.
- `--all-dips` is slow where both fees are rising, and quick where either is flat or at its cap. Where both rise, it takes up to a second for each ten million permitted prices, and another for each 50,000 dips. It takes that time for each size of order, so with two uncapped fees and 1 to 100 units, it needs about 3 s for each million permitted prices.

`--all-dips` has no limit on its time or its memory, and it holds every dip in memory until the report is printed. With uncapped fees of 8.25% and 4%, the second rounded up, a step of Rp1 and a ceiling of Rp1 billion, one product has 2.5 million dips. They take about 25 s, with about 500 MB in the program and another 500 MB in its Python.

## What is proved, and what is only tested
The older Python module, [legacy/seller_pricing.py](legacy/seller_pricing.py), still defines a payout and gives the old price. Its arithmetic is fixed, so the search works on a copy of it, in src/fees.stet. `stet prove --thorough` runs the proofs, and `stet test --thorough --scripts` runs the tests.

### Proved
These things are proved of that copy, for all fees and products that the program accepts:
- It follows the rules for fees and vouchers above, whatever the order's total (src/fee_rules.stet).
- The worst order is an allowed one, no other leaves less per unit, and no smaller one ties with it (src/orders.stet).
- A new price is permitted, and every allowed order at it leaves the target for each unit. At each lower permitted price, some allowed order doesn't (src/advice.stet).
- No new price is suggested only when no permitted price meets the target. If any price is permitted, the shortfall is exactly what the best one lacks.
- A tag price has the ending, is permitted, and every allowed order at it leaves the target for each unit. It's the lowest such price, and is missing only when there's none. It's never below the new price, or given without one.
- Entering the limit that's named gives a price, and no higher maximum does. If there's neither a price nor a limit, no lower maximum gives a price. The small step that puts each trial maximum on the product is only tested.
- A dip begins and ends at permitted prices, and each permitted price in it leaves less than the cheaper price named with it. Each permitted price that leaves over Rp1 less than a cheaper one is in a dip, and no dip of only Rp1 is listed unless you give `--all-dips`. Then each price that leaves Rp1 less is in a dip too.
- The report is written from these results, for each product that was read, and is then printed unchanged. `--ending` changes no new price, shortfall, limit or dip (src/main.stet).
- The old price gets the warning "in a dip" just when it's in a listed dip, counting both ends, and "above the ceiling" just when it's above it (src/report.stet).

These proofs begin once the files and the options are read, and stop where the figures are put into words. They don't say that a run ends with a report.

One rule of reading is proved too. Once the header is split into cells, every column with a title is either taken as one of the eight or listed as ignored (src/columns.stet), and the report is handed the warnings just as reading returned them (src/main.stet). Splitting and trimming the cells, telling which title is which column, returning that list with the products, and printing it are only tested.

### Checked on every run
The Python works out every allowed order at some key prices. If it differs from the copy by a rupiah, there's no report. It's proved that none of these checks is skipped (src/comparison.stet):
- It checks the new price, the permitted price just under it, and the tag price.
- Where the target is out of reach, it checks the price that leaves most, and a price that meets the target under the limit that's named.
- For each dip, it checks the price in it that leaves least, and the cheaper price named with it.

The old price and its payouts come from the Python alone, and aren't compared with the copy. It's proved that the old price is what the Python returned, and that its worst order is the worst of the Python's payouts.

### Only tested
- It's only tested that the Python agrees with the copy at all other prices. That's needed for the new price and the tag price to be the lowest, for the limit to be the highest, and for the shortfall and the dips, including where each begins and ends. The tests compare the two at every total under Rp700, at totals 0.1% apart up to a trillion, and on both sides of where generated bands and vouchers start. A special case in the Python for a narrower range of totals, or for particular rates, could still be missed, so make any change to its arithmetic in src/fees.stet and src/fee_rules.stet too.
- Reading the files and the ending's digits is only tested, and so is wording the report, which includes showing each figure in its place. test/every_price.py puts every allowed order at every permitted price through the Python, and compares the built program's whole report, with and without `--all-dips` and `--ending`. It does so for the sample, and for generated marketplaces with prices of up to a trillion.
- Tests on generated files check that spaces around a cell never change the report, that blank lines above the header are ignored, and that the warnings name just the ignored columns and count just the rows of several lines.
- The Python module itself is tested against figures that were worked out by hand.
