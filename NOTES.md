# Notes

## Open questions about the spec
There are none.

## Rules that must always hold
What a price *leaves* is what its worst order leaves per unit, rounded down.

1. If I charge a suggested price, whether the new price or the tag price, every order that I allow leaves me at least my target for each unit, by the old payout routine, in whole rupiah.
2. No permitted price below the new price would have left me my target, and nor would one with my ending below the tag price.
3. I'm never told to charge a price that's above my ceiling, or that the marketplace doesn't permit.
4. I get no price only when no permitted price meets my target, and then I'm told exactly how far short the best one falls.
5. Every price in a marked range leaves me less than a cheaper price does, and every price that loses me more than Rp1 in that way is in a marked range.
6. Every payout that I'm shown, or that's behind a figure that I'm shown, is the old routine's own.
7. If I enter the limit on orders that the report names, I get a price. With any higher one, I don't.
8. Every tag price ends in the digits that I asked for.
9. `--ending` changes none of the report's other figures.
10. Spaces around a cell, seen or unseen, never change the report, whether or not the cell is quoted.
11. If I get a report, every column with a title was either read or is named in it as ignored.

## Other rules
### Prices
- The old price is the target plus the markup, raised to the next price that the marketplace can list. It ignores the ceiling, and is always shown, as is its worst order for several units, even if that order comes to more than a trillion.
- A voucher is never worth more than the order's total. Flat fees are still charged, so a payout can be negative.
- When no price is permitted, the shortfall is the whole target, even if that's Rp0.
- Dips are marked from the lowest permitted price to the ceiling, whatever the target, and one that goes on past the ceiling is cut off there. A dip's loss is per unit, so a dip of Rp1 can cost an order more than Rp1.
- A tag price that meets the target is suggested even if it's in a dip, and its row has no warning of that.
- If `--ending` is given more than once, only the last is read.

### Reading the files
- One fault in either file stops the whole report. An unknown name in the marketplace's file is a fault, and so is a header that repeats one of the eight columns. So is a row that has more or fewer cells than the header, has no name, names a category, program or voucher that the marketplace lacks, or has top commission and shipping rates that add up to 100% or more.
- The separator is the first of a comma, a semicolon, a bar and a tab that splits the header into its columns, whatever their capitals. A tab that isn't the separator is a space.
- Blank rows are ignored. Above the header, a line of only spaces and any of the four separators is blank. Below it, a blank row has to use the header's separator.
- Spaces are Unicode's, and also U+200B to U+200D, U+2060 and U+FEFF. Those inside a cell's text stay. Anything but spaces beside a quoted cell is refused.
- Lines end in LF or CR LF. A lone CR is refused outside quotes, and isn't a line break inside them.
- If the marketplace lacks a cell's exact name, but has just one that differs by spaces at its ends, of which the outermost are zero-width, that one is used. An empty shipping or voucher cell always means none, even if the marketplace has an entry named "".

### The report's warnings
- "Columns ignored" has the titles in the header's order, with their capitals, and a repeated one each time. Empty titles are left out, and so is the line if there's no other. A control character in a title or a product's name is shown as U+FFFD.
- A row that runs over several lines is counted once, even if its line break is at a cell's edge or in an ignored column. A blank row isn't counted. The line that's named is numbered as in error messages.
