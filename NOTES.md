# Notes

## Open questions about the spec
- **Which fees?** The spec names no marketplace, so the rates come from a file, and the sample's are made up. The voucher comes off first, and commission and shipping are charged on what the buyer then pays. A band's rate applies to that whole amount, and not just to the part inside the band.
- **Which prices are permitted?** Taken to be the multiples of the marketplace's price step, from its minimum price up to and including the merchant's ceiling. With no step or minimum, that's every whole rupiah from Rp1.
- **Is a loss of Rp1 worth marking?** Two fees can round up at the same price, so with a step of Rp1 there's such a dip every few hundred rupiah. They would bury the real ones, so the report says that it leaves them out, and `--all-dips` lists them. The suggested price always takes them into account.
- **Will the old routine's arithmetic ever change?** It's taken to be fixed. If it gained a special case for a narrow range of prices and the copy didn't, a suggestion would still meet its target, but might not be the lowest, with no warning. The alternative is to put every permitted price through the Python on each run, which high ceilings rule out.
- **Should `--all-dips` have a limit?** It has none. With two uncapped fees of 5% and a step of Rp1, a ceiling of Rp100 million gives five million dips, in a minute and a half and 1 GB of memory. The alternative is to stop at some count and say so.
- **Should files that aren't UTF-8 be read?** They're refused, and that includes Excel's plain "CSV" once a cell has a letter such as é. The alternative is to guess the encoding, which could garble names.
- **What's the shortfall when no price is permitted?** Taken to be the whole target, as if nothing were sold. So a target of Rp0 is then called "Rp0 short". The alternative is to give no figure.

## Rules that must always hold
1. If I charge the suggested price, the old payout routine leaves me at least my target, in whole rupiah.
2. No lower permitted price would have left me my target.
3. I'm never told to charge a price that's above my ceiling, or that the marketplace doesn't permit.
4. I get no price only when no permitted price meets my target, and then I'm told exactly how far short the best one falls.
5. Every price in a marked range leaves me less than a cheaper price does, and every price that loses me more than Rp1 in that way is in a marked range.
6. Every payout that I'm shown is the old routine's own figure.

## Other rules
- The old price is the target plus the markup, raised to the next price that the marketplace can list. It ignores the ceiling, and is shown for comparison even when no price is suggested.
- A voucher is taken to be used whenever the price qualifies, and is never worth more than the price. Flat fees are still charged, so a payout can be negative.
- Dips are marked from the lowest permitted price to the ceiling, whatever the target. One that goes on past the ceiling is cut off there.
- One bad row stops the whole report. A row is bad if it has more or fewer cells than the header, has no name, names a category, program or voucher that the marketplace lacks, or has top commission and shipping rates that add up to 100% or more.
- An unknown name in the marketplace's file is refused. Extra columns and blank rows in the products' file are ignored, but a header that repeats one of the six columns is refused.
- The products' separator is whichever of a comma, a semicolon, a tab and a bar splits the header into its columns.
- Spaces of any kind around a cell are ignored, and so are capitals in the header. An empty shipping or voucher cell always means none, even if the marketplace has an entry named "".
