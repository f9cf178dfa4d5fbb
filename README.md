# What the Merchant Keeps

Finds the lowest listing price that leaves a merchant the amount wanted, after commission, vouchers and shipping contributions. It sets that beside the price from the marketplace's old markup shortcut, and marks the *dips*: ranges where charging more leaves less.

Building needs Python 3.11 or later and a C compiler. Keep the folder tmp/keeps.foreign beside the program.

    stet build -o tmp/keeps
    tmp/keeps sample/marketplace.json sample/products.csv

Two of the sample's four products:

    Kemeja batik: target Rp88.000, ceiling Rp125.000
      Old price  Rp101.200  leaves  Rp87.806  Rp194 short; in a dip
      New price   Rp98.100  leaves  Rp88.021  Rp21 over; charge Rp3.100 less
      ! Dip: charging Rp30.000 to Rp31.200 leaves up to Rp1.105 less than charging Rp29.900
      ! Dip: charging Rp100.000 to Rp103.300 leaves up to Rp2.909 less than charging Rp99.900

    Kopi Gayo 1 kg: target Rp140.000, ceiling Rp160.000
      Old price  Rp161.000  leaves  Rp131.696  Rp8.304 short; above the ceiling
      No price: Rp3.717 short. The most you can keep within the ceiling is Rp136.283.
      ! Dip: charging Rp30.000 to Rp31.200 leaves up to Rp1.104 less than charging Rp29.900
      ! Dip: charging Rp150.000 to Rp160.000 leaves up to Rp13.671 less than charging Rp149.900

Rounding alone can make thousands of dips of Rp1, which only `--all-dips` lists. They need both fees to be rising, so it's quick where either is flat or at its cap. Elsewhere it takes up to a second for each ten million permitted prices, and another for each 50,000 dips. Without it, 10,000 products take a few seconds, even at the highest ceiling.

The exit code is 0 for a report, even if a target is out of reach, 1 if the old routine disagrees with the search, 2 for bad input, and 3 if the report couldn't be written.

## The two files
Both have to be UTF-8, so in Excel, save as "CSV UTF-8". Amounts are whole rupiah in plain digits (`85000`, not `85.000`), up to a trillion. Percentages have up to two decimal places, and go up to 100, or for the markup, a million.

**The marketplace** is JSON, as in [the sample](sample/marketplace.json), whose rates are made up.

| Name | Meaning |
|-|-|
| `markup_percent` | What the old shortcut adds to a target. |
| `min_price`, `price_step` | A permitted price is a multiple of the step, from the minimum to the product's ceiling. Each is 1 if left out. |
| `commission` | A fee for each category. |
| `shipping` | A fee for each shipping program, if there are any. |
| `vouchers` | A discount for each code, if there are any. From a listing price of `min_spend`, the merchant gives `percent` off, rounded down and limited to `cap`, plus `flat`. |

A fee is charged on what the buyer pays after the voucher. Its `bands` rise by their `start`, from 0. The band that the amount falls in takes `percent` of all of it, limited to `cap`, plus `flat`. The fee's `rounding` is `down`, `up` or the default, `nearest`, where a half goes up. In a band or a voucher, a missing `cap` means no cap, and any other missing number is 0.

**The products** are CSV, with commas or semicolons, as in [the sample](sample/products.csv). The columns are `name`, `target`, `ceiling`, `category`, `shipping` and `voucher`. Cells in the last two may be empty.

## How sure it is
The older Python module, [legacy/seller_pricing.py](legacy/seller_pricing.py), still defines a payout and gives the old price. The search works on a copy of its payout arithmetic, in src/fees.stet.

**Proved,** of that copy, for all fees and products that the program accepts:
- It follows the rules for fees and vouchers above, at every price (src/fee_rules.stet).
- A suggested price is permitted and meets the target, and no lower permitted price does (src/advice.stet).
- No price is suggested only when no permitted price meets the target. If any price is permitted, the shortfall is exactly what the best one lacks.
- A dip begins and ends at permitted prices, and each permitted price in it leaves less than the cheaper price named with it. Each permitted price that leaves over Rp1 less than a cheaper one is in a dip, and no dip of only Rp1 is listed. With `--all-dips`, each that leaves Rp1 less is in a dip too.
- The report is written from that advice and those dips, for each product that was read, and is then printed unchanged (src/main.stet).
- The old price gets the warning "in a dip" just when it's in a listed dip, counting both ends, and "above the ceiling" just when it's above it (src/report.stet).

These proofs begin once the files are read, and stop where the figures are put into words. They don't say that a run ends with a report.

**Checked on every run:** the Python routine works out each payout that the report uses, and the one at the permitted price just under each suggestion. If it differs from the copy by a rupiah, there's no report. It's proved that this check is made at each of those prices, and that the old price and its payout are what the Python returned (src/comparison.stet).

**Only tested:**
- That the Python agrees with the copy at all other prices, which "no lower price", the shortfall and the dips rely on. The tests compare them at every price under Rp700, at prices 0.1% apart up to a trillion, and on both sides of where generated bands and vouchers start. A special case in the Python for a narrower range of prices, or for particular rates, could still be missed, so make any change to its arithmetic in src/fees.stet and src/fee_rules.stet too.
- Reading the files and wording the report, which includes showing each figure in its place. test/every_price.py puts every permitted price through the Python, and compares the built program's whole report, with and without `--all-dips`. It does so for the sample, and for generated marketplaces with prices of up to a trillion.
- The Python module itself, against figures that were worked out by hand.
