// The proofs are about this module's payout, so these tests hold it to the real Python's.
import ./legacy { Legacy }
import ./samples { Sample, cliff, two_tenths }

expect cliff.payout(99_999) == 94_999 and cliff.payout(100_000) == 92_000
expect two_tenths.payout(10) == 8 and two_tenths.payout(11) == 7

test "the payout is the old routine's at every small price" (sample: Sample) {
  terms = sample.terms()
  prices = List.filled_by(700, price => price)
  expect prices.map(price => terms.payout(price)) == Legacy.payouts(terms, prices)
}

test "the payout is the old routine's for amounts of any size" (
  bands: [Band; 2],
  rounding: Rounding,
  voucher: Voucher,
  price: Rupiah,
) {
  commission = Fee {
    bands: [Band { ..bands[0], start: 0 }, Band { ..bands[1], start: max(bands[1].start, 1) }],
    rounding,
  }

  if not rates_leave_a_share(commission, no_fee) { return }
  terms = Terms { commission, voucher }
  prices: List<Int> = [price, max_rupiah - price, voucher.min_spend, bands[1].start]
  expect prices.map(listed => terms.payout(listed)) == Legacy.payouts(terms, prices)
}

test "the old shortcut is reached with its arguments in order" {
  expect Legacy.suggest_price(10_001, 15, price_step: 100, min_price: 950) == 11_600
}
