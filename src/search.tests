import ./fees { Band, Fee, Voucher, max_rupiah }
import ./legacy { Legacy }
import ./samples { Limits, Sample, Small, cliff, prices_between, two_tenths }

test "the lowest price is the one found by trying each in the old routine" (
  sample: Sample,
  limits: Limits,
  target: Small,
) {
  terms = sample.terms()
  listed = limits.list()
  payouts = Legacy.payouts(terms, listed)
  for wanted in payouts + [Int(target)] {
    expected = payouts.find_where(payout => payout >= wanted).map(at => listed[at])
    expect lowest_meeting(terms, limits.prices(), wanted) == expected
  }
}

test "a price just below a dearer band is found, and one more rupiah takes it far past" {
  prices = prices_between(1, 200_000)
  expect lowest_meeting(cliff, prices, 94_999) == 99_999
  expect lowest_meeting(cliff, prices, 95_000) == 103_261
}

test "a price is found when rounding makes the ceiling itself fall short" {
  expect lowest_meeting(two_tenths, prices_between(1, 101), 80) == 100
}

test "past a cap, each rupiah is the merchant's" {
  terms = Terms { commission: Fee { bands: [Band { percent: 10, cap: 5_000 }] } }
  prices = prices_between(1, max_rupiah)
  expect lowest_meeting(terms, prices, max_rupiah - 5_000) == max_rupiah
  expect lowest_meeting(terms, prices, max_rupiah - 4_999) is none
}

test "prices that a voucher swallows are skipped" {
  terms = Terms { ..cliff, voucher: Voucher { percent: 100 } }
  expect lowest_meeting(terms, prices_between(1, max_rupiah), 1) is none
}

test "the best price is the one found by trying each in the old routine" (
  sample: Sample,
  limits: Limits,
) {
  terms = sample.terms()
  listed = limits.list()
  payouts = Legacy.payouts(terms, listed)
  most = payouts.max()
  expected = payouts.find_last_where(payout => payout == most).map(at => listed[at])
  expect best_paying(terms, limits.prices()) == expected
}

test "the best price needn't be the ceiling" {
  expect best_paying(cliff, prices_between(1, 102_000, step: 100)) == 99_900
  expect best_paying(cliff, prices_between(1, max_rupiah)) == max_rupiah
}
