import ./fees { Band, Fee, Terms, Voucher, max_rupiah }
import ./samples {
  Limits, Sample, Sizes, Small, cliff, left_by_old_routine, prices_between, singly, two_tenths,
}

test "the lowest price is the one found by trying each in the old routine" (
  sample: Sample,
  sizes: Sizes,
  limits: Limits,
  target: Small,
) {
  listed = limits.list()
  for listing in [singly(sample.terms()), sample.listing(sizes)] {
    payouts = left_by_old_routine(listing, listed)
    for wanted in payouts + [Int(target)] {
      expected = payouts.find_where(payout => payout >= wanted).map(at => listed[at])
      expect lowest_meeting(listing, limits.prices(), wanted) == expected
    }
  }
}

test "a price just below a dearer band is found, and one more rupiah takes it far past" {
  prices = prices_between(1, 200_000)
  expect lowest_meeting(singly(cliff), prices, 94_999) == 99_999
  expect lowest_meeting(singly(cliff), prices, 95_000) == 103_261
}

test "a price is found when rounding makes the ceiling itself fall short" {
  expect lowest_meeting(singly(two_tenths), prices_between(1, 101), 80) == 100
}

test "past a cap, each rupiah is the merchant's" {
  terms = Terms { commission: Fee { bands: [Band { percent: 10, cap: 5_000 }] } }
  prices = prices_between(1, max_rupiah)
  expect lowest_meeting(singly(terms), prices, max_rupiah - 5_000) == max_rupiah
  expect lowest_meeting(singly(terms), prices, max_rupiah - 4_999) is none
}

test "prices that a voucher swallows are skipped" {
  terms = Terms { ..cliff, voucher: Voucher { percent: 100 } }
  expect lowest_meeting(singly(terms), prices_between(1, max_rupiah), 1) is none
}

test "the best price is the one found by trying each in the old routine" (
  sample: Sample,
  sizes: Sizes,
  limits: Limits,
) {
  listed = limits.list()
  for listing in [singly(sample.terms()), sample.listing(sizes)] {
    payouts = left_by_old_routine(listing, listed)
    most = payouts.max()
    expected = payouts.find_last_where(payout => payout == most).map(at => listed[at])
    expect best_paying(listing, limits.prices()) == expected
  }
}

test "the best price needn't be the ceiling" {
  expect best_paying(singly(cliff), prices_between(1, 102_000, step: 100)) == 99_900
  expect best_paying(singly(cliff), prices_between(1, max_rupiah)) == max_rupiah
}

test "the limit is the highest maximum at which the old routine has a price" (
  sample: Sample,
  sizes: Sizes,
  limits: Limits,
) {
  listing = sample.listing(sizes)
  maximums = List.filled_by(sizes.more + 1, more => listing.min_units + more)
  most_left = maximums.map(max_units => {
    left_by_old_routine(Listing { ..listing, max_units }, limits.list()).max()
      else panic("there's a price")
  })

  // Each maximum's best figure is a target that it just meets, and one more is just out of reach.
  for target in most_left.flat_map(most => [most, most + 1]) {
    expected =
      most_left[..sizes.more].find_last_where(most => most >= target).map(at => maximums[at])
    expect highest_limit(listing, limits.prices(), target).map(limit => Int(limit.max_units))
      == expected
  }
}
