import ./fees { Band, Fee }
import ./samples { Sample, Sizes, coffee, left_by_old_routine }

expect Order { units: 2, payout: 7 }.per_unit() == 3
expect Order { units: 2, payout: -7 }.per_unit() == -4

test "the worst order needn't be the largest or the smallest" {
  listing = Listing { terms: coffee, max_units: 3 }
  expect listing.worst_order(77_700) == Order { units: 2, payout: 127_071 }
  expect listing.leaves(77_700) == 63_535
}

test "a flat fee is paid once for the whole order" {
  fives = Listing { terms: coffee, min_units: 5, max_units: 5 }
  expect fives.worst_order(4_000) == Order { units: 5, payout: 17_900 }
}

test "of orders that leave the same once rounded down, the smallest is the worst" {
  // Two units leave Rp9,50 each, and three leave only Rp9.
  commission = Fee { bands: [Band { flat: 1 }, Band { start: 30, flat: 3 }] }
  listing = Listing { terms: Terms { commission }, min_units: 2, max_units: 3 }
  expect listing.worst_order(10) == Order { units: 2, payout: 19 }
}

test "a price leaves the least that any allowed order does in the old routine" (
  sample: Sample,
  sizes: Sizes,
) {
  listing = sample.listing(sizes)
  prices = List.filled_by(200, price => price)
  expect prices.map(price => listing.leaves(price)) == left_by_old_routine(listing, prices)
}
