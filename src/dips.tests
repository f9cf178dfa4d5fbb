import ./fees { Band, Fee, Terms, Voucher, max_rupiah, no_fee }
import ./samples {
  Limits, Sample, Sizes, Tiny, cliff, left_by_old_routine, prices_between, singly, two_tenths,
}

data Run { peak: Int, first: Int, last: Int, loss: Int }

// Walks every price, and notes each run that leaves less than the best payout so far.
fn losing_runs(listed: [Int], payouts: [Int]) -> List<Run> {
  var runs = List<Run>(), best = 0
  for at, price in listed {
    loss = payouts[best] - payouts[at]
    if loss <= 0 {
      best = at
      continue
    }

    if at == best + 1 {
      runs.push(Run { peak: listed[best], first: price, last: price, loss })
    }

    edit run = runs[runs.size - 1]
    run.last = price
    run.loss = max(run.loss, loss)
  }

  runs
}

test "the dips are those found by trying each price in the old routine" (
  sample: Sample,
  sizes: Sizes,
  limits: Limits,
  threshold: Tiny,
) {
  for listing in [singly(sample.terms()), sample.listing(sizes)] {
    runs = losing_runs(limits.list(), left_by_old_routine(listing, limits.list()))
    for ignored_loss in [0, 1, Int(threshold)] {
      found = find(listing, limits.prices(), ignored_loss).map(dip => Run {
        peak: dip.peak,
        first: dip.first,
        last: dip.last,
        loss: listing.leaves(dip.peak) - listing.leaves(dip.bottom),
      })

      expect found == runs.filter(run => run.loss > ignored_loss)
    }
  }
}

test "a dearer band loses until the price makes up for it, or until the ceiling" {
  dip = Dip { peak: 99_999, first: 100_000, bottom: 100_000, last: 103_259 }
  expect find(singly(cliff), prices_between(1, max_rupiah), 1) == [dip]
  expect find(singly(cliff), prices_between(1, 101_000), 1) == [Dip { ..dip, last: 101_000 }]
  expect find(singly(cliff), prices_between(1, 99_999), 1) == []
}

test "a voucher that drops the buyer into a cheaper band makes a second dip" {
  terms = Terms {
    commission: no_fee,
    shipping: Fee { bands: [Band {}, Band { start: 50_000, flat: 2_000 }] },
    voucher: Voucher { min_spend: 50_000, flat: 5_000 },
  }

  found = find(singly(terms), prices_between(1, 90_000, step: 1_000), 0)
  expect found.map(dip => (Int(dip.first), Int(dip.last))) == [(50_000, 53_000), (55_000, 55_000)]
}

test "rounding alone makes dips of one rupiah" {
  expect find(singly(two_tenths), prices_between(1, 30), 0).map(dip => Int(dip.first)) == [11, 21]
  expect find(singly(two_tenths), prices_between(1, max_rupiah), 1) == []
}

test "every dip is listed promptly under the highest ceiling, once shipping has reached its cap" {
  terms = Terms { ..cliff, shipping: Fee { bands: [Band { percent: 4, cap: 10_000 }] } }
  expect find(singly(terms), prices_between(1, max_rupiah, step: 100), 0)
    == [Dip { peak: 99_900, first: 100_000, bottom: 100_000, last: 103_300 }]
}

// A search that tried each price would run out of time here.
test "if either fee is flat in each band, a dip needs a band or the voucher to start" (
  sample: Sample,
) {
  terms = sample.terms(scale: 1_000_000)
  flat = Fee { bands: terms.shipping.bands.map(band => Band { ..band, percent: 0 }) }
  for (commission, shipping) in [(terms.commission, flat), (flat, terms.commission)] {
    found = find(singly(Terms { ..terms, commission, shipping }), prices_between(1, max_rupiah), 0)

    // The buyer can reach a band twice: without the voucher, and again with it.
    later_bands = commission.bands.size + shipping.bands.size - 2
    expect found.size <= 2 * later_bands + 1
  }
}

test "a dip begins where an order's total reaches a dearer band" {
  listing = Listing { terms: cliff, min_units: 4, max_units: 4 }
  expect find(listing, prices_between(1, 200_000), 1).map(dip => Int(dip.first)) == [25_000]

  // Four units are already the worst by the time that fewer reach the band.
  up_to_four = Listing { ..listing, min_units: 1 }
  expect find(up_to_four, prices_between(1, 200_000), 1).map(dip => Int(dip.first)) == [25_000]
}

// A search that tried each price would run out of time here.
test "a long dip is crossed promptly when its worst order is flat and the others are rounded" {
  terms = Terms { ..two_tenths, voucher: Voucher { min_spend: 400_000_000_000, percent: 100 } }
  found = find(Listing { terms, max_units: 2 }, prices_between(1, 500_000_000_000), 1)
  expect found.map(dip => (Int(dip.first), Int(dip.last))) == [(200_000_000_000, 500_000_000_000)]
}
