// The proofs are about this module's payout, so these tests hold it to the real Python's.
import ./legacy { Legacy }
import ./samples { Sample, cliff, two_tenths }

expect cliff.payout(99_999) == 94_999 and cliff.payout(100_000) == 92_000
expect two_tenths.payout(10) == 8 and two_tenths.payout(11) == 7

fn expect_agreement(terms: Terms, totals: [Int]) {
  old_payouts = Legacy.payouts(terms, totals)
  for at, total in totals {
    expect (total, terms.payout(total)) == (total, old_payouts[at])
  }
}

test "the payout is the old routine's at every small total" (sample: Sample) {
  expect_agreement(sample.terms(), List.filled_by(700, total => total))
}

test "the payout is the old routine's for amounts of any size" (
  bands: [Band; 2],
  rounding: Rounding,
  voucher: Voucher,
  total: Rupiah,
) {
  commission = Fee {
    bands: [Band { ..bands[0], start: 0 }, Band { ..bands[1], start: max(bands[1].start, 1) }],
    rounding,
  }

  if not rates_leave_a_share(commission, no_fee) { return }
  totals: List<Int> = [total, max_rupiah - total, voucher.min_spend, bands[1].start]
  expect_agreement(Terms { commission, voucher }, totals)
}

// Totals from 0 to the largest amount, each about one part in `parts` above the one before.
// Generated numbers lean toward the ends of their range, and would leave out the millions between.
fn ladder(parts: Int) -> List<Int> {
  var totals = List<Int>(), total = 0
  while total < max_rupiah {
    totals.push(total)
    total += total / parts + 1
  }

  totals + [max_rupiah]
}

// The totals on both sides of where the voucher starts, and of where the buyer reaches each band.
fn edges(terms: Terms) -> List<Int> {
  voucher = terms.voucher
  var starts: List<Int> = [voucher.min_spend]
  for band in terms.commission.bands + terms.shipping.bands {
    var low: Int = voucher.min_spend, high = max_rupiah
    while low < high {
      middle = (low + high) / 2
      if voucher.paid(middle) < band.start { low = middle + 1 } else { high = middle }
    }

    starts.extend([band.start, low])
  }

  starts.flat_map(start => [start - 1, start, start + 1]).filter(total => 0 <= total <= max_rupiah)
}

test "the payout is the old routine's at totals 0.1% apart, when everything is deducted" {
  rounding = each(Rounding.all)
  terms = Terms {
    commission: Fee { bands: [Band { percent: 6.25, flat: 1_250 }], rounding },
    shipping: Fee { bands: [Band { percent: 4.07, flat: 500 }], rounding },
    voucher: each(no_voucher, Voucher { percent: 12.5, flat: 20 }),
  }

  expect_agreement(terms, ladder(1_000))
}

test "the payout is the old routine's for bands, caps and vouchers of every size" (sample: Sample) {
  for digits in 0..=9 {
    terms = sample.terms(scale: 10.pow(digits))
    expect_agreement(terms, ladder(4) + edges(terms))
  }
}
