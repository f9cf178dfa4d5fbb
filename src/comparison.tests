import ./marketplace { Marketplace }
import ./samples { coffee, ending, kopi, market }

const usual = Request { ignored_loss: 1, ending: none }

test "the old price and its payout come from Python" {
  compared = Comparison(market, kopi(target: 88_000, ceiling: 150_000), usual)
  expect compared.old_price == 101_200 and compared.old_order == Order { units: 1, payout: 93_104 }
  expect compared.advice == :charge(92_700)
  expect Legacy.payouts.calls[0].args.totals == [92_700, 92_600, 99_900, 100_000]
}

test "there's no advice if the old routine differs by a rupiah at any key price" {
  var payouts: List<Int> = [88_065, 87_970, 94_905, 92_000]
  product = kopi(target: 88_000, ceiling: 150_000)
  Legacy.payouts.answer_next(payouts)
  expect Comparison(market, product, usual).advice == :charge(92_700)

  payouts[each(0..4)] += each(-1, 1)
  Legacy.payouts.answer_next(payouts)
  expect Comparison(market, product, usual) fails Disagreement { .. }
}

test "the price just under a suggestion is confirmed, even if it's the minimum" {
  from_1_000 = Marketplace { ..market, min_price: 1_000 }
  Legacy.payouts.answer_next([1_045, 1_000])
  expect Comparison(from_1_000, kopi(target: 1_000, ceiling: 5_000), usual) fails Disagreement {
    total: 1_000,
    old_payout: 1_000,
    our_payout: 950,
  }
}

test "no price under the minimum is asked about" {
  expect Comparison(market, kopi(target: 1, ceiling: 5_000), usual).advice == :charge(1_000)
  expect Legacy.payouts.calls[0].args.totals == [1_000]
}

test "a shortfall is confirmed too" {
  Legacy.payouts.answer_next([47_499])
  expect Comparison(market, kopi(target: 88_000, ceiling: 50_000), usual) fails Disagreement {
    total: 50_000,
    old_payout: 47_499,
    our_payout: 47_500,
  }
}

const up_to_three = Product {
  name: "Kopi",
  target: 70_000,
  ceiling: 100_000,
  listing: Listing { terms: coffee, max_units: 3 },
}

test "the old price's worst order is picked from the old routine's payouts" {
  expect old_worst_order(up_to_three.listing, 80_500) == Order { units: 2, payout: 131_696 }
  expect Legacy.payouts.calls[0].args.totals == [80_500, 161_000, 241_500]

  // Two units and three both leave Rp4 each, once that's rounded down.
  Legacy.payouts.answer_next([5, 9, 12])
  expect old_worst_order(up_to_three.listing, 80_500) == Order { units: 2, payout: 9 }
}

// Compares `up_to_three` again, while the old routine pays Rp1 too much for just one order at this
// price. Each size of order has its turn. The caller's own comparison has to come first, since it
// shows which prices are asked about.
fn expect_each_order_confirmed(request: Request, price: Int) {
  prices = copy Legacy.payouts.calls[0].args.totals
  wrong_units = each(1..=3)
  for units in 1..=wrong_units {
    Legacy.payouts.answer_next(prices.map(asked => {
      coffee.payout(asked * units) + if asked == price and units == wrong_units { 1 } else { 0 }
    }))
  }

  expect Comparison(market, up_to_three, request) fails Disagreement {
    total: price * wrong_units,
    ..,
  }
}

test "there's no advice if the old routine differs on any size of order, worst or not" {
  expect Comparison(market, up_to_three, usual).advice == :charge(85_600)
  expect_each_order_confirmed(usual, 85_600)
}

test "the price that a limit would give is confirmed too" {
  advised = Comparison(market, Product { ..up_to_three, ceiling: 80_000 }, usual).advice
  expect advised is :out_of_reach(_, _, some(limit)) and limit.price == 77_700
  expect Legacy.payouts.calls[0].args.totals.has(77_700)
}

test "the tag price is confirmed for each size of order" {
  with_tag = Request { ..usual, ending: ending("9900") }
  expect Comparison(market, up_to_three, with_tag).tag_price == 89_900
  expect_each_order_confirmed(with_tag, 89_900)
}
