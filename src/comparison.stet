// Sets the old shortcut's price beside the new advice. The old Python routine has the last word on
// payouts, so a Comparison is made only if it agrees at each price that the advice rests on.
import ./advice { Advice, advise, dips_to_mark, is_permitted, tag_price }
import ./dips { Dip }
import ./endings { Ending }
import ./fees { Rupiah, Terms, Total }
import ./legacy { Legacy }
import ./marketplace { Marketplace }
import ./orders { Listing, Order, Units, is_worse }
import ./products { Product }

// What the merchant asks to see for every product.
pub data Request {
  ignored_loss: Rupiah,  // dips that lose no more than this for each unit are left out
  ending: Ending?,       // for a tag price
}

pub type Comparison {
  pub readonly product: Product,
  pub readonly old_price: Int,
  pub readonly old_order: Order,  // the worst at the old price
  pub readonly advice: Advice,
  pub readonly tag_price: Rupiah?,
  pub readonly dips: List<Dip>,
}

// The two payouts for one order.
pub data Disagreement { total: Total, old_payout: Int, our_payout: Int }

// The prices whose payouts are behind the report's figures, apart from the old price.
pub spec fn Comparison.shows_payout_at(self, price: Rupiah) -> Bool {
  (@advice is :charge(advised) | :out_of_reach(advised, _, _) and price == advised)
    or (@advice is :out_of_reach(_, _, some(limit)) and price == limit.price)
    or @tag_price == price
    or any dip in @dips { price == dip.peak or price == dip.bottom }
}

// This is the highest permitted price that's under the suggested one.
spec fn is_just_under(market: Marketplace, product: Product, advised: Advice, price: Int) -> Bool {
  advised is :charge(suggested)
    and price + market.price_step == suggested
    and is_permitted(market, product, price)
}

// It has this product's proved advice, and the tag price and the dips that were asked for.
pub spec fn Comparison.is_about(
  self,
  market: Marketplace,
  product: Product,
  request: Request,
) -> Bool {
  @product == product
    and @advice == advise(market, product)
    and @tag_price == tag_price(market, product, request.ending)
    and @dips == dips_to_mark(market, product, request.ignored_loss)
}

pub fn Comparison.new(market: Marketplace, product: Product, request: Request) -> Comparison {
  claim if succeeds { result.is_about(market, product, request) }

  // The old routine has confirmed every order at each price that's shown, and just under a
  // suggestion.
  claim if succeeds {
    any confirm_orders(listing, prices) returned _ {
      listing == product.listing and every price: Rupiah {
        if result.shows_payout_at(price) or is_just_under(market, product, result.advice, price) {
          prices.has(price)
        }
      }
    }
  }

  // The old price and its worst order are the old module's own.
  claim if succeeds {
    any Legacy.suggest_price(target, markup, step, minimum) returned price {
      (target, markup) == (product.target, market.markup_percent)
        and (step, minimum) == (market.price_step, market.min_price)
        and price == result.old_price
    }
  }

  claim if succeeds {
    any old_worst_order(listing, price) returned order {
      listing == product.listing and price == result.old_price and order == result.old_order
    }
  }

  advised = advise(market, product)
  tag = tag_price(market, product, request.ending)
  marked = dips_to_mark(market, product, request.ignored_loss)
  confirm_orders(product.listing, key_prices(market, advised, tag, marked))

  old_price =
    Legacy.suggest_price(product.target, market.markup_percent, market.price_step, market.min_price)
  old_order = old_worst_order(product.listing, old_price)
  Comparison { product, old_price, old_order, advice: advised, tag_price: tag, dips: marked }
}

// The old price can be far above a trillion, so only the old routine works out its orders.
fn old_worst_order(listing: Listing, price: Int) -> Order {
  claim if succeeds {
    any Legacy.payouts(terms, totals) returned payouts {
      terms == listing.terms
        and listing.allows(result.units)
        and result.payout == payouts[result.units - listing.min_units]
        and every units: Units {
          if listing.allows(units) {
            totals[units - listing.min_units] == price * units
              and not is_worse(Order { units, payout: payouts[units - listing.min_units] }, result)
          }
        }
    }
  }

  count = listing.max_units - listing.min_units + 1
  totals = List.filled_by(count, at => price * (listing.min_units + at))
  payouts = Legacy.payouts(listing.terms, totals)
  orders = List.filled_by(count, at => Order { units: listing.min_units + at, payout: payouts[at] })
  orders.min_by(order => order.per_unit()) else panic("a listing allows some order")
}

// Each price whose payout the report uses, and the permitted price just under the suggested one.
fn key_prices(market: Marketplace, advised: Advice, tag: Rupiah?, marked: [Dip]) -> List<Rupiah> {
  claim if advised is :charge(price) | :out_of_reach(price, _, _) { result.has(price) }
  claim if advised is :out_of_reach(_, _, some(limit)) { result.has(limit.price) }
  claim if advised is :charge(price) and price - market.price_step >= market.min_price {
    result.has(price - market.price_step)
  }

  claim if tag is some(price) { result.has(price) }
  claim every dip in marked { result.has(dip.peak) and result.has(dip.bottom) }

  var prices = List<Rupiah>()
  match advised {
    :charge(price) => {
      prices.push(price)
      under = price - market.price_step
      if under >= market.min_price { prices.push(under) }
    }
    :out_of_reach(best, _, limit) => {
      prices.push(best)
      if limit is some(named) { prices.push(named.price) }
    }
    :nothing_permitted => {}
  }

  if tag is some(price) { prices.push(price) }
  prices + marked.map(dip => dip.peak) + marked.map(dip => dip.bottom)
}

// Any size of order could be the worst if the copy were wrong about it, so each is confirmed. They
// go one at a time, since --all-dips can give millions of prices.
fn confirm_orders(listing: Listing, prices: [Rupiah]) {
  claim if succeeds {
    every units in listing.min_units..=listing.max_units {
      any confirm(terms, totals) returned _ {
        terms == listing.terms
          and totals.size == prices.size
          and every at, price in prices { totals[at] == price * units }
      }
    }
  }

  for units in listing.min_units..listing.max_units + 1 {
    confirm(listing.terms, prices.map(price => Total(price * units)))
  }
}

fn confirm(terms: Terms, totals: [Total]) {
  // It returns only if the old routine was asked about these very totals, and agreed at each.
  claim if succeeds {
    any Legacy.payouts(asked_terms, asked) returned payouts {
      asked_terms == terms
        and asked.size == totals.size
        and every at, total in totals { asked[at] == total and payouts[at] == terms.payout(total) }
    }
  }

  // It never refuses figures that agree.
  claim if fails {
    any Legacy.payouts(_, _) returned payouts {
      any at, total in totals { payouts.get(at) != terms.payout(total) }
    }
  }

  old_payouts = Legacy.payouts(terms, totals.map(total => Int(total)))
  for at, total in totals {
    our_payout = terms.payout(total)
    if old_payouts[at] != our_payout {
      fail Disagreement { total, old_payout: old_payouts[at], our_payout }
    }
  }
}
