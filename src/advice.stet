// What to tell the merchant about one product. The claims here are the spec's promises, and their
// comments number them as NOTES.md does.
import ./dips { Dip }
import ./endings { Ending, ends_in }
import ./fees { Rupiah }
import ./marketplace { Marketplace }
import ./orders { Units, more_sizes_leave_no_more }
import ./prices { Prices }
import ./products { Product }
import ./search { Limit, best_paying, highest_limit, lowest_meeting }

// The prices and the shortfall are for one unit.
pub type Advice =
  | charge(price: Rupiah)
  | out_of_reach(best: Rupiah, shortfall: Int, limit: Limit?)
  | nothing_permitted

pub spec fn is_permitted(market: Marketplace, product: Product, price: Int) -> Bool {
  market.min_price <= price <= product.ceiling and price % market.price_step == 0
}

spec fn will_do(market: Marketplace, product: Product, price: Rupiah) -> Bool {
  is_permitted(market, product, price) and product.listing.leaves(price) >= product.target
}

spec fn pays_for_every_order(product: Product, price: Rupiah) -> Bool {
  every units: Units {
    if product.listing.min_units <= units <= product.listing.max_units {
      product.listing.terms.payout(price * units) >= product.target * units
    }
  }
}

fn permitted_prices(market: Marketplace, product: Product) -> Prices? {
  Prices.between(market.min_price, product.ceiling, market.price_step)
}

pub fn advise(market: Marketplace, product: Product) -> Advice {
  // Rules 1 to 3, the main promise: the new price is permitted and meets the target, and no lower
  // price does both.
  claim if result is :charge(price) {
    will_do(market, product, price) and every lower: Rupiah {
      if lower < price { not will_do(market, product, lower) }
    }
  }

  // Rules 1 and 2 again, in whole payouts, so that they don't rest on the worst order or its
  // rounding: no allowed order leaves the merchant short, and at each lower price one does.
  claim if result is :charge(price) {
    pays_for_every_order(product, price) and every lower: Rupiah {
      if lower < price and is_permitted(market, product, lower) {
        not pays_for_every_order(product, lower)
      }
    }
  }

  // The harm behind rule 2: the merchant is never told to charge a price when a cheaper one would
  // leave as much. This follows from the main promise, but doesn't rest on `will_do` or the target.
  claim if result is :charge(price) {
    every lower: Rupiah {
      if lower < price and is_permitted(market, product, lower) {
        product.listing.leaves(lower) < product.listing.leaves(price)
      }
    }
  }

  // Rule 4: if the target is out of reach, the shortfall is just what the best price lacks.
  claim if result is :out_of_reach(best, shortfall, _) {
    shortfall > 0
      and is_permitted(market, product, best)
      and product.listing.leaves(best) + shortfall == product.target
      and every price: Rupiah {
        if is_permitted(market, product, price) {
          product.listing.leaves(price) + shortfall <= product.target
        }
      }
  }

  // Rule 4: the only other reason to give no price is that none is permitted.
  claim if result is :nothing_permitted {
    every price: Rupiah { not is_permitted(market, product, price) }
  }

  // Rule 7: a limit is a lower maximum that has a price.
  claim if result is :out_of_reach(_, _, some(limit)) {
    product.listing.min_units <= limit.max_units < product.listing.max_units
      and is_permitted(market, product, limit.price)
      and product.listing.limited_to(limit.max_units).leaves(limit.price) >= product.target
  }

  // Rule 7: it's the highest such maximum, and is named whenever there is one.
  claim if result is :out_of_reach(_, _, limit) {
    every units: Units, price: Rupiah {
      if product.listing.min_units <= units < product.listing.max_units
          and is_permitted(market, product, price)
          and product.listing.limited_to(units).leaves(price) >= product.target {
        limit is some(named) and units <= named.max_units
      }
    }
  }

  permitted = permitted_prices(market, product) else return :nothing_permitted
  if lowest_meeting(product.listing, permitted, product.target) is some(price) {
    return :charge(price)
  }

  best = best_paying(product.listing, permitted)
  limit = highest_limit(product.listing, permitted, product.target)
  :out_of_reach(best, product.target - product.listing.leaves(best), limit)
}

// Rule 7, as the merchant would try it: entering the limit that's named gives a price. With any
// higher maximum there's none, and if no limit is named, no maximum gives one.
pub proof fn limit_is_the_highest_with_a_price(
  market: Marketplace,
  product: Product,
  entered: Units,
) {
  require entered >= product.listing.min_units
  claim if advise(market, product) is :out_of_reach(_, _, limit) {
    (advise(market, with_maximum(product, entered)) is :charge(_))
      == (limit is some(named) and entered <= named.max_units)
  }

  spec limited = product.listing.limited_to(entered)
  if advise(market, with_maximum(product, entered)) is :charge(price)
      and entered >= product.listing.max_units {
    more_sizes_leave_no_more(product.listing, limited, price)
  }

  if advise(market, product) is :out_of_reach(_, _, some(named)) and entered <= named.max_units {
    prove will_do(market, with_maximum(product, entered), named.price)
  }
}

spec fn with_maximum(product: Product, max_units: Units) -> Product {
  require max_units >= product.listing.min_units

  Product { ..product, listing: product.listing.limited_to(max_units) }
}

// The new price, raised to the next one with this ending that will do. The very next may be one
// that can't be listed, or be in a dip and fall short, so this is a search of its own.
pub fn tag_price(market: Marketplace, product: Product, ending: Ending?) -> Rupiah? {
  // Rules 1, 3 and 8: it meets the target, is permitted and has the ending.
  claim if result is some(tag) {
    ending is some(asked) and ends_in(tag, asked) and will_do(market, product, tag)
  }

  // Rule 2: it's the lowest such price, and is suggested whenever there is one.
  claim every price: Rupiah {
    if ending is some(asked) and ends_in(price, asked) and will_do(market, product, price) {
      result is some(tag) and tag <= price
    }
  }

  // Rule 1 again, in whole payouts: no allowed order leaves the merchant short at it.
  claim if result is some(tag) { pays_for_every_order(product, tag) }

  // There's none without a new price, and it's never below that.
  claim if result is some(tag) { advise(market, product) is :charge(price) and price <= tag }

  asked = try ending
  permitted = try permitted_prices(market, product)
  lowest_meeting(product.listing, try asked.among(permitted), product.target)
}

pub fn dips_to_mark(market: Marketplace, product: Product, ignored_loss: Rupiah) -> List<Dip> {
  // Rule 5: each marked price leaves less than the dip's peak, and no less than its bottom.
  claim every dip in result {
    is_permitted(market, product, dip.peak)
      and is_permitted(market, product, dip.first)
      and is_permitted(market, product, dip.bottom)
      and is_permitted(market, product, dip.last)
      and dip.peak < dip.first <= dip.bottom <= dip.last
      and every price: Rupiah {
        if is_permitted(market, product, price) and dip.first <= price <= dip.last {
          product.listing.leaves(dip.bottom)
            <= product.listing.leaves(price)
            < product.listing.leaves(dip.peak)
        }
      }
  }

  // Smaller dips are left out, as the report says.
  claim every dip in result {
    product.listing.leaves(dip.peak) - product.listing.leaves(dip.bottom) > ignored_loss
  }

  // Rule 5: each price that loses more than `ignored_loss` is marked.
  claim every price: Rupiah, lower: Rupiah {
    if is_permitted(market, product, price)
        and is_permitted(market, product, lower)
        and lower < price
        and product.listing.leaves(lower) - product.listing.leaves(price) > ignored_loss {
      any dip in result { dip.first <= price <= dip.last }
    }
  }

  permitted = permitted_prices(market, product) else return []
  dips.find(product.listing, permitted, ignored_loss)
}
