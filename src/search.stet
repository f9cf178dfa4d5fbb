// Searches over prices. What's left doesn't always rise with the price, so a plain bisection would
// miss answers. These halve the prices too, but skip a half only when all of it is ruled out.
import ./fees { Rupiah }
import ./orders { Listing, Units }
import ./prices { Prices }

// The lowest of these prices that leaves `target` or more, if any does.
pub fn lowest_meeting(listing: Listing, prices: Prices, target: Int) -> Rupiah? {
  claim if result is some(found) { prices.has(found) and listing.leaves(found) >= target }
  claim every price: Rupiah {
    if prices.has(price) and listing.leaves(price) >= target {
      result is some(found) and found <= price
    }
  }

  claim terminates
  decreases prices.last - prices.first

  if listing.leaves(prices.first) >= target { return prices.first }
  if listing.stays_below(prices.first, prices.last, target) { return none }

  middle = prices.middle()
  lowest_meeting(listing, prices.up_to(middle), target)
    else lowest_meeting(listing, prices.above(middle), target)
}

// A maximum for orders, and a price that meets the target under it.
pub data Limit { max_units: Units, price: Rupiah }

// The highest maximum below the listing's own under which some price leaves `target`, if any.
pub fn highest_limit(listing: Listing, prices: Prices, target: Int) -> Limit? {
  claim if result is some(limit) {
    listing.min_units <= limit.max_units < listing.max_units
      and prices.has(limit.price)
      and listing.limited_to(limit.max_units).leaves(limit.price) >= target
  }

  claim every units: Units, price: Rupiah {
    if listing.min_units <= units < listing.max_units
        and prices.has(price)
        and listing.limited_to(units).leaves(price) >= target {
      result is some(limit) and units <= limit.max_units
    }
  }

  claim terminates

  // Allowing one more size of order never leaves more, so the maximums can be bisected.
  var found: Limit? = none, low = listing.min_units, high = listing.max_units
  while low < high {
    invariant listing.min_units <= low <= high <= listing.max_units
    invariant match found {
      some(limit) => limit.max_units == low - 1
        and listing.min_units <= limit.max_units
        and prices.has(limit.price)
        and listing.limited_to(limit.max_units).leaves(limit.price) >= target
      none => low == listing.min_units
    }

    invariant every units: Units, price: Rupiah {
      if high <= units < listing.max_units and prices.has(price) {
        listing.limited_to(units).leaves(price) < target
      }
    }

    decreases high - low

    middle = (low + high) / 2
    if lowest_meeting(listing.limited_to(middle), prices, target) is some(price) {
      found = Limit { max_units: middle, price }
      low = middle + 1
    } else {
      high = middle
    }
  }

  found
}

// The price that leaves the most. Of several that do, it's the highest.
pub fn best_paying(listing: Listing, prices: Prices) -> Rupiah {
  claim prices.has(result)
  claim every price: Rupiah {
    if prices.has(price) { not beats(listing, price, result) }
  }

  best_against(listing, prices, prices.last)
}

spec fn beats(listing: Listing, price: Rupiah, other: Rupiah) -> Bool {
  listing.leaves(price) > listing.leaves(other)
    or (listing.leaves(price) == listing.leaves(other) and price > other)
}

// The best of these prices and `best`. The dearer half goes first, as it rules out the most.
fn best_against(listing: Listing, prices: Prices, best: Rupiah) -> Rupiah {
  require best >= prices.last
  claim result == best or (prices.has(result) and beats(listing, result, best))
  claim every price: Rupiah {
    if prices.has(price) { not beats(listing, price, result) }
  }

  claim terminates
  decreases prices.last - prices.first

  at_last = listing.leaves(prices.last)
  at_best = listing.leaves(best)
  leader = if at_last > at_best { prices.last } else { best }
  if listing.stays_below(prices.first, prices.last, max(at_last, at_best) + 1) { return leader }

  middle = prices.middle()
  best_against(listing, prices.up_to(middle), best_against(listing, prices.above(middle), leader))
}

// A price that leaves the least.
pub fn worst_paying(listing: Listing, prices: Prices) -> Rupiah {
  claim prices.has(result)
  claim every price: Rupiah {
    if prices.has(price) { listing.leaves(result) <= listing.leaves(price) }
  }

  worst_against(listing, prices, prices.first)
}

// The worst of these prices and `worst`. The cheaper half goes first, as it rules out the most.
fn worst_against(listing: Listing, prices: Prices, worst: Rupiah) -> Rupiah {
  claim result == worst or (prices.has(result) and listing.leaves(result) < listing.leaves(worst))
  claim every price: Rupiah {
    if prices.has(price) { listing.leaves(result) <= listing.leaves(price) }
  }

  claim terminates
  decreases prices.last - prices.first

  at_first = listing.leaves(prices.first)
  at_worst = listing.leaves(worst)
  loser = if at_first < at_worst { prices.first } else { worst }
  if listing.stays_at_least(prices.first, prices.last, min(at_first, at_worst)) { return loser }

  middle = prices.middle()
  worst_against(listing, prices.above(middle), worst_against(listing, prices.up_to(middle), loser))
}
