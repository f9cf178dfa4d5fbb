// Searches over prices. A payout doesn't always rise with the price, so a plain bisection would
// miss answers. These halve the prices too, but skip a half only when `max_fall` rules all of it
// out.
import ./fees { Rupiah, Terms }
import ./prices { Prices }

// The lowest of these prices that leaves `target` or more, if any does.
pub fn lowest_meeting(terms: Terms, prices: Prices, target: Int) -> Rupiah? {
  claim if result is some(found) { prices.has(found) and terms.payout(found) >= target }
  claim every price: Rupiah {
    if prices.has(price) and terms.payout(price) >= target {
      result is some(found) and found <= price
    }
  }

  claim terminates
  decreases prices.last - prices.first

  if terms.payout(prices.first) >= target { return prices.first }
  if terms.max_fall(prices.first, prices.last) is some(fall)
      and terms.payout(prices.last) + fall < target {
    return none
  }

  middle = prices.middle()
  lowest_meeting(terms, prices.up_to(middle), target)
    else lowest_meeting(terms, prices.above(middle), target)
}

// The price that leaves the most. Of several that do, it's the highest.
pub fn best_paying(terms: Terms, prices: Prices) -> Rupiah {
  claim prices.has(result)
  claim every price: Rupiah {
    if prices.has(price) { not beats(terms, price, result) }
  }

  best_against(terms, prices, prices.last)
}

spec fn beats(terms: Terms, price: Rupiah, other: Rupiah) -> Bool {
  terms.payout(price) > terms.payout(other)
    or (terms.payout(price) == terms.payout(other) and price > other)
}

// The best of these prices and `best`. The dearer half goes first, as it rules out the most.
fn best_against(terms: Terms, prices: Prices, best: Rupiah) -> Rupiah {
  require best >= prices.last
  claim result == best or (prices.has(result) and beats(terms, result, best))
  claim every price: Rupiah {
    if prices.has(price) { not beats(terms, price, result) }
  }

  claim terminates
  decreases prices.last - prices.first

  at_last = terms.payout(prices.last)
  leader = if at_last > terms.payout(best) { prices.last } else { best }
  fall = terms.max_fall(prices.first, prices.last)
  if fall is some(limit) and at_last + limit <= terms.payout(leader) { return leader }

  middle = prices.middle()
  best_against(terms, prices.up_to(middle), best_against(terms, prices.above(middle), leader))
}

// A price that leaves the least.
pub fn worst_paying(terms: Terms, prices: Prices) -> Rupiah {
  claim prices.has(result)
  claim every price: Rupiah {
    if prices.has(price) { terms.payout(result) <= terms.payout(price) }
  }

  worst_against(terms, prices, prices.first)
}

// The worst of these prices and `worst`. The cheaper half goes first, as it rules out the most.
fn worst_against(terms: Terms, prices: Prices, worst: Rupiah) -> Rupiah {
  claim result == worst or (prices.has(result) and terms.payout(result) < terms.payout(worst))
  claim every price: Rupiah {
    if prices.has(price) { terms.payout(result) <= terms.payout(price) }
  }

  claim terminates
  decreases prices.last - prices.first

  at_first = terms.payout(prices.first)
  loser = if at_first < terms.payout(worst) { prices.first } else { worst }
  fall = terms.max_fall(prices.first, prices.last)
  if fall is some(limit) and at_first - limit >= terms.payout(loser) { return loser }

  middle = prices.middle()
  worst_against(terms, prices.above(middle), worst_against(terms, prices.up_to(middle), loser))
}
