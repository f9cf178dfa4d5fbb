// Searches over prices. A payout doesn't always rise with the price, so a plain bisection would
// miss answers. These halve the prices too, but skip a half only when `max_fall` rules all of it
// out.
import ./fees { Rupiah, Terms }
import ./prices { Prices }

// The lowest of these prices that leaves `target` or more, if any does.
pub fn lowest_meeting(terms: Terms, prices: Prices, target: Int) -> Rupiah? {
  claim if result is some(found) { prices.has(found) and terms.payout(found) >= target }
  claim every price: Rupiah {
    if prices.has(price) and terms.payout(price) >= target {
      result is some(found) and found <= price
    }
  }

  claim terminates
  decreases prices.last - prices.first

  if terms.payout(prices.first) >= target { return prices.first }
  if terms.max_fall(prices.first, prices.last) is some(fall)
      and terms.payout(prices.last) + fall < target {
    return none
  }

  middle = prices.middle()
  lowest_meeting(terms, prices.up_to(middle), target)
    else lowest_meeting(terms, prices.above(middle), target)
}
