// Finds the ranges of prices where charging more leaves the merchant with less.
import ./fees { Rupiah }
import ./orders { Listing }
import ./prices { Prices }
import ./search { best_paying, lowest_meeting, worst_paying }

// Each permitted price from `first` to `last` leaves less than the cheaper price `peak` does, and
// `bottom` leaves the least.
pub data Dip { peak: Rupiah, first: Rupiah, bottom: Rupiah, last: Rupiah }

pub fn Dip.covers(self, price: Int) -> Bool { @first <= price <= @last }

pub spec fn Dip.is_real(self, listing: Listing, prices: Prices) -> Bool {
  prices.has(@peak)
    and prices.has(@first)
    and prices.has(@bottom)
    and prices.has(@last)
    and @peak < @first <= @bottom <= @last
    and every price: Rupiah {
      if prices.has(price) and @first <= price <= @last {
        listing.leaves(@bottom) <= listing.leaves(price) < listing.leaves(@peak)
      }
    }
}

// The dips cover each price up to `limit` that a cheaper one beats by more than `ignored_loss`.
pub spec fn marks_losses(
  dips: [Dip],
  listing: Listing,
  prices: Prices,
  ignored_loss: Int,
  limit: Int,
) -> Bool {
  every price: Rupiah, cheaper: Rupiah {
    if prices.has(cheaper)
        and prices.has(price)
        and cheaper < price <= limit
        and listing.leaves(cheaper) - listing.leaves(price) > ignored_loss {
      any dip in dips { dip.first <= price <= dip.last }
    }
  }
}

// The dips that lose more than `ignored_loss`, cheapest first.
pub fn find(listing: Listing, prices: Prices, ignored_loss: Rupiah) -> List<Dip> {
  claim every dip in result { dip.is_real(listing, prices) }
  claim every dip in result {
    listing.leaves(dip.peak) - listing.leaves(dip.bottom) > ignored_loss
  }

  claim marks_losses(result, listing, prices, ignored_loss, prices.last)
  claim terminates

  var dips = List<Dip>(), rest = prices
  loop {
    invariant every price: Rupiah {
      rest.has(price) == (prices.has(price) and price >= rest.first)
    }

    invariant is_record(listing, prices, rest.first)
    invariant marks_losses(dips, listing, prices, ignored_loss, rest.first)
    decreases rest.last - rest.first

    // Where nothing is lost, the last price is the best. --all-dips can get here millions of times.
    steady = steady_start(listing, rest, ignored_loss)
    peak = if ignored_loss == 0 { steady.last } else { best_paying(listing, steady) }
    if peak == rest.last { return dips }

    dearer = rest.above(peak)
    recovery = lowest_meeting(listing, dearer, listing.leaves(peak))
    if recovery != dearer.first {
      losing = if recovery is some(end) { dearer.up_to(end - 1) } else { dearer }
      bottom = worst_paying(listing, losing)
      if listing.leaves(peak) - listing.leaves(bottom) > ignored_loss {
        dips.push(Dip { peak, first: losing.first, bottom, last: losing.last })
      }
    }

    next = recovery else return dips
    rest = rest.above(next - 1)
  }
}

// No cheaper price leaves more than this one.
spec fn is_record(listing: Listing, prices: Prices, price: Rupiah) -> Bool {
  every cheaper: Rupiah {
    if prices.has(cheaper) and cheaper <= price { listing.leaves(cheaper) <= listing.leaves(price) }
  }
}

// Some of the cheapest prices, over which what's left never falls by more than `loss`.
fn steady_start(listing: Listing, prices: Prices, loss: Rupiah) -> Prices {
  claim every price: Rupiah {
    result.has(price) == (prices.has(price) and price <= result.last)
  }

  claim listing.falls_at_most(prices.first, result.last, loss)

  var end = prices.first
  while end < prices.last {
    decreases prices.last - end

    twice_as_far = min(end + (end - prices.first) + 1, prices.last)
    if not listing.is_steady(prices.first, twice_as_far, loss) { break }
    end = twice_as_far
  }

  prices.up_to(end)
}
