// Values for tests. Generated terms change band within a few hundred rupiah, so that a test can
// try every price.
import ./endings { Ending }
import ./fees { Band, Fee, Hundredths, Rounding, Terms, Voucher, max_rupiah }
import ./marketplace { Marketplace }
import ./legacy { Legacy }
import ./orders { Listing }
import ./prices { Prices }
import ./products { Product }

pub type Small = Int where 0 <= it <= 300
pub type Tiny = Int where 0 <= it <= 40

// Generated numbers lean toward 0, so the whole percents are drawn apart from the hundredths.
pub data Rate { percents: u8, hundredths: u8 }

pub data Charge { rate: Rate, cap: Tiny?, flat: Tiny }
pub data SampleFee { first: Charge, later: List<(Small, Charge)>, rounding: Rounding }
pub data Sample { commission: SampleFee, shipping: SampleFee, min_spend: Small, discount: Charge }

// The band's rate is less than `limit`, in hundredths of a percent.
fn Charge.band(self, start: Int, limit: Int, scale: Int) -> Band {
  percent = Hundredths.units((Int(@rate.percents) * 100 + @rate.hundredths) % limit)
  Band { start: start * scale, percent, cap: @cap.map(cap => cap * scale), flat: @flat * scale }
}

fn SampleFee.fee(self, limit: Int, scale: Int) -> Fee {
  var bands: List<Band> = [@first.band(0, limit, scale)], start = 0
  for (gap, charge) in @later {
    start += gap + 1
    if start * scale > max_rupiah { break }  // No price could reach this band.
    bands.push(charge.band(start, limit, scale))
  }

  Fee { bands, rounding: @rounding }
}

// Each amount of rupiah is multiplied by `scale`, which can be up to a billion.
pub fn Sample.terms(self, scale: Int = 1) -> Terms {
  commission = @commission.fee(10_000, scale)
  top_rate = commission.bands.map(band => band.percent.units).max() else panic("a fee has a band")
  off = @discount.band(@min_spend, 10_001, scale)
  Terms {
    commission,
    shipping: @shipping.fee(10_000 - top_rate, scale),
    voucher: Voucher { min_spend: off.start, percent: off.percent, cap: off.cap, flat: off.flat },
  }
}

// The smallest order is mostly small enough to meet the generated bands, and there are few sizes.
pub type Few = Int where 0 <= it <= 4
pub data Sizes { smallest: Few, more: Few }

pub fn Sample.listing(self, sizes: Sizes) -> Listing {
  min_units = sizes.smallest + 1
  Listing { terms: @terms(), min_units, max_units: min_units + sizes.more }
}

pub fn singly(terms: Terms) -> Listing { Listing { terms } }

// What each price leaves, from putting each allowed order through the old routine.
pub fn left_by_old_routine(listing: Listing, prices: [Int]) -> List<Int> {
  var least = prices.map(_ => Int.max_value())
  for units in listing.min_units..=listing.max_units {
    for at, payout in Legacy.payouts(listing.terms, prices.map(price => price * units)) {
      least[at] = min(least[at], payout.floor_div(units))
    }
  }

  least
}

// The sample marketplace's terms for food, with free shipping and HEMAT10.
pub const coffee = Terms {
  commission: Fee { bands: [Band { percent: 4.25, flat: 1_250 }] },
  shipping: Fee {
    bands: [Band {}, Band { start: 30_000, percent: 4, cap: 10_000 }],
    rounding: :up,
  },
  voucher: Voucher { min_spend: 150_000, percent: 10, cap: 20_000 },
}

// The commission jumps from 5% to 8% at Rp100.000.
pub const cliff = Terms {
  commission: Fee { bands: [Band { percent: 5 }, Band { start: 100_000, percent: 8 }] },
}

// Both fees round up at 1, 11, 21 and so on, where the payout falls by Rp1.
const tenth = Fee { bands: [Band { percent: 10 }], rounding: :up }
pub const two_tenths = Terms { commission: tenth, shipping: tenth }

pub fn prices_between(low: Int, high: Int, step: Int = 1) -> Prices {
  Prices.between(low, high, step) else panic("the test has no prices")
}

pub fn ending(digits: Str) -> Ending { Ending.read(digits) else panic("the test has a bad ending") }

// Each of the prices, cheapest first.
pub fn listed(prices: Prices?) -> List<Int> {
  var rest = prices else return []
  var found: List<Int> = [rest.first]
  while rest.first < rest.last {
    rest = rest.above(rest.first)
    found.push(rest.first)
  }

  found
}

// A minimum price, a step and a ceiling that leave at least one price.
pub data Limits { min_price: Tiny, gap: Tiny, shrink: Small }

fn Limits.ceiling(self) -> Int { 680 - 2 * @shrink }

pub fn Limits.prices(self) -> Prices { prices_between(@min_price, @ceiling(), @gap + 1) }

// The same prices, worked out without `Prices`.
pub fn Limits.list(self) -> List<Int> {
  List
    .filled_by(@ceiling() + 1, price => price)
    .filter(price => price >= @min_price and price % (@gap + 1) == 0)
}

pub const market = Marketplace {
  markup_percent: 15,
  min_price: 950,
  price_step: 100,
  commission: Map(),
}

pub fn kopi(target: Int, ceiling: Int) -> Product {
  Product { name: "Kopi", target, ceiling, listing: singly(cliff) }
}
