// The prices that a product may be listed at.
import ./fees { Rupiah }

pub type Step = Rupiah where it >= 1

// The multiples of `step` from `first` to `last`. There's always at least one.
pub type Prices { pub readonly first: Rupiah, pub readonly last: Rupiah, step: Step }
  claim @first <= @last and @first % @step == 0 and @last % @step == 0

pub spec fn Prices.has(self, price: Int) -> Bool { @first <= price <= @last and price % @step == 0 }

// Returns none if there's no multiple of `step` from `low` to `high`.
pub fn Prices.between(low: Rupiah, high: Rupiah, step: Step) -> Prices? {
  claim every price: Rupiah {
    (result is some(prices) and prices.has(price)) == (low <= price <= high and price % step == 0)
  }

  first = low.round_up(step)
  if first > high { return none }
  Prices { first, last: high - high % step, step }
}

// The prices that are no higher than `limit`.
pub fn Prices.up_to(self, limit: Rupiah) -> Prices {
  require @first <= limit <= @last
  claim every price: Rupiah { result.has(price) == (@has(price) and price <= limit) }
  claim result.first == @first and result.last <= limit

  Prices { ..self, last: limit - limit % @step }
}

// The prices that are higher than `limit`.
pub fn Prices.above(self, limit: Rupiah) -> Prices {
  require @first <= limit < @last
  claim every price: Rupiah { result.has(price) == (@has(price) and price > limit) }
  claim result.first > limit and result.last == @last

  Prices { ..self, first: (limit + 1).round_up(@step) }
}

pub fn Prices.middle(self) -> Rupiah { (@first + @last) / 2 }
