// The prices that a product may be listed at.
import ./fees { Rupiah }

pub type Step = Rupiah where it >= 1

// The distance from one price to the next. It can be above a trillion if there's only one.
type Gap = Int where it >= 1

// The prices that are `gap` apart, from `first` to `last`. There's always at least one.
pub type Prices { pub readonly first: Rupiah, pub readonly last: Rupiah, gap: Gap }
  claim @first <= @last and (@last - @first) % @gap == 0

pub spec fn Prices.has(self, price: Int) -> Bool {
  @first <= price <= @last and (price - @first) % @gap == 0
}

// Returns none if there's no multiple of `step` from `low` to `high`.
pub fn Prices.between(low: Rupiah, high: Rupiah, step: Step) -> Prices? {
  claim every price: Rupiah {
    (result is some(prices) and prices.has(price)) == (low <= price <= high and price % step == 0)
  }

  first = low.round_up(step)
  if first > high { return none }
  Prices { first, last: high - high % step, gap: step }
}

// The prices that are no higher than `limit`.
pub fn Prices.up_to(self, limit: Rupiah) -> Prices {
  require @first <= limit <= @last
  claim every price: Rupiah { result.has(price) == (@has(price) and price <= limit) }
  claim result.first == @first and result.last <= limit

  Prices { ..self, last: limit - (limit - @first) % @gap }
}

// The prices that are higher than `limit`.
pub fn Prices.above(self, limit: Rupiah) -> Prices {
  require @first <= limit < @last
  claim every price: Rupiah { result.has(price) == (@has(price) and price > limit) }
  claim result.first > limit and result.last == @last

  Prices { ..self, first: limit - (limit - @first) % @gap + @gap }
}

// The prices that leave `remainder` when they're divided by `divisor`, if any do. It tries each
// remainder that the prices can leave, so it's slow if there are many.
pub fn Prices.with_remainder(self, divisor: Step, remainder: Rupiah) -> Prices? {
  claim every price: Rupiah {
    (result is some(prices) and prices.has(price)) == (@has(price) and price % divisor == remainder)
  }

  // The remainders repeat after this distance, and no sooner.
  var cycle = @gap
  while cycle % divisor != 0 { cycle += @gap }

  var first: Int = @first
  while first <= @last and first - @first < cycle {
    if first % divisor == remainder {
      return Prices { first, last: @last - (@last - first) % cycle, gap: cycle }
    }

    first += @gap
  }

  none
}

pub fn Prices.middle(self) -> Rupiah { (@first + @last) / 2 }
