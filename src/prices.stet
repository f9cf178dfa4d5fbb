// The prices that a product may be listed at.
import ./fees { Rupiah }

pub type Step = Rupiah where it >= 1

// The distance from one price to the next. It can be above a trillion if there's only one.
type Gap = Int where it >= 1

// The prices that are `gap` apart, from `first` to `last`. There's always at least one.
pub type Prices { pub readonly first: Rupiah, pub readonly last: Rupiah, gap: Gap }
  claim @first <= @last and (@last - @first) % @gap == 0

pub spec fn Prices.has(self, price: Int) -> Bool {
  @first <= price <= @last and (price - @first) % @gap == 0
}

// Returns none if there's no multiple of `step` from `low` to `high`.
pub fn Prices.between(low: Rupiah, high: Rupiah, step: Step) -> Prices? {
  claim every price: Rupiah {
    (result is some(prices) and prices.has(price)) == (low <= price <= high and price % step == 0)
  }

  first = low.round_up(step)
  if first > high { return none }
  Prices { first, last: high - high % step, gap: step }
}

// The prices that are no higher than `limit`.
pub fn Prices.up_to(self, limit: Rupiah) -> Prices {
  require @first <= limit <= @last
  claim every price: Rupiah { result.has(price) == (@has(price) and price <= limit) }
  claim result.first == @first and result.last <= limit

  Prices { ..self, last: limit - (limit - @first) % @gap }
}

// The prices that are higher than `limit`.
pub fn Prices.above(self, limit: Rupiah) -> Prices {
  require @first <= limit < @last
  claim every price: Rupiah { result.has(price) == (@has(price) and price > limit) }
  claim result.first > limit and result.last == @last

  Prices { ..self, first: limit - (limit - @first) % @gap + @gap }
}

// The prices that leave `remainder` when they're divided by `divisor`, if any do. It tries each
// remainder that the prices can leave, so it's slow if there are many.
pub fn Prices.with_remainder(self, divisor: Step, remainder: Rupiah) -> Prices? {
  claim every price: Rupiah {
    (result is some(prices) and prices.has(price)) == (@has(price) and price % divisor == remainder)
  }

  // The remainders repeat after this distance, and no sooner.
  var cycle = @gap
  while cycle % divisor != 0 {
    invariant cycle % @gap == 0 and is_before_repeat(cycle, @gap, divisor)

    cycle += @gap
  }

  var first: Int = @first
  while first <= @last and first - @first < cycle {
    invariant first >= @first and (first - @first) % @gap == 0
    invariant every price: Rupiah {
      if @has(price) and price < first { price % divisor != remainder }
    }

    if first % divisor == remainder {
      found = Prices { first, last: @last - (@last - first) % cycle, gap: cycle }
      prove every price: Rupiah {
        found.has(price) == (@has(price) and price % divisor == remainder)
      } by {
        if price >= first { repeats_each_cycle(first, price, @gap, divisor, cycle) }
      }

      return found
    }

    first += @gap
  }

  prove every price: Rupiah {
    if @has(price) { price % divisor != remainder }
  } by {
    if @has(price) { prove @has(@first + (price - @first) % cycle) }
  }

  none
}

spec fn is_multiple_of_both(distance: Int, gap: Gap, divisor: Step) -> Bool {
  distance % gap == 0 and distance % divisor == 0
}

// No shorter distance between two prices is a multiple of `divisor`.
spec fn is_before_repeat(distance: Int, gap: Gap, divisor: Step) -> Bool {
  every shorter in 1..distance { not is_multiple_of_both(shorter, gap, divisor) }
}

// Going back by whole cycles keeps a price's remainder by any factor of the cycle.
proof fn cycles_change_nothing(start: Rupiah, price: Rupiah, factor: Gap, cycle: Gap) {
  require start <= price, cycle % factor == 0
  claim (price - start) % cycle % factor == (price - start) % factor
  claim (start + (price - start) % cycle) % factor == price % factor
}

// The later prices that have the same remainder as `start` are whole cycles from it.
proof fn repeats_each_cycle(start: Rupiah, price: Rupiah, gap: Gap, divisor: Step, cycle: Gap) {
  require start <= price, is_multiple_of_both(cycle, gap, divisor)
  require is_before_repeat(cycle, gap, divisor)
  claim ((price - start) % cycle == 0)
    == ((price - start) % gap == 0 and price % divisor == start % divisor)

  cycles_change_nothing(start, price, gap, cycle)
  cycles_change_nothing(start, price, divisor, cycle)
  spec rest = (price - start) % cycle
  prove rest == 0 or not is_multiple_of_both(rest, gap, divisor)
}

pub fn Prices.middle(self) -> Rupiah { (@first + @last) / 2 }
