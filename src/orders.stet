// What a price leaves when a buyer may take several units. An order is one sale at its total, so
// vouchers, bands, caps and flat fees apply to it once.
import ./fees { Rupiah, Terms, most_units }

pub type Units = Int where 1 <= it <= most_units

// The terms that a product is sold on, and the sizes of order that it allows.
pub data Listing { terms: Terms, min_units: Units = 1, max_units: Units = 1 }
  where min_units <= max_units

// `payout` is for the whole order.
pub data Order { units: Units, payout: Int }

pub fn Order.per_unit(self) -> Int {
  claim result * @units <= @payout < (result + 1) * @units

  @payout.floor_div(@units)
}

pub spec fn Listing.allows(self, units: Int) -> Bool { @min_units <= units <= @max_units }

pub fn Listing.limited_to(self, max_units: Units) -> Listing {
  require max_units >= @min_units

  Listing { ..self, max_units }
}

pub fn Listing.order(self, price: Rupiah, units: Units) -> Order {
  Order { units, payout: @terms.payout(price * units) }
}

// The allowed order that leaves least per unit, and the smallest of any that tie.
pub fn Listing.worst_order(self, price: Rupiah) -> Order {
  claim @allows(result.units) and result.payout == @terms.payout(price * result.units)
  claim every units: Units {
    if @allows(units) { not is_worse(@order(price, units), result) }
  }

  var worst = @order(price, @min_units)
  for units in @min_units + 1..@max_units + 1 {
    invariant @min_units <= worst.units < units and worst == @order(price, worst.units)

    order = @order(price, units)
    if order.per_unit() < worst.per_unit() { worst = order }
  }

  worst
}

pub spec fn is_worse(order: Order, other: Order) -> Bool {
  order.per_unit() < other.per_unit()
    or (order.per_unit() == other.per_unit() and order.units < other.units)
}

// What the merchant is sure to keep for each unit.
pub fn Listing.leaves(self, price: Rupiah) -> Int {
  claim every units: Units {
    if @allows(units) { result <= @order(price, units).per_unit() }
  }

  claim any units: Units { @allows(units) and result == @order(price, units).per_unit() }

  // It's the most that every allowed order pays for each unit, whatever `order` and `per_unit` do.
  claim every units: Units {
    if @allows(units) { result * units <= @terms.payout(price * units) }
  }

  claim any units: Units {
    @allows(units) and @terms.payout(price * units) < (result + 1) * units
  }

  @worst_order(price).per_unit()
}

// `stays_below`, `stays_at_least` and `is_steady` let a search skip the prices from `low` to
// `high`. Each is false when it can't tell. They bound each size of order separately, so that the
// rounding of one that's far from the worst can't make a search try every price. Their `amount` and
// `loss` are for one unit, and a `fall` is for a whole order.

// Each price leaves less than `amount`. One size of order is enough to show that.
pub fn Listing.stays_below(self, low: Rupiah, high: Rupiah, amount: Int) -> Bool {
  claim if result {
    every price in low..=high { @leaves(price) < amount }
  }

  claim if low == high { result == (@leaves(low) < amount) }

  for units in @min_units..@max_units + 1 {
    invariant every smaller: Units {
      if low == high and @min_units <= smaller < units { @order(low, smaller).per_unit() >= amount }
    }

    fall = @terms.max_fall(low * units, high * units) else continue
    most = Order { units, payout: @terms.payout(high * units) + fall }
    prove every price in low..=high { @order(price, units).per_unit() <= most.per_unit() }

    if most.per_unit() < amount { return true }
  }

  false
}

// Each price leaves `amount` or more.
pub fn Listing.stays_at_least(self, low: Rupiah, high: Rupiah, amount: Int) -> Bool {
  claim if result {
    every price in low..=high { @leaves(price) >= amount }
  }

  claim if low == high { result == (@leaves(low) >= amount) }

  for units in @min_units..@max_units + 1 {
    invariant every smaller: Units, price: Rupiah {
      if @min_units <= smaller < units and low <= price <= high {
        @order(price, smaller).per_unit() >= amount
      }
    }

    fall = @terms.max_fall(low * units, high * units) else return false
    least = Order { units, payout: @terms.payout(low * units) - fall }

    if least.per_unit() < amount { return false }
  }

  true
}

// No price from `low` to `high` leaves more than `loss` below what a cheaper one of them does.
pub spec fn Listing.falls_at_most(self, low: Rupiah, high: Rupiah, loss: Int) -> Bool {
  every cheaper in low..=high {
    every dearer in cheaper..=high { @leaves(dearer) >= @leaves(cheaper) - loss }
  }
}

// What's left never falls by more than `loss` as the price rises.
pub fn Listing.is_steady(self, low: Rupiah, high: Rupiah, loss: Rupiah) -> Bool {
  claim if result { @falls_at_most(low, high, loss) }

  for units in @min_units..@max_units + 1 {
    invariant every smaller: Units, cheaper: Rupiah, dearer: Rupiah {
      if @min_units <= smaller < units and low <= cheaper <= dearer <= high {
        @order(dearer, smaller).per_unit() >= @order(cheaper, smaller).per_unit() - loss
      }
    }

    fall = @terms.max_fall(low * units, high * units) else return false

    // Each unit loses no more than the whole order does, so it's safe to compare the two. It may
    // lose as much, since Rp1 off the order can take Rp1 off each unit once that's rounded down.
    if fall > loss { return false }
  }

  true
}

// Allowing more sizes of order never leaves more.
pub proof fn more_sizes_leave_no_more(fewer: Listing, more: Listing, price: Rupiah) {
  require fewer.terms == more.terms
  require fewer.min_units == more.min_units, fewer.max_units <= more.max_units
  claim more.leaves(price) <= fewer.leaves(price)
}
