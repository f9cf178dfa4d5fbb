// What comes off an order's total. The old Python routine decides what a payout is. This module
// mirrors its arithmetic, so that the search can be proved to miss nothing.
//
// Throughout the program, a *price* is for one unit, and a *total* is a price times an order's
// units. All that's worked out in this module is for a whole order.
part fee_rules

import json { Json }

// The limits keep an order's total times a percentage inside an Int.
pub const max_rupiah = 1_000_000_000_000
pub const most_units = 100

pub type Rupiah = Int where 0 <= it <= max_rupiah
pub type Total = Int where 0 <= it <= max_rupiah * most_units  // for a whole order
pub type Hundredths = Decimal(2)
pub type Percent = Hundredths where 0 <= it <= 100

// 100%, in the units of a Percent.
const whole = 10_000

// `bias` is added to a share, in ten-thousandths of a rupiah, before its fraction is dropped.
pub table Rounding | bias: Int {
  down             | 0
  nearest          | 5_000
  up               | 9_999
}

// A band runs from `start` to the next band's start. It charges `percent` of the whole amount,
// limited to `cap`, and then `flat` on top.
pub data Band { start: Rupiah = 0, percent: Percent = 0, cap: Rupiah? = none, flat: Rupiah = 0 }

pub data Fee { bands: List<Band>, rounding: Rounding = :nearest }
  where bands.size > 0 and bands[0].start == 0, "the first band has to start at 0",
    every i in 1..bands.size { bands[i - 1].start < bands[i].start },
    "each band has to start above the one before"

// A discount that the merchant pays for, on an order whose total is `min_spend` or more.
pub data Voucher {
  min_spend: Rupiah = 0,
  percent: Percent = 0,
  cap: Rupiah? = none,
  flat: Rupiah = 0,
}

pub Fee is Json
pub Voucher is Json

pub const no_fee = Fee { bands: [Band {}] }
pub const no_voucher = Voucher {}

// All that's deducted from an order's total.
pub data Terms { commission: Fee, shipping: Fee = no_fee, voucher: Voucher = no_voucher }
  where rates_leave_a_share(commission, shipping)

pub fn rates_leave_a_share(commission: Fee, shipping: Fee) -> Bool {
  commission.bands.all(a => shipping.bands.all(b => a.percent.units + b.percent.units < whole))
}

fn percent_of(amount: Total, percent: Percent, rounding: Rounding, cap: Rupiah?) -> Total {
  share = (amount * percent.units + rounding.bias) / whole
  if cap is some(most) { min(share, most) } else { share }
}

// What the buyer pays for an order with this total.
fn Voucher.paid(self, total: Total) -> Total {
  if total < @min_spend { return total }
  max(total - percent_of(total, @percent, :down, @cap) - @flat, 0)
}

fn Fee.band_index(self, paid: Total) -> Size {
  @bands.find_last_where(band => band.start <= paid) else panic("the first band starts at 0")
}

fn Fee.charge(self, paid: Total) -> Int {
  band = @bands[@band_index(paid)]
  percent_of(paid, band.percent, @rounding, band.cap) + band.flat
}

fn Terms.after_fees(self, paid: Total) -> Int {
  paid - @commission.charge(paid) - @shipping.charge(paid)
}

// What the merchant keeps from an order with this total. Flat fees can make it negative.
pub fn Terms.payout(self, total: Total) -> Int {
  claim never panics
  claim result <= total

  @after_fees(@voucher.paid(total))
}

// The most that rounding alone can take from a payout as the total rises. It happens when both fees
// go up by a rupiah at the same total.
pub const rounding_loss = 1

// No total from `low` to `high` leaves more than `loss` below what a cheaper one of them does.
pub spec fn Terms.falls_at_most(self, low: Total, high: Total, loss: Int) -> Bool {
  every cheaper in low..=high {
    every dearer in cheaper..=high { @payout(dearer) >= @payout(cheaper) - loss }
  }
}

// A limit on how far the payout can fall as the total rises from `low` to `high`, which is what
// lets a search skip prices. It's none if the voucher or another band starts on the way.
pub fn Terms.max_fall(self, low: Total, high: Total) -> Int? {
  claim if result is some(fall) {
    0 <= fall <= rounding_loss and @falls_at_most(low, high, fall)
  }

  claim if low == high { result == 0 }

  if low < @voucher.min_spend <= high { return none }
  least = @voucher.paid(low)
  most = @voucher.paid(high)
  if least == most { return 0 }
  if not @is_same_bands(least, most) { return none }
  fall = @rounding_fall(least, most)
  prove every cheaper in low..=high {
    every dearer in cheaper..=high { @payout(dearer) >= @payout(cheaper) - fall }
  } by {
    paid_never_falls(@voucher, low, cheaper)     // The buyer pays at least `least`,
    paid_never_falls(@voucher, cheaper, dearer)  // no less at the dearer total,
    paid_never_falls(@voucher, dearer, high)     // and no more than `most` there.
    only_rounding_loses(self, least, @voucher.paid(cheaper), @voucher.paid(dearer), most)
    one_fee_loses_nothing(self, least, @voucher.paid(cheaper), @voucher.paid(dearer), most)
  }

  fall
}

// Rounding takes nothing unless both fees rise, so not once either has reached its cap.
fn Terms.rounding_fall(self, least: Total, most: Total) -> Int {
  both_rise = @commission.charge(least) < @commission.charge(most)
    and @shipping.charge(least) < @shipping.charge(most)
  if both_rise { rounding_loss } else { 0 }
}

fn Terms.is_same_bands(self, paid: Total, other: Total) -> Bool {
  @commission.band_index(paid) == @commission.band_index(other)
    and @shipping.band_index(paid) == @shipping.band_index(other)
}

// Away from the voucher's start, the buyer never pays less at a higher total.
proof fn paid_never_falls(voucher: Voucher, low: Total, high: Total) {
  require low <= high, not (low < voucher.min_spend <= high)
  claim voucher.paid(low) <= voucher.paid(high)
}

// Inside a band, a fee grows by its rate, and by less than a rupiah more. A cap only slows it.
proof fn charge_follows_rate(fee: Fee, low: Total, high: Total) {
  require low <= high, fee.band_index(low) == fee.band_index(high)
  claim (fee.charge(high) - fee.charge(low)) * whole
    < (high - low) * fee.bands[fee.band_index(low)].percent.units + whole
}

// The two rates add up to less than 100%, so only their rounding can outgrow what the buyer pays.
proof fn only_rounding_loses(terms: Terms, least: Total, low: Total, high: Total, most: Total) {
  require least <= low <= high <= most, terms.is_same_bands(least, most)
  claim terms.after_fees(high) >= terms.after_fees(low) - rounding_loss

  charge_follows_rate(terms.commission, low, high)
  charge_follows_rate(terms.shipping, low, high)
}

// Inside a band, a fee never falls, and never grows by more than what the buyer pays.
proof fn charge_keeps_pace(fee: Fee, low: Total, high: Total) {
  require low <= high, fee.band_index(low) == fee.band_index(high)
  claim 0 <= fee.charge(high) - fee.charge(low) <= high - low
}

// A fee that's the same at both ends is the same between them, and the other can't lose by itself.
proof fn one_fee_loses_nothing(terms: Terms, least: Total, low: Total, high: Total, most: Total) {
  require least <= low <= high <= most, terms.is_same_bands(least, most)
  claim if terms.rounding_fall(least, most) == 0 { terms.after_fees(high) >= terms.after_fees(low) }

  charge_keeps_pace(terms.commission, least, low)
  charge_keeps_pace(terms.commission, low, high)
  charge_keeps_pace(terms.commission, high, most)
  charge_keeps_pace(terms.shipping, least, low)
  charge_keeps_pace(terms.shipping, low, high)
  charge_keeps_pace(terms.shipping, high, most)
}
