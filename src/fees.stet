// What comes off a listing price. The old Python routine decides what a payout is. This module
// mirrors its arithmetic, so that the search can be proved to miss nothing.

// The limit keeps an amount times a percentage well inside an Int.
pub const max_rupiah = 1_000_000_000_000

pub type Rupiah = Int where 0 <= it <= max_rupiah
pub type Hundredths = Decimal(2)
pub type Percent = Hundredths where 0 <= it <= 100

// 100%, in the units of a Percent.
const whole = 10_000

// `bias` is added to a share, in ten-thousandths of a rupiah, before its fraction is dropped.
pub table Rounding | bias: Int {
  down             | 0
  nearest          | 5_000
  up               | 9_999
}

// A band runs from `start` to the next band's start. It charges `percent` of the whole amount,
// limited to `cap`, and then `flat` on top.
pub data Band { start: Rupiah = 0, percent: Percent = 0, cap: Rupiah? = none, flat: Rupiah = 0 }

pub data Fee { bands: List<Band>, rounding: Rounding = :nearest }
  where bands.size > 0 and bands[0].start == 0, "the first band has to start at 0",
    every i in 1..bands.size { bands[i - 1].start < bands[i].start },
    "each band has to start above the one before"

// A discount that the merchant pays for, on listing prices of `min_spend` or more.
pub data Voucher {
  min_spend: Rupiah = 0,
  percent: Percent = 0,
  cap: Rupiah? = none,
  flat: Rupiah = 0,
}

pub const no_fee = Fee { bands: [Band {}] }
pub const no_voucher = Voucher {}

// All that's deducted from the price of one product.
pub data Terms { commission: Fee, shipping: Fee = no_fee, voucher: Voucher = no_voucher }
  where rates_leave_a_share(commission, shipping)

pub fn rates_leave_a_share(commission: Fee, shipping: Fee) -> Bool {
  commission.bands.all(a => shipping.bands.all(b => a.percent.units + b.percent.units < whole))
}

fn percent_of(amount: Rupiah, percent: Percent, rounding: Rounding, cap: Rupiah?) -> Rupiah {
  share = (amount * percent.units + rounding.bias) / whole
  if cap is some(most) { min(share, most) } else { share }
}

// What the buyer pays for a product that's listed at this price.
fn Voucher.paid(self, price: Rupiah) -> Rupiah {
  if price < @min_spend { return price }
  max(price - percent_of(price, @percent, :down, @cap) - @flat, 0)
}

fn Fee.band_index(self, paid: Rupiah) -> Size {
  @bands.find_last_where(band => band.start <= paid) else panic("the first band starts at 0")
}

fn Fee.charge(self, paid: Rupiah) -> Int {
  band = @bands[@band_index(paid)]
  percent_of(paid, band.percent, @rounding, band.cap) + band.flat
}

// What the merchant keeps from one sale. Flat fees can make it negative.
pub fn Terms.payout(self, price: Rupiah) -> Int {
  claim never panics
  claim result <= price

  paid = @voucher.paid(price)
  paid - @commission.charge(paid) - @shipping.charge(paid)
}
