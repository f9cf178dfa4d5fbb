// The fee rules as README.md words them, and a proof that `Terms.payout` follows them at every
// total. The other claims all call `Terms.payout`, so none of them could notice a slip in it.
// Nothing here may share a helper or a constant with it.
part of fees

// `share` is `percent` of `amount`, rounded to whole rupiah.
spec fn is_share(share: Int, percent: Percent, amount: Int, rounding: Rounding) -> Bool {
  excess = share * 10_000 - amount * percent.units  // in ten-thousandths of a rupiah
  match rounding {
    :down => -10_000 < excess <= 0
    :nearest => -5_000 < excess <= 5_000
    :up => 0 <= excess < 10_000
  }
}

spec fn capped(share: Int, cap: Rupiah?) -> Int {
  if cap is some(most) and share > most { most } else { share }
}

// The amount falls in the band at this position.
spec fn falls_in(amount: Int, fee: Fee, at: Size) -> Bool {
  at < fee.bands.size
    and fee.bands[at].start <= amount
    and every later in at + 1..fee.bands.size { amount < fee.bands[later].start }
}

// The steps of working out one fee.
pub spec data Charge { band_at: Size, share: Int, amount: Int }

spec fn is_charge(charge: Charge, fee: Fee, paid: Int) -> Bool {
  if not falls_in(paid, fee, charge.band_at) { return false }
  band = fee.bands[charge.band_at]
  is_share(charge.share, band.percent, paid, fee.rounding)
    and charge.amount == capped(charge.share, band.cap) + band.flat
}

// The steps of working out what the buyer pays for an order.
pub spec data Sale { total: Total, share: Int, paid: Total }

spec fn is_sale(sale: Sale, voucher: Voucher) -> Bool {
  if sale.total < voucher.min_spend { return sale.paid == sale.total }
  discount = min(capped(sale.share, voucher.cap) + voucher.flat, sale.total)
  is_share(sale.share, voucher.percent, sale.total, :down) and sale.paid == sale.total - discount
}

pub proof fn payout_follows_the_rules(
  terms: Terms,
  sale: Sale,
  commission: Charge,
  shipping: Charge,
) {
  require is_sale(sale, terms.voucher)
  require is_charge(commission, terms.commission, sale.paid)
  require is_charge(shipping, terms.shipping, sale.paid)
  claim terms.payout(sale.total) == sale.paid - commission.amount - shipping.amount
}
