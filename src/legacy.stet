// Calls the older Python module, legacy/seller_pricing.py. legacy.py answers the port.
import ./fees { Hundredths, Rupiah, Terms }

pub port Legacy {
  // The payout for an order of each of these totals. The old module calls a total a price.
  payouts(terms: Terms, totals: [Int]) readonly -> List<Int>
    guarded claim result.size == totals.size

  // The old price for one unit.
  suggest_price(
    target: Rupiah,
    markup_percent: Hundredths,
    price_step: Rupiah,
    min_price: Rupiah,
  ) readonly -> Int
}
