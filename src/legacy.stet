// Calls the older Python module, legacy/seller_pricing.py. legacy.py answers the port.
import ./fees { Hundredths, Rupiah, Terms }

pub port Legacy {
  // The payout at each of these listing prices, in the same order.
  payouts(terms: Terms, prices: [Int]) readonly -> List<Int>
    guarded claim result.size == prices.size

  suggest_price(
    target: Rupiah,
    markup_percent: Hundredths,
    price_step: Rupiah,
    min_price: Rupiah,
  ) readonly -> Int
}
