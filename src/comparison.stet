// Sets the old shortcut's price beside the new advice. The old Python routine has the last word on
// payouts, so a Comparison is made only if it agrees at each price that the advice rests on.
import ./advice { Advice, advise, dips_to_mark }
import ./dips { Dip }
import ./fees { Rupiah, Terms }
import ./legacy { Legacy }
import ./marketplace { Marketplace }
import ./products { Product }

pub type Comparison {
  pub readonly product: Product,
  pub readonly old_price: Int,
  pub readonly old_payout: Int,
  pub readonly advice: Advice,
  pub readonly dips: List<Dip>,
}

pub data Disagreement { price: Rupiah, old_payout: Int, our_payout: Int }

pub fn Comparison.new(market: Marketplace, product: Product, ignored_loss: Rupiah) -> Comparison {
  advised = advise(market, product)
  marked = dips_to_mark(market, product, ignored_loss)
  confirm(product.terms, key_prices(market, advised, marked))

  old_price =
    Legacy.suggest_price(product.target, market.markup_percent, market.price_step, market.min_price)
  old_payout = Legacy.payouts(product.terms, [old_price])[0]
  Comparison { product, old_price, old_payout, advice: advised, dips: marked }
}

// Each price whose payout the report uses, and the permitted price just under the suggested one.
fn key_prices(market: Marketplace, advised: Advice, marked: [Dip]) -> List<Rupiah> {
  claim if advised is :charge(price) | :out_of_reach(price, _) { result.has(price) }
  claim every dip in marked { result.has(dip.peak) and result.has(dip.bottom) }

  var prices = List<Rupiah>()
  match advised {
    :charge(price) => {
      prices.push(price)
      under = price - market.price_step
      if under >= market.min_price { prices.push(under) }
    }
    :out_of_reach(best, _) => prices.push(best)
    :nothing_permitted => {}
  }

  prices + marked.map(dip => dip.peak) + marked.map(dip => dip.bottom)
}

fn confirm(terms: Terms, prices: [Rupiah]) {
  old_payouts = Legacy.payouts(terms, prices.map(price => Int(price)))
  for at, price in prices {
    our_payout = terms.payout(price)
    if old_payouts[at] != our_payout {
      fail Disagreement { price, old_payout: old_payouts[at], our_payout }
    }
  }
}
