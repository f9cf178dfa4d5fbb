import ./orders { Listing }
import ./samples { coffee, kopi, market, singly }

test "a ceiling that's just high enough is the price" {
  expect advise(market, kopi(target: 95_000, ceiling: 103_300)) == :charge(103_300)
}

test "the shortfall is from the best price, which needn't be the ceiling" {
  expect advise(market, kopi(target: 95_000, ceiling: 103_299)) == :out_of_reach(103_200, 56, none)
  expect advise(market, kopi(target: 95_000, ceiling: 101_000)) == :out_of_reach(99_900, 95, none)
}

test "a small target gets the lowest price that can be listed" {
  expect advise(market, kopi(target: 0, ceiling: 5_000)) == :charge(1_000)
}

test "a ceiling may permit no price at all" {
  product = kopi(target: 1, ceiling: each(0, 949, 999))
  expect advise(market, product) == :nothing_permitted
  expect dips_to_mark(market, product, 0) == []
}

test "the price holds for the worst order" {
  product = Product { ..kopi(target: 70_000, ceiling: 100_000), listing: singly(coffee) }
  expect advise(market, product) == :charge(77_700)
  up_to_three = Product { ..product, listing: Listing { terms: coffee, max_units: 3 } }
  expect advise(market, up_to_three) == :charge(85_600)
}

test "entering the limit gives a price, and any higher maximum gives none" {
  product = Product {
    ..kopi(target: 8_000, ceiling: 9_700),
    listing: Listing { terms: coffee, min_units: 5, max_units: 100 },
  }

  expect advise(market, product) is :out_of_reach(_, _, some(Limit { max_units: 16, .. }))
  for max_units in 5..=100 {
    entered = Product { ..product, listing: Listing { ..product.listing, max_units } }
    expect (advise(market, entered) is :charge(_)) == (max_units <= 16)
  }
}
