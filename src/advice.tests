import ./orders { Listing }
import ./samples { Sample, Sizes, Tiny, coffee, ending, kopi, left_by_old_routine, market, singly }

test "a ceiling that's just high enough is the price" {
  expect advise(market, kopi(target: 95_000, ceiling: 103_300)) == :charge(103_300)
}

test "the shortfall is from the best price, which needn't be the ceiling" {
  expect advise(market, kopi(target: 95_000, ceiling: 103_299)) == :out_of_reach(103_200, 56, none)
  expect advise(market, kopi(target: 95_000, ceiling: 101_000)) == :out_of_reach(99_900, 95, none)
}

test "a small target gets the lowest price that can be listed" {
  expect advise(market, kopi(target: 0, ceiling: 5_000)) == :charge(1_000)
}

test "a ceiling may permit no price at all" {
  product = kopi(target: 1, ceiling: each(0, 949, 999))
  expect advise(market, product) == :nothing_permitted
  expect dips_to_mark(market, product, 0) == []
}

test "the price holds for the worst order" {
  product = Product { ..kopi(target: 70_000, ceiling: 100_000), listing: singly(coffee) }
  expect advise(market, product) == :charge(77_700)
  up_to_three = Product { ..product, listing: Listing { terms: coffee, max_units: 3 } }
  expect advise(market, up_to_three) == :charge(85_600)
}

test "entering the limit gives a price, and any higher maximum gives none" {
  product = Product {
    ..kopi(target: 8_000, ceiling: 9_700),
    listing: Listing { terms: coffee, min_units: 5, max_units: 100 },
  }

  expect advise(market, product) is :out_of_reach(_, _, some(Limit { max_units: 16, .. }))
  for max_units in 5..=100 {
    entered = Product { ..product, listing: Listing { ..product.listing, max_units } }
    expect (advise(market, entered) is :charge(_)) == (max_units <= 16)
  }
}

test "the tag price is the new price, raised to the next with the ending" {
  product = kopi(target: 88_000, ceiling: 150_000)
  expect advise(market, product) == :charge(92_700)
  (digits, tag) = each(("900", 92_900), ("700", 92_700), ("600", 93_600), ("9900", 99_900))
  expect tag_price(market, product, ending(digits)) == tag
  expect tag_price(market, product, none) is none
}

test "a tag price goes on past prices that fall short in a dip" {
  product = kopi(target: 94_500, ceiling: 150_000)
  expect advise(market, product) == :charge(99_500)
  expect tag_price(market, product, ending("000")) == 103_000
}

test "a tag price may be at the ceiling, but not above it" {
  expect tag_price(market, kopi(target: 94_500, ceiling: 103_000), ending("000")) == 103_000
  expect tag_price(market, kopi(target: 94_500, ceiling: 102_999), ending("000")) is none
}

test "a tag price is one that the marketplace can list" {
  product = kopi(target: 0, ceiling: 150_000)
  expect tag_price(market, product, ending("900")) == 1_900
  expect tag_price(Marketplace { ..market, price_step: 300 }, product, ending("900")) == 3_900
  expect tag_price(market, product, ending("99")) is none
}

test "the tag price is the one found by trying each price in the old routine" (
  sample: Sample,
  sizes: Sizes,
  min_price: Tiny,
  gap: Tiny,
  shown: u8,
) {
  rules = Marketplace { ..market, min_price, price_step: gap + 1 }
  listing = sample.listing(sizes)
  for size in 1..=3 {
    digits = Int(shown).zero_pad(3).last_bytes(size)
    prices = List.filled_by(700, price => price).filter(price => {
      price >= min_price and price % rules.price_step == 0 and price.zero_pad(3).ends_with(digits)
    })

    payouts = left_by_old_routine(listing, prices)
    for target in payouts.flat_map(left => [left, left + 1]).filter(left => left > 0) + [0] {
      product = Product { name: "Kopi", target, ceiling: 699, listing }
      expected = payouts.find_where(payout => payout >= target).map(at => prices[at])
      expect tag_price(rules, product, ending(digits)) == expected
    }
  }
}
