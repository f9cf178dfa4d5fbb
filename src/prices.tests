import ./samples { Limits, Tiny, listed }

test "the prices with a remainder are those found by trying each" (limits: Limits, less: Tiny) {
  divisor = less + 1
  for remainder in 0..=divisor {
    expect listed(limits.prices().with_remainder(divisor, remainder))
      == limits.list().filter(price => price % divisor == remainder)
  }
}

test "prices that aren't multiples of their gap can be split anywhere" {
  prices = Prices { first: 9, last: 39, gap: 10 }
  limit = each(9..39)
  expect listed(prices.up_to(limit)) == [9, 19, 29, 39].filter(price => price <= limit)
  expect listed(prices.above(limit)) == [9, 19, 29, 39].filter(price => price > limit)
}
