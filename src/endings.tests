import ./fees { max_rupiah }
import ./samples { Limits, ending, listed, prices_between }

test "an ending is one to six plain digits, and keeps its zeros" {
  digits = each("0", "9", "000", "050", "900", "9900", "000000", "999999")
  expect "{ending(digits)}" == digits
}

test "anything else is refused" {
  text =
    each("", "1234567", "0000000", "9.900", "9,900", "9_9", "+9", "-9", " 9", "9\n", "9e2", "٩")
  expect Ending.read(text) is none
}

test "the prices with an ending are those whose digits end that way" (limits: Limits, shown: u8) {
  for size in 1..=6 {
    digits = Int(shown).zero_pad(6).last_bytes(size)
    expect listed(ending(digits).among(limits.prices()))
      == limits.list().filter(price => price.zero_pad(6).ends_with(digits))
  }
}

test "a step may allow only some of the prices with an ending, or none" {
  expect listed(ending("900").among(prices_between(1, 7_000, step: 300))) == [900, 3_900, 6_900]
  expect ending("900").among(prices_between(1, max_rupiah, step: each(200, 500, 750))) is none
  expect ending("99").among(prices_between(1, max_rupiah, step: 100)) is none
}

test "the longest ending works with the largest steps" {
  expect listed(ending("000001").among(prices_between(1, max_rupiah, step: 999_999)))
    == [999_998_000_001]
  expect listed(ending("999999").among(prices_between(1, max_rupiah, step: max_rupiah - 1)))
    == [max_rupiah - 1]
}
