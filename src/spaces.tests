import ./sheets

test "the spaces are Unicode's and the zero-width ones, and no other character is one" {
  for code in 0..=0xffff {
    c = Char.of(u32(code)) else continue
    expect is_space(c) == (sheets.spaces.has(c) or c is '\r' | '\n')
  }
}

test has_plain_space_at_an_end {
  ""                    => false
  "a b"                 => false
  "\u{feff} a \u{2060}" => false
  " \u{200b}a"          => true
  "a\u{a0}"             => true
}
