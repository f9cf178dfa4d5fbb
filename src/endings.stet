// The digits that a tag price has to end in.
import ./fees { Rupiah }
import ./prices { Prices }

const most_digits = 6

// Leading zeros count, so 000 has a `value` of 0 and a `size` of 3.
pub type Ending { value: Int, size: Int } where 1 <= size <= most_digits, 0 <= value < 10.pow(size)

pub Ending is Shown {
  fn text(self) -> Text { @value.zero_pad(@size) }
}

pub Ending is FromText {
  misfit = "must be one to six plain digits, as in 900"

  fn read(text: Str) -> Ending? {
    if text.size > most_digits { return none }
    Ending { value: try text.parse_digits(10), size: text.size }
  }
}

// A shorter price is read with zeros in front, so Rp50 ends in 050.
pub spec fn ends_in(price: Int, ending: Ending) -> Bool {
  price % 10.pow(ending.size) == ending.value
}

// Those of the prices that have this ending, if any do.
pub fn Ending.among(self, prices: Prices) -> Prices? {
  claim every price: Rupiah {
    (result is some(found) and found.has(price)) == (prices.has(price) and ends_in(price, self))
  }

  // One digit at a time, there are ten remainders to try. All six at once would have a million.
  var matching = prices
  for digits in 1..@size + 1 {
    divisor = 10.pow(digits)
    matching = try matching.with_remainder(divisor, @value % divisor)
  }

  matching
}
