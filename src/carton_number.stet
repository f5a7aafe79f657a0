// The number that's marked on a carton.

// A shipping container code (SSCC) has 18 digits.
const max_digits = 18
pub const max_carton_number = Int(10).pow(max_digits) - 1

// Cartons are told apart by `value` alone. `width` is the number of digits if the first is a
// needless zero, as in 007, and otherwise 0.
pub type CartonNumber { pub readonly value: Int, width: Size }
pub CartonNumber is Ordered

pub CartonNumber is Shown {
  fn text(self) -> Text { @value.zero_pad(@width) }
}

pub fn CartonNumber.new(value: Int, width: Size = 0) -> CartonNumber {
  CartonNumber { value, width: if "{value}".size < width { width } else { 0 } }
}

pub fn CartonNumber.parse(text: Str) -> CartonNumber? {
  digits = text.trim()
  if digits.size > max_digits { return none }
  CartonNumber(Int(try digits.parse_digits(10)), digits.size)
}

pub fn CartonNumber.plus(self, count: Int) -> CartonNumber { CartonNumber(@value + count, @width) }
