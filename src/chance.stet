// The chance of a failure, exactly as it was written.

pub const decimal_places = 18
pub const certain = 1_000_000_000_000_000_000

// A chance counts units of the last decimal place.
pub type Chance = Int where 0 <= it <= certain

// Reads a number such as 0.002, 2e-3 or 0.2%, in lower case.
pub fn parse(text: Str) -> Chance? {
  (number, places) = if text.strip_suffix("%") is some(percentage) {
    (percentage, decimal_places - 2)
  } else {
    (text, decimal_places)
  }

  (decimal, exponent) = number.cut('e')
  (whole, fraction) = decimal.cut('.')
  digits = whole + (fraction else "")
  power = exponent else "0"
  unsigned = power.strip_prefix("-") else power.trim_prefix("+")
  if not are_digits(digits) or not are_digits(unsigned) { return none }

  // Zeros at the end take no places, and 0 is 0 whatever its exponent.
  last = digits.bytes.find_last_where(digit => digit != '0') else return 0
  zeros = try (try power.to_int()).checked_add(places + whole.size - (last + 1))
  if not 0 <= zeros <= decimal_places { return none }
  significant = try digits[..last + 1].parse_digits(10)
  Chance.of(try significant.checked_mul(10.pow(zeros)))
}

fn are_digits(text: Str) -> Bool {
  not text.is_empty() and text.bytes.all(byte => byte.is_digit())
}
