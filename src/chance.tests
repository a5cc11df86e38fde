test "a chance can be a decimal, have an exponent or be a percentage" {
  text = each("0.002", "2e-3", "2.0e-03", "0.2%", ".002", "2e-1%", "0.0002e+1", "00.00200")
  expect parse(text) == certain / 500
}

test parse {
  "0"                               => 0
  "0e99999999999999999999"          => 0
  "1"                               => certain
  "100%"                            => certain
  "1.000000000000000000000000"      => certain
  "1000000000000000000000000e-24"   => certain
  "1e-18"                           => 1
  "1e-16%"                          => 1
  "1e-0000000000000000000000018"    => 1
  "0.000000000000000000000000001e9" => 1
  "0.999999999999999999"            => 999_999_999_999_999_999
}

test "a number above 1, or with too many places, is refused" {
  text = each(
    "1.5",
    "101%",
    "1.000000000000000001",
    "10",
    "9e18",
    "1e-19",
    "1e-17%",
    "1.5e-18",
    "0.9999999999999999999",
    "1e9223372036854775807",
    "1e-99999999999999999999",
  )

  expect parse(text) is none
}

test "other text is refused" {
  text = each(
    "",
    ".",
    "%",
    "e-3",
    "0e",
    "0e-",
    "0e+-1",
    "-0.1",
    "-0",
    "+0.1",
    "0,1",
    "0.1.0",
    "5 %",
    "5%%",
    "1/2",
    "nan",
    "0x0",
    "0_0",
    "٠",
    "1e-1e0",
  )

  expect parse(text) is none
}

test "any chance reads back, wherever its point is put" (chance: Chance, shift: u8) {
  digits = chance.zero_pad(19) + "000"
  point = Int(shift) % digits.size
  decimal = "{digits[..point]}.{digits[point..]}"
  expect parse("{decimal}e{1 - point}") == chance
  expect parse("{decimal}e{3 - point}%") == chance
}
