import ./chance { Chance }

fn number(text: Str) -> Real {
  Real.of_chance(chance.parse(text) else panic("not a chance"))
}

fn shown(text: Str) -> Text { Rounded.of(number(text)).text() }

test shown {
  "0"            => "0"
  "1"            => "1.00e0"
  "0.1"          => "1.00e-1"
  "0.0298"       => "2.98e-2"
  "1e-18"        => "1.00e-18"
  "0.9994"       => "9.99e-1"
  "0.9995"       => "1.00e0"
  "0.1235"       => "1.24e-1"
  "0.1234999998" => "1.23e-1"
}

test "a tiny chance doesn't become 0" {
  var product = one
  for count in 1..=1000 {
    product = product.times(number("1e-18"))
    if count is 40 | 1000 { expect Rounded.of(product).text() == "1.00e-{18 * count}" }
  }
}

test "every exact half rounds up, and a value just below it rounds down" {
  exponent = each(-1, -7)
  for digits in 100..999 {
    expect Rounded.of(number("{digits}5e{exponent - 3}"))
      == Rounded { digits: digits + 1, exponent }
    expect Rounded.of(number("{digits}4.999995e{exponent - 3}")) == Rounded { digits, exponent }
  }
}

fn share(part: Str, whole: Str) -> Text { Share.of(number(part), number(whole)).text() }

test share {
  "0.0198", "0.0298" => "66.44%"
  "0.3", "0.3"       => "100.00%"
  "0.00005", "1"     => "0.01%"
  "0.0000499", "1"   => "0.00%"
  "0", "0.5"         => "0.00%"
  "0", "0"           => "0.00%"
}
