import ./rounding { Rounded }

// The chances that the gate occurs and that it doesn't, and then each cause's sway.
fn vote(needed: Size, chances: Str) -> Text {
  causes = chances.words().map(word => Odds.of(chance.parse(word) else panic("not a chance")))
  Vote { odds, sways } = Vote.of(causes, needed)
  ([odds.yes, odds.no] + sways).map(number => Rounded.of(number).text()).join(" ")
}

test vote {
  1, "0.1"         => "1.00e-1 9.00e-1 1.00e0"
  1, "0.1 0.2"     => "2.80e-1 7.20e-1 8.00e-1 9.00e-1"
  2, "0.1 0.2"     => "2.00e-2 9.80e-1 2.00e-1 1.00e-1"
  2, "0.1 0.2 0.3" => "9.80e-2 9.02e-1 3.80e-1 3.40e-1 2.60e-1"
  2, "0 1"         => "0 1.00e0 1.00e0 0"
}

test "neither a tiny chance nor a near certainty loses its digits" {
  expect vote(1, "1e-18 3e-18") == "4.00e-18 1.00e0 1.00e0 1.00e0"
  expect vote(1, "0.999999999999999999 0.999999999999999997") == "1.00e0 3.00e-36 3.00e-18 1.00e-18"
}

test "half of a wide gate's causes is the binomial tail" {
  expect vote(50, "0.5 ".repeat(100)) == "5.40e-1 4.60e-1" + " 7.96e-2".repeat(100)
}
