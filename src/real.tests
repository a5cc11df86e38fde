import big { Nat }

// The exact value, times 2^1000.
fn exact(number: Real) -> Nat {
  if number.is_zero() { return Nat.zero() }
  Nat.from_u64(number.mantissa).shl(number.exponent + 1000)
}

fn gap(a: Nat, b: Nat) -> Nat { a.to_integer().sub(b.to_integer()).magnitude }

// Whether the error is at most one part in 2^61 of `scale`.
fn is_near(found: Nat, truth: Nat, scale: Nat) -> Bool {
  gap(found, truth).shl(61).compare(scale) <= 0
}

test "each operation is right to 61 bits" (x: u64, y: u64, x_shift: i8, y_shift: i8) {
  (a, b) = (normalized(x, x_shift), normalized(y, y_shift))
  (sum, product) = (exact(a).add(exact(b)), exact(a).mul(exact(b)))
  expect is_near(exact(a.plus(b)), sum, sum)
  expect is_near(exact(a.times(b)).shl(1000), product, product)
  expect is_near(exact(a.distance_to(b)), gap(exact(a), exact(b)), sum)
  expect a.is_below(b) == (exact(a).compare(exact(b)) < 0)
  if y != 0 {
    dividend = exact(a).shl(1000)
    expect is_near(exact(a.over(b)).mul(exact(b)), dividend, dividend)
  }
}

test "floor drops the fraction" {
  expect Real.of(7).over(Real.of(2)).floor() == 3
  expect zero.floor() == 0 and Real.of_chance(1).floor() == 0 and Real.of_chance(certain) == one
}

test "a sum of products is right to 61 bits for each term" (terms: List<(u64, i8, u64, i8)>) {
  rising = terms.map(term => normalized(term.0, term.1))
  others = terms.map(term => normalized(term.2, term.3))
  var sum = Nat.zero()
  for at, factor in rising { sum = sum.add(exact(factor).mul(exact(others[at]))) }
  found = exact(sum_of_products(rising, others.reversed())).shl(1000)
  expect is_near(found, sum, sum.mul(Nat.from_u64(u64(terms.size))))
}
