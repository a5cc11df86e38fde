// Numbers from 0 up, with 64 bits of precision and an exponent that doesn't run out. An F64 would
// turn a chance such as 1e-720 into 0.
import ./chance { Chance, certain }

// The value is mantissa × 2^exponent, and the mantissa's top bit is set unless it's 0.
pub type Real { mantissa: u64, exponent: Int }

// Its exponent is lower than any other number's, so that a sum needs no special case.
pub const zero = Real { mantissa: 0, exponent: -(1 << 60) }
pub const one = Real.of(1)

inline fn normalized(mantissa: u64, exponent: Int) -> Real {
  if mantissa == 0 { return zero }
  shift = mantissa.leading_zeros()
  Real { mantissa: mantissa << shift, exponent: exponent - shift }
}

pub fn Real.of(whole: u64) -> Real { normalized(whole, 0) }

pub fn Real.of_chance(chance: Chance) -> Real { Real.of(u64(chance)).over(Real.of(certain)) }

pub fn Real.is_zero(self) -> Bool { @mantissa == 0 }

pub fn Real.is_below(self, other: Real) -> Bool {
  (@exponent, @mantissa) < (other.exponent, other.mantissa)
}

// How many whole times 2^exponent goes into the number.
inline fn Real.units(self, exponent: Int) -> u64 {
  shift = exponent - @exponent
  if shift < 64 { @mantissa >> shift } else { 0 }
}

pub inline fn Real.plus(self, other: Real) -> Real {
  exponent = max(@exponent, other.exponent) + 1
  normalized(@units(exponent) + other.units(exponent), exponent)
}

// The larger number minus the smaller.
pub fn Real.distance_to(self, other: Real) -> Real {
  exponent = max(@exponent, other.exponent)
  (a, b) = (@units(exponent), other.units(exponent))
  normalized(max(a, b) - min(a, b), exponent)
}

pub inline fn Real.times(self, other: Real) -> Real {
  normalized(@mantissa.mul_high(other.mantissa), @exponent + other.exponent + 64)
}

// Multiplies the first of `rising` by the last of `falling`, and so on, and adds up the products.
// This is several times as fast as `times` and `plus`, since it only normalizes once.
pub fn sum_of_products(rising: [Real], falling: [Real]) -> Real {
  require rising.size == falling.size

  var largest = 2 * zero.exponent, total: i128 = 0
  for at, a in rising {
    largest = max(largest, a.exponent + falling[falling.size - 1 - at].exponent)
  }

  for at, a in rising {
    b = falling[falling.size - 1 - at]
    shift = largest - (a.exponent + b.exponent)
    if shift < 64 { total += a.mantissa.mul_high(b.mantissa) >> shift }
  }

  excess = Int(total >> 64).bit_width()
  normalized(u64(total >> excess), largest + 64 + excess)
}

pub fn Real.over(self, divisor: Real) -> Real {
  require not divisor.is_zero()

  quotient = (i128(@mantissa) << 63) / divisor.mantissa
  normalized(u64(quotient), @exponent - divisor.exponent - 63)
}

// The number has to be below 2^63.
pub fn Real.floor(self) -> Int { Int(@units(0)) }
