// Chances and shares as they're shown.
import ./real { Real, one }

// A chance to three significant digits, so 2.98e-2 has the digits 298. They're 0 for a true zero.
pub data Rounded { digits: Int, exponent: Int }
  where 100 <= digits <= 999 or (digits == 0 and exponent == 0)

// A share of the top fault's chance, in hundredths of a percent.
pub data Share { hundredths: Int }

const half = one.over(Real.of(2))

// The arithmetic errs a little low. Without this, exact halves such as 0.1235 would round either
// way, and two events with the same chance could show different ones.
const nudge = Real.of(10_000_000_001).over(Real.of(10_000_000_000))

fn nearest_whole(number: Real) -> Int { number.times(nudge).plus(half).floor() }

pub fn Rounded.of(chance: Real) -> Rounded {
  if chance.is_zero() { return Rounded { digits: 0, exponent: 0 } }

  var scaled = chance, exponent = 2
  while scaled.is_below(Real.of(100)) {
    scaled = scaled.times(Real.of(10))
    exponent -= 1
  }

  digits = nearest_whole(scaled)
  if digits == 1000 { return Rounded { digits: 100, exponent: exponent + 1 } }
  Rounded { digits, exponent }
}

pub fn Rounded.text(self) -> Text {
  if @digits == 0 { "0" } else { "{with_two_places(@digits)}e{@exponent}" }
}

pub fn Share.of(part: Real, whole: Real) -> Share {
  if whole.is_zero() { return Share { hundredths: 0 } }
  Share { hundredths: nearest_whole(part.over(whole).times(Real.of(10_000))) }
}

pub fn Share.text(self) -> Text { "{with_two_places(@hundredths)}%" }

fn with_two_places(hundredths: Int) -> Text {
  "{hundredths / 100}.{(hundredths % 100).zero_pad(2)}"
}
