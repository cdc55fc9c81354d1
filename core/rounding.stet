// Arithmetic that's rounded down and up, so that a range never misses a value by a rounding error.
//
// Each operation gives the nearest float on each side of the exact answer. So an exact answer stays
// exact, and a larger answer never gets a smaller bound, which narrowing relies on.
//
// An infinite operand stands for numbers that grow without limit.

pub const infinity = F64.infinity()

// Two floats that have an exact number between them.
pub data Bracket { down: F64, up: F64 }

pub fn exactly(x: F64) -> Bracket { Bracket { down: x, up: x } }

// Brackets a number, given a float that's less than one unit in the last place away from it.
pub fn around(x: F64) -> Bracket {
  Bracket { down: x.nextafter(-infinity), up: x.nextafter(infinity) }
}

// `error` has the sign of the exact answer minus `rounded`. An overflow needs no case of its own,
// since its error is an infinity of the opposite sign.
fn corrected(rounded: F64, error: F64) -> Bracket {
  Bracket {
    down: if error < 0.0 { rounded.nextafter(-infinity) } else { rounded },
    up: if error > 0.0 { rounded.nextafter(infinity) } else { rounded },
  }
}

pub fn sum(a: F64, b: F64) -> Bracket {
  rounded = a + b
  if not a.is_finite() or not b.is_finite() { return exactly(rounded) }

  // This is Dekker's exact error of a sum, which needs the larger operand first.
  (large, small) = if a.abs() >= b.abs() { (a, b) } else { (b, a) }
  corrected(rounded, small - (rounded - large))
}

pub fn product(a: F64, b: F64) -> Bracket {
  if a == 0.0 or b == 0.0 { return exactly(0.0) }
  rounded = a * b
  if not a.is_finite() or not b.is_finite() { return exactly(rounded) }

  // Everything is scaled to near 1, or the error of a tiny product would itself round to zero.
  (a_fraction, a_exponent) = a.frexp()
  (b_fraction, b_exponent) = b.frexp()
  corrected(rounded, a_fraction.mul_add(b_fraction, -rounded.ldexp(-a_exponent - b_exponent)))
}

// A divisor of zero stands for positive numbers that shrink without limit.
pub fn quotient(a: F64, b: F64) -> Bracket {
  require b >= 0.0

  if a == 0.0 { return exactly(0.0) }
  rounded = a / b.abs()
  if not a.is_finite() or not b.is_finite() or b == 0.0 { return exactly(rounded) }

  (a_fraction, a_exponent) = a.frexp()
  (b_fraction, b_exponent) = b.frexp()
  corrected(rounded, b_fraction.mul_add(-rounded.ldexp(b_exponent - a_exponent), a_fraction))
}

pub fn square_root(x: F64) -> Bracket {
  require x >= 0.0

  rounded = x.sqrt()
  squared = product(rounded, rounded)
  corrected(rounded, if squared.up > x { -1.0 } else if squared.down < x { 1.0 } else { 0.0 })
}
