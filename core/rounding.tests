import big { Integer }

// Every finite float is a whole number of these units.
const unit_bits = 1074

fn units(x: F64) -> Integer {
  if not x.is_finite() {
    return Integer.from_int(if x > 0.0 { 1 } else { -1 }).shl(9000)
  }

  stored_exponent = Int((x.bits() >> 52) & 0x7ff)
  stored_fraction = Int(x.bits() & 0xf_ffff_ffff_ffff)
  digits = if stored_exponent == 0 { stored_fraction } else { stored_fraction + (1 << 52) }
  Integer.from_int(if x < 0.0 { -digits } else { digits }).shl(max(stored_exponent - 1, 0))
}

// `versus_exact` compares a float with the exact answer, in integers of any size.
fn is_tight(bracket: Bracket, versus_exact: fn(F64) -> Int) -> Bool {
  if bracket.down == bracket.up { return versus_exact(bracket.down) == 0 }
  bracket.up == bracket.down.nextafter(infinity)
    and versus_exact(bracket.down) < 0
    and versus_exact(bracket.up) > 0
}

fn all_are_tight(a: F64, b: F64) -> Bool {
  is_tight(sum(a, b), x => units(x).compare(units(a).add(units(b))))
    and is_tight(product(a, b), x => units(x).shl(unit_bits).compare(units(a).mul(units(b))))
    and (b <= 0.0
      or is_tight(quotient(a, b), x => units(x).mul(units(b)).compare(units(a).shl(unit_bits))))
    and (a < 0.0
      or is_tight(square_root(a), x => units(x).mul(units(x)).compare(units(a).shl(unit_bits))))
}

const magnitudes = [
  0.0, 5e-324, 1.5e-323, 2.2250738585072014e-308, 3e-162, 1e-17, 0.1, 0.5, 1.0, 1.0000000000000002,
  3.0, 9.0, 1e16, 1.4e154, 1.7976931348623157e308,
]

test "each answer is between neighboring floats, even where it overflows or underflows" {
  for a in magnitudes {
    for b in magnitudes {
      expect all_are_tight(a, b) and all_are_tight(-a, b)
      expect all_are_tight(a, -b) and all_are_tight(-a, -b)
    }
  }
}

test "so is each answer for any finite floats" (a_bits: u64, b_bits: u64) {
  a = F64.from_bits(a_bits)
  b = F64.from_bits(b_bits)
  if a.is_finite() and b.is_finite() { expect all_are_tight(a, b) }
}

test "an infinity or a divisor of zero is a limit" {
  expect product(0.0, infinity) == exactly(0.0)
  expect product(-2.0, infinity) == exactly(-infinity)
  expect sum(infinity, -1.0) == exactly(infinity)
  expect quotient(1.0, infinity) == exactly(0.0)
  expect quotient(1.0, -0.0) == exactly(infinity)
  expect square_root(infinity) == exactly(infinity)
}
