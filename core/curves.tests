import ./ranges { between }

test "exact points stay exact" {
  expect exp(between(0.0, infinity)) == between(1.0, infinity)
  expect exp(between(-infinity, 0.0)) == spanning(0.0, 1.0, excludes_zero: true)
  expect exp(between(1e-300, 1.0)).low == 1.0
  expect log(spanning(0.0, 1.0, excludes_zero: true)) == between(-infinity, 0.0)
  expect power(between(-3.0, 2.0), 2.0) == between(0.0, 9.0)
  expect power(between(-3.0, 2.0), 3.0) == between(-27.0, 8.0)
  expect power(between(-4.0, -2.0), -1.0) == between(-0.5, -0.25)
  expect power(between(4.0, 9.0), 0.5) == between(2.0, 3.0)
  expect power(between(0.0, 1.0), 1.5) == between(0.0, 1.0)
  expect power(between(-1.0, 1.0), 101.0) == between(-1.0, 1.0)
  expect power(between(-1.0, 1.0), 1e300) == between(0.0, 1.0)
}

test "inexact points are within a float of the answer, on each side" {
  // e is 2.718281828459045235… and ln 2 is 0.693147180559945309…
  expect exp(between(1.0, 1.0)) == between(2.7182818284590446, 2.7182818284590455)
  expect log(between(2.0, 2.0)) == between(0.6931471805599452, 0.6931471805599454)
}

test "a power outside its domain has no range" {
  expect power(between(-1e-300, 1.0), each(0.5, 1.5, 5e-324, -0.5)) is none
  expect power(between(0.0, 1.0), each(-1.0, -2.0, -0.5)) is none
}

test "overflow and underflow keep the sign" {
  expect exp(between(-2000.0, -1000.0)).sign() == :positive
  expect exp(between(1000.0, F64.max_value())) == between(F64.max_value(), infinity)
  expect power(between(1e-300, 1e-299), each(2.0, 2.5, -2.5))?.sign() == :positive
}

// Bounds on the identity function that are true, but jump about.
fn noisy(x: F64) -> Bracket {
  noise = F64(Int((x.bits() *% 0x9e37_79b9_7f4a_7c15) >> 60))
  Bracket { down: x - noise, up: x + noise }
}

test "steadied bounds are true and never fall, however the raw ones jump" (bits: u64, gap: u8) {
  a = F64.from_bits(bits)
  for b in [a.nextafter(infinity), a + F64(Int(gap)) / 16.0] {
    if not a.is_finite() or not b.is_finite() { continue }
    first = steadied(a, anything, noisy)
    second = steadied(b, anything, noisy)
    expect first.down <= a <= first.up
    expect first.down <= second.down and first.up <= second.up
  }
}

test "steadied bounds never fall along a fine grid" {
  var previous = exactly(-infinity)
  for step in -500..500 {
    next = steadied(F64(step) / 37.0, anything, noisy)
    expect previous.down <= next.down and previous.up <= next.up
    previous = next
  }
}
