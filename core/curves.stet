// The ranges of exponentials, logarithms, powers and other functions that only rise.
import ./proofs/arithmetic { is_product }
import ./ranges { Range, anything, nonnegative, positive, spanning }
import ./rounding { Bracket, around, exactly, infinity }

// Returns the range of a function that never falls on `domain`, over a part of that domain.
// `bracket` bounds its value at a point.
pub fn rising_image(range: Range, domain: Range, bracket: fn(F64) -> Bracket) -> Range {
  spanning(steadied(range.low, domain, bracket).down, steadied(range.high, domain, bracket).up)
}

// A function that's computed in floats can dip by a rounding error where the true one rises, and
// then a narrower range would get a wider image. So this searches for x along a fixed tree of
// points, and keeps each point's bounds between those of the points on either side. The bounds stay
// true, and never fall as x rises.
fn steadied(x: F64, domain: Range, bracket: fn(F64) -> Bracket) -> Bracket {
  if not domain.has(x) { return Bracket { down: -infinity, up: infinity } }

  var left = -infinity, at_left = exactly(-infinity)
  var right = infinity, at_right = exactly(infinity)
  loop {
    pivot = pivot_between(left, right)
    if domain.has(pivot) {
      raw = bracket(pivot)
      at_pivot = Bracket {
        down: raw.down.clamp(at_left.down, at_right.down),
        up: raw.up.clamp(at_left.up, at_right.up),
      }

      if pivot == x { return at_pivot }
      if pivot < x { at_left = at_pivot } else { at_right = at_pivot }
    }

    if pivot < x { left = pivot } else { right = pivot }
  }
}

// The search starts at 0, and doubles outward from 1 before it halves. So it doesn't visit points
// far beyond x, where a function may overflow.
fn pivot_between(left: F64, right: F64) -> F64 {
  if left < 0.0 < right { return 0.0 }
  (near, far) = if right > 0.0 { (left, right) } else { (-right, -left) }
  distance = min((2.0 * near).clamp(1.0, F64.max_value()), near + (far - near) / 2.0)
  if right > 0.0 { distance } else { -distance }
}

// std's exp, ln and pow are each documented to be off by less than one unit in the last place.
pub fn exp(range: Range) -> Range {
  image = rising_image(range, anything, x => if x == 0.0 { exactly(1.0) } else { around(x.exp()) })
  spanning(max(image.low, 0.0), image.high, excludes_zero: true)
}

pub fn log(range: Range) -> Range {
  require range.is_within(positive)

  rising_image(range, positive, x => if x == 1.0 { exactly(0.0) } else { around(x.ln()) })
}

pub fn is_whole(x: F64) -> Bool { x == x.floor() }
pub fn is_even(x: F64) -> Bool { is_whole(x) and x == 2.0 * (x / 2.0).floor() }

pub spec fn can_be_raised(range: Range, exponent: F64) -> Bool {
  (range.low >= 0.0 or is_whole(exponent)) and (range.excludes_zero or not (exponent < 0.0))
}

// Returns none if the range has a number that can't be raised to this exponent.
pub fn power(range: Range, exponent: F64) -> Range? {
  claim (result is not none) == can_be_raised(range, exponent)
  claim if exponent == 2.0 {
    result is some(squared) and is_product(squared, range.abs(), range.abs())
  }

  if exponent == 0.0 { return spanning(1.0, 1.0) }
  if range.low < 0.0 and not is_whole(exponent) { return none }
  if exponent < 0.0 and not range.excludes_zero { return none }

  size = exponent.abs()
  raised = if range.low >= 0.0 or is_even(size) {
    rising_power(range.abs(), size)
  } else if range.high <= 0.0 {
    rising_power(range.negated(), size).negated()
  } else {
    spanning(
      -rising_power(spanning(0.0, -range.low), size).high,
      rising_power(spanning(0.0, range.high), size).high,
    )
  }

  if exponent > 0.0 { raised } else { spanning(1.0, 1.0).over(raised) }
}

pub fn square(range: Range) -> Range { rising_power(range.abs(), 2.0) }

pub fn square_root(range: Range) -> Range { rising_power(range, 0.5) }

// Up to this exponent, a whole power is multiplied out, which keeps exact answers exact.
const most_factors = 64

fn rising_power(range: Range, exponent: F64) -> Range {
  require range.low >= 0.0, exponent > 0.0

  claim if exponent == 2.0 { is_product(result, range, range) }

  if exponent == 0.5 {
    low = rounding.square_root(range.low).down
    return spanning(low, rounding.square_root(range.high).up, range.excludes_zero)
  }

  if is_whole(exponent) and exponent.to_int(1, most_factors) is some(factors) {
    var product = range
    for count in 1..factors {
      invariant if count == 1 { identical(product, range) }
      invariant if count == 2 { is_product(product, range, range) }

      product = product.times(range)
    }

    return product
  }

  image = rising_image(range, nonnegative, x => {
    if x == 0.0 or x == 1.0 { exactly(x) } else { around(x.pow(exponent)) }
  })

  spanning(image.low, image.high, range.excludes_zero)
}
