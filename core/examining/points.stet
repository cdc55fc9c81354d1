// Chooses numbers in a range. It prefers those with few digits, which are easy to check by hand,
// and are where a formula is most often exactly zero.
import random { Rng }
import ../ranges { Range }
import ../rounding { infinity }

const smallest = 5e-324

// The exponent of the largest power of two that's at most |x|.
pub fn magnitude(x: F64) -> Int { x.frexp().1 - 1 }

fn two_to_the(exponent: Int) -> F64 { max(F64(1).ldexp(exponent), smallest) }

// Returns a number strictly between a range's ends, or none if there's no such float. A range that
// spans many powers of two is split by its exponents.
pub fn split(range: Range) -> F64? {
  if range.low < 0.0 < range.high { return 0.0 }
  if range.low < 0.0 {
    -(try split_above_zero(-range.high, -range.low))
  } else {
    split_above_zero(range.low, range.high)
  }
}

fn split_above_zero(low: F64, high: F64) -> F64? {
  leap = if high == infinity {
    if low < 1.0 { 1.0 } else { min(two_to_the(2 * magnitude(low) + 1), F64.max_value()) }
  } else if low == 0.0 {
    if high > 64.0 { 1.0 } else if high < 1e-9 { two_to_the(2 * magnitude(high)) } else { low }
  } else if high > 64.0 * low {
    two_to_the((magnitude(low) + magnitude(high)) / 2)
  } else {
    low
  }

  if low < leap < high { return leap }
  for finer in 0..2 {
    unit = two_to_the(magnitude(high - low) - finer)
    number = ((low / unit).floor() + 1.0) * unit
    if low < number < high { return number }
  }

  none
}

// Returns the parts of a range on each side of a number that's strictly between its ends.
pub fn halves(range: Range, at: F64) -> [Range; 2] {
  [
    ranges.spanning(range.low, at, range.excludes_zero),
    ranges.spanning(at, range.high, range.excludes_zero),
  ]
}

// Returns a number in the range, which is away from its ends if it can be.
pub fn inside(range: Range) -> F64 {
  split(range) else if range.has(range.low) { range.low } else { range.high }
}

// Returns a number in the range that's as near to zero as a simple one can be.
pub fn near_zero(range: Range) -> F64 {
  nearest = F64(0).clamp(range.low, range.high)
  if range.has(nearest) { nearest } else { inside(range) }
}

pub const furthest_reach = 1074

// Returns one end of a range. If the range leaves that end out, it returns a number that gets
// nearer to it as `reach` grows from 0.
pub fn toward_end(range: Range, is_high: Bool, reach: Int) -> F64 {
  end = if is_high { range.high } else { range.low }
  if range.has(end) { return end }
  if end == 0.0 {
    return max(inside(range).abs().ldexp(-reach), smallest).copysign(inside(range))
  }

  min(max(inside(range).abs(), 1.0).ldexp(reach), F64.max_value()).copysign(end)
}

pub fn drawn(edit rng: Rng, range: Range) -> F64 {
  var piece = range
  for _ in 0..rng.below(10) { piece = halves(piece, split(piece) else break)[rng.below(2)] }

  end = if rng.chance(0.5) { range.low } else { range.high }
  if rng.chance(0.3) and range.has(end) { end } else { inside(piece) }
}

// Returns two numbers in the range that are about `reach` from `center` on each side, or as near to
// that as the range allows. The first is the lower if `reach` is positive. They're on a grid that
// has their midpoint too, and that keeps at most `bits` bits of `reach` after its first.
pub fn straddling(range: Range, center: F64, reach: F64, bits: Int) -> (F64, F64)? {
  size = reach.abs()
  if not (range.low + size <= range.high - size) { return none }
  wanted = center.clamp(range.low + size, range.high - size)
  unit = two_to_the(max(magnitude(size) - bits, magnitude(wanted.abs() + size) - 52))
  half = (reach / unit).round() * unit
  for shift in [0.0, 1.0, -1.0] {
    middle = ((wanted / unit).round() + shift) * unit
    if range.has(middle - half) and range.has(middle + half) {
      return (middle - half + 0.0, middle + half + 0.0)
    }
  }

  none
}
