// Ranges of real numbers, and arithmetic on them.
//
// A result holds every exact answer. Narrower operands never give a wider result.
import ./labels { Direction, direction_of }
import ./proofs/arithmetic { is_product, is_quotient, is_sum }
import ./rounding { infinity }

pub table Sign | is_nonnegative: Bool | is_nonpositive: Bool {
  positive     | true                 | false
  nonnegative  | true                 | false
  zero         | true                 | true
  nonpositive  | false                | true
  negative     | false                | true
  unknown      | false                | false
}

spec fn has_sign(x: F64, sign: Sign) -> Bool {
  (x >= 0.0 or not sign.is_nonnegative)
    and (x <= 0.0 or not sign.is_nonpositive)
    and (x != 0.0 or sign is not :positive | :negative)
}

// The real numbers from `low` to `high`. It includes its ends, unless one is infinite, or is a zero
// and `excludes_zero` is true. That keeps exp(x) positive where its lower bound rounds to zero.
pub type Range { pub readonly low: F64, pub readonly high: F64, pub readonly excludes_zero: Bool }
  where low <= high and low < infinity and high > -infinity,
    // Quotients rely on a range without zero being all on one side of it.
    if excludes_zero { (low >= 0.0) != (high <= 0.0) } else { low <= 0.0 <= high }

Range is Equal

pub Range is Shown {
  fn text(self) -> Text {
    opening = if @has(@low) { "[" } else { "(" }
    closing = if @has(@high) { "]" } else { ")" }
    "{opening}{@low}, {@high}{closing}"
  }
}

// The ends were in the wrong order, were NaN, or were the same infinity.
pub data EmptyRange { low: F64, high: F64 }

pub EmptyRange is Shown {
  fn text(self) -> Text { "there are no numbers from {@low} to {@high}" }
}

pub const anything = spanning(-infinity, infinity)
pub const nonnegative = spanning(0.0, infinity)
pub const positive = spanning(0.0, infinity, excludes_zero: true)

pub fn between(low: F64, high: F64) -> Range fails EmptyRange {
  if not (low <= high and low < infinity and high > -infinity) { fail EmptyRange { low, high } }
  spanning(low, high)
}

// For ends that the package worked out itself. Adding zero turns -0 into 0.
pub fn spanning(low: F64, high: F64, excludes_zero: Bool = false) -> Range {
  require low <= high

  Range {
    low: low + 0.0,
    high: high + 0.0,
    excludes_zero: excludes_zero or low > 0.0 or high < 0.0,
  }
}

pub fn Range.has(self, x: F64) -> Bool {
  x.is_finite() and @low <= x <= @high and not (@excludes_zero and x == 0.0)
}

// Says whether every number in this range is also in `other`.
pub fn Range.is_within(self, other: Range) -> Bool {
  claim every x: F64 {
    if result and @has(x) { other.has(x) }
  }

  // A range is within another that has, or shares, each of its ends.
  claim if (other.has(@low) or (@low == other.low and not @has(@low)))
      and (other.has(@high) or (@high == other.high and not @has(@high))) {
    result
  }

  other.low <= @low and @high <= other.high and (@excludes_zero or not other.excludes_zero)
}

pub fn Range.is_point(self) -> Bool { @low == @high }

pub fn Range.sign(self) -> Sign {
  claim every x: F64 {
    if @has(x) { has_sign(x, result) }
  }

  claim result.is_nonnegative == (@low >= 0.0) and result.is_nonpositive == (@high <= 0.0)
  claim (result is :positive | :negative) == not @has(0.0)

  if @low >= 0.0 and @high <= 0.0 { return :zero }
  if @low >= 0.0 {
    return if @excludes_zero { :positive } else { :nonnegative }
  }

  if @high <= 0.0 {
    return if @excludes_zero { :negative } else { :nonpositive }
  }

  :unknown
}

// The direction of a function whose derivative is in this range.
internal fn Range.as_slope(self) -> Direction { direction_of(@low >= 0.0, @high <= 0.0) }

// Returns the numbers that are in both ranges, or none if there aren't any.
pub fn Range.overlap(self, other: Range) -> Range? {
  claim every x: F64 {
    (result is some(both) and both.has(x)) == (@has(x) and other.has(x))
  }

  claim if result is some(both) { both.is_within(self) and both.is_within(other) }
  claim if other.is_within(self) { result == other }

  low = max(@low, other.low)
  high = min(@high, other.high)
  excludes_zero = @excludes_zero or other.excludes_zero
  if low > high or (excludes_zero and low == 0.0 and high == 0.0) { return none }
  spanning(low, high, excludes_zero)
}

// Returns the smallest range that contains both.
internal fn Range.joined_with(self, other: Range) -> Range {
  claim @is_within(result) and other.is_within(result)

  is_one_sided = @excludes_zero and @sign() == other.sign()
  spanning(min(@low, other.low), max(@high, other.high), is_one_sided)
}

pub fn Range.negated(self) -> Range {
  claim result.low == -@high and result.high == -@low and result.excludes_zero == @excludes_zero
  claim every x: F64 { result.has(-x) == @has(x) }

  Range { low: 0.0 - @high, high: 0.0 - @low, excludes_zero: @excludes_zero }
}

internal fn Range.plus(self, other: Range) -> Range {
  claim is_sum(result, self, other)

  cannot_cancel = (@low >= 0.0 and other.low >= 0.0) or (@high <= 0.0 and other.high <= 0.0)
  spanning(
    rounding.sum(@low, other.low).down,
    rounding.sum(@high, other.high).up,
    cannot_cancel and (@excludes_zero or other.excludes_zero),
  )
}

internal fn Range.times(self, other: Range) -> Range {
  claim is_product(result, self, other)

  var low = infinity, high = -infinity
  for a in [@low, @high] {
    for b in [other.low, other.high] {
      corner = rounding.product(a, b)
      low = min(low, corner.down)
      high = max(high, corner.up)
    }
  }

  spanning(low, high, @excludes_zero and other.excludes_zero)
}

internal fn Range.over(self, divisor: Range) -> Range {
  require divisor.excludes_zero

  claim is_quotient(result, self, divisor)

  (top, bottom) = if divisor.low < 0.0 { (@negated(), divisor.negated()) } else { (self, divisor) }
  spanning(
    rounding.quotient(top.low, if top.low >= 0.0 { bottom.high } else { bottom.low }).down,
    rounding.quotient(top.high, if top.high <= 0.0 { bottom.high } else { bottom.low }).up,
    top.excludes_zero,
  )
}

// The range of the larger of two values.
internal fn Range.larger(self, other: Range) -> Range {
  claim every x: F64 {
    every y: F64 {
      if @has(x) and other.has(y) { result.has(max(x, y)) }
    }
  }

  either_is_positive = @is_within(positive) or other.is_within(positive)
  spanning(
    max(@low, other.low),
    max(@high, other.high),
    either_is_positive or (@excludes_zero and other.excludes_zero),
  )
}

internal fn Range.abs(self) -> Range {
  claim result.low == if @low > 0.0 { @low } else if @high < 0.0 { -@high } else { 0.0 }
  claim result.high == if -@low > @high { -@low } else { @high }
  claim result.excludes_zero == @excludes_zero
  claim every x: F64 {
    if @has(x) { result.has(x.abs()) }
  }

  spanning(max(0.0, max(@low, -@high)), max(-@low, @high), @excludes_zero)
}
