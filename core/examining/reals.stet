// Real numbers that stay exact for as long as they can, and are otherwise kept within a range.
import ../curves { is_whole }
import ../labels { Direction, direction_of }
import ../ranges { Range }
import ./effort { Effort, OutOfEffort }
import ./ratios { Ratio, ratio_of }

pub type Real = exact(Ratio) | within(Range)

// Repeated squaring doubles a fraction's length each time, so a longer one becomes a range. This is
// enough for a sum of products of any seven floats.
const most_bits = 16_384

pub fn real_of(x: F64) -> Real { :exact(ratio_of(x)) }

pub fn real_within(range: Range) -> Real {
  if range.is_point() { real_of(range.low) } else { :within(range) }
}

fn kept(take ratio: Ratio) -> Real {
  if ratio.bits() <= most_bits { :exact(ratio) } else { real_within(ratio.range()) }
}

pub fn Real.range(self) -> Range {
  match self {
    :exact(ratio) => ratio.range()
    :within(range) => range
  }
}

// These say what's certain, so a number may be neither positive, negative nor zero.
pub fn Real.is_positive(self) -> Bool {
  match self {
    :exact(ratio) => ratio.sign() > 0
    :within(range) => range.sign() is :positive
  }
}

pub fn Real.is_negative(self) -> Bool { @negated().is_positive() }

pub fn Real.is_zero(self) -> Bool { self is :exact(ratio) and ratio.sign() == 0 }

pub fn Real.is_nonnegative(self) -> Bool {
  match self {
    :exact(ratio) => ratio.sign() >= 0
    :within(range) => range.low >= 0.0
  }
}

// How a multiple of something moves as that rises, if this is its weight.
pub fn Real.as_slope(self) -> Direction {
  direction_of(@is_nonnegative(), @negated().is_nonnegative())
}

pub fn Real.negated(self) -> Real {
  match self {
    :exact(ratio) => :exact(ratio.negated())
    :within(range) => :within(range.negated())
  }
}

pub fn Real.plus(self, other: Real) -> Real {
  if self is :exact(a) and other is :exact(b) { return kept(a.plus(b)) }
  real_within(@range().plus(other.range()))
}

// Adds a term to a running total, which can grow long.
pub fn Real.add(edit self, term: Real, edit effort: Effort) fails OutOfEffort {
  effort.spend(@cost() + term.cost())
  self = @plus(term)
}

pub fn Real.minus(self, other: Real) -> Real { @plus(other.negated()) }

pub fn Real.times(self, other: Real) -> Real {
  if self is :exact(a) and other is :exact(b) { return kept(a.times(b)) }
  real_within(@range().times(other.range()))
}

// Returns none if the divisor may be zero.
pub fn Real.over(self, divisor: Real) -> Real? {
  if divisor is :exact(ratio) { return @times(:exact(try ratio.reciprocal())) }
  if divisor.range().excludes_zero { real_within(@range().over(divisor.range())) } else { none }
}

// A power of up to this many factors is quick to multiply out, however long they are. curves.stet
// has a limit of its own for ranges. Past either the bounds are still true, so they needn't agree.
pub const few_factors = 64

// Multiplies out a whole power of an exact number, and gives just what the product of its factors
// would. If that's too long to be exact, it returns none unless there are only a few of them.
pub fn Real.power(self, exponent: F64) -> Real? {
  if @exact_power(exponent) is some(power) { return power }
  :exact(base) = self else return none
  count = try exponent.abs().to_int(1, few_factors)
  if not is_whole(exponent) { return none }

  // It goes on from a power that's surely short enough.
  exact_count = min(count, most_bits / base.bits())
  var product = @exact_power(F64(exact_count)) else panic("it's no longer than its factors")
  for _ in exact_count..count { product = product.times(self) }
  if exponent < 0.0 { real_of(1.0).over(product) } else { product }
}

// Returns none unless the answer is short enough to stay exact.
fn Real.exact_power(self, exponent: F64) -> Real? {
  :exact(base) = self else return none
  count = try exponent.abs().to_int(0, most_bits)

  // A power is at least this long, since only the leading bits of the base may add nothing to it.
  if not is_whole(exponent) or count * (base.bits() - 2) > most_bits { return none }
  power = (if exponent < 0.0 { try base.reciprocal() } else { base }).power(count)
  if power.bits() <= most_bits { :exact(power) } else { none }
}

// Returns a positive factor that turns all of these numbers into floats, or else 1. So it turns
// 1 / 3 and -2 into 1 and -6.
pub fn factor_for_floats(numbers: [Real], edit effort: Effort) -> Real fails OutOfEffort {
  one = real_of(1.0)
  if numbers.all(is_float) { return one }
  first = numbers.first_where(number => not number.is_zero()) else panic("zero is a float")
  var factor = one.over(if first.is_negative() { first.negated() } else { first }) else return one
  for number in numbers {
    effort.spend(2 * (number.cost() + factor.cost()))
    :exact(ratio) = number.times(factor) else return one
    if ratio.divisor.bit_length() > 53 { return one }
    factor = factor.times(:exact(ratio.denominator()))
  }

  if numbers.all(number => is_float(number.times(factor))) { factor } else { one }
}

fn is_float(number: Real) -> Bool { number.range().is_point() }

// Estimates the steps of effort that one operation on this number takes.
pub fn Real.cost(self) -> Int {
  :exact(ratio) = self else return 5
  words = 1 + ratio.bits() / 64
  5 + words + (ratio.divisor.bit_length() - 1).ceil_div(64) * (3 + words / 20)
}
