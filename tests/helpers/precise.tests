// Bounds on real numbers, in integers of any size. They share no code with the package, and are far
// finer than a float, so they can show that a label or a range is off by the least amount.
import big { Integer }

// `digits * 2^exponent`, which covers every finite float.
pub data Number { digits: Integer, exponent: Int }

// A real number is somewhere from `low` to `high`.
pub data Bounds { low: Number, high: Number }

// `undecided` means that the bounds were too loose to tell, or that the answer is too large.
pub type NoBounds = undefined | undecided

// This is enough for the sum of any two floats.
const sum_bits = 2200

// Quotients, roots and series keep this many bits. A series loses far fewer than the 50 between
// these two numbers.
const working_bits = 200
const trusted_bits = 150

pub fn number(x: F64) -> Number {
  (fraction, exponent) = x.frexp()
  digits = Integer.from_float(fraction.ldexp(53)) else panic("{x} isn't finite")
  Number { digits, exponent: exponent - 53 }
}

pub fn Number.scaled(self, bits: Int) -> Number { Number { ..self, exponent: @exponent + bits } }
pub fn Number.negated(self) -> Number { Number { ..self, digits: @digits.neg() } }
pub fn Number.sign(self) -> Int { @digits.sign() }

pub fn Number.is_above(self, other: Number) -> Bool {
  if @sign() != other.sign() or @sign() == 0 { return @sign() > other.sign() }
  if @top() != other.top() { return (@top() > other.top()) == (@sign() > 0) }
  exponent = min(@exponent, other.exponent)
  @units(exponent).compare(other.units(exponent)) > 0
}

pub Number is Shown {
  fn text(self) -> Text { "{@digits} * 2^{@exponent}" }
}

// The number's magnitude is under 2 to this power, and unless it's zero, at least half of that.
fn Number.top(self) -> Int { @exponent + @digits.magnitude.bit_length() }

// Counts whole units of 2^exponent, rounding down.
fn Number.units(self, exponent: Int) -> Integer {
  if @exponent >= exponent { return @digits.shl(@exponent - exponent) }
  @digits.shr(exponent - @exponent)
}

fn floor_sum(a: Number, b: Number) -> Number {
  if a.sign() == 0 { return b }
  if b.sign() == 0 { return a }
  exponent = max(min(a.exponent, b.exponent), max(a.top(), b.top()) - sum_bits)
  Number { digits: a.units(exponent).add(b.units(exponent)), exponent }
}

fn floor_product(a: Number, b: Number) -> Number {
  exact = Number { digits: a.digits.mul(b.digits), exponent: a.exponent + b.exponent }
  exponent = max(exact.exponent, exact.top() - sum_bits)
  Number { digits: exact.units(exponent), exponent }
}

fn divided(top: Integer, bottom: Integer) -> Integer {
  top.div_rem_floor(bottom)?.quotient else panic("the divisor isn't zero")
}

fn floor_reciprocal(a: Number) -> Number {
  shift = a.digits.magnitude.bit_length() + working_bits
  Number {
    digits: divided(Integer.from_int(1).shl(shift), a.digits),
    exponent: -shift - a.exponent,
  }
}

fn greater(a: Number, b: Number) -> Number {
  if a.is_above(b) { a } else { b }
}

fn lesser(a: Number, b: Number) -> Number {
  if a.is_above(b) { b } else { a }
}

pub fn Number.bounds(self) -> Bounds { Bounds { low: self, high: self } }
pub fn exactly(x: F64) -> Bounds { number(x).bounds() }

pub fn Bounds.is_surely_above(self, other: Bounds) -> Bool { @low.is_above(other.high) }
pub fn Bounds.is_zero(self) -> Bool { @low.sign() == 0 and @high.sign() == 0 }

// These two pass the bounds on, and fail unless they're in a function's domain.
pub fn Bounds.positive(self) -> Bounds fails NoBounds {
  if @low.sign() > 0 { return self }
  fail if @high.sign() > 0 { NoBounds.undecided } else { NoBounds.undefined }
}

pub fn Bounds.nonnegative(self) -> Bounds fails NoBounds {
  if @low.sign() >= 0 { return self }
  fail if @high.sign() >= 0 { NoBounds.undecided } else { NoBounds.undefined }
}

pub fn Bounds.negated(self) -> Bounds { Bounds { low: @high.negated(), high: @low.negated() } }

pub fn Bounds.plus(self, other: Bounds) -> Bounds {
  Bounds {
    low: floor_sum(@low, other.low),
    high: floor_sum(@high.negated(), other.high.negated()).negated(),
  }
}

pub fn Bounds.minus(self, other: Bounds) -> Bounds { @plus(other.negated()) }

pub fn Bounds.times(self, other: Bounds) -> Bounds {
  Bounds { low: lowest_product(self, other), high: lowest_product(@negated(), other).negated() }
}

fn lowest_product(a: Bounds, b: Bounds) -> Number {
  lesser(
    lesser(floor_product(a.low, b.low), floor_product(a.low, b.high)),
    lesser(floor_product(a.high, b.low), floor_product(a.high, b.high)),
  )
}

pub fn Bounds.reciprocal(self) -> Bounds fails NoBounds {
  if @is_zero() { fail :undefined }
  if @low.sign() != @high.sign() { fail :undecided }
  Bounds { low: floor_reciprocal(@high), high: floor_reciprocal(@low.negated()).negated() }
}

pub fn Bounds.larger(self, other: Bounds) -> Bounds {
  Bounds { low: greater(@low, other.low), high: greater(@high, other.high) }
}

pub fn Bounds.smaller(self, other: Bounds) -> Bounds {
  Bounds { low: lesser(@low, other.low), high: lesser(@high, other.high) }
}

pub fn Bounds.sqrt(self) -> Bounds fails NoBounds { @nonnegative().through_rising(square_root) }
pub fn Bounds.exp(self) -> Bounds fails NoBounds { @through_rising(exponential) }
pub fn Bounds.log(self) -> Bounds fails NoBounds { @positive().through_rising(logarithm) }

pub fn Bounds.power(self, exponent: F64) -> Bounds fails NoBounds {
  if exponent < 0.0 { return @power(-exponent).reciprocal() }
  if exponent == 0.5 { return @sqrt() }
  if exponent != exponent.floor() {
    if @low.sign() < 0 and @high.sign() == 0 { fail :undecided }
    return if @is_zero() { self } else { @log().times(exactly(exponent)).exp() }
  }

  if exponent == 0.0 { return exactly(1.0) }
  half = @power((exponent / 2.0).floor())
  if exponent % 2.0 == 0.0 { half.times(half) } else { half.times(half).times(self) }
}

fn Bounds.through_rising(self, function: fn(Number) -> Bounds fails NoBounds) -> Bounds
    fails NoBounds {
  at_low = function(@low)
  if @low == @high { at_low } else { Bounds { ..at_low, high: function(@high).high } }
}

fn square_root(x: Number) -> Bounds {
  if x.sign() == 0 { return x.bounds() }
  exponent = x.top().floor_div(2) - working_bits
  root = x.units(2 * exponent).magnitude.sqrt().to_integer()
  Bounds {
    low: Number { digits: root, exponent },
    high: Number { digits: root.add_int(1), exponent },
  }
}

// The series work in units of 2^-working_bits.
const one: Integer = Integer.from_int(1).shl(working_bits)
const log_of_two: Integer = log_of_ratio(one.shl(1), one)

fn near(units: Integer, exponent: Int) -> Bounds {
  error = one.shr(trusted_bits)
  Bounds {
    low: Number { digits: units.sub(error), exponent },
    high: Number { digits: units.add(error), exponent },
  }
}

// log(a / b) = 2 * (t + t^3 / 3 + t^5 / 5 + …), where t = (a - b) / (a + b) isn't negative.
fn log_of_ratio(a: Integer, b: Integer) -> Integer {
  var power = divided(a.sub(b).shl(working_bits), a.add(b))
  square = power.mul(power).shr(working_bits)
  var total = Integer.from_int(0), divisor = 1
  while not power.is_zero() {
    total = total.add(divided(power, Integer.from_int(divisor)))
    power = power.mul(square).shr(working_bits)
    divisor += 2
  }

  total.shl(1)
}

fn logarithm(x: Number) -> Bounds fails NoBounds {
  if x.top().abs() > 1 << 30 { fail :undecided }
  fraction = x.units(x.top() - working_bits)
  near(log_of_two.mul_int(x.top()).sub(log_of_ratio(one, fraction)), -working_bits)
}

// exp(x) = 2^doublings * (1 + rest + rest^2 / 2 + …), where rest is from 0 to log(2).
fn exponential(x: Number) -> Bounds fails NoBounds {
  if x.sign() == 0 { return exactly(1.0) }
  if x.top() > 24 { fail :undecided }
  split = x.units(-working_bits).div_rem_floor(log_of_two) else panic("log(2) isn't zero")
  doublings = split.quotient.to_int() else panic("x is under 2^24")

  var total = Integer.from_int(0), term = one, count = 0
  while not term.is_zero() {
    total = total.add(term)
    count += 1
    term = divided(term.mul(split.remainder).shr(working_bits), Integer.from_int(count))
  }

  near(total, doublings - working_bits)
}

// Says whether the bounds have this number's digits to 40 places, and are narrow enough to show
// them.
fn has_digits(bounds: Bounds, digits: Str) -> Bool {
  whole = Integer.parse_decimal(digits) else panic("they're digits")
  scaled = bounds.times(exactly(10.0).power(40.0))
  scaled.low.units(0) == whole and scaled.high.units(0) == whole
}

test "the bounds give well-known constants to 40 places" {
  expect has_digits(exactly(1.0).exp(), "27182818284590452353602874713526624977572")
  expect has_digits(exactly(-1.0).exp(), "3678794411714423215955237701614608674458")
  expect has_digits(exactly(10.0).log(), "23025850929940456840179914546843642076011")
  expect has_digits(exactly(2.0).sqrt(), "14142135623730950488016887242096980785696")
  expect has_digits(exactly(2.0).power(-1.5), "3535533905932737622004221810524245196424")
  expect has_digits(exactly(-3.0).power(-2.0), "1111111111111111111111111111111111111111")
}

fn holds(bounds: Bounds, exact: Bounds) -> Bool {
  not bounds.is_surely_above(exact) and not exact.is_surely_above(bounds)
}

test "undoing a function leads back to its operand, at any scale" {
  x = exactly(each(5e-324, 1e-200, 0.1, 1.0, 1.0000000000000002, 3.0, 1e200, F64.max_value()))
  expect holds(x.log().exp(), x) and holds(x.sqrt().power(2.0), x)
  expect holds(x.negated().reciprocal().reciprocal().negated(), x)
  expect holds(x.power(65.0).power(-1.0).times(x.power(66.0)), x)

  // Rounding to floats would lose the smaller term.
  expect x.plus(exactly(5e-324)).is_surely_above(x)
  expect holds(x.plus(x.low.scaled(-9000).bounds()).minus(x), x.low.scaled(-9000).bounds())
}

test "a number outside a function's domain has no bounds" {
  expect exactly(0.0).reciprocal() fails :undefined
  expect exactly(0.0).log() fails :undefined
  expect exactly(-5e-324).power(each(0.5, 1.5)) fails :undefined
  expect exactly(1.0).log().reciprocal() fails :undecided
}
