// Exact fractions of any size.
import big { Integer, Nat }
import ../ranges { Range, spanning }
import ../rounding { infinity }

// `digits * 2^exponent / divisor`, in lowest terms. Powers of two are kept apart, so that sums and
// products of floats never need a greatest common divisor.
pub type Ratio {
  pub readonly digits: Integer,
  pub readonly exponent: Int,
  pub readonly divisor: Nat,
} where divisor.is_odd()

fn reduced(take digits: Integer, exponent: Int, take divisor: Nat) -> Ratio {
  zeros = digits.magnitude.trailing_zeros()
    else return Ratio { digits, exponent: 0, divisor: Nat.from_u64(1) }
  var ratio = Ratio { digits: digits.shr(zeros), exponent: exponent + zeros, divisor }
  if ratio.divisor.bit_length() > 1 {
    common = ratio.digits.magnitude.gcd(ratio.divisor).to_integer()
    ratio.digits = divided_exactly(ratio.digits, common)
    ratio.divisor = divided_exactly(ratio.divisor.to_integer(), common).magnitude
  }

  ratio
}

pub fn divided_exactly(top: Integer, bottom: Integer) -> Integer {
  division = top.div_rem_truncated(bottom) else panic("the divisor isn't zero")
  if not division.remainder.is_zero() { panic("callers only divide by a factor") }
  division.quotient
}

pub fn ratio_of(x: F64) -> Ratio {
  (fraction, exponent) = x.frexp()
  digits = Integer.from_float(fraction.ldexp(53)) else panic("callers pass finite numbers")
  reduced(digits, exponent - 53, Nat.from_u64(1))
}

pub fn Ratio.sign(self) -> Int { @digits.sign() }

// Says how many bits it takes to write the number out, which is what a sum may have to do.
pub fn Ratio.bits(self) -> Int {
  @digits.magnitude.bit_length() + @exponent.abs() + @divisor.bit_length()
}

// The number is within a factor of two of 2 to this power, unless it's zero.
pub fn Ratio.magnitude(self) -> Int {
  @digits.magnitude.bit_length() + @exponent - @divisor.bit_length()
}

// Multiplies by 2^bits.
pub fn Ratio.scaled(self, bits: Int) -> Ratio {
  if @sign() == 0 { self } else { Ratio { ..self, exponent: @exponent + bits } }
}

pub fn Ratio.negated(self) -> Ratio { Ratio { ..self, digits: @digits.neg() } }

pub fn Ratio.plus(self, other: Ratio) -> Ratio {
  exponent = min(@exponent, other.exponent)
  a = @digits.shl(@exponent - exponent)
  b = other.digits.shl(other.exponent - exponent)
  if @divisor == other.divisor { return reduced(a.add(b), exponent, copy @divisor) }
  top = a.mul((copy other.divisor).to_integer()).add(b.mul((copy @divisor).to_integer()))
  reduced(top, exponent, @divisor.mul(other.divisor))
}

pub fn Ratio.times(self, other: Ratio) -> Ratio {
  reduced(@digits.mul(other.digits), @exponent + other.exponent, @divisor.mul(other.divisor))
}

pub fn Ratio.power(self, count: Size) -> Ratio {
  Ratio { digits: @digits.pow(count), exponent: @exponent * count, divisor: @divisor.pow(count) }
}

// The odd part of what the number is divided by.
pub fn Ratio.denominator(self) -> Ratio {
  reduced((copy @divisor).to_integer(), 0, Nat.from_u64(1))
}

// Returns none for zero.
pub fn Ratio.reciprocal(self) -> Ratio? {
  if @sign() == 0 { return none }
  Ratio {
    digits: Integer.from_sign_and_magnitude(@digits.negative, @divisor),
    exponent: -@exponent,
    divisor: @digits.magnitude,
  }
}

// Returns none if the nearest float would be infinite.
pub fn Ratio.nearest(self) -> F64? {
  @digits.shl(max(@exponent, 0)).divide_to_float(@divisor.shl(max(-@exponent, 0)).to_integer())
}

// Returns the narrowest range that has this number.
pub fn Ratio.range(self) -> Range {
  near = @nearest() else F64.max_value() * F64(@sign())
  error = @plus(ratio_of(-near)).sign()
  spanning(
    if error < 0 { near.nextafter(-infinity) } else { near },
    if error > 0 { near.nextafter(infinity) } else { near },
    excludes_zero: @sign() != 0,
  )
}
