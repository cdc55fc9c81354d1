// Ranges with a scale factored out, so that values which are too large or too small for a plain
// range can still be compared with each other.
//
// Near zero, the bend of x * sqrt(x) is a difference of two terms that both grow without limit, but
// at the same rate. At 1000, the bend of exp(x) / x is a difference of terms that both overflow.
import ../curves { is_whole }
import ../ranges { Range, positive, spanning }
import ../rounding { Bracket, around, exactly, infinity }

// A value that's `s^order * 2^shift` times some number in `range`, where s runs from 1 at one end
// of an interval toward 0 at the other. An order is in units of `1 / first_order`, so that orders
// add up exactly.
pub data Scaled { range: Range, order: Int = 0, shift: Int = 0 }

pub const first_order = 1 << 56

// A range is left as it is while its size is within this many powers of two of 1.
const plain_bits = 300

// A scale beyond this is left to overflow, which keeps shifts far inside an Int.
const most_shift = 1 << 40

const log_of_two = curves.log(spanning(2.0, 2.0))

pub fn number(x: F64) -> Scaled { Scaled { range: spanning(x, x) } }

pub fn Scaled.is_zero(self) -> Bool { @range.low == 0.0 and @range.high == 0.0 }

pub fn Scaled.plain(self) -> Range { @range_at(0, 0) }

// Returns the range that goes with another scale.
pub fn Scaled.range_at(self, order: Int, shift: Int) -> Range {
  range = if @shift == shift { @range } else { @range.times(two_to_the(@shift - shift)) }
  if @order == order { return range }
  range.times(
    if @order > order { spanning(0.0, 1.0, excludes_zero: true) } else { spanning(1.0, infinity) }
  )
}

fn two_to_the(exponent: Int) -> Range {
  power = F64(1).ldexp(exponent)
  if 0.0 < power < infinity { return spanning(power, power) }
  if exponent > 0 {
    spanning(F64.max_value(), infinity)
  } else {
    spanning(0.0, 5e-324, excludes_zero: true)
  }
}

// Moves a range's size into its shift, if raising it to this power could take it too far from 1.
fn Scaled.balanced(self, power: F64 = 1.0) -> Scaled {
  size = max(-@range.low, @range.high)
  if power == 1.0 and size.frexp().1.abs() <= plain_bits { return self }
  if not (F64(plain_bits) < (size.log2() * power).abs() < infinity) { return self }
  shift = @shift + size.log2().round().to_int_clamped(-1000, 1000)
  Scaled { ..self, range: @range_at(@order, shift), shift }
}

pub fn Scaled.negated(self) -> Scaled { Scaled { ..self, range: @range.negated() } }

pub fn Scaled.plus(self, other: Scaled) -> Scaled {
  if @is_zero() { return other }
  if other.is_zero() { return self }
  (a, b) = if @shift == other.shift { (self, other) } else { (@balanced(), other.balanced()) }
  (order, shift) = (min(a.order, b.order), max(a.shift, b.shift))
  Scaled { range: a.range_at(order, shift).plus(b.range_at(order, shift)), order, shift }
}

pub fn Scaled.times(self, other: Scaled) -> Scaled {
  (a, b) = (@balanced(), other.balanced())
  if a.order.checked_add(b.order) is some(order) and (a.shift + b.shift).abs() <= most_shift {
    return Scaled { range: a.range.times(b.range), order, shift: a.shift + b.shift }
  }

  Scaled { range: a.plain().times(b.plain()) }
}

pub fn Scaled.over(self, count: Int) -> Scaled {
  require count > 0

  Scaled { ..self, range: @range.over(number(F64(count)).range) }
}

pub fn Scaled.exp(self) -> Scaled {
  exponent = @plain()
  shift = (exponent.high / log_of_two.low).round().to_int(-most_shift, most_shift) else 0
  if shift.abs() <= plain_bits { return Scaled { range: curves.exp(exponent) } }
  Scaled { range: curves.exp(exponent.plus(log_of_power(-shift))), shift }
}

// Returns none unless the value is above zero.
pub fn Scaled.log(self) -> Scaled? {
  if not @range.is_within(positive) { return none }
  Scaled { range: curves.log(@range_at(0, @shift)).plus(log_of_power(@shift)) }
}

// The logarithm of 2^shift.
fn log_of_power(shift: Int) -> Range { log_of_two.times(number(F64(shift)).range) }

// Raises to the power `exponent - less`, which may not be a float. Returns none unless that power
// is smooth, so a base for a fraction has to be above zero.
pub fn Scaled.power(self, exponent: F64, less: Int) -> Scaled? {
  order = order_of_power(@order, exponent, less)
  lowered = rounding.sum(exponent, F64(-less))
  base = Scaled {
    range: @range_at(if order is none { 0 } else { @order }, @shift),
    shift: @shift,
  }.balanced(lowered.up)

  range = if is_whole(exponent) and lowered.down == lowered.up {
    try curves.power(base.range, lowered.down)
  } else {
    try positive_power(base.range, lowered)
  }

  raised = Scaled { range, order: order else 0 }
  bits = number(F64(base.shift)).range.times(spanning(lowered.down, lowered.up))
  if bits.is_point()
      and is_whole(bits.low)
      and bits.low.to_int(-most_shift, most_shift) is some(shift) {
    return Scaled { ..raised, shift }
  }

  raised.times(Scaled { range: bits.times(log_of_two) }.exp())
}

// Returns none if the answer isn't a whole number of units, or is too large.
fn order_of_power(order: Int, exponent: F64, less: Int) -> Int? {
  if order == 0 { return 0 }
  (fraction, bits) = exponent.frexp()
  if not (-60 <= bits <= 53) { return none }
  product = i128(order) * i128(try fraction.ldexp(53).to_int())
  unit = i128(1) << (53 - bits)
  if product % unit != 0 { return none }
  Int.of(product / unit - i128(order) * i128(less))
}

// A power of a positive number only rises or only falls with each of its base and its exponent.
fn positive_power(base: Range, exponent: Bracket) -> Range? {
  if not base.is_within(positive) { return none }
  var low = infinity, high = 0.0
  for x in [base.low, base.high] {
    for e in [exponent.down, exponent.up] {
      corner = if x == 1.0 { exactly(1.0) } else { around(x.pow(e)) }
      low = min(low, max(corner.down, 0.0))
      high = max(high, corner.up)
    }
  }

  spanning(low, high, excludes_zero: true)
}
