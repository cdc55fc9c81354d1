// Ranges that remember how fast a value vanishes or grows toward one end of an interval.
//
// Near zero, the bend of x * sqrt(x) is a difference of two terms that both grow without limit, so
// plain ranges say nothing of it. But they grow at the same rate, and that can be factored out.
import ../curves { is_whole }
import ../ranges { Range, positive, spanning }
import ../rounding { Bracket, around, exactly, infinity }

// A value that's s^order times some number in `range`, where s runs from 1 at one end of the
// interval toward 0 at the other. An order is in units of `1 / first_order`, so that orders add up
// exactly.
pub data Scaled { range: Range, order: Int = 0 }

pub const first_order = 1 << 56

pub fn number(x: F64) -> Scaled { Scaled { range: spanning(x, x) } }

pub fn Scaled.is_zero(self) -> Bool { @range.low == 0.0 and @range.high == 0.0 }

pub fn Scaled.plain(self) -> Range { @range_at_order(0) }

fn Scaled.range_at_order(self, order: Int) -> Range {
  if @order == order { return @range }
  @range.times(
    if @order > order { spanning(0.0, 1.0, excludes_zero: true) } else { spanning(1.0, infinity) }
  )
}

pub fn Scaled.negated(self) -> Scaled { Scaled { ..self, range: @range.negated() } }

pub fn Scaled.plus(self, other: Scaled) -> Scaled {
  if @is_zero() { return other }
  if other.is_zero() { return self }
  order = min(@order, other.order)
  Scaled { range: @range_at_order(order).plus(other.range_at_order(order)), order }
}

pub fn Scaled.times(self, other: Scaled) -> Scaled {
  order = @order.checked_add(other.order)
    else return Scaled { range: @plain().times(other.plain()) }
  Scaled { range: @range.times(other.range), order }
}

pub fn Scaled.over(self, count: Int) -> Scaled {
  require count > 0

  Scaled { ..self, range: @range.over(number(F64(count)).range) }
}

// Raises to the power `exponent - less`, which may not be a float. Returns none unless that power
// is smooth, so a base for a fraction has to be above zero.
pub fn Scaled.power(self, exponent: F64, less: Int) -> Scaled? {
  order = order_of_power(@order, exponent, less)
  base = if order is none { @plain() } else { @range }
  lowered = rounding.sum(exponent, F64(-less))
  range = if is_whole(exponent) and lowered.down == lowered.up {
    try curves.power(base, lowered.down)
  } else {
    try positive_power(base, lowered)
  }

  Scaled { range, order: order else 0 }
}

// Returns none if the answer isn't a whole number of units, or is too large.
fn order_of_power(order: Int, exponent: F64, less: Int) -> Int? {
  if order == 0 { return 0 }
  product = rounding.product(F64(order), exponent)
  if F64(order).to_int() != order or product.down != product.up or not is_whole(product.down) {
    return none
  }

  (try product.down.to_int()).checked_sub(try order.checked_mul(less))
}

// A power of a positive number only rises or only falls with each of its base and its exponent.
fn positive_power(base: Range, exponent: Bracket) -> Range? {
  if not base.is_within(positive) { return none }
  var low = infinity, high = 0.0
  for x in [base.low, base.high] {
    for e in [exponent.down, exponent.up] {
      corner = if x == 1.0 { exactly(1.0) } else { around(x.pow(e)) }
      low = min(low, max(corner.down, 0.0))
      high = max(high, corner.up)
    }
  }

  spanning(low, high, excludes_zero: true)
}
