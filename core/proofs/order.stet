// What the proofs about ranges take for granted of rounding: a larger answer never gets a smaller
// bound. The prover can't follow the steps that find a rounding error, so order.tests checks this.
import ../rounding { Bracket, exactly, product, quotient, sum }

pub spec fn rounding_keeps_order() -> Bool {
  opaque
  every low: F64 {
    every high: F64 {
      every other: F64 { keeps_order(low, high, other) }
    }
  }
}

pub fn is_at_most(a: Bracket, b: Bracket) -> Bool { a.down <= b.down and a.up <= b.up }

// Says whether each bound moves the right way as one operand rises from `low` to `high`.
fn keeps_order(low: F64, high: F64, other: F64) -> Bool {
  if not (low <= high) or other.is_nan() { return true }
  sums_keep_order(low, high, other)
    and products_keep_order(low, high, other)
    and quotients_keep_order(low, high, other)
}

fn sums_keep_order(low: F64, high: F64, other: F64) -> Bool {
  if (low + other).is_nan() or (high + other).is_nan() { return true }
  is_at_most(sum(low, other), sum(high, other)) and is_at_most(sum(other, low), sum(other, high))
}

fn products_keep_order(low: F64, high: F64, other: F64) -> Bool {
  (first, second) = if other >= 0.0 { (low, high) } else { (high, low) }
  is_at_most(product(first, other), product(second, other))
    and is_at_most(product(other, first), product(other, second))
}

fn quotients_keep_order(low: F64, high: F64, other: F64) -> Bool {
  if not other.is_finite() and not (low.is_finite() and high.is_finite()) { return true }
  (first, second) = if other >= 0.0 { (high, low) } else { (low, high) }
  (other < 0.0 or is_at_most(quotient(low, other), quotient(high, other)))
    and (low < 0.0 or is_at_most(quotient(other, first), quotient(other, second)))
}

proof fn order_at(low: F64, high: F64, other: F64) {
  require rounding_keeps_order()

  claim keeps_order(low, high, other)
}

// These stand for the rounding functions in a proof, and keep it from getting lost in their bodies.
pub spec fn sum_of(a: F64, b: F64) -> Bracket {
  opaque
  sum(a, b)
}

pub spec fn product_of(a: F64, b: F64) -> Bracket {
  opaque
  product(a, b)
}

pub spec fn quotient_of(a: F64, b: F64) -> Bracket {
  opaque
  if b >= 0.0 { quotient(a, b) } else { exactly(0.0) }
}

pub proof fn sums_rise(low: F64, high: F64, other: F64) {
  require rounding_keeps_order(),
    low <= high,
    not (low + other).is_nan(),
    not (high + other).is_nan()

  claim is_at_most(sum_of(low, other), sum_of(high, other))
  claim is_at_most(sum_of(other, low), sum_of(other, high))

  order_at(low, high, other)
}

pub proof fn products_follow_signs(low: F64, high: F64, other: F64) {
  require rounding_keeps_order(), low <= high

  claim if other >= 0.0 {
    is_at_most(product_of(low, other), product_of(high, other))
      and is_at_most(product_of(other, low), product_of(other, high))
  }

  claim if other < 0.0 {
    is_at_most(product_of(high, other), product_of(low, other))
      and is_at_most(product_of(other, high), product_of(other, low))
  }

  order_at(low, high, other)
}

pub proof fn quotients_rise(low: F64, high: F64, divisor: F64) {
  require rounding_keeps_order(), low <= high, divisor >= 0.0
  require divisor.is_finite() or (low.is_finite() and high.is_finite())

  claim is_at_most(quotient_of(low, divisor), quotient_of(high, divisor))

  order_at(low, high, divisor)
}

pub proof fn quotients_shrink(top: F64, low: F64, high: F64) {
  require rounding_keeps_order(),
    0.0 <= low <= high,
    not top.is_nan(),
    top.is_finite() or high.is_finite()

  claim if top >= 0.0 { is_at_most(quotient_of(top, high), quotient_of(top, low)) }
  claim if top < 0.0 { is_at_most(quotient_of(top, low), quotient_of(top, high)) }

  order_at(low, high, top)
}
