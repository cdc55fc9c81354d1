// The arithmetic on ranges that rounds. Each result holds the bounds on every answer, and narrower
// operands never give a wider one.
import ../ranges { Range }
import ../rounding { Bracket }
import ./order {
  is_at_most, product_of, products_follow_signs, quotient_of, quotients_rise, quotients_shrink,
  rounding_keeps_order, sum_of, sums_rise,
}

// Unlike `has`, this includes an end that's infinite or left out.
spec fn reaches(range: Range, x: F64) -> Bool { range.low <= x <= range.high }

spec fn covers(range: Range, bracket: Bracket) -> Bool {
  range.low <= bracket.down and bracket.up <= range.high
}

// Says that a range has an exact answer, given the answer's bounds and whether it's zero.
pub spec fn holds_answer(range: Range, bounds: Bracket, is_zero: Bool) -> Bool {
  covers(range, bounds) and not (is_zero and range.excludes_zero and reaches(range, 0.0))
}

// `Range.plus` claims this of its result. `times` and `over` have one each too.
pub spec fn is_sum(range: Range, a: Range, b: Range) -> Bool {
  cannot_cancel = (a.low >= 0.0 and b.low >= 0.0) or (a.high <= 0.0 and b.high <= 0.0)
  range.low == sum_of(a.low, b.low).down
    and range.high == sum_of(a.high, b.high).up
    and (range.low > 0.0
      or range.high < 0.0
      or range.excludes_zero == (cannot_cancel and (a.excludes_zero or b.excludes_zero)))
}

proof fn both_terms_rise(a: F64, b: F64, c: F64, d: F64) {
  require rounding_keeps_order(), a <= c, b <= d, not (a + b).is_nan(), not (c + d).is_nan()
  require not (c + b).is_nan()

  claim is_at_most(sum_of(a, b), sum_of(c, d))

  sums_rise(a, c, b)
  sums_rise(b, d, c)
}

pub proof fn a_sum_is_in_its_range(range: Range, a: Range, b: Range, x: F64, y: F64) {
  require rounding_keeps_order(), is_sum(range, a, b), a.has(x), b.has(y)

  claim holds_answer(range, sum_of(x, y), x == -y)

  both_terms_rise(a.low, b.low, x, y)
  both_terms_rise(x, y, a.high, b.high)
}

pub proof fn a_sum_narrows(
  range: Range,
  a: Range,
  b: Range,
  wide: Range,
  wide_a: Range,
  wide_b: Range,
) {
  require rounding_keeps_order(), is_sum(range, a, b), is_sum(wide, wide_a, wide_b)
  require a.is_within(wide_a), b.is_within(wide_b)

  claim range.is_within(wide)

  both_terms_rise(wide_a.low, wide_b.low, a.low, b.low)
  both_terms_rise(a.high, b.high, wide_a.high, wide_b.high)
}

pub spec fn is_product(range: Range, a: Range, b: Range) -> Bool {
  (p, q) = (product_of(a.low, b.low), product_of(a.low, b.high))
  (r, s) = (product_of(a.high, b.low), product_of(a.high, b.high))
  covers(range, p)
    and covers(range, q)
    and covers(range, r)
    and covers(range, s)
    and (range.low == p.down or range.low == q.down or range.low == r.down or range.low == s.down)
    and (range.high == p.up or range.high == q.up or range.high == r.up or range.high == s.up)
    and (not reaches(range, 0.0) or range.excludes_zero == (a.excludes_zero and b.excludes_zero))
}

proof fn products_are_between_corners(range: Range, a: Range, b: Range, x: F64, y: F64) {
  require rounding_keeps_order(), is_product(range, a, b), reaches(a, x), reaches(b, y)

  claim covers(range, product_of(x, y))

  prove covers(range, product_of(a.low, y)) by {
    products_follow_signs(b.low, y, a.low)
    products_follow_signs(y, b.high, a.low)
  }

  prove covers(range, product_of(a.high, y)) by {
    products_follow_signs(b.low, y, a.high)
    products_follow_signs(y, b.high, a.high)
  }

  products_follow_signs(a.low, x, y)
  products_follow_signs(x, a.high, y)
}

pub proof fn a_product_is_in_its_range(range: Range, a: Range, b: Range, x: F64, y: F64) {
  require rounding_keeps_order(), is_product(range, a, b), a.has(x), b.has(y)

  claim holds_answer(range, product_of(x, y), x == 0.0 or y == 0.0)

  products_are_between_corners(range, a, b, x, y)
}

pub proof fn a_product_narrows(
  range: Range,
  a: Range,
  b: Range,
  wide: Range,
  wide_a: Range,
  wide_b: Range,
) {
  require rounding_keeps_order(), is_product(range, a, b), is_product(wide, wide_a, wide_b)
  require a.is_within(wide_a), b.is_within(wide_b)

  claim range.is_within(wide)

  products_are_between_corners(wide, wide_a, wide_b, a.low, b.low)
  products_are_between_corners(wide, wide_a, wide_b, a.low, b.high)
  products_are_between_corners(wide, wide_a, wide_b, a.high, b.low)
  products_are_between_corners(wide, wide_a, wide_b, a.high, b.high)
}

spec fn is_quotient_by_positive(range: Range, a: Range, b: Range) -> Bool {
  b.excludes_zero
    and b.low >= 0.0
    and range.low == quotient_of(a.low, if a.low >= 0.0 { b.high } else { b.low }).down
    and range.high == quotient_of(a.high, if a.high <= 0.0 { b.high } else { b.low }).up
    and (not reaches(range, 0.0) or range.excludes_zero == a.excludes_zero)
}

pub spec fn is_quotient(range: Range, a: Range, b: Range) -> Bool {
  if b.low < 0.0 {
    is_quotient_by_positive(range, a.negated(), b.negated())
  } else {
    is_quotient_by_positive(range, a, b)
  }
}

proof fn quotients_are_between_corners(range: Range, a: Range, b: Range, x: F64, y: F64) {
  require rounding_keeps_order(), is_quotient_by_positive(range, a, b)
  require reaches(a, x), reaches(b, y), x.is_finite() or y.is_finite()

  claim covers(range, quotient_of(x, y))

  // Each end is reached by moving one operand at a time, or by way of zero if the signs differ.
  prove range.low <= quotient_of(x, y).down by {
    if a.low >= 0.0 {
      quotients_shrink(a.low, y, b.high)
      quotients_rise(a.low, x, y)  // The divisor moves to y, and then the top moves to x.
    } else {
      if x < 0.0 {
        quotients_rise(a.low, x, b.low)
        quotients_shrink(x, b.low, y)
      } else {
        quotients_rise(a.low, 0.0, b.low)
        quotients_rise(0.0, x, y)
      }
    }
  }

  // The same, for the upper end.
  if a.high < 0.0 {
    quotients_shrink(a.high, y, b.high)
    quotients_rise(x, a.high, y)
  } else {
    if x >= 0.0 and a.high > 0.0 {
      quotients_rise(x, a.high, b.low)
      quotients_shrink(x, b.low, y)
    } else {
      quotients_rise(0.0, a.high, if a.high > 0.0 { b.low } else { b.high })
      quotients_rise(x, 0.0, y)
    }
  }
}

pub proof fn a_quotient_is_in_its_range(range: Range, a: Range, b: Range, x: F64, y: F64) {
  require rounding_keeps_order(), is_quotient(range, a, b), a.has(x), b.has(y)

  claim holds_answer(range, if y > 0.0 { quotient_of(x, y) } else { quotient_of(-x, -y) }, x == 0.0)

  if y > 0.0 {
    quotients_are_between_corners(range, a, b, x, y)
  } else {
    quotients_are_between_corners(range, a.negated(), b.negated(), -x, -y)
  }
}

proof fn a_quotient_by_positive_narrows(
  range: Range,
  a: Range,
  b: Range,
  wide: Range,
  wide_a: Range,
  wide_b: Range,
) {
  require rounding_keeps_order(), a.is_within(wide_a), b.is_within(wide_b)
  require is_quotient_by_positive(range, a, b), is_quotient_by_positive(wide, wide_a, wide_b)

  claim range.is_within(wide)

  quotients_are_between_corners(
    wide,
    wide_a,
    wide_b,
    a.low,
    if a.low >= 0.0 { b.high } else { b.low },
  )
  quotients_are_between_corners(
    wide,
    wide_a,
    wide_b,
    a.high,
    if a.high <= 0.0 { b.high } else { b.low },
  )
}

pub proof fn a_quotient_narrows(
  range: Range,
  a: Range,
  b: Range,
  wide: Range,
  wide_a: Range,
  wide_b: Range,
) {
  require rounding_keeps_order(), is_quotient(range, a, b), is_quotient(wide, wide_a, wide_b)
  require a.is_within(wide_a), b.is_within(wide_b)

  claim range.is_within(wide)

  if wide_b.low >= 0.0 {
    a_quotient_by_positive_narrows(range, a, b, wide, wide_a, wide_b)
  } else {
    a_quotient_by_positive_narrows(
      range,
      a.negated(),
      b.negated(),
      wide,
      wide_a.negated(),
      wide_b.negated(),
    )
  }
}
