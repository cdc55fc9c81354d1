import ../ranges { between }
import ../rounding

fn quotient(a: F64, b: F64) -> Real { real_of(a).over(real_of(b)) else panic("{b} isn't zero") }

test "fractions are exact, and a divisor can't be zero" {
  third = quotient(1.0, 3.0)
  expect third.plus(quotient(1.0, 6.0)) == real_of(0.5)
  expect third.times(real_of(-3.0)) == real_of(-1.0)
  expect third.minus(real_of(1.0 / 3.0)).is_positive()
  expect real_of(1e308).plus(real_of(5e-324)).minus(real_of(1e308)) == real_of(5e-324)
  expect third.over(each(third.minus(third), real_within(between(0.0, 1.0)))) is none
}

test "an exact answer's range is the floats on each side of it" (a: F64, b: F64) {
  if not a.is_finite() or not b.is_finite() or b == 0.0 { return }
  for (real, bracket) in [
    (real_of(a).plus(real_of(b)), rounding.sum(a, b)),
    (real_of(a).times(real_of(b)), rounding.product(a, b)),
    (quotient(a, b.abs()), rounding.quotient(a, b.abs())),
  ] {
    expect real.range().low == bracket.down and real.range().high == bracket.up
  }

  expect quotient(a, b).times(real_of(b)) == real_of(a)
}

test "a number that's too long to keep becomes a range, and keeps its sign" {
  var power = real_of(each(-0.1, 3.0))
  for _ in 0..100 { power = power.times(power) }
  expect power is :within(_) and power.is_positive() and power.negated().is_negative()
}

test "a range around zero has no certain sign" {
  unsure = real_within(between(-1.0, 1.0))
  expect not unsure.is_positive() and not unsure.is_negative() and not unsure.is_nonnegative()
  expect not unsure.is_zero() and unsure.times(real_of(0.0)).is_zero()
}

test "a shared factor is taken out of some numbers, if that leaves floats" {
  var effort = Effort { left: 1_000_000 }
  price = each(quotient(1.0, 3.0), quotient(1.2, 7.0), real_of(1.2))
  numbers = [0.0, -3.0, 5.0, 7.0].map(x => real_of(x).times(price))
  factor = factor_for_floats(numbers, edit effort)
  expect numbers.map(number => number.times(factor)) == [0.0, -3.0, 5.0, 7.0].map(real_of)

  other = each(quotient(0.1, 0.7).times(price).times(real_of(0.3)), real_within(between(1.0, 2.0)))
  expect factor_for_floats(numbers + [other], edit effort) == real_of(1.0)
}

test "a power is exact just as long as the product of its factors is" {
  base = each(real_of(0.95), real_of(-1.05), quotient(2.0, 3.0), real_of(1e300))
  var product = real_of(1.0)
  for count in 0..400 {
    is_exact = product is :exact(_)
    expect base.exact_power(F64(count)) == if is_exact { product } else { none }
    if is_exact {
      expect base.exact_power(F64(-count)) == real_of(1.0).over(product)
    }

    product = product.times(base)
  }

  expect base.exact_power(each(0.5, 1e300)) is none and real_of(0.0).exact_power(-1.0) is none
}

test "a power of a few factors is their product, even once that's a range" {
  long = quotient(1.1, 3.0).power(9.0) else panic("it's short enough")
  base = each(real_of(-1.05), real_of(1e300), long, long.negated())
  var product = real_of(1.0)
  for count in 0..=few_factors {
    expect base.power(F64(count)) == product
    expect base.power(F64(-count)) == real_of(1.0).over(product)
    product = product.times(base)
  }

  expect base.power(F64(few_factors + 1)) == if product is :exact(_) { product } else { none }
  expect base.power(0.5) is none and real_of(0.0).power(-1.0) is none
}
