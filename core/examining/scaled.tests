import ../ranges { between }

fn is_near(value: Scaled, expected: F64) -> Bool {
  range = value.plain()
  range.has(expected) and range.high - range.low <= 1e-10 * expected.abs()
}

fn raised(base: Scaled, exponent: F64) -> Scaled {
  base.power(exponent, 0) else panic("it's positive")
}

test "a value can go beyond the floats and come back" {
  (huge, tiny) = (number(5000.0).exp(), number(-5000.0).exp())
  expect huge.plain().high == infinity and tiny.plain().sign() == :positive
  expect is_near(huge.times(tiny), 1.0) and is_near(huge.log() else panic("it's positive"), 5000.0)
  expect is_near(huge.plus(huge).plus(number(1.0)).times(tiny), 2.0)
  expect is_near(raised(raised(number(1e300), 8.0), 0.125), 1e300)
  expect is_near(raised(number(-1e-200), -3.0).times(raised(number(-1e-200), 4.0)), -1e-200)
}

test "a scale that's too large to keep overflows, and keeps its sign" {
  var value = number(each(3.0, 0.3))
  for _ in 0..100 { value = value.times(value) }
  expect value.plain().sign() == :positive
    and value.negated().exp().plain().is_within(between(0.0, 1.0))
}
