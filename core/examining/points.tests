import ../ranges { between, positive }

test "a range is split at a simple number" {
  expect split(between(0.1, 0.9)) == 0.5 and split(between(-3.0, 7.0)) == 0.0
  expect split(between(-2.0, -0.999)) == -1.0 and split(between(1e-200, 1e200)) == 1.0
  expect split(positive) == 1.0 and split(between(F64.max_value(), infinity)) is none
}

test "splitting reaches any float in a few hundred steps" (a: F64, b: F64, c: F64) {
  if a.is_nan() or b.is_nan() or c.is_nan() { return }
  numbers = [a, b, c].sorted()
  goal = numbers[1]
  if not goal.is_finite() { return }

  var range = between(numbers[0], numbers[2]), steps = 0
  while split(range) is some(at) {
    expect range.low < at < range.high and range.has(inside(range)) and range.has(near_zero(range))
    range = halves(range, at)[if goal <= at { 0 } else { 1 }]
    steps += 1
  }

  expect steps < 200 and (range.low == goal or range.high == goal)
}

test "two points are moved in from an end, and have a float halfway between them" {
  expect straddling(between(0.0, 10.0), 0.0, 1.0, 2) == (0.0, 2.0)
  expect straddling(positive, 0.0, -1.0, 2) == (2.25, 0.25)
  expect straddling(between(1.999, 10.0), 1.999, 0.5, 2) == (2.0, 3.0)
  expect straddling(between(1.0, 1.0000000000000004), 1.0, F64.epsilon(), 2)
    == (1.0, 1.0000000000000004)
  expect straddling(between(0.0, 1.0), 0.5, 1.0, 2) is none
}
