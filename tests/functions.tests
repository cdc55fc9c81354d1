import convexity {
  Curvature, Direction, Formula, NoOperands, NoValue, NotFinite, anything, between, constant,
  geometric_mean, log_sum_exp, maximum, minimum, norm, square_over, sum, variable,
}
import ./helpers/basics { at, x_in, y_in }

fn labels(f: Formula) -> (Curvature, Direction) {
  (f.curvature(), f.direction("x") else panic("it has an x"))
}

test "a power's shape depends on its exponent and on the side of zero" {
  left = x_in(-2.0, -1.0)
  right = x_in(1.0, 2.0)
  both = x_in(-1.0, 2.0)
  expect labels(left.square()) == (:convex, :decreasing)
  expect labels(right.square()) == (:convex, :increasing)
  expect labels(both.square()) == (:convex, :unknown)
  expect labels(left.power(3.0)) == (:concave, :increasing)
  expect labels(both.power(3.0)) == (:unknown, :increasing)
  expect labels(left.power(-1.0)) == (:concave, :decreasing)
  expect labels(left.power(-2.0)) == (:convex, :increasing)
  expect labels(right.power(-0.5)) == (:convex, :decreasing)
  expect labels(right.sqrt()) == (:concave, :increasing)
  expect labels(both.power(1.0)) == (:affine, :increasing)
  expect labels(both.power(0.0)) == (:constant, :constant)
  expect both.power(F64.nan()) fails NotFinite { .. }
}

test "a function that may be outside its domain has no label" {
  x = x_in(-1.0, 1.0)
  f = each(
    x.log(),
    x.abs().log(),
    x.sqrt(),
    x.power(-2.0),
    geometric_mean(x, x),
    square_over(x, x.abs()),
  )
  expect not f.is_defined() and labels(f) == (:unknown, :unknown)
}

test "a range decides whether a composition is convex" {
  one = constant(1.0)
  expect x_in(-2.0, 2.0).square().plus(one).square().is_convex()
  expect not x_in(-2.0, 2.0).square().minus(one).square().is_convex()
  expect x_in(1.0, 2.0).square().minus(one).square().is_convex()
  expect x_in(0.5, 1.0).log().square().is_convex()
  expect one.over(x_in(1.0, 4.0).sqrt()).is_convex()
  expect constant(9.0).minus(x_in(-3.0, 3.0).square()).sqrt().is_concave()
}

test "an exponential is positive even where floats can't tell" {
  expect variable("x", anything).exp().log().is_defined()
}

test "a kink that's out of reach doesn't bend" {
  zero = constant(0.0)
  expect labels(maximum([x_in(-1.0, 1.0), zero])) == (:convex, :increasing)
  expect labels(maximum([zero, x_in(0.0, 1.0)])) == (:affine, :increasing)
  expect labels(maximum([x_in(-1.0, 0.0), zero])) == (:constant, :constant)
  expect labels(maximum([zero, y_in(0.0, 0.0), x_in(-1.0, 1.0)])) == (:convex, :increasing)
  expect labels(minimum([x_in(-1.0, 1.0), zero])) == (:concave, :increasing)
  expect labels(minimum([x_in(1.0, 2.0).exp(), y_in(0.0, 1.0)])) == (:affine, :constant)
  expect labels(x_in(-1.0, 1.0).abs()) == (:convex, :unknown)
  expect labels(x_in(-1.0, 0.0).abs()) == (:affine, :decreasing)
}

test "functions of several operands have their textbook shapes" {
  x = x_in(-3.0, 0.0)
  y = y_in(1.0, 4.0)
  expect labels(norm([x, y])) == (:convex, :decreasing)
  expect norm([x, y]).range() == between(1.0, 5.0)
  expect labels(log_sum_exp([x, y])) == (:convex, :increasing)
  expect labels(geometric_mean(x.negated(), y)) == (:concave, :decreasing)
  expect labels(square_over(x, y.sqrt())) == (:convex, :decreasing)
}

test "x_log_x is convex, and turns at 1/e" {
  expect labels(x_in(0.0, 0.36).x_log_x()) == (:convex, :decreasing)
  expect labels(x_in(0.37, 9.0).x_log_x()) == (:convex, :increasing)
  expect labels(x_in(0.0, 1.0).x_log_x()) == (:convex, :unknown)
  expect x_in(0.0, 1.0).x_log_x().range() == between(-0.36787944117144233, 0.0)
}

test "log_sum_exp doesn't overflow" {
  f = log_sum_exp([x_in(1000.0, 2000.0), y_in(0.0, 2000.0)])
  expect f.range() is some(range) and range.low == 1000.0 and range.high < 2000.7
  expect f.value_at(at(1000.0, 1000.0)) == 1000.0 + 2.0.ln()
}

test "only a sum may be empty" {
  expect sum([]).range() == between(0.0, 0.0)
  expect maximum([]) fails NoOperands {}
  expect minimum([]) fails NoOperands {}
  expect norm([]) fails NoOperands {}
  expect log_sum_exp([]) fails NoOperands {}
}

test "functions print by name, and have values" {
  x = x_in(-9.0, 9.0)
  y = y_in(-9.0, 9.0)
  f = sum([x.negated().square(), x.square().negated(), norm([x, y]), y.sqrt(), minimum([x, y])])
  expect "{f}" == "(-x)^2 + -x^2 + norm(x, y) + sqrt(y) + minimum(x, y)"
  expect f.value_at(at(3.0, 4.0)) == 10.0
  expect square_over(x, y).value_at(at(3.0, -1.0)) fails NoValue.not_finite("square_over(x, y)")
}
