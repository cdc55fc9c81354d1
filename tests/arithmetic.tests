import convexity { ConflictingRanges, EmptyRange, NotFinite, between, constant, variable }
import ./helpers/basics { x_in, y_in }

test "a weighted sum is affine, and follows the signs of its weights" {
  f = constant(2.0).times(x_in(1.0, 3.0)).minus(y_in(0.0, 8.0).over(constant(4.0)))
  expect f.range() == between(0.0, 6.0)
  expect f.sign() == :nonnegative
  expect f.curvature() == :affine and f.is_convex() and f.is_concave()
  expect f.direction("x") == :increasing and f.direction("y") == :decreasing
  expect f.variables() == Map.of_pairs([("x", between(1.0, 3.0)), ("y", between(0.0, 8.0))])
}

test "a misspelled variable has no direction" { expect x_in(0.0, 1.0).direction("z") is none }

test "a product of variables has directions, but no curvature" {
  f = x_in(1.0, 2.0).times(y_in(-1.0, 1.0))
  expect f.curvature() == :unknown
  expect f.direction("x") == :unknown and f.direction("y") == :increasing
}

test "a reciprocal bends by the side of zero that it's on" {
  one = constant(1.0)
  expect one.over(x_in(1.0, 2.0)).curvature() == :convex
  expect one.over(x_in(-2.0, -1.0)).curvature() == :concave
  expect one.negated().over(x_in(-2.0, -1.0)).curvature() == :convex
  expect one.over(x_in(-2.0, -1.0)).direction("x") == :decreasing
  expect one.over(variable("x", convexity.positive_up_to(2.0))).range()
    == between(0.5, F64.infinity())
}

test "a formula that may divide by zero has no label, even when it's multiplied by zero" {
  f = constant(1.0).over(x_in(each(-1.0, 0.0), 1.0)).times(constant(each(0.0, 1.0)))
  expect not f.is_defined() and f.range() is none and f.sign() == :unknown
  expect f.curvature() == :unknown and f.direction("x") == :unknown
}

test "a variable that can't move is a constant" {
  f = x_in(-1.0, 1.0).times(y_in(-2.0, -2.0))
  expect f.curvature() == :affine
  expect f.direction("x") == :decreasing and f.direction("y") == :constant
}

test "a constant that no float equals is still a constant" {
  third = constant(1.0).over(constant(3.0))
  expect third.range()?.is_point() == false
  expect third.times(x_in(0.0, 1.0)).curvature() == :affine
}

test "bad numbers and conflicting ranges are refused" {
  expect constant(each(F64.nan(), F64.infinity())) fails NotFinite { .. }
  expect convexity.positive_up_to(each(0.0, -1.0, F64.nan())) fails EmptyRange { .. }
  expect x_in(0.0, 1.0).plus(x_in(0.0, 2.0)) fails ConflictingRanges { name: "x", .. }
}

test "a part that's used twice is only stored once" {
  var f = x_in(1.0, 1.5)
  for _ in 0..200 { f = f.plus(f) }
  expect f.range() == between(2.0.pow(200.0), 1.5 * 2.0.pow(200.0))
  expect f.direction("x") == :increasing
}
