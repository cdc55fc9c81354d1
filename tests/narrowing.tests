import convexity { NotNarrower, UnknownVariable, between, constant, maximum, nonnegative }
import ./helpers/basics { x_in, y_in }

test "narrowing can establish a label, and leaves the original alone" {
  f = x_in(-2.0, 2.0).power(3.0)
  expect f.narrowed("x", between(0.0, 2.0)).curvature() == :convex
  expect f.narrowed("x", between(-2.0, 0.0)).curvature() == :concave
  expect f.narrowed("x", between(1.0, 2.0)).range() == between(1.0, 8.0)
  expect f.curvature() == :unknown
}

test "narrowing can bring a formula into its domain" {
  f = x_in(-1.0, 1.0).log().narrowed("x", convexity.positive_up_to(1.0))
  expect f.is_concave() and f.direction("x") == :increasing and f.sign() == :nonpositive
}

test "a maximum stays affine when an operand that it ignores is narrowed to a tie" {
  f = maximum([y_in(-1.0, 0.0), x_in(0.0, 1.0)])
  expect f.curvature() == :affine
  expect f.narrowed("y", between(0.0, 0.0)).curvature() == :affine
}

test "only a part of a variable's range is accepted" {
  f = x_in(0.0, 1.0).plus(constant(1.0))
  expect f.narrowed("x", each(between(-1.0, 1.0), between(2.0, 3.0))) fails NotNarrower { .. }
  expect f.narrowed("y", between(0.0, 1.0)) fails UnknownVariable { name: "y" }
  expect convexity.variable("x", convexity.positive).narrowed("x", nonnegative) fails NotNarrower {
    ..,
  }
}
