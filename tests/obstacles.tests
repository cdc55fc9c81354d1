import convexity { Fact, Goal, UnknownVariable, between, constant, declare, maximum, sum }
import random
import ./helpers/basics { meets, why_not, x_in, y_in }
import ./helpers/model { built, extreme_ends, modest_ends, random_domain, random_tree }
import ./helpers/sample_functions { declare_all }

test "the blame goes past the parts that only inherit a fault" {
  x = x_in(1.0, 2.0)
  y = y_in(1.0, 2.0)
  expect why_not(x.times(y).exp().plus(x.square()), :convex)
    == "x * y multiplies two parts that both vary"
  expect why_not(sum([x.square(), y.log(), x.exp()]), :convex)
    == "log(y) is concave, but needs to be convex"
  expect why_not(x.minus(y.square().exp()), :convex)
    == "exp(y^2) is convex, but needs to be concave"
  expect why_not(x.square().plus(y).log(), :convex)
    == "log(x^2 + y) applies a concave function, but needs to be convex"
  expect why_not(x.square(), :affine) == "x^2 is convex, but needs to be affine"
  expect x.square().why_not(:convex) is none
}

test "of several faults, the smallest is named" {
  x = x_in(-1.0, 1.0)
  f = x.plus(constant(1.0)).times(x).plus(x.power(3.0))
  expect why_not(f, :convex) == "x^3 applies a function with no known curvature on [-1, 1]"
}

test "a part that has no effect isn't blamed" {
  x = x_in(0.0, 1.0)
  f = maximum([x.times(x), x.plus(constant(1.0)).sqrt()])
  expect why_not(f, :convex) == "sqrt(x + 1) is concave, but needs to be convex"
}

test "a function that turns is blamed for a bent operand" {
  f = x_in(-2.0, 2.0).square().minus(constant(1.0)).abs()
  expect why_not(f, :convex)
    == "abs(x^2 - 1) may both rise and fall as x^2 - 1 crosses [-1, 3], and that operand is convex, not affine"
}

test "a domain's fault comes first, whatever the goal" {
  x = x_in(0.0, 1.0)
  goal = each(Goal.defined, Goal.convex, Goal.increasing("x"))
  expect why_not(x.times(x).plus(x.log().exp()), goal)
    == "log(x) needs x to be positive, but its range is [0, 1]"
  expect why_not(x.exp().over(x), goal)
    == "exp(x) / x needs x to be nonzero, but its range is [0, 1]"
  expect why_not(x.negated().x_log_x(), goal)
    == "x_log_x(-x) needs -x to be in [0, Infinity), but its range is [-1, 0]"
}

fn same(x: F64) -> F64 { x }

test "facts that a function's values refute give no label" {
  // The fact only fails beyond the sample points.
  capped = declare("capped", same, [Fact { direction: :increasing, values: between(-1e3, 1e3) }])
  expect why_not(capped.of([x_in(2000.0, 3000.0)]), :defined)
    == "capped(x) has values that refute its declared facts on [2000, 3000]"
}

test "a missing direction is explained too" {
  x = x_in(-1.0, 1.0)
  rising = Goal.increasing("x")
  expect why_not(x.square().exp().plus(x), rising)
    == "x^2 may both rise and fall as x crosses [-1, 1]"
  expect why_not(x.exp().minus(x).exp(), rising)
    == "exp(x) - x is pushed up by exp(x) and down by x as x rises"
  expect why_not(x.exp().negated(), rising) == "-exp(x) is decreasing in x"
  expect x.why_not(:decreasing("y")) fails UnknownVariable { name: "y" }
}

test "there's an obstacle exactly when a goal isn't met, and its part has the fault that it names" {
  goal = each(Goal.defined, :convex, :concave, :affine, :increasing("x"), :decreasing("x"))
  ends = if each(false, true) { extreme_ends[..] } else { modest_ends[..] }
  functions = declare_all()
  var rng = random.new(1)
  for _ in 0..4000 {
    f = built(random_tree(edit rng, 4), random_domain(edit rng, ends), functions)
    if not f.variables().has("x") { continue }
    expect (f.why_not(goal) is none) == meets(f, goal)

    obstacle = f.why_not(goal) else continue
    part = obstacle.part
    expect "{f}".contains("{part}")
    expect (obstacle.cause is :outside_domain) == not part.is_defined()
    expect part.is_defined() == f.is_defined()
    if obstacle.cause is :no_curvature { expect part.curvature() == :unknown }
    if obstacle.cause is :opposing_operands { expect part.direction("x") == :unknown }

    // If a smaller piece had lost its label, asking about the part alone would lead on to it.
    has_lost_label = if goal is :increasing(_) | :decreasing(_) {
      part.direction("x") == :unknown
    } else {
      part.curvature() == :unknown
    }

    if has_lost_label and obstacle.cause is not :wrong_curvature {
      expect part.why_not(goal)?.part.text() == part.text()
    }
  }
}
