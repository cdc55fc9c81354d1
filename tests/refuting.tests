import convexity { Fact, Goal, UnknownVariable, anything, between, constant, declare }
import ./helpers/basics { x_in }
import ./helpers/cases { on, over }

test "a goal that's already met is shown at once" {
  expect on("x^2 + exp(y)", 0.0, 1.0).examined(:convex, effort: 0.0).text()
    == "shown for x^2 + exp(y)"
}

test "an unknown variable fails" {
  expect x_in(0.0, 1.0).examine(:increasing("y")) fails UnknownVariable { name: "y" }
}

test "a product of powers is refuted as convex, and never as concave" {
  product = on("x^0.3*y^0.7", 1.0, 2.0)
  expect product.refutes(:convex) and product.refutes(:affine) and product.refutes(:decreasing("y"))
  expect product.examined(:concave).text()
    == "undecided: x^0.3 * y^0.7 multiplies two parts that both vary"
}

test "any formula can be refuted, on any range" {
  expect over("abs(abs(x) - abs(y))", anything)
    .refutes(each(Goal.convex, :concave, :increasing("y")))
  expect on("x^0.5*y^0.52", 1.0, 2.0).refutes(:concave)
  expect on("x*y*exp(x)", 1e-200, 1e200).refutes(:convex)
}

test "a point with no value refutes every goal" {
  goal = each(Goal.defined, :convex, :concave, :affine, :increasing("x"), :decreasing("x"))
  expect on("log(x - x^2)", 0.0, 0.9).examined(goal).text()
    == "refuted: log(x - x^2) has no value at x = 0"
  expect constant(0.0).log().examine(:defined).text() == "refuted: log(0) has no value"
}

test "an overflow refutes nothing" {
  expect not on("log(exp(x*y) - x*y)", 700.0, 800.0).refutes(each(Goal.defined, :increasing("x")))
}

test "a failure that's too slight for floats is undecided" {
  expect on("x + 1e-30*x^3", 1.0, 2.0).examined(:concave) is :undecided(_)
}

test "running out of effort gives undecided, with any suggestions" {
  :undecided(obstacle) =
    on("x*x", -1.0, 1.0).examined(:concave, effort: 0.0) else panic("it has no effort")
  expect obstacle.cause == :no_curvature and obstacle.suggestions[0].text() == "write x * x as x^2"
}

test "the same question gets the same answer" {
  f = on("abs(x*y - 1)", -3.0, 3.0)
  expect f.examined(:convex).text() == f.examined(:convex).text()
}

fn rippled(x: F64) -> F64 { x + 0.001 * x.sin() }

test "a declared function's values only count beyond their tolerance" {
  x = x_in(-10.0, 10.0)
  expect declare("rippled", rippled, []).of([x]).examine(:convex) is :refuted(:chord(_))
  expect declare("rippled", rippled, [], tolerance: 0.01).of([x]).examine(:convex) is :undecided(_)

  // Nothing is known of it between two floats, unless it has a direction.
  inexact = x.plus(constant(1e-30))
  rising = declare("rippled", rippled, [Fact { direction: :increasing }])
  expect rising.of([inexact]).examine(:convex) is :refuted(:chord(_))
  expect declare("rippled", rippled, []).of([inexact]).examine(:convex) is :undecided(_)

  limited = declare("rippled", rippled, [], domain: between(-10.0, 9.0))
  expect limited.of([x]).examine(:defined) is :refuted(:hole(_))
}
