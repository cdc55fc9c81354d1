import convexity { Fact, Goal, anything, between, constant, declare, positive_up_to }
import ./helpers/basics { at, x_in }
import ./helpers/cases { on, over }

test "a formula that wasn't known to be defined is shown convex" {
  f = on("sqrt(x^2 - 2*x + 2)", -3.0, 3.0)
  shown = f.shown(:convex)
  expect not f.formula.is_defined() and shown.is_defined() and shown.sign() == :positive
  expect shown.narrowed("x", between(-2.0, 2.5)).is_convex() and shown.exp().is_convex()
  for x in [-3.0, 0.1, 1.0, 1.000000001, 3.0] {
    expect shown.value_at(at(x)) == f.formula.value_at(at(x))
  }

  expect on("log(x - x^2)", 0.1, 0.9).shows(:concave)
}

test "a value that floats get badly wrong is left as it was" {
  f = over("sqrt(x + (0.5 - x))", anything)
  expect f.shown(:defined).value_at(at(1e200)) == f.formula.value_at(at(1e200))
}

test "a divisor that floats put on the wrong side of zero gives no value, where it gave a false one" {
  f = over("1/(1 + x - x - 0.125)", anything)
  shown = f.shown(:defined)
  expect shown.sign() == :positive and f.formula.value_at(at(1e200)) == -8.0
  expect shown.value_at(at(1e200)) fails :not_finite(_)
}

test "each kind of domain is shown, and so is one inside another" {
  expect on(
    each(
      "1/(x^2 - 2*x + 2)",
      "(2*x - x*x - 2)^-3",
      "(exp(x) - x)^-0.5",
      "log(3 - 2/(x*x - 2*x + 2))",
      "x_log_x(x^4 - x^2 + 0.2500001)",
    ),
    -3.0,
    3.0,
  ).shows(:defined)
}

test "an operand may touch the edge of a domain that includes it" {
  expect on("sqrt(x - x^2)", 0.0, 1.0).shows(:concave)
  expect over("log(x - x^2)", positive_up_to(0.9)).shows(:concave)
  expect over(each("sqrt(x^2/9 - 2*x/3 + 1)", "sqrt(x*x - 2*x*y + y*y)"), anything).shows(:defined)
}

test "an operand in several variables is shown by its quadratic, or by each variable's terms" {
  expect over(each("log(1 + x*x - x*y + y*y - x)", "1/sqrt(1 + x*x - x*y + y*y)"), anything)
    .shows(:defined)
  expect on("log(x*exp(x) + y^3 - 3*y + 2.37)", -1.5, 1.5).shows(:defined)
  expect on("log(x*exp(x) + y^3 - 3*y + 2.36)", -1.5, 1.5).refutes(:defined)
}

test "a narrow gap in the domain is found" {
  expect on("sqrt(x^2 - 0.6*x + 0.089999999)", -100.0, 100.0).refutes(:defined)
  expect on("log((x - 0.3)*(x - 0.3))", -1.0, 1.0).refutes(:defined)
}

test "a pole is found if it's at floats" {
  expect on(
    each(
      "1/(x - 0.3)",
      "1/(2*x - x - 0.3)",
      "(x*x*x - 0.421875)^-1",
      "log(abs(x - 0.7))",
      "1/(x + y - 1.3)",
      "log((x - 0.3)^2 + abs(y - 0.7))",
    ),
    -1.0,
    1.0,
  ).refutes(:defined)
}

test "any other operand may be shown box by box" {
  expect on(
    each("log(abs(x) - x/2 + 0.1)", "1/(exp(x*y) - x*y)", "log(3.1 - x*x - y*y + x*y)"),
    -1.0,
    1.0,
  ).shows(:defined)
}

test "a pole that's between two floats is undecided, and parts that were shown aren't blamed" {
  expect on("sqrt(x*x - x + 1) + 1/(x^2 - 2)", 0.0, 2.0).examined(:defined).text()
    == "undecided: 1 / (x^2 - 2) needs x^2 - 2 to be nonzero, but its range is [-2, 2]"
  expect on("1/(x^2 - 2)", 0.0, 2.0).refutes(each(Goal.convex, :concave, :decreasing("x")))
}

fn arcsine(x: F64) -> F64 { x.asin() }

test "a declared function's domain may have two ends" {
  function =
    declare("arcsine", arcsine, [Fact { direction: :increasing }], domain: between(-1.0, 1.0))
  x = x_in(-1.0, 1.0)
  wave = x.power(3.0).minus(x)
  expect function.of([wave.times(constant(2.5))]).examine(:defined) is :shown(_)
  expect function.of([wave.times(constant(2.6))]).examine(:defined) is :refuted(:hole(_))
}
