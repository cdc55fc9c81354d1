import convexity { Goal, anything, between, constant, norm, positive, positive_up_to }
import ./helpers/basics { x_in }
import ./helpers/cases { on, over }

const rising = Goal.increasing("x")
const falling = Goal.decreasing("x")

test "a cubic cost always rises, and is convex from 2 on" {
  cost = "x^3 - 6*x^2 + 15*x"
  expect on(cost, 2.0, 10.0).shows(:convex) and on(cost, 0.0, 10.0).shows(rising)
  expect on(cost, 0.0, 10.0).examined(:convex).text()
    == "refuted: it's 0 at x = 0 and 14 at x = 2, but 10 at x = 1, which is 3 above their chord"
  expect on(cost, 1.999, 10.0).refutes(:convex)
}

test "an ordering cost falls as far as 22, but not as far as 23" {
  expect on("1000/x + 2*x", 1.0, 22.0).shows(falling)
  expect on("1000/x + 2*x", 1.0, each(23.0, 22.3607)).refutes(falling)
}

test "products and functions that the rules can't label are shown convex" {
  expect on("x*exp(x)", -1.9, 3.0).shows(:convex) and on("x*exp(x)", -2.001, 3.0).refutes(:convex)
  expect on("x*(1 + 0.15*(x/100)^4)", 0.0, 200.0).shows(:convex)
  expect on("exp(-(x^2))", 1.0, 3.0).shows(:convex) and on("exp(-(x^2))", 0.7, 3.0).refutes(:convex)
}

test "the terms in each variable count together" {
  expect on("exp(x) + y^4 - x^2 - 2*y^2", 1.0, 3.0).shows(:convex)
  expect over("exp(x) + y^4 - x^2 - 2*y^2", between(1.0, 3.0), between(0.5, 3.0)).refutes(:convex)
  expect on("x^3 + abs(y - x) - 3*(2*x^2 - y^3/6) - 3*y*y", 2.0, 10.0).shows(:convex)
}

test "a curve's bend or slope can make up for a quadratic's" {
  expect on("exp(x) + x*y + y^2", -0.69, 3.0).shows(:convex)
  expect on("exp(x) + x*y + y^2", -0.7, 3.0).refutes(:convex)
  expect on("x^3 - 6*x^2 + (x - y)*(x - y)", 2.0, 10.0).shows(:convex)
  expect over("exp(x) - x*y", between(1.0, 2.0), between(0.0, 2.7)).shows(rising)
  expect over("exp(x) - x*y", between(1.0, 2.0), between(0.0, 2.72)).refutes(rising)
}

test "a term that has its label doesn't hold up the others, on any range" {
  expect over("x*x - x*y + y^2 + exp(x) + x_log_x(y)", anything, positive).shows(:convex)
  expect over("x*x - 2*x + x*y + sqrt(x)", between(1.0, 2.0), positive).shows(rising)
}

test "an end where a root or a logarithm is steep is no obstacle" {
  expect on(each("x*sqrt(x)", "x^0.3*x^1.1 - x", "x_log_x(x) - x^2/10"), 0.0, 4.0).shows(:convex)
  expect on("(x^1.5/(3 + x))^0.3", 0.0, 100.0).shows(:concave)
  expect on("(4 - x)*sqrt(4 - x)", 0.0, 4.0).shows(:convex)
  expect over(each("x*log(x)", "1/x + log(x)"), positive_up_to(1.9)).shows(:convex)
  expect on("sqrt(x)/(1 + x)", 0.0, 1.0).shows(:concave)
    and on("sqrt(x) - x^0.4", 0.0, 1.0).refutes(rising)
}

test "wide ranges and heavy cancellation are settled" {
  expect on("x/(1 + x)", 0.0, 1e6).shows(each(Goal.concave, rising))
  expect on("x^4 - 4000*x^3 + 6000000.01*x^2", 900.0, 1100.0).shows(:convex)
  expect on("x^4 - 4000*x^3 + 5999999*x^2", 900.0, 1100.0).refutes(:convex)
  expect on("log(1 + exp(x)) - x/2", -20.0, 20.0).shows(:convex)
}

test "values that overflow or underflow are still compared" {
  expect on(each("exp(x)/x", "exp(2*x) - exp(x)", "x*exp(-x)"), 700.0, 800.0).shows(:convex)
  expect on("x*exp(-x)", 1.1, 1000.0).shows(falling)
    and on("exp(-(x^2))", 25.0, 30.0).shows(:convex)
  expect on(each("x*x*x/(x*sqrt(x))", "x*log(x*x*x)"), 1e200, 1e201).shows(:convex)
  expect on("exp(x)/x", 800.0, 900.0).examined(:concave) is :undecided(_)
}

test "a narrow dent is found" {
  expect on("exp(-((x - 0.3)*1000)^2)", -3.0, 3.0).refutes(:convex)
  expect on("x^2 + 1e-7*exp(-((x - 0.3)*10000)^2)", -10.0, 10.0).refutes(:convex)
  expect on("x^2 + 1e-9*exp(-((x - 0.3)*10000)^2)", -10.0, 10.0).shows(:convex)
}

test "a corner isn't called convex" {
  expect on(each("x^2 - sqrt(x^2)", "x^2 - abs(x)", "x^2 - (x^2)^0.75"), -1.0, 1.0).refutes(:convex)
}

test "the named functions of several operands count as what they're made of" {
  x = x_in(-1.0, 1.0)
  expect norm([x, constant(1.0)]).minus(x.square().over(constant(6.0))).examine(:convex)
    is :shown(_)
  expect norm([x, constant(1.0)]).minus(x.square().over(constant(5.0))).examine(:convex)
    is :refuted(_)
}

test "a line is weighed against a curve at the curve's own scale" {
  expect on("x^3/3 - 4*x", 2.0, 10.0).shows(rising)
  expect on("x^3/3 - 4.5*x", 2.0, 10.0).refutes(rising)
}
