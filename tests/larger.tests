// Formulas whose parts are examined where they stand.
import convexity { Formula, Goal, between, constant, maximum, sum, variable }
import random
import ./helpers/basics { at, x_in, y_in }
import ./helpers/cases { on }

const rising = Goal.increasing("x")

test "a quadratic's terms count together, wherever they are in a sum" {
  expect on("0.04*x^2 + abs(x - 0.5) + 0.012*x*y + 0.09*y^2", 0.0, 1.0).shows(:convex)
  expect on("3*(x*y + abs(x - y)) - (log(1 + x + y) - x^2/0.5) + 2*y*y", 0.0, 1.0).shows(:convex)
}

test "no order or grouping of the terms changes the answer" {
  (x, y) = (x_in(1.0, 3.0), y_in(1.0, 3.0))
  var rng = random.new(0)
  for _ in 0..100 {
    var terms: List<Formula> = [
      x.exp(),
      x.square().negated(),
      y.power(4.0),
      x.times(y),
      y.times(y).negated(),
      x.minus(y).abs().times(constant(2.0)),
      x.minus(y).abs().negated(),
      x.times(y).exp().power(0.0),
    ]

    while terms.size > 1 {
      rng.shuffle(edit terms)
      terms.push(sum(terms.split_off(terms.size - 2)))
    }

    expect terms[0].examine(:convex) is :shown(_)
  }
}

test "the rules build on parts that are shown" {
  expect on("exp(x*x - x*y + y*y) + exp(y + x^3 - 3*x^2)", 1.0, 2.0).shows(:convex)
  expect on("-log(9 - x*x - x*y - y*y + abs(x)*0)", 0.0, 1.0).shows(:convex)
  expect on("y*exp(x^3 - 6*x^2 + 15*x)", 0.0, 10.0).shows(rising)
  expect on("abs(x*(y + 1) - x*y - y)", -1.0, 1.0).shows(:convex)

  (x, y) = (x_in(1.0, 2.0), y_in(1.0, 2.0))
  expect maximum([x.times(x.exp()), y.times(y.plus(x)).plus(x.square())]).examine(:convex)
    is :shown(_)
}

test "the rules are given the signs that they need" {
  expect on("(x*x - x*y + y*y)^2", -1.0, 1.0).shows(:convex)
  expect on("abs(x^2 - 2*x + 2) - y", -3.0, 3.0).shows(:convex)
  expect on("x*(y^2 - 2*y - exp(y) + 30)^3", -3.0, 3.0).shows(rising)
}

test "a formula that was defined keeps every digit of its values" {
  f = on("(x*x - 2*x*y + y*y)^3", 0.0, 1.0)
  shown = f.shown(:convex)
  for step in 0..100 {
    point = at(0.7, 0.7 + F64(step) * 1e-11)
    expect shown.value_at(point) == f.formula.value_at(point)
  }
}

test "a function that overflows is shown by its operand" {
  expect on("exp(x^3 - 6*x^2 + 15*x)", 2.0, 100.0).shows(:convex)
}

test "a part that was shown before isn't examined again" {
  hard = on("log(1 + exp(x))", -10.0, 10.0)
  expect hard.examined(:convex, effort: 0.001) is :undecided(_)

  x = x_in(-10.0, 10.0)
  expect hard.shown(:convex).plus(x.times(x)).examine(:convex, effort: 0.001) is :shown(_)
}

test "a part's counterexample isn't taken for the whole formula's" {
  expect on("exp(x + y) + exp(2 + x - y) + x*y", 1.0, 2.0).examined(:convex).text()
    == "undecided: x * y multiplies two parts that both vary"
}

test "terms that were shown together aren't blamed" {
  expect on("x*x + sqrt(9 + x + y) + x*y + y*y", 0.0, 1.0).examined(:convex).text()
    == "undecided: sqrt(9 + x + y) is concave, but needs to be convex"
  expect on("exp(x) - x^2 + exp(x + y) + exp(y - x) - 0.1*(y - 1)^2", 1.0, 2.0)
      .examined(:convex)
      .text()
    == "undecided: (y - 1)^2 is convex, but needs to be concave"
  expect on("x^3 - 6*x^2 + 15*x - log(1 + x + y)", 0.0, 10.0).examined(rising).text()
    == "undecided: x^3 - 6 * x^2 + 15 * x - log(1 + x + y) is pushed up by its other terms and down by log(1 + x + y) as x rises"
}

test "a term whose weight may have either sign is blamed where it stands" {
  :undecided(obstacle) = on("x^2 + (log(exp(1)) - 1)*exp(x + y)", 0.0, 1.0).examined(:convex)
    else panic("its weight isn't known")
  expect obstacle.part.text() == "(log(exp(1)) - 1) * exp(x + y)"
}

test "an undecided formula's suggestions build on what was shown" {
  :undecided(obstacle) =
    on("x*exp(x) + x*x/y", 1.0, 2.0).examined(:convex) else panic("it has a quotient")
  expect obstacle.suggestions[0].text() == "write x * x / y as square_over(x, y)"
  expect obstacle.suggestions[0].formula.examine(:convex) is :shown(_)
}

test "one bad variable among many is found" {
  terms = List.filled_by(300, index => {
    x = variable("x{index}", between(if index == 170 { 1.9 } else { 2.0 }, 10.0))
    x.power(3.0).minus(constant(6.0).times(x.square()))
  })

  expect sum(terms).examine(:convex) is :refuted(_)
}
