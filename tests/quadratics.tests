import convexity {
  Formula, Goal, anything, between, constant, nonnegative, positive, positive_up_to, sum, variable,
}
import random
import ./helpers/basics { x_in, y_in }
import ./helpers/cases { on, over }

const variance = "0.04*x^2 + 0.012*x*y + 0.09*y^2"

fn blamed(f: Formula, goal: Goal) -> Text? { f.why_not(goal)?.part.text() }

test "a variance is shown convex, and the label is like any other" {
  v = on(variance, 0.0, 1.0)
  s = v.shown(:convex)
  expect v.formula.curvature() == :unknown and s.curvature() == :convex
  expect s.negated().curvature() == :concave and s.exp().curvature() == :convex
  expect s.narrowed("x", between(0.2, 0.5)).curvature() == :convex

  root = sum([constant(1.0), x_in(0.0, 1.0), y_in(0.0, 1.0)]).sqrt()
  expect blamed(s.plus(root), :convex) == "sqrt(1 + x + y)"
  expect blamed(v.formula, :convex) == "0.012 * x * y"
}

test "a square that's multiplied out is convex, and isn't with the next float in the middle" {
  expect over("x^2 - 2*x*y + y^2", anything).shows(:convex)
  expect over("x^2 - 2.0000000000000004*x*y + y^2", anything).examined(:convex).text()
    == "refuted: it's -4.440892098500626e-16 at (x = -1, y = -1) and -4.440892098500626e-16 at (x = 1, y = 1), but 0 at (x = 0, y = 0), which is 4.440892098500626e-16 above their chord"
}

test "a revenue rises up to a price of 20, and no further" {
  expect over("x*(100 - 2*x - y)", between(0.0, 20.0), between(0.0, 20.0)).shows(:increasing("x"))
  high = each(21.0, 20.001, 20.000000000001)
  expect over("x*(100 - 2*x - y)", between(0.0, high), between(0.0, 20.0)).refutes(:increasing("x"))
}

test "it doesn't matter how a quadratic is written" {
  square = over(
    each(
      "(x - y)*(x - y)",
      "x*(x - y) - y*(x - y)",
      "(x + y)^2 - 4*x*y",
      "x^2/3 - 2*(x*y/3) + y*y*3^-1",
      "-(y^1*(2*x - y) - x^2)*y^0",
    ),
    anything,
  )
  expect square.shows(:convex) and square.refutes(:concave) and square.refutes(:affine)
  expect over("(x + y)*(x - y) - x^2 + y*y + x", anything).shown(:affine).curvature() == :affine
}

test "a variable whose range is one point is a constant" {
  expect over("x*x*y - x^2*y^2", anything, between(0.5, 0.5)).shows(:convex)
  expect over("x*x - y^2 + x*y", anything, between(3.0, 3.0)).shows(:convex)
}

test "a coefficient needn't be a fraction, unless the case is borderline" {
  expect over("x^2 - sqrt(3.99)*x*y + y^2", anything).shows(:convex)
  expect over("x^2 - sqrt(4.01)*x*y + y^2", anything).refutes(:convex)
  expect over("x^2 - 2*sqrt(2)*x*y + 2*y^2", anything).examined(:convex) is :undecided(_)
}

test "directions are decided on infinite and open ranges" {
  expect over("x*x - x*y", between(1.0, F64.infinity()), between(-F64.infinity(), 2.0))
    .shows(:increasing("x"))
  expect over("x - 1e-200*x*x", nonnegative).refutes(:increasing("x"))
  expect over("x - 1e-200*x*y", between(0.0, 1.0), positive).refutes(:increasing("x"))
  expect over("x*y - 1e-200*x", between(0.0, 1.0), positive_up_to(1.0)).refutes(:increasing("x"))
  expect over("2*x*y - y*x", anything, positive).shows(:increasing("x"))
}

test "a quadratic is refuted even if rounding its values hides the failure" {
  expect on("1e20 - x^2", 0.0, 1.0).examined(:convex).text()
    == "refuted: it's 100000000000000000000 at x = 0 and 100000000000000000000 at x = 1, but 100000000000000000000 at x = 0.5, which is 0.25 above their chord"
  expect on("x^2 - 2.0000000000000004*x*y + y^2 + 100*x", 1.0, 2.0).refutes(:convex)
}

test "labels that are shown one after another add up" {
  first = on("x*(3 - x) + y*(x - y)", 0.0, 1.0).shown(:increasing("x"))
  :shown(both) = first.examine(:concave) else panic("it's concave")
  expect both.is_concave() and both.directions()["x"] == :increasing
  expect both.negated().directions()["x"] == :decreasing and both.direction("y") == :unknown
  expect both.narrowed("x", between(1.0, 1.0)).direction("x") == :constant
}

test "a quadratic in two variables gets the answer that its coefficients give" {
  var rng = random.new(each(0..2))
  ends = [-F64.infinity(), -2.0, 0.0, 1.0, 3.0, F64.infinity()]
  for _ in 0..300 {
    [a, b, c, d] = List.filled_by(4, _ => F64(rng.between(-2, 4))) else panic("there are four")
    [x, y] = List.filled_by(2, _ => {
      low = rng.below(5)
      between(ends[low], ends[rng.between(low + 1, 5)])
    }) else panic("there are two")

    f = over("x*({a}*x + {b}*y + {d}) + {c}*y^2", x, y)
    least_slope = d + [(2.0 * a, x), (b, y)].sum(((weight, range)) => {
      if weight == 0.0 { 0.0 } else { min(weight * range.low, weight * range.high) }
    })

    for (goal, holds) in [
      (Goal.convex, a >= 0.0 and c >= 0.0 and 4.0 * a * c >= b * b),
      (Goal.increasing("x"), least_slope >= 0.0),
    ] {
      expect if holds { f.shows(goal) } else { f.refutes(goal) }
    }
  }
}

test "a variance of many variables is borderline, and is decided" {
  xs = List.filled_by(30, at => variable("x{at}", anything))
  total = sum(xs)
  squares = sum(xs.map(x => x.square()))
  expect squares.minus(total.square().over(constant(30.0))).examine(:convex) is :shown(_)
  expect squares.minus(total.square().over(constant(29.999999999999996))).examine(:convex)
    is :refuted(_)
}

test "a covariance of fewer samples than variables is refuted, once its entries have been rounded" {
  var rng = random.new(0)
  samples = List.filled_by(10, _ => List.filled_by(30, _ => rng.normal()))
  xs = List.filled_by(30, at => variable("x{at}", between(-1.0, 1.0)))
  var terms = List<Formula>()
  for i, a in xs {
    for j, b in xs {
      terms.push(constant(samples.sum(row => row[i] * row[j])).times(a).times(b))
    }
  }

  expect sum(terms).examine(:convex) is :refuted(_)
}
