// Runs formulas that are very long or very deep through each call. One that recursed would overflow
// the stack here, and one that took quadratic time would run for hours.
import convexity { Formula, between, constant, maximum, sum, variable }
import ./helpers/checks { confirm }

const size = 100_000

fn long_sum() {
  var terms = List<Formula>(), point = Map<Text, F64>()
  var backward = constant(0.0)
  for index in 0..size {
    term = variable("x{index}", between(1.0, 2.0)).minus(constant(0.5)).square()
    backward = term.plus(backward)
    terms.push(term)
    point["x{index}"] = 1.5
  }

  total = sum(terms)
  confirm("curvature", total.is_convex() and backward.is_convex() and maximum(terms).is_convex())
  confirm("directions", total.directions().count((_, found) => found is :increasing) == size)
  confirm("value", total.value_at(point) == F64(size))
  confirm("narrowing", total.narrowed("x7", between(1.0, 1.0)).direction("x7") == :constant)

  suggestion = total.sqrt().why_not(:convex)?.suggestions.first() else panic("it's a norm")
  confirm("suggestion", suggestion.formula.is_convex())
}

fn deep_nest() {
  x = variable("x", between(0.1, 0.9))
  var nest = x.times(x)
  for _ in 0..size { nest = nest.negated().exp() }

  confirm("text", nest.text().size == "(x * x)".size + size * "exp(-)".size)
  obstacle = nest.why_not(:convex) else panic("it has a product")
  confirm("obstacle", "{obstacle.part}" == "x * x" and obstacle.suggestions.size == 1)
}

fn main() {
  long_sum()
  deep_nest()
}
