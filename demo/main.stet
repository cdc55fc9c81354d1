// Chooses where a lifeguard should leave the beach to reach a swimmer soonest. The search that it
// uses is only right for a convex formula, so it makes sure of that first.
import convexity { Formula, between, constant, variable }

data NotShownConvex {}

// She runs x meters along the shore at 5 m/s, and then swims at 2 m/s. The swimmer is 50 m along
// and 20 m out.
fn rescue_time() -> Formula {
  x = variable("x", between(0.0, 50.0))
  along = constant(50.0).minus(x)
  swim = along.times(along).plus(constant(400.0)).sqrt()
  x.over(constant(5.0)).plus(swim.over(constant(2.0)))
}

// Follows the package's suggestions until the formula is known to be convex.
fn in_convex_form(take formula: Formula) -> Formula {
  var current = formula
  while current.why_not(:convex) is some(obstacle) {
    Console.print("{current} isn't known to be convex:\n  {obstacle}")
    suggestion = obstacle.suggestions.first() else fail NotShownConvex {}
    Console.print("  so {suggestion}")
    current = suggestion.formula
  }

  current
}

// A ternary search, which drops a third of the range on each pass.
fn lowest_point(formula: Formula) -> F64 {
  range = formula.variables()["x"]
  var low = range.low, high = range.high
  while high - low > 1e-6 {
    third = (high - low) / 3.0
    if value(formula, low + third) < value(formula, high - third) {
      high -= third
    } else {
      low += third
    }
  }

  low
}

fn value(formula: Formula, x: F64) -> F64 { formula.value_at(Map.of_pairs([("x", x)])) }

fn main() {
  time = in_convex_form(rescue_time())
  Console.print("{time} is {time.curvature()} and {time.sign()}")

  best = lowest_point(time)
  Console.print("Run {best.to_fixed(1)} m, and arrive in {value(time, best).to_fixed(1)} s")
}
