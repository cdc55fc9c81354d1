import convexity { Formula, Goal, between, constant, variable }

pub fn x_in(low: F64, high: F64) -> Formula { variable("x", between(low, high)) }
pub fn y_in(low: F64, high: F64) -> Formula { variable("y", between(low, high)) }
pub fn q_in(low: F64, high: F64) -> Formula { variable("q", between(low, high)) }

// It's convex and increasing, but the rules can't tell.
pub fn plain_cost() -> Formula {
  q = q_in(2.0, 10.0)
  q.power(3.0).minus(constant(6.0).times(q.square())).plus(constant(15.0).times(q))
}

pub fn at(x: F64, y: F64 = 0.0) -> Map<Text, F64> { Map.of_pairs([("x", x), ("y", y)]) }

pub fn meets(f: Formula, goal: Goal) -> Bool {
  match goal {
    :defined => f.is_defined()
    :convex => f.is_convex()
    :concave => f.is_concave()
    :affine => f.is_convex() and f.is_concave()
    :increasing(name) => f.direction(name)?.is_increasing == true
    :decreasing(name) => f.direction(name)?.is_decreasing == true
  }
}
