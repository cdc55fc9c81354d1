// Small formulas and questions that many tests share.
import convexity { Formula, Goal, between, constant, variable }

pub fn x_in(low: F64, high: F64) -> Formula { variable("x", between(low, high)) }
pub fn y_in(low: F64, high: F64) -> Formula { variable("y", between(low, high)) }
pub fn q_in(low: F64, high: F64) -> Formula { variable("q", between(low, high)) }

// It's convex and increasing, but the rules can't tell.
pub fn plain_cost() -> Formula {
  q = q_in(2.0, 10.0)
  q.power(3.0).minus(constant(6.0).times(q.square())).plus(constant(15.0).times(q))
}

pub fn cost() -> Formula { shown(shown(plain_cost(), :convex), :increasing("q")) }

pub fn at(x: F64, y: F64 = 0.0) -> Map<Text, F64> { Map.of_pairs([("x", x), ("y", y)]) }

// Every goal for a formula in x and y, but for `:affine`, which is two of these together.
pub const goals: List<Goal> = [
  :defined,
  :convex,
  :concave,
  :increasing("x"),
  :decreasing("x"),
  :increasing("y"),
  :decreasing("y"),
]

pub fn shown(f: Formula, goal: Goal) -> Formula {
  :shown(found) = f.examine(goal) else panic("{f} isn't shown to be {goal}")
  found
}

pub fn why_not(f: Formula, goal: Goal) -> Text {
  f.why_not(goal)?.text() else panic("{f} is {goal}")
}

pub fn meets(f: Formula, goal: Goal) -> Bool {
  match goal {
    :defined => f.is_defined()
    :convex => f.is_convex()
    :concave => f.is_concave()
    :affine => f.is_convex() and f.is_concave()
    :increasing(name) => f.direction(name)?.is_increasing == true
    :decreasing(name) => f.direction(name)?.is_decreasing == true
  }
}
