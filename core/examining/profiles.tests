import ../graphs { combined, leaf }
import ../ranges { between, nonnegative, positive }
import ./reals { real_of }

fn x_in(low: F64, high: F64) -> Graph { leaf(:variable("x", between(low, high))) }

// Bounds a measure of `graph + square * x^2`.
fn floor_of(graph: Graph, square: F64, measure: Measure, aim: Aim) -> Floor {
  var survey = Survey(), effort = Effort { left: 100_000_000 }
  survey.catch_up(graph, edit effort)
  variable = survey.variable(graph.root()) else panic("it has one variable")
  term = Term { id: graph.root(), weight: real_of(1.0) }
  profile_of(graph, survey, variable, [term], number(square).range, edit effort)
    .floor(measure, aim, edit effort)
}

test "a tight bound is just under the least value" {
  x = x_in(-5.0, 3.0)
  floor = floor_of(combined(:multiply, [x, x.wrapped(:exp)]), 0.0, :value, :tight)
  expect floor.at == -1.0 and -0.36787944118 < floor.bound.low < -0.36787944117144233
}

test "a bend that's exactly zero at an end is accepted, and one that's just below isn't" {
  expect floor_of(x_in(2.0, 10.0).wrapped(:power(3.0)), -6.0, :bend, :within(nonnegative)).bound.low
    == 0.0

  dipping =
    floor_of(x_in(1.9999999999999998, 10.0).wrapped(:power(3.0)), -6.0, :bend, :within(nonnegative))
  expect dipping.bound.low < 0.0 and dipping.at < 2.0
}

test "a corner at a split isn't missed, although the pieces on each side are straight" {
  roof = x_in(-1.0, 1.0).wrapped(:power(2.0)).wrapped(:power(0.5)).wrapped(:negate)
  expect floor_of(roof, 1.0, :bend, :within(nonnegative)).bound == anything
}

test "a value that vanishes at an end is only positive if the domain leaves that end out" {
  open = leaf(:variable("x", spanning(0.0, 1.0, excludes_zero: true)))
  expect floor_of(open, -0.5, :value, :within(positive)).bound.sign() == :positive
  expect not floor_of(x_in(0.0, 1.0), -0.5, :value, :within(positive)).bound.excludes_zero
  expect floor_of(x_in(0.0, 1.0), -1.0, :value, :within(nonnegative)).bound.low == 0.0
}
