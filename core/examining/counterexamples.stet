// Counterexamples, and the check that each must pass. A search only proposes points.
import ../goals { Target }
import ../graphs { Graph }
import ../values
import ../writing
import ./effort { Effort, OutOfEffort }
import ./evaluation { Evaluator, Point }
import ./reals { Real, real_of }

// A point, and the formula's value there, rounded to a float.
pub data Sample { point: Map<Text, F64>, value: F64 }

// `middle` is exactly halfway from `start` to `end`. `excess` is how far above their chord the
// formula is there, and is negative if it's below.
pub data Chord { start: Sample, end: Sample, middle: Sample, excess: F64 }

// Two points that differ only in `variable`, which is larger in `after`. `change` is how far the
// formula rises between them, and is negative if it falls.
pub data Step { variable: Text, before: Sample, after: Sample, change: F64 }

// `part` quotes a part that has no value at the point.
pub data Hole { point: Map<Text, F64>, part: Text }

pub type Counterexample = chord(Chord) | step(Step) | hole(Hole)

pub Counterexample is Shown {
  fn text(self) -> Text {
    match self {
      :chord(chord) => {
        (held, moving) = told_apart(chord.start.point, chord.end.point)
        side = if chord.excess > 0.0 { "above" } else { "below" }
        "{held}it's {chord.start.at(moving)} and {chord.end.at(moving)}, but "
          + "{chord.middle.at(moving)}, which is {chord.excess.abs()} {side} their chord"
      }
      :step(step) => {
        (held, moving) = told_apart(step.before.point, step.after.point)
        way = if step.change > 0.0 { "rises" } else { "falls" }
        "{held}it {way} by {step.change.abs()}, from {step.before.at(moving)} "
          + "to {step.after.at(moving)}"
      }
      :hole(hole) => {
        place = if hole.point.is_empty() {
          ""
        } else {
          " at {listed(hole.point, hole.point.keys())}"
        }

        "{hole.part} has no value{place}"
      }
    }
  }
}

// Returns words for the variables that two points agree on, and the names of the others.
fn told_apart(a: Point, b: Point) -> (Text, List<Text>) {
  held = a.keys().filter(name => a[name] == b[name])
  opening: Text = if held.is_empty() { "" } else { "with {listed(a, held)}, " }
  (opening, a.keys().filter(name => a[name] != b[name]))
}

fn Sample.at(self, names: [Text]) -> Text { "{@value} at {listed(@point, names)}" }

fn listed(point: Point, names: [Text]) -> Text {
  list = names.map(name => "{name} = {point[name]}").join(", ")
  if names.size > 1 { "({list})" } else { list }
}

pub fn is_in_ranges(point: Point, graph: Graph) -> Bool {
  graph.variables.all((name, range) => point.get(name) is some(value) and range.has(value))
}

// Returns a counterexample if the formula surely has no value at this point.
pub fn hole_at(graph: Graph, point: Point, edit effort: Effort) -> Counterexample?
    fails OutOfEffort {
  if not is_in_ranges(point, graph) { return none }
  :undefined(id) = Evaluator { graph }.outcome_at(point, edit effort) else return none
  :hole(Hole { point, part: writing.quoted(graph, id) })
}

// Returns a counterexample if the formula's exact values break the target between these points.
pub fn broken_between(
  evaluator: Evaluator,
  target: Target,
  start: Point,
  end: Point,
  edit effort: Effort,
) -> Counterexample? fails OutOfEffort {
  (first, at_start) = try sampled(evaluator, start, edit effort)
  (last, at_end) = try sampled(evaluator, end, edit effort)
  match target {
    :direction(variable, needed) => {
      is_step = start.all((name, value) => {
        if name == variable { value < end[name] } else { value == end[name] }
      })

      change = try breach(
        at_end.minus(at_start),
        rounded_change(first, last),
        needed.is_increasing,
        needed.is_decreasing,
      )
      if is_step { :step(Step { variable, before: first, after: last, change }) } else { none }
    }
    :curvature(needed) => {
      (middle, at_middle) = try sampled(evaluator, try midpoint(start, end), edit effort)
      exact = excess_of(at_start, at_end, at_middle)
      excess =
        try breach(exact, rounded_excess(first, last, middle), needed.is_concave, needed.is_convex)
      :chord(Chord { start: first, end: last, middle, excess })
    }
  }
}

// Returns none if a variable's midpoint isn't a float.
fn midpoint(start: Point, end: Point) -> Point? {
  var middle = start
  for name, value in start {
    if value == end[name] { continue }
    exact = halfway(real_of(value), real_of(end[name])).range()
    if not exact.is_point() { return none }
    middle[name] = exact.low
  }

  middle
}

// Returns none unless the formula surely has a value there, and a float can hold it.
fn sampled(evaluator: Evaluator, point: Point, edit effort: Effort) -> (Sample, Real)?
    fails OutOfEffort {
  graph = evaluator.graph
  if not is_in_ranges(point, graph) { return none }
  :value(real) = evaluator.outcome_at(point, edit effort) else return none
  value = match real {
    :exact(ratio) => try ratio.nearest()
    :within(range) =>
      (values.value_at(graph, point) catch _ { return none }).clamp(range.low, range.high)
  }

  (Sample { point, value: value + 0.0 }, real)
}

// Returns a difference as a float, if it surely has a sign that it mustn't. Where it isn't known
// exactly, it's taken from the rounded values.
fn breach(difference: Real, rounded: Real, is_floor: Bool, is_ceiling: Bool) -> F64? {
  :exact(ratio) = (if difference is :exact(_) { difference } else { rounded }) else return none
  amount = try ratio.nearest()
  is_too_low = is_floor and difference.is_negative() and amount < 0.0
  is_too_high = is_ceiling and difference.is_positive() and amount > 0.0
  if is_too_low or is_too_high { amount } else { none }
}

fn halfway(a: Real, b: Real) -> Real { a.plus(b).times(real_of(0.5)) }

fn excess_of(start: Real, end: Real, middle: Real) -> Real { middle.minus(halfway(start, end)) }

fn rounded_excess(start: Sample, end: Sample, middle: Sample) -> Real {
  excess_of(real_of(start.value), real_of(end.value), real_of(middle.value))
}

fn rounded_change(before: Sample, after: Sample) -> Real {
  real_of(after.value).minus(real_of(before.value))
}

// Says whether the values still break the goal once they've been rounded.
pub fn is_visible(counterexample: Counterexample) -> Bool {
  (rounded, amount) = match counterexample {
    :chord(chord) => (rounded_excess(chord.start, chord.end, chord.middle), chord.excess)
    :step(step) => (rounded_change(step.before, step.after), step.change)
    :hole(_) => return true
  }

  if amount > 0.0 { rounded.is_positive() } else { rounded.is_negative() }
}
