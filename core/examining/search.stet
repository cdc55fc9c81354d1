// Looks for a counterexample, first where examining a part found a fault, and then at random.
import random { Rng }
import ../blame { Target }
import ../graphs { Graph }
import ../values
import ./counterexamples { Counterexample, broken_between, hole_at, is_visible }
import ./effort { Effort, OutOfEffort }
import ./evaluation { Point }
import ./points

const random_trials = 3000

// `start` and `end` are in the order that a Step needs.
data Segment { start: Point, end: Point }

// Tries points at random. A question always gets the same ones.
pub fn at_random(graph: Graph, target: Target, edit effort: Effort) -> Counterexample?
    fails OutOfEffort {
  var rng = random.new(0)
  names = graph.variables.keys().sorted()
  is_defined = graph.parts[graph.root()].shape is not none
  for _ in 0..random_trials {
    effort.spend(10 * names.size)
    center = Map.of(names, name => (name, points.drawn(edit rng, graph.variables[name])))
    if not is_defined and hole_at(graph, center, edit effort) is some(hole) { return hole }
    if names.is_empty() { break }
    if target is :curvature(:unknown) { continue }

    step = random_step(edit rng, graph, target, center, names)
    segment =
      segment_around(graph, center, step, 0, if rng.chance(0.5) { 2 } else { 8 }) else continue
    if not looks_broken(graph, target, segment, edit effort) { continue }
    found = broken_between(graph, target, segment.start, segment.end, edit effort) else continue
    if is_visible(found) { return found }
  }

  none
}

// Moves one variable, two or all of them, by a share of its range or of its own size.
fn random_step(edit rng: Rng, graph: Graph, target: Target, center: Point, names: [Text]) -> Point {
  moved: List<Text> = match target {
    :direction(variable, _) => [variable]
    :curvature(_) => if rng.chance(0.3) {
      copy names
    } else {
      List.filled_by(rng.between(1, 2), _ => names[rng.below(names.size)])
    }
  }

  is_local = rng.chance(0.3)
  shrinking = rng.below(1 + rng.below(16))
  Map.of(moved, name => {
    range = graph.variables[name]
    room = range.high / 2.0 - range.low / 2.0
    size = if is_local or not room.is_finite() {
      min(room, max(1.0, center[name].abs()))
    } else {
      room
    }

    share = if target is :direction(_, _) { rng.float() } else { 2.0 * rng.float() - 1.0 }
    (name, (size * share).ldexp(-shrinking))
  })
}

// Returns the segment that reaches about `step * 2^scale` from the center on each side.
fn segment_around(graph: Graph, center: Point, step: Point, scale: Int, bits: Int) -> Segment? {
  var segment = Segment { start: center, end: center }
  for name, size in step {
    reach = size.ldexp(scale)
    if reach == 0.0 { continue }
    (start, end) = try points.straddling(graph.variables[name], center[name], reach, bits)
    segment.start[name] = start
    segment.end[name] = end
  }

  if segment.start == segment.end { none } else { segment }
}

// Says whether ordinary floats break the target by more than their last digit. That's much quicker
// to find than exact values.
fn looks_broken(graph: Graph, target: Target, segment: Segment, edit effort: Effort) -> Bool
    fails OutOfEffort {
  effort.spend(4 * (graph.parts.size + graph.variables.size))
  start = rounded_value(graph, segment.start)
  end = rounded_value(graph, segment.end)
  noise = F64.epsilon() * max(start.abs(), end.abs())
  match target {
    :direction(_, needed) => (needed.is_increasing and start - end > noise)
      or (needed.is_decreasing and end - start > noise)
    :curvature(needed) => {
      middle = Map.of(
        segment.start.keys(),
        name => (name, segment.start[name] / 2.0 + segment.end[name] / 2.0),
      )
      excess = rounded_value(graph, middle) - (start / 2.0 + end / 2.0)
      (needed.is_convex and excess > noise) or (needed.is_concave and -excess > noise)
    }
  }
}

// Returns NaN, which breaks nothing, where floats give no value.
fn rounded_value(graph: Graph, point: Point) -> F64 {
  values.value_at(graph, point) catch _ { F64.nan() }
}
