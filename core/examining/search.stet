// Looks for a counterexample, first where examining a part found a fault, and then at random.
import random { Rng }
import ../goals { Goal, Target }
import ../graphs { Graph }
import ../ranges { Range }
import ../values
import ./counterexamples { Counterexample, broken_between, hole_at, is_visible }
import ./effort { Effort, OutOfEffort }
import ./evaluation { Evaluator, Point }
import ./points { magnitude }

// A place where a part may break the goal, and the way to move from there. A variable that's left
// out of `center` may be anywhere.
pub data Lead { center: Point = Map(), step: Point = Map() }

const random_trials = 3000

// A lead's segment is first put on a coarse grid, where it's easier to check by hand.
const grid_bits = [2, 52]

// `start` and `end` are in the order that a Step needs.
data Segment { start: Point, end: Point }

// How a segment is judged. `rounded` only looks closer at one that floats say is broken. `exact`
// looks at every one, and `faint` even accepts a failure that's lost when the values are rounded.
pub type Scrutiny = rounded | exact | faint

// Fills in the variables that a point leaves out.
pub fn completed(point: Point, graph: Graph) -> Point {
  Map.of(
    graph.variables.keys().sorted(),
    name => (name, point.get(name) else points.near_zero(graph.variables[name])),
  )
}

// Tries segments of many lengths along each lead.
pub fn along(
  leads: [Lead],
  graph: Graph,
  target: Target,
  scrutiny: Scrutiny,
  edit effort: Effort,
) -> Counterexample? fails OutOfEffort {
  for lead in leads {
    effort.spend(10 * graph.variables.size)
    center = completed(lead.center, graph)
    for scale in scales_for(graph, center, lead.step) {
      for bits in grid_bits {
        effort.spend(center.size + 5 * lead.step.size)
        segment = segment_around(graph, center, lead.step, scale, bits) else continue
        if tried(graph, target, segment, scrutiny, edit effort) is some(found) { return found }
      }
    }
  }

  none
}

// Returns the powers of two to stretch a step by, from an everyday length out to both extremes.
fn scales_for(graph: Graph, center: Point, step: Point) -> List<Int> {
  var longest = 1023, usual = 0, largest = 0.0
  for name, size in step {
    room = room_in(graph.variables[name]) / size.abs()
    if room.is_finite() { longest = min(longest, magnitude(room)) }
    usual = max(usual, magnitude(center[name]))
    largest = max(largest, size.abs())
  }

  first = min(usual - magnitude(largest), longest)
  var scales: List<Int> = [first], offset = 1
  while not step.is_empty() and offset <= points.furthest_reach {
    if first + offset <= longest { scales.push(first + offset) }
    scales.push(first - offset)
    offset += 1 + offset / 32
  }

  scales
}

// Half of a range's width.
fn room_in(range: Range) -> F64 { range.high / 2.0 - range.low / 2.0 }

fn tried(
  graph: Graph,
  target: Target,
  segment: Segment,
  scrutiny: Scrutiny,
  edit effort: Effort,
) -> Counterexample? fails OutOfEffort {
  if scrutiny is :rounded and not looks_broken(graph, target, segment, edit effort) { return none }
  is_faint = scrutiny is :faint
  evaluator = Evaluator { graph, constant_powers: if is_faint { :any_length } else { :short } }
  found = try broken_between(evaluator, target, segment.start, segment.end, edit effort)
  if is_faint or is_visible(found) { found } else { none }
}

// Tries points at random, and some along the leads. A question always gets the same ones. Only a
// hole can refute a goal that has no target.
pub fn at_random(leads: [Lead], graph: Graph, goal: Goal, edit effort: Effort) -> Counterexample?
    fails OutOfEffort {
  var rng = random.new(0)
  names = graph.variables.keys().sorted()
  wanted = goal.target()
  for _ in 0..random_trials {
    effort.spend(10 * names.size)
    var center = Map.of(names, name => (name, points.drawn(edit rng, graph.variables[name])))
    if not graph.is_defined() and hole_at(graph, center, edit effort) is some(hole) { return hole }
    if names.is_empty() { break }
    target = wanted else continue

    var step = random_step(edit rng, graph, target, center, names)
    if not leads.is_empty() and rng.chance(0.2) {
      lead = leads[rng.below(leads.size)]
      for name, number in lead.center { center[name] = number }
      scales = scales_for(graph, center, lead.step)
      scale = scales[rng.below(min(scales.size, 16))]
      step = Map.of(lead.step.keys(), name => (name, lead.step[name].ldexp(scale)))
    }

    segment =
      segment_around(graph, center, step, 0, if rng.chance(0.5) { 2 } else { 8 }) else continue
    if tried(graph, target, segment, :rounded, edit effort) is some(found) { return found }
  }

  none
}

// Moves one variable, two or all of them, by a share of its range or of its own size.
fn random_step(edit rng: Rng, graph: Graph, target: Target, center: Point, names: [Text]) -> Point {
  moved: List<Text> = match target {
    :direction(variable, _) => [variable]
    :curvature(_) => if rng.chance(0.3) {
      copy names
    } else {
      List.filled_by(rng.between(1, 2), _ => names[rng.below(names.size)])
    }
  }

  is_local = rng.chance(0.3)
  shrinking = rng.below(1 + rng.below(16))
  Map.of(moved, name => {
    room = room_in(graph.variables[name])
    size = if is_local or not room.is_finite() {
      min(room, max(1.0, center[name].abs()))
    } else {
      room
    }

    share = if target is :direction(_, _) { rng.float() } else { 2.0 * rng.float() - 1.0 }
    (name, (size * share).ldexp(-shrinking))
  })
}

// Returns the segment that reaches about `step * 2^scale` from the center on each side.
fn segment_around(graph: Graph, center: Point, step: Point, scale: Int, bits: Int) -> Segment? {
  var segment = Segment { start: center, end: center }
  for name, size in step {
    reach = size.ldexp(scale)
    if reach == 0.0 { continue }
    (start, end) = try points.straddling(graph.variables[name], center[name], reach, bits)
    segment.start[name] = start
    segment.end[name] = end
  }

  if segment.start == segment.end { none } else { segment }
}

// Says whether ordinary floats break the target by more than their last digit. That's much quicker
// to find than exact values.
fn looks_broken(graph: Graph, target: Target, segment: Segment, edit effort: Effort) -> Bool
    fails OutOfEffort {
  effort.spend(4 * (graph.parts.size + graph.variables.size))
  start = rounded_value(graph, segment.start)
  end = rounded_value(graph, segment.end)
  noise = F64.epsilon() * max(start.abs(), end.abs())
  match target {
    :direction(_, needed) => (needed.is_increasing and start - end > noise)
      or (needed.is_decreasing and end - start > noise)
    :curvature(needed) => {
      middle = Map.of(
        segment.start.keys(),
        name => (name, segment.start[name] / 2.0 + segment.end[name] / 2.0),
      )
      excess = rounded_value(graph, middle) - (start / 2.0 + end / 2.0)
      (needed.is_convex and excess > noise) or (needed.is_concave and -excess > noise)
    }
  }
}

// Returns NaN, which breaks nothing, where floats give no value.
fn rounded_value(graph: Graph, point: Point) -> F64 {
  values.value_at(graph, point) catch _ { F64.nan() }
}
