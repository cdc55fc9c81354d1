// Each rule for combining labels is sound, taken by itself.
//
// No law in proved.stet rests on these. They're kept since they're about any labels, and not just
// those of a formula's parts, and no law says what they do of the labels that substituting carries.
import ../labels { Curvature, Direction, composed }
import ../substitution { carried_curvature, carried_direction }
import ./meaning { Heights, bends, moves, responds }

// A function's operands are changed one at a time. The earlier ones took its value from `start` to
// `before`, and now one more goes from `a` to `b`, which takes the value to `after`.
pub proof fn the_direction_rule_is_sound(
  so_far: Direction,
  operand: Direction,
  slope: Direction,
  a: Int,
  b: Int,
  start: Int,
  before: Int,
  after: Int,
) {
  require moves(so_far, start, before), moves(operand, a, b), responds(slope, a, b, before, after)

  claim moves(so_far.shared_with(operand.through(slope)), start, after)
}

// The same, where each operand is moved from its place on its graph to its start, its end and its
// chord. Each height of `before` and `after` is the function's value with its operands moved there.
pub proof fn the_operand_rule_is_sound(
  so_far: Curvature,
  operand: Curvature,
  slope: Direction,
  heights: Heights,
  before: Heights,
  after: Heights,
) {
  require bends(so_far, before), bends(operand, heights), after.graph == before.graph
  require responds(slope, heights.graph, heights.start, before.start, after.start)
  require responds(slope, heights.graph, heights.end, before.end, after.end)
  require responds(slope, heights.graph, heights.chord, before.chord, after.chord)

  claim bends(so_far.shared_with(operand.through(slope)), after)
}

// `on_chords` is the function's value once all of its operands are on their chords.
pub proof fn the_composition_rule_is_sound(
  outer: Curvature,
  inner: Curvature,
  whole: Heights,
  on_chords: Int,
) {
  require min(whole.start, whole.end) <= whole.chord <= max(whole.start, whole.end)
  require bends(inner, Heights { ..whole, chord: on_chords })
  require bends(outer, Heights { ..whole, graph: on_chords })

  // A constant function has one value, wherever its operands are.
  require if outer is :constant { whole.graph == on_chords }

  claim bends(composed(outer, inner), whole)
}

// A variable rises, which takes a part's value from `start` to `held` if the replacement is held.
// It also takes the replacement from `a` to `b`, which takes the part on to `end`.
pub proof fn a_carried_direction_is_true(
  direct: Direction,
  slope: Direction,
  inner: Direction,
  a: Int,
  b: Int,
  start: Int,
  held: Int,
  end: Int,
) {
  require moves(direct, start, held), moves(inner, a, b), responds(slope, a, b, held, end)

  claim moves(carried_direction(direct, slope, inner), start, end)
}

// Along a line segment, `whole` has the heights of a part with the replacement in it. `on_chord` is
// the part's value with the replacement moved from its graph to its chord, where the part's own
// variables are all on a line.
pub proof fn a_carried_curvature_is_true(
  outer: Curvature,
  slope: Direction,
  inner: Curvature,
  replacement: Heights,
  whole: Heights,
  on_chord: Int,
) {
  require bends(inner, replacement), bends(outer, Heights { ..whole, graph: on_chord })
  require responds(slope, replacement.graph, replacement.chord, whole.graph, on_chord)

  // A constant part has one value, wherever its variables are.
  require if outer is :constant { whole.graph == on_chord }

  claim bends(carried_curvature(outer, slope, inner), whole)
}

// Joining two facts about one function neither invents a promise nor drops one.
pub proof fn joined_directions_are_exact(a: Direction, b: Direction, before: Int, after: Int) {
  claim moves(a.and_also(b), before, after) == (moves(a, before, after) and moves(b, before, after))
}

pub proof fn joined_curvatures_are_exact(a: Curvature, b: Curvature, heights: Heights) {
  claim bends(a.and_also(b), heights) == (bends(a, heights) and bends(b, heights))
}

// The claims about narrowing rely on `implies`, so this ties it to values.
pub proof fn a_direction_keeps_what_it_implies(
  a: Direction,
  b: Direction,
  before: Int,
  after: Int,
) {
  claim if a.implies(b) and moves(a, before, after) { moves(b, before, after) }
}

pub proof fn a_curvature_keeps_what_it_implies(a: Curvature, b: Curvature, heights: Heights) {
  claim if a.implies(b) and bends(a, heights) { bends(b, heights) }
}

pub proof fn knowing_more_never_loses_a_direction(
  operand: Direction,
  slope: Direction,
  so_far: Direction,
  better_operand: Direction,
  better_slope: Direction,
  better_so_far: Direction,
) {
  require better_operand.implies(operand), better_slope.implies(slope)
  require better_so_far.implies(so_far)

  claim better_so_far.shared_with(better_operand.through(better_slope))
    .implies(so_far.shared_with(operand.through(slope)))
  claim better_so_far.and_also(better_slope).implies(so_far.and_also(slope))
}

pub proof fn knowing_more_never_loses_a_curvature(
  operand: Curvature,
  slope: Direction,
  other: Curvature,
  better_operand: Curvature,
  better_slope: Direction,
  better_other: Curvature,
) {
  require better_operand.implies(operand), better_slope.implies(slope), better_other.implies(other)

  claim better_operand.through(better_slope).implies(operand.through(slope))
  claim better_other.shared_with(better_operand).implies(other.shared_with(operand))
  claim better_other.and_also(better_operand).implies(other.and_also(operand))
  claim composed(better_other, better_operand).implies(composed(other, operand))
}
