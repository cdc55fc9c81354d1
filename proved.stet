// This file is only here for its proofs, and the package's users can't import it.
import ./convexity { Formula, Goal, Range, Sign }
import ./core/directions { directions_of }
import ./core/labels { Curvature, Direction, composed }
import ./core/proofs/meaning { Heights, Place, Trace, bends, moves, responds }
import ./core/proofs/narrowing { curves_narrow, directions_are_kept, findings_fit, parts_are_kept }
import ./core/proofs/order { rounding_keeps_order }
import ./core/proofs/truth {
  are_traces, curvatures_are_true, directions_are_true, directions_follow, moves_as_shown,
  only_rises,
}
import ./core/substitution { carried_curvature, carried_direction }

// A formula's curvature is true along every line segment in its ranges. `traces` has the values of
// its parts there, and `are_traces` says what's taken for granted of each operation alone.
pub proof fn a_formula_bends_as_it_says(f: Formula, traces: [Trace], place: Place) {
  require are_traces(traces, f.inside(), place), traces.size > 0

  spec whole = traces[traces.size - 1].heights()
  claim bends(f.curvature(), whole)
  claim if f.is_convex() returns true { bends(:convex, whole) }
  claim if f.is_concave() returns true { bends(:concave, whole) }

  curvatures_are_true(f.inside(), traces, place, traces.size)
}

// So is its direction in a variable, along every segment on which just that variable rises.
pub proof fn a_formula_moves_as_it_says(f: Formula, name: Str, traces: [Trace], place: Place) {
  require are_traces(traces, f.inside(), place),
    traces.size > 0,
    only_rises(name, traces, f.inside()),
    moves_as_shown(name, traces, f.inside())

  spec whole = traces[traces.size - 1]
  claim if f.direction(name) returns some(direction) {
    moves(direction, whole.start.output, whole.end.output)
  }

  directions_follow(f.inside().parts, name)
  directions_are_true(
    f.inside(),
    traces,
    place,
    name,
    directions_of(f.inside().parts, name),
    traces.size,
  )
}

// Narrowing keeps a formula defined, and keeps its range, its sign, its curvature and its direction
// in each variable. The second `require` is what's taken for granted of floats, and the third of
// a range that examining has shown.
pub proof fn narrowing_loses_nothing(
  f: Formula,
  name: Str,
  range: Range,
  narrow: Formula,
  asked: Str,
) {
  require f.narrowed(name, range) returns found and identical(found, narrow)
  require rounding_keeps_order(), curves_narrow(narrow.inside(), f.inside())
  require findings_fit(narrow.inside())

  claim if f.range() returns some(before) {
    narrow.range() is some(after) and after.is_within(before)
  }

  claim if f.sign() returns before and narrow.sign() returns after { keeps_sign(after, before) }
  claim if f.curvature() returns before { narrow.curvature().implies(before) }
  claim if f.direction(asked) returns some(before) and narrow.direction(asked) returns found {
    found is some(after) and after.implies(before)
  }

  spec (parts, wide_parts) = (narrow.inside().parts, f.inside().parts)
  parts_are_kept(narrow.inside(), f.inside(), parts.size)
  directions_follow(parts, asked)
  directions_follow(wide_parts, asked)
  directions_are_kept(
    narrow.inside(),
    f.inside(),
    asked,
    directions_of(parts, asked),
    directions_of(wide_parts, asked),
    parts.size,
  )
}

// Examining a defined formula leaves its parts and its variables as they were, and keeps its range,
// its sign, its curvature and its direction in each variable.
pub proof fn examining_loses_nothing(
  f: Formula,
  goal: Goal,
  effort: F64,
  shown: Formula,
  asked: Text,
) {
  require f.inside().parts.last()?.shape is not none
  require f.examine(goal, effort) returns :shown(found) and identical(found, shown)

  spec (parts, old_parts) = (shown.inside().parts, f.inside().parts)
  claim identical(shown.inside().variables, f.inside().variables) and parts.size == old_parts.size
  claim every id, part in parts {
    identical(part.operation, old_parts[id].operation) and part.operands == old_parts[id].operands
  }

  claim if f.range() returns some(before) {
    shown.range() is some(after) and after.is_within(before)
  }

  claim if f.sign() returns before and shown.sign() returns after { keeps_sign(after, before) }
  claim if f.curvature() returns before { shown.curvature().implies(before) }
  claim if f.direction(asked) returns some(before) and shown.direction(asked) returns answer {
    answer is some(after) and after.implies(before)
  }
}

spec fn keeps_sign(after: Sign, before: Sign) -> Bool {
  match before {
    :positive | :zero | :negative => after == before
    :nonnegative => after.is_nonnegative
    :nonpositive => after.is_nonpositive
    :unknown => true
  }
}

// A function's operands are changed one at a time. The earlier ones took its value from `start` to
// `before`, and now one more goes from `a` to `b`, which takes the value to `after`.
pub proof fn the_direction_rule_is_sound(
  so_far: Direction,
  operand: Direction,
  slope: Direction,
  a: Int,
  b: Int,
  start: Int,
  before: Int,
  after: Int,
) {
  require moves(so_far, start, before), moves(operand, a, b), responds(slope, a, b, before, after)

  claim moves(so_far.shared_with(operand.through(slope)), start, after)
}

// The same, where each operand is moved from its place on its graph to its start, its end and its
// chord. Each height of `before` and `after` is the function's value with its operands moved there.
pub proof fn the_operand_rule_is_sound(
  so_far: Curvature,
  operand: Curvature,
  slope: Direction,
  heights: Heights,
  before: Heights,
  after: Heights,
) {
  require bends(so_far, before), bends(operand, heights), after.graph == before.graph
  require responds(slope, heights.graph, heights.start, before.start, after.start)
  require responds(slope, heights.graph, heights.end, before.end, after.end)
  require responds(slope, heights.graph, heights.chord, before.chord, after.chord)

  claim bends(so_far.shared_with(operand.through(slope)), after)
}

// `on_chords` is the function's value once all of its operands are on their chords.
pub proof fn the_composition_rule_is_sound(
  outer: Curvature,
  inner: Curvature,
  whole: Heights,
  on_chords: Int,
) {
  require min(whole.start, whole.end) <= whole.chord <= max(whole.start, whole.end)
  require bends(inner, Heights { ..whole, chord: on_chords })
  require bends(outer, Heights { ..whole, graph: on_chords })

  // A constant function has one value, wherever its operands are.
  require if outer is :constant { whole.graph == on_chords }

  claim bends(composed(outer, inner), whole)
}

// A variable rises, which takes a part's value from `start` to `held` if the replacement is held.
// It also takes the replacement from `a` to `b`, which takes the part on to `end`.
pub proof fn a_carried_direction_is_true(
  direct: Direction,
  slope: Direction,
  inner: Direction,
  a: Int,
  b: Int,
  start: Int,
  held: Int,
  end: Int,
) {
  require moves(direct, start, held), moves(inner, a, b), responds(slope, a, b, held, end)

  claim moves(carried_direction(direct, slope, inner), start, end)
}

// Along a line segment, `whole` has the heights of a part with the replacement in it. `on_chord` is
// the part's value with the replacement moved from its graph to its chord, where the part's own
// variables are all on a line.
pub proof fn a_carried_curvature_is_true(
  outer: Curvature,
  slope: Direction,
  inner: Curvature,
  replacement: Heights,
  whole: Heights,
  on_chord: Int,
) {
  require bends(inner, replacement), bends(outer, Heights { ..whole, graph: on_chord })
  require responds(slope, replacement.graph, replacement.chord, whole.graph, on_chord)

  // A constant part has one value, wherever its variables are.
  require if outer is :constant { whole.graph == on_chord }

  claim bends(carried_curvature(outer, slope, inner), whole)
}

// Joining two facts about one function neither invents a promise nor drops one.
pub proof fn joined_directions_are_exact(a: Direction, b: Direction, before: Int, after: Int) {
  claim moves(a.and_also(b), before, after) == (moves(a, before, after) and moves(b, before, after))
}

pub proof fn joined_curvatures_are_exact(a: Curvature, b: Curvature, heights: Heights) {
  claim bends(a.and_also(b), heights) == (bends(a, heights) and bends(b, heights))
}

// The claims about narrowing rely on `implies`, so this ties it to values.
pub proof fn a_direction_keeps_what_it_implies(
  a: Direction,
  b: Direction,
  before: Int,
  after: Int,
) {
  claim if a.implies(b) and moves(a, before, after) { moves(b, before, after) }
}

pub proof fn a_curvature_keeps_what_it_implies(a: Curvature, b: Curvature, heights: Heights) {
  claim if a.implies(b) and bends(a, heights) { bends(b, heights) }
}

pub proof fn knowing_more_never_loses_a_direction(
  operand: Direction,
  slope: Direction,
  so_far: Direction,
  better_operand: Direction,
  better_slope: Direction,
  better_so_far: Direction,
) {
  require better_operand.implies(operand), better_slope.implies(slope)
  require better_so_far.implies(so_far)

  claim better_so_far.shared_with(better_operand.through(better_slope))
    .implies(so_far.shared_with(operand.through(slope)))
  claim better_so_far.and_also(better_slope).implies(so_far.and_also(slope))
}

pub proof fn knowing_more_never_loses_a_curvature(
  operand: Curvature,
  slope: Direction,
  other: Curvature,
  better_operand: Curvature,
  better_slope: Direction,
  better_other: Curvature,
) {
  require better_operand.implies(operand), better_slope.implies(slope), better_other.implies(other)

  claim better_operand.through(better_slope).implies(operand.through(slope))
  claim better_other.shared_with(better_operand).implies(other.shared_with(operand))
  claim better_other.and_also(better_operand).implies(other.and_also(operand))
  claim composed(better_other, better_operand).implies(composed(other, operand))
}

table opposite_sign(sign: Sign) -> Sign {
  :positive    => :negative
  :nonnegative => :nonpositive
  :zero        => :zero
  :nonpositive => :nonnegative
  :negative    => :positive
  :unknown     => :unknown
}

// The laws of negation are about whole formulas, so each is a function that makes the real calls.
pub fn negating_swaps_curvature_and_sign(f: Formula) -> Bool {
  claim result

  negated = f.negated()
  negated.is_convex() == f.is_concave()
    and negated.is_concave() == f.is_convex()
    and negated.sign() == opposite_sign(f.sign())
}

pub fn negating_swaps_directions(f: Formula, name: Str) -> Bool {
  claim result

  before = f.direction(name)
  after = f.negated().direction(name)
  after?.is_increasing == before?.is_decreasing and after?.is_decreasing == before?.is_increasing
}

pub fn negating_twice_restores_every_label(f: Formula, name: Str) -> Bool {
  claim result

  negated = f.negated()
  restored = negated.negated()
  restored.range() == f.range()
    and restored.sign() == f.sign()
    and restored.curvature() == f.curvature()
    and restored.direction(name) == f.direction(name)
}
