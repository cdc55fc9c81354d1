// This file is only here for its proofs, and the package's users can't import it.
//
// A proof has no real numbers, so the laws about values speak of integers of any size. Fractions
// reduce to those, since multiplying by a common denominator changes no comparison.
import ./convexity { Formula, Sign }
import ./core/labels { Curvature, Direction, composed }

// What a direction promises about a value, before and after its input rises.
spec fn moves(direction: Direction, before: Int, after: Int) -> Bool {
  match direction {
    :constant => before == after
    :increasing => before <= after
    :decreasing => before >= after
    :unknown => true
  }
}

// What a curvature promises about the height of a graph, against that of a chord at the same place.
spec fn bends(curvature: Curvature, graph: Int, chord: Int) -> Bool {
  match curvature {
    :constant | :affine => graph == chord
    :convex => graph <= chord
    :concave => graph >= chord
    :unknown => true
  }
}

// What a slope promises about a function's values at any two inputs.
spec fn responds(slope: Direction, a: Int, b: Int, at_a: Int, at_b: Int) -> Bool {
  (a > b or moves(slope, at_a, at_b))
    and (b > a or moves(slope, at_b, at_a))
    and (a != b or at_a == at_b)
}

// A function's operands are changed one at a time. The earlier ones took its value from `start` to
// `before`, and now one more goes from `a` to `b`, which takes the value to `after`.
pub proof fn the_direction_rule_is_sound(
  so_far: Direction,
  operand: Direction,
  slope: Direction,
  a: Int,
  b: Int,
  start: Int,
  before: Int,
  after: Int,
) {
  require moves(so_far, start, before), moves(operand, a, b), responds(slope, a, b, before, after)

  claim moves(so_far.shared_with(operand.through(slope)), start, after)
}

// The same, where each operand is moved from its graph to its chord.
pub proof fn the_operand_rule_is_sound(
  so_far: Curvature,
  operand: Curvature,
  slope: Direction,
  graph: Int,
  chord: Int,
  start: Int,
  before: Int,
  after: Int,
) {
  require bends(so_far, start, before), bends(operand, graph, chord)
  require responds(slope, graph, chord, before, after)

  claim bends(so_far.shared_with(operand.through(slope)), start, after)
}

// `between` is the function's value once all of its operands are on their chords. If the function
// or all that it depends on is constant, its graph and its chord are the same.
pub proof fn the_composition_rule_is_sound(
  outer: Curvature,
  inner: Curvature,
  graph: Int,
  between: Int,
  chord: Int,
) {
  require bends(inner, graph, between), bends(outer, between, chord)
  require if outer is :constant or inner is :constant { graph == chord }

  claim bends(composed(outer, inner), graph, chord)
}

pub proof fn knowing_more_never_loses_a_direction(
  operand: Direction,
  slope: Direction,
  so_far: Direction,
  better_operand: Direction,
  better_slope: Direction,
  better_so_far: Direction,
) {
  require better_operand.implies(operand), better_slope.implies(slope)
  require better_so_far.implies(so_far)

  claim better_so_far.shared_with(better_operand.through(better_slope))
    .implies(so_far.shared_with(operand.through(slope)))
}

pub proof fn knowing_more_never_loses_a_curvature(
  operand: Curvature,
  slope: Direction,
  other: Curvature,
  better_operand: Curvature,
  better_slope: Direction,
  better_other: Curvature,
) {
  require better_operand.implies(operand), better_slope.implies(slope), better_other.implies(other)

  claim better_operand.through(better_slope).implies(operand.through(slope))
  claim better_other.shared_with(better_operand).implies(other.shared_with(operand))
  claim composed(better_other, better_operand).implies(composed(other, operand))
}

table opposite_sign(sign: Sign) -> Sign {
  :positive    => :negative
  :nonnegative => :nonpositive
  :zero        => :zero
  :nonpositive => :nonnegative
  :negative    => :positive
  :unknown     => :unknown
}

// The laws of negation are about whole formulas, so each is a function that makes the real calls.
pub fn negating_swaps_curvature_and_sign(f: Formula) -> Bool {
  claim result

  negated = f.negated()
  negated.is_convex() == f.is_concave()
    and negated.is_concave() == f.is_convex()
    and negated.sign() == opposite_sign(f.sign())
}

pub fn negating_swaps_directions(f: Formula, name: Str) -> Bool {
  claim result

  before = f.direction(name)
  after = f.negated().direction(name)
  after?.is_increasing == before?.is_decreasing and after?.is_decreasing == before?.is_increasing
}

pub fn negating_twice_restores_every_label(f: Formula, name: Str) -> Bool {
  claim result

  negated = f.negated()
  restored = negated.negated()
  restored.range() == f.range()
    and restored.sign() == f.sign()
    and restored.curvature() == f.curvature()
    and restored.direction(name) == f.direction(name)
}
