// The laws about whole formulas. This file is only here for its proofs, and the package's users
// can't import it. Each rule is also proved by itself, in core/proofs/single_steps.stet.
import ./convexity { Formula, Goal, Range, Sign }
import ./core/directions { directions_of }
import ./core/proofs/meaning { Place, Trace, bends, moves }
import ./core/proofs/narrowing { curves_narrow, directions_are_kept, findings_fit, parts_are_kept }
import ./core/proofs/order { rounding_keeps_order }
import ./core/proofs/single_steps  // No law uses these, but importing them has them proved too.
import ./core/proofs/truth {
  are_traces, curvatures_are_true, directions_are_true, directions_follow, moves_as_shown,
  only_rises,
}

// A formula's curvature is true along every line segment in its ranges. `traces` has the values of
// its parts there, and `are_traces` says what's taken for granted of each operation alone.
pub proof fn a_formula_bends_as_it_says(f: Formula, traces: [Trace], place: Place) {
  require are_traces(traces, f.inside(), place), traces.size > 0

  spec whole = traces[traces.size - 1].heights()
  claim bends(f.curvature(), whole)
  claim if f.is_convex() returns true { bends(:convex, whole) }
  claim if f.is_concave() returns true { bends(:concave, whole) }

  curvatures_are_true(f.inside(), traces, place, traces.size)
}

// So is its direction in a variable, along every segment on which just that variable rises.
pub proof fn a_formula_moves_as_it_says(f: Formula, name: Str, traces: [Trace], place: Place) {
  require are_traces(traces, f.inside(), place),
    traces.size > 0,
    only_rises(name, traces, f.inside()),
    moves_as_shown(name, traces, f.inside())

  spec whole = traces[traces.size - 1]
  claim if f.direction(name) returns some(direction) {
    moves(direction, whole.start.output, whole.end.output)
  }

  directions_follow(f.inside().parts, name)
  directions_are_true(
    f.inside(),
    traces,
    place,
    name,
    directions_of(f.inside().parts, name),
    traces.size,
  )
}

// Narrowing keeps a formula defined, and keeps its range, its sign, its curvature and its direction
// in each variable. The second `require` is what's taken for granted of floats, and the third of
// a range that examining has shown.
pub proof fn narrowing_loses_nothing(
  f: Formula,
  name: Str,
  range: Range,
  narrow: Formula,
  asked: Str,
) {
  require f.narrowed(name, range) returns found and identical(found, narrow)
  require rounding_keeps_order(), curves_narrow(narrow.inside(), f.inside())
  require findings_fit(narrow.inside())

  claim if f.range() returns some(before) {
    narrow.range() is some(after) and after.is_within(before)
  }

  claim if f.sign() returns before and narrow.sign() returns after { keeps_sign(after, before) }
  claim if f.curvature() returns before { narrow.curvature().implies(before) }
  claim if f.direction(asked) returns some(before) and narrow.direction(asked) returns found {
    found is some(after) and after.implies(before)
  }

  spec (parts, wide_parts) = (narrow.inside().parts, f.inside().parts)
  parts_are_kept(narrow.inside(), f.inside(), parts.size)
  directions_follow(parts, asked)
  directions_follow(wide_parts, asked)
  directions_are_kept(
    narrow.inside(),
    f.inside(),
    asked,
    directions_of(parts, asked),
    directions_of(wide_parts, asked),
    parts.size,
  )
}

// Examining a defined formula leaves its parts and its variables as they were, and keeps its range,
// its sign, its curvature and its direction in each variable.
pub proof fn examining_loses_nothing(
  f: Formula,
  goal: Goal,
  effort: F64,
  shown: Formula,
  asked: Text,
) {
  require f.inside().parts.last()?.shape is not none
  require f.examine(goal, effort) returns :shown(found) and identical(found, shown)

  spec (parts, old_parts) = (shown.inside().parts, f.inside().parts)
  claim identical(shown.inside().variables, f.inside().variables) and parts.size == old_parts.size
  claim every id, part in parts {
    identical(part.operation, old_parts[id].operation) and part.operands == old_parts[id].operands
  }

  claim if f.range() returns some(before) {
    shown.range() is some(after) and after.is_within(before)
  }

  claim if f.sign() returns before and shown.sign() returns after { keeps_sign(after, before) }
  claim if f.curvature() returns before { shown.curvature().implies(before) }
  claim if f.direction(asked) returns some(before) and shown.direction(asked) returns answer {
    answer is some(after) and after.implies(before)
  }
}

spec fn keeps_sign(after: Sign, before: Sign) -> Bool {
  match before {
    :positive | :zero | :negative => after == before
    :nonnegative => after.is_nonnegative
    :nonpositive => after.is_nonpositive
    :unknown => true
  }
}

table opposite_sign(sign: Sign) -> Sign {
  :positive    => :negative
  :nonnegative => :nonpositive
  :zero        => :zero
  :nonpositive => :nonnegative
  :negative    => :positive
  :unknown     => :unknown
}

// The laws of negation are about whole formulas, so each is a function that makes the real calls.
pub fn negating_swaps_curvature_and_sign(f: Formula) -> Bool {
  claim result

  negated = f.negated()
  negated.is_convex() == f.is_concave()
    and negated.is_concave() == f.is_convex()
    and negated.sign() == opposite_sign(f.sign())
}

pub fn negating_swaps_directions(f: Formula, name: Str) -> Bool {
  claim result

  before = f.direction(name)
  after = f.negated().direction(name)
  after?.is_increasing == before?.is_decreasing and after?.is_decreasing == before?.is_increasing
}

pub fn negating_twice_restores_every_label(f: Formula, name: Str) -> Bool {
  claim result

  negated = f.negated()
  restored = negated.negated()
  restored.range() == f.range()
    and restored.sign() == f.sign()
    and restored.curvature() == f.curvature()
    and restored.direction(name) == f.direction(name)
}
