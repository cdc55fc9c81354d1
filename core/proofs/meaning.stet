// What each label promises about values. These say nothing of how the package finds its labels.
//
// A proof has no real numbers, so values are integers of any size. Fractions reduce to those, since
// multiplying by a common denominator changes no comparison.
import ../labels { Curvature, Direction }

// What a direction promises about a value, before and after its input rises.
pub spec fn moves(direction: Direction, before: Int, after: Int) -> Bool {
  match direction {
    :constant => before == after
    :increasing => before <= after
    :decreasing => before >= after
    :unknown => true
  }
}

// What a slope promises about a function's values at any two inputs.
pub spec fn responds(slope: Direction, a: Int, b: Int, at_a: Int, at_b: Int) -> Bool {
  (a > b or moves(slope, at_a, at_b))
    and (b > a or moves(slope, at_b, at_a))
    and (a != b or at_a == at_b)
}

// A function's values at the two ends of a line segment, and at some place between them. `chord` is
// the height of the straight line from `start` to `end` at that place.
pub spec data Heights { start: Int, end: Int, graph: Int, chord: Int }

pub spec fn bends(curvature: Curvature, heights: Heights) -> Bool {
  match curvature {
    :constant => heights.start == heights.end == heights.graph == heights.chord
    :affine => heights.graph == heights.chord
    :convex => heights.graph <= heights.chord
    :concave => heights.graph >= heights.chord
    :unknown => true
  }
}

// The values of an operation's operands, and its answer for them.
pub spec data Call { inputs: List<Int>, output: Int }

// What an operation's slopes promise: its answer doesn't fall unless some operand pushes it down.
pub spec fn obeys(slopes: [Direction], before: Call, after: Call) -> Bool {
  before.output <= after.output or any at, slope in slopes {
    at < before.inputs.size
      and at < after.inputs.size
      and may_lower(slope, before.inputs[at], after.inputs[at])
  }
}

pub spec fn may_lower(slope: Direction, before: Int, after: Int) -> Bool {
  (before < after and not slope.is_increasing) or (before > after and not slope.is_decreasing)
}

// A place on a line segment, which weighs the two ends as a mean does.
pub spec data Place { start: Int, end: Int }

pub spec fn is_chord(chord: Int, place: Place, start: Int, end: Int) -> Bool {
  opaque
  place.start >= 0
    and place.end >= 0
    and place.start + place.end > 0
    and chord * (place.start + place.end) == start * place.start + end * place.end
}

pub proof fn a_level_chord(chord: Int, place: Place, start: Int, end: Int) {
  require is_chord(chord, place, start, end)

  claim if start == end { chord == start }
}

// One part's calls as the variables go along a line segment: at its ends, at a place on it, and
// with each operand on its own chord at that place. `chord` is the height of this part's chord
// there. Each value is a numerator over `denominator`.
pub spec data Trace {
  start: Call,
  end: Call,
  graph: Call,
  on_chords: Call,
  chord: Int,
  denominator: Int,
}

pub spec fn Trace.heights(self) -> Heights {
  Heights { start: @start.output, end: @end.output, graph: @graph.output, chord: @chord }
}

pub spec fn Trace.has_operands(self, count: Int) -> Bool {
  @start.inputs.size == count
    and @end.inputs.size == count
    and @graph.inputs.size == count
    and @on_chords.inputs.size == count
}

pub spec fn Trace.operand(self, at: Int) -> Heights {
  require @has_operands(@start.inputs.size), 0 <= at < @start.inputs.size

  Heights {
    start: @start.inputs[at],
    end: @end.inputs[at],
    graph: @graph.inputs[at],
    chord: @on_chords.inputs[at],
  }
}

// The heights of the operation alone, whose graph is over the operands' chords.
pub spec fn Trace.own_heights(self) -> Heights {
  Heights { ..@heights(), graph: @on_chords.output }
}

pub spec fn Trace.has_chords(self, place: Place) -> Bool {
  @has_operands(@start.inputs.size)
    and is_chord(@chord, place, @start.output, @end.output)
    and every at, chord in @on_chords.inputs {
      is_chord(chord, place, @start.inputs[at], @end.inputs[at])
    }
}
