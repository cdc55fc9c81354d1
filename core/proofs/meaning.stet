// What each label promises about values. These say nothing of how the package finds its labels.
//
// A proof has no real numbers, so values are integers of any size. Fractions reduce to those, since
// multiplying by a common denominator changes no comparison.
import ../labels { Curvature, Direction }

// What a direction promises about a value, before and after its input rises.
pub spec fn moves(direction: Direction, before: Int, after: Int) -> Bool {
  match direction {
    :constant => before == after
    :increasing => before <= after
    :decreasing => before >= after
    :unknown => true
  }
}

// What a slope promises about a function's values at any two inputs.
pub spec fn responds(slope: Direction, a: Int, b: Int, at_a: Int, at_b: Int) -> Bool {
  (a > b or moves(slope, at_a, at_b))
    and (b > a or moves(slope, at_b, at_a))
    and (a != b or at_a == at_b)
}

// A function's values at the two ends of a line segment, and at some place between them. `chord` is
// the height of the straight line from `start` to `end` at that place.
pub spec data Heights { start: Int, end: Int, graph: Int, chord: Int }

pub spec fn bends(curvature: Curvature, heights: Heights) -> Bool {
  match curvature {
    :constant => heights.start == heights.end == heights.graph == heights.chord
    :affine => heights.graph == heights.chord
    :convex => heights.graph <= heights.chord
    :concave => heights.graph >= heights.chord
    :unknown => true
  }
}
