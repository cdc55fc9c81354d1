// What a caller would like of a formula.
import ./graphs { Graph }
import ./labels { Curvature, Direction }

// A label that a caller would like a formula to have. A Text is a variable's name.
pub type Goal = defined | convex | concave | affine | increasing(Text) | decreasing(Text)

// What a goal asks of a formula, besides being defined.
pub type Target = curvature(Curvature) | direction(Text, Direction)

// Returns none for the one goal that asks nothing more.
internal fn Goal.target(self) -> Target? {
  match self {
    :defined => none
    :convex => :curvature(:convex)
    :concave => :curvature(:concave)
    :affine => :curvature(:affine)
    :increasing(variable) => :direction(variable, :increasing)
    :decreasing(variable) => :direction(variable, :decreasing)
  }
}

pub fn Target.is_met_by(self, graph: Graph) -> Bool {
  match self {
    :curvature(needed) => graph.parts[graph.root()].curvature().implies(needed)
    :direction(variable, needed) => graph.directions_in(variable)[graph.root()].implies(needed)
  }
}

internal fn Goal.is_met_by(self, graph: Graph) -> Bool {
  graph.is_defined() and (@target()?.is_met_by(graph) else true)
}
