// What a caller would like of a formula.
import ./directions { direction_in, directions_in }
import ./findings { Finding }
import ./graphs { Graph }
import ./labels { Curvature, Direction, Label }
import ./parts { Part }

// A label that a caller would like a formula to have. A Text is a variable's name.
pub type Goal = defined | convex | concave | affine | increasing(Text) | decreasing(Text)

// What a goal asks of a formula, besides being defined.
pub type Target = curvature(Curvature) | direction(Text, Direction)

// Returns none for the one goal that asks nothing more.
internal fn Goal.target(self) -> Target? {
  match self {
    :defined => none
    :convex => :curvature(:convex)
    :concave => :curvature(:concave)
    :affine => :curvature(:affine)
    :increasing(variable) => :direction(variable, :increasing)
    :decreasing(variable) => :direction(variable, :decreasing)
  }
}

pub fn Target.label(self) -> Label {
  match self {
    :curvature(needed) => needed.label()
    :direction(_, needed) => needed.label()
  }
}

// Returns a part's label, of the kind that the target is about. A direction follows from those of
// the `earlier` parts.
pub fn Target.label_of(self, part: Part, earlier: [Direction]) -> Label {
  match self {
    :curvature(_) => part.curvature().label()
    :direction(variable, _) => direction_in(part, variable, earlier).label()
  }
}

// The same, for each of a graph's parts.
pub fn Target.labels_in(self, graph: Graph) -> List<Label> {
  match self {
    :curvature(_) => curvature_labels(graph)
    :direction(variable, _) => directions_in(graph, variable).map(direction => direction.label())
  }
}

pub fn curvature_labels(graph: Graph) -> List<Label> {
  graph.parts.map(part => part.curvature().label())
}

// Says that a part has been shown to have a label of the target's kind.
pub fn Target.finding(self, label: Label) -> Finding {
  match self {
    :curvature(_) => Finding(curvature: label.curvature)
    :direction(variable, _) => Finding(directions: Map.of_pairs([(variable, label.direction)]))
  }
}

pub fn Target.is_met_by(self, graph: Graph) -> Bool {
  match self {
    :curvature(needed) => graph.parts[graph.root()].curvature().implies(needed)
    :direction(variable, needed) => directions_in(graph, variable)[graph.root()].implies(needed)
  }
}

internal fn Goal.is_met_by(self, graph: Graph) -> Bool {
  graph.is_defined() and (@target()?.is_met_by(graph) else true)
}
