// Works out which labels a target needs of a formula's parts.
import ./goals { Target }
import ./graphs { Graph, Id, Part, Use }
import ./labels { Direction, direction_of }

// A label of the kind that the target is about. Convex counts as increasing here, concave as
// decreasing and affine as constant, since that's how the slope moves.
pub type Label = Direction

pub const sides = [Label.increasing, Label.decreasing]

pub fn label_of(part: Part, target: Target, earlier: [Label]) -> Label {
  match target {
    :curvature(_) => direction_of(part.curvature().is_convex, part.curvature().is_concave)
    :direction(variable, _) => part.direction_in(variable, earlier)
  }
}

pub fn labels_of(graph: Graph, target: Target) -> List<Label> {
  var found = List<Label>()
  for part in graph.parts { found.push(label_of(part, target, found)) }
  found
}

pub fn wanted_label(target: Target) -> Label {
  match target {
    :curvature(needed) => direction_of(needed.is_convex, needed.is_concave)
    :direction(_, needed) => needed
  }
}

// The label that an operand needs, to pass `needed` on through this slope.
pub fn needed_through(slope: Direction, needed: Label) -> Label {
  match slope {
    :constant => :unknown
    :increasing => needed
    :decreasing => needed.negated()
    :unknown => if needed is :unknown { :unknown } else { :constant }
  }
}

// For each sum that's been examined, the terms that may still be at fault. The rest were shown to
// be sound together, though they may have no label by themselves.
pub type Suspects = Map<Id, List<Use>>

// Returns what each part lacks, of the label that the rules need of it for the root to have
// `wanted`. `held` has the parts' labels. A sum that has `suspects` needs nothing of its other
// terms.
pub fn lacking_labels(
  graph: Graph,
  held: [Label],
  wanted: Label,
  suspects: Suspects = Map(),
) -> List<Label> {
  var lacking = List.filled(graph.parts.size, Label.unknown)
  lacking[graph.root()] = wanted
  for id, part in reverse graph.parts {
    lacking[id] = direction_of(
      lacking[id].is_increasing and not held[id].is_increasing,
      lacking[id].is_decreasing and not held[id].is_decreasing,
    )
    if lacking[id] is :unknown { continue }
    for use in suspects.get(id) else part.uses() {
      lacking[use.operand] = lacking[use.operand].and_also(needed_through(use.slope, lacking[id]))
    }
  }

  lacking
}
