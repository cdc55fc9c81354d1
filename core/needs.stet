// Works out which labels a target needs of a formula's parts.
import ./graphs { Graph }
import ./labels { Direction, Label }
import ./parts { Id, Use }

// The label that an operand needs, to pass `needed` on through this slope.
pub fn needed_through(slope: Direction, needed: Label) -> Label {
  match slope {
    :constant => :neither
    :increasing | :decreasing => needed.through(slope)
    :unknown => if needed is :neither { :neither } else { :both }
  }
}

// For each sum that's been examined, the terms that may still be at fault. The rest were shown to
// be sound together, though they may have no label by themselves.
pub type Suspects = Map<Id, List<Use>>

// Returns what each part lacks, of the label that the rules need of it for the root to have
// `wanted`. `held` has the parts' labels. A sum that has `suspects` needs nothing of its other
// terms.
pub fn lacking_labels(
  graph: Graph,
  held: [Label],
  wanted: Label,
  suspects: Suspects = Map(),
) -> List<Label> {
  var lacking = List.filled(graph.parts.size, Label.neither)
  lacking[graph.root()] = wanted
  for id, part in reverse graph.parts {
    lacking[id] = lacking[id].without(held[id])
    if lacking[id] is :neither { continue }
    for use in suspects.get(id) else part.uses() {
      lacking[use.operand] = lacking[use.operand].and_also(needed_through(use.slope, lacking[id]))
    }
  }

  lacking
}
