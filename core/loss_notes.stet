// Finds the losses that keep a formula from a goal, and words them for an explanation.
import ./goals { Target }
import ./graphs { Graph }
import ./labels { Label, sides }
import ./losses { Loss, Overreach }
import ./needs { Suspects, lacking_labels }
import ./parts { Id }

// A part lost something that the goal needs of it.
pub data Cost { part: Id, cause: Overreach }

fn costs_where(graph: Graph, is_costly: fn(Id, Loss) -> Bool) -> List<Cost> {
  var costs = List<Cost>()
  for part, list in graph.losses {
    for loss in list {
      if is_costly(part, loss) { costs.push(Cost { part, cause: loss.cause }) }
    }
  }

  costs
}

// Finds the parts that are no longer defined, or have lost a sign that some domain may need. One
// whose replacement is undefined is left out, since the blame already points there.
pub fn costs_to_domains(graph: Graph) -> List<Cost> {
  if graph.losses.is_empty() { return [] }
  is_in_operand = parts_inside_domain_faults(graph)
  costs_where(graph, (id, loss) => if graph.parts[id].shape is some(shape) {
    is_in_operand[id] and not shape.range.is_within(loss.side)
  } else {
    loss.inputs.all(use => graph.parts[use.operand].shape is not none)
  })
}

// Says of each part whether it's inside one that may be undefined, although its operands aren't.
fn parts_inside_domain_faults(graph: Graph) -> List<Bool> {
  var is_inside = List.filled(graph.parts.size, false)
  for id, part in reverse graph.parts {
    is_culprit =
      part.shape is none and part.operands.all(operand => graph.parts[operand].shape is not none)
    if is_culprit or is_inside[id] {
      for operand in part.operands { is_inside[operand] = true }
    }
  }

  is_inside
}

// Finds the parts that have lost a label which the target needs of them. An affine target has two
// sides, and would still be missed unless a loss has to do with each that it lacks.
pub fn costs_to_target(graph: Graph, target: Target, suspects: Suspects) -> List<Cost> {
  if graph.losses.is_empty() { return [] }
  held = target.labels_in(graph)
  missed = target.label().without(held[graph.root()])
  var costs = List<Cost>()
  for side in sides {
    if not missed.implies(side) { continue }
    found = costs_to_side(graph, target, held, side, suspects)
    if found.is_empty() { return [] }
    costs.append(found)
  }

  costs
}

// Finds the parts that have lost a label which it takes for the root to be on the `wanted` side.
fn costs_to_side(
  graph: Graph,
  target: Target,
  held: [Label],
  wanted: Label,
  suspects: Suspects,
) -> List<Cost> {
  lacking = lacking_labels(graph, held, wanted)
  is_in_doubt = parts_in_doubt(graph, lacking_labels(graph, held, wanted, suspects))
  costs_where(graph, (id, loss) => {
    is_in_doubt[id]
      and sides.any(side => lacking[id].implies(side) and would_have(side, loss, target, held))
  })
}

// Says of each part whether it, or a part inside it, has a need that's still `unsettled`. Examining
// may have cleared all of a part's terms, without giving the part itself a label.
fn parts_in_doubt(graph: Graph, unsettled: [Label]) -> List<Bool> {
  var is_in_doubt = List<Bool>()
  for id, part in graph.parts {
    is_in_doubt.push(
      unsettled[id] is not :neither or part.operands.any(operand => is_in_doubt[operand])
    )
  }

  is_in_doubt
}

// Says whether a part would be on this side now, if the replacement had stayed in range.
fn would_have(side: Label, loss: Loss, target: Target, held: [Label]) -> Bool {
  was_shown = match target {
    :curvature(_) => loss.curvature.label().implies(side)
    :direction(_, _) => loss.has_directions
  }

  was_shown and loss.inputs.all(use => held[use.operand].through(use.slope).implies(side))
}

// An explanation names this many overreaches, and counts the rest.
const most_named = 5

// Returns what to add to an explanation, which is empty if there are no costs. `blamed` has the
// part responsible and those around it.
pub fn note_on(costs: [Cost], blamed: [Id]) -> Text {
  if costs.is_empty() { return "" }
  path = Set.of(blamed)
  nearest_first = costs.sorted_by(cost => (not path.has(cost.part), cost.part))
  clauses = Set.of(nearest_first.map(cost => clause_on(cost.cause))).keys()
  var note = clauses.first_items(most_named).map(clause => "; {clause}").join("")
  if clauses.size > most_named {
    note.add("; the same goes for {clauses.size - most_named} more")
  }

  if costs.any(cost => cost.cause.given is not none) {
    note.add(", so examining over a wider range may help")
  }

  note
}

fn clause_on(cause: Overreach) -> Text {
  place: Text = if cause.given is some(range) {
    "in {range}"
  } else {
    "that wasn't known to be defined"
  }

  "what was shown for {cause.variable} in {cause.declared} didn't carry over to a replacement {place}"
}
