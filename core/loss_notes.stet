// Finds the losses that keep a formula from a goal, and words them for an explanation.
import ./goals { Target }
import ./graphs { Graph, Id }
import ./labels { direction_of }
import ./losses { Loss, Overreach }
import ./needs { Label, Suspects, labels_of, lacking_labels, sides, wanted_label }

// The label that the part would have now, if the replacement had stayed in range.
fn label_without(loss: Loss, target: Target, held: [Label]) -> Label {
  inner = loss.inputs.map(use => held[use.operand].through(use.slope))
  shared =
    direction_of(inner.all(label => label.is_increasing), inner.all(label => label.is_decreasing))
  match target {
    :curvature(_) =>
      shared.shared_with(direction_of(loss.curvature.is_convex, loss.curvature.is_concave))
    :direction(_, _) => if loss.has_directions { shared } else { :unknown }
  }
}

// An explanation names this many overreaches, and counts the rest.
const most_named = 5

// Returns what to add to an explanation, which is empty if there are no costs. `blamed` has the
// part responsible and those around it.
pub fn note_on(costs: [Cost], blamed: [Id]) -> Text {
  if costs.is_empty() { return "" }
  path = Set.of(blamed)
  nearest_first = costs.sorted_by(cost => (not path.has(cost.part), cost.part))
  clauses = Set.of(nearest_first.map(cost => clause_on(cost.cause))).keys()
  var note = clauses.first_items(most_named).map(clause => "; {clause}").join("")
  if clauses.size > most_named {
    note.add("; the same goes for {clauses.size - most_named} more")
  }

  if costs.any(cost => cost.cause.given is not none) {
    note.add(", so examining over a wider range may help")
  }

  note
}

fn clause_on(cause: Overreach) -> Text {
  place: Text = if cause.given is some(range) {
    "in {range}"
  } else {
    "that wasn't known to be defined"
  }

  "what was shown for {cause.variable} in {cause.declared} didn't carry over to a replacement {place}"
}

// A part lost something that the goal needs of it.
pub data Cost { part: Id, cause: Overreach }

fn costs_where(graph: Graph, is_costly: fn(Id, Loss) -> Bool) -> List<Cost> {
  var costs = List<Cost>()
  for part, list in graph.losses {
    for loss in list {
      if is_costly(part, loss) { costs.push(Cost { part, cause: loss.cause }) }
    }
  }

  costs
}

// Finds the parts that are no longer defined, or have lost a sign that some domain may need. One
// whose replacement is undefined is left out, since the blame already points there.
pub fn costs_to_domains(graph: Graph) -> List<Cost> {
  if graph.losses.is_empty() { return [] }
  var is_in_operand = List.filled(graph.parts.size, false)
  for id, part in reverse graph.parts {
    is_culprit =
      part.shape is none and part.operands.all(operand => graph.parts[operand].shape is not none)
    if is_culprit or is_in_operand[id] {
      for operand in part.operands { is_in_operand[operand] = true }
    }
  }

  costs_where(graph, (id, loss) => if graph.parts[id].shape is some(shape) {
    is_in_operand[id] and not shape.range.is_within(loss.side)
  } else {
    loss.inputs.all(use => graph.parts[use.operand].shape is not none)
  })
}

// Finds the parts that have lost a label which the target needs of them. An affine target has two
// sides, and would still be missed unless a loss has to do with both.
pub fn costs_to_target(graph: Graph, target: Target, suspects: Suspects) -> List<Cost> {
  if graph.losses.is_empty() { return [] }
  held = labels_of(graph, target)
  var costs = List<Cost>()
  for wanted in sides {
    if not wanted_label(target).implies(wanted) or held[graph.root()].implies(wanted) { continue }
    lacking = lacking_labels(graph, held, wanted)

    // Examining may have cleared all of a part's terms, without giving the part itself a label.
    unsettled = lacking_labels(graph, held, wanted, suspects)
    var is_in_doubt = List<Bool>()
    for id, part in graph.parts {
      is_in_doubt.push(
        unsettled[id] is not :unknown or part.operands.any(operand => is_in_doubt[operand])
      )
    }

    found = costs_where(graph, (id, loss) => {
      is_in_doubt[id]
        and sides.any(
          side => lacking[id].implies(side) and label_without(loss, target, held).implies(side)
        )
    })

    if found.is_empty() { return [] }
    costs.append(found)
  }

  costs
}
