// What a replacement's range has cost a formula, and whether that's why it doesn't meet a goal.
//
// A loss only ever adds to an explanation. No label rests on one.
import ./blame { Blame, Suspects, Target, Use }
import ./graphs { Graph, Id }
import ./labels { Curvature, direction_of }
import ./needs { Label, labels_of, lacking_labels, sides, wanted_label }
import ./ranges { Range, anything, nonnegative, positive }

// A replacement wasn't within its variable's range. `given` is none if it had no range.
pub data Overreach { variable: Text, declared: Range, given: Range? }

// What was known of a part before an overreach. It was defined, its values were within `side`, and
// it was a function of `inputs` with this curvature. The inputs are the replacement and, if the
// part had a shown direction, its other variables.
pub data Loss {
  cause: Overreach,
  side: Range,
  curvature: Curvature,
  has_directions: Bool,
  inputs: List<Use>,
}

pub type Losses = Map<Id, List<Loss>>

// Returns all the numbers that have a range's sign.
pub fn side_of(range: Range) -> Range {
  halves = [positive, nonnegative, positive.negated(), nonnegative.negated()]
  halves.first_where(half => range.is_within(half)) else anything
}

// Adds the losses of another graph's parts. `place` says where each of those is now, if anywhere.
pub fn add_moved(edit losses: Losses, others: Losses, place: fn(Id) -> Id?) {
  for id, list in others {
    to = place(id) else continue
    for loss in list {
      inputs = loss.inputs.filter_map(use => Use { ..use, operand: try place(use.operand) })
      losses.get_or_insert(to, []).push_unique(Loss { ..loss, inputs })
    }
  }
}

// The label that the part would have now, if the replacement had stayed in range.
fn Loss.label(self, target: Target, held: [Label]) -> Label {
  inner = @inputs.map(use => held[use.operand].through(use.slope))
  shared =
    direction_of(inner.all(label => label.is_increasing), inner.all(label => label.is_decreasing))
  match target {
    :curvature(_) => shared.shared_with(direction_of(@curvature.is_convex, @curvature.is_concave))
    :direction(_, _) => if @has_directions { shared } else { :unknown }
  }
}

// An explanation names this many overreaches, and counts the rest.
const most_named = 5

// Returns what to add to a blame's explanation, which is empty unless a loss has to do with it.
pub fn note_for(graph: Graph, target: Target, found: Blame, suspects: Suspects) -> Text {
  if graph.losses.is_empty() { return "" }
  costs = if found.cause is :outside_domain {
    costing_values(graph)
  } else {
    costing_labels(graph, target, suspects)
  }

  path = Set.of(found.path)
  nearest_first = costs.sorted_by(cost => (not path.has(cost.part), cost.part))
  clauses = Set.of(nearest_first.map(cost => cost.cause.clause())).keys()
  var note = clauses.first_items(most_named).map(clause => "; {clause}").join("")
  if clauses.size > most_named {
    note.add("; the same goes for {clauses.size - most_named} more")
  }

  if costs.any(cost => cost.cause.given is not none) {
    note.add(", so examining over a wider range may help")
  }

  note
}

fn Overreach.clause(self) -> Text {
  place: Text = if @given is some(range) { "in {range}" } else { "that wasn't known to be defined" }
  "what was shown for {@variable} in {@declared} didn't carry over to a replacement {place}"
}

data Cost { part: Id, cause: Overreach }

fn costs_where(graph: Graph, is_costly: fn(Id, Loss) -> Bool) -> List<Cost> {
  var costs = List<Cost>()
  for part, list in graph.losses {
    for loss in list {
      if is_costly(part, loss) { costs.push(Cost { part, cause: loss.cause }) }
    }
  }

  costs
}

// Finds the parts that are no longer defined, or have lost a sign that some domain may need. One
// whose replacement is undefined is left out, since the blame already points there.
fn costing_values(graph: Graph) -> List<Cost> {
  var is_in_operand = List.filled(graph.parts.size, false)
  for id, part in reverse graph.parts {
    is_culprit =
      part.shape is none and part.operands.all(operand => graph.parts[operand].shape is not none)
    if is_culprit or is_in_operand[id] {
      for operand in part.operands { is_in_operand[operand] = true }
    }
  }

  costs_where(graph, (id, loss) => if graph.parts[id].shape is some(shape) {
    is_in_operand[id] and not shape.range.is_within(loss.side)
  } else {
    loss.inputs.all(use => graph.parts[use.operand].shape is not none)
  })
}

// Finds the parts that have lost a label which the target needs of them. An affine target has two
// sides, and would still be missed unless a loss has to do with both.
fn costing_labels(graph: Graph, target: Target, suspects: Suspects) -> List<Cost> {
  held = labels_of(graph, target)
  var costs = List<Cost>()
  for wanted in sides {
    if not wanted_label(target).implies(wanted) or held[graph.root()].implies(wanted) { continue }
    lacking = lacking_labels(graph, held, wanted)

    // Examining may have cleared all of a part's terms, without giving the part itself a label.
    unsettled = lacking_labels(graph, held, wanted, suspects)
    var is_in_doubt = List<Bool>()
    for id, part in graph.parts {
      is_in_doubt.push(
        unsettled[id] is not :unknown or part.operands.any(operand => is_in_doubt[operand])
      )
    }

    found = costs_where(graph, (id, loss) => {
      is_in_doubt[id]
        and sides.any(side => lacking[id].implies(side) and loss.label(target, held).implies(side))
    })

    if found.is_empty() { return [] }
    costs.append(found)
  }

  costs
}
