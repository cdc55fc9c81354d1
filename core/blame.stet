// Finds the smallest part of a formula that keeps it from a label, and says why.
import ./curves
import ./declared
import ./directions { directions_in }
import ./goals { Goal }
import ./graphs { Graph }
import ./labels { Curvature, Direction, Label }
import ./loss_notes { Cost }
import ./needs { Suspects, needed_through }
import ./parts { Id, Part, Use }
import ./writing

pub type Cause =
  | outside_domain     // An operand's range has values that the part's operation doesn't accept.
  | no_curvature       // The operation isn't known to be convex or concave on its operands' ranges.
  | wrong_curvature    // The operation bends the wrong way for where it stands.
  | no_direction       // The operation isn't known to only rise or only fall with an operand.
  | opposing_operands  // One operand pushes the part up, and another pushes it down.
  | wrong_direction    // The formula is known to move the other way.

// `path` begins at the part responsible, and goes out through those around it to the whole formula.
pub data Blame { path: List<Id>, cause: Cause, explanation: Text }

// Returns none if the formula meets the goal.
pub fn find(graph: Graph, goal: Goal, suspects: Suspects = Map()) -> Blame? {
  if not graph.is_defined() {
    return domain_blame(graph).noting(loss_notes.costs_to_domains(graph))
  }

  target = try goal.target()
  found = try match target {
    :curvature(needed) => curvature_blame(graph, needed.label(), suspects)
    :direction(variable, needed) => direction_blame(graph, variable, needed, suspects)
  }

  found.noting(loss_notes.costs_to_target(graph, target, suspects))
}

fn Blame.noting(take self, costs: [Cost]) -> Blame {
  Blame { ..self, explanation: @explanation + loss_notes.note_on(costs, @path) }
}

// Returns the smallest piece of a part that has no curvature, or else the part itself.
pub fn innermost_unlabeled(graph: Graph, start: Id) -> Id {
  path_to_culprit(graph, start, id => {
    graph.parts[id].operands.filter(operand => graph.parts[operand].curvature() is :unknown)
  })[0]
}

// Follows the blame down from `start`, and returns the path from the smallest part that can't pass
// it on. `faulty_operands` is asked about each part once, after all the parts that blame it.
fn path_to_culprit(graph: Graph, start: Id, faulty_operands: fn(Id) -> List<Id>) -> List<Id> {
  var blamed_by = Map<Id, Id>(), culprits = List<Id>()
  for id in reverse 0..=start {
    if id != start and not blamed_by.has(id) { continue }
    faulty = faulty_operands(id)
    if faulty.is_empty() { culprits.push(id) }
    for operand in faulty { blamed_by[operand] = id }
  }

  // These count a shared part each time it's written, which can be more than an Int holds.
  var sizes = List<F64>()
  for part in graph.parts {
    sizes.push(1.0 + part.operands.sum(operand => sizes[operand]))
  }

  var id =
    culprits.min_by(culprit => (sizes[culprit], culprit)) else panic("the blame stops somewhere")
  var path: List<Id> = [id]
  while blamed_by.get(id) is some(outer) {
    path.push(outer)
    id = outer
  }

  path
}

fn domain_blame(graph: Graph) -> Blame {
  path = path_to_culprit(graph, graph.root(), id => {
    graph.parts[id].operands.filter(operand => graph.parts[operand].shape is none)
  })

  part = graph.parts[path[0]]
  Blame { path, cause: :outside_domain, explanation: domain_explanation(graph, part) }
}

fn domain_explanation(graph: Graph, part: Part) -> Text {
  inputs = part.operands.map(operand => graph.range_of(operand))
  (at, needed): (Int, Text) = match part.operation {
    :divide => (1, "nonzero")
    :power(exponent) if curves.is_whole(exponent) => (0, "nonzero")
    :power(exponent) => (0, if exponent < 0.0 { "positive" } else { "zero or more" })
    :log => (0, "positive")
    :geometric_mean => (if inputs[0].low < 0.0 { 0 } else { 1 }, "zero or more")
    :square_over => (1, "positive")
    :declared(function) => {
      outside = declared.first_outside(inputs, function.domain)
        else return "has values that refute its declared facts on {inputs[0]}"
      (outside, "in {function.domain[outside]}")
    }
    else => panic("the other operations accept any numbers")
  }

  "needs {writing.quoted(graph, part.operands[at])} to be {needed}, but its range is {inputs[at]}"
}

fn curvature_blame(graph: Graph, goal: Label, suspects: Suspects) -> Blame? {
  if graph.parts[graph.root()].curvature().label().implies(goal) { return none }

  var needs = List.filled(graph.parts.size, Label.neither)
  needs[graph.root()] = goal
  path = path_to_culprit(graph, graph.root(), id => {
    part = graph.parts[id]

    // Nothing inside a part is blamed for a bend that the part has been shown to have.
    lacking = needs[id].without(part.finding?.curvature.label() else :neither)
    var faulty = faulty_uses(graph, part, suspects.get(id) else [], lacking)
    if faulty.is_empty() { faulty = faulty_uses(graph, part, part.uses(), lacking) }
    for use in faulty {
      needs[use.operand] = needs[use.operand].and_also(needed_through(use.slope, lacking))
    }

    faulty.map(use => use.operand)
  })

  (cause, explanation) = curvature_fault(graph, graph.parts[path[0]], needs[path[0]].curvature)
  Blame { path, cause, explanation }
}

fn faulty_uses(graph: Graph, part: Part, uses: [Use], needed: Label) -> List<Use> {
  uses.filter(use => {
    held = graph.parts[use.operand].curvature().label()

    // An operand that has a label is only at fault if the opposite label would have done.
    is_only_reversed = use.slope is not :unknown and own_curvature(part).label().implies(needed)
    not held.implies(needed_through(use.slope, needed)) and (held is :neither or is_only_reversed)
  })
}

fn own_curvature(part: Part) -> Curvature { part.shape?.own_curvature else :unknown }

fn curvature_fault(graph: Graph, part: Part, needed: Curvature) -> (Cause, Text) {
  if part.curvature() is not :unknown {
    return (:wrong_curvature, "is {part.curvature()}, but needs to be {needed}")
  }

  own = own_curvature(part)
  if own is :unknown {
    if part.operation is :multiply {
      return (:no_curvature, "multiplies two parts that both vary")
    }

    if part.operation is :divide { return (:no_curvature, "divides by a part that varies") }
    inputs = part.operands.map(operand => graph.range_of(operand).text()).join(" and ")
    return (:no_curvature, "applies a function with no known curvature on {inputs}")
  }

  if not own.implies(needed) {
    return (:wrong_curvature, "applies a {own} function, but needs to be {needed}")
  }

  bent = part.uses().first_where(
    use => use.slope is :unknown and not graph.parts[use.operand].curvature().implies(:affine)
  ) else panic("a part that bends the right way can only fail by such an operand")
  curvature = graph.parts[bent.operand].curvature()
  (:no_direction, "{turning(graph, bent.operand)}, and that operand is {curvature}, not affine")
}

fn turning(graph: Graph, operand: Id) -> Text {
  "may both rise and fall as {writing.quoted(graph, operand)} crosses {graph.range_of(operand)}"
}

fn direction_blame(graph: Graph, variable: Str, goal: Direction, suspects: Suspects) -> Blame? {
  directions = directions_in(graph, variable)
  found = directions[graph.root()]
  if found.implies(goal) { return none }
  if found is not :unknown {
    return Blame {
      path: [graph.root()],
      cause: :wrong_direction,
      explanation: "is {found} in {variable}",
    }
  }

  path = path_to_culprit(graph, graph.root(), id => {
    (suspects.get(id) else graph.parts[id].uses())
      .map(use => use.operand)
      .filter(operand => directions[operand] is :unknown)
  })

  moving = (suspects.get(path[0]) else graph.parts[path[0]].uses()).filter(
    use => directions[use.operand] is not :constant
  )
  if moving.first_where(use => use.slope is :unknown) is some(use) {
    return Blame { path, cause: :no_direction, explanation: turning(graph, use.operand) }
  }

  up = pusher(graph, moving, directions, :increasing)
  down = pusher(graph, moving, directions, :decreasing)
  Blame {
    path,
    cause: :opposing_operands,
    explanation: "is pushed up by {up} and down by {down} as {variable} rises",
  }
}

// Quotes an operand that pushes its part in this direction. Operands that all pushed one way would
// give a direction, so if there's none, the push comes from terms that were examined together.
fn pusher(graph: Graph, moving: [Use], directions: [Direction], push: Direction) -> Text {
  use = moving.first_where(use => directions[use.operand].through(use.slope) == push)
    else return "its other terms"
  writing.quoted(graph, use.operand)
}
