// Chooses the equivalent forms that help a formula toward a goal.
import ./algebra { Draft }
import ./blame { Blame }
import ./goals { Goal, curvature_labels }
import ./graphs { Graph }
import ./identities
import ./operations { Operation }
import ./parts { Id }

// `whole` is the formula with `replacement` wherever it had `original`.
pub data Advice { original: Graph, replacement: Graph, whole: Graph, identity: Text }

data Candidate { original: Id, replacement: Id, whole: Id, identity: Text }

// Forms that meet the goal come first. The others are a step toward it, since they give a label to
// a part that had none.
pub fn advice_for(graph: Graph, goal: Goal, found: Blame) -> List<Advice> {
  root = graph.root()
  var draft = Draft { graph }
  var candidates = List<Candidate>()
  for place in places_to_rewrite(graph, goal, found.path) {
    for form in identities.forms_of(edit draft, place) {
      if draft.graph.parts[form.id].shape is none { continue }
      whole = draft.graph.add_rewritten(root, place, form.id)
      if candidates.any(candidate => candidate.whole == whole) { continue }
      candidates.push(Candidate {
        original: place,
        replacement: form.id,
        whole,
        identity: form.identity,
      })
    }
  }

  standings = standings_of(draft.graph, goal)
  candidates.retain(candidate => {
    before = standings[root]
    after = standings[candidate.whole]
    gains_label =
      not standings[candidate.original].has_label and standings[candidate.replacement].has_label

    // An equal form can have a looser range, and so put what's around it outside its domain.
    if before.is_defined and not after.is_defined { return false }
    after.is_met or gains_label or after.is_defined != before.is_defined
  })

  candidates.sort_by(candidate => not standings[candidate.whole].is_met)
  candidates.map(candidate => Advice {
    original: draft.graph.extracted(candidate.original),
    replacement: draft.graph.extracted(candidate.replacement),
    whole: draft.graph.rerooted(candidate.whole),
    identity: candidate.identity,
  })
}

// The part that's blamed isn't always the one to rewrite. In 1 / exp(x) it's the quotient, where
// the label is lost, and in sqrt(x * y) it's the nearest function.
fn places_to_rewrite(graph: Graph, goal: Goal, path: [Id]) -> List<Id> {
  culprit = graph.parts[path[0]]
  if culprit.shape is none {
    // A tighter range may bring an operand into the domain, as x^2 for x * x does under a root.
    return culprit.operands.flat_map(operand => [
      blame.innermost_unlabeled(graph, operand),
      operand,
    ])
  }

  standings = standings_of(graph, goal)
  var places: List<Id> = [path[0]]
  if path.first_where(id => not standings[id].has_label) is some(id) { places.push_unique(id) }
  if path[1..].first_where(id => not is_arithmetic(graph.parts[id].operation)) is some(id) {
    places.push_unique(id)
  }

  places
}

fn is_arithmetic(operation: Operation) -> Bool {
  operation is :negate | :add | :subtract | :multiply | :divide
}

// `has_label` is true even if the label is the opposite of the goal.
data Standing { is_defined: Bool, has_label: Bool, is_met: Bool }

fn standings_of(graph: Graph, goal: Goal) -> List<Standing> {
  // Being defined asks for no label. But a curvature still counts as a step toward it, since a form
  // that has one often has a tighter range too.
  target = goal.target()
  held = target?.labels_in(graph) else curvature_labels(graph)
  wanted = target?.label() else :neither
  List.filled_by(held.size, id => {
    is_defined = graph.parts[id].shape is not none
    Standing {
      is_defined,
      has_label: held[id] is not :neither,
      is_met: is_defined and held[id].implies(wanted),
    }
  })
}
