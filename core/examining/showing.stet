// Shows a goal of a defined formula, by examining its parts where they stand.
//
// A first pass goes from the whole formula down, and examines each part that lacks a label that's
// needed of it. A second goes back up, and lets the rules build on what was shown.
import ../blame { Target }
import ../graphs { Graph, Id, Part }
import ../labels { Direction, curvature_of, direction_of }
import ../shapes { Finding }
import ./effort { Effort, OutOfEffort }
import ./reals { real_of }
import ./search { Lead }
import ./sums { sum_of }
import ./terms { Survey, Term }

// A label of the kind that the target is about. Convex counts as increasing here, concave as
// decreasing and affine as constant, since that's how the slope moves.
type Label = Direction

fn label_of(part: Part, target: Target, earlier: [Label]) -> Label {
  match target {
    :curvature(_) => direction_of(part.curvature().is_convex, part.curvature().is_concave)
    :direction(variable, _) => part.direction_in(variable, earlier)
  }
}

fn wanted_label(target: Target) -> Label {
  match target {
    :curvature(needed) => direction_of(needed.is_convex, needed.is_concave)
    :direction(_, needed) => needed
  }
}

// Returns a part's finding with one more label.
fn with_label(part: Part, target: Target, label: Label) -> Finding {
  var finding = part.finding?.value else Finding {}
  match target {
    :curvature(_) => {
      finding.curvature =
        finding.curvature.and_also(curvature_of(label.is_increasing, label.is_decreasing))
    }
    :direction(variable, _) =>
      finding.directions[variable] = part.shown_direction(variable).and_also(label)
  }

  finding
}

// The label that an operand needs, to pass `needed` on through this slope.
fn needed_through(slope: Direction, needed: Label) -> Label {
  match slope {
    :constant => :unknown
    :increasing => needed
    :decreasing => needed.negated()
    :unknown => if needed is :unknown { :unknown } else { :constant }
  }
}

fn needed_of(term: Term) -> Label { needed_through(term.weight.range().as_slope(), :increasing) }

fn has_label(term: Term, labels: [Label]) -> Bool { labels[term.id].implies(needed_of(term)) }

// A part has `label` if each of `others` has the label that it needs.
data Plan { label: Label, others: List<Term> }

// `graph` has all that was shown, and `leads` say where the rest went wrong.
pub data Attempt { graph: Graph, leads: List<Lead> }

// `variable` is none if the target is a curvature.
type Descent {
  graph: read Graph,
  survey: read Survey,
  variable: Id?,
  labels: List<Label>,
  needs: List<Label>,
  plans: Map<Id, List<Plan>> = Map(),
  leads: List<Lead> = [],
}

pub fn attempt(graph: Graph, survey: Survey, target: Target, edit effort: Effort) -> Attempt {
  var labels = List<Label>()
  for part in graph.parts { labels.push(label_of(part, target, labels)) }

  variable: Id? = match target {
    :curvature(_) => none
    :direction(name, _) => graph.parts.find_where(
      part => part.operation is :variable(found, _) and found == name
    ) else panic("a formula is constant in a variable that no part uses")
  }

  var descent = Descent {
    graph,
    survey,
    variable,
    labels,
    needs: List.filled(graph.parts.size, Label.unknown),
  }

  descent.needs[graph.root()] = wanted_label(target)
  for id in reverse 0..graph.parts.size {
    for side in [Label.increasing, Label.decreasing] {
      if descent.needs[id].implies(side) and not descent.labels[id].implies(side) {
        descent.examine(id, side, edit effort)
      }
    }
  }

  Attempt { graph: carried_out(graph, target, descent.plans), leads: descent.leads }
}

// Makes plans for a part if it can, and says what's needed of the parts inside it.
fn Descent.examine(edit self, id: Id, side: Label, edit effort: Effort) {
  whole = Term { id, weight: real_of(if side is :increasing { 1.0 } else { -1.0 }) }
  terms = @examine_terms(whole, side, edit effort) catch _ { [whole] }
  for term in terms {
    if term.id != id {
      @need(term.id, needed_of(term))
    } else if @graph.parts[id].shape is some(shape) {
      for at, operand in @graph.parts[id].operands {
        @need(operand, needed_through(shape.slopes[at], side))
      }
    }
  }
}

fn Descent.need(edit self, id: Id, label: Label) { @needs[id] = @needs[id].and_also(label) }

// Returns the terms that have to be examined by themselves.
fn Descent.examine_terms(edit self, whole: Term, side: Label, edit effort: Effort) -> List<Term>
    fails OutOfEffort {
  flat = @survey.flattened(@graph, whole, term => @labels[term.id] is :constant, edit effort)
  sum = sum_of(@graph, @survey, flat, term => has_label(term, @labels), edit effort)
  leads: List<Lead> = if @variable is some(variable) {
    if sum.slope_fault(variable, edit effort) is some(lead) { [lead] } else { [] }
  } else {
    sum.bend_faults(edit effort)
  }

  if not leads.is_empty() {
    @leads.extend(leads)
    return flat.terms
  }

  @plans.get_or_insert(whole.id, []).push(Plan { label: side, others: sum.others })
  sum.others
}

fn carried_out(graph: Graph, target: Target, plans: Map<Id, List<Plan>>) -> Graph {
  var labels = List<Label>()
  graph.revised(so_far => {
    id = so_far.root()
    by_rules = label_of(so_far.parts[id], target, labels)
    labels.push(by_rules)
    for plan in try plans.get(id) {
      if plan.others.all(term => has_label(term, labels)) {
        labels[id] = labels[id].and_also(plan.label)
      }
    }

    if labels[id] == by_rules { none } else { with_label(so_far.parts[id], target, labels[id]) }
  })
}

// Returns the formula with a target that's been shown of it.
pub fn with_target(take graph: Graph, target: Target) -> Graph {
  var labeled = graph
  labeled.record(with_label(labeled.parts[labeled.root()], target, wanted_label(target)))
  labeled
}
