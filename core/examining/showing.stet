// Shows a goal of a defined formula, by examining its parts where they stand.
//
// A first pass goes from the whole formula down, and examines each part that lacks a label that's
// needed of it. A second goes back up, and lets the rules build on what was shown.
import ../goals { Target }
import ../graphs { Graph, knows_more }
import ../labels { Direction, Label, sides }
import ../needs { Suspects, lacking_labels, needed_through }
import ../parts { Id, Use }
import ./effort { Effort }
import ./reports { Omitted, Report, Reporter, has_label, needed_of }
import ./search { Lead }
import ./terms { Survey, Term }

// A part has `label` if each of `others` has the label that it needs.
data Plan { label: Label, others: List<Term> }

fn Plan.gives(self, side: Label, labels: [Label]) -> Bool {
  @label == side and @others.all(term => has_label(term, labels))
}

// `graph` has all that was shown. `leads` say where the rest went wrong, from the outside in.
pub data Attempt { graph: Graph, leads: List<Lead> = [], suspects: Suspects = Map() }

// The first pass, which gathers what's needed of each part, and plans for showing it.
type Descent {
  reporter: Reporter,
  needs: List<Label>,
  plans: Map<Id, List<Plan>> = Map(),
  leads: List<Lead> = [],
  suspects: Suspects = Map(),
}

pub fn attempt(graph: Graph, survey: Survey, target: Target, edit effort: Effort) -> Attempt {
  var descent = Descent {
    reporter: Reporter(graph, survey, target),
    needs: List.filled(graph.parts.size, Label.neither),
  }

  descent.needs[graph.root()] = target.label()
  for id in reverse 0..graph.parts.size {
    for side in sides {
      if descent.needs[id].implies(side) and not descent.reporter.labels[id].implies(side) {
        descent.examine(id, side, edit effort)
      }
    }
  }

  Attempt {
    graph: carried_out(graph, target, (id, side, labels) => {
      descent.plans.get(id)?.any(plan => plan.gives(side, labels)) else false
    }),
    leads: descent.leads,
    suspects: descent.suspects,
  }
}

// Examines each piece of a sum by itself, just as it's grouped, from the inside out.
//
// `attempt` goes straight from a sum to its terms, and multiplies any factor into each of them. If
// that has to be rounded, it can lose what's plain of the pieces, as it does in
// exp(-1) * (x^2 - 2*x*y + y^2). Here a sum of positive multiples has any label that its pieces do.
//
// `best` is `graph` with all that's been shown of it since. Pieces are only left out of a sum for
// the labels that they have in `graph`, so each is examined just as it would be alone.
pub fn piece_by_piece(
  graph: Graph,
  best: Graph,
  survey: Survey,
  target: Target,
  edit effort: Effort,
) -> Graph {
  reporter = Reporter(graph, survey, target)
  lacking = lacking_labels(best, target.labels_in(best), target.label())
  has_findings = graph.parts.any(part => part.finding is not none)
  tries: List<Omitted> = if has_findings {
    [:labeled, :nothing, :shown]
  } else {
    [:labeled, :nothing]
  }

  carried_out(best, target, (id, side, labels) => {
    lacking[id].implies(side)
      and reporter
        .reports(id, side, tries, report => report.is_enough_with(labels), edit effort)
        .any(report => report.is_enough_with(labels))
  })
}

// Makes plans for a part if it can, and says what's needed of the parts inside it.
fn Descent.examine(edit self, id: Id, side: Label, edit effort: Effort) {
  reports = @reporter.reports(id, side, [:labeled, :nothing], leaves_no_work, edit effort)
  for report in reports { @plan(id, side, report) }

  report = reports.last_where(tried => tried.is_settled) else reports[reports.size - 1]
  @leads.extend(report.leads)
  if report.suspects.any(term => term.id == id) {
    for use in @reporter.graph.parts[id].uses() {
      @need(use.operand, needed_through(use.slope, side))
    }
  } else if report.is_settled or @reporter.variable is none {
    for term in report.suspects {
      use = Use { operand: term.id, slope: term.weight.as_slope().through(side.direction) }
      @suspects.get_or_insert(id, []).push(use)
    }
  }
}

fn leaves_no_work(report: Report) -> Bool { report.is_settled and report.suspects.is_empty() }

fn Descent.plan(edit self, id: Id, side: Label, report: Report) {
  if report.is_settled {
    @plans.get_or_insert(id, []).push(Plan { label: side, others: report.suspects })
  }

  for term in report.suspects {
    if term.id != id { @need(term.id, needed_of(term)) }
  }
}

fn Descent.need(edit self, id: Id, label: Label) { @needs[id] = @needs[id].and_also(label) }

// `is_shown` is asked about each label that the rules don't give a part, once the parts before it
// have theirs.
fn carried_out(graph: Graph, target: Target, is_shown: fn(Id, Label, [Label]) -> Bool) -> Graph {
  var labels = List<Label>(), directions = List<Direction>()
  graph.revised(so_far => {
    id = so_far.root()
    by_rules = target.label_of(so_far.parts[id], directions)
    labels.push(by_rules)
    for side in sides {
      if not by_rules.implies(side) and is_shown(id, side, labels) {
        labels[id] = labels[id].and_also(side)
      }
    }

    directions.push(labels[id].direction)
    if labels[id] == by_rules { none } else { target.finding(labels[id]) }
  })
}

// Returns the formula with a target that's been shown of it.
pub fn with_target(take graph: Graph, target: Target) -> Graph {
  claim knows_more(result, old graph)

  var labeled = graph
  labeled.record(target.finding(target.label()))
  labeled
}
