// Shows a goal of a defined formula, by examining its parts where they stand.
//
// A first pass goes from the whole formula down, and examines each part that lacks a label that's
// needed of it. A second goes back up, and lets the rules build on what was shown.
import ../goals { Target }
import ../graphs { Graph, knows_more }
import ../labels { Direction, Label, sides }
import ../needs { Suspects, lacking_labels, needed_through }
import ../parts { Id, Use }
import ./effort { Effort }
import ./reals { real_of }
import ./search { Lead }
import ./sums { sum_of }
import ./terms { Survey, Term }

fn needed_of(term: Term) -> Label { needed_through(term.weight.as_slope(), :up) }

fn has_label(term: Term, labels: [Label]) -> Bool { labels[term.id].implies(needed_of(term)) }

// A part has `label` if each of `others` has the label that it needs.
data Plan { label: Label, others: List<Term> }

fn Plan.gives(self, side: Label, labels: [Label]) -> Bool {
  @label == side and @others.all(term => has_label(term, labels))
}

// `graph` has all that was shown. `leads` say where the rest went wrong, from the outside in.
pub data Attempt { graph: Graph, leads: List<Lead> = [], suspects: Suspects = Map() }

// `variable` is none if the target is a curvature.
type Descent {
  graph: read Graph,
  survey: read Survey,
  variable: Id?,
  labels: List<Label>,
  needs: List<Label>,
  plans: Map<Id, List<Plan>> = Map(),
  leads: List<Lead> = [],
  suspects: Suspects = Map(),
}

fn Descent.new(graph: Graph, survey: Survey, target: Target) -> Descent {
  variable: Id? = match target {
    :curvature(_) => none
    :direction(name, _) => graph.parts.find_where(
      part => part.operation is :variable(found, _) and found == name
    ) else panic("a formula is constant in a variable that no part uses")
  }

  Descent {
    graph,
    survey,
    variable,
    labels: target.labels_in(graph),
    needs: List.filled(graph.parts.size, Label.neither),
  }
}

pub fn attempt(graph: Graph, survey: Survey, target: Target, edit effort: Effort) -> Attempt {
  var descent = Descent(graph, survey, target)
  descent.needs[graph.root()] = target.label()
  for id in reverse 0..graph.parts.size {
    for side in sides {
      if descent.needs[id].implies(side) and not descent.labels[id].implies(side) {
        descent.examine(id, side, edit effort)
      }
    }
  }

  Attempt {
    graph: carried_out(graph, target, (id, side, labels) => {
      descent.plans.get(id)?.any(plan => plan.gives(side, labels)) else false
    }),
    leads: descent.leads,
    suspects: descent.suspects,
  }
}

// Examines each piece of a sum by itself, just as it's grouped, from the inside out.
//
// `attempt` goes straight from a sum to its terms, and multiplies any factor into each of them. If
// that has to be rounded, it can lose what's plain of the pieces, as it does in
// exp(-1) * (x^2 - 2*x*y + y^2). Here a sum of positive multiples has any label that its pieces do.
//
// `best` is `graph` with all that's been shown of it since. Pieces are only left out of a sum for
// the labels that they have in `graph`, so each is examined just as it would be alone.
pub fn piece_by_piece(
  graph: Graph,
  best: Graph,
  survey: Survey,
  target: Target,
  edit effort: Effort,
) -> Graph {
  descent = Descent(graph, survey, target)
  lacking = lacking_labels(best, target.labels_in(best), target.label())
  has_findings = graph.parts.any(part => part.finding is not none)
  carried_out(best, target, (id, side, labels) => {
    if not lacking[id].implies(side) { return false }
    for omitted in Omitted.all {
      if omitted is :shown and not has_findings { break }
      report = descent.report(term_for(id, side), omitted, edit effort)
      if report.is_settled and report.suspects.all(term => has_label(term, labels)) { return true }
      if omitted is :labeled and not report.is_partial { break }
    }

    false
  })
}

// The term that has to be convex or increasing, for a part to have this label.
fn term_for(id: Id, side: Label) -> Term {
  Term { id, weight: real_of(if side is :up { 1.0 } else { -1.0 }) }
}

// Which of the pieces that have the label are left out of a sum: all of them, none, or just those
// that were examined before.
type Omitted = labeled | nothing | shown

// What came of examining a part's terms. If they're settled, the part has its label once each of
// `suspects` does. `is_partial` says that pieces with the label were left out.
data Report { is_settled: Bool, is_partial: Bool, suspects: List<Term>, leads: List<Lead> = [] }

// Makes plans for a part if it can, and says what's needed of the parts inside it.
fn Descent.examine(edit self, id: Id, side: Label, edit effort: Effort) {
  whole = term_for(id, side)

  // Pieces that have the label may be hard to take apart, so it's first tried without them. They're
  // put back if that leaves any work, since they may be what makes up for the rest.
  var report = @report(whole, :labeled, edit effort)
  @plan(id, side, report)
  if report.is_partial and not (report.is_settled and report.suspects.is_empty()) {
    full = @report(whole, :nothing, edit effort)
    @plan(id, side, full)
    if full.is_settled or not report.is_settled { report = full }
  }

  @leads.extend(report.leads)
  if report.suspects.any(term => term.id == id) {
    slopes = @graph.parts[id].shape?.slopes else panic("the formula is defined")
    for at, operand in @graph.parts[id].operands {
      @need(operand, needed_through(slopes[at], side))
    }
  } else if report.is_settled or @variable is none {
    for term in report.suspects {
      use = Use { operand: term.id, slope: term.weight.as_slope().through(side.direction) }
      @suspects.get_or_insert(id, []).push(use)
    }
  }
}

fn Descent.plan(edit self, id: Id, side: Label, report: Report) {
  if report.is_settled {
    @plans.get_or_insert(id, []).push(Plan { label: side, others: report.suspects })
  }

  for term in report.suspects {
    if term.id != id { @need(term.id, needed_of(term)) }
  }
}

fn Descent.need(edit self, id: Id, label: Label) { @needs[id] = @needs[id].and_also(label) }

// This takes at most half of the effort that's left, so that there's some for what's tried next.
fn Descent.report(self, whole: Term, omitted: Omitted, edit effort: Effort) -> Report {
  var share = Effort { left: effort.left / 2 }, is_partial = false
  effort.left -= share.left
  report = {
    flat = @survey.flattened(@graph, whole, term => {
      if @labels[term.id] is :both { return true }
      is_skipped = has_label(term, @labels) and match omitted {
        :labeled => true
        :nothing => false
        :shown => @graph.parts[term.id].finding is not none
      }

      is_partial = is_partial or is_skipped
      is_skipped
    }, edit share)

    sum = sum_of(@graph, @survey, flat, term => has_label(term, @labels), edit share)
    faults = if @variable is some(id) {
      sum.slope_faults(id, edit share)
    } else {
      sum.bend_faults(edit share)
    }

    Report {
      is_settled: faults.leads.is_empty(),
      is_partial,
      suspects: sum.suspects(faults),
      leads: faults.leads,
    }
  } catch _ {
    Report { is_settled: false, is_partial, suspects: [whole] }
  }

  effort.left += share.left
  report
}

// `is_shown` is asked about each label that the rules don't give a part, once the parts before it
// have theirs.
fn carried_out(graph: Graph, target: Target, is_shown: fn(Id, Label, [Label]) -> Bool) -> Graph {
  var labels = List<Label>(), directions = List<Direction>()
  graph.revised(so_far => {
    id = so_far.root()
    by_rules = target.label_of(so_far.parts[id], directions)
    labels.push(by_rules)
    for side in sides {
      if not by_rules.implies(side) and is_shown(id, side, labels) {
        labels[id] = labels[id].and_also(side)
      }
    }

    directions.push(labels[id].direction)
    if labels[id] == by_rules { none } else { target.finding(labels[id]) }
  })
}

// Returns the formula with a target that's been shown of it.
pub fn with_target(take graph: Graph, target: Target) -> Graph {
  claim knows_more(result, old graph)

  var labeled = graph
  labeled.record(target.finding(target.label()))
  labeled
}
