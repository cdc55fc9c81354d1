// Examines the terms of one part of a defined formula, for one side of a label.
import ../goals { Target }
import ../graphs { Graph }
import ../labels { Label }
import ../needs { needed_through }
import ../parts { Id }
import ./effort { Effort }
import ./reals { real_of }
import ./search { Lead }
import ./sums { sum_of }
import ./terms { Survey, Term }

// A term is weighted so that it has to go up, and this is what that needs of its part.
pub fn needed_of(term: Term) -> Label { needed_through(term.weight.as_slope(), :up) }

pub fn has_label(term: Term, labels: [Label]) -> Bool { labels[term.id].implies(needed_of(term)) }

// Which of the pieces that have the label are left out of a sum: all of them, none, or just those
// that were examined before.
pub type Omitted = labeled | nothing | shown

// What came of examining a part's terms. If they're settled, the part has its label once each of
// `suspects` does. `is_partial` says that pieces with the label were left out.
pub data Report { is_settled: Bool, is_partial: Bool, suspects: List<Term>, leads: List<Lead> = [] }

// Says whether the part has its label, now that the parts inside it have these.
pub fn Report.is_enough_with(self, labels: [Label]) -> Bool {
  @is_settled and @suspects.all(term => has_label(term, labels))
}

// `variable` is none if the target is a curvature. `labels` are those that the parts start with.
pub type Reporter {
  pub readonly graph: read Graph,
  survey: read Survey,
  pub readonly variable: Id?,
  pub readonly labels: List<Label>,
}

pub fn Reporter.new(graph: Graph, survey: Survey, target: Target) -> Reporter {
  variable: Id? = match target {
    :curvature(_) => none
    :direction(name, _) => graph.parts.find_where(part => part.is_variable(name))
      else panic("a formula is constant in a variable that no part uses")
  }

  Reporter { graph, survey, variable, labels: target.labels_in(graph) }
}

// Returns a report for each of `tries` in turn, until one is enough.
//
// Pieces that have the label may be hard to take apart, so the first try is without them. The
// others put them back, since they may be what makes up for the rest.
pub fn Reporter.reports(
  self,
  id: Id,
  side: Label,
  tries: [Omitted],
  is_enough: fn(Report) -> Bool,
  edit effort: Effort,
) -> List<Report> {
  require tries.first() == :labeled

  whole = Term { id, weight: real_of(if side is :up { 1.0 } else { -1.0 }) }
  var reports = List<Report>()
  for at, omitted in tries {
    reports.push(@report(whole, omitted, edit effort))
    has_pieces_to_put_back = reports[0].is_partial
    if is_enough(reports[at]) or not has_pieces_to_put_back { break }
  }

  reports
}

// This takes at most half of the effort that's left, so that there's some for what's tried next.
fn Reporter.report(self, whole: Term, omitted: Omitted, edit effort: Effort) -> Report {
  var share = Effort { left: effort.left / 2 }, is_partial = false
  effort.left -= share.left
  report = {
    flat = @survey.flattened(@graph, whole, term => {
      if @labels[term.id] is :both { return true }
      is_skipped = has_label(term, @labels) and match omitted {
        :labeled => true
        :nothing => false
        :shown => @graph.parts[term.id].finding is not none
      }

      is_partial = is_partial or is_skipped
      is_skipped
    }, edit share)

    sum = sum_of(@graph, @survey, flat, term => has_label(term, @labels), edit share)
    faults = if @variable is some(id) {
      sum.slope_faults(id, edit share)
    } else {
      sum.bend_faults(edit share)
    }

    Report {
      is_settled: faults.leads.is_empty(),
      is_partial,
      suspects: sum.suspects(faults),
      leads: faults.leads,
    }
  } catch _ {
    Report { is_settled: false, is_partial, suspects: [whole] }
  }

  effort.left += share.left
  report
}
