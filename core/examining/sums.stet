// Examines a sum's terms together, whatever their order and grouping.
//
// Each question is about one side only, such as whether the sum is convex. To ask about the other
// side, a caller negates the weights.
import ../graphs { Graph, Id }
import ../ranges { Range }
import ./effort { Effort, OutOfEffort }
import ./evaluation { Point }
import ./points
import ./quadratics { Quadratic, independent_forms }
import ./reals { Real, real_of, real_within }
import ./search { Lead }
import ./semidefinite { downhill }
import ./terms { Survey, Term, Terms }

// `others` are the terms that can't be examined here, and are left to the rules.
pub type Sum { graph: read Graph, quadratic: Quadratic, pub readonly others: List<Term> = [] }

pub fn sum_of(graph: Graph, survey: Survey, flat: Terms, edit effort: Effort) -> Sum
    fails OutOfEffort {
  var sum = Sum { graph, quadratic: Quadratic { constant: flat.constant } }
  for term in flat.terms {
    if survey.is_quadratic(term.id) {
      _ = sum.quadratic.add(graph, survey, term, edit effort)
    } else {
      sum.others.push(term)
    }
  }

  sum
}

fn Sum.name(self, variable: Id) -> Text { @graph.parts[variable].operation.symbol() }

// Returns a lead for each set of variables in which the terms that were examined may not be convex.
pub fn Sum.bend_faults(self, edit effort: Effort) -> List<Lead> fails OutOfEffort {
  var leads = List<Lead>()
  for form in independent_forms(@quadratic.form) {
    direction = downhill(form, edit effort) else continue
    leads.push(Lead { step: Map.of(direction.keys(), id => (@name(id), direction[id])) })
  }

  leads
}

// Returns a lead if the terms that were examined may fall as this variable rises.
pub fn Sum.slope_fault(self, name: Str, edit effort: Effort) -> Lead? fails OutOfEffort {
  // A quadratic's slope is a line, so it's least at a corner.
  var base = real_of(0.0), line = Map<Id, Real>()
  for id, coefficient in @quadratic.linear {
    if @name(id) == name { base = coefficient }
  }

  for (a, b), coefficient in @quadratic.form {
    if @name(a) == name {
      line[b] = if a == b { coefficient.times(real_of(2.0)) } else { coefficient }
    } else if @name(b) == name {
      line[a] = coefficient
    }
  }

  var least = copy base
  for id, coefficient in line {
    least.add(least_multiple(coefficient, @graph.range_of(id)), edit effort)
  }

  if least.is_nonnegative() { return none }
  Lead {
    center: @corner_below_zero(base, line, edit effort),
    step: Map.of_pairs([(Text(name), 1.0)]),
  }
}

// Returns a number that's at most `coefficient` times any number in the range.
fn least_multiple(coefficient: Real, range: Range) -> Real {
  end = if coefficient.is_negative() { range.high } else { range.low }
  if coefficient is :exact(_) and end.is_finite() { return coefficient.times(real_of(end)) }
  real_within(coefficient.range().times(range))
}

// Goes toward the corner where a line is least, as far as it takes for the line to be negative.
fn Sum.corner_below_zero(self, base: Real, line: Map<Id, Real>, edit effort: Effort) -> Point
    fails OutOfEffort {
  var corner = Point(), reach = 0
  while reach <= points.furthest_reach {
    before = copy corner
    var total = copy base
    for id, coefficient in line {
      number = points.toward_end(@graph.range_of(id), coefficient.is_negative(), reach)
      corner[@name(id)] = number
      total.add(coefficient.times(real_of(number)), edit effort)
    }

    if total.is_negative() or corner == before { break }
    reach += 1 + reach / 32
  }

  corner
}
