// Shows that a part's values are within a range that's narrower than the rules give it.
import ../graphs { Graph }
import ../parts { Id }
import ../ranges { Range, spanning }
import ../rounding { infinity }
import ./effort { Effort, OutOfEffort }
import ./evaluation { Point }
import ./profiles { Aim, profile_of }
import ./quadratics { Quadratic, independent_forms }
import ./reals { real_of }
import ./semidefinite { Form, downhill }
import ./terms { Survey, Term, Terms }

// Says whether all the values of the graph's root are surely in `allowed`. If not, `worst` may be
// left with the coordinates of a point where the root comes nearest to leaving.
pub fn is_confined(
  graph: Graph,
  survey: Survey,
  allowed: Range,
  edit worst: Point,
  edit effort: Effort,
) -> Bool fails OutOfEffort {
  // The high end is the low end of the negation.
  for (sign, side) in [(1.0, allowed), (-1.0, allowed.negated())] {
    wanted = spanning(side.low, infinity, side.excludes_zero and side.low == 0.0)
    if graph.range_of(graph.root()).times(spanning(sign, sign)).is_within(wanted) { continue }

    root = Term { id: graph.root(), weight: real_of(sign) }
    if is_floor(graph, survey, root, wanted, edit worst, edit effort) { continue }

    // A factor can't change a sign, but rounding it into each term can hide one.
    if wanted.low != 0.0 { return false }
    unscaled = survey.unscaled(graph, root, edit effort) else return false
    var unused = Point()
    if not is_floor(graph, survey, unscaled, wanted, edit unused, edit effort) { return false }
  }

  true
}

fn is_floor(
  graph: Graph,
  survey: Survey,
  whole: Term,
  wanted: Range,
  edit worst: Point,
  edit effort: Effort,
) -> Bool fails OutOfEffort {
  flat = survey.flattened(graph, whole, _ => false, edit effort)
  by_variable(graph, survey, flat, :within(wanted), edit worst, edit effort).is_within(wanted)
    or is_floor_of_quadratic(graph, survey, flat, wanted, edit effort)
}

// Bounds the terms in each variable together, and takes the range of any other term as it is.
fn by_variable(
  graph: Graph,
  survey: Survey,
  flat: Terms,
  aim: Aim,
  edit worst: Point,
  edit effort: Effort,
) -> Range fails OutOfEffort {
  var total = flat.constant.range(), groups = Map<Id, List<Term>>()
  for term in flat.terms {
    if survey.variable(term.id) is some(variable) {
      groups.get_or_insert(variable, []).push(term)
    } else {
      total = total.plus(term.weight.range().times(graph.range_of(term.id)))
    }
  }

  // The last variable only has to make up what the others leave, so it needs no tight bound.
  for position, variable in groups.keys() {
    var profile =
      profile_of(graph, survey, variable, groups[variable], spanning(0.0, 0.0), edit effort)
    is_last = position == groups.size - 1 and aim is :within(_)
    if is_last { profile.add(total) }
    found = profile.floor(:value, if is_last { aim } else { :tight }, edit effort)
    worst[graph.parts[variable].operation.symbol()] = found.at
    total = if is_last { found.bound } else { total.plus(found.bound) }
  }

  total
}

// A quadratic is never negative just when a form is: the one that has one more variable in place
// of 1.
fn is_floor_of_quadratic(
  graph: Graph,
  survey: Survey,
  flat: Terms,
  wanted: Range,
  edit effort: Effort,
) -> Bool fails OutOfEffort {
  var quadratic = Quadratic { constant: flat.constant.minus(real_of(wanted.low)) }
  var others = Terms { constant: real_of(0.0), terms: [] }, unused = Point()
  for term in flat.terms {
    if survey.is_quadratic(term.id) {
      _ = quadratic.add(graph, survey, term, edit effort)
    } else {
      others.terms.push(term)
    }
  }

  if quadratic.form.is_empty() and not others.terms.is_empty() { return false }
  rest = by_variable(graph, survey, others, :tight, edit unused, edit effort)
  if not rest.low.is_finite() { return false }

  one: Id = graph.parts.size
  var form = take quadratic.form
  for variable, coefficient in quadratic.linear { form[(variable, one)] = coefficient }
  constant = quadratic.constant.plus(real_of(rest.low))
  form[(one, one)] = constant
  if not is_semidefinite(form, edit effort) { return false }
  if wanted.has(wanted.low) { return true }

  // To be above zero, it has to stay that way when a little is taken off.
  for bits in [1, 10, 50] {
    margin = constant.range().low.ldexp(-bits)
    form[(one, one)] = constant.minus(real_of(margin))
    if margin > 0.0 and is_semidefinite(form, edit effort) { return true }
  }

  false
}

fn is_semidefinite(form: Form, edit effort: Effort) -> Bool fails OutOfEffort {
  independent_forms(form).all(block => downhill(block, edit effort) is none)
}
