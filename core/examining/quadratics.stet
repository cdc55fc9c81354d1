// Multiplies out terms of degree two or less.
import ../graphs { Graph }
import ../parts { Id }
import ./effort { Effort, OutOfEffort }
import ./reals { Real, real_of }
import ./semidefinite { Form }
import ./terms { Survey, Term }

// A variable is known by the id of its part.
pub data Quadratic { constant: Real, linear: Map<Id, Real> = Map(), form: Form = Map() }

// Adds one of the terms that `Survey.flattened` gives, and returns the variables that are in it.
pub fn Quadratic.add(
  edit self,
  graph: Graph,
  survey: Survey,
  term: Term,
  edit effort: Effort,
) -> List<Id> fails OutOfEffort {
  part = graph.parts[term.id]
  (left, right, weight) = match (part.operation, part.operands[..]) {
    (:multiply, [a, b]) => (a, b, term.weight)
    (:power(_), [a]) => (a, a, term.weight)
    (:square_over, [a, b]) => {
      divisor = survey.value(b) else panic("a quadratic only divides by constants")
      (a, a, term.weight.over(divisor) else panic("a defined part's divisor isn't zero"))
    }
    (:variable(_, _), _) => {
      add_to(edit @linear, term.id, term.weight, edit effort)
      return [term.id]
    }
    else => panic("no other term is a quadratic")
  }

  first = survey.flattened(graph, Term { id: left, weight }, _ => false, edit effort)
  second =
    survey.flattened(graph, Term { id: right, weight: real_of(1.0) }, _ => false, edit effort)
  effort.spend(3 * first.terms.size * second.terms.size)
  @constant.add(first.constant.times(second.constant), edit effort)
  for (line, other) in [(first, second), (second, first)] {
    for piece in line.terms {
      add_to(edit @linear, piece.id, piece.weight.times(other.constant), edit effort)
    }
  }

  for a in first.terms {
    for b in second.terms {
      add_to(edit @form, (min(a.id, b.id), max(a.id, b.id)), a.weight.times(b.weight), edit effort)
    }
  }

  first.terms.map(piece => piece.id) + second.terms.map(piece => piece.id)
}

// A coefficient that's zero is left out.
pub fn add_to<K: Key + Copy + Owned>(
  edit coefficients: Map<K, Real>,
  key: K,
  take amount: Real,
  edit effort: Effort,
) fails OutOfEffort {
  var total = amount
  if coefficients.swap_remove(key) is some(so_far) { total.add(so_far, edit effort) }
  if not total.is_zero() { coefficients[key] = total }
}

// Splits a form into those that share no variable. It's never negative just when none of them is.
pub fn independent_forms(form: Form) -> List<Form> {
  var neighbors = Map<Id, List<Id>>()
  for (a, b), _ in form {
    neighbors.get_or_insert(a, []).push(b)
    neighbors.get_or_insert(b, []).push(a)
  }

  var forms = List<Form>(), places = Map<Id, Int>()
  for start, _ in neighbors {
    if places.has(start) { continue }
    var pending: List<Id> = [start]
    while pending.pop() is some(id) {
      if places.has(id) { continue }
      places[id] = forms.size
      pending.extend(neighbors[id])
    }

    forms.push(Form())
  }

  for (a, b), coefficient in form { forms[places[a]][(a, b)] = coefficient }
  forms
}
