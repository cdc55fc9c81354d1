// Tells what kind of formula each part is, and takes a part apart into weighted terms.
import ../entropy
import ../graphs { Graph }
import ../operations { Operation }
import ../parts { Id, Part, is_later }
import ../ranges { Range }
import ./effort { Effort, OutOfEffort }
import ./evaluation { applied, cost_of }
import ./reals { Real, real_of, real_within }
import ./series { has_series }

// `degree` is `beyond_quadratic` for anything but a polynomial of degree two or less. Only a
// constant has a `value`. A part has a `variable` if that's its only one, and all of its operations
// have series.
data Kind { degree: Int, value: Real? = none, variable: Id? = none }

const beyond_quadratic = 3

// The kinds of a graph's first parts. They stay true as findings are added to it.
pub type Survey { kinds: List<Kind>, x_log_x: Operation }

pub fn Survey.new() -> Survey { Survey { kinds: [], x_log_x: entropy.x_log_x() } }

pub fn Survey.catch_up(edit self, graph: Graph, edit effort: Effort) {
  while @kinds.size < graph.parts.size {
    @kinds.push(@kind_of(graph.parts[@kinds.size], edit effort))
  }
}

pub fn Survey.is_quadratic(self, id: Id) -> Bool { @kinds[id].degree < beyond_quadratic }

pub fn Survey.value(self, id: Id) -> Real? { @kinds[id].value }

pub fn Survey.variable(self, id: Id) -> Id? { @kinds[id].variable }

fn Survey.kind_of(self, part: Part, edit effort: Effort) -> Kind {
  shape = part.shape else return Kind { degree: beyond_quadratic }
  if shape.curvature is :constant {
    return Kind {
      degree: 0,
      value: @exact_constant(part, shape.range, edit effort) else real_within(shape.range),
    }
  }

  if part.operation is :variable(_, _) { return Kind { degree: 1, variable: @kinds.size } }

  degree = match (part.operation, part.operands.map(id => @kinds[id].degree)[..]) {
    (:negate, [a]) | (:divide, [a, 0]) => a
    (:add | :subtract, [a, b]) => max(a, b)
    (:multiply, [a, b]) => a + b
    (:power(exponent), [a]) if exponent == 1.0 => a
    (:power(exponent), [a]) if exponent == 2.0 => 2 * a
    (:square_over, [a, 0]) => 2 * a
    else => beyond_quadratic
  }

  Kind { degree: min(degree, beyond_quadratic), variable: @only_variable(part) }
}

fn Survey.only_variable(self, part: Part) -> Id? {
  varying = part.operands.filter(id => @kinds[id].value is none)
  variable = try @variable(try varying.first())
  is_alone = varying.all(id => @variable(id) == variable)
  if is_alone and has_series(part.operation, @x_log_x) { variable } else { none }
}

// A constant such as 1 / 3 has an exact value, although its range is wider than a point.
fn Survey.exact_constant(self, part: Part, range: Range, edit effort: Effort) -> Real? {
  if range.is_point() { return none }
  operands = part.operands.filter_map(id => @kinds[id].value)
  if operands.size < part.operands.size { return none }
  effort.spend(cost_of(part.operation, operands)) catch _ { return none }
  value = try applied(part.operation, operands, :any_length)
  if value is :exact(_) and value.range().overlap(range) is not none { value } else { none }
}

pub data Term { id: Id, weight: Real }

pub fn Term.times(self, factor: Real) -> Term { Term { id: @id, weight: @weight.times(factor) } }

// `constant` plus each of the terms, none of which is a constant, a sum or a multiple.
pub data Terms { constant: Real, terms: List<Term> }

// Takes a term apart, and leaves out any piece for which `is_ignored` is true. Each part is split
// once, after all that use it have added to its weight.
pub fn Survey.flattened(
  self,
  graph: Graph,
  whole: Term,
  is_ignored: fn(Term) -> Bool,
  edit effort: Effort,
) -> Terms fails OutOfEffort {
  var flat = Terms { constant: real_of(0.0), terms: [] }
  var weights = Map.of_pairs([(whole.id, whole.weight)]), pending = Heap<Id>()
  pending.push(whole.id, is_later)
  while pending.pop(is_later) is some(id) {
    term = Term { id, weight: weights.swap_remove(id) else panic("a pending part has a weight") }
    effort.spend(term.weight.cost())
    if term.weight.is_zero() or is_ignored(term) { continue }
    if @kinds[id].value is some(value) {
      flat.constant.add(term.weight.times(value), edit effort)
    } else if @pieces_of(graph.parts[id], term.weight) is some(pieces) {
      for piece in take pieces {
        if edit weights.get(piece.id) is some(weight) {
          weight.add(piece.weight, edit effort)
        } else {
          pending.push(piece.id, is_later)
          weights[piece.id] = piece.weight
        }
      }
    } else {
      flat.terms.push(term)
    }
  }

  flat
}

// Returns a term with the same sign as a multiple, but with its factors taken off. Returns none if
// it has no factor but 1 or -1, or one whose sign isn't known.
pub fn Survey.unscaled(self, graph: Graph, multiple: Term, edit effort: Effort) -> Term?
    fails OutOfEffort {
  var term = multiple
  while @pieces_of(graph.parts[term.id], term.weight) is some([piece]) {
    effort.spend(piece.weight.cost())
    term = piece
  }

  sign = real_of(if term.weight.is_negative() { -1.0 } else { 1.0 })
  if term.weight == sign or not term.weight.times(sign).is_positive() { return none }
  Term { id: term.id, weight: sign }
}

fn Survey.pieces_of(self, part: Part, weight: Real) -> List<Term>? {
  match (part.operation, part.operands[..]) {
    (:negate, [a]) => [Term { id: a, weight: weight.negated() }]
    (:add, [a, b]) => [Term { id: a, weight }, Term { id: b, weight }]
    (:subtract, [a, b]) => [Term { id: a, weight }, Term { id: b, weight: weight.negated() }]
    (:multiply, [a, b]) if @value(a) is some(factor) => [
      Term { id: b, weight: weight.times(factor) },
    ]
    (:multiply, [a, b]) => [Term { id: a, weight: weight.times(try @value(b)) }]
    (:divide, [a, b]) => [Term { id: a, weight: try weight.over(try @value(b)) }]
    (:power(exponent), [a]) if exponent == 1.0 => [Term { id: a, weight }]
    else => none
  }
}
