// Takes a defined part apart into terms or factors, and puts such lists back together.
//
// A weight is a constant part and not a float, since rounding one would change the formula.
import ./curves
import ./graphs { Graph }
import ./operations { Operation }
import ./parts { Id }

// As a term this is `weight * base`, and as a factor it's `base ^ weight`.
pub data Weighted { base: Id, weight: Id }

// A graph that new parts are tried out in. Its last part isn't the whole formula.
pub data Draft { graph: Graph }

pub fn Draft.number(edit self, value: F64) -> Id { @graph.add(:constant(value + 0.0), []) }

// Returns a part's value, if it has only one, and a float equals that.
pub fn Draft.exact_value(self, id: Id) -> F64? {
  range = try @graph.parts[id].shape?.range
  if range.is_point() { range.low } else { none }
}

pub fn Draft.is_constant(self, id: Id) -> Bool { @graph.parts[id].curvature() is :constant }

// Returns the operand of a part, if the part applies this function of one operand.
pub fn Draft.inside(self, id: Id, function: Operation) -> Id? {
  part = @graph.parts[id]
  if part.operation == function { part.operands[0] } else { none }
}

// Adds a part, or a plain number if that's exactly the same.
pub fn Draft.apply(edit self, take operation: Operation, take operands: List<Id>) -> Id {
  id = @graph.add(operation, operands)
  if @exact_value(id) is some(value) { @number(value) } else { id }
}

pub fn Draft.plus(edit self, a: Id, b: Id) -> Id {
  if @exact_value(a) == 0.0 { return b }
  if @exact_value(b) == 0.0 { return a }
  @apply(:add, [a, b])
}

pub fn Draft.minus(edit self, a: Id, b: Id) -> Id {
  if @exact_value(b) == 0.0 { a } else { @apply(:subtract, [a, b]) }
}

pub fn Draft.times(edit self, a: Id, b: Id) -> Id {
  if @exact_value(a) == 1.0 { return b }
  if @exact_value(b) == 1.0 { return a }
  if @exact_value(a) == -1.0 { return @apply(:negate, [b]) }
  if @exact_value(b) == -1.0 { return @apply(:negate, [a]) }
  @apply(:multiply, [a, b])
}

// Adds `weight * base` to a total, and writes a negative weight as a subtraction.
fn Draft.plus_term(edit self, total: Id, term: Weighted) -> Id {
  if @exact_value(term.weight) is some(weight) and weight < 0.0 and @exact_value(total) != 0.0 {
    return @minus(total, @times(@number(-weight), term.base))
  }

  @plus(total, @times(term.weight, term.base))
}

pub fn Draft.sum_of(edit self, terms: [Weighted]) -> Id {
  var total = @number(0.0)
  for term in terms { total = @plus_term(total, term) }
  total
}

// Returns none if some exponent isn't exactly a float.
pub fn Draft.product_of(edit self, factors: [Weighted]) -> Id? {
  var product = @number(1.0)
  for factor in factors {
    exponent = try @exact_value(factor.weight)
    power = if exponent == 1.0 { factor.base } else { @apply(:power(exponent), [factor.base]) }
    product = @times(product, power)
  }

  product
}

// Returns terms that add up to a part, with each base once. The base of a constant term is 1.
pub fn Draft.terms(edit self, id: Id) -> List<Weighted> { @flattened(id, :terms) }

// Returns factors whose product is a part, with each base once.
pub fn Draft.factors(edit self, id: Id) -> List<Weighted> { @flattened(id, :factors) }

type Pieces = terms | factors

// Each part is split once, after all that use it have added to its weight.
fn Draft.flattened(edit self, root: Id, into: Pieces) -> List<Weighted> {
  var weights = Map.of_pairs([(root, @number(1.0))])
  for id in reverse 0..=root {
    weight = weights.get(id) else continue
    split = match into {
      :terms => @as_terms(id)
      :factors => @as_factors(id, weight)
    }

    pieces = split else continue

    _ = weights.swap_remove(id)
    for piece in pieces {
      share = @times(weight, piece.weight)
      weights[piece.base] = if weights.get(piece.base) is some(so_far) {
        @plus(so_far, share)
      } else {
        share
      }
    }
  }

  weights
    .map((base, weight) => Weighted { base, weight })
    .filter(piece => @exact_value(piece.weight) != 0.0)
    .sorted_by(piece => (@is_constant(piece.base), piece.base))
}

fn Draft.as_terms(edit self, id: Id) -> List<Weighted>? {
  one = @number(1.0)
  if id == one { return none }
  if @is_constant(id) { return [Weighted { base: one, weight: id }] }

  minus_one = @number(-1.0)
  part = @graph.parts[id]
  match (part.operation, part.operands[..]) {
    (:negate, [a]) => [Weighted { base: a, weight: minus_one }]
    (:add, [a, b]) => [Weighted { base: a, weight: one }, Weighted { base: b, weight: one }]
    (:subtract, [a, b]) => [
      Weighted { base: a, weight: one },
      Weighted { base: b, weight: minus_one },
    ]
    (:multiply, [a, b]) if @is_constant(a) => [Weighted { base: b, weight: a }]
    (:multiply, [a, b]) if @is_constant(b) => [Weighted { base: a, weight: b }]
    (:divide, [a, b]) if @is_constant(b) => [
      Weighted { base: a, weight: @apply(:divide, [one, b]) },
    ]
    else => none
  }
}

fn Draft.as_factors(edit self, id: Id, exponent: Id) -> List<Weighted>? {
  if @is_constant(id) { return none }
  part = @graph.parts[id]

  // A fractional exponent can't be handed to a negative operand: sqrt(x^2) isn't x.
  is_whole = @exact_value(exponent) is some(value) and curves.is_whole(value)
  if not is_whole and part.operands.any(operand => @graph.range_of(operand).low < 0.0) {
    return none
  }

  one = @number(1.0)
  minus_one = @number(-1.0)
  match (part.operation, part.operands[..]) {
    (:negate, [a]) if is_whole => [
      Weighted { base: minus_one, weight: one },
      Weighted { base: a, weight: one },
    ]
    (:multiply, [a, b]) => [Weighted { base: a, weight: one }, Weighted { base: b, weight: one }]
    (:divide, [a, b]) => [
      Weighted { base: a, weight: one },
      Weighted { base: b, weight: minus_one },
    ]
    (:power(power), [a]) => [Weighted { base: a, weight: @number(power) }]
    else => none
  }
}
