// Works out what's certain of a formula's exact value at a point.
import ../curves { is_whole }
import ../declared { Definition }
import ../graphs { Graph }
import ../operations { Operand, Operation }
import ../parts { Id }
import ../ranges { Range, anything, nonnegative, positive }
import ./effort { Effort, OutOfEffort }
import ./reals { Real, few_factors, real_of, real_within }

pub type Point = Map<Text, F64>

// `undefined` has a part that surely has no value. `unsure` means that some part may have none.
pub type Outcome = value(Real) | undefined(Id) | unsure

// Which whole powers are multiplied out: just the `short` ones, which have a few factors, or those
// of `any_length` that stay exact, which can be slow. The rest are bounded by the rules.
pub type Powers = short | any_length

// `constant_powers` is for the parts that are constant. With `any_length`, they're as exact as they
// are in a quadratic.
pub data Evaluator { graph: read Graph, constant_powers: Powers = :short }

pub fn Evaluator.outcome_at(self, point: Point, edit effort: Effort) -> Outcome fails OutOfEffort {
  var values = List<Real?>()
  for id, part in @graph.parts {
    operands = part.operands.filter_map(operand => values[operand])
    effort.spend(cost_of(part.operation, operands))
    if part.operation is :variable(name, _) {
      values.push(real_of(point[name]))
    } else if operands.size < part.operands.size {
      values.push(none)
    } else {
      for at, operand in operands {
        if is_surely_outside(operand, accepted(part.operation, at)) { return :undefined(id) }
      }

      powers: Powers = if part.curvature() is :constant { @constant_powers } else { :short }
      values.push(applied(part.operation, operands, powers))
    }
  }

  :value(values[@graph.root()] else return :unsure)
}

// An operation accepts an operand that's in any one of these ranges.
pub fn accepted(operation: Operation, at: Int) -> List<Range> {
  nonzero: List<Range> = [positive, positive.negated()]
  match operation {
    :divide if at == 1 => nonzero
    :power(exponent) if is_whole(exponent) => if exponent < 0.0 { nonzero } else { [anything] }
    :power(exponent) => [if exponent < 0.0 { positive } else { nonnegative }]
    :log => [positive]
    :geometric_mean => [nonnegative]
    :square_over if at == 1 => [positive]
    :declared(function) => [function.domain[at]]
    else => [anything]
  }
}

pub fn is_surely_outside(value: Real, ranges: [Range]) -> Bool {
  not ranges.has(anything) and ranges.all(range => range.overlap(value.range()) is none)
}

pub fn cost_of(operation: Operation, operands: [Real]) -> Int {
  repeats = match operation {
    :negate | :add | :subtract | :multiply | :divide | :abs | :maximum | :minimum => 1
    :power(exponent) => exponent.abs().to_int(1, few_factors) else 10
    :declared(_) => 40
    else => 10
  }

  5 + repeats * operands.sum(operand => operand.cost())
}

// Returns none if the operands may be outside the operation's domain.
pub fn applied(operation: Operation, operands: [Real], powers: Powers) -> Real? {
  if operands.all(operand => operand is :exact(_))
      and by_arithmetic(operation, operands, powers) is some(value) {
    return value
  }

  inputs = operands.map(operand => operand.range())
  if operation is :declared(function) { return real_within(try declared_range(function, inputs)) }
  behavior = try operation.behavior(inputs.map(range => Operand { range, curvature: :constant }))
  real_within(behavior.range)
}

fn by_arithmetic(operation: Operation, operands: [Real], powers: Powers) -> Real? {
  match (operation, operands) {
    (:constant(value), _) => real_of(value)
    (:negate, [a]) => a.negated()
    (:add, [a, b]) => a.plus(b)
    (:subtract, [a, b]) => a.minus(b)
    (:multiply, [a, b]) => a.times(b)
    (:divide, [a, b]) => a.over(b)
    (:square_over, [a, b]) if b.is_positive() => a.times(a).over(b)
    (:abs, [a]) => if a.is_negative() { a.negated() } else { a }
    (:maximum, _) => largest(operands)
    (:minimum, _) => largest(operands.map(operand => operand.negated()))?.negated()
    (:power(exponent), [a]) if powers is :any_length or exponent.abs() <= F64(few_factors) =>
      a.power(exponent)
    else => none
  }
}

fn largest(operands: [Real]) -> Real? {
  var leader = operands[0]
  for operand in operands[1..] {
    lead = leader.minus(operand)
    if lead.is_negative() { leader = operand } else if not lead.is_nonnegative() { return none }
  }

  leader
}

// A declared function can only be computed at floats. So where an operand is between two floats,
// the computed values only count if a fact gives that operand's direction.
fn declared_range(function: Definition, inputs: [Range]) -> Range? {
  behavior = try function.behavior(inputs)
  var lowest = List<F64>(), highest = List<F64>()
  for at, input in inputs {
    slope = behavior.slopes[at]
    is_ordered = slope is not :unknown and input.has(input.low) and input.has(input.high)
    if not input.is_point() and not is_ordered { return behavior.range }
    lowest.push(if slope.is_increasing { input.low } else { input.high })
    highest.push(if slope.is_increasing { input.high } else { input.low })
  }

  low = function.bracket(function.value_at(lowest)).down
  high = function.bracket(function.value_at(highest)).up
  behavior.range.overlap(ranges.between(low, high) catch _ { return none })
}
