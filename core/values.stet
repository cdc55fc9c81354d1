// Works out a formula's value at a point, in ordinary floats.
import ./graphs { Graph }
import ./operations { Operation }
import ./ranges { Range, anything }
import ./writing

// `not_finite` quotes a part that's undefined at the point, or is beyond what a float can hold.
pub type NoValue = missing(Text) | out_of_range(Text, Range) | not_finite(Text)

pub NoValue is Shown {
  fn text(self) -> Text {
    match self {
      :missing(name) => "no value was given for {name}"
      :out_of_range(name, range) => "the value given for {name} isn't in {range}"
      :not_finite(part) => "{part} has no finite value there"
    }
  }
}

pub fn value_at(graph: Graph, point: Map<Text, F64>) -> F64 fails NoValue {
  for name, range in graph.variables {
    value = point.get(name) else fail NoValue.missing(name)
    if not range.has(value) { fail NoValue.out_of_range(name, range) }
  }

  var values = List<F64>(), are_ranges_trusted = true
  for id, part in graph.parts {
    value = applied(part.operation, part.operands.map(operand => values[operand]), point)
    if not value.is_finite() { fail NoValue.not_finite(writing.quoted(graph, id)) }

    // A value that rounds out of its range is put back, or it could leave the next part's domain.
    // But if a declared fact turns out to be false, so may the ranges that came from it.
    range = part.shape?.range else anything
    if part.operation is :declared(function) and function.is_surely_outside(value, range) {
      are_ranges_trusted = false
    }

    values.push(if are_ranges_trusted { value.clamp(range.low, range.high) } else { value })
  }

  values[graph.root()]
}

fn applied(operation: Operation, operands: [F64], point: Map<Text, F64>) -> F64 {
  match operation {
    :constant(value) => value
    :variable(name, _) => point[name]
    :negate => -operands[0]
    :add => operands[0] + operands[1]
    :subtract => operands[0] - operands[1]
    :multiply => operands[0] * operands[1]
    :divide => operands[0] / operands[1]
    :power(exponent) => if exponent == 0.5 { operands[0].sqrt() } else { operands[0].pow(exponent) }
    :abs => operands[0].abs()
    :exp => operands[0].exp()
    :log => operands[0].ln()
    :maximum => largest(operands)
    :minimum => -largest(operands.map(operand => -operand))
    :norm => norm(operands)
    :log_sum_exp => log_sum_exp(operands)
    :geometric_mean => operands[0].sqrt() * operands[1].sqrt()
    :declared(function) => function.value_at(operands)
    :square_over => square_over(operands[0], operands[1])
  }
}

// The ratio and the square can each overflow where the answer doesn't, but never both.
fn square_over(top: F64, bottom: F64) -> F64 {
  if bottom <= 0.0 { return F64.nan() }
  ratio = top / bottom
  if ratio.is_finite() { top * ratio } else { top * top / bottom }
}

fn largest(operands: [F64]) -> F64 { operands.max() else panic("there's an operand") }

fn norm(operands: [F64]) -> F64 {
  var length = 0.0
  for operand in operands { length = length.hypot(operand) }
  length
}

// Taking the largest operand out first keeps exp from overflowing.
fn log_sum_exp(operands: [F64]) -> F64 {
  shift = largest(operands)
  shift + operands.sum(operand => (operand - shift).exp()).ln()
}
