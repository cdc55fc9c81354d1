// Works out a formula's value at a point, in ordinary floats.
import ./graphs { Graph }
import ./operations { Operation }
import ./ranges { Range }
import ./writing

// `not_finite` quotes a part that's undefined at the point, or is beyond what a float can hold.
pub type NoValue = missing(Text) | out_of_range(Text, Range) | not_finite(Text)

pub NoValue is Shown {
  fn text(self) -> Text {
    match self {
      :missing(name) => "no value was given for {name}"
      :out_of_range(name, range) => "the value given for {name} isn't in {range}"
      :not_finite(part) => "{part} has no finite value there"
    }
  }
}

pub fn value_at(graph: Graph, point: Map<Text, F64>) -> F64 fails NoValue {
  for name, range in graph.variables {
    value = point.get(name) else fail NoValue.missing(name)
    if not range.has(value) { fail NoValue.out_of_range(name, range) }
  }

  var values = List<F64>()
  for id, part in graph.parts {
    value = applied(part.operation, part.operands.map(operand => values[operand]), point)
    if not value.is_finite() { fail NoValue.not_finite(writing.quoted(graph, id)) }
    values.push(value)
  }

  values[graph.root()]
}

fn applied(operation: Operation, operands: [F64], point: Map<Text, F64>) -> F64 {
  match operation {
    :constant(value) => value
    :variable(name, _) => point[name]
    :negate => -operands[0]
    :add => operands[0] + operands[1]
    :subtract => operands[0] - operands[1]
    :multiply => operands[0] * operands[1]
    :divide => operands[0] / operands[1]
    :power(exponent) => if exponent == 0.5 { operands[0].sqrt() } else { operands[0].pow(exponent) }
    :abs => operands[0].abs()
    :exp => operands[0].exp()
    :log => operands[0].ln()
    :maximum => largest(operands)
    :minimum => -largest(operands.map(operand => -operand))
    :norm => norm(operands)
    :log_sum_exp => log_sum_exp(operands)
    :geometric_mean => operands[0].sqrt() * operands[1].sqrt()
    :declared(function) => function.value_at(operands)
    :square_over => if operands[1] > 0.0 {
      operands[0] * (operands[0] / operands[1])
    } else {
      F64.nan()
    }
  }
}

fn largest(operands: [F64]) -> F64 { operands.max() else panic("there's an operand") }

fn norm(operands: [F64]) -> F64 {
  var length = 0.0
  for operand in operands { length = length.hypot(operand) }
  length
}

// Taking the largest operand out first keeps exp from overflowing.
fn log_sum_exp(operands: [F64]) -> F64 {
  shift = largest(operands)
  shift + operands.sum(operand => (operand - shift).exp()).ln()
}
