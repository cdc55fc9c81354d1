// Each operation's domain, and the range that each arithmetic one states for itself.
import ../curves { can_be_raised }
import ../declared { are_within }
import ../operations { Operand, Operation }
import ../ranges { Range }
import ./arithmetic {
  a_product_is_in_its_range, a_product_narrows, a_quotient_is_in_its_range, a_quotient_narrows,
  a_sum_is_in_its_range, a_sum_narrows, holds_answer, is_product, is_quotient, is_sum,
}
import ./extremes { Extreme, is_extreme_range }
import ./order { product_of, quotient_of, rounding_keeps_order, sum_of }
import ./own_facts { is_arithmetic, ranges_of }

pub spec fn is_in_domain(operation: Operation, inputs: [Operand]) -> Bool {
  match (operation, ranges_of(inputs)) {
    (:divide, [_, b, ..]) => b.excludes_zero
    (:power(exponent), [a, ..]) => can_be_raised(a, exponent)
    (:log, [a, ..]) => a.low >= 0.0 and a.excludes_zero
    (:geometric_mean, [a, b, ..]) => a.low >= 0.0 and b.low >= 0.0
    (:square_over, [_, b, ..]) => b.low >= 0.0 and b.excludes_zero
    (:declared(function), ranges) => are_within(ranges, function.domain)
    else => true
  }
}

// `Operation.behavior` claims this of its range. It says nothing of an operation that isn't listed.
pub spec fn is_range_of(range: Range, operation: Operation, inputs: [Operand]) -> Bool {
  match (operation, ranges_of(inputs)) {
    (:constant(value), _) => range.low == value and range.high == value
    (:variable(_, declared), _) => range == declared
    (:negate, [a, ..]) => range == a.negated()
    (:add, [a, b, ..]) => is_sum(range, a, b)
    (:subtract, [a, b, ..]) => is_sum(range, a, b.negated())
    (:multiply, [a, b, ..]) => is_product(range, a, b)
    (:divide, [a, b, ..]) => is_quotient(range, a, b)
    (:power(exponent), [a, ..]) if exponent == 2.0 => is_product(range, a.abs(), a.abs())
    (:abs, [a, ..]) => range == a.abs()
    (:maximum, ranges) => is_extreme_range(range, ranges, :maximum)
    (:minimum, ranges) => is_extreme_range(range, ranges, :minimum)
    else => not is_arithmetic(operation)
  }
}

// Says that a range has an operation's exact answer for these operands.
spec fn has_answer(range: Range, operation: Operation, values: [F64]) -> Bool {
  match (operation, values) {
    (:negate, [x, ..]) => range.has(-x)
    (:add, [x, y, ..]) => holds_answer(range, sum_of(x, y), x == -y)
    (:subtract, [x, y, ..]) => holds_answer(range, sum_of(x, -y), x == y)
    (:multiply, [x, y, ..]) => holds_answer(range, product_of(x, y), x == 0.0 or y == 0.0)
    (:divide, [x, y, ..]) =>
      holds_answer(range, if y > 0.0 { quotient_of(x, y) } else { quotient_of(-x, -y) }, x == 0.0)
    (:power(_), [x, ..]) => holds_answer(range, product_of(x.abs(), x.abs()), x == 0.0)
    (:abs, [x, ..]) => range.has(x.abs())
    (:maximum, _) => every x in values {
      range.has(x) or any y in values { y > x }
    }
    (:minimum, _) => every x in values {
      range.has(x) or any y in values { y < x }
    }
    else => false
  }
}

pub proof fn an_answer_is_in_its_range(
  range: Range,
  operation: Operation,
  inputs: [Operand],
  values: [F64],
) {
  require rounding_keeps_order(), is_arithmetic(operation), is_range_of(range, operation, inputs)
  require values.size == inputs.size, every at, input in inputs { input.range.has(values[at]) }

  claim has_answer(range, operation, values)

  if operation is :maximum | :minimum { return }
  spec (a, x) = (inputs[0].range, values[0])
  if operation is :power(_) {
    a_product_is_in_its_range(range, a.abs(), a.abs(), x.abs(), x.abs())
  }

  if inputs.size == 1 { return }

  spec (b, y) = (inputs[1].range, values[1])

  // Each operation of two operands has its lemma in arithmetic.stet.
  if operation is :add { a_sum_is_in_its_range(range, a, b, x, y) }
  if operation is :subtract { a_sum_is_in_its_range(range, a, b.negated(), x, -y) }

  // The prover can do without this one, but the list would look incomplete.
  if operation is :multiply { a_product_is_in_its_range(range, a, b, x, y) }
  if operation is :divide { a_quotient_is_in_its_range(range, a, b, x, y) }
}

proof fn an_abs_narrows(range: Range, wide: Range) {
  require range.is_within(wide)

  claim range.abs().is_within(wide.abs())
}

proof fn an_extreme_narrows(
  range: Range,
  inputs: [Range],
  wide: Range,
  wide_inputs: [Range],
  extreme: Extreme,
) {
  require is_extreme_range(range, inputs, extreme), is_extreme_range(wide, wide_inputs, extreme)
  require inputs.size == wide_inputs.size, are_within(inputs, wide_inputs)

  claim range.is_within(wide)
}

pub proof fn an_arithmetic_range_narrows(
  operation: Operation,
  range: Range,
  inputs: [Operand],
  wide: Range,
  wide_inputs: [Operand],
) {
  require rounding_keeps_order(), is_arithmetic(operation)
  require is_range_of(range, operation, inputs), is_range_of(wide, operation, wide_inputs)
  require inputs.size == wide_inputs.size, are_within(ranges_of(inputs), ranges_of(wide_inputs))

  claim range.is_within(wide)

  if operation is :maximum | :minimum {
    an_extreme_narrows(
      range,
      ranges_of(inputs),
      wide,
      ranges_of(wide_inputs),
      if operation is :maximum { :maximum } else { :minimum },
    )
    return
  }

  spec (a, wide_a) = (inputs[0].range, wide_inputs[0].range)
  an_abs_narrows(a, wide_a)
  if operation is :negate | :abs { return }

  if operation is :power(_) {
    a_product_narrows(range, a.abs(), a.abs(), wide, wide_a.abs(), wide_a.abs())
  }

  if operation is :power(_) { return }

  spec (b, wide_b) = (inputs[1].range, wide_inputs[1].range)
  if operation is :add { a_sum_narrows(range, a, b, wide, wide_a, wide_b) }
  if operation is :subtract {
    a_sum_narrows(range, a, b.negated(), wide, wide_a, wide_b.negated())
  }

  if operation is :multiply { a_product_narrows(range, a, b, wide, wide_a, wide_b) }
  if operation is :divide { a_quotient_narrows(range, a, b, wide, wide_a, wide_b) }
}
