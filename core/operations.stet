// What each operation does by itself, before the shapes of its operands are taken into account.
import ./curves
import ./declared { Definition }
import ./labels { Curvature, Direction, curvature_of }
import ./proofs/extremes { is_extreme, is_extreme_range, is_led_by }
import ./proofs/own_ranges { is_in_domain, is_range_of }
import ./ranges { Range, nonnegative, positive, spanning }

pub type Operation =
  | constant(F64)
  | variable(Text, Range)
  | negate
  | add
  | subtract
  | multiply
  | divide
  | power(F64)
  | abs
  | exp
  | log
  | maximum
  | minimum
  | norm
  | log_sum_exp
  | geometric_mean
  | square_over
  | declared(Frozen<Definition>)

pub fn Operation.symbol(self) -> Str {
  match self {
    :constant(_) => ""
    :variable(name, _) => name
    :negate | :subtract => "-"
    :add => "+"
    :multiply => "*"
    :divide => "/"
    :power(exponent) => if exponent == 0.5 { "sqrt" } else { "^" }
    :abs => "abs"
    :exp => "exp"
    :log => "log"
    :maximum => "maximum"
    :minimum => "minimum"
    :norm => "norm"
    :log_sum_exp => "log_sum_exp"
    :geometric_mean => "geometric_mean"
    :square_over => "square_over"
    :declared(function) => function.name
  }
}

pub data Operand { range: Range, curvature: Curvature }
  where not range.is_point() or curvature is :constant

pub fn Operand.is_constant(self) -> Bool { @curvature is :constant }

// What holds of an operation while each operand moves freely in its range. `slopes` has its
// direction in each operand.
pub data Behavior { range: Range, curvature: Curvature, slopes: List<Direction> }

// Returns none if the operands' ranges reach outside the operation's domain.
pub fn Operation.behavior(self, operands: [Operand]) -> Behavior? {
  claim if result is some(behavior) {
    is_in_domain(self, operands) and is_range_of(behavior.range, self, operands)
  } else {
    not is_in_domain(self, operands) or self is :declared(_)
  }

  claim if self is :negate and operands.size == 1 {
    result is some(behavior)
      and behavior.range == operands[0].range.negated()
      and behavior.curvature is :affine
      and behavior.slopes == [:decreasing]
  }

  inputs = operands.map(operand => operand.range)
  match self {
    :constant(value) => Behavior { range: spanning(value, value), curvature: :constant, slopes: [] }
    :variable(_, range) => Behavior { range, curvature: :affine, slopes: [] }
    :negate => affine(inputs[0].negated(), [:decreasing])
    :add => affine(inputs[0].plus(inputs[1]), [:increasing, :increasing])
    :subtract => affine(inputs[0].plus(inputs[1].negated()), [:increasing, :decreasing])
    :multiply => product(operands[0], operands[1])
    :divide => quotient(operands[0], operands[1])
    :power(exponent) => power(inputs[0], exponent)
    :abs => abs(inputs[0])
    :exp => Behavior { range: curves.exp(inputs[0]), curvature: :convex, slopes: [:increasing] }
    :log => log(inputs[0])
    :maximum => maximum(inputs)
    :minimum => minimum(inputs)
    :norm => norm(inputs)
    :log_sum_exp => log_sum_exp(inputs)
    :geometric_mean => geometric_mean(inputs[0], inputs[1])
    :square_over => square_over(inputs[0], inputs[1])
    :declared(function) => function.behavior(inputs)
  }
}

fn affine(range: Range, take slopes: List<Direction>) -> Behavior {
  Behavior { range, curvature: :affine, slopes }
}

fn product(a: Operand, b: Operand) -> Behavior {
  Behavior {
    range: a.range.times(b.range),
    curvature: if a.is_constant() or b.is_constant() { :affine } else { :unknown },
    slopes: [b.range.as_slope(), a.range.as_slope()],
  }
}

fn quotient(top: Operand, bottom: Operand) -> Behavior? {
  if not bottom.range.excludes_zero { return none }
  range = top.range.over(bottom.range)

  // The second derivative of c / x has the sign of c / x.
  curvature: Curvature = if bottom.is_constant() {
    :affine
  } else if top.is_constant() {
    curvature_of(range.low >= 0.0, range.high <= 0.0)
  } else {
    :unknown
  }

  Behavior { range, curvature, slopes: [bottom.range.as_slope(), top.range.as_slope().negated()] }
}

fn power(base: Range, exponent: F64) -> Behavior? {
  range = try curves.power(base, exponent)
  if exponent == 1.0 { return affine(range, [:increasing]) }

  // These hold for a base of zero or more.
  slope: Direction = if exponent > 0.0 { :increasing } else { :decreasing }
  bend: Curvature = if 0.0 < exponent < 1.0 { :concave } else { :convex }
  if base.low >= 0.0 { return Behavior { range, curvature: bend, slopes: [slope] } }

  // To the left of zero, an even power is a mirror image, and an odd one is upside down too.
  is_left_only = base.high <= 0.0
  if curves.is_even(exponent) {
    Behavior {
      range,
      curvature: bend,
      slopes: [if is_left_only { slope.negated() } else { :unknown }],
    }
  } else {
    Behavior {
      range,
      curvature: if is_left_only { bend.negated() } else { :unknown },
      slopes: [slope],
    }
  }
}

fn abs(input: Range) -> Behavior {
  Behavior {
    range: input.abs(),
    curvature: if input.low < 0.0 < input.high { :convex } else { :affine },
    slopes: [input.as_slope()],
  }
}

fn log(input: Range) -> Behavior? {
  if not input.is_within(positive) { return none }
  Behavior { range: curves.log(input), curvature: :concave, slopes: [:increasing] }
}

// An operand that can never pass the leader has no effect. A tie for the lead goes to the one that
// can rise furthest, or narrowing another to a point could take the lead from it.
fn maximum(inputs: [Range]) -> Behavior {
  claim is_extreme(result.slopes, result.curvature, inputs, :maximum)
  claim is_extreme_range(result.range, inputs, :maximum)

  leader = inputs.find_max_by(input => (input.low, input.high)) else panic("there's an operand")
  var range = inputs[leader], slopes = List<Direction>()
  for at, input in inputs {
    invariant slopes.size == at
    invariant is_extreme_range(range, [inputs[leader]] + inputs[..at], :maximum)
    invariant every other, slope in slopes {
      slope
        == if other == leader or inputs[other].high > inputs[leader].low {
          :increasing
        } else {
          :constant
        }
    }

    range = range.larger(input)
    slopes.push(
      if at == leader or input.high > inputs[leader].low { :increasing } else { :constant }
    )
  }

  contenders = slopes.count(slope => slope is :increasing)
  curvature: Curvature = if contenders == 1 { :affine } else { :convex }
  prove is_led_by(leader, slopes, curvature, inputs, :maximum)
  Behavior { range, curvature, slopes }
}

fn minimum(inputs: [Range]) -> Behavior {
  claim is_extreme(result.slopes, result.curvature, inputs, :minimum)
  claim is_extreme_range(result.range, inputs, :minimum)

  negated = inputs.map(input => input.negated())
  mirrored = maximum(negated)
  prove every leader in 0..inputs.size {
    if is_led_by(leader, mirrored.slopes, mirrored.curvature, negated, :maximum) {
      is_led_by(leader, mirrored.slopes, mirrored.curvature.negated(), inputs, :minimum)
    }
  }

  Behavior { ..mirrored, range: mirrored.range.negated(), curvature: mirrored.curvature.negated() }
}

fn total(terms: [Range]) -> Range {
  var sum = spanning(0.0, 0.0)
  for term in terms { sum = sum.plus(term) }
  sum
}

fn norm(inputs: [Range]) -> Behavior {
  Behavior {
    range: curves.square_root(total(inputs.map(curves.square))),
    curvature: :convex,
    slopes: inputs.map(input => input.as_slope()),
  }
}

fn log_sum_exp(inputs: [Range]) -> Behavior {
  direct = curves.log(total(inputs.map(curves.exp)))

  // The answer is also at most log(n) above the largest operand, which can't overflow as exp does.
  count = F64(inputs.size)
  near_largest = maximum(inputs).range.plus(curves.log(spanning(1.0, count)))
  Behavior {
    range: direct.overlap(near_largest) else panic("both ranges hold the true values"),
    curvature: :convex,
    slopes: List.filled(inputs.size, Direction.increasing),
  }
}

fn geometric_mean(a: Range, b: Range) -> Behavior? {
  if not a.is_within(nonnegative) or not b.is_within(nonnegative) { return none }
  Behavior {
    range: curves.square_root(a.times(b)),
    curvature: :concave,
    slopes: [:increasing, :increasing],
  }
}

fn square_over(top: Range, bottom: Range) -> Behavior? {
  if not bottom.is_within(positive) { return none }
  Behavior {
    range: curves.square(top).over(bottom),
    curvature: :convex,
    slopes: [top.as_slope(), :decreasing],
  }
}
