// Works out what's known of a part, from its operation and what's known of its operands.
import ./findings { Finding }
import ./labels { Curvature, Direction, composed, curvature_of }
import ./operations { Behavior, Operand, Operation }
import ./proofs/own_ranges { is_in_domain }
import ./ranges { Range }

// What's known of a part. `own_curvature` and `slopes` describe its operation alone.
pub type Shape {
  pub readonly range: Range,
  pub readonly curvature: Curvature,
  pub readonly own_curvature: Curvature,
  pub readonly slopes: List<Direction>,
}
  claim if @range.is_point() { @curvature is :constant }

// Returns none if the operands' ranges reach outside the operation's domain.
pub fn shape_of(operation: Operation, inputs: [Operand]) -> Shape? {
  claim if result is some(shape) {
    is_shape_of(shape, operation, inputs)
  } else {
    may_be_undefined(operation, inputs)
  }

  claim if operation is :negate and inputs.size == 1 {
    result is some(shape) and negates(shape, inputs[0].range, inputs[0].curvature)
  }

  behavior = try operation.behavior(inputs)
  var inner: Curvature = if operation is :variable(_, _) { :affine } else { :constant }
  for at, input in inputs {
    invariant at <= behavior.slopes.size
      and inner == passed_on(operation, inputs, behavior.slopes, at)

    inner = inner.shared_with(input.curvature.through(behavior.slopes[at]))
  }

  own_curvature: Curvature = if behavior.range.is_point() { :constant } else { behavior.curvature }
  Shape {
    range: behavior.range,
    curvature: composed(own_curvature, inner),
    own_curvature,
    slopes: behavior.slopes,
  }
}

// Adds a finding to a shape that the rules gave. Both ranges hold the part's values, so they can
// only miss each other if a declared fact is false.
pub fn with_finding(take ruled: Shape?, finding: Frozen<Finding>?) -> Shape? {
  claim has_finding(result, old ruled, finding)

  found = finding else return ruled
  shape = try ruled
  range = try shape.range.overlap(found.range)
  curvature = shape.curvature.and_also(found.curvature)
  Shape { ..shape, range, curvature: if range.is_point() { :constant } else { curvature } }
}

pub spec fn has_finding(shape: Shape?, ruled: Shape?, finding: Frozen<Finding>?) -> Bool {
  found = finding else return identical(shape, ruled)
  before = ruled else return shape is none
  range = before.range.overlap(found.range) else return shape is none
  shape is some(after)
    and after.range == range
    and after.slopes == before.slopes
    and after.curvature
      == if range.is_point() { :constant } else { before.curvature.and_also(found.curvature) }
}

// Inside its domain, only a declared function whose values refute its facts has no shape.
pub spec fn may_be_undefined(operation: Operation, inputs: [Operand]) -> Bool {
  not is_in_domain(operation, inputs) or operation is :declared(_)
}

pub spec fn is_shape_of(shape: Shape, operation: Operation, inputs: [Operand]) -> Bool {
  has_behavior(shape, operation, inputs) and is_composed(shape, operation, inputs)
}

// Says that a shape's range, slopes and own curvature are what its operation gives.
pub spec fn has_behavior(shape: Shape, operation: Operation, inputs: [Operand]) -> Bool {
  behavior_of(operation, inputs) is some(behavior)
    and identical(shape.range, behavior.range)
    and shape.slopes == behavior.slopes
    and shape.own_curvature
      == if behavior.range.is_point() { :constant } else { behavior.curvature }
}

// This keeps a proof from looking into every operation when it needs none of them.
pub spec fn behavior_of(operation: Operation, inputs: [Operand]) -> Behavior? {
  opaque
  if inputs.size <= Size.max_items() { operation.behavior(inputs) } else { none }
}

pub spec fn gives(operation: Operation, inputs: [Operand], behavior: Behavior) -> Bool {
  behavior_of(operation, inputs) is some(found) and identical(found, behavior)
}

// Says that a shape's curvature is its own, composed with the bends that its operands pass on.
pub spec fn is_composed(shape: Shape, operation: Operation, inputs: [Operand]) -> Bool {
  shape.slopes.size == inputs.size
    and shape.curvature
      == composed(shape.own_curvature, passed_on(operation, inputs, shape.slopes, inputs.size))
}

// The promises that the first `count` operands all pass on. A variable has none, but isn't
// constant.
pub spec fn passed_on(
  operation: Operation,
  inputs: [Operand],
  slopes: [Direction],
  count: Int,
) -> Curvature {
  require count <= inputs.size, count <= slopes.size

  is_constant = every at in 0..count { inputs[at].curvature.through(slopes[at]) is :constant }
  if is_constant and operation is not :variable(_, _) { return :constant }
  curvature_of(
    every at in 0..count { inputs[at].curvature.through(slopes[at]).is_convex },
    every at in 0..count { inputs[at].curvature.through(slopes[at]).is_concave },
  )
}

pub spec fn is_negation(negation: Shape?, original: Shape?) -> Bool {
  before = original else return negation is none
  negation is some(after) and negates(after, before.range, before.curvature)
}

spec fn negates(shape: Shape, range: Range, curvature: Curvature) -> Bool {
  shape.range.low == -range.high
    and shape.range.high == -range.low
    and shape.range.excludes_zero == range.excludes_zero
    and shape.curvature == curvature.negated()
    and shape.slopes == [:decreasing]
}
