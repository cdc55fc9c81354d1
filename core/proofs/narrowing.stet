// Narrowing a variable takes no label from any part, and widens no range.
import ../declared { JointFact, are_within, stated_curvature, stated_slope }
import ../graphs { Graph, is_narrowing, is_same_part }
import ../labels { Direction }
import ../operations { Behavior, Operand, Operation }
import ../parts { Part, are_known_as, is_excused, rests_on }
import ../ranges { Range }
import ../shapes { Shape, behavior_of, gives, has_behavior, is_shape_of }
import ./extremes { Extreme, best, is_extreme, is_led_by, worst }
import ./order { rounding_keeps_order }
import ./own_facts { is_arithmetic, ranges_of }
import ./own_ranges { an_arithmetic_range_narrows, is_in_domain, is_range_of }
import ./truth { are_directions }

// What's taken for granted of each operation that isn't arithmetic, such as exp: if its operands'
// ranges have narrowed, then its own hasn't widened, and its facts haven't been refuted.
pub spec fn curves_narrow(narrow: Graph, wide: Graph) -> Bool {
  narrow.parts.size == wide.parts.size and every id, part in wide.parts {
    is_arithmetic(part.operation)
      or part.operation is :constant(_) | :variable(_, _)
      or (any operand in part.operands {
        operand < wide.parts.size
          and not keeps_range(narrow.parts[operand].shape, wide.parts[operand].shape)
      })
      or keeps_range(narrow.parts[id].ruled, part.ruled)
      or (narrow.parts[id].ruled is none and part.operation is not :declared(_))
  }
}

// A range that's been shown of a part holds its values, and so does the one that the rules give. So
// it's taken for granted that the two overlap.
pub spec fn findings_fit(graph: Graph) -> Bool {
  every part in graph.parts { part.ruled is none or part.shape is not none }
}

spec fn keeps_range(narrow: Shape?, wide: Shape?) -> Bool {
  before = wide else return true
  narrow is some(after) and after.range.is_within(before.range)
}

spec fn are_narrower(inputs: [Operand], wide: [Operand]) -> Bool {
  inputs.size == wide.size and every at, input in inputs {
    input.range.is_within(wide[at].range) and input.curvature.implies(wide[at].curvature)
  }
}

// A slope doesn't matter for an operand that has become constant.
spec fn keeps_slopes(slopes: [Direction], wide: [Direction], inputs: [Operand]) -> Bool {
  slopes.size == inputs.size
    and wide.size == inputs.size
    and every at, input in inputs { input.is_constant() or slopes[at].implies(wide[at]) }
}

spec fn keeps_own_labels(behavior: Behavior, wide: Behavior, inputs: [Operand]) -> Bool {
  keeps_slopes(behavior.slopes, wide.slopes, inputs)
    and (behavior.curvature.implies(wide.curvature)
      or every input in inputs { input.is_constant() })
}

proof fn a_new_leader_is_a_point(
  leader: Int,
  behavior: Behavior,
  inputs: [Operand],
  wide_leader: Int,
  wide: Behavior,
  wide_inputs: [Operand],
  extreme: Extreme,
) {
  require are_narrower(inputs, wide_inputs)
  require is_led_by(leader, behavior.slopes, behavior.curvature, ranges_of(inputs), extreme)
  require is_led_by(wide_leader, wide.slopes, wide.curvature, ranges_of(wide_inputs), extreme)

  claim keeps_slopes(behavior.slopes, wide.slopes, inputs)
    and behavior.curvature.implies(wide.curvature)

  prove worst(inputs[leader].range, extreme) >= worst(inputs[wide_leader].range, extreme)
  prove worst(inputs[wide_leader].range, extreme) >= worst(wide_inputs[wide_leader].range, extreme)
  prove every at, input in inputs {
    best(input.range, extreme) <= best(wide_inputs[at].range, extreme)
  }

  prove wide.slopes[leader] is :increasing or inputs[leader].range.is_point()
}

proof fn an_extreme_keeps_its_labels(
  behavior: Behavior,
  inputs: [Operand],
  wide: Behavior,
  wide_inputs: [Operand],
  extreme: Extreme,
) {
  require are_narrower(inputs, wide_inputs)
  require is_extreme(behavior.slopes, behavior.curvature, ranges_of(inputs), extreme)
  require is_extreme(wide.slopes, wide.curvature, ranges_of(wide_inputs), extreme)

  claim keeps_own_labels(behavior, wide, inputs)

  spec leader = leader_of(behavior, ranges_of(inputs), extreme)
  spec wide_leader = leader_of(wide, ranges_of(wide_inputs), extreme)
  a_new_leader_is_a_point(leader, behavior, inputs, wide_leader, wide, wide_inputs, extreme)
}

spec fn leader_of(behavior: Behavior, ranges: [Range], extreme: Extreme) -> Int {
  require is_extreme(behavior.slopes, behavior.curvature, ranges, extreme)

  claim is_led_by(result, behavior.slopes, behavior.curvature, ranges, extreme)

  for at in 0..ranges.size {
    invariant every earlier in 0..at {
      not is_led_by(earlier, behavior.slopes, behavior.curvature, ranges, extreme)
    }

    if is_led_by(at, behavior.slopes, behavior.curvature, ranges, extreme) { return at }
  }

  0
}

proof fn more_facts_apply(facts: [JointFact], ranges: [Range], wide: [Range]) {
  require ranges.size == wide.size, are_within(ranges, wide)

  claim stated_curvature(facts, ranges).implies(stated_curvature(facts, wide))
  claim every at in 0..ranges.size {
    stated_slope(facts, ranges, at).implies(stated_slope(facts, wide, at))
  }
}

proof fn an_operation_keeps_its_labels(
  operation: Operation,
  behavior: Behavior,
  inputs: [Operand],
  wide: Behavior,
  wide_inputs: [Operand],
) {
  require gives(operation, inputs, behavior),
    gives(operation, wide_inputs, wide),
    are_narrower(inputs, wide_inputs)
  require behavior.slopes.size == inputs.size,
    wide.slopes.size == inputs.size,
    behavior.range.is_within(wide.range)

  claim keeps_own_labels(behavior, wide, inputs)

  unfold behavior_of(operation, inputs)
  unfold behavior_of(operation, wide_inputs)
  if operation is :maximum | :minimum {
    an_extreme_keeps_its_labels(
      behavior,
      inputs,
      wide,
      wide_inputs,
      if operation is :maximum { :maximum } else { :minimum },
    )
    return
  }

  if operation is :declared(function) {
    more_facts_apply(function.facts, ranges_of(inputs), ranges_of(wide_inputs))
    return
  }

  cases operation
}

spec fn keeps_shape(shape: Shape, wide: Shape, inputs: [Operand]) -> Bool {
  shape.range.is_within(wide.range)
    and shape.curvature.implies(wide.curvature)
    and keeps_slopes(shape.slopes, wide.slopes, inputs)
}

proof fn a_shape_is_kept(
  operation: Operation,
  shape: Shape,
  inputs: [Operand],
  wide: Shape,
  wide_inputs: [Operand],
) {
  require is_shape_of(shape, operation, inputs),
    is_shape_of(wide, operation, wide_inputs),
    are_narrower(inputs, wide_inputs)
  require shape.range.is_within(wide.range), operation is not :variable(_, _)

  claim keeps_shape(shape, wide, inputs)

  if behavior_of(operation, inputs) is some(behavior)
      and behavior_of(operation, wide_inputs) is some(wide_behavior) {
    an_operation_keeps_its_labels(operation, behavior, inputs, wide_behavior, wide_inputs)
    prove every at, input in inputs {
      input.curvature.through(shape.slopes[at])
        .implies(wide_inputs[at].curvature.through(wide.slopes[at]))
    }
  }
}

proof fn a_shape_is_as_stated(shape: Shape, operation: Operation, inputs: [Operand]) {
  require has_behavior(shape, operation, inputs)

  claim is_in_domain(operation, inputs) and is_range_of(shape.range, operation, inputs)
  claim if operation is :variable(_, _) {
    shape.slopes.size == 0 and (shape.range.is_point() or shape.own_curvature is :affine)
  }
}

proof fn a_domain_is_kept(operation: Operation, inputs: [Operand], wide_inputs: [Operand]) {
  require is_in_domain(operation, wide_inputs), are_narrower(inputs, wide_inputs)

  claim is_in_domain(operation, inputs)
}

pub spec fn keeps_part(narrow: Part, wide: Part) -> Bool {
  before = wide.shape else return true
  narrow.shape is some(after) and keeps_shape(after, before, narrow.inputs)
}

pub proof fn parts_are_kept(narrow: Graph, wide: Graph, count: Int) {
  require is_narrowing(narrow, wide),
    rounding_keeps_order(),
    curves_narrow(narrow, wide),
    findings_fit(narrow),
    0 <= count <= wide.parts.size
  decreases count

  claim every id in 0..count { keeps_part(narrow.parts[id], wide.parts[id]) }

  if count == 0 { return }
  parts_are_kept(narrow, wide, count - 1)
  a_part_is_kept(narrow, wide, count - 1)
}

proof fn a_part_is_kept(narrow: Graph, wide: Graph, id: Int) {
  require is_narrowing(narrow, wide),
    rounding_keeps_order(),
    curves_narrow(narrow, wide),
    findings_fit(narrow),
    0 <= id < wide.parts.size
  require every earlier in 0..id { keeps_part(narrow.parts[earlier], wide.parts[earlier]) }

  spec (part, wide_part) = (narrow.parts[id], wide.parts[id])
  claim keeps_part(part, wide_part)

  prove is_same_part(part, wide_part) and is_excused(part, narrow.parts, id)
  prove rests_on(part, narrow.parts, id) and rests_on(wide_part, wide.parts, id)
  if wide_part.shape is not none and wide_part.ruled is some(before) {
    prove every operand in part.operands {
      operand < id
        and wide.parts[operand].shape is not none
        and keeps_part(narrow.parts[operand], wide.parts[operand])
    }

    prove are_known_as(part.operands, part.inputs, narrow.parts, id)
    prove are_narrower(part.inputs, wide_part.inputs)
    a_shape_is_as_stated(before, wide_part.operation, wide_part.inputs)
    a_domain_is_kept(wide_part.operation, part.inputs, wide_part.inputs)
    if part.ruled is some(after) {
      a_shape_is_as_stated(after, part.operation, part.inputs)
      if is_arithmetic(part.operation) {
        an_arithmetic_range_narrows(
          part.operation, after.range, part.inputs, before.range, wide_part.inputs,
        )
      }

      if part.operation is not :variable(_, _) {
        a_shape_is_kept(part.operation, after, part.inputs, before, wide_part.inputs)
      }

      a_finding_is_kept(part, after, wide_part, before)
    }
  }
}

proof fn a_finding_is_kept(part: Part, ruled: Shape, wide: Part, wide_ruled: Shape) {
  require part.ruled is some(after) and identical(after, ruled), part.shape is not none
  require wide.ruled is some(before) and identical(before, wide_ruled)
  require identical(part.finding, wide.finding), keeps_shape(ruled, wide_ruled, part.inputs)

  claim keeps_part(part, wide)
}

pub proof fn directions_are_kept(
  narrow: Graph,
  wide: Graph,
  variable: Str,
  after: [Direction],
  before: [Direction],
  count: Int,
) {
  require is_narrowing(narrow, wide), 0 <= count <= wide.parts.size
  require every id, part in narrow.parts { keeps_part(part, wide.parts[id]) }
  require are_directions(after, narrow.parts, variable),
    are_directions(before, wide.parts, variable)
  decreases count

  claim every id in 0..count { after[id].implies(before[id]) }

  if count == 0 { return }
  directions_are_kept(narrow, wide, variable, after, before, count - 1)
  spec (part, wide_part) = (narrow.parts[count - 1], wide.parts[count - 1])
  prove is_same_part(part, wide_part) and keeps_part(part, wide_part)
  if part.shape is some(shape) and wide_part.shape is some(wide_shape) {
    prove every at, operand in part.operands {
      after[operand].through(shape.slopes[at])
        .implies(before[operand].through(wide_shape.slopes[at]))
    }
  }
}
