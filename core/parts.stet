// One part of a formula, with what the rules and examining know of it.
import ./findings { Finding }
import ./labels { Curvature, Direction }
import ./operations { Operand, Operation }
import ./shapes {
  Shape, has_finding, is_negation, is_shape_of, may_be_undefined, shape_of, with_finding,
}

// A part's position in its graph.
pub type Id = Size

// Orders a heap so that a part comes out before its operands.
pub fn is_later(a: Id, b: Id) -> Bool { a > b }

// `shape` is none if the part isn't known to have a value throughout the variables' ranges.
// `inputs` is what was known of the operands when the shape was worked out, and `ruled` is the
// shape that the rules gave, before any finding was added.
pub type Part {
  pub readonly operation: Operation,
  pub readonly operands: List<Id>,
  pub readonly shape: Shape?,
  pub readonly finding: Frozen<Finding>?,
  pub readonly inputs: ProofOnly<List<Operand>>,
  pub readonly ruled: ProofOnly<Shape?>,
}
  claim if @ruled is some(shape) {
    @inputs.size == @operands.size and is_shape_of(shape, @operation, @inputs)
  }
  claim has_finding(@shape, @ruled, @finding)

// Says that a part's shape came from the shapes of its operands, which are among the first `count`.
pub spec fn rests_on(part: Part, parts: [Part], count: Int) -> Bool {
  part.ruled is none or are_known_as(part.operands, part.inputs, parts, count)
}

// Says that if a part has no shape, that's because of its operands.
pub spec fn is_excused(part: Part, parts: [Part], count: Int) -> Bool {
  part.ruled is not none
    or (count <= parts.size and any id in part.operands { id < count and parts[id].shape is none })
    or (are_known_as(part.operands, part.inputs, parts, count)
      and may_be_undefined(part.operation, part.inputs))
}

pub spec fn are_known_as(ids: [Id], inputs: [Operand], parts: [Part], count: Int) -> Bool {
  count <= parts.size and inputs.size == ids.size and every at, id in ids {
    id < count
      and parts[id].shape is some(shape)
      and shape.range == inputs[at].range
      and shape.curvature == inputs[at].curvature
  }
}

// Works out a part's shape. Its operands are among `parts`.
pub fn Part.new(
  parts: [Part],
  take operation: Operation,
  take operands: List<Id>,
  take finding: Frozen<Finding>? = none,
) -> Part {
  claim identical(result.operation, old operation) and result.operands == old operands
  claim identical(result.finding, old finding)
  claim rests_on(result, parts, parts.size) and is_excused(result, parts, parts.size)
  claim if old operation is :negate and old operands.size == 1 and (old operands)[0] < parts.size {
    is_negation(result.ruled, parts[(old operands)[0]].shape)
  }

  inputs = inputs_at(parts, operands) else return Part {
    operation,
    operands,
    shape: none,
    finding,
    inputs: proof_only([]),
    ruled: proof_only(none),
  }

  by_rules = shape_of(operation, inputs)
  ruled: ProofOnly<Shape?> = proof_only(by_rules)
  shape = with_finding(by_rules, finding)
  Part { operation, operands, shape, finding, inputs: proof_only(inputs), ruled }
}

// Returns none if any of these parts may be undefined.
fn inputs_at(parts: [Part], ids: [Id]) -> List<Operand>? {
  claim if result is some(inputs) {
    are_known_as(ids, inputs, parts, parts.size)
  } else {
    any id in ids { id < parts.size and parts[id].shape is none }
  }

  var inputs = List<Operand>()
  for id in ids {
    shape = try parts[id].shape
    inputs.push(Operand { range: shape.range, curvature: shape.curvature })
  }

  inputs
}

// Returns the same part for another graph, where its operands have other ids.
pub fn Part.moved(self, take operands: List<Id>) -> Part {
  require operands.size == @operands.size

  claim identical(result, Part { ..self, operands: old operands })

  Part { ..self, operands }
}

pub fn Part.curvature(self) -> Curvature { @shape?.curvature else :unknown }

pub fn Part.is_variable(self, variable: Str) -> Bool {
  @operation is :variable(name, _) and name == variable
}

pub fn Part.shown_direction(self, variable: Str) -> Direction {
  @finding?.direction(variable) else :unknown
}

pub fn Part.has_shown_direction(self) -> Bool {
  @finding is some(finding) and not finding.directions.is_empty()
}

// A place where a part uses an operand that can affect it.
pub data Use { operand: Id, slope: Direction }

pub fn Part.uses(self) -> List<Use> {
  slopes = @shape?.slopes else panic("every part of a defined formula is defined")
  List
    .filled_by(slopes.size, at => Use { operand: @operands[at], slope: slopes[at] })
    .filter(use => use.slope is not :constant)
}

// Says that two parts differ only in what's known of them, and that the first knows no less.
pub spec fn adds_to(after: Part, before: Part) -> Bool {
  identical(after.operation, before.operation)
    and after.operands == before.operands
    and (every name: Text {
      after.shown_direction(name).implies(before.shown_direction(name))
    })
    and if before.shape is some(old_shape) {
      after.shape is some(shape)
        and shape.range.is_within(old_shape.range)
        and shape.curvature.implies(old_shape.curvature)
        and shape.slopes == old_shape.slopes
    } else {
      after.shape is none
    }
}

// A range that misses the part's own could only come of a false declared fact, and is ignored.
pub fn Part.knowing(self, more: Finding) -> Part {
  claim adds_to(result, self)
  claim identical(result.inputs, @inputs) and identical(result.ruled, @ruled)

  shape = with_finding(@shape, Frozen.of(more)) else return self
  directions = (@finding?.value else Finding()).directions_with(more)
  finding = Finding(shape.range, shape.curvature, directions)
  Part { ..self, shape, finding: Frozen.of(finding) }
}
