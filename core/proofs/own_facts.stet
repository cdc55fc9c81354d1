// The slopes and the bend that each arithmetic operation states for itself are true.
//
// Roots, logarithms and exponentials have values that aren't fractions, so they're only tested.
import ../labels { Direction }
import ../operations { Behavior, Operand, Operation }
import ../ranges { Range }
import ../shapes { Shape, behavior_of, gives, has_behavior }
import ./extremes { an_extreme_has_its_bend, an_extreme_obeys_its_slopes, are_in_order, picks }
import ./meaning { Call, Heights, Place, Trace, a_level_chord, bends, is_chord, may_lower, obeys }

pub spec fn is_arithmetic(operation: Operation) -> Bool {
  operation is :negate | :add | :subtract | :multiply | :divide | :abs | :maximum | :minimum
    or (operation is :power(exponent) and exponent == 2.0)
}

// What each of those operations means. Every value is a numerator over `denominator`.
spec fn computes(operation: Operation, call: Call, denominator: Int) -> Bool {
  match (operation, call.inputs[..]) {
    (:negate, [a]) => call.output == -a
    (:add, [a, b]) => call.output == a + b
    (:subtract, [a, b]) => call.output == a - b
    (:multiply, [a, b]) => call.output * denominator == a * b
    (:divide, [a, b]) => call.output * b == a * denominator
    (:power(_), [a]) => call.output * denominator == a * a
    (:abs, [a]) => call.output == max(a, -a)
    (:maximum, _) => picks(call, :maximum)
    (:minimum, _) => picks(call, :minimum)
    else => false
  }
}

spec fn has_sign_of(range: Range, value: Int) -> Bool {
  (range.low < 0.0 or value >= 0)
    and (range.high > 0.0 or value <= 0)
    and (not range.excludes_zero or value != 0)
}

// This is all that the proofs need from a call's values being in their ranges.
spec fn is_in_ranges(call: Call, inputs: [Operand], range: Range) -> Bool {
  are_in_order(call.inputs, ranges_of(inputs))
    and has_sign_of(range, call.output)
    and every at, input in inputs { has_sign_of(input.range, call.inputs[at]) }
}

pub spec fn ranges_of(inputs: [Operand]) -> [Range] { inputs.map(input => input.range) }

spec fn is_call_of(
  operation: Operation,
  inputs: [Operand],
  range: Range,
  call: Call,
  denominator: Int,
) -> Bool {
  denominator > 0 and computes(operation, call, denominator) and is_in_ranges(call, inputs, range)
}

// Says that all of a trace's calls are calls of this operation, with values in their ranges.
pub spec fn is_computed(
  operation: Operation,
  inputs: [Operand],
  range: Range,
  trace: Trace,
) -> Bool {
  is_call_of(operation, inputs, range, trace.start, trace.denominator)
    and is_call_of(operation, inputs, range, trace.end, trace.denominator)
    and is_call_of(operation, inputs, range, trace.graph, trace.denominator)
    and is_call_of(operation, inputs, range, trace.on_chords, trace.denominator)
}

// A product's own facts are allowed to rely on an operand that's called constant being so.
pub spec fn are_constants_true(inputs: [Operand], trace: Trace) -> Bool {
  trace.has_operands(inputs.size) and every at, input in inputs {
    not input.is_constant() or bends(:constant, trace.operand(at))
  }
}

pub spec fn is_level(trace: Trace) -> Bool {
  trace.start.output == trace.end.output == trace.graph.output == trace.on_chords.output
}

// Says that an operation's slopes and its own curvature are true of these calls.
pub spec fn has_own_facts(shape: Shape, trace: Trace) -> Bool {
  obeys_both_ways(shape.slopes, trace.start, trace.end)
    and obeys_both_ways(shape.slopes, trace.start, trace.graph)
    and obeys_both_ways(shape.slopes, trace.graph, trace.on_chords)
    and bends(shape.own_curvature, trace.own_heights())
    and (shape.own_curvature is not :constant or is_level(trace))
}

pub spec fn obeys_both_ways(slopes: [Direction], a: Call, b: Call) -> Bool {
  obeys(slopes, a, b) and obeys(slopes, b, a)
}

proof fn a_product_rises(
  a: Int,
  b: Int,
  c: Int,
  d: Int,
  before: Int,
  after: Int,
  denominator: Int,
) {
  require denominator > 0, before * denominator == a * b, after * denominator == c * d
  require a == c or (a < c and b >= 0) or (a > c and b <= 0)
  require b == d or (b < d and c >= 0) or (b > d and c <= 0)

  claim before <= after
}

proof fn a_quotient_rises(
  a: Int,
  b: Int,
  c: Int,
  d: Int,
  before: Int,
  after: Int,
  denominator: Int,
) {
  require denominator > 0, before * b == a * denominator, after * d == c * denominator
  require (b > 0 and d > 0) or (b < 0 and d < 0)
  require a == c or (a < c and b > 0) or (a > c and b < 0)
  require b == d or (b < d and a <= 0) or (b > d and a >= 0)

  claim before <= after
}

proof fn a_square_rises(a: Int, b: Int, before: Int, after: Int, denominator: Int) {
  require denominator > 0, before * denominator == a * a, after * denominator == b * b

  claim if a == b or 0 <= a < b or b < a <= 0 { before <= after }
}

proof fn slopes_are_true(
  operation: Operation,
  inputs: [Operand],
  behavior: Behavior,
  a: Call,
  b: Call,
  denominator: Int,
) {
  require is_arithmetic(operation), gives(operation, inputs, behavior)
  require is_call_of(operation, inputs, behavior.range, a, denominator),
    is_call_of(operation, inputs, behavior.range, b, denominator)

  claim obeys(behavior.slopes, a, b)

  if obeys(behavior.slopes, a, b) { return }
  unfold behavior_of(operation, inputs)
  if operation is :maximum | :minimum {
    an_extreme_obeys_its_slopes(
      a,
      b,
      behavior.slopes,
      behavior.curvature,
      ranges_of(inputs),
      if operation is :maximum { :maximum } else { :minimum },
    )
    return
  }

  prove not may_lower(behavior.slopes[0], a.inputs[0], b.inputs[0])
  if operation is :power(_) {
    a_square_rises(a.inputs[0], b.inputs[0], a.output, b.output, denominator)
  }

  if inputs.size == 1 { return }

  prove not may_lower(behavior.slopes[1], a.inputs[1], b.inputs[1])
  if operation is :multiply {
    a_product_rises(
      a.inputs[0],
      a.inputs[1],
      b.inputs[0],
      b.inputs[1],
      a.output,
      b.output,
      denominator,
    )
  }

  if operation is :divide {
    a_quotient_rises(
      a.inputs[0],
      a.inputs[1],
      b.inputs[0],
      b.inputs[1],
      a.output,
      b.output,
      denominator,
    )
  }
}

spec fn has_chord(heights: Heights, place: Place) -> Bool {
  is_chord(heights.chord, place, heights.start, heights.end)
}

// In these lemmas, `own` is the operation's heights over the chords of its operands, `a` and `b`.
proof fn a_line_is_affine(
  own: Heights,
  a: Heights,
  b: Heights,
  place: Place,
  scale: Int,
  p: Int,
  q: Int,
) {
  require has_chord(own, place), has_chord(a, place), has_chord(b, place), scale != 0
  require own.start * scale == p * a.start + q * b.start, own.end * scale == p * a.end + q * b.end
  require own.graph * scale == p * a.chord + q * b.chord

  claim own.graph == own.chord

  spec whole = place.start + place.end
  prove own.graph * scale * whole == own.chord * scale * whole
}

proof fn abs_is_convex(own: Heights, a: Heights, place: Place) {
  require has_chord(own, place), has_chord(a, place)
  require own.start == max(a.start, -a.start),
    own.end == max(a.end, -a.end),
    own.graph == max(a.chord, -a.chord)

  claim own.graph <= own.chord
  claim if (a.start >= 0 and a.end >= 0) or (a.start <= 0 and a.end <= 0) { own.graph == own.chord }
}

proof fn a_square_is_convex(own: Heights, a: Heights, place: Place, denominator: Int) {
  require has_chord(own, place), has_chord(a, place), denominator > 0
  require own.start * denominator == a.start * a.start, own.end * denominator == a.end * a.end
  require own.graph * denominator == a.chord * a.chord

  claim own.graph <= own.chord

  spec whole = place.start + place.end
  spec gap = a.end - a.start
  prove own.chord * whole == own.start * place.start + own.end * place.end
  prove a.chord * whole == a.start * place.start + a.end * place.end

  // The chord is above the graph by a multiple of a square.
  signs_agree(
    own.chord - own.graph,
    denominator * whole * whole,
    place.start * place.end,
    gap * gap,
  )
}

proof fn signs_agree(a: Int, positive: Int, b: Int, nonnegative: Int) {
  require positive > 0, nonnegative >= 0, a * positive == b * nonnegative

  claim if b >= 0 { a >= 0 }
  claim if b <= 0 { a <= 0 }
}

proof fn a_reciprocal_bends_by_its_sign(own: Heights, b: Heights, place: Place, top: Int) {
  require has_chord(own, place), has_chord(b, place)
  require (b.chord > 0 and b.end > 0) or (b.chord < 0 and b.end < 0)
  require own.start * b.start == top, own.end * b.end == top, own.graph * b.chord == top

  claim if own.start >= 0 { own.graph <= own.chord }
  claim if own.start <= 0 { own.graph >= own.chord }

  spec whole = place.start + place.end
  spec gap = b.end - b.start
  prove place.start >= 0 and place.end >= 0 and whole > 0
  prove own.chord * whole == own.start * place.start + own.end * place.end
  prove b.chord * whole == b.start * place.start + b.end * place.end

  // The gap between the chord and the graph is a value of the function, times a square.
  signs_agree(
    own.chord - own.graph,
    b.chord * b.end * (whole * whole),
    own.start,
    place.start * place.end * (gap * gap),
  )
}

proof fn the_bend_is_true(
  operation: Operation,
  inputs: [Operand],
  behavior: Behavior,
  trace: Trace,
  place: Place,
) {
  require is_arithmetic(operation),
    gives(operation, inputs, behavior),
    is_computed(operation, inputs, behavior.range, trace)
  require trace.has_chords(place), are_constants_true(inputs, trace)

  claim behavior.curvature is not :constant and bends(behavior.curvature, trace.own_heights())

  unfold behavior_of(operation, inputs)
  if operation is :maximum | :minimum {
    an_extreme_has_its_bend(
      trace,
      place,
      behavior.slopes,
      behavior.curvature,
      ranges_of(inputs),
      if operation is :maximum { :maximum } else { :minimum },
    )
    return
  }

  spec own = trace.own_heights()
  spec a = trace.operand(0)
  spec b = trace.operand(inputs.size - 1)
  spec denominator = trace.denominator
  if operation is :negate { a_line_is_affine(own, a, b, place, 1, -1, 0) }
  if operation is :add { a_line_is_affine(own, a, b, place, 1, 1, 1) }
  if operation is :subtract { a_line_is_affine(own, a, b, place, 1, 1, -1) }
  if operation is :abs { abs_is_convex(own, a, place) }
  if operation is :power(_) { a_square_is_convex(own, a, place, denominator) }
  if operation is :multiply {
    if inputs[0].is_constant() { a_line_is_affine(own, a, b, place, denominator, 0, a.start) }
    if inputs[1].is_constant() { a_line_is_affine(own, a, b, place, denominator, b.start, 0) }
  }

  if operation is :divide {
    if inputs[1].is_constant() { a_line_is_affine(own, a, b, place, b.start, denominator, 0) }
    if inputs[0].is_constant() {
      a_reciprocal_bends_by_its_sign(own, b, place, a.start * denominator)
    }
  }
}

pub proof fn arithmetic_has_its_facts(
  operation: Operation,
  inputs: [Operand],
  shape: Shape,
  trace: Trace,
  place: Place,
) {
  require is_arithmetic(operation),
    has_behavior(shape, operation, inputs),
    is_computed(operation, inputs, shape.range, trace)
  require trace.has_chords(place),
    are_constants_true(inputs, trace),
    not shape.range.is_point() or is_level(trace)

  claim has_own_facts(shape, trace)

  if behavior_of(operation, inputs) is some(behavior) {
    slopes_are_true(operation, inputs, behavior, trace.start, trace.end, trace.denominator)
    slopes_are_true(operation, inputs, behavior, trace.end, trace.start, trace.denominator)
    slopes_are_true(operation, inputs, behavior, trace.start, trace.graph, trace.denominator)
    slopes_are_true(operation, inputs, behavior, trace.graph, trace.start, trace.denominator)
    slopes_are_true(operation, inputs, behavior, trace.graph, trace.on_chords, trace.denominator)
    slopes_are_true(operation, inputs, behavior, trace.on_chords, trace.graph, trace.denominator)
    the_bend_is_true(operation, inputs, behavior, trace, place)
    a_level_chord(trace.chord, place, trace.start.output, trace.end.output)
  }
}
