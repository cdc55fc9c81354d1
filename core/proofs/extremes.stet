// What `maximum` and `minimum` claim of their behavior, and why that's true of their values.
import ../labels { Curvature, Direction }
import ../ranges { Range }
import ./meaning { Call, Heights, Place, Trace, bends, is_chord, obeys }

pub type Extreme = maximum | minimum

// A minimum is a maximum upside down, so these three turn it the right way up.
pub spec fn worst(range: Range, extreme: Extreme) -> F64 {
  if extreme is :maximum { range.low } else { -range.high }
}

pub spec fn best(range: Range, extreme: Extreme) -> F64 {
  if extreme is :maximum { range.high } else { -range.low }
}

pub spec fn score(value: Int, extreme: Extreme) -> Int {
  if extreme is :maximum { value } else { -value }
}

pub spec fn is_extreme(
  slopes: [Direction],
  curvature: Curvature,
  inputs: [Range],
  extreme: Extreme,
) -> Bool {
  any leader in 0..inputs.size { is_led_by(leader, slopes, curvature, inputs, extreme) }
}

// Says that only the leader, and any operand that can pass it, have an effect.
pub spec fn is_led_by(
  leader: Int,
  slopes: [Direction],
  curvature: Curvature,
  inputs: [Range],
  extreme: Extreme,
) -> Bool {
  if not (0 <= leader < inputs.size) or slopes.size != inputs.size { return false }
  floor = worst(inputs[leader], extreme)
  has_rival = any at, input in inputs { at != leader and best(input, extreme) > floor }
  bend: Curvature = if extreme is :maximum { :convex } else { :concave }
  curvature == (if has_rival { bend } else { :affine }) and every at, input in inputs {
    (worst(input, extreme) < floor
        or (worst(input, extreme) == floor
          and best(input, extreme) <= best(inputs[leader], extreme)))
      and slopes[at]
        == if at == leader or best(input, extreme) > floor { :increasing } else { :constant }
  }
}

pub spec fn is_extreme_range(range: Range, inputs: [Range], extreme: Extreme) -> Bool {
  (every input in inputs {
    worst(input, extreme) <= worst(range, extreme) and best(input, extreme) <= best(range, extreme)
  })
    and (any input in inputs { worst(input, extreme) == worst(range, extreme) })
    and (any input in inputs { best(input, extreme) == best(range, extreme) })
    and range.excludes_zero
      == ((any input in inputs { beats_zero(input, extreme) })
        or every input in inputs { input.excludes_zero })
}

pub spec fn beats_zero(range: Range, extreme: Extreme) -> Bool {
  range.excludes_zero and worst(range, extreme) >= 0.0
}

// Says that a call gives the greatest or the least of its inputs.
pub spec fn picks(call: Call, extreme: Extreme) -> Bool {
  call.inputs.has(call.output)
    and every input in call.inputs { score(input, extreme) <= score(call.output, extreme) }
}

// Values that are in their ranges are in order wherever those ranges are.
pub spec fn are_in_order(values: [Int], ranges: [Range]) -> Bool {
  values.size == ranges.size and every i in 0..values.size {
    every j in 0..values.size {
      not (ranges[i].high <= ranges[j].low) or values[i] <= values[j]
    }
  }
}

// Returns the position of an operand that has an effect, and gives the call its answer.
spec fn winner(call: Call, leader: Int, slopes: [Direction]) -> Int {
  at = call.inputs.find(call.output) else return leader
  if slopes.get(at) == :increasing { at } else { leader }
}

proof fn a_contender_wins(
  call: Call,
  leader: Int,
  slopes: [Direction],
  curvature: Curvature,
  ranges: [Range],
  extreme: Extreme,
) {
  require is_led_by(leader, slopes, curvature, ranges, extreme),
    picks(call, extreme),
    are_in_order(call.inputs, ranges)

  spec at = winner(call, leader, slopes)
  claim 0 <= at < ranges.size and slopes[at] is :increasing and call.inputs[at] == call.output
  claim curvature is not :affine or at == leader
}

pub proof fn an_extreme_obeys_its_slopes(
  a: Call,
  b: Call,
  slopes: [Direction],
  curvature: Curvature,
  ranges: [Range],
  extreme: Extreme,
) {
  require is_extreme(slopes, curvature, ranges, extreme), picks(a, extreme), picks(b, extreme)
  require are_in_order(a.inputs, ranges), are_in_order(b.inputs, ranges)

  claim obeys(slopes, a, b)
}

proof fn chords_keep_order(low: Heights, high: Heights, place: Place) {
  require is_chord(low.chord, place, low.start, low.end),
    is_chord(high.chord, place, high.start, high.end)

  claim if low.start <= high.start and low.end <= high.end { low.chord <= high.chord }
  claim if low.start >= high.start and low.end >= high.end { low.chord >= high.chord }
}

pub proof fn an_extreme_has_its_bend(
  trace: Trace,
  place: Place,
  slopes: [Direction],
  curvature: Curvature,
  ranges: [Range],
  extreme: Extreme,
) {
  require is_extreme(slopes, curvature, ranges, extreme),
    trace.has_operands(ranges.size),
    trace.has_chords(place)
  require every call in [trace.start, trace.end, trace.on_chords] {
    picks(call, extreme) and are_in_order(call.inputs, ranges)
  }

  claim bends(curvature, trace.own_heights())

  prove every leader in 0..ranges.size {
    if is_led_by(leader, slopes, curvature, ranges, extreme) {
      bends(curvature, trace.own_heights())
    }
  } by {
    a_contender_wins(trace.start, leader, slopes, curvature, ranges, extreme)
    a_contender_wins(trace.end, leader, slopes, curvature, ranges, extreme)
    a_contender_wins(trace.on_chords, leader, slopes, curvature, ranges, extreme)
    chords_keep_order(
      trace.operand(winner(trace.on_chords, leader, slopes)),
      trace.heights(),
      place,
    )
  }
}
