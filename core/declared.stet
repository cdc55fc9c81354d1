// Functions that are described by facts about them, as a user's own are.
//
// The facts are data and not callbacks. A narrower operand falls under every fact that a wider one
// did, so narrowing only loses a label if it reaches computed values that refute a fact.
import ./curves
import ./labels { Curvature, Direction, curvature_of, direction_of }
import ./operations { Behavior }
import ./ranges { Range, anything, spanning }
import ./rounding { Bracket, infinity }

// What's true of a function of one operand, wherever that's in both `over` and the domain.
pub data Fact {
  over: Range = anything,
  direction: Direction = :unknown,
  curvature: Curvature = :unknown,
  values: Range = anything,
}

// The same, for a function of several. The lists have an item for each operand, and `curvature` is
// in all of the operands together.
pub data JointFact {
  over: List<Range>,
  directions: List<Direction>,
  curvature: Curvature = :unknown,
  values: Range = anything,
}

pub type Evaluator = of_one(fn(F64) -> F64) | of_several(fn([F64]) -> F64)

// Each fact's ranges are within the domain, and no two facts contradict each other.
pub data Definition {
  name: Text,
  domain: List<Range>,
  evaluator: Evaluator,
  facts: List<JointFact>,
  tolerance: F64,
}

// A number is a fact's position in the list, from 0.
pub type BadDeclaration =
  | no_operands
  | bad_tolerance(F64)
  | wrong_size(Int)
  | outside_domain(Int)
  | contradictory(Int, Int)

pub BadDeclaration is Shown {
  fn text(self) -> Text {
    match self {
      :no_operands => "a function needs at least one operand"
      :bad_tolerance(tolerance) => "a tolerance can't be {tolerance}"
      :wrong_size(fact) => "fact {fact} needs one range and one direction for each operand"
      :outside_domain(fact) => "fact {fact} is wholly outside the domain"
      :contradictory(first, second) =>
        "the values of facts {first} and {second} contradict each other"
    }
  }
}

pub const default_tolerance = 1e-12

pub fn Fact.as_joint(self) -> JointFact {
  JointFact { over: [@over], directions: [@direction], curvature: @curvature, values: @values }
}

pub fn defined(
  name: Str,
  domain: [Range],
  take evaluator: Evaluator,
  facts: [JointFact],
  tolerance: F64,
) -> Definition fails BadDeclaration {
  if domain.is_empty() { fail :no_operands }
  if not ranges.nonnegative.has(tolerance) { fail :bad_tolerance(tolerance) }

  var clipped = List<JointFact>()
  for position, fact in facts {
    if fact.over.size != domain.size or fact.directions.size != domain.size {
      fail :wrong_size(position)
    }

    var over = List<Range>()
    for at, range in fact.over {
      over.push(range.overlap(domain[at]) else fail :outside_domain(position))
    }

    stated = JointFact { ..fact, over }
    if clipped.find_where(earlier => earlier.contradicts(stated)) is some(first) {
      fail :contradictory(first, position)
    }

    clipped.push(stated)
  }

  Definition { name, domain, evaluator, facts: clipped, tolerance }
}

// It's enough to compare facts in pairs, since ranges that overlap in pairs all share a number.
fn JointFact.contradicts(self, other: JointFact) -> Bool {
  if @values.overlap(other.values) is not none { return false }
  for at, range in @over {
    if range.overlap(other.over[at]) is none { return false }
  }

  true
}

pub spec fn are_within(inputs: [Range], limits: [Range]) -> Bool {
  inputs.size <= limits.size and every at, input in inputs { input.is_within(limits[at]) }
}

// The promises of the facts that cover every operand's whole range, and no others.
pub spec fn stated_curvature(facts: [JointFact], inputs: [Range]) -> Curvature {
  if any fact in facts {
    are_within(inputs, fact.over) and fact.curvature is :constant
  } {
    return :constant
  }

  curvature_of(
    any fact in facts { are_within(inputs, fact.over) and fact.curvature.is_convex },
    any fact in facts { are_within(inputs, fact.over) and fact.curvature.is_concave },
  )
}

pub spec fn stated_slope(facts: [JointFact], inputs: [Range], at: Int) -> Direction {
  direction_of(
    any fact in facts {
      are_within(inputs, fact.over) and direction_at(fact, at).is_increasing
    },
    any fact in facts {
      are_within(inputs, fact.over) and direction_at(fact, at).is_decreasing
    },
  )
}

pub spec fn is_stated_value(facts: [JointFact], inputs: [Range], x: F64) -> Bool {
  x.is_finite() and every fact in facts { not are_within(inputs, fact.over) or fact.values.has(x) }
}

spec fn direction_at(fact: JointFact, at: Int) -> Direction {
  if 0 <= at < fact.directions.size { fact.directions[at] } else { :unknown }
}

// Returns the position of the first input that isn't within its limit.
pub fn first_outside(inputs: [Range], limits: [Range]) -> Size? {
  claim (result is none) == are_within(inputs, limits)

  for at, input in inputs {
    if not input.is_within(limits[at]) { return at }
  }

  none
}

// Returns NaN outside the domain.
pub fn Definition.value_at(self, point: [F64]) -> F64 {
  for at, range in @domain {
    if not range.has(point[at]) { return F64.nan() }
  }

  match @evaluator {
    :of_one(evaluate) => evaluate(point[0])
    :of_several(evaluate) => evaluate(point)
  }
}

// Bounds the true value, given the computed one. An overflow says nothing about it, since it may
// have happened on the way to a small answer.
pub fn Definition.bracket(self, computed: F64) -> Bracket {
  if not computed.is_finite() { return Bracket { down: -infinity, up: infinity } }
  error = rounding.product(@tolerance, rounding.sum(1.0, computed.abs()).up).up
  Bracket { down: rounding.sum(computed, -error).down, up: rounding.sum(computed, error).up }
}

// Says whether a computed value is further outside a range than the tolerance allows.
pub fn Definition.is_surely_outside(self, computed: F64, range: Range) -> Bool {
  bracket = @bracket(computed)
  bracket.up < range.low or bracket.down > range.high
}

// Returns none if the operands may leave the domain, or if computed values refute the facts.
pub fn Definition.behavior(self, inputs: [Range]) -> Behavior? {
  claim if result is some(behavior) {
    are_within(inputs, @domain)
      and behavior.curvature == stated_curvature(@facts, inputs)
      and behavior.slopes.size == inputs.size
      and every at, slope in behavior.slopes { slope == stated_slope(@facts, inputs, at) }
  }

  claim if result is some(behavior) and inputs.size > 1 {
    every x: F64 { behavior.range.has(x) == is_stated_value(@facts, inputs, x) }
  }

  if first_outside(inputs, @domain) is not none { return none }

  var behavior = Behavior {
    range: if inputs.size == 1 { try @image(inputs[0]) } else { anything },
    curvature: :unknown,
    slopes: List.filled(inputs.size, Direction.unknown),
  }

  for done, fact in @facts {
    invariant behavior.curvature == stated_curvature(@facts[..done], inputs)
    invariant if inputs.size > 1 {
      every x: F64 {
        behavior.range.has(x) == is_stated_value(@facts[..done], inputs, x)
      }
    }

    invariant every at, slope in behavior.slopes {
      slope == stated_slope(@facts[..done], inputs, at)
    }

    if first_outside(inputs, fact.over) is not none { continue }
    behavior.range = try behavior.range.overlap(fact.values)
    behavior.curvature = behavior.curvature.and_also(fact.curvature)
    for at, direction in fact.directions {
      behavior.slopes[at] = behavior.slopes[at].and_also(direction)
    }
  }

  behavior
}

// A function that falls and then rises has no one fact to bound it, so the operand's range is cut
// wherever a fact begins or ends.
fn Definition.image(self, input: Range) -> Range? {
  var cuts: List<F64> = [input.low, input.high]
  for fact in @facts {
    cuts.append([fact.over[0].low, fact.over[0].high].filter(end => input.low < end < input.high))
  }

  cuts.sort()
  var image: Range? = none
  for at in 1..cuts.size {
    piece = spanning(cuts[at - 1], cuts[at]).overlap(input) else panic("the cuts are in the range")
    values = try @image_of_piece(piece)
    image = image?.joined_with(values) else values
  }

  image
}

fn Definition.image_of_piece(self, piece: Range) -> Range? {
  var image = anything
  for fact in @facts {
    over = fact.over[0]
    if not piece.is_within(over) { continue }
    image = try image.overlap(fact.values)
    if fact.directions[0].is_increasing {
      image = try image.overlap(curves.rising_image(piece, over, x => @bracket(@value_at([x]))))
    }

    if fact.directions[0].is_decreasing {
      upside_down = curves.rising_image(piece, over, x => @bracket(-@value_at([x])))
      image = try image.overlap(upside_down.negated())
    }
  }

  image
}
