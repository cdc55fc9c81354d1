// Tries a declaration's facts on sample points. That catches a slip such as a swapped label, but
// it's no proof, since a fact may be false only between the samples.
import random { Rng }
import ./declared { Definition, JointFact }
import ./ranges { Range }
import ./rounding { infinity }

pub type Property = defined | values | direction | curvature

// Sampling showed that a declared property doesn't hold at or near `point`.
pub data FalseDeclaration { function: Text, property: Property, point: List<F64> }

pub FalseDeclaration is Shown {
  fn text(self) -> Text {
    if @property is :defined {
      return "{@function} has no value at {@point}, which is in its domain"
    }

    "{@function} doesn't have its declared {@property} near {@point}"
  }
}

const samples_for_each_fact = 256

pub fn check(function: Definition) fails FalseDeclaration {
  var rng = random.new(0)  // A declaration always gets the same verdict.
  whole_domain = JointFact { over: function.domain, directions: function.domain.map(_ => :unknown) }
  for fact in [whole_domain] + function.facts {
    for _ in 0..samples_for_each_fact {
      a = fact.over.map(range => sample(edit rng, range))
      b = fact.over.map(range => sample(edit rng, range))
      if refuted(function, fact, a, b) is some((property, point)) {
        fail FalseDeclaration { function: function.name, property, point }
      }
    }
  }
}

// Draws from across the range, and from near its ends and zero, where functions tend to change.
fn sample(edit rng: Rng, range: Range) -> F64 {
  loop {
    anchor = [range.low, range.high, 0.0][rng.below(3)]
    number = match rng.below(4) {
      0 => anchor
      1 => range.low + (range.high - range.low) * rng.float()
      else => anchor + (2.0 * rng.float() - 1.0).ldexp(rng.between(-4, 8))
    }

    if range.has(number) { return number }
  }
}

fn refuted(function: Definition, fact: JointFact, a: [F64], b: [F64]) -> (Property, List<F64>)? {
  value = function.value_at(a)
  if value.is_nan() { return (:defined, a) }
  if function.is_surely_outside(value, fact.values) { return (:values, a) }

  for at, direction in fact.directions {
    var lower = copy a, higher = copy a
    lower[at] = min(a[at], b[at])
    higher[at] = max(a[at], b[at])
    if direction.is_increasing and is_surely_above(function, lower, higher) {
      return (:direction, lower)
    }

    if direction.is_decreasing and is_surely_above(function, higher, lower) {
      return (:direction, lower)
    }
  }

  if fact.curvature is :constant and is_surely_above(function, a, b) { return (:curvature, a) }

  middle = List.filled_by(a.size, at => halfway(a[at], b[at]))
  bracket = function.bracket(value)
  graph = function.bracket(function.value_at(middle))
  other = function.bracket(function.value_at(b))

  // Labels don't rely on the values computed here, so a steep function may overrun its tolerance.
  margin = 1e-6 * (other.up - bracket.down).abs()
  above_chord = graph.down - (bracket.up / 2.0 + other.up / 2.0 + margin)
  below_chord = bracket.down / 2.0 + other.down / 2.0 - margin - graph.up
  for (is_promised, excess) in [
    (fact.curvature.is_convex, above_chord),
    (fact.curvature.is_concave, below_chord),
  ] {
    if is_promised and excess > 0.0 and excess > rounding_effect(function, fact, a, b, middle) {
      return (:curvature, middle)
    }
  }

  none
}

// Halving the smallest floats rounds, which could take the answer past both.
fn halfway(a: F64, b: F64) -> F64 { (a / 2.0 + b / 2.0).clamp(min(a, b), max(a, b)) }

// The middle of `a` and `b` is rounded to floats, so even a straight line can miss its chord there.
// This bounds that by how much the function moves as each operand goes to the next float.
fn rounding_effect(
  function: Definition,
  fact: JointFact,
  a: [F64],
  b: [F64],
  middle: [F64],
) -> F64 {
  here = function.bracket(function.value_at(middle))
  var effect = 0.0, nearby = copy middle
  for at, number in middle {
    if a[at] == b[at] { continue }
    for side in [-infinity, infinity] {
      nearby[at] = number.nextafter(side)
      if not fact.over[at].has(nearby[at]) { return infinity }
      there = function.bracket(function.value_at(nearby))
      effect += max(there.up - here.down, here.up - there.down)
    }

    nearby[at] = number
  }

  effect
}

fn is_surely_above(function: Definition, a: [F64], b: [F64]) -> Bool {
  function.bracket(function.value_at(a)).down > function.bracket(function.value_at(b)).up
}
