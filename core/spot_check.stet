// Tries a declaration's facts on sample points. That catches a slip such as a swapped label, but
// it's no proof, since a fact may be false only between the samples.
import random { Rng }
import ./declared { Definition, JointFact }
import ./ranges { Range }

pub type Property = defined | values | direction | curvature

// Sampling showed that a declared property doesn't hold at or near `point`.
pub data FalseDeclaration { function: Text, property: Property, point: List<F64> }

pub FalseDeclaration is Shown {
  fn text(self) -> Text {
    if @property is :defined {
      return "{@function} has no value at {@point}, which is in its domain"
    }

    "{@function} doesn't have its declared {@property} near {@point}"
  }
}

const samples_for_each_fact = 256

pub fn check(function: Definition) fails FalseDeclaration {
  var rng = random.new(0)  // A declaration always gets the same verdict.
  whole_domain = JointFact { over: function.domain, directions: function.domain.map(_ => :unknown) }
  for fact in [whole_domain] + function.facts {
    for _ in 0..samples_for_each_fact {
      a = fact.over.map(range => sample(edit rng, range))
      b = fact.over.map(range => sample(edit rng, range))
      if refuted(function, fact, a, b) is some((property, point)) {
        fail FalseDeclaration { function: function.name, property, point }
      }
    }
  }
}

// Draws from across the range, and from near its ends and zero, where functions tend to change.
fn sample(edit rng: Rng, range: Range) -> F64 {
  loop {
    anchor = [range.low, range.high, 0.0][rng.below(3)]
    number = match rng.below(4) {
      0 => anchor
      1 => range.low + (range.high - range.low) * rng.float()
      else => anchor + (2.0 * rng.float() - 1.0).ldexp(rng.between(-4, 8))
    }

    if range.has(number) { return number }
  }
}

fn refuted(function: Definition, fact: JointFact, a: [F64], b: [F64]) -> (Property, List<F64>)? {
  value = function.value_at(a)
  if value.is_nan() { return (:defined, a) }
  if function.is_surely_outside(value, fact.values) { return (:values, a) }

  for at, direction in fact.directions {
    var lower = copy a, higher = copy a
    lower[at] = min(a[at], b[at])
    higher[at] = max(a[at], b[at])
    if direction.is_increasing and is_surely_above(function, lower, higher) {
      return (:direction, lower)
    }

    if direction.is_decreasing and is_surely_above(function, higher, lower) {
      return (:direction, lower)
    }
  }

  if fact.curvature is :constant and is_surely_above(function, a, b) { return (:curvature, a) }

  middle = List.filled_by(a.size, at => a[at] / 2.0 + b[at] / 2.0)
  bracket = function.bracket(value)
  graph = function.bracket(function.value_at(middle))
  other = function.bracket(function.value_at(b))

  // The middle is itself rounded, which matters where the function is steep.
  margin = 1e-6 * (other.up - bracket.down).abs()
  is_above_chord = graph.down > bracket.up / 2.0 + other.up / 2.0 + margin
  is_below_chord = graph.up < bracket.down / 2.0 + other.down / 2.0 - margin
  if (fact.curvature.is_convex and is_above_chord)
      or (fact.curvature.is_concave and is_below_chord) {
    return (:curvature, middle)
  }

  none
}

fn is_surely_above(function: Definition, a: [F64], b: [F64]) -> Bool {
  function.bracket(function.value_at(a)).down > function.bracket(function.value_at(b)).up
}
