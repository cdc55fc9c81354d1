import convexity {
  BadDeclaration, Direction, Fact, FalseDeclaration, Formula, Function, JointFact, NoValue,
  Property, Range, WrongOperandCount, anything, between, constant, declare, declare_joint,
  nonnegative, nonpositive, positive, variable,
}
import random { Rng }
import ./helpers/basics { at, x_in, y_in }
import ./helpers/model { modest_ends, pick, random_range }

fn cosh_of(x: F64) -> F64 { x.cosh() }

fn cosh() -> Function {
  declare("cosh", cosh_of, [
    Fact { curvature: :convex, values: between(1.0, F64.infinity()) },
    Fact { over: nonpositive, direction: :decreasing },
    Fact { over: nonnegative, direction: :increasing },
  ])
}

fn is_about(f: Formula, low: F64, high: F64) -> Bool {
  range = f.range() else return false
  low - 1e-10 < range.low <= low and high <= range.high < high + 1e-10
}

test "a declared function composes as a built-in one does" {
  f = cosh().of([x_in(-1.0, 2.0).exp()])
  expect f.is_convex() and f.direction("x") == :increasing
  expect "{f}" == "cosh(exp(x))" and f.value_at(at(0.0)) == 1.0.cosh()
  expect not cosh().of([x_in(0.5, 2.0).log()]).is_convex()
  expect cosh().of([x_in(0.5, 2.0).log()]).narrowed("x", between(0.5, 1.0)).is_convex()
}

test "its range comes from its values where it rises or falls" {
  expect is_about(cosh().of([x_in(1.0, 2.0)]), 1.0.cosh(), 2.0.cosh())
  expect is_about(cosh().of([x_in(-3.0, -2.0)]), 2.0.cosh(), 3.0.cosh())
  expect is_about(cosh().of([x_in(-3.0, 2.0)]), 1.0, 3.0.cosh())
  expect cosh().of([variable("x", anything)]).range() == between(1.0, F64.infinity())
}

fn naive_softplus(x: F64) -> F64 { (1.0 + x.exp()).ln() }

test "an overflow on the way to a small answer doesn't spoil the range" {
  softplus = declare("softplus", naive_softplus, [Fact { direction: :increasing }])
  expect softplus.of([x_in(1000.0, 1000.0)]).range()?.has(1000.0) == true
  expect is_about(softplus.of([x_in(0.0, 1.0)]), 2.0.ln(), naive_softplus(1.0))
}

fn scaled(x: F64, factor: F64) -> F64 { x * factor }

test "two functions with one name aren't confused" {
  double = declare("f", scaled(_, 2.0), [Fact { direction: :increasing }])
  opposite = declare("f", scaled(_, -1.0), [Fact { direction: :decreasing }])
  f = double.of([x_in(0.0, 1.0)]).plus(opposite.of([x_in(0.0, 1.0)]))
  expect f.value_at(at(1.0)) == 1.0 and f.direction("x") == :unknown
}

fn harmonic_mean_of(point: [F64]) -> F64 { 2.0 / (1.0 / point[0] + 1.0 / point[1]) }

fn harmonic_mean() -> Function {
  fact = JointFact {
    over: [anything, anything],
    directions: [:increasing, :increasing],
    curvature: :concave,
    values: positive,
  }

  declare_joint("harmonic_mean", harmonic_mean_of, [fact], [positive, positive])
}

test "a function may have several operands" {
  f = harmonic_mean().of([x_in(1.0, 9.0).sqrt(), constant(9.0).minus(y_in(0.0, 3.0))]).log()
  expect f.is_concave() and f.direction("x") == :increasing and f.direction("y") == :decreasing
  expect harmonic_mean().of([x_in(1.0, 2.0)]) fails WrongOperandCount { expected: 2, given: 1, .. }
}

test "outside its domain it has no label and no value" {
  f = harmonic_mean().of([x_in(-1.0, 1.0), constant(2.0)])
  expect not f.is_defined()
  expect f.value_at(at(-1.0)) fails NoValue.not_finite("harmonic_mean(x, 2)")
}

fn sinh_of(x: F64) -> F64 { x.sinh() }

// Both facts are false at zero, but by too little for a sample to show it.
test "facts that give one point opposite signs are refused" {
  expect declare("sinh", sinh_of, [
    Fact { direction: :increasing },
    Fact { over: nonnegative, values: positive },
    Fact { over: nonpositive, values: convexity.negative },
  ]) fails BadDeclaration.contradictory(1, 2)
}

test "narrowing to values that refute a fact takes its labels back" {
  // The fact only fails beyond the sample points.
  fact = Fact { direction: :increasing, curvature: :convex, values: between(0.0, 1e200) }
  f = declare("sinh", sinh_of, [fact], nonnegative).of([x_in(0.0, 700.0)])
  expect f.is_convex() and f.narrowed("x", between(400.0, 700.0)).is_convex()
  expect not f.narrowed("x", between(600.0, 700.0)).is_defined()
}

// Ranges with `modest_ends` that share any number share one of these.
const landmarks = [-3.0, -1.0, -0.5, -0.25, 0.0, 0.125, 0.25, 1.0, 2.0, 4.0]

fn random_ranges(edit rng: Rng, count: Int) -> List<Range> {
  List.filled_by(count, _ => random_range(edit rng, modest_ends))
}

fn are_in(point: [F64], ranges: [Range]) -> Bool {
  for at, range in ranges {
    if not range.has(point[at]) { return false }
  }

  true
}

fn overflowing(_point: [F64]) -> F64 { F64.infinity() }

// No sample can refute a fact about `overflowing`, so only the facts themselves decide.
test "facts are accepted just when they leave every point a value, and narrowing keeps it defined" {
  count = each(1, 2)
  points: List<List<F64>> = if count == 1 {
    landmarks.map(x => [x])
  } else {
    landmarks.flat_map(x => landmarks.map(y => [x, y]))
  }

  var rng = random.new(5), accepted = 0
  for _ in 0..600 {
    facts = List.filled_by(rng.between(2, 5), _ => JointFact {
      over: random_ranges(edit rng, count),
      directions: List.filled(count, Direction.unknown),
      values: random_range(edit rng, modest_ends),
    })

    is_possible = points.all(point => {
      landmarks.any(
        value => facts.all(fact => fact.values.has(value) or not are_in(point, fact.over))
      )
    })

    odd = declare_joint(
      "odd",
      overflowing,
      facts,
      List.filled(count, anything),
    ) catch BadDeclaration(_) {
      expect not is_possible
      continue
    }

    accepted += 1
    wide = odd.of(List.filled_by(count, at => variable("x{at}", anything)))
    for point in points {
      var narrow = wide
      for at, x in point { narrow = narrow.narrowed("x{at}", between(x, x)) }
      if not narrow.is_defined() { panic("{facts} leave no value at {point}") }
    }

    expect is_possible
  }

  expect 100 < accepted < 500
}

test "a malformed declaration is refused" {
  expect declare(
    "f",
    cosh_of,
    [],
    tolerance: each(-1.0, F64.nan()),
  ) fails BadDeclaration.bad_tolerance(_)
  expect declare(
    "f",
    cosh_of,
    [Fact {}, Fact { over: nonpositive }],
    positive,
  ) fails BadDeclaration.outside_domain(1)
  expect declare_joint("f", harmonic_mean_of, [], []) fails BadDeclaration.no_operands

  short = JointFact { over: [positive, positive], directions: [:increasing] }
  expect declare_joint(
    "f",
    harmonic_mean_of,
    [short],
    [positive, positive],
  ) fails BadDeclaration.wrong_size(0)
}

fn refuted_property(fact: Fact) -> Property? {
  _ = declare("cosh", cosh_of, [fact]) catch FalseDeclaration(e) { return e.property }
  none
}

test "a false fact is refused" {
  (fact, property) = each(
    (Fact { direction: :increasing }, Property.direction),
    (Fact { over: nonnegative, direction: :decreasing }, Property.direction),
    (Fact { curvature: :concave }, Property.curvature),
    (Fact { over: between(1.0, 2.0), curvature: :affine }, Property.curvature),
    (Fact { values: between(1.5, F64.infinity()) }, Property.values),
    (Fact { values: between(1.0, 1000.0) }, Property.values),
  )
  expect refuted_property(fact) == property
}

fn same(x: F64) -> F64 { x }

test "a straight line may be declared affine, but not constant" {
  domain = between(0.0, 1.0)
  _ = declare("same", same, [Fact { curvature: :affine }], domain)
  _ = declare("same", same, [Fact { curvature: :constant }], domain) catch FalseDeclaration(e) {
    expect "{e}".starts_with("same doesn't have its declared curvature near")
    return
  }

  panic("it isn't constant")
}

fn log_of(x: F64) -> F64 { x.ln() }
fn product_of(point: [F64]) -> F64 { point[0] * point[1] }

test "so is a domain that's too wide, or a curvature that only holds in each operand alone" {
  expect declare("log", log_of, []) fails FalseDeclaration { property: :defined, .. }
  expect declare("log", log_of, [Fact { curvature: :convex }], positive) fails FalseDeclaration {
    property: :curvature,
    ..,
  }

  fact = JointFact {
    over: [positive, positive],
    directions: [:unknown, :unknown],
    curvature: :convex,
  }

  expect declare_joint("product", product_of, [fact], [positive, positive]) fails FalseDeclaration {
    property: :curvature,
    ..,
  }
}

fn steep(x: F64) -> F64 { 1e9 * (x - 1000.1) }

test "a true fact isn't refused for a rounding error" {
  _ = declare(
    "steep",
    steep,
    [Fact { curvature: :affine, direction: :increasing }],
    between(1000.0, 1000.2),
  )
  _ = declare(
    "log",
    log_of,
    [Fact { curvature: :concave, direction: :increasing }],
    convexity.positive_up_to(5e-324),
  )
}

fn past(x: F64, start: F64) -> F64 { x - start }

test "nor for being far from zero, as a time in seconds is" {
  hour = between(1.7e9, 1.7e9 + 3600.0)
  elapsed = declare("elapsed", past(_, hour.low), [Fact { curvature: :affine }], hour)
  expect elapsed.of([variable("t", hour)]).curvature() == :affine
}

// How far the first operand is ahead of the second, in units, or zero if it's behind. That's convex
// and not concave, and on the ranges below it's computed exactly.
fn lead(point: [F64], unit: F64) -> F64 { max((point[0] - point[1]) / unit, 0.0) }
fn lead_on(x: F64, other: F64, unit: F64) -> F64 { lead([x, other], unit) }

test "a curvature is accepted just when it's true, wherever its range is and however narrow" {
  var rng = random.new(4)
  for _ in 0..300 {
    // The range is from 32 to 2^50 floats wide, and `unit` is the distance between two of them.
    unit = 1.0.ldexp(pick(edit rng, [-1074, rng.between(-1074, 960), rng.between(-60, 10)]))
    center = pick(edit rng, [-1.0, 1.0]) * F64(rng.between(5 << 50, 7 << 50)) * unit
    reach = unit.ldexp(rng.between(4, 49))
    whole = between(center - reach, center + reach)
    ahead = between(center, whole.high)

    of_one = lead_on(_, center, unit)
    _ = declare(
      "lead",
      of_one,
      [Fact { curvature: :convex }, Fact { over: ahead, curvature: :affine }],
      whole,
    )
    expect declare("lead", of_one, [Fact { curvature: :concave }], whole) fails FalseDeclaration {
      property: :curvature,
      ..,
    }

    convex = JointFact {
      over: [whole, whole],
      directions: [:increasing, :decreasing],
      curvature: :convex,
    }

    concave = JointFact { ..convex, curvature: :concave }
    _ = declare_joint("lead", lead(_, unit), [convex], convex.over)
    expect declare_joint("lead", lead(_, unit), [concave], convex.over) fails FalseDeclaration {
      property: :curvature,
      ..,
    }
  }
}

fn fee(x: F64) -> F64 {
  if x <= 0.3 { 0.0 } else { x }
}

test "a curvature that's only false at one end of its range is still refused" {
  fact = Fact { over: between(0.3, 5.0), curvature: :affine }
  expect declare("fee", fee, [fact]) fails FalseDeclaration { property: :curvature, .. }
}
