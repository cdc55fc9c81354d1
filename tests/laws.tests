// The spec's three laws, on random formulas.
import convexity { Formula, Range, Sign, between, maximum, variable }
import random
import ./helpers/basics { at }
import ./helpers/model {
  Domain, Point, Tree, built, extreme_ends, is_at_most, modest_ends, random_domain, random_point,
  random_range, random_tree, value_of,
}
import ./helpers/sample_functions { declare_all }

fn has_sign(value: F64, sign: Sign) -> Bool {
  match sign {
    :positive => value > 0.0
    :nonnegative => is_at_most(0.0, value)
    :zero => value == 0.0
    :nonpositive => is_at_most(value, 0.0)
    :negative => value < 0.0
    :unknown => true
  }
}

// Tries a formula's labels on two points, and returns the first label that they refute.
fn refuted(f: Formula, tree: Tree, p: Point, q: Point, weight: F64) -> Str? {
  range = try f.range()
  at_p = try value_of(tree, p)
  if at_p.is_nan() { return "defined" }
  if not is_at_most(range.low, at_p) or not is_at_most(at_p, range.high) { return "range" }
  if not has_sign(at_p, f.sign()) { return "sign" }
  computed = f.value_at(at(p.x, p.y)) catch _ { return "has a value" }
  if not is_at_most(computed, at_p) or not is_at_most(at_p, computed) { return "value" }

  for (name, moved) in [
    ("x", Point { ..p, x: max(p.x, q.x) }),
    ("y", Point { ..p, y: max(p.y, q.y) }),
  ] {
    direction = f.direction(name) else continue
    after = value_of(tree, moved) else continue
    if direction.is_increasing and not is_at_most(at_p, after) { return "increasing" }
    if direction.is_decreasing and not is_at_most(after, at_p) { return "decreasing" }
  }

  at_q = try value_of(tree, q)
  graph = try value_of(tree, Point { x: mix(p.x, q.x, weight), y: mix(p.y, q.y, weight) })
  chord = mix(at_p, at_q, weight)
  if f.is_convex() and not is_at_most(graph, chord) { return "convex" }
  if f.is_concave() and not is_at_most(chord, graph) { return "concave" }
  if f.curvature() is :constant and not is_at_most(at_p, at_q) { return "constant" }
  none
}

fn mix(a: F64, b: F64, weight: F64) -> F64 { a + (b - a) * weight }

test "every label holds at points throughout the declared ranges" {
  functions = declare_all()
  var rng = random.new(each(0..8)), curved = 0
  for _ in 0..6000 {
    tree = random_tree(edit rng, rng.between(1, 4))
    domain = random_domain(edit rng, modest_ends)
    f = built(tree, domain, functions)
    if f.curvature() is :convex | :concave { curved += 1 }

    for _ in 0..20 {
      p = random_point(edit rng, domain)
      q = random_point(edit rng, domain)
      if refuted(f, tree, p, q, 0.05 + 0.9 * rng.float()) is some(label) {
        panic("{f} over {f.variables()} fails \"{label}\" at {p} and {q}")
      }
    }
  }

  expect curved > 600  // A package that labeled nothing would pass the rest.
}

// Each property that the package has established, by name.
fn properties(f: Formula) -> List<Text> {
  sign = f.sign()
  var all: List<(Text, Bool)> = [
    ("defined", f.is_defined()),
    ("convex", f.is_convex()),
    ("concave", f.is_concave()),
    ("constant", f.curvature() is :constant),
    ("nonnegative", sign.is_nonnegative),
    ("nonpositive", sign.is_nonpositive),
    ("positive", sign is :positive),
    ("negative", sign is :negative),
  ]

  for name, _ in f.variables() {
    all.push(("increasing in {name}", f.direction(name)?.is_increasing == true))
    all.push(("decreasing in {name}", f.direction(name)?.is_decreasing == true))
  }

  all.filter(((_, holds)) => holds).map(((name, _)) => name)
}

const opposites = [
  ("convex", "concave"),
  ("positive", "negative"),
  ("nonnegative", "nonpositive"),
  ("increasing in x", "decreasing in x"),
  ("increasing in y", "decreasing in y"),
  ("defined", "defined"),
  ("constant", "constant"),
]

test "negating swaps the labels, and negating twice restores them" (seed: u64, is_extreme: Bool) {
  functions = declare_all()
  var rng = random.new(seed)
  ends = if is_extreme { extreme_ends[..] } else { modest_ends[..] }
  f = built(random_tree(edit rng, 3), random_domain(edit rng, ends), functions)
  before = properties(f)
  after = properties(f.negated())
  for (one, other) in opposites {
    expect before.has(one) == after.has(other) and before.has(other) == after.has(one)
  }

  expect properties(f.negated().negated()) == before
  expect f.negated().negated().range() == f.range()
}

fn keeps_all(narrow: Formula, wide: Formula) -> Bool {
  kept = properties(narrow)
  is_range_kept = if wide.range() is some(range) {
    narrow.range()?.is_within(range) == true
  } else {
    true
  }

  is_range_kept and properties(wide).all(property => kept.has(property))
}

// Returns the part of a range between these ends, or all of it if no number is there.
fn clipped(range: Range, low: F64, high: F64) -> Range {
  limits = between(low, high) catch _ { return range }
  limits.overlap(range) else range
}

test "narrowing keeps every property, and agrees with building the formula again" {
  functions = declare_all()
  var rng = random.new(each(0..4))
  ends = if each(false, true) { extreme_ends[..] } else { modest_ends[..] }
  for _ in 0..2500 {
    tree = random_tree(edit rng, rng.between(1, 4))
    domain = random_domain(edit rng, ends)
    wide = built(tree, domain, functions)
    if not wide.variables().has("x") { continue }

    // Moving an end by one float is what would show a wobble in the rounding.
    raised = clipped(domain.x, domain.x.low.nextafter(domain.x.high), domain.x.high)
    lowered = clipped(domain.x, domain.x.low, domain.x.high.nextafter(domain.x.low))
    for range in [random_range(edit rng, ends, domain.x), raised, lowered] {
      narrow = wide.narrowed("x", range)
      if not keeps_all(narrow, wide) { panic("{wide} over {domain} lost something in {range}") }
      rebuilt = built(tree, Domain { ..domain, x: range }, functions)
      expect properties(rebuilt) == properties(narrow) and rebuilt.range() == narrow.range()
    }
  }
}

test "all the directions at once agree with each one alone" {
  functions = declare_all()
  var rng = random.new(2)
  for _ in 0..10_000 {
    f = built(random_tree(edit rng, 4), random_domain(edit rng, modest_ends), functions)
    expect f.directions().keys() == f.variables().keys()
    for name, direction in f.directions() { expect f.direction(name) == direction }
  }
}

// Random trees seldom tie three operands for the lead.
test "a maximum of three keeps its labels when narrowed, and is only affine with one contender" {
  spans = [(0.0, 0.0), (1.0, 1.0), (2.0, 2.0), (0.0, 1.0), (1.0, 2.0), (0.0, 2.0)].map(
    ((low, high)) => between(low, high)
  )
  ranges = [each(spans), each(spans), each(spans)]
  wide = maximum([variable("x", ranges[0]), variable("y", ranges[1]), variable("z", ranges[2])])
  for name, declared in wide.variables() {
    for span in spans.filter(span => span.is_within(declared)) {
      expect keeps_all(wide.narrowed(name, span), wide)
    }
  }

  floor = max(ranges[0].low, max(ranges[1].low, ranges[2].low))
  contenders = ranges.filter(range => range.high > floor)
  expect wide.is_concave() == (contenders.size <= 1 and contenders.all(range => range.low == floor))
}
