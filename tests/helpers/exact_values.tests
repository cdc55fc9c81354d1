// Bounds the exact values of a plain tree, and tries a formula's labels and range against them.
import convexity { Formula, Range }
import random { Rng }
import ./model { Binary, Domain, OfList, Tree, Unary, pick }
import ./precise { Bounds, NoBounds, Number, exactly, number }
import ./sample_functions { Declared }

pub data Point { x: Bounds, y: Bounds }

fn value_of(tree: Tree, point: Point) -> Bounds fails NoBounds {
  match tree {
    :x => point.x
    :y => point.y
    :number(constant) => exactly(constant)
    :unary(function, a) => of_one(function, value_of(a, point))
    :binary(function, a, b) => of_two(function, value_of(a, point), value_of(b, point))
    :of_list(function, trees) => of_list(function, trees.map(a => value_of(a, point)))
    :declared(function, trees) => of_declared(function, trees.map(a => value_of(a, point)))
  }
}

fn of_one(function: Unary, a: Bounds) -> Bounds fails NoBounds {
  match function {
    :negate => a.negated()
    :abs => a.larger(a.negated())
    :exp => a.exp()
    :log => a.log()
    :x_log_x => if a.nonnegative().high.sign() == 0 { a } else { a.times(a.log()) }
    :power(exponent) => a.power(exponent)
  }
}

fn of_two(function: Binary, a: Bounds, b: Bounds) -> Bounds fails NoBounds {
  match function {
    :add => a.plus(b)
    :subtract => a.minus(b)
    :multiply => a.times(b)
    :divide => a.times(b.reciprocal())
    :geometric_mean => a.sqrt().times(b.sqrt())
    :square_over => a.times(a).times(b.positive().reciprocal())
  }
}

fn folded(operands: [Bounds], join: fn(Bounds, Bounds) -> Bounds) -> Bounds {
  var answer = operands[0]
  for operand in operands[1..] { answer = join(answer, operand) }
  answer
}

fn total(terms: [Bounds]) -> Bounds { folded(terms, (a, b) => a.plus(b)) }

fn of_list(function: OfList, operands: [Bounds]) -> Bounds fails NoBounds {
  match function {
    :sum => total(operands)
    :maximum => folded(operands, (a, b) => a.larger(b))
    :minimum => folded(operands, (a, b) => a.smaller(b))
    :norm => total(operands.map(a => a.times(a))).sqrt()
    :log_sum_exp => total(operands.map(a => a.exp())).log()
  }
}

fn of_declared(function: Declared, operands: [Bounds]) -> Bounds fails NoBounds {
  a = operands[0]
  match function {
    :cubic => a.power(3.0).minus(a.times(exactly(3.0)))
    :clipped => a.larger(exactly(0.0)).smaller(exactly(1.0))
    :harmonic_mean => {
      total(operands.map(b => b.positive().reciprocal())).reciprocal().times(exactly(2.0))
    }
    :gated => a.larger(exactly(0.0)).times(operands[1]).plus(operands[2].power(3.0))
  }
}

fn is_surely_outside(value: Bounds, range: Range) -> Bool {
  (range.low != -F64.infinity() and exactly(range.low).is_surely_above(value))
    or (range.high != F64.infinity() and value.is_surely_above(exactly(range.high)))
    or (range.excludes_zero and value.is_zero())
}

pub fn exact_value(tree: Tree, x: F64, y: F64) -> Bounds fails NoBounds {
  value_of(tree, Point { x: exactly(x), y: exactly(y) })
}

// Says whether a formula's range is surely wrong about a tree's value at one point.
pub fn misses_value(f: Formula, tree: Tree, x: F64, y: F64) -> Bool {
  range = f.range() else return false
  value = exact_value(tree, x, y) catch e { return e is :undefined }
  is_surely_outside(value, range)
}

// A range holds real numbers, so some of these are too large or too small for any float.
fn random_number(edit rng: Rng, range: Range) -> Number {
  loop {
    anchor = pick(edit rng, [range.low, range.high, 0.0])
    scale = pick(edit rng, [2, 2, 12, 60, 1200])
    step = number(2.0 * rng.float() - 1.0).scaled(rng.between(-scale, scale))
    start = exactly(if anchor.is_finite() { anchor } else { 0.0 })
    drawn = match rng.below(4) {
      0 => start
      1 => start.times(exactly(2.0 * rng.float()))
      else => start.plus(step.bounds())
    }

    if not is_surely_outside(drawn.low.bounds(), range) { return drawn.low }
  }
}

pub fn random_point(edit rng: Rng, domain: Domain) -> Point {
  Point {
    x: random_number(edit rng, domain.x).bounds(),
    y: random_number(edit rng, domain.y).bounds(),
  }
}

fn mix(a: Bounds, b: Bounds, weight: F64) -> Bounds { a.plus(b.minus(a).times(exactly(weight))) }

// Tries a defined formula's labels on two points, and returns the first one that they refute.
pub fn refuted(f: Formula, tree: Tree, p: Point, q: Point, weight: F64) -> Str? fails NoBounds {
  at_p = value_of(tree, p)
  if is_surely_outside(at_p, try f.range()) { return "range" }
  sign = f.sign()
  if sign.is_nonnegative and at_p.high.sign() < 0 { return "nonnegative" }
  if sign.is_nonpositive and at_p.low.sign() > 0 { return "nonpositive" }
  if sign is :positive | :negative and at_p.is_zero() { return "nonzero" }

  for (name, moved) in [("x", Point { ..p, x: q.x }), ("y", Point { ..p, y: q.y })] {
    direction = f.direction(name) else continue
    if direction is :unknown { continue }
    at_moved = value_of(tree, moved)
    has_risen = moved.x.is_surely_above(p.x) or moved.y.is_surely_above(p.y)
    (before, after) = if has_risen { (at_p, at_moved) } else { (at_moved, at_p) }
    if direction.is_increasing and before.is_surely_above(after) { return "increasing" }
    if direction.is_decreasing and after.is_surely_above(before) { return "decreasing" }
  }

  if f.curvature() is :unknown { return none }
  at_q = value_of(tree, q)
  if f.curvature() is :constant and at_p.is_surely_above(at_q) { return "constant" }

  graph = value_of(tree, Point { x: mix(p.x, q.x, weight), y: mix(p.y, q.y, weight) })
  chord = mix(at_p, at_q, weight)
  if f.is_convex() and graph.is_surely_above(chord) { return "convex" }
  if f.is_concave() and chord.is_surely_above(graph) { return "concave" }
  none
}

// Tries a defined formula's labels and range on random points, and says if one of them is wrong.
pub fn fault_in(f: Formula, tree: Tree, domain: Domain, edit rng: Rng) -> Text? {
  for _ in 0..6 {
    p = random_point(edit rng, domain)
    q = random_point(edit rng, domain)
    label = refuted(f, tree, p, q, rng.float()) catch e {
      if e is :undefined { "defined" } else { none }
    }

    if label is some(wrong) { return "{f} over {domain} fails \"{wrong}\" at {p} and {q}" }
  }

  none
}
