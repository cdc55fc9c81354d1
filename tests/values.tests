import convexity {
  Fact, NoValue, anything, between, constant, declare, geometric_mean, nonnegative, square_over,
  variable,
}
import random
import ./helpers/basics { at, x_in, y_in }
import ./helpers/model {
  Domain, Tree, built, extreme_ends, modest_ends, random_domain, random_point, random_tree,
}
import ./helpers/sample_functions { Functions, declare_all }

test "a formula prints with the parentheses that it needs" {
  x = x_in(1.0, 2.0)
  y = y_in(1.0, 2.0)
  expect "{x.minus(y).minus(x.plus(y))}" == "x - y - (x + y)"
  expect "{x.plus(y).times(constant(-0.5)).over(x.times(y))}" == "(x + y) * -0.5 / (x * y)"
  expect "{x.times(y).negated().negated()}" == "-(-(x * y))"
}

test "a formula has a value at a point" {
  f = x_in(0.0, 9.0).times(constant(3.0)).minus(y_in(1.0, 2.0)).over(constant(2.0)).negated()
  expect f.value_at(at(5.0, 1.0)) == -7.0
}

test "a variable isn't mistaken for a constant with the same key" {
  expect variable("", anything).plus(constant(0.0)).value_at(Map.of_pairs([("", 3.0)])) == 3.0
}

test "a point has to be complete, and in the declared ranges" {
  x = x_in(0.0, 1.0)
  expect x.value_at(Map()) fails NoValue.missing("x")
  expect x.value_at(at(each(-0.1, 1.1, F64.nan()))) fails NoValue.out_of_range("x", _)
}

test "a part with no value is named, even if a later step would hide it" {
  one = constant(1.0)
  expect one.over(one.over(x_in(0.0, 1.0))).value_at(at(0.0)) fails NoValue.not_finite("1 / x")
}

test "rounding doesn't take a defined formula out of its domain" {
  f = geometric_mean(x_in(3.0, 5.0), y_in(3.0, 5.0)).minus(constant(3.0)).sqrt()
  expect f.is_concave() and f.value_at(at(3.0, 3.0)) == 0.0
}

// Near zero, this can round to a little below zero.
fn above_tangent(x: F64) -> F64 { x.exp() - 1.0 - x }

test "nor does an error in a declared function that's within its tolerance" {
  gap = declare("gap", above_tangent, [Fact { values: nonnegative }])
  expect above_tangent(2e-9) < 0.0
  expect gap.of([x_in(-1.0, 1.0)]).sqrt().value_at(at(2e-9)) == 0.0
}

fn same(x: F64) -> F64 { x }

test "a value that refutes a declared fact isn't changed to fit it" {
  // The fact only fails beyond the sample points.
  capped = declare("capped", same, [Fact { values: between(-1000.0, 1000.0) }])
  f = capped.of([x_in(0.0, 9000.0)]).plus(constant(1.0))
  expect f.range() == between(-999.0, 1001.0) and f.value_at(at(5000.0)) == 5001.0
}

test "square_over has a value where only its operands' ratio would overflow" {
  (x, y) = (1.0.ldexp(-30), 1.0.ldexp(-1060))
  expect square_over(x_in(0.0, 1.0), y_in(y, 1.0)).value_at(at(x, y)) == 1.0.ldexp(1000)
}

// Says that each part of a tree is defined, and is neither too large nor too small for a float.
fn fits_in_floats(tree: Tree, domain: Domain, functions: Functions) -> Bool {
  range = built(tree, domain, functions).range() else return false
  range.has(range.low) and range.has(range.high) and match tree {
    :x | :y | :number(_) => true
    :unary(_, a) => fits_in_floats(a, domain, functions)
    :binary(_, a, b) =>
      fits_in_floats(a, domain, functions) and fits_in_floats(b, domain, functions)
    :of_list(_, trees) | :declared(_, trees) => trees.all(a => fits_in_floats(a, domain, functions))
  }
}

// A function is applied wherever its operand's range allows, so a value that left its range could
// leave that function's domain.
test "a defined formula has a value in its range, wherever floats can hold its parts" {
  functions = declare_all()
  ends: List<F64> = each(modest_ends[..], extreme_ends[..], [5e-324, 1e-200, 1e-10, 1.0, 1e200][..])
  var rng = random.new(3), tried = 0
  for _ in 0..20_000 {
    tree = random_tree(edit rng, rng.between(1, 3))
    domain = random_domain(edit rng, ends)
    point = random_point(edit rng, domain)
    pinned = Domain { x: between(point.x, point.x), y: between(point.y, point.y) }
    if not fits_in_floats(tree, pinned, functions) { continue }

    for f in [built(tree, domain, functions), built(tree, pinned, functions)] {
      range = f.range() else continue
      value = f.value_at(at(point.x, point.y)) catch e { panic("at {point}, {e}") }
      if not range.has(value) { panic("{f} is {value} at {point}, which isn't in {range}") }
      tried += 1
    }
  }

  expect tried > 10_000
}

test "a message only quotes the start of an enormous part" {
  var f = x_in(1.0, 2.0)
  for _ in 0..1100 { f = f.plus(f) }
  _ = f.value_at(at(1.0)) catch e {
    expect "{e}".starts_with("x + x + (x + x)") and "{e}".ends_with("… has no finite value there")
    return
  }

  expect false
}
