import convexity { Formula, Goal, between, constant }
import random { Rng }
import ./helpers/basics { at, x_in, y_in }
import ./helpers/exact_values { misses_value }
import ./helpers/model {
  Binary, Point, Tree, Unary, built, extreme_ends, modest_ends, pick, random_domain, random_point,
  random_tree, value_of,
}
import ./helpers/sample_functions { declare_all }

// Takes the first suggestion until the goal is met or there's none.
fn followed(f: Formula, goal: Goal) -> Text {
  obstacle = f.why_not(goal) else return "{f}"
  suggestion = obstacle.suggestions.first() else return "stuck at {f}"
  followed(suggestion.formula, goal)
}

test "a suggestion names the part, its replacement and the identity" {
  x = x_in(-1.0, 1.0)
  f = x.square().plus(constant(1.0)).sqrt().exp()
  obstacle = f.why_not(:convex) else panic("a root is concave")
  [suggestion] = obstacle.suggestions else panic("there's one suggestion")
  expect "{suggestion}" == "write sqrt(x^2 + 1) as norm(x, 1)"
  expect "{suggestion.formula}" == "exp(norm(x, 1))"
  expect suggestion.identity == "sqrt(a^2 + b^2) = norm(a, b)"
}

test "suggestions lead to the textbook forms" {
  x = x_in(0.25, 0.75)
  y = y_in(1.0, 2.0)
  one = constant(1.0)
  expect followed(constant(3.0).times(x).times(x).plus(y), :convex) == "3 * x^2 + y"
  expect followed(x.times(x).over(y), :convex) == "square_over(x, y)"
  expect followed(x.exp().plus(y.exp()).log(), :convex) == "log_sum_exp(x, y)"
  expect followed(one.over(x.exp()), :convex) == "exp(-x)"
  expect followed(x.times(x.log()), :convex) == "x_log_x(x)"
  expect followed(x.times(y).sqrt(), :concave) == "geometric_mean(x, y)"
  expect followed(x.times(y).log(), :concave) == "log(x) + log(y)"
  expect followed(x.times(one.minus(x)), :concave) == "-x^2 + x"
  expect followed(constant(3.0).times(x.exp()).minus(x.exp()), :convex) == "2 * exp(x)"
  expect followed(x.over(x.plus(one)), :increasing("x")) == "1 - 1 / (x + 1)"
  expect followed(x.log().exp(), :affine) == "x"
}

test "they can bring a formula into its domain, and go on from there" {
  x = x_in(-2.0, 2.0)
  y = y_in(-2.0, 2.0)
  expect followed(x.times(x).plus(y.times(y)).sqrt(), :convex) == "norm(x, y)"
}

test "a variable that cancels out can still be asked about" {
  x = x_in(0.0, 1.0)
  obstacle = x.minus(x).why_not(:increasing("x")) else panic("its terms oppose each other")
  zero = obstacle.suggestions[0].formula
  expect "{zero}" == "0" and zero.why_not(:increasing("x")) is none
  expect zero.directions()["x"] == :constant
  expect zero.narrowed("x", between(0.0, 0.5)).variables()["x"] == between(0.0, 0.5)
  expect y_in(0.0, 1.0).exp().plus(zero).variables().keys() == ["x", "y"]
}

test "a form that only holds for other ranges isn't suggested" {
  negative_product = x_in(-2.0, -1.0).times(y_in(-2.0, -1.0))
  expect followed(negative_product.log(), :concave) == "stuck at log(x * y)"
  expect followed(negative_product.sqrt(), :concave) == "stuck at sqrt(x * y)"
}

test "nor is one whose looser range would leave the formula undefined" {
  x = x_in(0.0, 1.0)
  obstacle = x.times(constant(1.0).minus(x)).sqrt().why_not(:concave) else panic("it has a product")
  expect obstacle.suggestions.map(suggestion => "{suggestion.formula}")
    == ["geometric_mean(x, 1 - x)"]
}

// The shape `outer(left(a) joiner right(b))`.
data Template { outer: Unary, left: Unary, joiner: Binary, right: Unary }

const templates = [
  Template { outer: :power(0.5), left: :power(2.0), joiner: :add, right: :power(2.0) },
  Template { outer: :power(0.5), left: :power(1.0), joiner: :multiply, right: :power(1.0) },
  Template { outer: :log, left: :exp, joiner: :add, right: :exp },
  Template { outer: :exp, left: :log, joiner: :subtract, right: :log },
  Template { outer: :negate, left: :power(2.0), joiner: :divide, right: :power(1.0) },
  Template { outer: :negate, left: :power(1.0), joiner: :multiply, right: :log },
  Template { outer: :negate, left: :negate, joiner: :divide, right: :negate },
]

// Few random trees match an identity, so this draws one that does, or that nearly does.
fn tempting_tree(edit rng: Rng) -> Tree {
  var template = pick(edit rng, templates)
  if rng.chance(0.3) {
    template.outer = pick(edit rng, [Unary.log, :power(1.5), :power(-1.0)])
  }

  if rng.chance(0.3) {
    template.joiner = pick(edit rng, [Binary.add, :subtract, :multiply, :divide])
  }

  shared = random_tree(edit rng, 1)
  sides = [template.left, template.right].map(wrapper => {
    var side = Tree.unary(wrapper, if rng.chance(0.7) { shared } else { random_tree(edit rng, 1) })
    for joiner in [pick(edit rng, [Binary.multiply, :divide]), Binary.add] {
      number = Tree.number(pick(edit rng, [-2.0, 0.1, 3.0]))
      if rng.chance(0.3) { side = :binary(joiner, side, number) }
    }

    side
  })

  :unary(template.outer, :binary(template.joiner, sides[0], sides[1]))
}

test "every suggestion has the same values, and every identity is tried" {
  set_time_limit(120s)
  functions = declare_all()
  var rng = random.new(each(0..4)), uses = Map<Text, Int>()
  is_extreme = each(false, true)
  ends = if is_extreme { extreme_ends[..] } else { modest_ends[..] }
  for _ in 0..20_000 {
    tree = if rng.chance(0.8) { tempting_tree(edit rng) } else { random_tree(edit rng, 4) }
    domain = random_domain(edit rng, ends)
    f = built(tree, domain, functions)
    if not f.variables().has("x") { continue }

    goal = pick(edit rng, [Goal.convex, :concave, :affine, :increasing("x")])
    obstacle = f.why_not(goal) else continue
    for suggestion in obstacle.suggestions {
      expect suggestion.formula.variables() == f.variables()
      expect suggestion.formula.is_defined() or not f.is_defined()
      for _ in 0..4 {
        point = random_point(edit rng, domain)
        expect not misses_value(suggestion.formula, tree, point.x, point.y)

        // At an extreme point, floats can round a divisor to zero where the exact one isn't.
        if not is_extreme and value_of(tree, point)?.is_nan() == true {
          expect not suggestion.formula.is_defined()
        }

        expected = pinned(f, point).range() else continue
        rewritten = pinned(suggestion.formula, point)
        found = rewritten.range() else continue
        expect not misses_value(rewritten, tree, point.x, point.y)
        uses.increment(suggestion.identity)
        if found.overlap(expected) is none { panic("{f} isn't {suggestion.formula} at {point}") }
      }
    }
  }

  expect uses.size == 14 and uses.all((_, count) => count >= 40)
}

// Plain floats can't compare two forms at the edge of a domain, where they may round to opposite
// sides of it. This formula's range holds the exact value, and is seldom more than a few floats
// wide.
fn pinned(f: Formula, point: Point) -> Formula {
  var narrow = f
  for name, value in at(point.x, point.y) {
    if f.variables().has(name) { narrow = narrow.narrowed(name, between(value, value)) }
  }

  narrow
}
