// What's shown of some formulas is shown of their sums and positive multiples.
import convexity { Formula, Goal, between, sum, variable }
import random { Rng }
import ./helpers/cases { case_of, on, over }
import ./helpers/model { Domain, Tree, pick, smooth_tree }

const penalty = "(x^2 + x*y + y^2)"
const loss = "log(1 + exp(x))"

test "a curve plus a quadratic that multiplies its variable is shown convex" {
  reach = each(10.0, 50.0)
  expect on("{loss} + {penalty}", -reach, reach).shows(:convex)
  expect on("x*y + {loss} + y^2 + x^2", -10.0, 10.0).shows(:convex)
  expect on("{loss} + (x^2 + 2*x*y + y^2)", -10.0, 10.0).shows(:convex)
  expect on("x*exp(-x) + {penalty}", 2.0, 100.0).shows(:convex)
  expect on("x*(2 + 100/x) + {penalty}", 1.0, 10.0).shows(:convex)
}

test "a quadratic makes up for a curve's bend, as far as it can" {
  expect on("{penalty} - 5*{loss}", -10.0, 10.0).shows(:convex)
  expect on("{penalty} - 7*{loss}", -10.0, 10.0).refutes(:convex)
}

test "a curve is only let off as much bend as the quadratic has to spare" {
  // The least bend in y is lost in rounding, and the sum is convex up to a factor of 6.
  other = "log(1 + exp(y))"
  expect on("{penalty} - 5.999*{loss} + {other}", -50.0, 50.0).shows(:convex)
  factor = each(6.001, 6.000000001, 6.000000000000001)
  expect not on("{penalty} - {factor}*{loss} + {other}", -50.0, 50.0).shows(:convex)
}

// A curve in v that's convex on its range. Some of these have a bend that's hard to tell from zero,
// and need a quadratic with some bend to spare.
data Curve { terms: List<Text>, low: F64, high: F64, is_shown_alone: Bool = true }

const curves: List<Curve> = [
  Curve { terms: ["log(1 + exp(v))"], low: -10.0, high: 10.0 },
  Curve { terms: ["log(exp(v) + exp(-v))", "3*v"], low: -7.0, high: 4.0 },
  Curve { terms: ["v*exp(-v)"], low: 2.1, high: 100.0 },
  Curve { terms: ["v*sqrt(v)"], low: 0.0, high: 4.0 },
  Curve { terms: ["sqrt(1 + v^2)"], low: -30.0, high: 30.0 },
  Curve { terms: ["-v/(1 + v)", "exp(-v)"], low: 0.0, high: 1000.0 },
  Curve { terms: ["v^3", "-6*v^2"], low: 2.0, high: 10.0 },
  Curve { terms: ["log(1 + exp(v))"], low: -300.0, high: 300.0, is_shown_alone: false },
  Curve { terms: ["v*exp(-v)"], low: 2.0, high: 100.0, is_shown_alone: false },
  Curve { terms: ["v*exp(-v)"], low: 2.0, high: 5.0, is_shown_alone: false },
  Curve { terms: ["v*(2 + 100/v)"], low: 1.0, high: 10.0, is_shown_alone: false },
  Curve { terms: ["log(exp(v))"], low: -3.0, high: 3.0, is_shown_alone: false },
]

test "convex curves and a convex quadratic are shown together, in any order of their terms" {
  set_time_limit(120s)
  var rng = random.new(0)
  for first in curves {
    alone = on(first.terms.join(" + ").replace("v", "x"), first.low, first.high)
    expect not first.is_shown_alone or alone.shows(:convex)
    for product in [-2.0, 0.001, 1.0, 1.99] {
      second = pick(edit rng, curves)
      var terms: List<Text> = ["x^2", "{product}*x*y", "y*y"]
      for (curve, name) in [(first, "x"), (second, "y")] {
        if product == -2.0 and not curve.is_shown_alone { continue }
        terms.extend(curve.terms.map(term => term.replace("v", name)))
      }

      rng.shuffle(edit terms)
      (x, y) = (between(first.low, first.high), between(second.low, second.high))
      _ = over(terms.join(" + "), x, y).shown(:convex)
    }
  }
}

const cost = "(x^3 - 6*x^2 + 15*x)"

test "a cost curve is convex at any price" {
  expect on("{cost}/3", 2.0, 10.0).shows(:convex) and on("1.2*{cost}", 2.0, 10.0).shows(:convex)
  for cents in 1..=100 {
    expect on("{cost}*{F64(cents) / 100.0}", 2.0, 10.0).shows(:convex)
  }

  expect on("20*x - 1.2*{cost}", 2.0, 10.0).shows(:concave)
  expect on("1.2*{cost}", 1.9, 10.0).refutes(:convex)
}

// Each only just meets its goal, at one end of its range.
const borderline: List<(Text, F64, Goal)> = [
  (cost, 2.0, :convex),
  ("(x^2*9 - 3*x^3)", 1.0, :concave),
  ("(x^4 - 24*x^2 + y^3 - 6*y*y)", 2.0, :convex),
  ("(x^3 - 6*x^2 + 9*x)", 3.0, :increasing("x")),
  ("(x*y + 17*x - x^3)", 3.0, :decreasing("x")),
]

// A fraction, written in one of the ways that a price or a unit may be.
fn scaled(text: Str, edit rng: Rng) -> Text {
  (a, b) = (F64(rng.between(1, 999)) / 100.0, rng.between(1, 12))
  pick(edit rng, ["{a}*{text}", "{text}/{a}", "{text}*{a}/{b}", "{a}^{b}*{text}", "-({text}/-{b})"])
}

test "a fraction of a borderline curve meets the curve's goal" {
  var rng = random.new(0)
  for (text, low, goal) in borderline {
    expect on(text, low, 10.0).shows(goal)
    for _ in 0..20 { _ = on(scaled(text, edit rng), low, 10.0).shown(goal) }
  }
}

test "a multiple of an operand is in a root's domain just if the operand is" {
  var rng = random.new(0)
  text = each("(x^3 - 6*x^2 + 9*x)", "(x^2 - 2*x*y + y^2)", "exp(-0.05)*(x^2 - 2*x*y + y^2)")
  for _ in 0..20 {
    _ = on("sqrt({scaled(text, edit rng)})", 3.0, 10.0).shown(:defined)
    expect on("sqrt(-{scaled(text, edit rng)})", 3.0, 10.0).refutes(:defined)
  }
}

const squared_gap = "(x^2 - 2*x*y + y^2)"

test "a discounted quadratic is decided in any period" {
  discount = each("*0.95^64", "*0.95^65", "/1.05^65", "*exp(-0.05)")
  expect on("{squared_gap}{discount}", 0.0, 1.0).shows(:convex)
  expect on("(x^2 - 3*x*y + y^2){discount}", 0.0, 1.0).refutes(:convex)
}

test "a long power is as exact as its factors, wherever it stands in a quadratic" {
  w = each("0.95^65", "0.95^150", "1.05^-65")
  expect on("{w}*x^2 - 2*{w}*x*y + y^2*{w}", 0.0, 1.0).shows(:convex)
  expect on("{w}*x^2 - 2.0000000000000004*{w}*x*y + y^2*{w}", 0.0, 1.0).formula.examine(:convex)
    is :refuted(_)
}

test "a power that's too long to be exact still works as a factor of the whole quadratic" {
  in_each_term = "w*x^2 - 2*w*x*y + w*y^2"
  expect on(in_each_term.replace("w", "0.95^157"), 0.0, 1.0).shows(:convex)
  expect on(in_each_term.replace("w", "0.95^158"), 0.0, 1.0).examined(:convex) is :undecided(_)
  expect on("0.95^158*{squared_gap}", 0.0, 1.0).shows(:convex)
}

fn parsed(text: Str) -> Formula { on(text, 2.0, 10.0).formula }

// Formulas with x and y in [2, 10], which are hard to show or have nothing to spare.
fn delicate_formulas() -> List<Formula> {
  curve = on(cost, 2.0, 10.0).shown(:convex)
  :shown(both) = curve.examine(:increasing("x")) else panic("it rises")
  [
    cost,
    squared_gap,
    "y^3 - 6*y^2",
    "x^3 - 6*x^2 + 12*x",
    "x*y - 2*x",
    "x^2 - 2*x*y + y^2 + abs(x - y)",
    "x*x - x*(x - 1) + exp(x + y) - exp(x + y)",
    "log(1 + exp(x))",
    "sqrt(x^2 - 5*x + 7)",
    "(x*x - x*y + y*y)^2",
    "exp(sqrt(2)*{cost}/100)",
  ].map(text => parsed(text))
    + [
      both,
      both.substituted("x", parsed("(x + y)/2")),
      both.substituted("x", parsed("x/4 + 3*y/4")).plus(parsed("x*x + y*y")).plus(parsed("x*y")),
    ]
}

test "a part that was shown before doesn't keep a quadratic's terms apart" {
  curve = on(cost, 2.0, 10.0).shown(:convex).substituted("x", parsed("(x + y)/2"))
  var rng = random.new(0), terms = ["x^2", "x*y", "y^2"].map(text => parsed(text)) + [curve]
  for _ in 0..10 {
    rng.shuffle(edit terms)
    expect sum(terms).examine(:convex) is :shown(_)
  }
}

const factors = ["1", "1.2", "1/3", "exp(-0.05)", "sqrt(2)", "0.95^400", "1.05^-400", "log(3) - 1"]

fn multiple_of(f: Formula, edit rng: Rng) -> Formula {
  factor = parsed(pick(edit rng, factors))
  match rng.below(3) {
    0 => factor.times(f)
    1 => f.times(factor)
    else => f.over(factor)
  }
}

// Adds up multiples of the formulas, and of sums of them, in any grouping.
fn mixture_of(take formulas: List<Formula>, edit rng: Rng) -> Formula {
  var terms = formulas.map(f => multiple_of(f, edit rng))
  while terms.size > 1 {
    rng.shuffle(edit terms)
    pair = sum(terms.split_off(terms.size - 2))
    terms.push(if rng.chance(0.3) { multiple_of(pair, edit rng) } else { pair })
  }

  terms[0]
}

test "what's shown of some formulas is shown of any sum of positive multiples of them" {
  set_time_limit(120s)
  goal = each(Goal.convex, :concave, :affine, :increasing("x"), :decreasing("x"))
  var rng = random.new(0), pool = delicate_formulas()
  for _ in 0..30 {
    tree = smooth_tree(edit rng, 2, [Tree.x, :x, :y])
    pool.push(case_of(tree, Domain { x: between(2.0, 10.0), y: between(2.0, 10.0) }, Map()).formula)
  }

  pool.extend(pool.map(f => f.negated()))
  pool.retain(f => f.variables().has("x") and f.examine(goal, effort: 0.01) is :shown(_))
  expect pool.size > 4
  for _ in 0..25 {
    f = mixture_of(List.filled_by(rng.between(1, 4), _ => pick(edit rng, pool)), edit rng)
    verdict = f.examine(goal, effort: 0.1)
    if verdict is not :shown(_) { panic("{f}, as {goal}, is {verdict}") }
  }
}

test "such a sum isn't shown if one of its formulas only just fails" {
  set_time_limit(120s)
  var rng = random.new(0)
  pool = delicate_formulas()
  (z, w) = (variable("z", between(1.9999999999999998, 10.0)), variable("w", between(2.0, 10.0)))
  for text in [cost, "x^2 - 2.0000000000000004*x*y + y^2"] {
    failing = parsed(text).substituted("x", z)
    for _ in 0..5 {
      own = if failing.variables().has("y") { failing.substituted("y", w) } else { failing }
      f = mixture_of([own, pick(edit rng, pool[..4]), pick(edit rng, pool[..4])], edit rng)
      expect f.examine(:convex, effort: 0.02) is not :shown(_)
    }
  }
}
