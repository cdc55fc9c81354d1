// The rules that examining must keep, on random formulas. `Case.examined` checks each
// counterexample.
import convexity { Formula, Goal, between }
import random { Rng }
import ./helpers/basics { at, meets }
import ./helpers/cases { Case, case_of }
import ./helpers/exact_values { fault_in }
import ./helpers/model {
  Domain, Point, Tree, extreme_ends, modest_ends, pick, random_domain, random_point, random_range,
  random_tree, smooth_tree, value_of,
}
import ./helpers/precise { NoBounds }
import ./helpers/sample_functions { Functions, declare_all }

const goals: List<Goal> = [:defined, :convex, :concave, :affine, :increasing("x"), :decreasing("x")]

// Checks a shown formula's labels, those that are built on it, and its values.
fn check_shown(case: Case, shown: Formula, goal: Goal, edit rng: Rng) {
  expect fault_in(shown, case.tree, case.domain, edit rng) is none
  expect fault_in(
    shown.negated().exp(),
    :unary(:exp, :unary(:negate, case.tree)),
    case.domain,
    edit rng,
  ) is none
  for name, direction in shown.directions() { expect shown.direction(name) == direction }

  range = random_range(edit rng, extreme_ends[..] + modest_ends, case.domain.x)
  narrow = shown.narrowed("x", range)
  expect meets(narrow, goal)
    and narrow.range()?.is_within(shown.range() else panic("it's defined")) == true
  expect fault_in(narrow, case.tree, Domain { ..case.domain, x: range }, edit rng) is none

  // Whatever else is asked of it, there's an obstacle just when the goal isn't met.
  for other in goals {
    for f in [shown, shown.minus(case.formula).abs(), shown.square().times(shown)] {
      expect (f.why_not(other) is none) == meets(f, other)
    }
  }

  point = random_point(edit rng, case.domain)
  before = case.formula.value_at(at(point.x, point.y)) catch _ { return }
  expect shown.value_at(at(point.x, point.y)) == before
}

test "a counterexample is real, a shown label is true, and nothing else changes" {
  set_time_limit(120s)
  functions = declare_all()
  var rng = random.new(each(0..2)), gained = 0, refuted = 0, unchecked = 0
  ends = if each(false, true) { extreme_ends[..] } else { modest_ends[..] }
  for _ in 0..1000 {
    tree = if rng.chance(0.3) {
      random_tree(edit rng, 3)
    } else {
      smooth_tree(edit rng, 3, [Tree.x, :x, :x, :y])
    }

    case = case_of(tree, random_domain(edit rng, ends), functions)
    goal = pick(edit rng, goals)
    if not case.formula.variables().has("x") or meets(case.formula, goal) { continue }

    // The exact values can't tell whether log(1) is in a logarithm's domain, for example.
    verdict = case.examined(goal, effort: 0.002) catch NoBounds(:undecided) {
      unchecked += 1
      continue
    }

    match verdict {
      :shown(shown) => {
        check_shown(case, shown, goal, edit rng)
        gained += 1
      }
      :refuted(_) => refuted += 1
      :undecided(obstacle) => for suggestion in obstacle.suggestions {
        if not suggestion.formula.is_defined() { continue }
        expect fault_in(suggestion.formula, tree, case.domain, edit rng) is none
      }
    }
  }

  // A package that decided nothing would pass the rest.
  expect gained > 20 and refuted > 300 and unchecked < 40
}

// Says whether a formula's values in floats show little or no bend or slope somewhere, or have a
// step that's very large or near zero.
fn is_borderline(case: Case, goal: Goal) -> Bool {
  range = case.domain.x
  var values = List<F64>()
  for step in 0..=50 {
    x = range.low + (range.high - range.low) * F64(step) / 50.0
    values.push(value_of(case.tree, Point { x, y: x }) else return true)
  }

  for step in 1..50 {
    (before, here, after) = (values[step - 1], values[step], values[step + 1])
    change = if goal is :convex | :concave { before - 2.0 * here + after } else { after - here }
    if change.abs() <= 1e-12 * (1.0 + here.abs()) { return true }
  }

  false
}

test "a formula in one variable is settled, unless it's borderline" {
  set_time_limit(120s)
  var rng = random.new(0), asked = 0
  for _ in 0..600 {
    low = 0.1 + 2.0 * rng.float()
    range = between(low, low + rng.float())
    case = case_of(smooth_tree(edit rng, 3, [Tree.x]), Domain { x: range, y: range }, Functions())
    goal = pick(edit rng, [Goal.convex, :concave, :increasing("x"), :decreasing("x")])
    if not case.formula.variables().has("x") or meets(case.formula, goal) { continue }

    asked += 1
    verdict = case.examined(goal, effort: 0.03)
    if verdict is :shown(shown) { check_shown(case, shown, goal, edit rng) }
    if verdict is :undecided(_) and not is_borderline(case, goal) {
      panic("{case.formula} over {range}, as {goal}, is {verdict}")
    }
  }

  expect asked > 300
}
