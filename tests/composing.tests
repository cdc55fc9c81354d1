// The rules that substituting must keep, on random formulas that have been examined.
import convexity { Formula, Goal, Range }
import random { Rng }
import ./helpers/basics { at, goals, meets }
import ./helpers/exact_values { fault_in }
import ./helpers/model {
  Domain, Tree, built, extreme_ends, modest_ends, random_domain, random_point, random_range,
  random_tree, smooth_tree, written_out,
}
import ./helpers/sample_functions { Functions, declare_all }

// Examines a formula for most goals, and keeps whatever is shown.
fn examined(take formula: Formula, edit rng: Rng) -> Formula {
  var f = formula
  for goal in goals {
    if goal is :increasing(name) | :decreasing(name) and not f.variables().has(name) { continue }
    if rng.chance(0.8) and f.examine(goal, effort: 0.0005) is :shown(shown) { f = shown }
  }

  f
}

// Returns an examined formula with its tree. Sometimes it has shown parts inside it too.
fn random_outer(edit rng: Rng, domain: Domain, functions: Functions) -> (Formula, Tree) {
  tree = smooth_tree(edit rng, rng.between(2, 3), [Tree.x, :x, :x, :y])
  f = examined(built(tree, domain, functions), edit rng)
  if rng.chance(0.7) { return (f, tree) }

  other = smooth_tree(edit rng, 2, [Tree.x, :y])
  whole = f.minus(examined(built(other, domain, functions), edit rng))
  (examined(whole, edit rng), :binary(:subtract, tree, other))
}

// A formula is constant in a variable that it doesn't have.
fn rises(f: Formula, name: Str) -> Bool { f.direction(name)?.is_increasing != false }
fn falls(f: Formula, name: Str) -> Bool { f.direction(name)?.is_decreasing != false }

// The textbook's rules for f with g put for x, where f is defined and g stays in x's range.
fn follows(goal: Goal, f: Formula, g: Formula) -> Bool {
  match goal {
    :defined => true
    :convex => f.is_convex()
      and (meets(g, :affine)
        or (g.is_convex() and rises(f, "x"))
        or (g.is_concave() and falls(f, "x")))
    :concave => follows(:convex, f.negated(), g)
    :affine => follows(:convex, f, g) and follows(:concave, f, g)
    :increasing(name) => (name == "x" or rises(f, name))
      and ((rises(g, name) and falls(g, name))
        or (rises(g, name) and rises(f, "x"))
        or (falls(g, name) and falls(f, "x")))
    :decreasing(name) => follows(:increasing(name), f.negated(), g)
  }
}

// Returns a range for x, which usually holds the replacement's.
fn range_for(replacement: Formula, ends: [F64], edit rng: Rng) -> Range {
  drawn = random_range(edit rng, ends)
  range = replacement.range() else return drawn
  if range.is_within(drawn) or rng.chance(0.25) { drawn } else { range }
}

fn check_like_by_hand(found: Formula, by_hand: Formula, domain: Domain, edit rng: Rng) {
  expect found.text() == by_hand.text() and found.variables() == by_hand.variables()
  expect goals.all(goal => meets(found, goal) or not meets(by_hand, goal))
  range = by_hand.range() else return
  expect found.range()?.is_within(range) == true and found.curvature().implies(by_hand.curvature())

  point = random_point(edit rng, domain)
  value = by_hand.value_at(at(point.x, point.y)) catch _ { return }
  expect found.value_at(at(point.x, point.y)) == value
}

test "the result's labels are true, and include those by hand and those that follow from what was shown" {
  set_time_limit(120s)
  functions = declare_all()
  var rng = random.new(each(0..2)), gained = 0, outside = 0
  ends = if each(false, true) { extreme_ends[..] } else { modest_ends[..] }
  for _ in 0..1000 {
    domain = random_domain(edit rng, ends)
    inner = if rng.chance(0.3) {
      random_tree(edit rng, 2)
    } else {
      smooth_tree(edit rng, rng.between(0, 2), [Tree.x, :y])
    }

    plain = built(inner, domain, functions)
    g = if rng.chance(0.3) { examined(plain, edit rng) } else { plain }
    declared = range_for(g, ends, edit rng)
    (f, outer) = random_outer(edit rng, Domain { ..domain, x: declared }, functions)
    if not f.variables().has("x") { continue }

    (found, tree) = (f.substituted("x", g), written_out(outer, inner))
    by_hand = built(tree, domain, functions)
    check_like_by_hand(found, by_hand, domain, edit rng)
    if found.is_defined() { expect fault_in(found, tree, domain, edit rng) is none }
    for name, direction in found.directions() { expect found.direction(name) == direction }

    is_inside = f.is_defined() and g.range()?.is_within(declared) == true
    if f.is_defined() and not is_inside { outside += 1 }
    for goal in goals {
      if goal is :increasing(name) | :decreasing(name) and not found.variables().has(name) {
        continue
      }

      if is_inside and follows(goal, f, g) and not meets(found, goal) {
        panic("{f} with {g} for x, over {domain}, should be {goal}")
      }

      expect (found.why_not(goal) is none) == meets(found, goal)
      if meets(found, goal) and not meets(by_hand, goal) { gained += 1 }
    }

    // The result is a formula like any other.
    if found.is_defined() and found.variables().has("x") {
      narrow = Domain {
        ..domain,
        x: random_range(edit rng, extreme_ends[..] + modest_ends, domain.x),
      }

      next = examined(found.narrowed("x", narrow.x), edit rng)
      expect goals.all(goal => meets(next, goal) or not meets(found, goal))
      expect fault_in(next, tree, narrow, edit rng) is none
    }
  }

  // Nothing above would be tried if nothing were shown.
  expect gained > 60 and outside > 60
}

// Builds on a formula in one of the ways that keep all of its labels.
fn built_on(f: Formula, edit rng: Rng) -> Formula {
  z = convexity.variable("z", convexity.between(0.0, 1.0))
  match rng.below(4) {
    0 => f
    1 => f.plus(z)
    2 => z.minus(f.negated())
    else => convexity.variable("w", convexity.anything).plus(z).substituted("w", f)
  }
}

test "asking why names the ranges whenever they cost something that was shown, and blames the same part" {
  set_time_limit(120s)
  functions = declare_all()
  var rng = random.new(each(0..2)), lost = 0, unrelated = 0
  for _ in 0..1500 {
    domain = random_domain(edit rng, modest_ends)
    g = built(smooth_tree(edit rng, rng.between(0, 1), [Tree.x, :y]), domain, functions)
    given = g.range() else continue
    declared = random_range(edit rng, modest_ends)
    tree = smooth_tree(edit rng, rng.between(2, 3), [Tree.x, :x, :x, :y])
    plain = built(tree, Domain { ..domain, x: declared }, functions)
    if not plain.variables().has("x") { continue }

    f = examined(plain, edit rng)
    var twin = copy rng
    found = built_on(f.substituted("x", g), edit rng)
    unexamined = built_on(plain.substituted("x", g), edit twin)
    is_inside = given.is_within(declared)
    was_shown = goals.any(goal => meets(f, goal) and not meets(plain, goal))
    note = "shown for x in {declared} didn't carry over to a replacement in {given}"
    for goal in goals {
      if goal is :increasing(name) | :decreasing(name) and not found.variables().has(name) {
        continue
      }

      obstacle = found.why_not(goal) else continue
      if is_inside {
        expect not obstacle.explanation.contains("carry over")
        continue
      }

      usual = unexamined.why_not(goal) else panic("examining takes no label away")
      expect obstacle.part.text() == usual.part.text() and obstacle.cause == usual.cause
      expect obstacle.explanation.starts_with(usual.explanation)
      if not was_shown {
        expect obstacle.explanation == usual.explanation
        unrelated += 1
      } else if f.is_defined()
          and follows(goal, f, g)
          and not (plain.is_defined() and follows(goal, plain, g)) {
        if not obstacle.explanation.contains(note) { panic("{f} with {g}, as {goal}: {obstacle}") }
        lost += 1
      }
    }
  }

  expect lost > 50 and unrelated > 50
}
