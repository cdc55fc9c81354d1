// Putting a formula in place of a variable.
import convexity { ConflictingRanges, Formula, UnknownVariable, between, constant, variable }
import random
import ./helpers/basics { at, plain_cost, q_in, x_in, y_in }
import ./helpers/cases { on }
import ./helpers/model {
  Domain, built, extreme_ends, modest_ends, random_domain, random_point, random_range, random_tree,
  written_out,
}
import ./helpers/sample_functions { declare_all }

test "the rules label the result as they would if it were written out" {
  f = q_in(0.0, 1.0).exp().plus(variable("z", between(0.0, 1.0)))
  g = f.substituted("q", x_in(-1.0, 1.0).square())
  expect "{g}" == "exp(x^2) + z"
  expect g.variables() == Map.of_pairs([("x", between(-1.0, 1.0)), ("z", between(0.0, 1.0))])
  expect g.is_convex() and g.direction("z") == :increasing and g.direction("x") == :unknown
  expect g.direction("q") is none
}

test "an unknown name fails, and so do two ranges for a variable that stays" {
  expect plain_cost().substituted("w", each(constant(1.0), q_in(2.0, 10.0))) fails UnknownVariable {
    name: "w",
  }

  conflict = ConflictingRanges { name: "y", first: between(0.0, 1.0), second: between(0.0, 2.0) }
  _ = q_in(0.0, 1.0).plus(y_in(0.0, 1.0)).substituted("q", y_in(0.0, 2.0)) catch e {
    expect e is ConflictingRanges(found) and found == conflict
    return
  }

  panic("y has two ranges")
}

test "the replacement may use the old name, and is put in once" {
  f = q_in(0.0, 1.0).square().substituted("q", q_in(5.0, 6.0).square())
  expect "{f}" == "(q^2)^2" and f.variables() == Map.of_pairs([("q", between(5.0, 6.0))])
  expect f.range() == between(625.0, 1296.0)
  expect "{q_in(0.0, 1.0).substituted("q", f)}" == "(q^2)^2"
}

test "a constant fixes a parameter, and nothing is simplified" {
  f = q_in(-1.0, 1.0).times(x_in(0.0, 1.0).exp()).substituted("q", constant(1.0))
  expect "{f}" == "1 * exp(x)" and f.is_convex() and f.variables().keys() == ["x"]
}

test "a replacement can take a formula into its domain, or out of it" {
  expect q_in(-1.0, 1.0).log().substituted("q", x_in(1.0, 2.0)).is_concave()
  expect not q_in(1.0, 2.0).log().substituted("q", x_in(-1.0, 1.0)).is_defined()
}

test "a variable that no part uses is replaced too, even by a formula that may be undefined" {
  x = x_in(0.0, 1.0)
  obstacle = x.exp().minus(x.exp()).why_not(:convex) else panic("it's a difference")
  zero = obstacle.suggestions[0].formula
  f = zero.substituted("x", y_in(-1.0, 1.0).log())
  expect "{f}" == "0" and f.value_at(at(0.0, -1.0)) == 0.0
  expect f.directions() == Map.of_pairs([("y", convexity.Direction.constant)])
}

test "what was shown of the replacement, and of parts without the variable, stays" {
  shown = on("x*(x + 2)", -1.0, 1.0).shown(:convex)
  expect q_in(0.0, 1.0).exp().substituted("q", shown).is_convex()
  expect shown.plus(q_in(0.0, 1.0)).substituted("q", x_in(-1.0, 1.0).exp()).is_convex()
}

test "an unexamined formula gives just what writing it out by hand does" {
  functions = declare_all()
  var rng = random.new(each(0..2)), defined = 0
  ends = if each(false, true) { extreme_ends[..] } else { modest_ends[..] }
  for _ in 0..2500 {
    (outer, inner) = (random_tree(edit rng, 3), random_tree(edit rng, 2))
    domain = random_domain(edit rng, ends)
    f = built(outer, Domain { ..domain, x: random_range(edit rng, ends) }, functions)
    if not f.variables().has("x") { continue }

    found = f.substituted("x", built(inner, domain, functions))
    by_hand = built(written_out(outer, inner), domain, functions)
    expect found.text() == by_hand.text() and found.variables() == by_hand.variables()
    expect found.range() == by_hand.range() and found.curvature() == by_hand.curvature()
    expect found.directions() == by_hand.directions()

    point = random_point(edit rng, domain)
    expect value_or_none(found, at(point.x, point.y))
      == value_or_none(by_hand, at(point.x, point.y))
    if found.is_defined() { defined += 1 }
  }

  expect defined > 500
}

fn value_or_none(f: Formula, point: Map<Text, F64>) -> F64? {
  f.value_at(point) catch _ { none }
}
