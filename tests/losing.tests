// Asking why says so, when a replacement's range has cost a formula something that was shown.
import convexity { Formula, Goal, between, constant, sum, variable }
import ./helpers/basics { cost, plain_cost, q_in, shown, why_not, x_in, y_in }
import ./helpers/cases { on }

fn blend(share: F64) -> Formula {
  constant(share).times(x_in(2.0, 10.0)).plus(constant(1.0 - share).times(y_in(2.0, 10.0)))
}

fn undecided(f: Formula, goal: Goal) -> Text {
  :undecided(obstacle) = f.examine(goal) else panic("{f} is decided")
  obstacle.text()
}

fn loss(declared: Str, given: Str, name: Str = "q") -> Text {
  "what was shown for {name} in {declared} didn't carry over to a replacement in {given}"
}

const advice = ", so examining over a wider range may help"

test "a weighted average that's rounded past the end of the range is named" {
  f = cost().substituted("q", blend(0.1))
  fault = "(0.1 * x + 0.9 * y)^2 is convex, but needs to be concave"
  note = "; {loss("[2, 10]", "[2, 10.000000000000004]")}{advice}"
  expect f.curvature() == :unknown and why_not(f, :convex) == fault + note
  expect why_not(f, :increasing("x")).ends_with(note)
  expect undecided(f, :convex) == fault + note
  expect why_not(f.plus(variable("z", between(0.0, 1.0)).square()), :convex) == fault + note

  expect why_not(plain_cost().substituted("q", blend(0.1)), :convex) == fault
  expect cost().substituted("q", blend(0.25)).is_convex()
}

test "a replacement that's far outside the range is named, even if it costs being defined" {
  f = cost().substituted("q", x_in(0.0, 10.0))
  expect f.curvature() == :unknown and why_not(f, :convex).contains(loss("[2, 10]", "[0, 10]"))

  q = q_in(-3.0, 3.0)
  root = shown(q.square().minus(constant(2.0).times(q)).plus(constant(2.0)).sqrt(), :convex)
  g = root.substituted("q", x_in(-4.0, 4.0))
  expect not g.is_defined()
  expect why_not(g, each(Goal.defined, :convex)).contains(loss("[-3, 3]", "[-4, 4]"))
}

fn is_noted(f: Formula, goal: Goal) -> Bool { why_not(f, goal).contains("didn't carry over") }

test "the loss is still named in whatever is built on the result" {
  f = cost().substituted("q", blend(0.1))
  note = loss("[2, 10]", "[2, 10.000000000000004]")
  large = sum(List.filled_by(20, at => variable("z{at}", between(0.0, 1.0))))
  suggested = f.plus(x_in(2.0, 10.0).times(x_in(2.0, 10.0))).why_not(:convex)?.suggestions.first()
    else panic("x * x is a square")
  for built in [
    f.exp(),
    large.minus(f.negated()),
    f.plus(plain_cost().substituted("q", blend(0.1))),
    f.narrowed("x", between(3.0, 4.0)),
    f.substituted("y", constant(5.0)),
    f.substituted("y", q_in(1.0, 2.0).exp()),
    q_in(-1000.0, 2000.0).exp().substituted("q", f),
    cost().substituted("q", constant(4.0).plus(f.over(constant(1000.0)))),
    shown(f.plus(on("sqrt(x^2 - 5*x + 7)", 2.0, 10.0).formula), :defined),
    suggested.formula,
  ] {
    expect why_not(built, :convex).contains(note)
  }
}

test "nothing is added about a label that the range didn't cost" {
  f = shown(plain_cost(), :convex).substituted("q", x_in(0.0, 10.0))
  expect is_noted(f, :convex) and is_noted(f.negated(), :concave)
  expect not is_noted(f, each(Goal.concave, :affine, :increasing("x")))
  expect not is_noted(f.plus(y_in(-1.0, 1.0).log()), :defined)
  expect not is_noted(f.times(constant(0.0)).plus(y_in(0.0, 1.0).sqrt()), :convex)

  // Neither would have been convex within the range.
  expect not is_noted(cost().substituted("q", x_in(0.0, 100.0).sqrt()), :convex)
  expect not is_noted(f.negated(), :convex)
}

test "a label that's been shown again is no longer missed" {
  f = cost().substituted("q", x_in(2.0, 12.0))
  other = on("exp(x + y) + exp(2 + x - y) + x*y", 1.0, 2.0).formula.substituted("x", q_in(1.0, 2.0))
  expect is_noted(f.plus(other), :convex) and not is_noted(shown(f, :convex).plus(other), :convex)
  expect undecided(f.plus(other), :convex) == "q * y multiplies two parts that both vary"
}

test "a range can cost being defined outside the part that was shown" {
  q = q_in(2.0, 10.0)
  expect is_noted(cost().minus(q.log()).substituted("q", x_in(0.0, 10.0)), :defined)

  // On this range the rules can tell that the root has a value, but not that it's above zero.
  root = on("sqrt(x*x - x + 1)", 0.5, 3.0).shown(:defined).substituted("x", y_in(0.0, 1.0))
  expect root.is_defined() and is_noted(root.log(), :defined)
}

test "a replacement that may be undefined is named once that's no longer the obstacle" {
  f = cost().substituted("q", x_in(-1.0, 3.0).log().exp().times(constant(0.0)).plus(y_in(2.0, 3.0)))
  expect not is_noted(f, :convex)
  expect why_not(f.narrowed("x", between(1.0, 2.0)), :convex).ends_with(
    "; what was shown for q in [2, 10] didn't carry over to a replacement that wasn't known to be defined"
  )
}

test "several losses are named, starting with the blamed part's, and many are counted" {
  terms = List.filled_by(9, at => {
    x = variable("x{at}", between(2.0, 11.0 + F64(at)))
    cost().substituted("q", if at == 7 { x } else { x.plus(constant(0.0)) })
  })

  named = [18, 11, 12, 13, 14].map(high => loss("[2, 10]", "[2, {high}]")).join("; ")
  expect why_not(sum(terms), :convex)
    == "x7^2 is convex, but needs to be concave; {named}; the same goes for 4 more{advice}"
}

test "a curve that was negated has lost the opposite labels" {
  f = cost().negated().substituted("q", x_in(0.0, 10.0))
  expect why_not(f, each(Goal.concave, :decreasing("x"))).contains(loss("[2, 10]", "[0, 10]"))

  unrelated = why_not(f, each(Goal.convex, :increasing("x")))
  expect not unrelated.contains("[2, 10]") and not unrelated.contains("[0, 10]")
}
