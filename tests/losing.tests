// Asking why says so, when a replacement's range has cost a formula something that was shown.
import convexity { Formula, Goal, between, constant, variable }
import ./helpers { plain_cost, q_in, x_in, y_in }

fn shown(f: Formula, goal: Goal) -> Formula {
  :shown(found) = f.examine(goal) else panic("{f} isn't shown to be {goal}")
  found
}

fn cost() -> Formula { shown(shown(plain_cost(), :convex), :increasing("q")) }

fn blend(share: F64) -> Formula {
  constant(share).times(x_in(2.0, 10.0)).plus(constant(1.0 - share).times(y_in(2.0, 10.0)))
}

fn why_not(f: Formula, goal: Goal) -> Text { f.why_not(goal)?.text() else panic("{f} is {goal}") }

fn undecided(f: Formula, goal: Goal) -> Text {
  :undecided(obstacle) = f.examine(goal) else panic("{f} is decided")
  obstacle.text()
}

fn loss(declared: Str, given: Str, name: Str = "q") -> Text {
  "what was shown for {name} in {declared} didn't carry over to a replacement in {given}"
}

const advice = ", so examining over a wider range may help"

test "a weighted average that's rounded past the end of the range is named" {
  f = cost().substituted("q", blend(0.1))
  fault = "(0.1 * x + 0.9 * y)^2 is convex, but needs to be concave"
  note = "; {loss("[2, 10]", "[2, 10.000000000000004]")}{advice}"
  expect f.curvature() == :unknown and why_not(f, :convex) == fault + note
  expect why_not(f, :increasing("x")).ends_with(note)
  expect undecided(f, :convex) == fault + note
  expect why_not(f.plus(variable("z", between(0.0, 1.0)).square()), :convex) == fault + note

  expect why_not(plain_cost().substituted("q", blend(0.1)), :convex) == fault
  expect cost().substituted("q", blend(0.25)).is_convex()
}

test "a replacement that's far outside the range is named, even if it costs being defined" {
  f = cost().substituted("q", x_in(0.0, 10.0))
  expect f.curvature() == :unknown and why_not(f, :convex).contains(loss("[2, 10]", "[0, 10]"))

  q = q_in(-3.0, 3.0)
  root = shown(q.square().minus(constant(2.0).times(q)).plus(constant(2.0)).sqrt(), :convex)
  g = root.substituted("q", x_in(-4.0, 4.0))
  expect not g.is_defined()
  expect why_not(g, each(Goal.defined, :convex)).contains(loss("[-3, 3]", "[-4, 4]"))
}
