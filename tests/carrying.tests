// What examining has shown of a formula carries over when one of its variables is replaced.
import convexity { Direction, Formula, between, constant, positive_up_to, variable }
import ./helpers/basics { at, cost, plain_cost, q_in, shown, x_in, y_in }
import ./helpers/cases { on, over }

test "a curve is applied to a total" {
  total = x_in(1.0, 5.0).plus(y_in(1.0, 5.0))
  f = cost().substituted("q", total)
  expect "{f}" == "(x + y)^3 - 6 * (x + y)^2 + 15 * (x + y)"
  expect f.variables().keys() == ["x", "y"] and f.value_at(at(1.0, 2.0)) == 18.0
  expect f.curvature() == :convex
  expect f.direction("x") == :increasing and f.direction("y") == :increasing
  expect f.negated().curvature() == :concave
  expect f.narrowed("x", between(2.0, 3.0)).curvature() == :convex
  expect plain_cost().substituted("q", total).curvature() == :unknown
}

test "a curve is turned around" {
  f = cost().substituted("q", constant(12.0).minus(x_in(2.0, 10.0)))
  expect f.value_at(at(8.0)) == 28.0
  expect f.curvature() == :convex and f.direction("x") == :decreasing
}

test "a curve is rescaled under its old name" {
  f = cost().substituted("q", constant(2.0).times(q_in(1.0, 5.0)))
  expect "{f}" == "(2 * q)^3 - 6 * (2 * q)^2 + 15 * (2 * q)"
  expect f.value_at(Map.of_pairs([("q", 2.0)])) == 28.0
  expect f.variables() == Map.of_pairs([("q", between(1.0, 5.0))])
  expect f.curvature() == :convex and f.direction("q") == :increasing
}

test "a quadratic's variable is tied to the other, or fixed" {
  risk = on("0.04*x^2 + 0.012*x*y + 0.09*y^2", 0.0, 1.0).shown(:convex)
  tied = risk.substituted("y", constant(1.0).minus(x_in(0.0, 1.0)))
  expect tied.curvature() == :convex and tied.variables().keys() == ["x"]
  expect (tied.value_at(at(0.5)) - 0.0355).abs() < 1e-15

  fixed = risk.substituted("y", constant(0.5))
  expect fixed.curvature() == :convex and (fixed.value_at(at(1.0)) - 0.0685).abs() < 1e-15
}

test "a formula that was shown to be defined stays so" {
  q = q_in(-3.0, 3.0)
  root = shown(q.square().minus(constant(2.0).times(q)).plus(constant(2.0)).sqrt(), :convex)
  f = root.substituted("q", x_in(0.0, 3.0).minus(y_in(0.0, 3.0)))
  expect f.is_defined() and f.curvature() == :convex and f.value_at(at(1.0, 0.0)) == 1.0
}

test "a bent replacement needs the curve to move the right way" {
  bowl = x_in(-2.0, 2.0).square().plus(constant(2.0))
  expect cost().substituted("q", bowl).curvature() == :convex
  expect cost().negated().substituted("q", bowl).curvature() == :concave
  expect shown(plain_cost(), :convex).substituted("q", bowl).curvature() == :unknown
  expect cost().substituted("q", x_in(4.0, 100.0).sqrt()).curvature() == :unknown
}

test "a shown label combines with one from the rules" {
  // The first is convex by the rules. They find that the second rises, where x is positive.
  square = y_in(0.0, 1.0).square().plus(constant(2.0))
  expect on("x^2 - 4*x", 2.0, 3.0).shown(:increasing("x")).substituted("x", square).is_convex()
  expect on("x*(x + 2)", -3.0, 3.0).shown(:convex).substituted("x", square).is_convex()
}

test "nothing carries over to a replacement that may leave the variable's range" {
  f = cost().substituted("q", each(x_in(0.0, 10.0), x_in(2.0, 11.0), q_in(1.0, 10.0)))
  expect f.curvature() == :unknown and f.directions().values() == [Direction.unknown]
  expect not cost().substituted("q", x_in(-1.0, 100.0).sqrt()).is_defined()

  // This was only shown to be positive without the zero at its end.
  log = over("log(x*x - x + x)", positive_up_to(1.0))
  expect not on("sqrt(x - x*x)", 0.0, 1.0)
    .shown(:defined)
    .substituted("x", y_in(0.0, 2.0))
    .is_defined()
  expect not log.shown(:defined).substituted("x", y_in(0.0, 1.0)).is_defined()
  expect log.shown(:defined).substituted("x", variable("y", positive_up_to(0.5))).is_defined()
}

test "a shown part carries its label from inside a larger formula" {
  f = cost().exp().plus(y_in(0.0, 1.0).square())
  expect f.substituted("q", x_in(2.0, 9.0).plus(y_in(0.0, 1.0))).is_convex()
}

test "the old name doesn't keep its old direction" {
  expect cost().substituted("q", constant(12.0).minus(q_in(2.0, 10.0))).direction("q")
    == :decreasing
  expect cost().substituted("q", q_in(-2.0, 2.0).square().plus(constant(2.0))).direction("q")
    == :unknown

  gone = cost().substituted("q", x_in(2.0, 10.0))
  expect gone.minus(q_in(2.0, 10.0)).direction("q") == :decreasing
}

test "a variable that's in the replacement too has to push the same way twice" {
  rising = on("x*y - x + y", 1.0, 2.0).shown(:increasing("x"))
  x = x_in(1.0, 2.0)
  expect rising.substituted("y", x).direction("x") == :increasing
  expect rising.substituted("y", constant(3.0).minus(x)).direction("x") == :unknown
  expect rising.substituted("y", constant(3.0).minus(q_in(1.0, 2.0))).direction("x") == :increasing
  expect rising.substituted("y", constant(1.5)).direction("x") == :increasing
  expect rising.substituted("x", y_in(1.0, 2.0)).direction("y") == :increasing
  expect rising.substituted("x", constant(3.0).minus(y_in(1.0, 2.0))).direction("y") == :unknown
}

test "what's carried over carries over again" {
  total = cost().substituted("q", x_in(1.0, 5.0).plus(y_in(1.0, 5.0)))
  f = total.substituted("x", q_in(-1.0, 0.0).negated().exp())
  expect f.is_convex() and f.direction("q") == :decreasing and f.direction("y") == :increasing

  twice = cost().substituted("q", constant(4.0).plus(cost().over(constant(1000.0))))
  expect twice.is_convex() and twice.direction("q") == :increasing
}

// Feeds each input to a curve that's concave and rising, along with the curve's last result.
fn stock_after(inputs: [Formula]) -> Formula {
  q = q_in(0.0, 2.0)
  plain = constant(0.5).times(q).over(constant(1.0).plus(q))
  growth = shown(shown(plain, :concave), :increasing("q"))
  var stock = constant(0.0)
  for input in inputs { stock = growth.substituted("q", stock.plus(input)) }
  stock
}

fn deposit(name: Str) -> Formula { variable(name, between(0.0, 1.0)) }
fn withdrawal(name: Str) -> Formula { constant(1.0).minus(deposit(name)) }

fn is_concave_with(f: Formula, directions: Map<Text, Direction>) -> Bool {
  f.curvature() == :concave
    and f.directions() == directions
    and directions.all((name, direction) => f.direction(name) == direction)
}

test "each input's direction is carried through the periods after it" {
  inputs = [
    deposit("a"),
    withdrawal("b"),
    deposit("c"),
    withdrawal("d"),
    deposit("e"),
    withdrawal("f"),
  ]
  directions: Map<Text, Direction> = Map.of_pairs([
    ("a", :increasing),
    ("b", :decreasing),
    ("c", :increasing),
    ("d", :decreasing),
    ("e", :increasing),
    ("f", :decreasing),
  ])

  stock = stock_after(inputs)
  expect is_concave_with(stock, directions)

  var with_c_fixed = copy directions
  with_c_fixed["c"] = :constant
  expect is_concave_with(stock.narrowed("c", between(1.0, 1.0)), with_c_fixed)

  var with_a_opposed = copy directions
  with_a_opposed["a"] = :unknown
  expect is_concave_with(stock_after(inputs[..] + [withdrawal("a")]), with_a_opposed)
}
