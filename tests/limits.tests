// The examples in README.md's limits. If one of these starts to be settled, change README.md too.
import convexity { constant }
import ./helpers/basics { x_in, y_in }
import ./helpers/cases { on }

test "a product with x_log_x is only shown if its range stops short of zero" {
  product = "x_log_x(x)*(2 + x)"
  expect on(product, 0.0, 1.0).examined(:convex) is :undecided(_)
  expect on(product, 1e-300, 1.0).shows(:convex)
}

test "an undecided sum's blame can land in a piece that's shown by itself" {
  piece = "exp(-0.05)*(x^2 - 2*x*y + y^2)"
  expect on(piece, 0.0, 1.0).shows(:convex)
  expect on("{piece} + exp(x + y) + sqrt(9 + x + y)", 0.0, 1.0).examined(:convex).text()
    == "undecided: 2 * x * y multiplies two parts that both vary"
}

test "a weighted average's range is rounded past the end of its variables'" {
  average = constant(0.4).times(x_in(2.0, 10.0)).plus(constant(0.6).times(y_in(2.0, 10.0)))
  expect average.range()?.high == 10.000000000000002
}
