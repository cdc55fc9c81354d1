// What's shown of some formulas is shown of their sums and positive multiples.
import ./examiner { on }

const penalty = "(x^2 + x*y + y^2)"
const loss = "log(1 + exp(x))"

test "a curve plus a quadratic that multiplies its variable is shown convex" {
  reach = each(10.0, 50.0)
  expect on("{loss} + {penalty}", -reach, reach).shows(:convex)
  expect on("x*y + {loss} + y^2 + x^2", -10.0, 10.0).shows(:convex)
  expect on("{loss} + (x^2 + 2*x*y + y^2)", -10.0, 10.0).shows(:convex)
  expect on("x*exp(-x) + {penalty}", 2.0, 100.0).shows(:convex)
  expect on("x*(2 + 100/x) + {penalty}", 1.0, 10.0).shows(:convex)
}

test "a quadratic makes up for a curve's bend, as far as it can" {
  expect on("{penalty} - 5*{loss}", -10.0, 10.0).shows(:convex)
  expect on("{penalty} - 7*{loss}", -10.0, 10.0).refutes(:convex)
}
