import ./graphs { Graph, combined, leaf }
import ./operations { Operation }
import ./ranges { between }
import ./writing

fn named(name: Str, low: F64 = 1.0) -> Graph { leaf(:variable(name, between(low, 4.0))) }
fn number(value: F64) -> Graph { leaf(:constant(value)) }

fn of(take operation: Operation, take a: Graph, take b: Graph) -> Graph {
  combined(operation, [a, b])
}

// The forms that are defined, apart from the formula itself.
fn forms(graph: Graph) -> List<Text> {
  var draft = Draft { graph }
  forms_of(edit draft, graph.root())
    .filter(form => form.id != graph.root() and draft.graph.parts[form.id].shape is not none)
    .map(form => writing.quoted(draft.graph, form.id))
}

test "products are regrouped" {
  x = named("x")
  y = named("y")
  expect forms(of(:multiply, of(:multiply, number(3.0), x), x)).has("3 * x^2")
  expect forms(of(:divide, x, x.wrapped(:power(0.5)))) == ["sqrt(x)"]
  expect forms(of(:divide, x.wrapped(:exp), y.wrapped(:exp))) == ["exp(x - y)"]
  expect forms(of(:divide, x.wrapped(:power(2.0)), y)) == ["square_over(x, y)"]
  expect forms(of(:multiply, x, y).wrapped(:power(0.5))) == ["geometric_mean(x, y)"]
  expect forms(of(:multiply, x.wrapped(:negate), x.wrapped(:log))) == ["-x_log_x(x)"]
}

test "lines in one base are multiplied and divided out" {
  x = named("x")
  expect forms(of(:multiply, x, of(:subtract, number(1.0), x))) == ["-x^2 + x"]
  expect forms(of(:divide, x, of(:add, x, number(2.0)))).has("1 - 2 / (x + 2)")
}

test "a root of squares is a norm" {
  square = named("x", -1.0).wrapped(:power(2.0))
  expect forms(square.wrapped(:power(0.5))) == ["abs(x)"]
  expect forms(of(:add, of(:multiply, number(4.0), square), number(2.0)).wrapped(:power(0.5)))
    == ["norm(2 * x, sqrt(2))"]
  expect forms(of(:subtract, number(99.0), square).wrapped(:power(0.5)))
    .all(form => not form.contains("norm"))
}

test "logarithms and exponentials undo each other" {
  x = named("x")
  expect forms(of(:add, number(1.0), x.wrapped(:exp)).wrapped(:log)) == ["log_sum_exp(x, 0)"]
  expect forms(of(:divide, x, named("y")).wrapped(:log)) == ["log(x) - log(y)"]
  expect forms(of(:multiply, number(2.0), x.wrapped(:log)).wrapped(:exp)) == ["x^2"]
}
