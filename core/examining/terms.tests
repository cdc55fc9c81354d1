import ../graphs { combined, leaf }
import ../ranges { between }
import ./quadratics { Quadratic, independent_forms }

fn variable(name: Str, low: F64 = 0.0) -> Graph { leaf(:variable(name, between(low, 2.0))) }
fn number(value: F64) -> Graph { leaf(:constant(value)) }

// Returns each product's coefficient, each variable's and the constant, as words.
fn multiplied_out(graph: Graph) -> List<Text>? {
  var survey = Survey(), effort = Effort { left: 1_000_000 }
  survey.catch_up(graph, edit effort)
  if not survey.is_quadratic(graph.root()) { return none }

  flat = survey.flattened(
    graph,
    Term { id: graph.root(), weight: real_of(1.0) },
    _ => false,
    edit effort,
  )
  var quadratic = Quadratic { constant: flat.constant }
  for term in flat.terms { _ = quadratic.add(graph, survey, term, edit effort) }

  names = graph.parts.map(part => Text(part.operation.symbol()))
  products = quadratic.form.map(((a, b), weight) => "{weight.range()} {names[a]} {names[b]}")
  lines = quadratic.linear.map((a, weight) => "{weight.range()} {names[a]}")
  products.sorted() + lines.sorted() + ["{quadratic.constant.range()}"]
}

test "a product of lines is multiplied out, and terms that cancel are dropped" {
  (x, y) = (variable("x"), variable("y"))
  sum = combined(:add, [combined(:add, [x, y]), number(3.0)])
  expect multiplied_out(combined(:multiply, [sum, combined(:subtract, [x, y])]))
    == ["[-1, -1] y y", "[1, 1] x x", "[-3, -3] y", "[3, 3] x", "[0, 0]"]
}

test "constants are exact, and so is a variable whose range is one point" {
  third = combined(:divide, [number(1.0), number(3.0)])
  cubed = combined(:multiply, [variable("z", low: 2.0).wrapped(:power(3.0)), third])
  square = combined(:square_over, [variable("x"), cubed])
  expect multiplied_out(square) == ["[0.375, 0.375] x x", "[0, 0]"]
  expect multiplied_out(combined(:multiply, [square, variable("y")])) is none
}

test "a shared part is only split once" {
  var doubled = variable("x")
  for _ in 0..100 { doubled = combined(:add, [doubled, doubled]) }
  expect multiplied_out(doubled) == ["{between(F64(1).ldexp(100), F64(1).ldexp(100))} x", "[0, 0]"]
}

test "forms are independent unless a chain of products joins them" {
  pairs: List<(Id, Id)> = [(0, 3), (1, 1), (2, 4), (3, 4), (5, 6)]
  forms = independent_forms(Map.of(pairs, pair => (pair, real_of(1.0))))
  expect forms.map(form => form.keys()) == [[(0, 3), (2, 4), (3, 4)], [(1, 1)], [(5, 6)]]
}
