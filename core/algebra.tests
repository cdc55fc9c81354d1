import ./ranges { between }
import ./writing

fn Draft.variable(edit self, name: Str, low: F64, high: F64) -> Id {
  @graph.add(:variable(name, between(low, high)), [])
}

fn Draft.written(self, id: Id) -> Text { writing.quoted(@graph, id) }

test "like terms are collected, and a weight that would round is left as arithmetic" {
  var draft = Draft { graph: graphs.leaf(:constant(0.0)) }
  x = draft.variable("x", -1.0, 1.0)
  y = draft.variable("y", -1.0, 1.0)
  inner = draft.plus(draft.plus(x, y), draft.number(2.0))
  difference = draft.apply(:subtract, [x, draft.times(draft.number(3.0), inner)])
  expect draft.written(draft.sum_of(draft.terms(difference))) == "-2 * x - 3 * y - 6"

  third = draft.apply(:divide, [x, draft.number(3.0)])
  expect draft.written(draft.sum_of(draft.terms(draft.plus(x, third)))) == "(1 + 1 / 3) * x"
}

test "a root only reaches inside a square whose base isn't negative" {
  (low, expected) = each((0.0, "x"), (-1.0, "sqrt(x^2)"))
  var draft = Draft { graph: graphs.leaf(:constant(0.0)) }
  square = draft.apply(:power(2.0), [draft.variable("x", low, 1.0)])
  root = draft.apply(:power(0.5), [square])
  expect draft.product_of(draft.factors(root)).map(id => draft.written(id)) == expected
}

test "a shared part is only split once" {
  var draft = Draft { graph: graphs.leaf(:constant(0.0)) }
  var product = draft.variable("x", 0.0, 1.0)
  for _ in 0..50 { product = draft.times(product, product) }
  expect draft.product_of(draft.factors(product)).map(id => draft.written(id))
    == "x^1125899906842624"
}
