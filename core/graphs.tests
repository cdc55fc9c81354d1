import ./blame
import ./directions { all_directions, directions_in }
import ./goals { Goal }
import ./labels { Curvature, Direction }
import ./ranges { between, nonnegative }
import ./writing

fn x_in(low: F64, high: F64) -> Graph { leaf(:variable("x", between(low, high))) }

// x * (x + 2), which is convex, and rises from x = -1 on.
fn product(low: F64, high: F64) -> Graph {
  combined(:multiply, [x_in(low, high), combined(:add, [x_in(low, high), leaf(:constant(2.0))])])
}

fn Graph.with(take self, finding: Finding) -> Graph {
  var graph = self
  graph.record(finding)
  graph
}

fn Graph.curvature(self) -> Curvature { @parts[@root()].curvature() }

fn Graph.blamed(self, goal: Goal) -> Text? {
  found = try blame.find(self, goal)
  "{writing.quoted(self, found.path[0])} {found.explanation}"
}

const convex = Finding(curvature: :convex)

test "a shown curvature carries through functions, sums and narrowing" {
  shown = product(-1.0, 1.0).with(convex)
  expect shown.wrapped(:negate).curvature() == :concave
  expect combined(:add, [x_in(-1.0, 1.0).wrapped(:exp).wrapped(:exp), shown]).curvature() == :convex
  expect shown.wrapped(:exp).with_range("x", between(0.0, 1.0)).curvature() == :convex
}

test "a shown direction isn't lost by merging the part with its unexamined twin" {
  plain = product(-1.0, 1.0)
  rising = plain.with(Finding(directions: Map.of_pairs([("x", Direction.increasing)])))
  both = combined(:add, [plain.wrapped(:exp).wrapped(:power(0.0)), rising])
  expect directions_in(both, "x")[both.root()] == :increasing
  expect all_directions(both.wrapped(:negate))["x"] == :decreasing
  expect all_directions(rising.with_range("x", between(0.5, 0.5)))["x"] == :constant
}

test "a shown range brings what's built on it into its domain" {
  x = x_in(-1.0, 1.0)
  root = combined(:multiply, [x, x]).wrapped(:power(0.5))
  expect root.parts[root.root()].shape is none

  defined = root.revised(so_far => {
    if so_far.root() == 1 { Finding(nonnegative) } else { none }
  })

  expect defined.range_of(defined.root()) == between(0.0, 1.0)
  expect defined.with_range("x", between(-0.5, 0.5)).range_of(defined.root()) == between(0.0, 0.5)
}

test "a part keeps its finding when a piece of it is rewritten" {
  var graph = product(-1.0, 1.0).wrapped(:exp).with(convex)
  root = graph.root()
  swapped = graph.add(:multiply, graph.parts[root - 1].operands.reversed())
  expect graph.rerooted(graph.add_rewritten(root, root - 1, swapped)).curvature() == :convex
}

test "nothing inside a shown part is blamed for the label that it has" {
  shown = product(-1.0, 1.0).with(convex)
  expect shown.blamed(:concave) == "x * (x + 2) is convex, but needs to be concave"
  expect shown.wrapped(:abs).blamed(:convex)?.starts_with("abs(x * (x + 2)) may both") == true

  x = x_in(1.0, 2.0)
  mixed = combined(:add, [x.wrapped(:log), x.wrapped(:exp)])
  expect mixed.blamed(:affine) == "log(x) is concave, but needs to be affine"
  expect mixed.with(convex).blamed(:affine) == "exp(x) is convex, but needs to be concave"
}
