import ../graphs { combined, leaf }
import ../ranges { between }

fn x() -> Graph { leaf(:variable("x", between(-1000.0, 1000.0))) }
fn y() -> Graph { leaf(:variable("y", between(0.0, 1.0))) }
fn number(value: F64) -> Graph { leaf(:constant(value)) }
fn at(x: F64, y: F64 = 0.0) -> Point { Map.of_pairs([("x", x), ("y", y)]) }

fn broken(graph: Graph, target: Target, start: Point, end: Point) -> Counterexample? {
  var effort = Effort { left: 1_000_000 }
  broken_between(Evaluator { graph }, target, start, end, edit effort)
}

fn hole(graph: Graph, point: Point) -> Text? {
  var effort = Effort { left: 1_000_000 }
  hole_at(graph, point, edit effort)?.text()
}

test "a counterexample reads as a sentence" {
  product = combined(:multiply, [x(), y()])
  expect broken(product, :curvature(:convex), at(0.0, 1.0), at(4.0, 0.0))?.text()
    == "it's 0 at (x = 0, y = 1) and 0 at (x = 4, y = 0), but 1 at (x = 2, y = 0.5), which is 1 above their chord"
  expect broken(product, :direction("x", :decreasing), at(2.0, 0.5), at(6.0, 0.5))?.text()
    == "with y = 0.5, it rises by 2, from 1 at x = 2 to 3 at x = 6"
  expect hole(combined(:divide, [x(), y()]).wrapped(:exp), at(2.0))
    == "x / y has no value at (x = 2, y = 0)"
}

test "points that don't break the goal, or aren't of the right kind, are refused" {
  product = combined(:multiply, [x(), y()])
  expect broken(product, :curvature(:concave), at(0.0, 1.0), at(4.0, 0.0)) is none
  expect broken(product, :curvature(:convex), at(0.0, 2.0), at(4.0, 0.0)) is none
  expect broken(product, :curvature(:convex), at(0.1, 1.0), at(4.0, 0.0)) is none
  expect broken(product, :direction("x", :increasing), at(1.0, 1.0), at(2.0, 0.0)) is none
  expect broken(product, :direction("x", :increasing), at(2.0, 1.0), at(1.0, 1.0)) is none
}

test "a failure that's only rounding isn't one" {
  // In floats, (x + 2^53) - 2^53 is 0 at 0, 0 at 1 and 2 at 2.
  large = number(9007199254740992.0)
  line = combined(:subtract, [combined(:add, [x(), large]), large])
  expect broken(line, :curvature(:affine), at(0.0), at(2.0)) is none
  expect broken(x().wrapped(:exp).wrapped(:log), :curvature(:affine), at(0.25), at(0.75)) is none
}

test "a failure can be exact, and yet be lost when its values are rounded" {
  dome = combined(:subtract, [number(1e20), x().wrapped(:power(2.0))])
  expect broken(dome, :curvature(:convex), at(0.0), at(1.0)).map(is_visible) == false
  expect broken(dome, :curvature(:convex), at(-1000.0), at(1000.0)).map(is_visible) == true
}

test "an overflow or an underflow isn't a hole" {
  expect hole(x().wrapped(:exp).wrapped(:log), at(each(-1000.0, 1000.0))) is none
  expect broken(x().wrapped(:exp), :direction("x", :decreasing), at(0.0), at(1000.0)) is none
}

test "a hole is found by exact values, where floats would miss it or invent it" {
  third = combined(:divide, [x(), number(3.0)])
  gap = combined(:subtract, [third, number(1.0 / 3.0)])
  expect hole(gap.wrapped(:log), at(1.0)) is none
  expect hole(gap.wrapped(:negate).wrapped(:power(0.5)), at(1.0)) is not none
}
