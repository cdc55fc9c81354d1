test "a rising function keeps a direction, and a falling one reverses it" {
  expect Direction.increasing.through(:increasing) == :increasing
  expect Direction.increasing.through(:decreasing) == :decreasing
  expect Direction.decreasing.through(:decreasing) == :increasing
  expect Direction.increasing.through(:unknown) == :unknown
  expect Direction.constant.through(:unknown) == :constant
  expect Direction.unknown.through(:constant) == :constant
}

test "a convex function needs convex operands where it rises, and concave ones where it falls" {
  expect composed(:convex, Curvature.convex.through(:increasing)) == :convex
  expect composed(:convex, Curvature.concave.through(:decreasing)) == :convex
  expect composed(:convex, Curvature.affine.through(:unknown)) == :convex
  expect composed(:convex, Curvature.concave.through(:increasing)) == :unknown
  expect composed(:convex, Curvature.convex.through(:unknown)) == :unknown
}

test "any function of constants is constant" {
  expect composed(each(Curvature.all), Curvature.constant.through(each(Direction.all))) == :constant
}

test "a label keeps just the promises of the direction or the curvature that it stands for" {
  (direction, curvature) = (each(Direction.all), each(Curvature.all))
  expect direction.label().direction == direction
  expect curvature.label().curvature == if curvature is :constant { :affine } else { curvature }
}
