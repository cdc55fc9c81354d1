// The labels that a formula carries, and the rules for combining them.
//
// Each label is a set of promises. `unknown` promises nothing, so it's always safe, and it doesn't
// say that the property is absent.

// `increasing` promises that a value never falls, and `decreasing` that it never rises.
pub table Direction | is_increasing: Bool | is_decreasing: Bool {
  constant          | true                | true
  increasing        | true                | false
  decreasing        | false               | true
  unknown           | false               | false
}

// A direction for each of some variables, by their names.
pub type Directions = Map<Text, Direction>

// A convex graph never rises above a chord between two of its points, and a concave one never falls
// below it.
pub table Curvature | is_convex: Bool | is_concave: Bool {
  constant          | true            | true
  affine            | true            | true
  convex            | true            | false
  concave           | false           | true
  unknown           | false           | false
}

pub table direction_of(is_increasing: Bool, is_decreasing: Bool) -> Direction {
  true  | true  => :constant
  true  | false => :increasing
  false | true  => :decreasing
  false | false => :unknown
}

pub table curvature_of(is_convex: Bool, is_concave: Bool) -> Curvature {
  true  | true  => :affine
  true  | false => :convex
  false | true  => :concave
  false | false => :unknown
}

pub fn Direction.negated(self) -> Direction { direction_of(@is_decreasing, @is_increasing) }

pub fn Curvature.negated(self) -> Curvature {
  if self is :constant { :constant } else { curvature_of(@is_concave, @is_convex) }
}

// Says whether this label makes every promise that `other` does.
pub fn Direction.implies(self, other: Direction) -> Bool {
  (@is_increasing or not other.is_increasing) and (@is_decreasing or not other.is_decreasing)
}

// Says whether this label makes every promise that `other` does.
pub fn Curvature.implies(self, other: Curvature) -> Bool {
  if other is :constant { return self is :constant }
  (@is_convex or not other.is_convex) and (@is_concave or not other.is_concave)
}

// The chain rule: how a function with this slope moves when its operand moves as `self` does.
pub fn Direction.through(self, slope: Direction) -> Direction {
  if self is :constant { return :constant }
  match slope {
    :constant => :constant
    :increasing => self
    :decreasing => @negated()
    :unknown => :unknown
  }
}

// The bend that an operand passes on to a function with this slope.
pub fn Curvature.through(self, slope: Direction) -> Curvature {
  match slope {
    :constant => :constant
    :increasing => self
    :decreasing => @negated()
    :unknown => if @implies(:affine) { self } else { :unknown }
  }
}

// Returns the promises that both labels make, which is the label of a sum.
pub fn Direction.shared_with(self, other: Direction) -> Direction {
  direction_of(@is_increasing and other.is_increasing, @is_decreasing and other.is_decreasing)
}

// Returns the promises that both labels make, which is the label of a sum.
pub fn Curvature.shared_with(self, other: Curvature) -> Curvature {
  if self is :constant and other is :constant { return :constant }
  curvature_of(@is_convex and other.is_convex, @is_concave and other.is_concave)
}

// Returns the promises that either label makes, for a value that's known to have both.
pub fn Direction.and_also(self, other: Direction) -> Direction {
  direction_of(@is_increasing or other.is_increasing, @is_decreasing or other.is_decreasing)
}

// Returns the promises that either label makes, for a value that's known to have both.
pub fn Curvature.and_also(self, other: Curvature) -> Curvature {
  if self is :constant or other is :constant { return :constant }
  curvature_of(@is_convex or other.is_convex, @is_concave or other.is_concave)
}

// Returns the curvature of a function of some operands. `outer` is how the function itself bends,
// and `inner` is what the bends that its operands pass on have in common.
pub fn composed(outer: Curvature, inner: Curvature) -> Curvature {
  if outer is :constant or inner is :constant { :constant } else { outer.shared_with(inner) }
}

// A direction or a curvature, for work that's the same for both. A part that's increasing or convex
// goes `up`, and one that's decreasing or concave goes `down`.
pub table Label | direction: Direction | curvature: Curvature {
  both          | :constant            | :affine
  up            | :increasing          | :convex
  down          | :decreasing          | :concave
  neither       | :unknown             | :unknown
}

// Each of a label's two promises is shown, or missed, by itself.
pub const sides = [Label.up, Label.down]

table label_of(is_up: Bool, is_down: Bool) -> Label {
  true  | true  => :both
  true  | false => :up
  false | true  => :down
  false | false => :neither
}

internal fn Direction.label(self) -> Label { label_of(@is_increasing, @is_decreasing) }
internal fn Curvature.label(self) -> Label { label_of(@is_convex, @is_concave) }

pub fn Label.implies(self, other: Label) -> Bool { @direction.implies(other.direction) }

pub fn Label.and_also(self, other: Label) -> Label { @direction.and_also(other.direction).label() }

pub fn Label.through(self, slope: Direction) -> Label { @direction.through(slope).label() }

// Returns the promises that this label makes and `held` doesn't.
pub fn Label.without(self, held: Label) -> Label {
  label_of(@implies(:up) and not held.implies(:up), @implies(:down) and not held.implies(:down))
}
