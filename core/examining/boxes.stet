// Closes in on a point where an operand is outside a domain, by splitting its variables' ranges and
// applying the rules to each box. Unlike a profile, it takes any operand, and can land on a pole.
import ../graphs { Graph }
import ../ranges { Range }
import ./effort { Effort, OutOfEffort }
import ./evaluation { Evaluator, Point, is_surely_outside }
import ./points

// `inside` holds all of the operand's values.
pub type Outcome = inside(Range) | outside(Point) | unsure

// `distance` is how far the operand is from zero at the box's center.
data Box { operand: Graph, depth: Int, distance: F64 }

fn is_nearer(a: Box, b: Box) -> Bool { a.distance < b.distance }

const most_boxes = 4096

// `hints` have some coordinates of points to try first.
pub fn searched(operand: Graph, allowed: [Range], hints: [Point], edit effort: Effort) -> Outcome
    fails OutOfEffort {
  for hint in hints {
    point = center_of(operand, hint)
    if Evaluator { graph: operand }.outcome_at(point, edit effort) is :value(value)
        and is_surely_outside(value, allowed) {
      return :outside(point)
    }
  }

  names = operand.variables.keys()
  var open = Heap<Box>(), cleared: Range? = none, is_covered = true
  open.push(Box { operand, depth: 0, distance: 0.0 }, is_nearer)
  for _ in 0..most_boxes {
    box = open.pop(is_nearer) else break
    splittable = names.filter(other => points.split(box.operand.variables[other]) is not none)
    if splittable.is_empty() {
      is_covered = false
      continue
    }

    name = splittable[box.depth % splittable.size]
    whole = box.operand.variables[name]
    for half in points.halves(whole, points.inside(whole)) {
      effort.spend(20 * operand.parts.size)
      narrow = box.operand.with_range(name, half)
      range = narrow.parts[narrow.root()].shape?.range else return :unsure
      if allowed.any(wide => range.is_within(wide)) {
        cleared = cleared?.joined_with(range) else range
        continue
      }

      point = center_of(narrow, Map())
      var distance = 0.0
      if Evaluator { graph: narrow }.outcome_at(point, edit effort) is :value(value) {
        if is_surely_outside(value, allowed) { return :outside(point) }
        distance = value.range().abs().high
      }

      open.push(Box { operand: narrow, depth: box.depth + 1, distance }, is_nearer)
    }
  }

  // A divisor can be cleared on both sides of zero, and have a pole between two floats.
  range = cleared else return :unsure
  is_shown = is_covered and open.is_empty() and allowed.any(wide => range.is_within(wide))
  if is_shown { :inside(range) } else { :unsure }
}

fn center_of(operand: Graph, hint: Point) -> Point {
  Map.of(
    operand.variables.keys(),
    name => (name, hint.get(name) else points.inside(operand.variables[name])),
  )
}
