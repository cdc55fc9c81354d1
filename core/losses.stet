// What a replacement's range has cost a formula.
//
// A loss only ever adds to an explanation. No label rests on one.
import ./labels { Curvature }
import ./parts { Id, Use }
import ./ranges { Range, anything, nonnegative, positive }

// A replacement wasn't within its variable's range. `given` is none if it had no range.
pub data Overreach { variable: Text, declared: Range, given: Range? }

// What was known of a part before an overreach. It was defined, its values were within `side`, and
// it was a function of `inputs` with this curvature. The inputs are the replacement and, if the
// part had a shown direction, its other variables.
pub data Loss {
  cause: Overreach,
  side: Range,
  curvature: Curvature,
  has_directions: Bool,
  inputs: List<Use>,
}

pub type Losses = Map<Id, List<Loss>>

// Returns all the numbers that have a range's sign.
pub fn side_of(range: Range) -> Range {
  halves = [positive, nonnegative, positive.negated(), nonnegative.negated()]
  halves.first_where(half => range.is_within(half)) else anything
}

// Adds the losses of another graph's parts. `place` says where each of those is now, if anywhere.
pub fn add_moved(edit losses: Losses, others: Losses, place: fn(Id) -> Id?) {
  for id, list in others {
    to = place(id) else continue
    for loss in list {
      inputs = loss.inputs.filter_map(use => Use { ..use, operand: try place(use.operand) })
      losses.get_or_insert(to, []).push_unique(Loss { ..loss, inputs })
    }
  }
}
