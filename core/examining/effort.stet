// Bounds the work that examining does. It counts steps and not time, so that the same question
// always gets the same answer. A step is roughly a tenth of a microsecond.

pub data OutOfEffort {}

pub data Effort { left: Int }

// Work that would take more than is left isn't begun, so smaller jobs can still be done.
pub fn Effort.spend(edit self, steps: Int) fails OutOfEffort {
  if steps > @left { fail OutOfEffort {} }
  @left -= steps
}
