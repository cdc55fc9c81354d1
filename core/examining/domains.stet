// Shows where operands' values lie: in their operations' domains, or on one side of zero.
import ../findings { Finding }
import ../graphs { Graph }
import ../parts { Id, Part }
import ../ranges { Range, nonnegative, positive }
import ./boxes { Outcome }
import ./effort { Effort, OutOfEffort }
import ./evaluation { Point, accepted }
import ./floors { is_confined }
import ./terms { Survey }

// `graph` has the ranges that were shown. `hole` has some coordinates of a point where an operand
// is outside a domain.
pub data Domains { graph: Graph, hole: Point? }

pub fn examine_domains(graph: Graph, edit survey: Survey, edit effort: Effort) -> Domains {
  var hole: Point? = none
  revised = with_ranges(graph, domain_of, (so_far, allowed) => {
    if hole is not none { return none }
    survey.catch_up(so_far, edit effort)
    match outcome_for(so_far, survey, allowed, edit effort) catch _ { :unsure } {
      :inside(range) => return range
      :outside(point) => hole = point
      :unsure => {}
    }

    none
  })

  Domains { graph: revised, hole }
}

fn domain_of(part: Part, at: Int) -> List<Range> {
  if part.shape is none { accepted(part.operation, at) } else { [] }
}

fn outcome_for(graph: Graph, survey: Survey, allowed: [Range], edit effort: Effort) -> Outcome
    fails OutOfEffort {
  // A root that's above zero can be a divisor in turn. No more than that is recorded, since
  // `value_at` pulls a rounded value back into its range, and so a tighter one could change what it
  // gives.
  choices: List<Range> = if allowed == [nonnegative] {
    [positive, nonnegative]
  } else {
    copy allowed
  }

  var hints = List<Point>()
  for range in choices {
    var worst = Point()
    if is_confined(graph, survey, range, edit worst, edit effort) { return :inside(range) }
    hints.push(worst)
  }

  effort.spend(graph.parts.size)
  boxes.searched(graph.extracted(graph.root()), allowed, hints, edit effort)
}

// Shows the signs that the rules need, as they do to tell which way a square or a product moves.
// Returns none if it shows no more than was known.
pub fn with_signs(graph: Graph, survey: Survey, edit effort: Effort) -> Graph? {
  var is_better = false, unused = Point()
  revised = with_ranges(graph, signs_for, (so_far, signs) => {
    for sign in signs {
      if (is_confined(so_far, survey, sign, edit unused, edit effort) catch _ { false }) {
        is_better = true
        return sign
      }
    }

    none
  })

  // A narrower range may show that a declared fact is false.
  if is_better and revised.parts[revised.root()].shape is not none { revised } else { none }
}

fn signs_for(part: Part, _at: Int) -> List<Range> {
  is_sensitive =
    part.operation is :multiply | :divide | :power(_) | :abs | :norm | :square_over | :declared(_)
  if is_sensitive and part.shape?.own_curvature is not some(:affine | :constant) {
    [nonnegative, nonnegative.negated()]
  } else {
    []
  }
}

// Narrows the ranges of operands, from the inside out. `wanted` gives the ranges that a part would
// like one of its operands to be in, and any one will do. `show` is asked about the root of a
// graph.
fn with_ranges(
  graph: Graph,
  wanted: fn(Part, Int) -> List<Range>,
  show: fn(Graph, [Range]) -> Range?,
) -> Graph {
  var demands = Map<Id, List<List<Range>>>()
  for part in graph.parts {
    for at, operand in part.operands {
      allowed = wanted(part, at)
      if not allowed.is_empty() { demands.get_or_insert(operand, []).push_unique(allowed) }
    }
  }

  graph.revised(so_far => {
    before = try so_far.parts[so_far.root()].shape?.range
    var range = before
    for allowed in try demands.get(so_far.root()) {
      if allowed.any(wide => range.is_within(wide)) { continue }
      range = show(so_far, allowed)?.overlap(range) else continue
    }

    if range == before { none } else { Finding(range) }
  })
}
