// Shows that operands are in their operations' domains, or looks for a point where one isn't.
import ../graphs { Graph, Id, Part }
import ../ranges { Range }
import ../shapes { Finding }
import ./boxes { Outcome }
import ./effort { Effort, OutOfEffort }
import ./evaluation { Point, accepted }
import ./floors { confined }
import ./terms { Survey }

// `graph` has the ranges that were shown. `hole` has some coordinates of a point where an operand is
// outside a domain.
pub data Domains { graph: Graph, hole: Point? }

pub fn examine_domains(graph: Graph, edit survey: Survey, edit effort: Effort) -> Domains {
  var hole: Point? = none
  revised = with_ranges(graph, domain_of, (so_far, allowed) => {
    if hole is not none { return none }
    survey.catch_up(so_far, edit effort)
    match outcome_for(so_far, survey, allowed, edit effort) catch _ { :unsure } {
      :inside(range) => return range
      :outside(point) => hole = point
      :unsure => {}
    }

    none
  })

  Domains { graph: revised, hole }
}

fn domain_of(part: Part, at: Int) -> List<Range> {
  if part.shape is none { accepted(part.operation, at) } else { [] }
}

fn outcome_for(graph: Graph, survey: Survey, allowed: [Range], edit effort: Effort) -> Outcome fails OutOfEffort {
  var hints = List<Point>()
  for range in allowed {
    var worst = Point()
    if confined(graph, survey, range, edit worst, edit effort) is some(found) { return :inside(found) }
    hints.push(worst)
  }

  effort.spend(graph.parts.size)
  boxes.searched(graph.extracted(graph.root()), allowed, hints, edit effort)
}

// Narrows the ranges of operands, from the inside out. `wanted` gives the ranges that a part would
// like one of its operands to be in, and any one will do. `show` is asked about the root of a
// graph.
fn with_ranges(
  graph: Graph,
  wanted: fn(Part, Int) -> List<Range>,
  show: fn(Graph, [Range]) -> Range?,
) -> Graph {
  var demands = Map<Id, List<List<Range>>>()
  for part in graph.parts {
    for at, operand in part.operands {
      allowed = wanted(part, at)
      if not allowed.is_empty() { demands.get_or_insert(operand, []).push_unique(allowed) }
    }
  }

  graph.revised(so_far => {
    part = so_far.parts[so_far.root()]
    before = try part.shape?.range
    var range = before
    for allowed in try demands.get(so_far.root()) {
      if allowed.any(wide => range.is_within(wide)) { continue }
      range = show(so_far, allowed)?.overlap(range) else continue
    }

    if range == before { none } else { Finding { ..part.finding?.value else Finding {}, range } }
  })
}
