// Puts a formula in place of a variable, and works out what that leaves of each finding.
//
// A part that has the variable is a function of it and of the others. So the rules for a function
// of some operands apply to it, as long as the replacement stays where the finding was shown.
import ./graphs { ConflictingRanges, Graph, Id }
import ./labels { Curvature, Direction, composed }
import ./shapes { Finding }

pub fn substituted(graph: Graph, variable: Str, take replacement: Graph) -> Graph
    fails ConflictingRanges {
  findings = carried_findings(graph, variable, replacement)
  graph.with_replacement(variable, replacement, findings)
}

// Returns what's still known of each part, once the replacement is in it.
fn carried_findings(graph: Graph, variable: Str, replacement: Graph) -> List<Frozen<Finding>?> {
  var findings = graph.parts.map(part => part.finding)
  changed = shown_parts_with(graph, variable)
  for id in changed { findings[id] = none }

  inner = replacement.parts[replacement.root()].shape else return findings
  if changed.is_empty() or not inner.range.is_within(graph.variables[variable]) { return findings }

  // The rules may know more of a part on just the values that the replacement takes.
  outer = graph.with_range(variable, inner.range)
  slopes = outer.directions_in(variable)
  for id in changed {
    part = outer.parts[id]
    finding = part.finding else panic("narrowing keeps each finding")
    findings[id] = Frozen.of(Finding {
      range: finding.range,
      curvature: carried_curvature(part.curvature(), slopes[id], inner.curvature),
    })
  }

  findings
}

// Returns the parts that have both a finding and this variable.
fn shown_parts_with(graph: Graph, variable: Str) -> List<Id> {
  var has_variable = List<Bool>(), shown = List<Id>()
  for id, part in graph.parts {
    has_variable.push(
      part.is_variable(variable) or part.operands.any(operand => has_variable[operand])
    )
    if has_variable[id] and part.finding is not none { shown.push(id) }
  }

  shown
}

// `outer` is how a part bends, `slope` is its direction in the variable, and `inner` is how the
// replacement bends. The part's other variables are affine.
pub fn carried_curvature(outer: Curvature, slope: Direction, inner: Curvature) -> Curvature {
  composed(outer, inner.through(slope).shared_with(:affine))
}
