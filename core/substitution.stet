// Puts a formula in place of a variable, and works out what that leaves of each finding.
//
// A part that has the variable is a function of it and of the others. So the rules for a function
// of some operands apply to it, as long as the replacement stays where the finding was shown.
import ./graphs { ConflictingRanges, Graph, Id }
import ./influences { Directions, tables_of }
import ./labels { Curvature, Direction, composed }
import ./shapes { Finding, digest_of }

pub fn substituted(graph: Graph, variable: Str, take replacement: Graph) -> Graph
    fails ConflictingRanges {
  var inner = replacement
  findings = carried_findings(graph, variable, edit inner)
  graph.with_replacement(variable, inner, findings)
}

// Returns what's still known of each part, once the replacement is in it.
fn carried_findings(
  graph: Graph,
  variable: Str,
  edit replacement: Graph,
) -> List<Frozen<Finding>?> {
  claim identical(replacement.parts, old replacement.parts)
  claim identical(replacement.variables, old replacement.variables)

  var findings = graph.parts.map(part => part.finding)
  changed = shown_parts_with(graph, variable)
  for id in changed { findings[id] = none }

  inner = replacement.parts[replacement.root()].shape else return findings
  if changed.is_empty() or not inner.range.is_within(graph.variables[variable]) { return findings }

  // The rules may know more of a part on just the values that the replacement takes.
  outer = graph.with_range(variable, inner.range)
  slopes = outer.directions_in(variable)
  has_directions = changed.any(id => graph.parts[id].has_shown_direction())
  tables = if has_directions { tables_of(outer) } else { Map() }

  // The result may be the next replacement, whose directions can then go on from these.
  if has_directions { replacement.keep_tables() }
  inner_directions = if has_directions { replacement.directions() } else { Directions() }
  for id in changed {
    part = outer.parts[id]
    finding = part.finding else panic("narrowing keeps each finding")
    directions = if part.has_shown_direction() and tables.get(id) is some(known) {
      carried_directions(finding.directions, known, variable, inner_directions)
    } else {
      Directions()
    }

    findings[id] = Frozen.of(Finding {
      range: finding.range,
      curvature: carried_curvature(part.curvature(), slopes[id], inner.curvature),
      digest: digest_of(directions),
      directions,
    })
  }

  findings
}

// Returns the parts that have both a finding and this variable.
fn shown_parts_with(graph: Graph, variable: Str) -> List<Id> {
  var has_variable = List<Bool>(), shown = List<Id>()
  for id, part in graph.parts {
    has_variable.push(
      part.is_variable(variable) or part.operands.any(operand => has_variable[operand])
    )
    if has_variable[id] and part.finding is not none { shown.push(id) }
  }

  shown
}

// Replaces each shown direction that the replacement has a say in. `known` has all of the part's
// directions, and `inner` has the replacement's.
fn carried_directions(
  shown: Directions,
  known: Directions,
  variable: Str,
  inner: Directions,
) -> Directions {
  slope = known.get(variable) else :constant
  var directions = shown.filter((name, _) => name != variable)
  for name, direction in inner {
    // In the replacement, the old name is a new variable, which the part doesn't use by itself.
    direct: Direction = if name == variable { :constant } else { known.get(name) else :constant }
    directions[name] = carried_direction(direct, slope, direction)
  }

  directions.retain((_, direction) => direction is not :unknown)
  directions
}

// A variable moves a part as `direct` says, and again by way of the replacement, which it moves as
// `inner` says. `slope` is the part's direction in the variable that's replaced.
pub fn carried_direction(direct: Direction, slope: Direction, inner: Direction) -> Direction {
  direct.shared_with(inner.through(slope))
}

// `outer` is how a part bends, `slope` is its direction in the variable, and `inner` is how the
// replacement bends. The part's other variables are affine.
pub fn carried_curvature(outer: Curvature, slope: Direction, inner: Curvature) -> Curvature {
  composed(outer, inner.through(slope).shared_with(:affine))
}
