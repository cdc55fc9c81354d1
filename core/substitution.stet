// Puts a formula in place of a variable, and works out what that leaves of each finding.
//
// A part that has the variable is a function of it and of the others. So the rules for a function
// of some operands apply to it, as long as the replacement stays where the finding was shown.
import ./directions {
  all_directions, directions_in, directions_of_shown_parts, remember_directions,
}
import ./findings { Finding }
import ./graphs { ConflictingRanges, Graph }
import ./labels { Curvature, Direction, Directions, composed }
import ./losses { Loss, Losses, Overreach, side_of }
import ./parts { Id, Use }
import ./ranges { Range }

pub fn substituted(graph: Graph, variable: Str, take replacement: Graph) -> Graph
    fails ConflictingRanges {
  var inner = replacement, findings = graph.parts.map(part => part.finding), lost = Losses()
  changed = shown_parts_with(graph, variable)
  if not changed.is_empty() {
    (declared, given) = (graph.variables[variable], inner.parts[inner.root()].shape?.range)
    if given?.is_within(declared) == true {
      carry(edit findings, changed, graph, variable, edit inner)
    } else {
      for id in changed { findings[id] = none }
      lost = losses_of(changed, graph, Overreach { variable, declared, given })
    }
  }

  graph.with_replacement(variable, inner, findings, lost)
}

// The formula on just the values that the replacement takes, where the rules may know more of it.
// `slopes` has each part's direction in the variable. `directions` has all the directions of each
// part that has a shown one, but is only worked out if one of the changed parts does.
data Outer { graph: Graph, slopes: List<Direction>, directions: Map<Id, Directions>? }

fn outer_of(graph: Graph, changed: [Id], variable: Str, range: Range) -> Outer {
  narrowed = graph.with_range(variable, range)
  slopes = directions_in(narrowed, variable)
  has_directions = changed.any(id => graph.parts[id].has_shown_direction())
  directions = if has_directions { directions_of_shown_parts(narrowed) } else { none }
  Outer { graph: narrowed, slopes, directions }
}

// Returns all of a part's directions, if it's defined and one of them was shown.
fn Outer.directions_at(self, id: Id) -> read Directions? {
  if @graph.parts[id].has_shown_direction() { @directions?.get(id) } else { none }
}

// Changes some parts' findings to what's still known of them, once the replacement is in them.
fn carry(
  edit findings: [Frozen<Finding>?],
  changed: [Id],
  graph: Graph,
  variable: Str,
  edit replacement: Graph,
) {
  claim identical(replacement.parts, old replacement.parts)
  claim identical(replacement.variables, old replacement.variables)

  inner = replacement.parts[replacement.root()].shape else panic("it's within the range")
  outer = outer_of(graph, changed, variable, inner.range)
  var inner_directions = Directions()
  if outer.directions is not none {
    // The result may be the next replacement, whose directions can then go on from these.
    remember_directions(edit replacement)
    inner_directions = all_directions(replacement)
  }

  for id in changed {
    part = outer.graph.parts[id]
    finding = part.finding else panic("narrowing keeps each finding")
    directions = if outer.directions_at(id) is some(known) {
      carried_directions(finding.directions, known, variable, inner_directions)
    } else {
      Directions()
    }

    curvature = carried_curvature(part.curvature(), outer.slopes[id], inner.curvature)
    findings[id] = Frozen.of(Finding(finding.range, curvature, directions))
  }
}

// Returns what was known of the parts whose findings are dropped.
fn losses_of(changed: [Id], graph: Graph, cause: Overreach) -> Losses {
  // On just one value, the rules would call every part constant.
  shared = cause.given?.overlap(cause.declared) else cause.declared
  range = if shared.is_point() { cause.declared } else { shared }
  outer = outer_of(graph, changed, cause.variable, range)

  var places = Map<Text, Id>()
  for id, part in graph.parts {
    if part.operation is :variable(name, _) { places[name] = id }
  }

  // The whole formula may stop being defined, even if it has no finding of its own.
  var lost = Losses()
  for id in changed + [graph.root()] {
    part = outer.graph.parts[id]
    if part.shape is none { continue }
    finding = part.finding else Frozen.of(Finding())
    inputs: List<Use> = if outer.directions_at(id) is some(known) {
      known.map((name, slope) => Use { operand: places[name], slope })
    } else {
      [Use { operand: places[cause.variable], slope: outer.slopes[id] }]
    }

    lost[id] = [
      Loss {
        cause,
        side: side_of(finding.range),
        curvature: finding.curvature,
        has_directions: part.has_shown_direction(),
        inputs,
      },
    ]
  }

  lost
}

// Returns the parts that have both a finding and this variable.
fn shown_parts_with(graph: Graph, variable: Str) -> List<Id> {
  var has_variable = List<Bool>(), shown = List<Id>()
  for id, part in graph.parts {
    has_variable.push(
      part.is_variable(variable) or part.operands.any(operand => has_variable[operand])
    )
    if has_variable[id] and part.finding is not none { shown.push(id) }
  }

  shown
}

// Replaces each shown direction that the replacement has a say in. `known` has all of the part's
// directions, and `inner` has the replacement's.
fn carried_directions(
  shown: Directions,
  known: Directions,
  variable: Str,
  inner: Directions,
) -> Directions {
  slope = known.get(variable) else :constant
  var directions = shown.filter((name, _) => name != variable)
  for name, direction in inner {
    // In the replacement, the old name is a new variable, which the part doesn't use by itself.
    direct: Direction = if name == variable { :constant } else { known.get(name) else :constant }
    directions[name] = carried_direction(direct, slope, direction)
  }

  directions.retain((_, direction) => direction is not :unknown)
  directions
}

// A variable moves a part as `direct` says, and again by way of the replacement, which it moves as
// `inner` says. `slope` is the part's direction in the variable that's replaced.
pub fn carried_direction(direct: Direction, slope: Direction, inner: Direction) -> Direction {
  direct.shared_with(inner.through(slope))
}

// `outer` is how a part bends, `slope` is its direction in the variable, and `inner` is how the
// replacement bends. The part's other variables are affine.
pub fn carried_curvature(outer: Curvature, slope: Direction, inner: Curvature) -> Curvature {
  composed(outer, inner.through(slope).shared_with(:affine))
}
