// Works out which way a formula's parts move with its variables.
//
// One variable takes a pass up the parts. To find them all at once, a pass goes down instead, with
// each part's *influence*, which is how the whole moves as that part rises.
//
// A shown direction is about one variable, so no one influence can pass through its part for all of
// them. Such a part's directions are worked out first, and stand in for it in the parts around it.
// A part is constant in any variable that those leave out.
import ./graphs { Graph }
import ./labels { Direction, Directions, direction_of }
import ./parts { Id, Part, is_later }

// Returns each part's direction in one variable.
pub fn directions_in(graph: Graph, variable: Str) -> List<Direction> {
  claim result == directions_of(graph.parts, variable)

  var directions = List<Direction>()
  for part in graph.parts { directions.push(direction_in(part, variable, directions)) }
  directions
}

// Says that a part's direction depends only on the parts before it.
pub spec fn directions_of(parts: [Part], variable: Str) -> [Direction] {
  require parts.size <= Size.max_items()

  claim result.size == parts.size

  last = parts.last() else return []
  earlier = directions_of(parts[..parts.size - 1], variable)
  earlier + [direction_from(last, variable, earlier)]
}

// A part's direction has just the promises that all of its operands pass on, and any that were
// shown.
pub spec fn direction_from(part: Part, variable: Str, earlier: [Direction]) -> Direction {
  shape = part.shape else return :unknown
  if shape.curvature is :constant { return :constant }
  if part.operation is :variable(name, _) and name == variable { return :increasing }
  pushed_by(part.operands, shape.slopes, earlier, part.operands.size)
    .and_also(part.shown_direction(variable))
}

pub spec fn pushed_by(
  operands: [Id],
  slopes: [Direction],
  earlier: [Direction],
  count: Int,
) -> Direction {
  require count <= operands.size, count <= slopes.size

  direction_of(
    every at in 0..count {
      (earlier.get(operands[at]) else :unknown).through(slopes[at]).is_increasing
    },
    every at in 0..count {
      (earlier.get(operands[at]) else :unknown).through(slopes[at]).is_decreasing
    },
  )
}

pub fn direction_in(part: Part, variable: Str, earlier: [Direction]) -> Direction {
  claim result == direction_from(part, variable, earlier)

  shape = part.shape else return :unknown
  if shape.curvature is :constant { return :constant }
  if part.operation is :variable(name, _) and name == variable { return :increasing }

  var direction = Direction.constant
  for at, id in part.operands {
    invariant direction == pushed_by(part.operands, shape.slopes, earlier, at)

    direction = direction.shared_with(earlier[id].through(shape.slopes[at]))
  }

  direction.and_also(part.shown_direction(variable))
}

// Up to this many variables, a pass for each is about as quick as working out the shown parts.
const most_separate_passes = 4

// Returns the whole formula's direction in every variable. The three ways to do that give the same
// answer, and differ only in speed.
pub fn all_directions(graph: Graph) -> Directions {
  if not graph.is_defined() { return in_every_variable(graph, :unknown) }
  if not graph.remembered.is_empty() { return of_root(graph, directions_to_remember(graph)) }

  shown = variables_with_shown_directions(graph)
  if shown.size > most_separate_passes { return of_root(graph, directions_of_shown_parts(graph)) }

  var directions = by_influences(graph)
  for name in shown {
    if directions.has(name) { directions[name] = directions_in(graph, name)[graph.root()] }
  }

  directions
}

fn in_every_variable(graph: Graph, direction: Direction) -> Directions {
  Map.of(graph.variables.keys(), name => (name, direction))
}

// Picks out the root's directions, and fills in the variables that they leave out.
fn of_root(graph: Graph, found: Map<Id, Directions>) -> Directions {
  var directions = in_every_variable(graph, :constant)
  for name, direction in found[graph.root()] { directions[name] = direction }
  directions
}

fn variables_with_shown_directions(graph: Graph) -> Set<Text> {
  var names = Set<Text>()
  for part in graph.parts {
    if part.finding is some(finding) { names.extend(finding.directions.keys()) }
  }

  names
}

// Returns a defined formula's direction in every variable, as if none had been shown.
fn by_influences(graph: Graph) -> Directions {
  var directions = in_every_variable(graph, :constant)
  var influences = List.filled(graph.parts.size, Direction.constant)
  influences[graph.root()] = :increasing
  for id, part in reverse graph.parts {
    shape = part.shape else panic("every part of a defined formula is defined")
    influence: Direction = if shape.curvature is :constant { :constant } else { influences[id] }
    if part.operation is :variable(name, _) { directions[name] = influence }
    for at, operand in part.operands {
      influences[operand] = influences[operand].shared_with(shape.slopes[at].through(influence))
    }
  }

  directions
}

// Returns the directions of each part that has a shown direction, and of the root. It leaves out
// any part that may be undefined.
pub fn directions_of_shown_parts(graph: Graph) -> Map<Id, Directions> {
  from_the_inside_out(graph, List.filled_by(graph.parts.size, id => id), Set.of([graph.root()]))
}

// Saves the work of `all_directions` on a defined formula, for those that are built on it.
pub fn remember_directions(edit graph: Graph) {
  claim identical(graph.parts, old graph.parts) and identical(graph.variables, old graph.variables)

  for id, directions in take directions_to_remember(graph) { graph.remember(id, directions) }
}

// Returns the directions that are worth remembering of a defined formula, without looking inside
// any part whose directions are remembered already.
//
// They're the root's, and those of the older parts that it reaches by going around the latest such
// part. A model that keeps a share of its stock each period would otherwise be gone through from
// its start each time.
fn directions_to_remember(graph: Graph) -> Map<Id, Directions> {
  var pending = Heap<Id>(), reached = Set.of([graph.root()]), outer = Set.of([graph.root()])
  var is_past_latest = false
  pending.push(graph.root(), is_later)
  while pending.pop(is_later) is some(id) {
    if not graph.remembered.has(id) {
      for operand in graph.parts[id].operands {
        if not reached.has(operand) { pending.push(operand, is_later) }
        reached.add(operand)
      }
    } else if not is_past_latest {
      is_past_latest = true
      outer.extend(pending.unordered().filter(older => {
        not graph.remembered.has(older) and not graph.parts[older].operands.is_empty()
      }))
    }
  }

  var found = from_the_inside_out(graph, reached.keys().sorted(), outer)
  found.retain((id, _) => outer.has(id))
  found
}

// Works out the directions of those `ids` that are `wanted`, or have a shown direction. The ids are
// in rising order, so each part's are ready before the parts around it need them.
fn from_the_inside_out(graph: Graph, ids: [Id], wanted: Set<Id>) -> Map<Id, Directions> {
  var found = Map<Id, Directions>()
  for id in ids {
    part = graph.parts[id]
    if part.shape is none or not (part.has_shown_direction() or wanted.has(id)) { continue }

    var directions = by_rules(graph, id, found)
    for name, edit direction in directions {
      direction = direction.and_also(part.shown_direction(name))
    }

    found[id] = directions
  }

  found
}

// Goes down from a part, as far as the variables and the parts whose directions are `found` or
// remembered. An influence can only weaken twice, so no part is gone through more often than that.
fn by_rules(graph: Graph, top: Id, found: Map<Id, Directions>) -> Directions {
  var directions = Directions(), influences = Map<Id, Direction>()
  var pending: List<(Id, Direction)> = [(top, :increasing)]
  while pending.pop() is some((id, push)) {
    part = graph.parts[id]
    shape = part.shape else panic("every piece of a defined part is defined")
    before = influences.get(id) else :constant
    influence = before.shared_with(push)
    if influence == before or shape.curvature is :constant { continue }
    influences[id] = influence

    if part.operation is :variable(name, _) {
      add_push(edit directions, name, influence)
    } else if found.get(id) is some(inner) {
      add_pushes(edit directions, inner, influence)
    } else if graph.remembered.get(id) is some(inner) {
      add_pushes(edit directions, inner.value, influence)
    } else {
      for at, operand in part.operands {
        pending.push((operand, shape.slopes[at].through(influence)))
      }
    }
  }

  directions
}

fn add_pushes(edit directions: Directions, inner: Directions, influence: Direction) {
  for name, direction in inner {
    add_push(edit directions, name, direction.through(influence))
  }
}

fn add_push(edit directions: Directions, variable: Str, push: Direction) {
  edit direction = directions.get_or_insert(variable, :constant)
  direction = direction.shared_with(push)
}
