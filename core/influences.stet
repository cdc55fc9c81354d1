// Works out some parts' directions in all of their variables at once.
//
// A shown direction is about one variable, so no one influence can pass through its part for all of
// them. Each such part gets a table instead, which stands in for it in the parts around it.
import ./graphs { Graph, Id, is_later }
import ./labels { Direction }

// A part's direction in each variable. It's constant in any that's left out.
pub type Directions = Map<Text, Direction>

// Returns the directions of the root, and of each part that has a shown direction. It leaves out
// any part that may be undefined.
pub fn tables_of(graph: Graph) -> Map<Id, Directions> {
  tables_among(graph, List.filled_by(graph.parts.size, id => id), Set.of([graph.root()]))
}

// Returns the tables that are worth keeping of a defined formula, without looking inside any part
// whose table was kept already.
//
// They're the root's, and those of the older parts that it reaches by going around the latest kept
// table. A model that keeps a share of its stock each period would otherwise be gone through from
// its start each time.
pub fn outer_tables(graph: Graph) -> Map<Id, Directions> {
  var pending = Heap<Id>(), reached = Set.of([graph.root()]), outer = Set.of([graph.root()])
  var is_past_latest = false
  pending.push(graph.root(), is_later)
  while pending.pop(is_later) is some(id) {
    if not graph.kept_tables.has(id) {
      for operand in graph.parts[id].operands {
        if not reached.has(operand) { pending.push(operand, is_later) }
        reached.add(operand)
      }
    } else if not is_past_latest {
      is_past_latest = true
      outer.extend(pending.unordered().filter(older => {
        not graph.kept_tables.has(older) and not graph.parts[older].operands.is_empty()
      }))
    }
  }

  var tables = tables_among(graph, reached.keys().sorted(), outer)
  tables.retain((id, _) => outer.has(id))
  tables
}

// Works out the tables of those `ids` that are `wanted`, or have a shown direction. The ids are in
// rising order, so each table is ready before the parts around it need it.
fn tables_among(graph: Graph, ids: [Id], wanted: Set<Id>) -> Map<Id, Directions> {
  var tables = Map<Id, Directions>()
  for id in ids {
    part = graph.parts[id]
    if part.shape is none or not (part.has_shown_direction() or wanted.has(id)) { continue }

    var directions = by_rules(graph, id, tables)
    for name, edit direction in directions {
      direction = direction.and_also(part.shown_direction(name))
    }

    tables[id] = directions
  }

  tables
}

// Goes down from a part, as far as the variables and the parts that have tables. `influences` says
// how it moves as each part rises. An influence can only weaken twice, so no part is gone through
// more often than that.
fn by_rules(graph: Graph, top: Id, tables: Map<Id, Directions>) -> Directions {
  var directions = Directions(), influences = Map<Id, Direction>()
  var pending: List<(Id, Direction)> = [(top, :increasing)]
  while pending.pop() is some((id, push)) {
    part = graph.parts[id]
    shape = part.shape else panic("every piece of a defined part is defined")
    before = influences.get(id) else :constant
    influence = before.shared_with(push)
    if influence == before or shape.curvature is :constant { continue }
    influences[id] = influence

    if part.operation is :variable(name, _) {
      add_push(edit directions, name, influence)
    } else if tables.get(id) is some(inner) {
      add_pushes(edit directions, inner, influence)
    } else if graph.kept_tables.get(id) is some(inner) {
      add_pushes(edit directions, inner.value, influence)
    } else {
      for at, operand in part.operands {
        pending.push((operand, shape.slopes[at].through(influence)))
      }
    }
  }

  directions
}

fn add_pushes(edit directions: Directions, inner: Directions, influence: Direction) {
  for name, direction in inner {
    add_push(edit directions, name, direction.through(influence))
  }
}

fn add_push(edit directions: Directions, variable: Str, push: Direction) {
  edit direction = directions.get_or_insert(variable, :constant)
  direction = direction.shared_with(push)
}
