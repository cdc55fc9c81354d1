// Works out some parts' directions in all of their variables at once.
//
// A shown direction is about one variable, so no one influence can pass through its part for all of
// them. Each such part gets a table instead, which stands in for it in the parts around it.
import ./graphs { Graph, Id }
import ./labels { Direction }

// A part's direction in each variable. It's constant in any that's left out.
pub type Directions = Map<Text, Direction>

// Returns the directions of the root, and of each part that has a shown direction. It leaves out
// any part that may be undefined.
pub fn tables_of(graph: Graph) -> Map<Id, Directions> {
  var tables = Map<Id, Directions>(), influences = List.filled(graph.parts.size, Direction.constant)
  for id, part in graph.parts {
    if part.shape is none or not (part.has_shown_direction() or id == graph.root()) { continue }

    var directions = by_rules(graph, id, tables, edit influences)
    for name, edit direction in directions {
      direction = direction.and_also(part.shown_direction(name))
    }

    tables[id] = directions
  }

  tables
}

// Goes down from a part, as far as the variables and the parts that have tables. `influences` says
// how it moves as each part rises, and is all constant before and after the call. An influence can
// only weaken twice, so no part is gone through more often than that.
fn by_rules(
  graph: Graph,
  top: Id,
  tables: Map<Id, Directions>,
  edit influences: List<Direction>,
) -> Directions {
  var directions = Directions(), reached = List<Id>()
  var pending: List<(Id, Direction)> = [(top, :increasing)]
  while pending.pop() is some((id, push)) {
    part = graph.parts[id]
    shape = part.shape else panic("every piece of a defined part is defined")
    influence = influences[id].shared_with(push)
    if influence == influences[id] or shape.curvature is :constant { continue }
    influences[id] = influence
    reached.push(id)

    if part.operation is :variable(name, _) {
      add_push(edit directions, name, influence)
    } else if tables.get(id) is some(inner) {
      for name, direction in inner {
        add_push(edit directions, name, direction.through(influence))
      }
    } else {
      for at, operand in part.operands {
        pending.push((operand, shape.slopes[at].through(influence)))
      }
    }
  }

  for id in reached { influences[id] = :constant }
  directions
}

fn add_push(edit directions: Directions, variable: Str, push: Direction) {
  edit direction = directions.get_or_insert(variable, :constant)
  direction = direction.shared_with(push)
}
