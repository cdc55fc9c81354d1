// Gives one of a graph's variables another range.
part of graphs

// Says that two graphs have the same parts and variables, and no variable is wider in the first.
pub spec fn is_narrowing(narrow: Graph, wide: Graph) -> Bool {
  narrow.parts.size == wide.parts.size
    and (every name, _ in wide.variables { narrow.variables.has(name) })
    and every id, part in narrow.parts {
      is_same_part(part, wide.parts[id]) and is_excused(part, narrow.parts, id)
    }
}

pub spec fn is_same_part(narrow: Part, wide: Part) -> Bool {
  narrow.operands == wide.operands
    and identical(narrow.finding, wide.finding)
    and match (narrow.operation, wide.operation) {
      (:variable(name, range), :variable(wide_name, wide_range)) =>
        name == wide_name and range.is_within(wide_range)
      else => identical(narrow.operation, wide.operation)
    }
}

// Says that one variable has this range, and that every other has the range that it had.
pub spec fn is_redeclared(after: Graph, before: Graph, variable: Str, range: Range) -> Bool {
  after.variables.get(variable) == range and every name, declared in before.variables {
    name == variable or after.variables.get(name) == declared
  }
}

// Returns the same formula with another range for one variable, and every shape worked out again.
pub fn Graph.with_range(self, variable: Str, range: Range) -> Graph {
  claim if @variables.get(variable) is some(declared) and range.is_within(declared) {
    is_narrowing(result, self)
  }

  claim is_redeclared(result, self, variable, range)

  var graph = Graph { variables: @variables, losses: @losses }
  graph.variables[variable] = range
  for done, part in @parts {
    invariant graph.parts.size == done
    invariant if @variables.get(variable) is some(declared) and range.is_within(declared) {
      every id, narrow in graph.parts {
        is_same_part(narrow, @parts[id]) and is_excused(narrow, graph.parts, id)
      }
    }

    is_changed = part.is_variable(variable)
    operation: Operation = if is_changed { :variable(variable, range) } else { part.operation }
    graph.parts.push(Part(graph.parts, operation, part.operands, part.finding))
  }

  // Every part keeps its place and its key.
  graph.ids = @ids
  graph
}
