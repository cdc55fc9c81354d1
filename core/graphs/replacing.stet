// Writes a graph out again with another in place of a variable. substitution.stet decides what that
// leaves of each finding.
part of graphs

type Variables = Map<Text, Range>

// Says that no variable but the one that's replaced has another range in the replacement.
pub spec fn ranges_agree(outer: Variables, variable: Str, inner: Variables) -> Bool {
  every name, range in outer {
    name == variable or not inner.has(name) or inner.get(name) == range
  }
}

// Says that `after` has just the replacement's variables and those that stay, with their ranges.
pub spec fn are_joined(
  after: Variables,
  outer: Variables,
  variable: Str,
  inner: Variables,
) -> Bool {
  every name: Text {
    after.get(name)
      == if inner.has(name) or name == variable { inner.get(name) } else { outer.get(name) }
  }
}

fn joined(outer: Variables, variable: Str, inner: Variables) -> Variables fails ConflictingRanges {
  claim succeeds == ranges_agree(outer, variable, inner)
  claim if succeeds { are_joined(result, outer, variable, inner) }

  var variables = copy inner
  for name, first in outer {
    invariant every other: Text {
      variables.get(other)
        == if inner.has(other) or other == variable or _rest.has(other) {
          inner.get(other)
        } else {
          outer.get(other)
        }
    }

    if name == variable { continue }
    if inner.get(name) is some(second) and second != first {
      fail ConflictingRanges { name, first, second }
    }

    variables[name] = first
  }

  variables
}

// Says that `after` is `outer`, with all of `inner` in place of a variable. `ids` has the place in
// `after` of each part of `outer`.
pub spec fn is_written_out(
  after: [Part],
  ids: [Id],
  outer: [Part],
  variable: Str,
  inner: [Part],
) -> Bool {
  ids.size == outer.size and every id, part in outer {
    if part.operation is :variable(name, _) and name == variable {
      ids[id] == inner.size - 1
        and inner.size <= after.size
        and every at, same in inner { identical(after[at], same) }
    } else {
      ids[id] < after.size
        and is_same_operation(after[ids[id]].operation, part.operation)
        and after[ids[id]].operands.size == part.operands.size
        and every at, operand in part.operands {
          operand < id and after[ids[id]].operands[at] == ids[operand]
        }
    }
  }
}

// Returns the formula with `replacement` wherever it had a variable, and every shape worked out
// again. `findings` has what's known of each part once that's done, and `lost` what no longer is.
pub fn Graph.with_replacement(
  self,
  variable: Str,
  take replacement: Graph,
  findings: [Frozen<Finding>?],
  lost: Losses,
) -> Graph fails ConflictingRanges {
  claim succeeds == ranges_agree(@variables, variable, (old replacement).variables)
  claim if succeeds {
    are_joined(result.variables, @variables, variable, (old replacement).variables)
  }

  claim if succeeds {
    any ids: List<Id> {
      is_written_out(result.parts, ids, @parts, variable, (old replacement).parts)
        and ids.last() == result.parts.size - 1
    }
  }

  variables = joined(@variables, variable, replacement.variables)
  inner = replacement.root()

  // If no part uses the variable, then none will use the replacement.
  is_used = @parts.any(part => part.is_variable(variable))
  var graph = if is_used { replacement } else { Graph {} }
  graph.variables = variables

  var ids = List<Id>()
  for id, part in @parts {
    invariant are_joined(graph.variables, @variables, variable, (old replacement).variables)
    invariant is_written_out(graph.parts, ids, @parts[..id], variable, (old replacement).parts)
    invariant if is_used {
      inner < graph.parts.size
        and every at, same in (old replacement).parts { identical(graph.parts[at], same) }
    }

    if part.is_variable(variable) {
      ids.push(inner)
    } else {
      operands = part.operands.map(operand => ids[operand])
      ids.push(graph.store(Part(graph.parts, part.operation, operands, findings[id])))
    }
  }

  if ids.last() != graph.root() {
    panic("the whole formula contains each other part, so it's the last")
  }

  add_moved(edit graph.losses, @losses, id => ids[id])
  add_moved(edit graph.losses, lost, id => ids[id])
  graph
}
