// Records what examining has shown of a graph's parts.
part of graphs

// Returns the same formula with every shape worked out again. `learn` is given each part as the
// last of a graph, and may return a finding to add to it.
pub fn Graph.revised(self, learn: fn(Graph) -> Finding?) -> Graph {
  var graph = Graph { variables: @variables, losses: @losses, ids: @ids }
  for part in @parts {
    invariant identical(graph.variables, @variables)

    graph.parts.push(Part(graph.parts, part.operation, part.operands, part.finding))
    if learn(graph) is some(finding) { graph.record(finding) }
  }

  graph
}

// Says that two graphs differ only in what's known of the root, and that the first knows no less.
pub spec fn knows_more(after: Graph, before: Graph) -> Bool {
  size = before.parts.size
  size > 0
    and after.parts.size == size
    and identical(after.variables, before.variables)
    and identical(after.parts[..size - 1], before.parts[..size - 1])
    and adds_to(after.parts[size - 1], before.parts[size - 1])
}

// Adds to what's known of the root.
pub fn Graph.record(edit self, finding: Finding) {
  claim knows_more(self, old self)

  root = @parts.pop() else panic("a graph has a root")
  @parts.push(root.knowing(finding))
}
