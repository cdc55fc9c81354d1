// Puts a formula in place of a variable.
import ./graphs { ConflictingRanges, Graph }
import ./shapes { Finding }

pub fn substituted(graph: Graph, variable: Str, take replacement: Graph) -> Graph
    fails ConflictingRanges {
  findings = carried_findings(graph, variable)
  graph.with_replacement(variable, replacement, findings)
}

// Returns what's still known of each part, once the replacement is in it.
fn carried_findings(graph: Graph, variable: Str) -> List<Frozen<Finding>?> {
  var has_variable = List<Bool>(), findings = List<Frozen<Finding>?>()
  for part in graph.parts {
    is_changed = part.is_variable(variable) or part.operands.any(id => has_variable[id])
    has_variable.push(is_changed)
    findings.push(if is_changed { none } else { part.finding })
  }

  findings
}
