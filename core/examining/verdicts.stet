// Examines a formula for a goal: it tries to show the goal, and then to refute it.
import ../blame { Blame, Goal }
import ../graphs { Graph }
import ./counterexamples { Counterexample }
import ./effort { Effort }
import ./search

// `undecided` has the formula with all that was shown of its parts, and the part that's left.
pub type Verdict = shown(Graph) | refuted(Counterexample) | undecided(Graph, Blame)

// Each stage gets this many steps, so one that runs out doesn't keep the next from its work.
const steps_for_any_formula = 20_000_000
const steps_for_each_part = 200

fn allowance(graph: Graph, effort: F64) -> Effort {
  steps = steps_for_any_formula + steps_for_each_part * graph.parts.size
  Effort { left: (effort * F64(steps)).to_int_clamped(0) }
}

pub fn examined(graph: Graph, goal: Goal, effort: F64) -> Verdict {
  fault = blame.find(graph, goal) else return :shown(graph)
  var steps = allowance(graph, effort)
  found = search.at_random(graph, goal.target(), edit steps) catch _ { none }
  if found is some(counterexample) { :refuted(counterexample) } else { :undecided(graph, fault) }
}
