// Examines a formula for a goal: it tries to show the goal, and then to refute it. Last, it tries
// to show the goal of a sum piece by piece.
import ../blame { Blame }
import ../goals { Goal, Target }
import ../graphs { Graph, knows_more }
import ./counterexamples { Counterexample, hole_at }
import ./domains { examine_domains, with_signs }
import ./effort { Effort }
import ./evaluation { Point }
import ./search { Lead, Scrutiny }
import ./showing { Attempt, attempt, piece_by_piece, with_target }
import ./terms { Survey }

// `undecided` has the formula with all that was shown of its parts, and the part that's left.
pub type Verdict = shown(Graph) | refuted(Counterexample) | undecided(Graph, Blame)

// Each stage gets its own steps, so one that runs out doesn't keep the next from its work. Showing
// may have to work on every part, where one counterexample is enough.
table Stage | steps: Int | steps_for_each_part: Int {
  showing   | 60_000_000 | 1000
  refuting  | 20_000_000 | 100
  piecing   | 10_000_000 | 200
}

fn allowance(stage: Stage, graph: Graph, effort: F64) -> Effort {
  steps = stage.steps + stage.steps_for_each_part * graph.parts.size
  Effort { left: (effort * F64(steps)).to_int_clamped(0) }
}

pub fn examined(graph: Graph, goal: Goal, effort: F64) -> Verdict {
  claim if graph.parts.last()?.shape is not none and result is :shown(shown) {
    knows_more(shown, graph)
  }

  if goal.is_met_by(graph) { return :shown(graph) }

  var survey = Survey(), defined = graph
  if not graph.is_defined() {
    var steps = allowance(:showing, graph, effort)
    domains = examine_domains(graph, edit survey, edit steps)
    if goal.is_met_by(domains.graph) { return :shown(domains.graph) }
    if domains.hole is some(point) and confirmed_hole(graph, point, effort) is some(found) {
      return :refuted(found)
    }

    defined = take domains.graph
  }

  var steps = allowance(:showing, graph, effort), best = Attempt { graph: defined }
  survey.catch_up(defined, edit steps)
  if defined.is_defined() and goal.target() is some(target) {
    best = attempt(defined, survey, target, edit steps)
    if not goal.is_met_by(best.graph) {
      steps = allowance(:showing, graph, effort)
      if with_signs(best.graph, survey, edit steps) is some(signed) {
        best = attempt(signed, survey, target, edit steps)
      }
    }

    // Only the goal is kept, so that a formula that was defined keeps every range, and so every
    // digit of what `value_at` gives.
    if goal.is_met_by(best.graph) { return :shown(with_target(defined, target)) }
  }

  is_quadratic = survey.is_quadratic(graph.root())
  if counterexample(graph, goal, best.leads, is_quadratic, effort) is some(found) {
    return :refuted(found)
  }

  // This can take quadratic time on a sum that fails, so it waits until all else has been tried.
  if defined.is_defined() and goal.target() is some(target) {
    steps = allowance(:piecing, graph, effort)
    pieced = piece_by_piece(defined, best.graph, survey, target, edit steps)
    if goal.is_met_by(pieced) { return :shown(with_target(defined, target)) }
  }

  fault = blame.find(best.graph, goal, best.suspects) else panic("the goal isn't met")
  :undecided(best.graph, fault)
}

fn confirmed_hole(graph: Graph, point: Point, effort: F64) -> Counterexample? {
  var steps = allowance(:refuting, graph, effort)
  hole_at(graph, search.completed(point, graph), edit steps) catch _ { none }
}

// A quadratic is decided exactly, so it's the one kind of formula that a faint failure refutes.
fn counterexample(
  graph: Graph,
  goal: Goal,
  leads: [Lead],
  is_quadratic: Bool,
  effort: F64,
) -> Counterexample? {
  target = goal.target() else return at_random(leads, graph, goal, effort)
  along(leads, graph, target, :rounded, effort)
    else at_random(leads, graph, goal, effort)
    else along(leads, graph, target, :exact, effort)
    else if is_quadratic { along(leads, graph, target, :faint, effort) } else { none }
}

fn along(
  leads: [Lead],
  graph: Graph,
  target: Target,
  scrutiny: Scrutiny,
  effort: F64,
) -> Counterexample? {
  var steps = allowance(:refuting, graph, effort)
  search.along(leads, graph, target, scrutiny, edit steps) catch _ { none }
}

fn at_random(leads: [Lead], graph: Graph, goal: Goal, effort: F64) -> Counterexample? {
  var steps = allowance(:refuting, graph, effort)
  search.at_random(leads, graph, goal, edit steps) catch _ { none }
}
