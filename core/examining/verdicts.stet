// Examines a formula for a goal, in stages. Each stage only runs if those before it left the goal
// undecided.
import ../blame { Blame }
import ../goals { Goal, Target }
import ../graphs { Graph, knows_more }
import ./counterexamples { Counterexample, hole_at }
import ./domains { Domains, examine_domains, with_signs }
import ./effort { Effort }
import ./evaluation { Point }
import ./search { Lead, Scrutiny }
import ./showing { Attempt, attempt, piece_by_piece, with_target }
import ./terms { Survey }

// `undecided` has the formula with all that was shown of its parts, and the part that's left.
pub type Verdict = shown(Graph) | refuted(Counterexample) | undecided(Graph, Blame)

// Each stage gets its own steps, so one that runs out doesn't keep the next from its work. Showing
// may have to work on every part, where one counterexample is enough.
table Stage | steps: Int | steps_for_each_part: Int {
  domains   | 60_000_000 | 1000
  terms     | 60_000_000 | 1000
  signs     | 60_000_000 | 1000
  refuting  | 20_000_000 | 100
  pieces    | 10_000_000 | 200
}

// What the caller asked. A counterexample is always looked for in this graph, and not in one that
// has gained findings.
type Question { graph: read Graph, goal: Goal, effort: F64 }

fn Question.allowance(self, stage: Stage) -> Effort {
  steps = stage.steps + stage.steps_for_each_part * @graph.parts.size
  Effort { left: (@effort * F64(steps)).to_int_clamped(0) }
}

pub fn examined(graph: Graph, goal: Goal, effort: F64) -> Verdict {
  claim if graph.parts.last()?.shape is not none and result is :shown(shown) {
    knows_more(shown, graph)
  }

  if goal.is_met_by(graph) { return :shown(graph) }

  question = Question { graph, goal, effort }
  var survey = Survey()
  if graph.is_defined() {
    question.verdict_once_defined(graph, edit survey)
  } else {
    question.verdict_from_domains(edit survey)
  }
}

// A formula has no label until it's been shown to be defined.
fn Question.verdict_from_domains(self, edit survey: Survey) -> Verdict {
  domains = @by_domains(edit survey)
  if @goal.is_met_by(domains.graph) { return :shown(domains.graph) }
  if domains.hole is some(point) and @confirmed_hole(point) is some(found) {
    return :refuted(found)
  }

  if domains.graph.is_defined() { return @verdict_once_defined(domains.graph, edit survey) }
  if @at_random([]) is some(found) { return :refuted(found) }
  @undecided(Attempt { graph: domains.graph })
}

// `defined` is the formula with any ranges that it took to make it so. Only the target is added to
// it, so that a formula that was defined keeps every range, and so every digit of what `value_at`
// gives.
fn Question.verdict_once_defined(self, defined: Graph, edit survey: Survey) -> Verdict {
  claim if result is :shown(shown) { knows_more(shown, defined) }

  target = @goal.target() else panic("a goal with no target is met once the formula is defined")
  var best = @by_terms(defined, target, edit survey)
  if not @goal.is_met_by(best.graph) and @by_signs(best.graph, target, survey) is some(better) {
    best = better
  }

  if @goal.is_met_by(best.graph) { return :shown(with_target(defined, target)) }
  if @counterexample(target, best.leads, survey) is some(found) { return :refuted(found) }

  // This can take quadratic time on a sum that fails, so it waits until all else has been tried.
  if @goal.is_met_by(@by_pieces(defined, best.graph, target, survey)) {
    return :shown(with_target(defined, target))
  }

  @undecided(best)
}

fn Question.undecided(self, take best: Attempt) -> Verdict {
  fault = blame.find(best.graph, @goal, best.suspects) else panic("the goal isn't met")
  :undecided(take best.graph, fault)
}

fn Question.by_domains(self, edit survey: Survey) -> Domains {
  var steps = @allowance(:domains)
  examine_domains(@graph, edit survey, edit steps)
}

fn Question.by_terms(self, defined: Graph, target: Target, edit survey: Survey) -> Attempt {
  var steps = @allowance(:terms)
  survey.catch_up(defined, edit steps)
  attempt(defined, survey, target, edit steps)
}

// Tries the terms again, if it can show the sign of an operand that the rules didn't know.
fn Question.by_signs(self, best: Graph, target: Target, survey: Survey) -> Attempt? {
  var steps = @allowance(:signs)
  signed = try with_signs(best, survey, edit steps)
  attempt(signed, survey, target, edit steps)
}

fn Question.by_pieces(self, defined: Graph, best: Graph, target: Target, survey: Survey) -> Graph {
  var steps = @allowance(:pieces)
  piece_by_piece(defined, best, survey, target, edit steps)
}

// A quadratic is decided exactly, so it's the one kind of formula that a faint failure refutes.
// Each of these searches has all the steps for refuting.
fn Question.counterexample(self, target: Target, leads: [Lead], survey: Survey) -> Counterexample? {
  @along(leads, target, :rounded)
    else @at_random(leads)
    else @along(leads, target, :exact)
    else if survey.is_quadratic(@graph.root()) { @along(leads, target, :faint) } else { none }
}

fn Question.confirmed_hole(self, point: Point) -> Counterexample? {
  var steps = @allowance(:refuting)
  hole_at(@graph, search.completed(point, @graph), edit steps) catch _ { none }
}

fn Question.along(self, leads: [Lead], target: Target, scrutiny: Scrutiny) -> Counterexample? {
  var steps = @allowance(:refuting)
  search.along(leads, @graph, target, scrutiny, edit steps) catch _ { none }
}

fn Question.at_random(self, leads: [Lead]) -> Counterexample? {
  var steps = @allowance(:refuting)
  search.at_random(leads, @graph, @goal, edit steps) catch _ { none }
}
