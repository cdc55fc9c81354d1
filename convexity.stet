// Formulas that know their range, their direction in each variable and their curvature.
//
// A label is only given when it holds throughout the variables' declared ranges. It describes the
// formula in exact real numbers. `:unknown` means that nothing was established.

pub module

import ./core/advice
import ./core/blame { Blame }
import ./core/declared { Definition, default_tolerance }
import ./core/directions { all_directions, directions_in }
import ./core/entropy
import ./core/examining/counterexamples
import ./core/examining/verdicts
import ./core/goals
import ./core/graphs { Graph, are_joined, is_redeclared, is_written_out, knows_more, ranges_agree }
import ./core/labels
import ./core/operations { Operation }
import ./core/parts { Id }
import ./core/ranges
import ./core/spot_check
import ./core/substitution
import ./core/values
import ./core/writing

pub type Cause = blame.Cause
pub type Chord = counterexamples.Chord
pub type Counterexample = counterexamples.Counterexample
pub type Curvature = labels.Curvature
pub type Direction = labels.Direction
pub type Fact = declared.Fact
pub type Goal = goals.Goal
pub type Hole = counterexamples.Hole
pub type JointFact = declared.JointFact
pub type Property = spot_check.Property
pub type Range = ranges.Range
pub type Sample = counterexamples.Sample
pub type Sign = ranges.Sign
pub type Step = counterexamples.Step

pub type BadDeclaration = declared.BadDeclaration
pub type ConflictingRanges = graphs.ConflictingRanges
pub type EmptyRange = ranges.EmptyRange
pub type FalseDeclaration = spot_check.FalseDeclaration
pub type NoValue = values.NoValue

// A constant or an exponent was infinite or NaN.
pub data NotFinite { number: F64 }

pub NotFinite is Shown {
  fn text(self) -> Text { "{@number} isn't a finite number" }
}

// A function such as `maximum` was given an empty list.
pub data NoOperands {}

pub NoOperands is Shown {
  fn text(self) -> Text { "the function needs at least one operand" }
}

pub data WrongOperandCount { function: Text, expected: Int, given: Int }

pub WrongOperandCount is Shown {
  fn text(self) -> Text {
    "{@function} takes {@expected.with_noun("operand", "operands")}, not {@given}"
  }
}

pub data UnknownVariable { name: Text }

pub UnknownVariable is Shown {
  fn text(self) -> Text { "the formula has no variable named {@name}" }
}

pub data NotNarrower { name: Text, declared: Range, requested: Range }

pub NotNarrower is Shown {
  fn text(self) -> Text {
    "{@name} is declared in {@declared}, which doesn't contain {@requested}"
  }
}

// The numbers from `low` to `high`, including both. Either may be infinite.
pub fn between(low: F64, high: F64) -> Range fails EmptyRange { ranges.between(low, high) }

pub const anything: Range = ranges.anything
pub const nonnegative: Range = ranges.nonnegative
pub const nonpositive: Range = ranges.nonnegative.negated()

// These two leave out zero, so they suit a logarithm or a divisor.
pub const positive: Range = ranges.positive
pub const negative: Range = ranges.positive.negated()

// The numbers above zero, up to and including `high`.
pub fn positive_up_to(high: F64) -> Range fails EmptyRange {
  between(0.0, high).overlap(positive) else fail EmptyRange { low: 0.0, high }
}

// A formula is a value, and each operation returns a new one.
pub type Formula { graph: Graph }

// Lets proved.stet state laws about a formula's parts.
internal spec fn Formula.inside(self) -> Graph { @graph }

pub Formula is Shown {
  fn text(self) -> Text { writing.in_full(@graph) }
}

// Variables with the same name are the same variable, so one formula can't give it two ranges.
pub fn variable(name: Str, range: Range) -> Formula {
  Formula { graph: graphs.leaf(:variable(name, range)) }
}

pub fn constant(number: F64) -> Formula fails NotFinite {
  if not number.is_finite() { fail NotFinite { number } }
  Formula { graph: graphs.leaf(:constant(number + 0.0)) }  // Adding zero turns -0 into 0.
}

fn Formula.wrapped(take self, take operation: Operation) -> Formula {
  Formula { graph: (take @graph).wrapped(operation) }
}

fn combined(take operation: Operation, take operands: List<Formula>) -> Formula
    fails ConflictingRanges {
  var operand_graphs = List<Graph>()
  for operand in take operands { operand_graphs.push(take operand.graph) }
  Formula { graph: graphs.combined(operation, operand_graphs) }
}

pub fn Formula.negated(take self) -> Formula { @wrapped(:negate) }

pub fn Formula.plus(take self, take other: Formula) -> Formula fails ConflictingRanges {
  combined(:add, [self, other])
}

pub fn Formula.minus(take self, take other: Formula) -> Formula fails ConflictingRanges {
  combined(:subtract, [self, other])
}

pub fn Formula.times(take self, take other: Formula) -> Formula fails ConflictingRanges {
  combined(:multiply, [self, other])
}

// The divisor's range has to leave out zero.
pub fn Formula.over(take self, take divisor: Formula) -> Formula fails ConflictingRanges {
  combined(:divide, [self, divisor])
}

// An exponent that isn't whole needs a base of zero or more, and a negative one needs a base that
// isn't zero. Anything to the power 0 is 1.
pub fn Formula.power(take self, exponent: F64) -> Formula fails NotFinite {
  if not exponent.is_finite() { fail NotFinite { number: exponent } }
  @wrapped(:power(exponent + 0.0))
}

pub fn Formula.square(take self) -> Formula { @wrapped(:power(2.0)) }
pub fn Formula.sqrt(take self) -> Formula { @wrapped(:power(0.5)) }
pub fn Formula.abs(take self) -> Formula { @wrapped(:abs) }
pub fn Formula.exp(take self) -> Formula { @wrapped(:exp) }

// The natural logarithm of a positive formula.
pub fn Formula.log(take self) -> Formula { @wrapped(:log) }

// a * log(a) where a isn't negative, which is convex. It's 0 where a is.
pub fn Formula.x_log_x(take self) -> Formula { @wrapped(entropy.x_log_x()) }

// The sum of no terms is 0.
pub fn sum(take terms: List<Formula>) -> Formula fails ConflictingRanges {
  var total: Formula? = none
  for term in take terms {
    total = if total.take() is some(so_far) { so_far.plus(term) } else { term }
  }

  total else Formula { graph: graphs.leaf(:constant(0.0)) }
}

fn of_list(take operation: Operation, take operands: List<Formula>) -> Formula
    fails ConflictingRanges | NoOperands {
  if operands.is_empty() { fail NoOperands {} }
  combined(operation, operands)
}

pub fn maximum(take operands: List<Formula>) -> Formula fails ConflictingRanges | NoOperands {
  of_list(:maximum, operands)
}

pub fn minimum(take operands: List<Formula>) -> Formula fails ConflictingRanges | NoOperands {
  of_list(:minimum, operands)
}

// sqrt(a^2 + b^2 + …), which is convex.
pub fn norm(take operands: List<Formula>) -> Formula fails ConflictingRanges | NoOperands {
  of_list(:norm, operands)
}

// log(exp(a) + exp(b) + …), which is convex.
pub fn log_sum_exp(take operands: List<Formula>) -> Formula fails ConflictingRanges | NoOperands {
  of_list(:log_sum_exp, operands)
}

// sqrt(a * b) where neither is negative, which is concave.
pub fn geometric_mean(take a: Formula, take b: Formula) -> Formula fails ConflictingRanges {
  combined(:geometric_mean, [a, b])
}

// a^2 / b where b is positive, which is convex.
pub fn square_over(take a: Formula, take b: Formula) -> Formula fails ConflictingRanges {
  combined(:square_over, [a, b])
}

// A function of your own. Its facts are tried on sample points and then trusted, so a false one
// that the samples miss can lead to a false label.
pub type Function { definition: Frozen<Definition> }

fn checked(take definition: Definition) -> Function fails FalseDeclaration {
  spot_check.check(definition)
  Function { definition: Frozen.of(definition) }
}

// Declares a function of one operand, which has a finite value throughout `domain`. A fact gives
// its labels to an operand whose whole range it covers.
//
// Where a fact gives a direction, `evaluate` is used to work out ranges. So any finite result has
// to be within `tolerance * (1 + |result|)` of the truth, even if a step on the way overflowed. An
// infinite result is taken for an overflow, but a NaN at a sample point is refused.
pub fn declare(
  name: Str,
  take evaluate: fn(F64) -> F64,
  facts: [Fact],
  domain: Range = anything,
  tolerance: F64 = default_tolerance,
) -> Function fails BadDeclaration | FalseDeclaration {
  joint_facts = facts.map(fact => fact.as_joint())
  checked(declared.defined(name, [domain], :of_one(evaluate), joint_facts, tolerance))
}

// Declares a function of several operands, with a range in `domain` for each. Its results' ranges
// come only from its facts' `values`.
pub fn declare_joint(
  name: Str,
  take evaluate: fn([F64]) -> F64,
  facts: [JointFact],
  domain: [Range],
  tolerance: F64 = default_tolerance,
) -> Function fails BadDeclaration | FalseDeclaration {
  checked(declared.defined(name, domain, :of_several(evaluate), facts, tolerance))
}

pub fn Function.of(self, take operands: List<Formula>) -> Formula
    fails ConflictingRanges | WrongOperandCount {
  expected = @definition.domain.size
  if operands.size != expected {
    fail WrongOperandCount { function: @definition.name, expected, given: operands.size }
  }

  combined(:declared(@definition), operands)
}

// Says whether the formula is known to have a value throughout its ranges. If it isn't, it has no
// range, and all of its labels are `:unknown`.
pub fn Formula.is_defined(self) -> Bool { @range() is not none }

// Returns a range that holds all of the formula's values. It may hold others too.
pub fn Formula.range(self) -> Range? { @graph.parts[@graph.root()].shape?.range }

pub fn Formula.sign(self) -> Sign { @range()?.sign() else :unknown }

// How the formula bends in all of its variables together.
pub fn Formula.curvature(self) -> Curvature { @graph.parts[@graph.root()].curvature() }

pub fn Formula.is_convex(self) -> Bool { @curvature().is_convex }
pub fn Formula.is_concave(self) -> Bool { @curvature().is_concave }

// How the formula moves as one variable rises and the others are held, wherever they're held. It's
// none if the formula has no variable of that name.
pub fn Formula.direction(self, name: Str) -> Direction? {
  if not @graph.variables.has(name) { return none }
  directions_in(@graph, name)[@graph.root()]
}

// Returns the direction in each variable, in the order of their names. With many variables, it's
// far faster than calling `direction` for each.
pub fn Formula.directions(self) -> Map<Text, Direction> { by_name(all_directions(@graph)) }

// Returns each variable's range, in the order of their names.
pub fn Formula.variables(self) -> Map<Text, Range> { by_name(@graph.variables) }

fn by_name<T: Copy + Owned>(entries: Map<Text, T>) -> Map<Text, T> {
  Map.of(entries.keys().sorted(), name => (name, entries[name]))
}

// Returns the same formula over a part of one variable's range. It keeps every label, and may gain
// more.
pub fn Formula.narrowed(self, name: Str, range: Range) -> Formula
    fails UnknownVariable | NotNarrower {
  claim succeeds == (@graph.variables.get(name) is some(wide) and range.is_within(wide))

  // The labels are about just the ranges that were asked for.
  claim if succeeds { is_redeclared(result.graph, @graph, name, range) }

  declared = @graph.variables.get(name) else fail UnknownVariable { name }
  if not range.is_within(declared) { fail NotNarrower { name, declared, requested: range } }
  Formula { graph: @graph.with_range(name, range) }
}

// Returns the formula with `replacement` wherever it had one variable. The replacement's variables
// come in with their own ranges, and one of them may have the old name.
//
// What examining has shown carries over if the replacement's `range()` is within the variable's.
// Otherwise the parts that had the variable get just the labels that the rules give them, and
// `why_not` gives both ranges if one that was shown is missed.
pub fn Formula.substituted(self, name: Str, take replacement: Formula) -> Formula
    fails UnknownVariable | ConflictingRanges {
  spec inner = (old replacement).graph
  claim succeeds
    == (@graph.variables.has(name) and ranges_agree(@graph.variables, name, inner.variables))
  claim if succeeds {
    are_joined(result.graph.variables, @graph.variables, name, inner.variables)
  }

  // It's the formula that would be written out by hand, and so has the same exact values.
  claim if succeeds {
    any ids: List<Id> {
      is_written_out(result.graph.parts, ids, @graph.parts, name, inner.parts)
        and ids.last() == result.graph.parts.size - 1
    }
  }

  if not @graph.variables.has(name) { fail UnknownVariable { name } }
  Formula { graph: substitution.substituted(@graph, name, take replacement.graph) }
}

// Works out the value at a point in the declared ranges. This is ordinary float arithmetic, so it
// rounds, but never past the ends of a part's range. The point may have other variables too.
pub fn Formula.value_at(self, point: Map<Text, F64>) -> F64 fails NoValue {
  values.value_at(@graph, point)
}

// Why a formula doesn't meet a goal. `explanation` finishes a sentence that begins with the part.
// Suggestions that meet the goal come first, and any others are a step toward it.
pub data Obstacle { part: Formula, cause: Cause, explanation: Text, suggestions: List<Suggestion> }

pub Obstacle is Shown {
  fn text(self) -> Text { "{@part.quoted()} {@explanation}" }
}

// An equivalent form. `formula` is the whole formula, with `replacement` wherever it had
// `original`, and has the same variables, and the same value throughout the declared ranges.
pub data Suggestion { original: Formula, replacement: Formula, formula: Formula, identity: Text }

pub Suggestion is Shown {
  fn text(self) -> Text { "write {@original.quoted()} as {@replacement.quoted()}" }
}

fn Formula.quoted(self) -> Text { writing.quoted(@graph, @graph.root()) }

// Points to the smallest part that keeps the formula from a goal, or returns none if it meets the
// goal. If the formula may be undefined, that's what is reported, whatever the goal.
pub fn Formula.why_not(self, goal: Goal) -> Obstacle? fails UnknownVariable {
  @check_variable(goal)
  obstacle(@graph, goal, try blame.find(@graph, goal))
}

fn Formula.check_variable(self, goal: Goal) fails UnknownVariable {
  if goal is :increasing(name) | :decreasing(name) and not @graph.variables.has(name) {
    fail UnknownVariable { name }
  }
}

fn obstacle(graph: Graph, goal: Goal, found: Blame) -> Obstacle {
  Obstacle {
    part: Formula { graph: graph.extracted(found.path[0]) },
    cause: found.cause,
    explanation: found.explanation,
    suggestions: advice.advice_for(graph, goal, found).map(item => Suggestion {
      original: Formula { graph: item.original },
      replacement: Formula { graph: item.replacement },
      formula: Formula { graph: item.whole },
      identity: item.identity,
    }),
  }
}

// `shown` has the same formula, which now meets the goal. `undecided` points to the smallest part
// that's still responsible.
pub type Verdict = shown(Formula) | refuted(Counterexample) | undecided(Obstacle)

pub Verdict is Shown {
  fn text(self) -> Text {
    match self {
      :shown(formula) => "shown for {formula.quoted()}"
      :refuted(counterexample) => "refuted: {counterexample}"
      :undecided(obstacle) => "undecided: {obstacle}"
    }
  }
}

// Works to show that the formula meets a goal, or else to find a counterexample. It gives up after
// a number of steps that's in proportion to `effort`, and a question always gets the same answer.
pub fn Formula.examine(self, goal: Goal, effort: F64 = 1.0) -> Verdict fails UnknownVariable {
  claim if succeeds and @graph.parts.last()?.shape is not none and result is :shown(shown) {
    knows_more(shown.graph, @graph)
  }

  @check_variable(goal)
  match verdicts.examined(@graph, goal, effort) {
    :shown(graph) => :shown(Formula { graph })
    :refuted(counterexample) => :refuted(counterexample)
    :undecided(graph, found) => :undecided(obstacle(graph, goal, found))
  }
}
