// Examines formulas that are written as text, and checks each answer against the exact values of a
// plain tree.
import convexity { Counterexample, Formula, Goal, Range, Sample, Verdict, anything, between }
import ./basics { goals, meets }
import ./exact_values { exact_value }
import ./model { Binary, Domain, Tree, built }
import ./precise { Bounds, NoBounds, exactly }
import ./sample_functions { Functions }

type Reader { text: Str, at: Size = 0 }

fn Reader.skips(edit self, word: Str) -> Bool {
  is_next = @text[@at..].starts_with(word)
  if is_next { @at += word.size }
  is_next
}

fn Reader.sum(edit self) -> Tree {
  var tree = @product()
  loop {
    joiner: Binary = if @skips(" + ") {
      :add
    } else if @skips(" - ") {
      :subtract
    } else {
      return tree
    }

    tree = :binary(joiner, tree, @product())
  }
}

fn Reader.product(edit self) -> Tree {
  var tree = @factor()
  loop {
    joiner: Binary = if @skips("*") {
      :multiply
    } else if @skips("/") {
      :divide
    } else {
      return tree
    }

    tree = :binary(joiner, tree, @factor())
  }
}

fn Reader.factor(edit self) -> Tree {
  if @skips("-") { return :unary(:negate, @factor()) }
  base = @atom()
  if not @skips("^") { return base }
  sign = if @skips("-") { -1.0 } else { 1.0 }
  :unary(:power(sign * @number()), base)
}

fn Reader.atom(edit self) -> Tree {
  if @skips("(") { return @closed() }
  if @skips("sqrt(") { return :unary(:power(0.5), @closed()) }
  if @skips("abs(") { return :unary(:abs, @closed()) }
  if @skips("exp(") { return :unary(:exp, @closed()) }
  if @skips("log(") { return :unary(:log, @closed()) }
  if @skips("x_log_x(") { return :unary(:x_log_x, @closed()) }
  if @skips("x") { :x } else if @skips("y") { :y } else { :number(@number()) }
}

fn Reader.closed(edit self) -> Tree {
  tree = @sum()
  if not @skips(")") { panic("{@text} needs a ) at {@at}") }
  tree
}

fn Reader.number(edit self) -> F64 {
  start = @at
  @at = @text.bytes.skip(start, ascii_set("0123456789.e-"))
  @text[start..@at].to_float() else panic("{@text} needs a number at {start}")
}

// A formula in x and y, with the tree that it was built from.
pub data Case { tree: Tree, domain: Domain, formula: Formula }

// `text` has spaces around + and -, and nowhere else.
pub fn over(text: Str, x: Range, y: Range = anything) -> Case {
  var reader = Reader { text }
  tree = reader.sum()
  if reader.at < text.size { panic("{text} has more at {reader.at}") }
  case_of(tree, Domain { x, y }, Functions())
}

// Gives x and y the same range.
pub fn on(text: Str, low: F64, high: F64) -> Case {
  over(text, between(low, high), between(low, high))
}

pub fn case_of(tree: Tree, domain: Domain, functions: Functions) -> Case {
  Case { tree, domain, formula: built(tree, domain, functions) }
}

// Panics if the verdict breaks a rule that can be checked without a search. It fails if the exact
// values can't tell.
pub fn Case.examined(self, goal: Goal, effort: F64 = 1.0) -> Verdict {
  verdict = @formula.examine(goal, effort)
  is_right = match verdict {
    :shown(shown) => meets(shown, goal) and is_same(shown, @formula)
    :refuted(counterexample) => @is_refuted_by(counterexample, goal)
    :undecided(obstacle) => @formula.text().contains(obstacle.part.text())
  }

  if not is_right {
    panic("{@formula} over {@domain}, as {goal}, is wrongly {verdict}")
  }

  verdict
}

pub fn Case.shown(self, goal: Goal) -> Formula {
  verdict = @examined(goal)
  :shown(shown) = verdict else panic("{@formula}, as {goal}, is {verdict}")
  shown
}

pub fn Case.shows(self, goal: Goal) -> Bool { @examined(goal) is :shown(_) }
pub fn Case.refutes(self, goal: Goal) -> Bool { @examined(goal) is :refuted(_) }

fn is_same(shown: Formula, original: Formula) -> Bool {
  shown.text() == original.text()
    and shown.variables() == original.variables()
    and goals.all(goal => meets(shown, goal) or not meets(original, goal))
    and (not original.is_defined() or shown.range() == original.range())
}

fn Case.is_refuted_by(self, counterexample: Counterexample, goal: Goal) -> Bool {
  match counterexample {
    :hole(hole) => {
      _ = @value(hole.point) catch :undefined { return @has(hole.point) }
      false
    }
    :step(step) => {
      (before, after) = (step.before.point, step.after.point)
      (first, last) = (@value(before), @value(after))
      @is_true(step.before)
        and @is_true(step.after)
        and before.all((name, x) => if name == step.variable {
          x < after[name]
        } else {
          x == after[name]
        })
        and if step.change > 0.0 {
          goal == :decreasing(step.variable) and is_above(last, first)
        } else {
          goal == :increasing(step.variable) and is_above(first, last)
        }
    }
    :chord(chord) => {
      middle = @value(chord.middle.point)
      height = halfway(@value(chord.start.point), @value(chord.end.point))
      [chord.start, chord.end, chord.middle].all(sample => @is_true(sample))
        and chord.middle.point.all((name, x) => {
          halfway(exactly(chord.start.point[name]), exactly(chord.end.point[name]))
            .minus(exactly(x))
            .is_zero()
        })
        and if chord.excess > 0.0 {
          goal is :convex | :affine and is_above(middle, height)
        } else {
          goal is :concave | :affine and is_above(height, middle)
        }
    }
  }
}

// A quadratic's failure can be too slight for even these bounds, which round a quotient.
fn is_above(a: Bounds, b: Bounds) -> Bool fails NoBounds {
  if a.is_surely_above(b) { return true }
  if a.high.is_above(b.low) { fail :undecided }
  false
}

fn halfway(a: Bounds, b: Bounds) -> Bounds { a.plus(b).times(exactly(0.5)) }

fn Case.value(self, point: Map<Text, F64>) -> Bounds {
  exact_value(@tree, point.get("x") else 0.0, point.get("y") else 0.0)
}

fn Case.has(self, point: Map<Text, F64>) -> Bool {
  ranges = @formula.variables()
  point.keys() == ranges.keys() and point.all((name, x) => ranges[name].has(x))
}

// A sample's value is the exact one to nine digits, or else it's what `value_at` gives.
fn Case.is_true(self, sample: Sample) -> Bool {
  error = @value(sample.point).minus(exactly(sample.value))
  is_near =
    not error.larger(error.negated()).is_surely_above(exactly(1e-9 * (1.0 + sample.value.abs())))
  @has(sample.point) and (is_near or @formula.value_at(sample.point) == sample.value)
}
