# convexity

Formulas that carry their range, sign, direction and curvature through arithmetic, so that you can
tell whether one is convex before you minimize it. When a label is missing, the package points to the
smallest part responsible, and suggests equivalent forms. If you ask, it examines the formula, to show
the label or to refute it.

Add it to a Stet program with `stet add PATH/TO/THIS/FOLDER local/convexity`.

```stet
import local/convexity { between, constant, variable }

fn main() {
  x = variable("x", between(-3.0, 3.0))

  bowl = x.square().plus(constant(1.0))
  Console.print("{bowl} is {bowl.curvature()} and {bowl.sign()}")  // x^2 + 1 is convex and positive

  right_half = bowl.narrowed("x", between(0.0, 3.0))
  Console.print("{right_half.directions()["x"]}")  // increasing

  if bowl.sqrt().why_not(:convex) is some(obstacle) {
    Console.print("{obstacle}")  // sqrt(x^2 + 1) applies a concave function, but needs to be convex
    for suggestion in obstacle.suggestions {
      Console.print("{suggestion}")  // write sqrt(x^2 + 1) as norm(x, 1)
      Console.print("{suggestion.formula.is_convex()}")  // true
    }
  }
}
```

demo/main.stet goes on to minimize a formula.

## Building a formula
| For | Use |
|-|-|
| A range | `between(low, high)`, `positive_up_to(high)`, `positive`, `nonnegative`, `negative`, `nonpositive`, `anything` |
| A start | `variable(name, range)`, `constant(number)` |
| Arithmetic | `a.plus(b)`, `a.minus(b)`, `a.times(b)`, `a.over(b)`, `a.negated()`, `sum(list)` |
| A function of one | `a.square()`, `a.sqrt()`, `a.power(exponent)`, `a.abs()`, `a.exp()`, `a.log()`, `a.x_log_x()` |
| A function of several | `maximum(list)`, `minimum(list)`, `norm(list)`, `log_sum_exp(list)`, `geometric_mean(a, b)`, `square_over(a, b)` |
| A smaller range | `a.narrowed(name, range)` |
| A formula in place of a variable | `a.substituted(name, replacement)` |

## Asking about one
| Call | Answer |
|-|-|
| `curvature()`, `is_convex()`, `is_concave()` | `constant`, `affine`, `convex`, `concave` or `unknown`, in all the variables together |
| `direction(name)`, `directions()` | `constant`, `increasing` (never falls), `decreasing` (never rises) or `unknown` |
| `range()`, `sign()` | Bounds on every value, rounded outward. They can be loose if a variable appears twice |
| `is_defined()` | False if it may divide by zero or leave a function's domain. Then it has no range and no label |
| `why_not(goal)` | The part responsible, the cause and suggestions, or none if the goal is met. A goal is `:convex`, `:concave`, `:affine`, `:defined`, `:increasing(name)` or `:decreasing(name)` |
| `examine(goal)` | Shown, refuted or undecided, as below |
| `value_at(point)` | Its value in ordinary floats, for a Map from names to numbers |

`unknown` means that nothing was established, and not that the property is absent. The package never
rewrites a formula unasked, so `x.times(x)` is `unknown`, and comes with the suggestion `x^2`. A
suggestion may be just one step, so ask again about its `formula`.

## Examining one
`examine(goal)` works much harder than the rules do, and gives one of three answers. Nothing is
examined unasked, and the same question always gets the same answer.

```stet
import local/convexity { between, constant, variable }

fn main() {
  x = variable("x", between(0.0, 10.0))
  cost = x.power(3.0).minus(constant(6.0).times(x.square())).plus(constant(15.0).times(x))

  if cost.examine(:increasing("x")) is :shown(rising) {
    Console.print("{rising.negated().directions()["x"]}")  // decreasing
  }

  if cost.examine(:convex) is :refuted(counterexample) {
    // it's 0 at x = 0 and 14 at x = 2, but 10 at x = 1, which is 3 above their chord
    Console.print("{counterexample}")
  }

  y = variable("y", between(1.0, 2.0))
  if x.power(0.3).times(y.power(0.7)).examine(:concave) is :undecided(obstacle) {
    Console.print("{obstacle}")  // x^0.3 * y^0.7 multiplies two parts that both vary
  }
}
```

| Answer | What it has |
|-|-|
| `:shown(formula)` | The same formula, which now meets the goal. The label is like any other, so go on from this formula and not the original |
| `:refuted(:chord(chord))` | The points `start`, `end` and their exact `middle`, each with the formula's `value`, and the `excess` of the middle over the chord |
| `:refuted(:step(step))` | The points `before` and `after`, which differ only in `variable`, each with its `value`, and the `change` between them |
| `:refuted(:hole(hole))` | A `point` where a `part` has no value, which refutes every goal. An overflow refutes nothing |
| `:undecided(obstacle)` | The smallest part that's still responsible, the cause and any suggestions, as from `why_not` |

What it settles:
- **Quadratics,** however they're written, on any ranges. Curvature and directions are decided in
  exact fractions, so `x^2 - 2*x*y + y^2` is convex, and isn't with the next float in place of 2.
- **Formulas in one variable** on a finite range, made of any built-in functions but `abs`, `maximum`
  and `minimum`. It settles curvature, direction and being defined.
- **Larger formulas,** by examining such parts where they stand, and leaving the rest to the rules. A
  sum's quadratic terms count together, and so do its terms in each variable, in any order.
- **Sums of positive multiples** of formulas that it shows one by one, given enough effort. So a
  price, a unit or a discount doesn't decide the answer, even if it's `exp(-0.05)` or `0.95^360`.

For any other formula it still looks for a counterexample, but may miss one. These are its limits:
- **Borderline cases.** In one variable, it may be undecided if the deciding bend, slope or operand
  comes very near zero, as the bend of `log(exp(x))` does. So may a borderline quadratic whose
  coefficient isn't a fraction, such as `sqrt(2)`.
- **Long fractions.** A quadratic's coefficients are exact up to 16,384 bits, counting the numerator
  and the denominator. That's `0.95^157`, or as many factors of 0.95. A longer one counts as not being
  a fraction, so write it once, as a factor of the whole quadratic, and not in each term.
- **Floats.** A counterexample's points are floats, so `1 / (x^2 - 2)` has no hole that it can name.
  Its values have to fit in floats, and to break the goal even when they're rounded. A quadratic's
  needn't: its `excess` or `change` says how slight the failure is.
- **Declared functions** are known only by their facts, and by their computed values within their
  tolerance. One is computed only at floats, so a counterexample through it needs operands that are
  exact, or a fact that gives its direction.
- **Effort.** It gives up after a number of steps, which grows with the formula's size, and is then
  undecided. That takes a few seconds, or about 20 for a nest 100,000 deep. A sum of 50,000 cubics is
  shown in about a second, and so is a sum of every product of 500 variables. But a borderline
  quadratic can run out at a few hundred variables, and so does a sum of 1,000 terms as hard as
  `log(1 + exp(x))`, or of 100 if a quadratic multiplies their variables together.
  `examine(goal, effort: 10.0)` allows ten times the steps.

## Putting a formula in place of a variable
`substituted(name, replacement)` returns the formula with the replacement wherever it had that
variable. What examining has shown carries over, so a curve is examined once, and then used all over a
model.

```stet
import local/convexity { between, constant, variable }

fn main() {
  q = variable("q", between(2.0, 10.0))
  plain = q.power(3.0).minus(constant(6.0).times(q.square())).plus(constant(15.0).times(q))
  :shown(convex) = plain.examine(:convex) else panic("it's convex")
  :shown(cost) = convex.examine(:increasing("q")) else panic("it rises")

  x = variable("x", between(1.0, 5.0))
  y = variable("y", between(1.0, 5.0))
  total = cost.substituted("q", x.plus(y))
  Console.print("{total}")  // (x + y)^3 - 6 * (x + y)^2 + 15 * (x + y)
  Console.print("{total.curvature()} and {total.directions()["y"]}")  // convex and increasing

  fixed = total.substituted("y", constant(2.0))
  Console.print("{fixed.value_at(Map.of_pairs([("x", 1.0)]))}")  // 18

  // x can be 1, where nothing was shown of the curve.
  Console.print("{cost.substituted("q", x).curvature()}")  // unknown
}
```

The old variable is gone, and the replacement's come in with their own ranges. One of them may have the
old name. The call fails for a name that the formula doesn't have, or if a variable that stays would
have two ranges.

- **The replacement's `range()` has to be within the variable's,** for what was shown to carry over.
  Otherwise the call still succeeds, but the parts that had the variable get only the labels that the
  rules give them. There's no slack at the ends, and `range()` is rounded outward. So examine a curve
  over a little more than every value that you'll put in it.
- **If that costs a label, asking why says so,** and so does an undecided answer, in any formula that's
  built on the result. The explanation then ends like this: `what was shown for q in [2, 10] didn't
  carry over to a replacement in [2, 10.000000000000004], so examining over a wider range may help`.
- **Labels combine as they do for any function.** A convex curve stays convex with an affine
  replacement, with a convex one if the curve is increasing, and with a concave one if it's decreasing.
- **It's settled by the call,** so narrow a replacement, or fix its parameters, before you put it in.

## Declaring a function
Give a way to compute it, and some facts. A fact gives its labels to an operand whose whole range it
covers, so state each over the widest range where it's true.

```stet
import local/convexity { Fact, between, declare, nonnegative, nonpositive, variable }

fn cosh_of(x: F64) -> F64 { x.cosh() }

fn main() {
  cosh = declare("cosh", cosh_of, [
    Fact { curvature: :convex, values: between(1.0, F64.infinity()) },
    Fact { over: nonpositive, direction: :decreasing },
    Fact { over: nonnegative, direction: :increasing },
  ])

  f = cosh.of([variable("x", between(-1.0, 1.0)).exp()])
  Console.print("{f} is {f.curvature()}")  // cosh(exp(x)) is convex
}
```

`declare` also takes a `domain`, and a `tolerance` for how far off the computed values may be.
`declare_joint` declares a function of several operands. **Your facts are trusted.** A declaration
is refused if two of its facts' `values` contradict each other, or if sample points refute it. But a
false fact that they miss can give a false label. Toward an infinite end, the samples only go 256
beyond zero or the other end.

**So are your computed values,** wherever a fact gives a direction. If a step overflows and the result
is finite but wrong, as `x / (x * x).ln()` is at 1e200, the range is wrong too. Give such a function a
`domain` that stops short of that.

## Size
A sum of 100,000 terms, or a nest that deep, is built and analyzed in a second or two, and takes some
hundreds of megabytes. Equal parts are stored once, but a formula that you use again is copied, so
each use of a large one takes time in proportion to its size. `substituted` goes through the whole
formula, and copies each shown direction for each of the replacement's variables. Applying a curve to
30,000 totals, or to one total of 100,000 variables, takes under a second. So does feeding a curve's
result back into it 100,000 times, or 2,000 times with a new variable each time. The latter takes
400 MB, and twice the periods take four times the time and memory. If you declare thousands of
functions and apply them to the same operand, give each its own name, or joining them takes quadratic
time.

## What's proved
The laws are in proved.stet, and what they rest on is in core/proofs/. Each is about the calls that
return. *Arithmetic* here means `+`, `-`, `*`, `/`, `negated`, `abs`, `square`, `maximum` and
`minimum`. The *other functions* are roots, other powers, `exp`, `log`, `x_log_x`, `norm`,
`log_sum_exp`, `geometric_mean`, `square_over` and those that you declare.

The laws are about the formula as the package has stored it. That this is the formula that you built,
with the facts that you declared, is only tested.

- **A formula's `curvature`, `is_convex`, `is_concave` and each variable's `direction` are true,** and
  one that's called constant is constant. The proof covers how arithmetic rises, falls and bends, and
  how labels combine, with fractions standing in for real numbers. It takes three things for granted:
  - Each part's values are in its range.
  - The other functions rise, fall and bend as the package or your facts state.
  - Each label that examining has shown, or `substituted` has carried over, is true.
- **Narrowing loses nothing.** The formula stays defined, its range gets no wider, and it keeps its
  sign, its curvature and each `direction`, including those that were shown or carried over. This takes
  three things for granted too:
  - Rounding keeps numbers in order.
  - Narrower operands never give one of the other functions a wider range, or reach values that refute
    a declared fact.
  - A range that was shown or carried over overlaps the one that the rules give the same part.
- **Examining a defined formula loses nothing.** The formula that's handed back has the same parts and
  variables, its range is no wider, and it keeps its sign, its curvature and each `direction`.
- `narrowed` accepts any part of a variable's range, gives the variable just that range, and leaves
  the other variables' ranges alone.
- **`substituted` gives the formula written out by hand.** It has the same operations on the same
  operands, with the whole replacement wherever the variable was. Its variables are just the
  replacement's and those that stay, each with its own range. The call fails just for an unknown name,
  or for two ranges of a variable that stays.
- `substituted` combines a part's labels with the replacement's by sound rules, such as that a convex,
  increasing curve of a convex replacement is convex. That it applies those rules to the right parts,
  and only if the replacement stays in the variable's range, is only tested.
- **Negating** any formula swaps convex with concave and rising with falling, and flips its sign.
  Negating twice restores its range, sign, curvature and each variable's `direction`.
- **The range of one arithmetic step holds its answer,** for any floats in its operands' ranges. This
  takes for granted that rounding keeps numbers in order, and gives true bounds on one answer.
- A part is only called defined if its operands' ranges are in its domain. That those ranges hold the
  operands' values is only tested, so it isn't proved that a defined formula always has a value.
- A declared fact gives its direction and curvature just when it covers every operand's range. For a
  function of several operands, so does its `values`.

## What's checked at run time
- That a range isn't empty, that one which leaves out zero is on one side of it, and that a variable
  has one range throughout a formula.
- That the part which stands for a substituted formula is the last one stored, as the other calls
  expect.
- That a declaration's `values` agree with each other. Its facts are only tried on sample points.
- That each counterexample's points are in the declared ranges, and that bounds on the formula's exact
  values there break the goal. The arithmetic behind those bounds is only tested.

## What's only tested
Random formulas have every built-in function, lists of up to nine operands, and declared functions of
one to three. Their ranges are ordinary, infinite, huge and tiny.

- That a whole formula's range and sign hold, and that the other functions have their stated ranges,
  slopes and bends. Labels and ranges are compared with bounds on the exact values, which are far
  finer than floats, with no slack. A point where those bounds can't decide is skipped, as it is if
  `exp` is given a number beyond 2^24 in size.
- That the other functions' ranges narrow with their operands', and that a narrowed formula has the
  labels that it would get if it were built again.
- Rounding, which is compared with exact integers for `+`, `*`, `/` and `sqrt`, and that it keeps
  numbers in order. The bounds on `exp`, `log` and other powers rely on the accuracy that Stet's
  library documents.
- That the parts stored for a formula are the ones that you built, that `value_at` works them out
  and stays in their ranges, and that the usual convex formulas do get their labels.
- That `directions()` agrees with `direction`, that the right part is blamed, and that each suggestion
  has the same values as the original.
- That a shown label is true and meets the goal, that a counterexample is real, and that a formula
  which becomes defined keeps its text and its values. These are compared with the same bounds on
  exact values. That examining settles what it's said to is tested on examples, on random quadratics
  and on random formulas in one variable. So is that it shows a sum of positive multiples of formulas
  that it shows one by one.
- That a substituted formula has every label that it would have if it were written out by hand, and
  each that follows from the labels of the formula and its replacement. That it prints the same, that
  `value_at` gives the same digits if the one by hand is defined, and that what's carried over is true.
- That an explanation names a replacement's range when it cost a shown label, and blames the same part.
