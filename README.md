# convexity

An optimizer can be trusted on a bowl-shaped, or *convex*, formula, but it's hard to see whether a
formula is one. This package tells you. You build the formula from variables that each have a range,
and it works out the formula's *labels*: its sign, how it bends, and whether it rises or falls with
each variable. A label is only given if it holds throughout the ranges. When one is missing, the
package points to the part that's responsible, and helps you to put that right.

Add it to a Stet program with `stet add PATH/TO/THIS/FOLDER local/convexity`.

## Is my formula convex?
```stet
import local/convexity { between, constant, variable }

fn main() {
  x = variable("x", between(0.0, 10.0))

  // 1. Ask the formula.
  bowl = x.square().plus(constant(1.0))
  Console.print("{bowl} is {bowl.curvature()}")

  // 2. If it isn't known to be convex, ask why, and follow a suggestion.
  distance = bowl.sqrt()
  if distance.why_not(:convex) is some(obstacle) {
    Console.print("{obstacle}")
    for suggestion in obstacle.suggestions {
      Console.print("{suggestion}, which is {suggestion.formula.curvature()}")
    }
  }

  // 3. If no suggestion helps, examine it.
  cost = x.power(3.0).minus(constant(6.0).times(x.square())).plus(constant(15.0).times(x))
  Console.print("{cost.examine(:convex)}")

  // 4. If that refutes it, it may still be convex on a smaller range.
  if cost.narrowed("x", between(2.0, 10.0)).examine(:convex) is :shown(shown) {
    Console.print("from 2 on, {shown} is {shown.curvature()}")
  }
}
```

That prints:

```text
x^2 + 1 is convex
sqrt(x^2 + 1) applies a concave function, but needs to be convex
write sqrt(x^2 + 1) as norm(x, 1), which is convex
refuted: it's 0 at x = 0 and 14 at x = 2, but 10 at x = 1, which is 3 above their chord
from 2 on, x^3 - 6 * x^2 + 15 * x is convex
```

1. **Ask the formula.** Quick rules label it as you build it, so if `is_convex()` is true, you're done.
   If it's false, the formula may be convex all the same. A curvature of `unknown` only means that
   nothing was established.
2. **Ask why.** `why_not` names the smallest part that's responsible, and may suggest an equivalent
   form. The package never rewrites a formula unasked, so even `x.times(x)` is `unknown`, and comes with
   the suggestion `x^2`. A suggestion may be just one step, so ask again about its `formula`.
3. **Examine it.** `examine` works much harder than the rules do. It shows the goal, refutes it with a
   counterexample, or is undecided. If the goal is shown, go on with the formula that's handed back,
   since the original doesn't gain the label.
4. **If it's refuted,** the formula really isn't convex on those ranges. The counterexample says where,
   so you may be able to narrow a range to leave that place out.
5. **If it's undecided,** follow any suggestion in the answer, or allow ten times the work with
   `examine(:convex, effort: 10.0)`. [Limits and timings](#limits-and-timings) has the usual causes.

The same steps work for the other goals, which are `:concave`, `:affine`, `:defined`,
`:increasing(name)` and `:decreasing(name)`. demo/main.stet goes on to minimize a formula.

## Building a formula
Every variable has a range, and either end of it may be infinite. Each call returns a new formula.

| For | Use |
|-|-|
| A range | `between(low, high)`, `positive_up_to(high)`, `positive`, `nonnegative`, `negative`, `nonpositive`, `anything` |
| A start | `variable(name, range)`, `constant(number)` |
| Arithmetic | `a.plus(b)`, `a.minus(b)`, `a.times(b)`, `a.over(b)`, `a.negated()`, `sum(list)` |
| A function of one | `a.square()`, `a.sqrt()`, `a.power(exponent)`, `a.abs()`, `a.exp()`, `a.log()`, `a.x_log_x()` |
| A function of several | `maximum(list)`, `minimum(list)`, `norm(list)`, `log_sum_exp(list)`, `geometric_mean(a, b)`, `square_over(a, b)` |
| A smaller range | `a.narrowed(name, range)` |
| A formula in place of a variable | `a.substituted(name, replacement)` |

## Asking about one
| Call | Answer |
|-|-|
| `curvature()` | It's `constant`, `affine`, `convex`, `concave` or `unknown`, in all the variables together. |
| `is_convex()`, `is_concave()` | These say whether that's known. A straight line is both. |
| `direction(name)`, `directions()` | Each is `increasing` if the formula never falls as the variable rises, `decreasing` if it never rises, `constant` if it's both, or else `unknown`. |
| `range()`, `sign()` | These hold for every value. The range is rounded outward, and can be loose if a variable appears twice. |
| `is_defined()` | It's false if the formula may divide by zero or leave a function's domain. Then it has no range and no label. |
| `why_not(goal)` | It gives the part responsible, the cause and any suggestions, or none if the goal is met. |
| `examine(goal)` | The goal is shown, refuted or undecided, as below. |
| `value_at(point)` | It gives the value in ordinary floats, for a Map from names to numbers. |

## Examining one
Nothing is examined unasked, and the same question always gets the same answer.

| Answer | What it has |
|-|-|
| `:shown(formula)` | This is the same formula, which now meets the goal. The label is like any other, so the rules build on it. |
| `:refuted(:chord(chord))` | It has the points `start`, `end` and their exact `middle`, each with the formula's `value`, and the `excess` of the middle over the chord. |
| `:refuted(:step(step))` | It has the points `before` and `after`, which differ only in `variable`, each with its `value`, and the `change` between them. |
| `:refuted(:hole(hole))` | It has a `point` where a `part` has no value, which refutes every goal. An overflow refutes nothing. |
| `:undecided(obstacle)` | It has the smallest part that's still responsible, the cause and any suggestions, as from `why_not`. |

Examining settles the formulas below, within the [limits](#limits-and-timings). For any other, it still
looks for a counterexample, but may miss one.
- **It decides quadratics,** however they're written, on any ranges. It works out their curvature and
  directions in exact fractions, so `x^2 - 2*x*y + y^2` is convex, and isn't with the next float in
  place of 2.
- **It settles formulas in one variable** on a finite range, if they're made of any built-in functions
  but `abs`, `maximum` and `minimum`. That goes for curvature, direction and being defined.
- **In a larger formula,** it examines such parts where they stand, and leaves the rest to the rules. A
  sum's quadratic terms count together, and so do its terms in each variable, in any order.
- **It shows a sum of positive multiples** of formulas that it shows one by one, given enough effort. So
  a price, a unit or a discount doesn't decide the answer, even if it's `exp(-0.05)` or `0.95^360`.

## Putting a formula in place of a variable
`substituted(name, replacement)` returns the formula with the replacement wherever it had that
variable. It puts the replacement in once, and simplifies nothing. What examining has shown carries
over, so you can examine a curve once, and then use it all over a model.

```stet
import local/convexity { between, constant, variable }

fn main() {
  q = variable("q", between(2.0, 10.0))
  plain = q.power(3.0).minus(constant(6.0).times(q.square())).plus(constant(15.0).times(q))
  :shown(convex) = plain.examine(:convex) else panic("it's convex")
  :shown(cost) = convex.examine(:increasing("q")) else panic("it rises")

  x = variable("x", between(1.0, 5.0))
  y = variable("y", between(1.0, 5.0))
  total = cost.substituted("q", x.plus(y))
  Console.print("{total}")  // (x + y)^3 - 6 * (x + y)^2 + 15 * (x + y)
  Console.print("{total.curvature()} and {total.directions()["y"]}")  // convex and increasing

  fixed = total.substituted("y", constant(2.0))
  Console.print("{fixed.value_at(Map.of_pairs([("x", 1.0)]))}")  // 18

  // x can be 1, where nothing was shown of the curve.
  Console.print("{cost.substituted("q", x).curvature()}")  // unknown
}
```

The old variable is gone, and the replacement's come in with their own ranges. One of them may have the
old name. The call fails for a name that the formula doesn't have, or if a variable that stays would
have two ranges.

- **The replacement's `range()` has to be within the variable's,** for what was shown to carry over.
  Otherwise the call still succeeds, but the parts that had the variable get only the labels that the
  rules give them. So examine a curve with room at both ends.
- **If that costs a label, asking why says so,** and so does an undecided answer, in any formula that's
  built on the result. The explanation then ends like this: `what was shown for q in [2, 10] didn't
  carry over to a replacement in [2, 10.000000000000004], so examining over a wider range may help`.
- **Labels combine as they do for any function.** A convex curve stays convex with an affine
  replacement, with a convex one if the curve is increasing, and with a concave one if it's decreasing.
- **It's settled by the call,** so narrow a replacement, or fix its parameters, before you put it in.

## Declaring a function
To add a function of your own, give a way to compute it, and some facts. A fact gives its labels to an
operand whose whole range it covers, so state each over the widest range where it's true.

```stet
import local/convexity { Fact, between, declare, nonnegative, nonpositive, variable }

fn cosh_of(x: F64) -> F64 { x.cosh() }

fn main() {
  cosh = declare("cosh", cosh_of, [
    Fact { curvature: :convex, values: between(1.0, F64.infinity()) },
    Fact { over: nonpositive, direction: :decreasing },
    Fact { over: nonnegative, direction: :increasing },
  ])

  f = cosh.of([variable("x", between(-1.0, 1.0)).exp()])
  Console.print("{f} is {f.curvature()}")  // cosh(exp(x)) is convex
}
```

`declare` also takes a `domain`, and a `tolerance` for how far off the computed values may be.
`declare_joint` declares a function of several operands.

**Your facts are trusted, and so are your computed values** wherever a fact gives a direction. A
declaration is refused if two of its facts' `values` contradict each other, or if sample points refute
it. But a false fact that they miss can give a false label.

## What's proved
The laws are in proved.stet, and core/proofs/ has what they rest on, and the proofs of single rules.
Each is about the calls that return. *Arithmetic* here means `+`, `-`, `*`, `/`, `negated`, `abs`,
`square`, `maximum` and `minimum`. The *other functions* are roots, other powers, `exp`, `log`,
`x_log_x`, `norm`, `log_sum_exp`, `geometric_mean`, `square_over` and those that you declare.

The laws are about the formula as the package has stored it. That this is the formula that you built,
with the facts that you declared, is only tested.

- **A formula's `curvature`, `is_convex`, `is_concave` and each variable's `direction` are true,** and
  one that's called constant is constant. The proof covers how arithmetic rises, falls and bends, and
  how labels combine, with fractions standing in for real numbers. It takes three things for granted:
  - Each part's values are in its range.
  - The other functions rise, fall and bend as the package or your facts state.
  - Each label that examining has shown, or `substituted` has carried over, is true.
- **Narrowing loses nothing.** The formula stays defined, its range gets no wider, and it keeps its
  sign, its curvature and each `direction`, including those that were shown or carried over. This takes
  three things for granted too:
  - Rounding keeps numbers in order.
  - Narrower operands never give one of the other functions a wider range, or reach values that refute
    a declared fact.
  - A range that was shown or carried over overlaps the one that the rules give the same part.
- **Examining a defined formula loses nothing.** The formula that's handed back has the same parts and
  variables, its range is no wider, and it keeps its sign, its curvature and each `direction`.
- `narrowed` accepts any part of a variable's range, gives the variable just that range, and leaves
  the other variables' ranges alone.
- **`substituted` gives the formula written out by hand.** It has the same operations on the same
  operands, with the whole replacement wherever the variable was. Its variables are just the
  replacement's and those that stay, each with its own range. The call fails just for an unknown name,
  or for two ranges of a variable that stays.
- `substituted` combines a part's labels with the replacement's by sound rules, such as that a convex,
  increasing curve of a convex replacement is convex. That it applies those rules to the right parts,
  and only if the replacement stays in the variable's range, is only tested.
- **Negating** any formula swaps convex with concave and rising with falling, and flips its sign.
  Negating twice restores its range, sign, curvature and each variable's `direction`.
- **The range of one arithmetic step holds its answer,** for any floats in its operands' ranges. This
  takes for granted that rounding keeps numbers in order, and gives true bounds on one answer.
- A part is only called defined if its operands' ranges are in its domain. That those ranges hold the
  operands' values is only tested, so it isn't proved that a defined formula always has a value.
- A declared fact gives its direction and curvature just when it covers every operand's range. For a
  function of several operands, so does its `values`.

## What's checked at run time
- A range is never empty, one that leaves out zero is on one side of it, and a variable has one range
  throughout a formula.
- The part that stands for a substituted formula is the last one stored, as the other calls expect.
- A declaration's `values` agree with each other. Its facts are only tried on sample points.
- Each counterexample's points are in the declared ranges, and bounds on the formula's exact values
  there break the goal. The arithmetic behind those bounds is only tested.

## What's only tested
The statements below are tested, and not proved. The tests draw random formulas that have every
built-in function, lists of up to nine operands, and declared functions of one to three. Their ranges
are ordinary, infinite, huge and tiny.

- A whole formula's range and sign hold, and the other functions have their stated ranges, slopes and
  bends. Labels and ranges are compared with bounds on the exact values, which are far finer than
  floats, with no slack. A point where those bounds can't decide is skipped, as it is if `exp` is given
  a number beyond 2^24 in size.
- The other functions' ranges narrow with their operands', and a narrowed formula has the labels that
  it would get if it were built again.
- Rounding keeps numbers in order, and agrees with exact integers for `+`, `*`, `/` and `sqrt`. The
  bounds on `exp`, `log` and other powers rely on the accuracy that Stet's library documents.
- The parts stored for a formula are the ones that you built, `value_at` works them out and stays in
  their ranges, and the usual convex formulas do get their labels.
- `directions()` agrees with `direction`, the right part is blamed, and each suggestion has the same
  values as the original.
- A shown label is true and meets the goal, a counterexample is real, and a formula that becomes
  defined keeps its text and its values. These are compared with the same bounds on exact values.
- Examining settles what it's said to. That's tried on examples, on random quadratics, on random
  formulas in one variable, and on sums of positive multiples of formulas that it shows one by one.
- A substituted formula has every label that it would have if it were written out by hand, and each
  that follows from the labels of the formula and its replacement. It prints the same, `value_at` gives
  the same digits if the one by hand is defined, and what's carried over is true.
- An explanation names a replacement's range when it cost a shown label, and blames the same part.

## Limits and timings
### Examining
- **It gives up after a number of steps,** which grows with the formula's size, and is then undecided.
  The answer doesn't say whether the effort ran out, so try more. `log(p^70 * (1 - p)^130)` on
  [0.01, 0.99] is undecided as concave, and is shown with `effort: 10.0`. A borderline quadratic can run
  out at a few hundred variables. So does a sum of 1,000 terms as hard as `log(1 + exp(x))`, or of 100
  if a quadratic multiplies their variables together.
- **A borderline case may be undecided.** In one variable, that can happen if the deciding bend, slope
  or operand comes very near zero, as the bend of `log(exp(x))` does. `x_log_x(x) * (2 + x)` is
  undecided as convex on [0, 1], and is shown on [1e-300, 1]. A borderline quadratic may be undecided
  too, if a coefficient isn't a fraction, as `sqrt(2)` isn't.
- **A quadratic's coefficients are exact up to 16,384 bits,** counting the numerator and the
  denominator. That's `0.95^157`, or as many factors of 0.95. A longer one counts as not being a
  fraction, so write it once, as a factor of the whole quadratic, and not in each term.
- **An undecided sum's blame can land in a piece that's shown by itself.** With x and y in [0, 1],
  `exp(-0.05)*(x^2 - 2*x*y + y^2) + exp(x + y) + sqrt(9 + x + y)` blames `2 * x * y`, and not the root.
  Examine the pieces one at a time to find the one that's at fault.
- **A counterexample's points are floats,** so `1 / (x^2 - 2)` has no hole that it can name. Its values
  have to fit in floats, and to break the goal even when they're rounded. A quadratic's needn't break it
  then, so `1e20 - x^2` is refuted as convex on [0, 1], and the `excess` or `change` says how slight the
  failure is.

### Substituting
- **There's no slack at the ends of a variable's range,** and a replacement's `range()` is rounded
  outward. Even `0.4*x + 0.6*y` rounds past 10, with x and y in [2, 10], and so loses what was shown for
  [2, 10]. That's why a curve should be examined with room at both ends.

### Declared functions
- **The samples can miss a false fact.** Toward an infinite end, they only go 256 beyond zero or the
  other end.
- **An overflow can make a range wrong,** if a step overflows and the result is finite but wrong, as
  `x / (x * x).ln()` is at 1e200. Give such a function a `domain` that stops short of that.
- **Examining knows one only by its facts,** and by its computed values within their tolerance. It's
  computed only at floats, so a counterexample through it needs operands that are exact, or a fact that
  gives its direction.

### Time and memory
- A sum of 100,000 terms, or a nest that deep, is built and analyzed in a second or two, and takes some
  hundreds of megabytes.
- Equal parts are stored once, but a formula that you use again is copied, so each use of a large one
  takes time in proportion to its size.
- Examining shows a sum of 50,000 cubics in about a second, and a sum of every product of 500 variables
  too. Giving up takes a few seconds, or about 20 for a nest 100,000 deep.
- `substituted` goes through the whole formula, and copies each shown direction for each of the
  replacement's variables. Applying a curve to 30,000 totals, or to one total of 100,000 variables,
  takes under a second.
- Feeding a curve's result back into it 100,000 times takes under a second too, as does 2,000 times with
  a new variable each time. The latter takes 400 MB, and twice the periods take four times the time and
  memory.
- If you declare thousands of functions and apply them to the same operand, give each its own name, or
  joining them takes quadratic time.

## Where things are
convexity.stet has all that a user can call. The rules are in core/, and examining is in
core/examining/, where verdicts.stet runs its stages. The tests are in tests/ and beside the code, and
the scripts in test/ run the largest formulas. Both folders keep what they share in helpers/. NOTES.md
has the rules that must always hold, and the finer ones that this page leaves out.
