# convexity

Formulas that carry their range, sign, direction and curvature through arithmetic, so that you can
tell whether one is convex before you minimize it. When a label is missing, the package points to the
smallest part responsible, and suggests equivalent forms.

Add it to a Stet program with `stet add PATH/TO/THIS/FOLDER local/convexity`.

```stet
import local/convexity { between, constant, variable }

fn main() {
  x = variable("x", between(-3.0, 3.0))

  bowl = x.square().plus(constant(1.0))
  Console.print("{bowl} is {bowl.curvature()} and {bowl.sign()}")  // x^2 + 1 is convex and positive

  right_half = bowl.narrowed("x", between(0.0, 3.0))
  Console.print("{right_half.directions()["x"]}")  // increasing

  if bowl.sqrt().why_not(:convex) is some(obstacle) {
    Console.print("{obstacle}")  // sqrt(x^2 + 1) applies a concave function, but needs to be convex
    for suggestion in obstacle.suggestions {
      Console.print("{suggestion}")  // write sqrt(x^2 + 1) as norm(x, 1)
      Console.print("{suggestion.formula.is_convex()}")  // true
    }
  }
}
```

demo/main.stet goes on to minimize a formula.

## Building a formula
| For | Use |
|-|-|
| A range | `between(low, high)`, `positive_up_to(high)`, `positive`, `nonnegative`, `negative`, `nonpositive`, `anything` |
| A start | `variable(name, range)`, `constant(number)` |
| Arithmetic | `a.plus(b)`, `a.minus(b)`, `a.times(b)`, `a.over(b)`, `a.negated()`, `sum(list)` |
| A function of one | `a.square()`, `a.sqrt()`, `a.power(exponent)`, `a.abs()`, `a.exp()`, `a.log()`, `a.x_log_x()` |
| A function of several | `maximum(list)`, `minimum(list)`, `norm(list)`, `log_sum_exp(list)`, `geometric_mean(a, b)`, `square_over(a, b)` |
| A smaller range | `a.narrowed(name, range)` |

## Asking about one
| Call | Answer |
|-|-|
| `curvature()`, `is_convex()`, `is_concave()` | `constant`, `affine`, `convex`, `concave` or `unknown`, in all the variables together |
| `direction(name)`, `directions()` | `constant`, `increasing` (never falls), `decreasing` (never rises) or `unknown` |
| `range()`, `sign()` | Bounds on every value, rounded outward. They can be loose if a variable appears twice |
| `is_defined()` | False if it may divide by zero or leave a function's domain. Then it has no range and no label |
| `why_not(goal)` | The part responsible, the cause and suggestions, or none if the goal is met. A goal is `:convex`, `:concave`, `:affine`, `:defined`, `:increasing(name)` or `:decreasing(name)` |
| `value_at(point)` | Its value in ordinary floats, for a Map from names to numbers |

`unknown` means that nothing was established, and not that the property is absent. The package never
rewrites a formula unasked, so `x.times(x)` is `unknown`, and comes with the suggestion `x^2`. A
suggestion may be just one step, so ask again about its `formula`.

## Declaring a function
Give a way to compute it, and some facts. A fact gives its labels to an operand whose whole range it
covers, so state each over the widest range where it's true.

```stet
import local/convexity { Fact, between, declare, nonnegative, nonpositive, variable }

fn cosh_of(x: F64) -> F64 { x.cosh() }

fn main() {
  cosh = declare("cosh", cosh_of, [
    Fact { curvature: :convex, values: between(1.0, F64.infinity()) },
    Fact { over: nonpositive, direction: :decreasing },
    Fact { over: nonnegative, direction: :increasing },
  ])

  f = cosh.of([variable("x", between(-1.0, 1.0)).exp()])
  Console.print("{f} is {f.curvature()}")  // cosh(exp(x)) is convex
}
```

`declare` also takes a `domain`, and a `tolerance` for how far off the computed values may be.
`declare_joint` declares a function of several operands. **Your facts are trusted.** A declaration
is refused if sample points refute it, but a false fact that they miss can give a false label.

## Size
A sum of 100,000 terms, or a nest that deep, is built and analyzed in a second or two, and takes some
hundreds of megabytes. Equal parts are stored once, but a formula that you use again is copied, so
each use of a large one takes time in proportion to its size.

## What's proved
- Negating any formula swaps convex with concave and rising with falling, and flips its sign.
  Negating twice restores its range, sign, curvature and each variable's `direction`. This covers the
  calls that return.
- Each step that combines a function's labels with an operand's gives a true label from true ones.
  The values in these proofs are integers of any size, which stand in for real numbers.
- Those steps never give a weaker label from stronger ones.

## What's only tested
- That a whole formula's labels and range hold throughout its ranges. This also rests on each built-in
  function's own facts, and on the code that applies the steps. Random formulas are compared with
  plain evaluation at sample points.
- That narrowing a whole formula loses nothing, on random formulas with ordinary and extreme ranges.
- Rounding, which is compared with exact integers for `+`, `*`, `/` and `sqrt`. The bounds on `exp`,
  `log` and other powers rely on the accuracy that Stet's library documents.
- That `directions()` agrees with `direction`, that the right part is blamed, and that each suggestion
  has the same values as the original.
