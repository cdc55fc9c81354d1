# Reviews

## 2027-01-09, at 9b97f0a

One bug, which is about time. I saw no false label, range or counterexample, and no panic.

### Bug: feeding a curve's result back into it takes minutes
A model over many periods applies one examined curve to the last period's result. If the curve has a
shown direction, twice the periods take eight times as long.

```stet
q = variable("q", between(0.0, 2.0))
plain = constant(0.5).times(q).over(constant(1.0).plus(q))
:shown(concave) = plain.examine(:concave) else panic("it's concave")
:shown(curve) = concave.examine(:increasing("q")) else panic("it rises")

var stock = constant(0.0)
for t in 0..2000 {
  stock = curve.substituted("q", stock.plus(variable("u{t}", between(0.0, 1.0))))
}
```

**The right answer** is concave and increasing in every variable, within seconds. The ticket has a
curve "examined once, and then used all over a model", and allows ten seconds for 1,000 uses. README.md
says that a nest 100,000 deep "is built and analyzed in a second or two". The copying that it warns of
would explain four times as long for twice the periods, but not eight. The 2,000 periods take 2.5 s
written out by hand, and 0.04 s with `plain` for the curve, though neither gets the labels.

**What it did:** the labels were right, after these times, in a program from `stet build`.

| Periods | 250 | 500 | 1,000 | 2,000 |
|-|-|-|-|-|
| Time | 0.3 s | 2.8 s | 20 s | 174 s, and 380 MB |

It's slow with just one variable too. Starting from x in [0, 2], `stock = curve.substituted("q", stock)`
took 5 s for 10,000 periods, 53 s for 30,000 and 14 minutes for 100,000.

### Known gaps, for the owner to decide
Here c is the ticket's cost curve, shown convex and increasing for q in [2, 10].

1. **A weighted average can silently lose what was shown.** With x and y in [2, 10], putting
   `0.4*x + 0.6*y` for q in c gives unknown for every label, and examining the result is undecided.
   Those two floats add up to exactly 1, so the replacement never leaves [2, 10], but its `range()` is
   rounded out to 10.000000000000002. `0.25*x + 0.75*y` keeps the labels. Likewise `(x + y + z) / 3`
   keeps them, and `x/3 + y/3 + z/3` doesn't. `why_not` then blames the square, and says nothing of the
   range. This bears on the open question in NOTES.md: if the call failed, it would refuse these.
2. **The order of calls decides the labels.** With x in [1, 2] and y in [2, 5], putting `x*y` for q in
   c and then 3 for y has unknown curvature. Fixing y first gives the same formula, and it's convex.
   Narrowing after the call doesn't bring a label back either. README.md says both.
3. **A product with `x_log_x` can be undecided on a range that starts at 0.** `x_log_x(x) * (2 + x)`
   on [0, 1] is undecided as convex, even with `effort: 20.0`, though its bend is never below 5. It's
   shown on [1e-300, 1]. README.md's limit on an operand that "comes very near zero" may be meant to
   cover this, but 0 is where an entropy's range usually starts.
4. **A false declaration that the samples miss is "shown".** Declare `x^2 - x^3/800` convex, with no
   domain. It's accepted, and on [0, 1000] `examine(:convex)` says shown, though it's 80,000 at 400,
   90,000 at 600 and 0 at 800. An earlier ticket settled that declarations are trusted.

### What I tried
All of it went through callers that aren't committed.

- About 20,000 random formulas, each put through up to eight steps of examining, narrowing,
  substituting and following suggestions. Labels, ranges, counterexamples and suggestions were compared
  with 400-bit values from Python's mpmath, and substituted formulas with those written out by hand.
- About 2,400 more, with huge and tiny ranges, constants and exponents, at 6,000 bits.
- About 13,000 random formulas in one variable and 50 everyday curves, for an undecided answer that
  isn't borderline. Nearly all such answers had an operand that reaches zero, as in gap 3, or a very
  large exponential, as `x * log(1 + exp(x))` has on [0, 1000].
- 3,000 quadratics built from a known answer, either singular or just short of convex. All were decided
  rightly.
- A model of 30,000 substituted totals, which was narrowed, examined, asked `why_not` and put inside
  another curve. None took over about ten seconds. Fixing 1,000 parameters in a model of 1,000 totals
  took 3 s.

## 2027-01-09, second review, at 95aff27

Two bugs, in which `examine` is undecided about a formula that README.md says it settles. I saw no
false label, range or counterexample, and no panic. I didn't try the first review's bug again, and no
code has changed since.

### Bug 1: a clearly convex sum is undecided once its variables are multiplied together
This is a logistic loss plus a quadratic penalty.

```stet
x = variable("x", between(-10.0, 10.0))
y = variable("y", between(-10.0, 10.0))
loss = constant(1.0).plus(x.exp()).log()
penalty = x.square().plus(x.times(y)).plus(y.square())

loss.examine(:convex)                // shown
penalty.examine(:convex)             // shown
loss.plus(penalty).examine(:convex)  // undecided: x * y multiplies two parts that both vary
```

**The right answer** is shown. README.md says that larger formulas are settled "by examining such
parts where they stand, and leaving the rest to the rules". Each part here is shown by itself, and the
sum of the two shown formulas is convex by the rules. None of the stated limits applies: the sum's
bend is at least 1 in every direction, and it gives up after 0.05 s, with `effort: 1000.0` too.

**What it did:** it was undecided, with no suggestion, and blamed a term of the penalty.

- It's shown with x in [-6, 6], and undecided with x in [-7, 7] and on each wider range about zero
  that I tried, up to [-50, 50].
- It's undecided even with `1000*x^2 + 0.001*x*y + 1000*y^2` for the penalty, and shown with
  `x^2 + y^2`.
- With the same penalty, it's also undecided for `x * exp(-x)` with x and y in [2, 100], and for
  `x * (2 + 100/x)`, a quantity times its average cost, with x and y in [1, 10].

### Bug 2: a discounted quadratic is undecided from the 65th period on
With x and y in [0, 1], examine `(x^2 - 2*x*y + y^2) * 0.95^65` as convex, where the factor is
`constant(0.95).power(65.0)`.

**The right answer** is shown, since it's a positive multiple of `(x - y)^2`. README.md says that
quadratics are decided in exact fractions "however they're written", and gives this very one as its
example. It makes an exception for a coefficient that "isn't a fraction", but 0.95^65 is one.

**What it did:** it was undecided, with no suggestion, and with `effort: 100.0` too. With 64 for the
exponent it's shown. So the sum of `0.95^t * (x_t^2 - 2*x_t*x_(t-1) + x_(t-1)^2)` is shown at once for
64 periods, and undecided for 65. Dividing by `1.05^65` does the same. If the factor is built by
multiplying by 0.95 again and again, it's shown for 157 factors and undecided for 158.

### Known gaps, for the owner to decide
1. **Scaling the ticket's cost curve can make it undecided.** `x^3 - 6*x^2 + 15*x` is shown convex on
   [2, 10], but 1.2 times it, or a third of it, is undecided, and `x^2` is blamed. So are 68 of the
   factors 0.01, 0.02, … 1. Its bend is zero at 2, so README.md's limit on borderline cases covers
   this, but a price or a change of units shouldn't decide the answer. Examining the curve first, and
   scaling it afterward, works.
2. **Everyday formulas in one variable can run out of effort.** A present value of 360 payments of
   mixed sign, as the sum of `c_t / (1 + r)^t` with r in [0, 0.2], is undecided as convex. So is the
   likelihood `log(p^70 * (1 - p)^130)` as concave on [0.01, 0.99]. Both are shown in about three
   seconds with `effort: 10.0`, but the answer doesn't say that the effort ran out, so a user can't
   tell these from the bugs above, where more effort is no help.

### What I tried
All of it went through callers that aren't committed, and was aimed at what the first review didn't
list.

- About 190,000 random formulas that could use eleven declared functions, among them a step, a kink,
  bounded domains and functions of two operands. They were examined at efforts from 0 to 0.05, and their
  suggestions were followed to the end, which never went round in a circle. Labels, ranges, values and
  counterexamples were compared with 300-bit values from mpmath. The only mismatches were in computed
  values, and those that I read came from ordinary rounding.
- 24,000 quadratics, written in many ways, on open, infinite, one-point and narrow ranges. Curvature and
  directions were compared with exact fractions. None was wrong, and 28 of 157,000 answers were
  undecided. All 28 were failures that mixed very different scales, which README.md's limit on floats
  seems to cover.
- About 109,000 sums of curves and products with a known answer, shuffled, regrouped and put inside other
  functions. Seven true goals were undecided, which led to bug 1, and so were eight that only just fail.
- Times: sums of 100,000 terms through `why_not` and `examine`, recurrences thousands deep, 1,000 norms
  of up to 1,000 operands (29 s to examine, the slowest), and declarations with 1,000 facts or 2,000
  operands.
- Odd names for variables, different functions under one name, and an effort that's NaN, negative or
  infinite.
