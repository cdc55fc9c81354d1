# Reviews

## 2027-01-09, at 9b97f0a

One bug, which is about time. I saw no false label, range or counterexample, and no panic.

### Bug: feeding a curve's result back into it takes minutes
A model over many periods applies one examined curve to the last period's result. If the curve has a
shown direction, twice the periods take eight times as long.

```stet
q = variable("q", between(0.0, 2.0))
plain = constant(0.5).times(q).over(constant(1.0).plus(q))
:shown(concave) = plain.examine(:concave) else panic("it's concave")
:shown(curve) = concave.examine(:increasing("q")) else panic("it rises")

var stock = constant(0.0)
for t in 0..2000 {
  stock = curve.substituted("q", stock.plus(variable("u{t}", between(0.0, 1.0))))
}
```

**The right answer** is concave and increasing in every variable, within seconds. The ticket has a
curve "examined once, and then used all over a model", and allows ten seconds for 1,000 uses. README.md
says that a nest 100,000 deep "is built and analyzed in a second or two". The copying that it warns of
would explain four times as long for twice the periods, but not eight. The 2,000 periods take 2.5 s
written out by hand, and 0.04 s with `plain` for the curve, though neither gets the labels.

**What it did:** the labels were right, after these times, in a program from `stet build`.

| Periods | 250 | 500 | 1,000 | 2,000 |
|-|-|-|-|-|
| Time | 0.3 s | 2.8 s | 20 s | 174 s, and 380 MB |

It's slow with just one variable too. Starting from x in [0, 2], `stock = curve.substituted("q", stock)`
took 5 s for 10,000 periods, 53 s for 30,000 and 14 minutes for 100,000.

### Known gaps, for the owner to decide
Here c is the ticket's cost curve, shown convex and increasing for q in [2, 10].

1. **A weighted average can silently lose what was shown.** With x and y in [2, 10], putting
   `0.4*x + 0.6*y` for q in c gives unknown for every label, and examining the result is undecided.
   Those two floats add up to exactly 1, so the replacement never leaves [2, 10], but its `range()` is
   rounded out to 10.000000000000002. `0.25*x + 0.75*y` keeps the labels. Likewise `(x + y + z) / 3`
   keeps them, and `x/3 + y/3 + z/3` doesn't. `why_not` then blames the square, and says nothing of the
   range. This bears on the open question in NOTES.md: if the call failed, it would refuse these.
2. **The order of calls decides the labels.** With x in [1, 2] and y in [2, 5], putting `x*y` for q in
   c and then 3 for y has unknown curvature. Fixing y first gives the same formula, and it's convex.
   Narrowing after the call doesn't bring a label back either. README.md says both.
3. **A product with `x_log_x` can be undecided on a range that starts at 0.** `x_log_x(x) * (2 + x)`
   on [0, 1] is undecided as convex, even with `effort: 20.0`, though its bend is never below 5. It's
   shown on [1e-300, 1]. README.md's limit on an operand that "comes very near zero" may be meant to
   cover this, but 0 is where an entropy's range usually starts.
4. **A false declaration that the samples miss is "shown".** Declare `x^2 - x^3/800` convex, with no
   domain. It's accepted, and on [0, 1000] `examine(:convex)` says shown, though it's 80,000 at 400,
   90,000 at 600 and 0 at 800. An earlier ticket settled that declarations are trusted.

### What I tried
All of it went through callers that aren't committed.

- About 20,000 random formulas, each put through up to eight steps of examining, narrowing,
  substituting and following suggestions. Labels, ranges, counterexamples and suggestions were compared
  with 400-bit values from Python's mpmath, and substituted formulas with those written out by hand.
- About 2,400 more, with huge and tiny ranges, constants and exponents, at 6,000 bits.
- About 13,000 random formulas in one variable and 50 everyday curves, for an undecided answer that
  isn't borderline. Nearly all such answers had an operand that reaches zero, as in gap 3, or a very
  large exponential, as `x * log(1 + exp(x))` has on [0, 1000].
- 3,000 quadratics built from a known answer, either singular or just short of convex. All were decided
  rightly.
- A model of 30,000 substituted totals, which was narrowed, examined, asked `why_not` and put inside
  another curve. None took over about ten seconds. Fixing 1,000 parameters in a model of 1,000 totals
  took 3 s.
