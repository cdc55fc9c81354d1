# Notes

## Open questions about the spec
None.

## Rules that must always hold
These hold if each declared function's facts are true, and its computed values are within its
tolerance. An answer that rests on a declaration isn't marked.

1. A formula is called convex, concave, increasing or decreasing only when that holds throughout its
   declared ranges, whether the label came from the rules, was shown, or was built on one that was.
2. A formula's exact value never leaves its range or contradicts its sign, however the floats round.
3. Negating swaps convex with concave and rising with falling, and negating twice restores every
   label.
4. Narrowing a variable's range never loses a property already established. The one exception is a
   declared function of one operand, with a direction, whose computed values on the narrower range
   are all outside a fact's `values`. That fact is false, so the formula becomes undefined.
5. Whenever a label is missing, the package points to a part that's responsible, and no smaller
   piece that affects that part has lost its label. Nothing inside a shown part is blamed for a label
   that the part now has, though it may be for another.
6. A suggested form has the same value as the original throughout the declared ranges, and never
   makes a defined formula undefined.
7. A counterexample is real: its points are within the declared ranges, and the whole formula's exact
   values there break the goal, however the floats round.
8. Examining never changes a formula's exact values, widens its range or takes a label away. If the
   formula was already defined, it changes no digit that `value_at` gives either.
9. If examining shows a goal for each of some formulas, then with enough effort it shows that goal for
   any sum of positive multiples of them.
10. A formula with a replacement put for a variable has the same exact values as the formula written
    out by hand, and every label that that would have.
11. When a replacement's range costs a formula something that was shown, asking why says so.

## Other rules
**Building and asking**
- Variables with the same name are one variable, and combining two ranges for it fails. In a
  `ConflictingRanges` from `substituted`, `first` is the formula's range and `second` is the
  replacement's.
- A constant is exactly the float that was given, so `0.1` isn't quite one tenth.
- A part whose range is one point is constant, even if it's a variable.
- Anything to the power 0 is 1, and `x_log_x` of 0 is 0. A negative base needs a whole exponent.
- `sum` of an empty list is 0, and the other functions of a list refuse one.
- A declared function of several operands gets its range only from its facts' `values`.
- A formula that may have no value, such as `log(x)` for x from -1 to 1, can be built, and narrowing or
  examining may make it defined. It's never called concave "where it's defined".
- For a name that the formula doesn't have, `direction` is none, and `narrowed`, `why_not` and
  `examine` fail.
- `narrowed` fails unless the new range is within the old one.
- A message quotes about 120 bytes of a formula. Printing the formula itself writes all of it.

**Values**
- `value_at` fails outside the declared ranges, and where any part is undefined or overflows. It also
  fails where a divisor or a logarithm's operand rounds to zero, as in `log(exp(x))` at -800.
- `value_at` rounds, but never past the ends of `range()`. If a declared function's value shows one of
  its facts to be false, that value is used as it is.
- `value_at` also keeps within the ranges that a formula gains when it's shown to be defined, or that
  `substituted` carries over. So those can move a last digit at the end of a range, and the call fails
  where a divisor rounds to the wrong side of zero.

**Blame and suggestions**
- If a formula may be undefined, `why_not` reports that, whatever the goal. If it's known to move the
  wrong way, `why_not` names the whole formula. Otherwise, of several parts that are responsible, it
  names the one with the fewest symbols.
- A suggestion meets the goal, brings the formula into its domain, or gives a label to a part that
  had none. Its `range()` may be looser.
- A suggestion keeps what was shown of the parts around the one that it rewrites. An undecided
  answer's suggestions keep what was shown of the other parts too.

**Examining**
- A shown formula gains just the goal that was asked for, and the ranges that make it defined. The same
  part, unexamined, elsewhere in a formula doesn't gain them.
- A counterexample's points have every variable of the formula.

**Substituting**
- A replacement that may be undefined counts as one that may leave the variable's range, but an
  explanation only mentions it once it's known to be defined.
- What was shown of the replacement, and of parts without the variable, carries over whatever the
  replacement's range.
- An explanation mentions a replacement's range if the goal needs a label that it cost, even when some
  other part is the one that's blamed. If the formula may be undefined, it mentions only those that
  have to do with that.
- It gives the replacement's range as it was at the call, even after narrowing. It names up to five
  replacements, starting with those around the blamed part, and counts the rest.
