# Notes

## Open questions about the spec
None.

## Rules that must always hold
1. A formula is called convex, concave, increasing or decreasing only when that holds throughout its
   declared ranges.
2. A formula's exact value never leaves its range or contradicts its sign, however the floats round.
3. Negating swaps convex with concave and rising with falling, and negating twice restores every
   label.
4. Narrowing a variable's range never loses a property already established. The one exception is a
   declared function of one operand, with a direction, whose computed values on the narrower range
   are all outside a fact's `values`. That fact is false, so the formula becomes undefined.
5. Whenever a label is missing, the package points to a part that's responsible, and no smaller
   piece that affects that part has lost its label. Nothing inside a shown part is blamed for a label
   that the part now has.
6. A suggested form has the same value as the original throughout the declared ranges.
7. A counterexample is real: its points are within the declared ranges, and the whole formula's exact
   values there break the goal, however the floats round.
8. A shown label is true throughout the declared ranges, and so is every label that's built on it.
9. Examining never changes a formula's exact values, widens its range or takes a label away. If the
   formula was already defined, it changes no digit that `value_at` gives either.
10. A formula with a replacement put for a variable has the same exact values as the formula written
    out by hand, and every label that that would have.
11. If examining shows a goal for each of some formulas, then with enough effort it shows that goal for
    any sum of positive multiples of them.
12. When a replacement's range costs a formula something that was shown, asking why says so.

## Other rules
- "Increasing" isn't strict. A formula is increasing if it never falls, so a constant is both
  increasing and decreasing, as a straight line is both convex and concave.
- Every variable declares a range, and either end may be infinite.
- A formula that may have no value, such as `log(x)` for x from -1 to 1, can be built. It has no range
  and no label until narrowing or examining makes it defined, and is never called concave "where it's
  defined".
- A declaration is sampled and then trusted, and answers that rest on one aren't marked. So the rules
  above hold if its facts are true and its computed values are within its tolerance.
- If a formula is known to move the wrong way, `why_not` names the whole formula.
- Variables with the same name are one variable. Combining two ranges for it fails.
- A constant is exactly the float that was given, so `0.1` isn't quite one tenth.
- A part whose range is one point is constant, even if it's a variable.
- Anything to the power 0 is 1, and `x_log_x` of 0 is 0. A negative base needs a whole exponent.
- `sum` of an empty list is 0, and the other functions of a list refuse one.
- For a name that the formula doesn't have, `direction` is none, and `narrowed`, `substituted`,
  `why_not` and `examine` fail.
- `narrowed` fails unless the new range is within the old one.
- `value_at` fails outside the declared ranges, and where any part is undefined or overflows. It also
  fails where a divisor or a logarithm's operand rounds to zero, as in `log(exp(x))` at -800.
- `value_at` rounds, but never past the ends of `range()`. If a declared function's value shows one of
  its facts to be false, that value is used as it is.
- If a formula may be undefined, `why_not` reports that, whatever the goal.
- Of several parts that are responsible, `why_not` names the one with the fewest symbols.
- A suggestion meets the goal, brings the formula into its domain, or gives a label to a part that
  had none. It never makes a defined formula undefined, but its `range()` may be looser.
- A message quotes about 120 bytes of a formula. Printing the formula itself writes all of it.
- A declared function of several operands gets its range only from its facts' `values`.
- A shown formula gains just the goal that was asked for, and the ranges that make it defined. The same
  part, unexamined, elsewhere in a formula doesn't gain them.
- If a shown part lacks some other label that's needed, the blame may go inside it.
- A suggestion keeps what was shown of the parts around the one that it rewrites. An undecided
  answer's suggestions keep what was shown of the other parts too.
- A counterexample's points have every variable of the formula. A chord's midpoint is exactly a float.
- A quadratic is refuted by its exact values, even where rounding hides the failure, as it does for
  `1e20 - x^2` as convex on [0, 1]. Any other formula's rounded values have to break the goal too.
- A formula that becomes defined gains ranges, and `value_at` keeps within those. So it can move a last
  digit at the end of a range, and it fails where a divisor rounds to the wrong side of zero. The same
  goes for a range that's carried over by `substituted`.
- `substituted` puts the replacement in once, and simplifies nothing.
- A replacement that may be undefined counts as one that may leave the variable's range. What was shown
  of the replacement, and of parts without the variable, carries over either way.
- An explanation mentions a replacement's range if the goal needs a label that it cost, even when some
  other part is the one that's blamed. If the formula may be undefined, it mentions only those that
  have to do with that.
- It gives the replacement's range as it was at the call, even after narrowing. It names up to five
  replacements, starting with those around the blamed part, and counts the rest.
- A replacement that had no range is only mentioned once it's known to be defined.
- In a `ConflictingRanges` from `substituted`, `first` is the formula's range and `second` is the
  replacement's.
