# Notes

## Open questions about the spec
- **Is "increasing" strict?** Here it isn't. A formula is increasing if it never falls, so a constant
  is both increasing and decreasing, as a straight line is both convex and concave. With the strict
  meaning, narrowing `max(x, 0)` or narrowing a variable to one point couldn't keep every label.
- **Must a "bounded" variable have two finite ends?** Here every variable declares a range, and
  either end may be infinite, since "any positive number" is a common range in optimization.
- **What of a formula that may have no value, such as `log(x)` for x from -1 to 1?** It can be built,
  but it has no range and no label until it's narrowed. It isn't called concave "where it's defined".
- **What if narrowing shows a user's declared facts to be false?** If a function's computed values on
  the narrower range are all outside a fact's `values`, the formula becomes undefined, and so loses
  its labels. That takes a function of one operand, with a direction, and a false fact that the
  samples missed. The spec says both that narrowing loses nothing and that no label is false. Here
  the second wins.
- **May a user's declaration be trusted?** The spec says that no label is false, but a declaration can
  only be sampled. These get through, and can give a false label or range: a fact that only fails far
  out, `values: positive` for a function that touches zero, a domain that includes a pole, such as
  zero for a logarithm, and a computed value that's finite but wrong. The other choice is to mark
  each answer that rests on a declaration.
- **Which part is responsible when a formula is known to move the wrong way?** Here `why_not` names
  the whole formula, since no reasoning failed. It could name the smallest part that pushes that way.

## Rules that must always hold
1. A formula is called convex, concave, increasing or decreasing only when that holds throughout its
   declared ranges.
2. A formula's exact value never leaves its range or contradicts its sign, however the floats round.
3. Negating swaps convex with concave and rising with falling, and negating twice restores every
   label.
4. Narrowing a variable's range never loses a property already established.
5. Whenever a label is missing, the package points to a part that's responsible, and no smaller
   piece that affects that part has lost its label.
6. A suggested form has the same value as the original throughout the declared ranges.

## Other rules
- Variables with the same name are one variable. Combining two ranges for it fails.
- A constant is exactly the float that was given, so `0.1` isn't quite one tenth.
- A part whose range is one point is constant, even if it's a variable.
- Anything to the power 0 is 1, and `x_log_x` of 0 is 0. A negative base needs a whole exponent.
- `sum` of an empty list is 0, and the other functions of a list refuse one.
- For a name that the formula doesn't have, `direction` is none, and `narrowed` and `why_not` fail.
- `narrowed` fails unless the new range is within the old one.
- `value_at` fails outside the declared ranges, and where any part is undefined or overflows. It also
  fails where a divisor or a logarithm's operand rounds to zero, as in `log(exp(x))` at -800.
- `value_at` rounds, but never past the ends of `range()`. If a declared function's value shows one of
  its facts to be false, that value is used as it is.
- If a formula may be undefined, `why_not` reports that, whatever the goal.
- Of several parts that are responsible, `why_not` names the one with the fewest symbols.
- A suggestion meets the goal, brings the formula into its domain, or gives a label to a part that
  had none. It never makes a defined formula undefined, but its `range()` may be looser.
- A message quotes about 120 bytes of a formula. Printing the formula itself writes all of it.
- A declared function of several operands gets its range only from its facts' `values`.
