# Notes

## Open questions about the spec
- **Is "increasing" strict?** Here it isn't. A formula is increasing if it never falls, so a constant
  is both increasing and decreasing, as a straight line is both convex and concave. With the strict
  meaning, narrowing `max(x, 0)` or narrowing a variable to one point couldn't keep every label.
- **Must a "bounded" variable have two finite ends?** Here every variable declares a range, and
  either end may be infinite, since "any positive number" is a common range in optimization.
- **What of a formula that may have no value, such as `log(x)` for x from -1 to 1?** It can be built,
  but it has no range and no label until it's narrowed. It isn't called concave "where it's defined".

## Rules that must always hold
1. A formula is called convex, concave, increasing or decreasing only when that holds throughout its
   declared ranges.
2. A formula's value never leaves its range or contradicts its sign, however the floats round.
3. Negating swaps convex with concave and rising with falling, and negating twice restores every
   label.
4. Narrowing a variable's range never loses a property already established.
5. Whenever a label is missing, the package points to a part that's responsible, and no smaller
   piece of that part has lost its label.
6. A suggested form has the same value as the original throughout the declared ranges.
