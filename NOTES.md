# Notes

## Open questions about the spec
None.

## Rules that must always hold
1. Every possible true result is in the set that comes back.
2. A single operation adds nothing needless: each point or gap in its result holds a true result.
   So an answer that's never small stays two separate ranges. A power up to the 64th is a single
   operation, in narrowing too, where the number that's raised may be irrational.
3. An open end is never taken for a closed one, or a closed one for an open one.
4. A possible division by zero is always flagged, and no later calculation loses the flag. If a name
   in the equations is flagged, the answer from narrowing is flagged, whether or not there's a
   solution.
5. Narrowing never removes a number that takes part in a solution, even an irrational one, and never
   adds one.
6. Every number is in exactly one point or gap, and each point's negative and reciprocal are points.
   Nothing is rounded to make that so.

## Other rules
- Infinity isn't a value. A set holds only real numbers, and the two outermost gaps have no end. So
  1/0 adds no value to a result, and only raises the flag.
- 1 and -1 are always points, like 0, even if the caller doesn't choose them.
- Narrowing removes values that make an equation divide by zero, and raises no flag for them.
- Narrowing has no limit on its work, and `:thorough` is the default.
- A range that holds no number, such as [2, 1] or (1, 1), is refused.
- In a list of fractions every comma separates two, so "1,000" is 1 and 0. A number that's written
  with more than 5,000 digits is refused.
- A division by a set that has zero is flagged even if the dividend is empty, and an intersection
  keeps the flag of either operand.
- Narrowing returns the sets of names that aren't in the equations unchanged, even empty ones.
- In a formula, -x^2 is -(x^2), a power is a whole number from 1 up, and x^2^3 is refused. A name has
  ASCII letters, digits and underscores, and doesn't begin with a digit.
- In a formula, one number divided by another is worked out exactly, if it fits. So 2/3 * x uses the
  fraction 2/3, while x * 2/3 multiplies and then divides.
