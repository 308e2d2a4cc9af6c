# Notes

## Open questions about the spec
None.

## Rules that must always hold
1. Every possible true result is in the set that comes back. Narrowing never removes a number that
   takes part in a solution, even an irrational one, and never adds one.
2. A single operation adds nothing needless: each point or gap in its result holds a true result.
   So an answer that's never small stays two separate ranges. A power up to the 64th is a single
   operation, in narrowing too, where the number that's raised may be irrational.
3. Every number is in exactly one point or gap, and an open end is never taken for a closed one, or
   a closed one for an open one. Each point's negative and reciprocal are points, and nothing is
   rounded to make that so.
4. A possible division by zero is always flagged, and no later calculation loses the flag. If a name
   in the equations is flagged, the answer from narrowing is flagged, whether or not there's a
   solution.
5. A precise answer is never wider, or more flagged, than the ordinary one or than thorough's.
6. A precise result has just the points and gaps that hold a number from some combination's exact
   result. A combination picks one point or gap for each name, which all of that name's uses get.
   So if no name is used twice, each point and gap holds a true value. It's flagged just when a name
   in the formula is, or some combination divides by something that holds zero.
7. Precise narrowing keeps a point or gap only if each equation with that name has a combination
   that picks it, from the sets that are returned, and whose two sides share a number. An equation
   with no such combination has no solution, even if it has no names.
8. A set's text in decimals holds every number of the set. An end that fits in the places is written
   exactly, however large it is, and keeps its bracket. Any other end moves outward to the next
   number that fits, and is open there, so the point 1/3 is `(0.33, 0.34)`.
9. A program that adds the package as README.md says can be released, whichever calls it uses.

Rules 6 and 7 needn't hold where a power is above 64, or an end has more than 8,192 bits above or
below in lowest terms. The others always do, and a huge power never hangs or runs out of memory.

## Other rules
- Infinity isn't a value. A set holds only real numbers, and the two outermost gaps have no end. So
  1/0 adds no value to a result, and only raises the flag.
- A range that holds no number, such as [2, 1] or (1, 1), is refused. So is a number that's written
  with more than 5,000 digits.
- In a formula, -x^2 is -(x^2), a power is a whole number from 1 up, and x^2^3 is refused. A name has
  ASCII letters, digits and underscores, and doesn't begin with a digit.
- In a formula, one number divided by another is worked out exactly, if it fits. So 2/3 * x uses the
  fraction 2/3, while x * 2/3 multiplies and then divides.
- In decimal text, each number has just the places that were asked for, a digit before any decimal
  point, and no exponent or separator. Zero has no minus sign. Ranges that only touch stay apart:
  with 0 places, `1 or [4/3, 5/3]` is `1 or (1, 2)`, and not `[1, 2)`.
- Precise evaluation works out a power above 64 exactly, unless it's too large.
