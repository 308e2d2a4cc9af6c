# Reviews

## 2027-01-09, at 47e06d6
No wrong value, lost flag or panic was found. One kind of input is far slower than it should be.

Below, "the whole line" is `NumberLine<64>` with the whole numbers from 2 to 512.

### What was tried
All of it went through a built program that adds the package, as README.md says to.
- 40,000 drawn cases against an independent model in exact fractions, on lines with up to six
  fractions, some of 63 bits. Each case compared `text`, `decimal_text` with 0 to 18 places and
  precise `evaluate` exactly, and checked that ordinary `evaluate` misses nothing. It also narrowed
  one or two equations with each effort, and checked solutions, flags and rules 7 and 9. A fifth of
  the cases drew powers up to the 131st. The only difference was one end beyond 8,192 bits, which is
  allowed.
- Odd text for numbers, ranges, formulas and equations: stray signs, exponents, characters that
  aren't ASCII, 5,000 digits, 200,000 parentheses and the highest power. Each was read rightly or
  refused.
- The largest line, one fraction more than that, and a set given to a line that differs in one point.
- The times of everyday formulas, loans, linear systems, long sums, chains of equations and
  equations in whole numbers, changing one thing at a time.

### Bugs
1. **Precise narrowing takes nearly two minutes on two small linear equations that disagree.**
   - Input: on the whole line, with a and b both `everything()`, narrow `1000*a = 1000*b + 1000` and
     `a = b` with `:precise`.
   - Right: an answer within seconds. The same equations take 0.02 s as `a = b + 1`, 2 s with 100 in
     place of 1000, and 0.2 s with `:thorough`. It's none of the slow cases that README.md lists: no
     name repeats in an equation, each set starts as one range, and `:thorough` is quick. Checking
     whether two equations in different units agree is an ordinary use of `narrow`.
   - Seen: 105 s, and then a has 1,026 ranges, `(-inf, -512) or (-512, -511) or …`. With both names
     in `[-500, 500]`, it takes 46 s to return none. From those sets, `1000*a + 1000*b = 5000` with
     `1000*a + 1000*b = 6000` takes 11 s.

### For the owner to decide
1. **A precise answer can become the ordinary one with no sign of it.** On the whole line, with r =
   `1/20`, `100*(1+r/365)^365` gives `(105, 106)`. For two years, `100*(1+r/365)^730` gives
   `(100, inf)`, where the truth is 110.5. README.md gives the limit of 8,192 bits, but daily interest
   reaches it, and a caller can't tell that answer from a precise one.
2. **The default effort takes minutes on a long chain of equations.** On the whole line, take
   `x1 = x0 + 1`, `x2 = x1 + 1` and so on, with each name in `[1, 512]`. `:thorough` takes 27 s for 100
   names and 150 s for 300. `:quick` takes 16 ms for 100. NOTES.md allows unlimited work, but
   README.md only warns of scattered sets, names that repeat and large lines.
3. **Decimal text with many places often can't be read back.** On the line "100/3", that point with 18
   places is `(33.333333333333333333, 33.333333333333333334)`, which `read` refuses. The ticket allows
   it, but the failure only comes when the next calculation reads the file.
4. **Commas between thousands quietly make another line.** `parse("1,000, 2,500")` takes 1, 0, 2 and
   500, so 1000 and 2500 both become `(500, inf)`. NOTES.md says so, and README.md doesn't.
5. **The largest line takes longer to build from long decimals.** With the first 16,383 powers of
   1.0005, to 12 places, it takes 88 s. With whole numbers it takes 16 s, and README.md says 13 s.
6. **A power above the 8,192nd is sometimes worked out,** though README.md and NOTES.md say that it
   gives the ordinary answer. On the line "2, 3", with x = `1`, precise `(x*1000/1000)^16384` gives
   `1`, and the ordinary answer is `(0, inf)`. That's true and tighter, so it does no harm.
