# Reviews

## 2027-01-09, at 47e06d6
No wrong value, lost flag or panic was found. One kind of input is far slower than it should be.

Below, "the whole line" is `NumberLine<64>` with the whole numbers from 2 to 512.

### What was tried
All of it went through a built program that adds the package, as README.md says to.
- 40,000 drawn cases against an independent model in exact fractions, on lines with up to six
  fractions, some of 63 bits. Each case compared `text`, `decimal_text` with 0 to 18 places and
  precise `evaluate` exactly, and checked that ordinary `evaluate` misses nothing. It also narrowed
  one or two equations with each effort, and checked solutions, flags and rules 7 and 9. A fifth of
  the cases drew powers up to the 131st. The only difference was one end beyond 8,192 bits, which is
  allowed.
- Odd text for numbers, ranges, formulas and equations: stray signs, exponents, characters that
  aren't ASCII, 5,000 digits, 200,000 parentheses and the highest power. Each was read rightly or
  refused.
- The largest line, one fraction more than that, and a set given to a line that differs in one point.
- The times of everyday formulas, loans, linear systems, long sums, chains of equations and
  equations in whole numbers, changing one thing at a time.

### Bugs
1. **Precise narrowing takes nearly two minutes on two small linear equations that disagree.**
   - Input: on the whole line, with a and b both `everything()`, narrow `1000*a = 1000*b + 1000` and
     `a = b` with `:precise`.
   - Right: an answer within seconds. The same equations take 0.02 s as `a = b + 1`, 2 s with 100 in
     place of 1000, and 0.2 s with `:thorough`. It's none of the slow cases that README.md lists: no
     name repeats in an equation, each set starts as one range, and `:thorough` is quick. Checking
     whether two equations in different units agree is an ordinary use of `narrow`.
   - Seen: 105 s, and then a has 1,026 ranges, `(-inf, -512) or (-512, -511) or …`. With both names
     in `[-500, 500]`, it takes 46 s to return none. From those sets, `1000*a + 1000*b = 5000` with
     `1000*a + 1000*b = 6000` takes 11 s.

### For the owner to decide
1. **A precise answer can become the ordinary one with no sign of it.** On the whole line, with r =
   `1/20`, `100*(1+r/365)^365` gives `(105, 106)`. For two years, `100*(1+r/365)^730` gives
   `(100, inf)`, where the truth is 110.5. README.md gives the limit of 8,192 bits, but daily interest
   reaches it, and a caller can't tell that answer from a precise one.
2. **The default effort takes minutes on a long chain of equations.** On the whole line, take
   `x1 = x0 + 1`, `x2 = x1 + 1` and so on, with each name in `[1, 512]`. `:thorough` takes 27 s for 100
   names and 150 s for 300. `:quick` takes 16 ms for 100. NOTES.md allows unlimited work, but
   README.md only warns of scattered sets, names that repeat and large lines.
3. **Decimal text with many places often can't be read back.** On the line "100/3", that point with 18
   places is `(33.333333333333333333, 33.333333333333333334)`, which `read` refuses. The ticket allows
   it, but the failure only comes when the next calculation reads the file.
4. **Commas between thousands quietly make another line.** `parse("1,000, 2,500")` takes 1, 0, 2 and
   500, so 1000 and 2500 both become `(500, inf)`. NOTES.md says so, and README.md doesn't.
5. **The largest line takes longer to build from long decimals.** With the first 16,383 powers of
   1.0005, to 12 places, it takes 88 s. With whole numbers it takes 16 s, and README.md says 13 s.
6. **A power above the 8,192nd is sometimes worked out,** though README.md and NOTES.md say that it
   gives the ordinary answer. On the line "2, 3", with x = `1`, precise `(x*1000/1000)^16384` gives
   `1`, and the ordinary answer is `(0, inf)`. That's true and tighter, so it does no harm.

## 2027-01-09, second review, at 16e2236
No wrong value, lost flag or panic was found. But a program that calls `evaluate` or `narrow` can't
be released, and `:quick` can take minutes on one small equation.

"The whole line" is as above.

### What was tried
This looked where the first review didn't, again through programs that add the package.
- Building, proving and releasing such a program, with Stet 20270105-b000e3838.
- 4,000 drawn systems of up to five equations, most with a planted irrational solution, on lines of
  5 and 13 words, which the proofs leave out. With each effort the solution survived. The answer was
  the same with the equations shuffled and their sides swapped, with each given twice, and when it
  was narrowed again on a line of 64 words.
- 64 tasks sharing one line, with 1, 7, 2,048 and 4,096 words. The same points in another order make
  the same line, and changing any one of 511 makes another.
- The times of 1,500 drawn formulas and systems, and of everyday ones, on lines of whole numbers,
  tenths, hundredths, resistor values and powers of 1.02. None took over 15 s with 64 words. Then
  loops of equations on larger lines, cash flows of 360 terms, and formulas of 300,000 terms.
- Writing a set in decimals and reading it back.

### Bugs
1. **A program that calls `evaluate` or `narrow` can't be released, even README.md's first example.**
   - Input: run `stet new app tool`, and in it `stet add PATH/TO/THIS/FOLDER local/sorn`. Remove the
     starter's sample and its tests, make that example src/main.stet, and run `stet release`.
   - Right: a release. SPEC.md asks for a package that other programs import, and this is how they
     ship. The same steps work with the package as it was at 01c7b8a, before the precise effort.
   - Seen: `release: FAILED: the claim at deps/local.sorn/core/exact.stet:29 isn't proved.` The
     program's `stet prove` and `stet release --thorough` fail too. So does a release with
     `NumberLine<5>` or `<64>`, or with just one call of `evaluate` on `1 + 2`, or of `narrow` with
     `:quick`. A program that only reads, divides and writes sets is released.
   - The gate doesn't show it. In this folder `stet prove --thorough`, `stet release` and a release of
     the demo all pass, and so do the program's `stet build` and `stet prove deps`.
2. **`:quick` takes minutes on one small equation, on a large line.**
   - Input: on `NumberLine<2048>` with the whole numbers from 2 to 16,384, and with x =
     `everything()`, narrow `1/x = 1/(x+1)` with `:quick`.
   - Right: an answer within seconds. README.md says to use `:quick` when names repeat, and the only
     time that it gives for it, on this line, is under 1 ms.
   - Seen: it hadn't ended after 9 minutes. On `NumberLine<512>` with the whole numbers to 4,096 it
     takes 58 s, where `:thorough` takes 64 s. There it takes 0.4 s if x starts as
     `(-inf, -1) or (0, inf)`, and under 0.01 s as `1/x = 2/(x+1)`. No name has to repeat in an
     equation: `y = x + 1`, `z = 1/x` and `z = 1/y` take 104 s there, from everything.

### For the owner to decide
1. **Decimal text that's read back can be far wider, however many places it has.** In the ticket's
   first case, the reciprocal of `(63.88, 74.033)` is written as `(0.0135, 0.0157)`. The same line
   reads that as `(0, 1)`, whose reciprocal is `(1, inf)`, and 18 places do no better. Each rounded end
   lands in the next gap, and takes all of it. No value is lost, but the ticket wants this text for
   the next calculation, and README.md only says that `read` takes it back.
2. **A precise sum of names with two values each can use up the memory.** On the whole line, add
   x0 = `1/101 or 1/102`, x1 = `1/103 or 1/104` and so on. 20 names take 8 s and 0.9 GB, and 24 take
   151 s and 13 GB, all for the one gap `(1/6, 1/5)`. README.md warns of scattered sets, but its
   example is a product, and two values hardly look scattered.
3. **Narrowing can keep a value that divides by zero, with no flag.** On the whole line, with x = `500`
   and y = `everything()`, the default effort narrows `y = 1/(2*x - 1000)` to x = `500` and y =
   `(-inf, 0) or (0, inf)`. README.md allows that, since what's left needn't be a solution, but
   NOTES.md says that narrowing removes such values. `:precise` returns none.
