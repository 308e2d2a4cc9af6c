# sorn
sorn is a Stet package for calculating with numbers that you only know roughly, such as measurements. Each is a set of ranges. You can evaluate a formula to find every value that it could have, or narrow equations to find which inputs could solve them.

In ordinary interval arithmetic, 1 / [-1, 2] is "any number". Here it's `(-inf, -1] or [1/2, inf)`, which shows that the answer is never small. Every possible true result is in the set that comes back, and open and closed ends are kept apart. The name is John Gustafson's, for a "set of real numbers".

Add the package to your program with `stet add PATH/TO/THIS/FOLDER local/sorn`. Each example below is a whole program, and the comment beside each `print` shows what it prints.

## Evaluating a formula
```stet
import local/sorn { Formula, NumberLine, Uncertain }

fn main() {
  // The exact points are 0, 1, 2, 3 and 10, with their negatives and reciprocals.
  line = NumberLine<1>.parse("2, 3, 10")

  var values = Map<Text, Uncertain<1>>()
  values["x"] = line.read("[-1, 2]")

  near = line.evaluate(Formula.parse("(x + 1)^2"), values)
  Console.print(line.text(near))  // [0, 10)

  far = line.divide(line.read("1"), values["x"])
  Console.print(line.text(far))  // (-inf, -1] or [1/2, inf) or division by zero
  Console.print(line.decimal_text(far, 2))  // (-inf, -1.00] or [0.50, inf) or division by zero
}
```

You begin by choosing a few fractions. They divide the number line into exact points and the open gaps between them, which are both called *cells*. An `Uncertain` is a set of cells, with a bit for each. The n in `NumberLine<n>` is how many 64-bit words a set takes. It has room for 8n - 1 fractions, and if you give it more, the failure says what n you need.

A value that isn't a point is widened to its gap. That's why the first answer reaches almost to 10, when the truth stops at 9. So choose fractions near the values that matter to you.

A set is *flagged* if some step on the way to it may have divided by zero. Its ranges hold the results of all the other cases, its text ends in "division by zero", and its `may_divide_by_zero` is true. Anything that you calculate from it is flagged too.

A formula has numbers, names, parentheses, `+ - * /` and whole powers. One operation returns only the cells that hold a true result. A formula may return more, since each step is widened, and a name that's used twice counts as two numbers. A power up to the 64th is one operation, though its base is widened first. So on a line with the points 2, 4 and 8, and for x in [-1, 2], `x^3` gives [-1, 8] while `x*x*x` gives [-4, 8].

## Narrowing equations
```stet
import local/sorn { Equation, NumberLine, Uncertain }

fn main() {
  line = NumberLine<1>.parse("2, 3, 10")

  var values = Map<Text, Uncertain<1>>()
  values["x"] = line.everything()
  values["y"] = line.read("(1, 2]")
  if line.narrow([Equation.parse("x^2 * y = 2")], values) is some(narrowed) {
    Console.print(line.text(narrowed["x"]))  // (-2, -1] or [1, 2)
  }
}
```

Give `narrow` a set for every name in the equations, and it removes cells that can't be part of any solution. It never removes a solution, even an irrational one, but what it leaves needn't be one. Names that aren't in the equations come back unchanged, even if they're empty.

If any name in the equations is flagged, all of them come back flagged, even when there's no solution. So look at any one of those names, such as x, to tell the answers apart:

| `narrow` returns | That means |
|-|-|
| none | There's no solution, and no name in the equations was flagged. |
| `some(narrowed)`, and `narrowed["x"].is_empty()` | There's no solution, but an earlier step may have divided by zero. Every name in the equations is empty and flagged. |
| `some(narrowed)`, and x isn't empty | Any solutions are in these sets. They're flagged if a name in the equations was. |

## Choosing an effort
`evaluate` and `narrow` take an *effort* as their third argument. More effort takes longer, and may give a tighter answer.
- **`:quick`** passes whole sets through each step. It's the default for `evaluate`, where its result is called the *ordinary* answer.
- **`:thorough`** is the default for `narrow`. It goes on to remove each cell that `:quick` would refute if it were its name's only one. It only has to try cells where the equations have a *loop*, which is where a name repeats in an equation, or equations lead from a name back to itself. For `evaluate`, it's the same as `:quick`.
- **`:precise`** also works formulas out exactly, and only widens the results. Choose it when an answer is too wide, because a name is used twice, or because a step or a written number falls in a wide gap or beyond the last point.

Two resistors in parallel have both of those troubles:

```stet
import local/sorn { Equation, Formula, Fraction, NumberLine, Uncertain }

fn main() {
  // The exact points are the whole numbers up to 512, with their negatives and reciprocals.
  line = NumberLine<64>(List.filled_by(511, i => Fraction(i + 2)))

  var ohms = Map<Text, Uncertain<64>>()
  ohms["a"] = line.read("[95, 105]")
  ohms["b"] = line.read("[209, 231]")

  parallel = Formula.parse("a*b/(a+b)")
  Console.print(line.text(line.evaluate(parallel, ohms)))  // (1, inf)
  Console.print(line.text(line.evaluate(parallel, ohms, :precise)))  // (64, 73)

  if line.narrow([Equation.parse("100*a = 10000")], ohms, :precise) is some(narrowed) {
    Console.print(line.decimal_text(narrowed["a"], 2))  // 100.00
  }
}
```

The precise effort goes through *combinations*. Each picks one cell from each name's set, for all of that name's uses. `evaluate` returns just the cells that hold a number from some combination's exact result. It's flagged just when a name in the formula is, or some combination divides by something that holds zero. `narrow` does all that `:thorough` does, and only keeps a cell if each equation with that name has a combination that picks it, whose two sides share a number.

If no name is used twice, every cell of a precise result holds a true value. But two uses of one gap still count as two numbers, which is why the resistors give (64, 73) when the truth is from 65.3 to 72.2. Written as `1/(1/a + 1/b)`, they give (65, 73), and sooner.

## The calls
| To | Call |
|-|-|
| Make a line, and its tables | `NumberLine<n>(fractions)` or `NumberLine<n>.parse("3/2, 2")` |
| Make a set | `line.number(fraction)`, `cover(ranges)`, `read("[0, 1) or 2")`, `everything()` or `nothing()` |
| Calculate | `line.add(a, b)`, `subtract`, `multiply`, `divide`, `negate`, `reciprocal`, `square`, `union` or `intersection` |
| Read a set | `line.ranges(x)`, `text(x)`, `decimal_text(x, places)` or `contains(x, fraction)`, and `x.is_empty()`, `x.has_zero()` or `x.may_divide_by_zero` |
| Evaluate or narrow | `line.evaluate(formula, values, effort)` or `line.narrow(equations, values, effort)` |

demo/main.stet is a longer example, about a lens. Build it with `stet build demo/main.stet`, and run tmp/main.

## Limits and warnings
- A fraction's two parts have to fit in 63 bits, and a line can have up to 16,383 fractions. Anything larger is refused, and never rounded.
- In a list of fractions every comma separates two, so "1,000" is 1 and 0.
- A set belongs to the line that made it, and a line with other points panics if it's given one.
- `decimal_text` writes 0 to 18 places. An end that needs more moves outward and is open there, so the point 1/3 is `(0.33, 0.34)`. Ranges that then share a number are joined.
- `read` takes decimal text back, but a rounded end comes back as its whole gap, however many places it has. With many places the text may be refused, since each number has to fit in 63 bits in lowest terms.
- A power above 64 takes several steps of squaring and multiplying, so it misses nothing but may be wider.
- A value that makes an equation divide by zero is no solution and raises no flag. Narrowing may keep it, like any other value that it can't rule out.
- Precise `evaluate` gives the ordinary answer if a name in the formula has an empty set.
- A precise step is too large if one of its ends has more than 8,192 bits above or below, in lowest terms, and a power above the 8,192nd may be too. Then `evaluate` gives the ordinary answer, and `narrow` takes that combination for a possible solution. **Nothing tells you that this has happened,** and two years of daily interest is enough. On the resistors' line, with r = 1/20, `100*(1+r/365)^730` gives (100, inf).

### Slow cases
Narrowing and precise evaluation have no limit on their work, and never give up early. The times here are on the resistors' line, unless they name another.

With any effort:
- **A loop may take a round for each point that it rules out.** Even with `:quick`, `1/x = 1/(x+1)` takes 1 s on the whole numbers to 4,096, and 30 s on the largest line.
- **The largest line is costly to build.** Its tables take 2.7 GB, and 13 s with whole numbers. From long decimals they can take much longer, such as 90 s.

With `:thorough`, these are slow. Use `:quick` or a coarser line for them.
- **Names in a loop are scattered,** which means that their sets have many ranges. The time can grow with the cube of the cells or faster. `x + y - x = y + z - w` takes 23 s on the whole numbers from -512 to 512.
- **A loop is long.** It can take the square of its length. A chain of 100 equations such as `x1 = x0 + d` takes 46 s if they all share a d in `[1, 2]`.

With `:precise`, these are slow. Write the formula so that fewer names repeat, or use a coarser line.
- **Several names repeat in the same part of a formula.** At worst, the time grows with the product of their numbers of cells. Four resistors in parallel, written as one fraction, take 4 s in `[419, 512]`, and a minute in `[1, 512]`.
- **Sets are scattered.** A product of several such names can take minutes, and gigabytes. Even a sum of twenty or more names with just two values each can take gigabytes.
- **`:thorough` is slow already,** since precise narrowing runs it at least once. On the largest line, `a*b/(a+b) = 75` in `[1, 16384]` takes 70 s with either.

### Usual times
An operation looks up two table entries for each pair of ranges. These times are from bench/main.stet, on one x86-64 core:

| Line | Cells | Tables | Building them | Add, multiply: 1 range each | 4 ranges each | The most ranges |
|-|-:|-:|-:|-:|-:|-:|
| `NumberLine<1>` | 63 | 640 B | 0.02 ms | 10, 33 ns | 90, 130 ns | 6, 6 µs |
| `NumberLine<4>` | 255 | 10 KB | 0.1 ms | 16, 56 ns | 240, 300 ns | 100, 100 µs |
| `NumberLine<64>` | 4,095 | 2.6 MB | 12 ms | 120, 470 ns | 1.0, 1.5 µs | 31, 28 ms |

On the resistors' line, with each name in `[1, 512]`, thorough narrowing of a chain of 300 equations such as `x1 = x0 + 1` takes 0.2 s. The precise effort evaluates `a*b/(a+b)` in 20 ms, and narrows `a*b/(a+b) = 75` in 0.1 s.

## What's proved and what's only tested
### Proved
These hold whatever fractions you choose, within the limits under "Where the proofs stop". meaning.stet and core/scale.stet define the words that their claims use.
- **The line is divided exactly.** Its points are just 0, 1, -1 and your fractions, with their negatives and reciprocals. Every number is in one point or gap, and every gap holds a number.
- **The calls in the Calculate row miss no true result, and add no needless cell,** so their ends are right. That includes building the tables and looking results up in them.
- **Division by zero is flagged.** Each of those calls flags its result exactly when an operand was flagged, or it divides by a set that has zero.
- **A power up to the 64th is exact, forward and backward.** Raising a set gives just the cells that hold a power of one of its numbers, and keeps its flag. Taking roots gives just the cells that hold a root, even an irrational one. That's proved for `square`, and for the power and root steps by themselves.
- **Sets go in and come out right.** `cover` and `number` give just the cells that hold some of their numbers. The ranges from `ranges` hold just the set's numbers and are in rising order, and `contains` agrees with them.
- **Rounding to decimals loses no number,** even where ranges are joined. An end that fits in the places is rounded to itself, and any other to the nearest decimal outward, where it's open. `decimal_text` fails just when the places aren't from 0 to 18.
- **`evaluate` misses nothing,** with any effort. For any numbers from the names' sets, its result has the formula's value, or is flagged if that divides by zero. It keeps the flag of any name that the value depends on.
- **`narrow` loses no rational solution, and adds no value,** with any effort. Values that make an equation divide by zero aren't a solution. It only returns none if there's no rational solution. Otherwise every name comes back, and those that aren't in the equations are unchanged.
- **`narrow` loses no flag.** If a name in the equations is flagged, it never returns none, and all of their names come back flagged. If none is, none of them comes back flagged.
- **The precise effort only tightens the answer that it starts from.** It never adds a cell or a flag.
- `evaluate` and `narrow` only fail for a name that has no set.
- Fractions stay in lowest terms, and `checked_div` is exact whenever it returns a quotient. The sums and products that fill the tables never overflow.
- `add`, `multiply` and `divide` don't allocate, as the benchmark builds them.

### Where the proofs stop
- Claims about sets are proved for `NumberLine<n>` where **n is 1, 2, 3, 4, 8, 16, 64 or 2,048**, which is the size of the largest line. To prove them for another size, add it to proved.stet.
- "Number" means a rational number, of any size, except in the rule about powers.
- The proofs are about calls that return.
- They start after any text has been read into fractions, ranges or a formula's steps. Reading a formula includes making 2/3 one number, and splitting a power above 64 into several steps.
- They assume the claims of Stet's std and big packages.

### Only tested
Most of these are compared with slow, plain models in tests/, on generated inputs. The tests check the proved rules in that way too.
- It's only tested that **a call ends, and doesn't panic.**
- **Reading and writing text** is only tested. For decimals, that includes which ranges are joined, and their digits, brackets and flag.
- It's only tested that **narrowing removes anything,** that it keeps an irrational solution, and that a flagged answer is empty just when it would otherwise be none.
- It's only tested that **a formula isn't widened or flagged more than its steps need,** and that `evaluate` and `narrow` are as tight as the power and root steps.
- It's only tested that **a precise answer is as tight as described,** in its cells and its flag. So is that it starts from the ordinary answer in `evaluate`, and from thorough's in `narrow`.
- It's only tested that `ranges` joins the ranges that touch, that only lines which are too large are refused, and that `checked_div` only refuses what doesn't fit.
- **The times** of narrowing and of the precise effort are tested against limits, by the programs in test/optimized/. One there calculates on the largest line, which takes about 3 GB.
- It's only tested that **a program which adds the package can be released.** Its release proves some of these claims again, for its own size of line. `stet test --scripts` runs the examples above, and releases the second. It doesn't run slow/release_any_program.sh, which releases them all, and programs that make every call and each call alone, with several sizes of line.

### Checked at run time
That a set belongs to the line is checked whenever it's used, by a 64-bit fingerprint of the line's points. When the precise effort puts a large fraction in lowest terms, it checks that the common divisor leaves no remainder, since the big package doesn't prove its `gcd`.
