# sorn
A Stet package for calculating with uncertain numbers, each of which is a set of ranges.

In ordinary interval arithmetic, 1 / [-1, 2] is "any number". Here it's `(-inf, -1] or [1/2, inf)`, with a flag that says it may divide by zero. Every possible true result is in the set that comes back, and open and closed ends are kept apart. The name is John Gustafson's, for a "set of real numbers".

Add it with `stet add PATH/TO/THIS/FOLDER local/sorn`, and then:

```stet
import local/sorn { Equation, NumberLine, Uncertain }

fn main() {
  // The exact points are 0, 1, 2, 3 and 10, with their negatives and reciprocals.
  line = NumberLine<1>.parse("2, 3, 10")

  far = line.divide(line.read("1"), line.read("[-1, 2]"))
  Console.print(line.text(far))  // (-inf, -1] or [1/2, inf) or division by zero

  var known = Map<Text, Uncertain<1>>()
  known["x"] = line.everything()
  known["y"] = line.read("(1, 2]")
  if line.narrow([Equation.parse("x^2 * y = 2")], known) is some(narrowed) {
    Console.print(line.text(narrowed["x"]))  // (-2, -1] or [1, 2)
  }
}
```

demo/main.stet is a longer example, about a lens. Build it with `stet build demo/main.stet`, and run tmp/main.

## Using it
You choose a few fractions, and they divide the number line into exact points and the open gaps between them. An `Uncertain` has a bit for each of those *cells*. A value that isn't a point is widened to its gap, so choose fractions near the values that matter to you.

The n in `NumberLine<n>` is how many 64-bit words a set takes. It has room for 8n - 1 fractions, and if you give it more, the failure says what n you need. In a list of fractions every comma separates two, so "1,000" is 1 and 0. A set belongs to the line that made it, and a line with other points panics if it's given one.

| To | Call |
|-|-|
| Make a line, and its tables | `NumberLine<n>(fractions)` or `NumberLine<n>.parse("3/2, 2")` |
| Make a set | `line.number(fraction)`, `cover(ranges)`, `read("[0, 1) or 2")`, `everything()` or `nothing()` |
| Calculate | `line.add(a, b)`, `subtract`, `multiply`, `divide`, `negate`, `reciprocal`, `square`, `union` or `intersection` |
| Read a set | `line.ranges(x)`, `text(x)`, `decimal_text(x, places)` or `contains(x, fraction)`, and `x.is_empty()` or `x.has_zero()` |
| See whether any step may have divided by zero | `x.may_divide_by_zero` |
| Work out a formula | `line.evaluate(Formula.parse("1 / (x^2 - y)"), values)` |
| Narrow the inputs of equations | `line.narrow(equations, values)`, whose answers are listed below |
| Do either without widening each step | Pass `:precise` as a third argument |

`line.decimal_text(far, 2)` gives `(-inf, -1.00] or [0.50, inf) or division by zero`, and can have 0 to 18 places. So that no value is lost, an end that needs more places moves outward and is open there: the point 1/3 is `(0.33, 0.34)`. Ranges that then share a number are joined. `read` takes the text back, but a rounded end comes back as its whole gap, however many places it has. With many places it may be refused, since a number has to fit in 63 bits.

One operation returns only the cells that hold a true result. Without `:precise`, a formula of several steps may return more, since each step is widened, and a name that's used twice counts as two numbers. In the same way, narrowing never removes a solution, but what it leaves needn't be one. A value that divides by zero is no solution and raises no flag, but narrowing may keep it, like any other that it can't rule out. It tries each cell of each name by itself, unless you pass `:quick` as a third argument.

A power from 1 to 64 is one operation on the set of its base, which is worked out and widened first. For x in [-1, 2], `x^3` gives [-1, 8], while `x*x*x` gives [-4, 8]. It's as tight backward, so narrowing `x^3 = y` keeps just the cells of x that hold a number whose cube is in y's set, even an irrational one. A power above 64 takes several steps of squaring and multiplying, so it misses nothing but may be wider.

If any name in the equations is flagged, `narrow` flags all of them, even when there's no solution. Other names always come back unchanged. So look at any name that's in the equations, such as x, to tell its answers apart:

| `narrow` returns | That means |
|-|-|
| none | There's no solution, and no name in the equations was flagged. |
| `some(narrowed)`, and `narrowed["x"].is_empty()` | There's no solution, but an earlier step may have divided by zero. Every name in the equations is empty and flagged. |
| `some(narrowed)`, and x isn't empty | Any solutions are in these sets. `narrowed["x"].may_divide_by_zero` says whether a name in the equations was flagged. |

A fraction's two parts have to fit in 63 bits, and a line can have up to 16,383 fractions. Anything larger is refused, and never rounded.

## The precise effort
Choose `:precise` when an answer is too wide to use. That happens when a name is used twice, or when a step or a written number goes beyond the line's last point or falls in a wide gap. Two resistors in parallel have both troubles:

```stet
// The exact points are the whole numbers up to 512.
line = NumberLine<64>(List.filled_by(511, i => Fraction(i + 2)))
var ohms = Map<Text, Uncertain<64>>()
ohms["a"] = line.read("[95, 105]")
ohms["b"] = line.read("[209, 231]")

parallel = Formula.parse("a*b/(a+b)")
Console.print(line.text(line.evaluate(parallel, ohms)))            // (1, inf)
Console.print(line.text(line.evaluate(parallel, ohms, :precise)))  // (64, 73)
```

A *combination* picks one cell from each name's set, and every use of that name gets the same pick. The precise effort works each combination out exactly, in fractions that may outgrow 63 bits, and only widens the results.
- **`evaluate`** returns just the cells that hold a number from some combination's result. It's flagged just when a name in the formula is, or some combination divides by something that holds zero. If a name's set is empty, or the effort is `:quick` or `:thorough`, you get the ordinary answer.
- **`narrow`** does all that `:thorough` does. It also keeps a cell only if each equation with that name has a combination that picks it, whose two sides share a number. So on that line `100*b = 30000` leaves just 300, where `:thorough` leaves (5, inf).

If no name is used twice, every cell of a result holds a true value. But two uses of one gap still count as two numbers from it, which is why the resistors give (64, 73) when the truth is from 65.3 to 72.2. Written as `1/(1/a + 1/b)`, they give (65, 73), and sooner.

A step is too large if one of its ends has more than 8,192 bits above or below, in lowest terms, and a power above the 8,192nd may be too. Then `evaluate` gives the ordinary answer, and `narrow` takes that combination for a possible solution. **Nothing tells you that this has happened,** and two years of daily interest is enough: for r = 1/20, `100*(1+r/365)^730` gives (100, inf).

### What it costs
A step takes a microsecond or two, where an ordinary one takes a fraction of that. A name that's used once is taken whole. Those that repeat are searched cell by cell, skipping any stretch that can't change the answer, and only in the part of the formula that has their uses. These times are on the resistors' line, and most are from test/optimized/precise_time.stet:

| Formula or equation | Sets | Time |
|-|-|-:|
| Twenty names, each used once | One range each | 0.1 ms |
| `a*b/(a+b) + c*d/(c+d)` | `[419, 512]` | 20 ms |
| `a*b/(a+b)` | `[1, 512]` | 20 ms |
| `a*b/(a+b) = 75` | The same | 0.1 s |
| `a*b*c/(a*b + b*c + a*c)` | The same | 0.5 s |
| `a*b*c/(a*b + b*c + a*c) = 33` | The same | 5 s |
| `a*b/(a+b)` | The whole numbers from 1 to 512 | 0.5 s |
| `a + b = c` | The same | 0.6 s |
| `1000*a = 1000*b + 1000` with `a = b` | Any numbers | 0.4 s |

There's no limit on the work, and it's slow in these cases:
- **Several names repeat in the same part of a formula.** At worst, the time grows with the product of their numbers of cells. Four resistors in parallel, written as one fraction, take 4 s in `[419, 512]`, and a minute in `[1, 512]`.
- **Sets are scattered.** A step combines every range of one operand with every range of the other, and exact results seldom join up. A product of several such names can take minutes, and gigabytes. Even a sum of twenty or more names with just two values each can take gigabytes.
- **`:thorough` is slow already,** as described below, since precise narrowing runs it at least once. On the largest line, `a*b/(a+b) = 75` in `[1, 16384]` takes 70 s with either, while evaluating that formula takes under a second.

For those, write the formula so that fewer names repeat, or use a coarser line.

## Speed
There are two tables, for sums and for products. They only have entries for points, and only for one in four pairs of those, since the rest follow by swapping, negating or inverting. An operation looks up two entries for each pair of ranges, and adds the bits between them to its result as a mask. These times are from bench/main.stet, on one x86-64 core:

| Line | Cells | Tables | Building them | Add, multiply: 1 range each | 4 ranges each | The most ranges |
|-|-:|-:|-:|-:|-:|-:|
| `NumberLine<1>` | 63 | 640 B | 0.02 ms | 10, 33 ns | 90, 130 ns | 6, 6 µs |
| `NumberLine<4>` | 255 | 10 KB | 0.1 ms | 16, 56 ns | 240, 300 ns | 100, 100 µs |
| `NumberLine<64>` | 4,095 | 2.6 MB | 12 ms | 120, 470 ns | 1.0, 1.5 µs | 31, 28 ms |

Powers above the square have no table. A call works out the power of each point that it needs in big integers, just once. That takes about 0.1 µs, or a few µs for the 64th power of a 63-bit fraction.

Narrowing's time depends on the line, on how many ranges the sets come to have, and on the equations' *loops*. There's a loop where a name repeats in an equation, or where equations lead from a name back to itself. Only a loop makes `:thorough` try every cell, and it only tries them along that loop and the ones that share an operation with it. These times are with 4,095 cells:

| Equations | Sets | Time |
|-|-|-:|
| `x^2 * y = 2` | Any numbers | 0.3 ms |
| `x^5 - x^3 + x = y` with `y^3 = x + 2` | Any numbers | 0.2 s |
| 5,000 unrelated ones, such as `x + y = 6` | `[1, 5]` | 70 ms |
| A chain of 300 names, such as `x1 = x0 + 1` | `[1, 512]` | 0.2 s |
| A chain of 100, such as `x1 = x0 + d`, that all share d | The same, and d in `[1, 2]` | 46 s |
| `x + y + z = w` | The whole numbers from -512 to 512 | 40 ms |
| `x + y - x = y + z - w` | The same | 23 s |

With scattered names in a loop, the time can grow with the cube of the cells or faster, and a long loop can take the square of its length. Use `:quick` or a coarser line for those. Even with `:quick`, a loop may take a round for each point that it rules out. `1/x = 1/(x+1)` takes 1 s on the whole numbers to 4,096, and 30 s on the largest line.

The largest line's tables took 2.7 GB and 13 s with whole numbers. From long decimals they can take much longer, such as 90 s.

## What's proved and what's tested
### Proved
These hold whatever fractions you choose, within the limits under "Where the proofs stop". meaning.stet and core/scale.stet define the words that their claims use.
- **The line is divided exactly.** Its points are just 0, 1, -1 and your fractions, with their negatives and reciprocals. Every number is in one point or gap, and every gap holds a number.
- **No true result is missed** by any call in the Calculate row, from `add` to `intersection`. That includes building the tables and looking results up in them.
- **No needless cell is added, so the ends are right.** Each cell of such a call's result holds a true result.
- **A power up to the 64th is exact, forward and backward.** Raising a set gives just the cells that hold a power of one of its numbers, and keeps its flag. Taking roots gives just the cells that hold a root, even an irrational one. That's proved for `square`, and for the power and root steps by themselves. That `evaluate` and `narrow` are as tight as those steps is only tested.
- **Sets go in and come out right.** `cover` and `number` give just the cells that hold some of their numbers, the ranges from `ranges` hold just the set's numbers and are in rising order, and `contains` agrees with them.
- **Rounding to decimals loses no number,** even where ranges are joined. An end that fits in the places is rounded to itself, and any other to the nearest decimal outward, where it's open. `decimal_text` fails just when the places aren't from 0 to 18. Which ranges are joined, and writing out their digits, brackets and flag, are only tested.
- **Division by zero is flagged.** Each call in the Calculate row flags its result exactly when an operand was flagged, or it divides by a set that has zero.
- **`evaluate` misses nothing,** with any effort. For any numbers from the names' sets, its result has the formula's value, or is flagged if that divides by zero. It keeps the flag of any name that the value depends on.
- **`narrow` loses no rational solution, and adds no value,** with any effort. Values that make an equation divide by zero aren't a solution. It only returns none if there's no rational solution. Otherwise every name comes back, and those that aren't in the equations are unchanged.
- **`narrow` loses no flag.** If a name in the equations is flagged, it never returns none, and all of their names come back flagged. If none is, none comes back flagged.
- **The precise effort only tightens the answer that it starts from.** It never adds a cell or a flag. That it starts from the ordinary answer in `evaluate`, and from thorough's in `narrow`, is only tested.
- `evaluate` and `narrow` only fail for a name that has no set.
- Fractions stay in lowest terms, and `checked_div` is exact whenever it returns a quotient. The sums and products that fill the tables never overflow.

The compiler also checks that `add`, `multiply` and `divide` don't allocate, as the benchmark builds them.

### Where the proofs stop
- Claims about sets are proved for `NumberLine<n>` where **n is 1, 2, 3, 4, 8, 16, 64 or 2,048**, which is the size of the largest line. To prove them for another size, add it to proved.stet.
- "Number" means a rational number, of any size, except in the rule about powers. So it's only tested that `narrow` keeps an irrational solution, such as those of x^2 = 2.
- The proofs are about calls that return. It's only tested that a call doesn't panic, and that it ends.
- They start after any text has been read into fractions, ranges or a formula's steps. Reading a formula includes making 2/3 one number, and splitting a power above 64 into several steps, so those are only tested too.
- They assume the claims of Stet's std and big packages.

### Only tested
- **Reading and writing text.** Generated formulas are compared with their exact values, generated powers with their exponents, and generated sets and fractions have to read back. There are examples too.
- **The text in decimals.** Generated sets, with up to 2 places, are compared with a model that lists every decimal, and have to read back with nothing lost. The digits of generated 63-bit points are checked with each number of places.
- **That narrowing removes anything.** For one operation, it has to leave just what a plain model does. That includes sets of dozens of ranges. Trying each cell has to leave just what a plain loop over `:quick` does, in chains, rings and trees of equations too. A loop of many rounds has to leave just what its equations do when each is narrowed afresh, with `:quick` and with `:precise`.
- **That a flagged answer is empty just when it would otherwise be none.** Generated equations are narrowed with and without their flags, and have to leave the same values.
- **That a precise answer is as tight as described,** in its cells and its flag. Generated formulas and systems of equations are compared with a model that lists every combination. Precise powers up to the 2,000th are compared with a model too, and there are examples with ends of 8,192 bits.
- **How long the precise effort takes.** test/precise_time.sh runs test/optimized/precise_time.stet, which limits the time for the resistors, twenty names, scattered sets and huge powers.
- **How long narrowing takes.** test/narrowing_time.sh runs test/optimized/narrowing_time.stet, which limits the time for drawn equations in three scattered names, for thousands of unrelated equations, for drawn chains and rings, and for some with powers. test/rounds_time.sh does so for loops that take hundreds or thousands of rounds, with each effort.
- **Powers in formulas and equations.** Each power and root up to the 64th, of every cell of five lines, is compared with the model, as are those of generated sets. Higher powers have to miss nothing, and be no wider than squaring and multiplying.
- **Irrational solutions.** Besides those roots, a planted irrational solution of four equations has to survive narrowing, with each effort.
- **That a program which adds the package can be released.** Its release proves some of these claims again, for its own size of line. test/release_example.sh releases the first example. The script in slow/, which the gate doesn't run, releases programs that make every call and each call alone, with several sizes of line.
- That `ranges` joins the ranges that touch.
- That a formula isn't widened or flagged more than its steps need, that only lines which are too large are refused, and that `checked_div` only refuses what doesn't fit.

The tests also check the proved rules another way. The four operations are compared with a model that has no tables, on every two cells of three lines, on generated lines and sets, and along lines of 1,023 and 4,095 cells. Planted solutions have to survive narrowing. test/largest_line.sh calculates on a line of 16,383 fractions, which takes about 3 GB.

### Checked at run time
That a set belongs to the line is checked whenever it's used, by a 64-bit fingerprint of the line's points. A test gives another line's set to each call.

When the precise effort puts a large fraction in lowest terms, it checks that the common divisor leaves no remainder, since the big package doesn't prove its `gcd`.
