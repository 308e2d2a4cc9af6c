# sorn
A Stet package for calculating with uncertain numbers, each of which is a set of ranges.

In ordinary interval arithmetic, 1 / [-1, 2] is "any number". Here it's `(-inf, -1] or [1/2, inf)`, with a flag that says it may divide by zero. Every possible true result is in the set that comes back, and open and closed ends are kept apart. The name is John Gustafson's, for a "set of real numbers".

Add it with `stet add PATH/TO/THIS/FOLDER local/sorn`, and then:

```stet
import local/sorn { Equation, NumberLine, Uncertain }

fn main() {
  // The exact points are 0, 1, 2, 3 and 10, with their negatives and reciprocals.
  line = NumberLine<1>.parse("2, 3, 10")

  far = line.divide(line.read("1"), line.read("[-1, 2]"))
  Console.print(line.text(far))  // (-inf, -1] or [1/2, inf) or division by zero

  var known = Map<Text, Uncertain<1>>()
  known["x"] = line.everything()
  known["y"] = line.read("(1, 2]")
  if line.narrow([Equation.parse("x^2 * y = 2")], known) is some(narrowed) {
    Console.print(line.text(narrowed["x"]))  // (-2, -1] or [1, 2)
  }
}
```

demo/main.stet is a longer example, about a lens. Build it with `stet build demo/main.stet`, and run tmp/main.

## Using it
You choose a few fractions, and they divide the number line into exact points and the open gaps between them. An `Uncertain` has a bit for each of those *cells*. A value that isn't a point is widened to its gap, so choose fractions near the values that matter to you.

The n in `NumberLine<n>` is how many 64-bit words a set takes. It has room for 8n - 1 fractions, and if you give it more, the failure says what n you need. A set belongs to the line that made it, and a line with other points panics if it's given one.

| To | Call |
|-|-|
| Make a line, and its tables | `NumberLine<n>(fractions)` or `NumberLine<n>.parse("3/2, 2")` |
| Make a set | `line.number(fraction)`, `cover(ranges)`, `read("[0, 1) or 2")`, `everything()` or `nothing()` |
| Calculate | `line.add(a, b)`, `subtract`, `multiply`, `divide`, `negate`, `reciprocal`, `square`, `union` or `intersection` |
| Read a set | `line.ranges(x)`, `text(x)` or `contains(x, fraction)`, and `x.is_empty()` or `x.has_zero()` |
| See whether any step may have divided by zero | `x.may_divide_by_zero` |
| Work out a formula | `line.evaluate(Formula.parse("1 / (x^2 - y)"), values)` |
| Narrow the inputs of equations | `line.narrow(equations, values)`, which is none if it finds that there's no solution |

One operation returns only the cells that hold a true result. A formula of several steps may return more, since each step is widened, and a name that's used twice counts as two numbers. In the same way, narrowing never removes a solution, but what it leaves needn't be one. It tries each cell of each name by itself, unless you pass `:quick` as a third argument.

A fraction's two parts have to fit in 63 bits, and a line can have up to 16,383 fractions. Anything larger is refused, and never rounded.

## Speed
There are two tables, for sums and for products. They only have entries for points, and only for one in four pairs of those, since the rest follow by swapping, negating or inverting. An operation looks up two entries for each pair of ranges, and adds the bits between them to its result as a mask. These times are from bench/main.stet, on one x86-64 core:

| Line | Cells | Tables | Building them | Add, multiply: 1 range each | 4 ranges each | The most ranges |
|-|-:|-:|-:|-:|-:|-:|
| `NumberLine<1>` | 63 | 640 B | 0.02 ms | 11, 35 ns | 95, 170 ns | 6, 10 µs |
| `NumberLine<4>` | 255 | 10 KB | 0.1 ms | 18, 62 ns | 280, 350 ns | 110, 180 µs |
| `NumberLine<64>` | 4,095 | 2.6 MB | 15 ms | 140, 490 ns | 1.1, 1.6 µs | 32, 47 ms |

Narrowing a small equation in two names took 0.5 ms with 255 cells, and 60 ms with 4,095. On the largest line, the tables took 2.7 GB and 13 s, and the same equation 51 s, or 0.3 ms with `:quick`.

## What's proved and what's tested
These are proved, for calls that return. Those about sets are proved for a few sizes of line, and not for all at once.
- The sums and products of fractions that the tables are built from never overflow, and they and their comparisons with a point are exact.
- Adding a run of cells to a bit set changes just those bits. Union, intersection and negation of bit sets are exact.
- Each call in the Calculate row flags its result exactly when an operand was flagged, or it divides by a set that has zero's cell.

The compiler also checks that `add`, `multiply` and `divide` don't allocate, as the benchmark builds them.

The main promises are only tested:
- **No true result is missed, no needless cell is added, and the ends are right.** The four operations are compared with a plain model that has no tables, on every two cells of three lines, and on generated lines and sets. Exact results for sample numbers are checked too.
- **Narrowing loses no solution, and adds no value.** For one operation, it's compared with the model. For generated pairs of equations, a planted solution has to survive.
- Completing the points, reading and writing text, and the flags of formulas and equations are tested by examples.

That a set belongs to the line is checked whenever it's used, by a 64-bit fingerprint of the line's points.
