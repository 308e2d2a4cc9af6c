// Calculates on the largest line that's allowed, whose 65,535 positive cells use every bit of a
// table's entries. It takes about 3 GB of memory.

import sorn { Equation, Formula, Fraction, NumberLine, Range, Uncertain }
import ./support { whole_line }

// The line's highest point.
const highest = 16_384

// Returns the point or the gap that holds above / below, both of which are positive.
fn piece(above: Int, below: Int) -> Text {
  if above >= below {
    whole = above / below
    if above > highest * below { return "({highest}, inf)" }
    return if above % below == 0 { "{whole}" } else { "({whole}, {whole + 1})" }
  }

  parts = below / above
  if below > highest * above { return "(0, 1/{highest})" }
  if below % above == 0 { "1/{parts}" } else { "(1/{parts + 1}, {Fraction(1, parts)})" }
}

fn check(what: Str, actual: Str, expected: Str) {
  if actual != expected { panic("{what} gave {actual}, and not {expected}") }
}

// The set of all the points has the most ranges that there can be, but for one.
fn check_decimals(line: NumberLine<2_048>) {
  var points: List<Range> = [Range.point(Fraction(0))]
  for whole in 1..=highest {
    for value in [Fraction(whole), Fraction(1, whole)] {
      points.extend([Range.point(value), Range.point(value.negated())])
    }
  }

  x = line.cover(points)
  wholes = List.filled_by(highest, i => i + 1)
  below = wholes.reversed().map(whole => "{-whole}").join(" or ")
  above = wholes.map(whole => "{whole}").join(" or ")
  check("0 places", line.decimal_text(x, 0), "{below} or (-1, 0) or 0 or (0, 1) or {above}")

  text = line.decimal_text(x, 18)
  check("the ranges in 18 places", "{text.split_text(" or ").size}", "{4 * highest - 1}")
  if line.intersection(line.read(text), x) != x { panic("18 places lost a point") }
}

fn main() {
  line = whole_line<2_048>()
  check_decimals(line)

  // These reach the first and last rows of both tables, and both sides of each power of two.
  var wholes: List<Int> = [1, 3, 100, 200, 5_000, 12_345]
  for bits in 1..=14 { wholes.extend([(1 << bits) - 1, 1 << bits]) }
  points = wholes.flat_map(whole => [(whole, 1), (1, whole)])
  for (a, b) in points {
    for (c, d) in points {
      (x, y) = (line.number(Fraction(a, b)), line.number(Fraction(c, d)))
      check("{a}/{b} + {c}/{d}", line.text(line.add(x, y)), piece(a * d + c * b, b * d))
      check("{a}/{b} * {c}/{d}", line.text(line.multiply(x, y)), piece(a * c, b * d))
      check("{a}/{b} / {c}/{d}", line.text(line.divide(x, y)), piece(a * d, b * c))
      if a * d > c * b {
        check("{a}/{b} - {c}/{d}", line.text(line.subtract(x, y)), piece(a * d - c * b, b * d))
      }
    }
  }

  var values = Map<Text, Uncertain<2_048>>()
  values["x"] = line.read("(-inf, -16384) or (16000, 16383]")
  far = line.evaluate(Formula.parse("1 / (x + 1)"), values)
  check("1 / (x + 1)", line.text(far), "(-1/16383, 0) or [1/16384, 1/16001)")

  values["x"] = line.everything()
  roots = line.narrow([Equation.parse("x^2 = 16129")], values, :quick) else panic("no roots")
  check("x^2 = 16129", line.text(roots["x"]), "-127 or 127")

  cube_root = line.narrow([Equation.parse("x^3 = -16384")], values, :quick) else panic("no root")
  check("x^3 = -16384", line.text(cube_root["x"]), "(-26, -25)")

  values["x"] = line.read("-1/16384 or 1/4 or [2, 3] or 16384")
  powers = line.evaluate(Formula.parse("x^7"), values)
  check("x^7", line.text(powers), "(-1/16384, 0) or 1/16384 or [128, 2187] or (16384, inf)")

  values["x"] = line.read("[1, 16384]")
  values["y"] = values["x"]
  parallel = line.evaluate(Formula.parse("x*y/(x+y)"), values, :precise)
  check("x*y/(x+y)", line.text(parallel), "(1/4, 8193)")

  values["x"] = line.read("[16000, 16384]")
  exact = line.narrow([Equation.parse("100*x = 1638300")], values, :precise) else panic("no x")
  check("100*x = 1638300", line.text(exact["x"]), "16383")
}
