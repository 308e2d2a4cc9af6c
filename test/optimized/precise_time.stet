// Times the precise effort on a line of 4,095 cells, within limits on CPU time. Those of 2 seconds
// are requirements, and the others are about ten times what the work takes.

import sorn { Equation, Formula, Fraction, NumberLine, Range, Uncertain }
import ./support { Values, all_of, run_within, whole_line }

type Line = NumberLine<64>

// Narrows an equation, or evaluates a formula.
fn run(line: Line, text: Str, values: Values<64>) {
  if text.contains("=") {
    _ = line.narrow([Equation.parse(text)], values, :precise) else panic("a solution was lost")
  } else {
    _ = line.evaluate(Formula.parse(text), values, :precise)
  }
}

// Each of the names has the same set.
fn time(limit: Duration, line: Line, text: Str, names: Str, set: Uncertain<64>) {
  values = all_of(names, set)
  what = "{text.first_bytes(40)} in {line.text(set).first_bytes(20)}"
  run_within(limit, what, () => run(line, text, values))
}

fn twenty_names(line: Line) {
  names = List.filled_by(20, i => "x{i}")
  for range in ["[1, 20]", "[-1/511, 509]"] {
    for text in [" + ", " * ", " / ", "^64 - 1/"].map(between => names.join(between)) {
      time(2s, line, text, names.join(" "), line.read(range))
    }
  }
}

fn resistors(line: Line) {
  // Of all the ranges that are within 10%, these have the most cells.
  for range in ["[419, 512]", "[1/512, 1/419]"] {
    time(2s, line, "a*b/(a+b) + c*d/(c+d)", "a b c d", line.read(range))
  }

  wide = line.read("[1, 512]")
  time(2s, line, "a*b/(a+b)", "a b", wide)
  time(2s, line, "a*b/(a+b) = 75", "a b", wide)
  time(10s, line, "a*b*c/(a*b + b*c + a*c)", "a b c", wide)
}

fn scattered_sets(line: Line) {
  wholes = line.cover(List.filled_by(512, i => Range.point(Fraction(i + 1))))
  time(10s, line, "a*b/(a+b)", "a b", wholes)
  time(15s, line, "a + b = c", "a b c", wholes)
}

fn huge_powers(line: Line) {
  for power in ["a^{u64.max_value()}", "(((((((a + 1/3)^64)^64)^64)^64)^64)^64)^64"] {
    time(1s, line, "{power} - a", "a", line.read("[-512, 512]"))
    time(20s, line, "{power} = b", "a b", line.read("[1, inf)"))
  }
}

fn main() {
  line = whole_line<64>()
  twenty_names(line)
  resistors(line)
  scattered_sets(line)
  huge_powers(line)
}
