// Narrows on a line of 4,095 cells, within limits on CPU time. Each is about ten times what the
// work takes, or more.

import sorn { Equation, Fraction, NumberLine, Range, Uncertain }
import tasks

// The exact points are the whole numbers up to this one, with their negatives and reciprocals.
const highest = 512

type Line = NumberLine<64>
type Values = Map<Text, Uncertain<64>>

// The equations are separated by semicolons.
fn narrow_within(limit: Duration, line: Line, equations: Str, values: Values) -> Values? {
  parsed = equations.split(';').map(text => Equation.parse(text))
  tasks.isolated(
    limits: tasks.Limits { cpu: :total(limit) },
    () => line.narrow(parsed, values),
  ) catch tasks.StopReport(report) {
    Log.line("narrowing {equations.first_bytes(40)}: {report}")
    panic("narrowing didn't finish")
  }
}

fn all_of(names: Str, set: Uncertain<64>) -> Values {
  Map.of_pairs(names.words().map(name => (copy name, set)))
}

fn whole_numbers(line: Line) -> Uncertain<64> {
  line.cover(List.filled_by(2 * highest + 1, i => Range.point(Fraction(i - highest))))
}

// They never meet, though the line is too coarse to tell that beyond its last points.
fn parallel_lines(line: Line) {
  values = all_of("x y", line.everything())
  answer = narrow_within(2s, line, "x = y + 1; y = x + 1", values)
  if answer != all_of("x y", line.read("(-inf, -{highest}) or ({highest}, inf)")) {
    panic("parallel lines left the wrong values")
  }
}

fn sum_of_whole_numbers(line: Line) {
  values = all_of("x y z", whole_numbers(line))
  if narrow_within(10s, line, "x + y = z", values) != values { panic("a whole number was lost") }
}

fn main() {
  line = NumberLine<64>(List.filled_by(highest - 1, i => Fraction(i + 2)))
  sum_of_whole_numbers(line)
  parallel_lines(line)
}
