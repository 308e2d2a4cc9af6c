// Narrows equations that go round and round, ruling out a point or two each time, within limits on
// CPU time. Those of 10 seconds are requirements.

import sorn { Effort, Equation, Fraction, NumberLine, Uncertain }
import tasks

// Its exact points are the whole numbers up to 8n, with their negatives and reciprocals.
fn whole_line<n>() -> NumberLine<n> {
  NumberLine<n>(List.filled_by(8 * n - 1, i => Fraction(i + 2)))
}

// Returns every number but the whole numbers that are points.
fn without_wholes<n>(line: NumberLine<n>) -> Uncertain<n> {
  gaps = List.filled_by(16 * n, i => "({i - 8 * n}, {i - 8 * n + 1})")
  line.read("(-inf, {-8 * n}) or {gaps.join(" or ")} or ({8 * n}, inf)")
}

fn all_of<n>(names: Str, set: Uncertain<n>) -> Map<Text, Uncertain<n>> {
  Map.of_pairs(names.words().map(name => (copy name, set)))
}

// The equations are separated by semicolons.
fn expect_within<n>(
  limit: Duration,
  line: NumberLine<n>,
  effort: Effort,
  equations: Str,
  values: Map<Text, Uncertain<n>>,
  expected: Map<Text, Uncertain<n>>?,
) {
  parsed = equations.split(';').map(text => Equation.parse(text))
  start = Clock.monotonic()
  answer = tasks.isolated(
    limits: tasks.Limits { cpu: :total(limit) },
    () => line.narrow(parsed, values, effort),
  ) catch tasks.StopReport(report) {
    Log.line("{effort} narrowing of {equations}: {report}")
    panic("narrowing didn't finish")
  }

  Console.print("{effort} narrowing of {equations}: {Clock.monotonic() - start}")
  if answer != expected { panic("narrowing left the wrong values") }
}

fn equal_reciprocals(line: NumberLine<512>) {
  (every_x, left) = (all_of("x", line.everything()), without_wholes(line))
  expect_within(10s, line, :quick, "1/x = 1/(x+1)", every_x, all_of("x", left))
  beyond = line.read("(-inf, -4096) or (4096, inf)")
  expect_within(10s, line, :thorough, "1/x = 1/(x+1)", every_x, all_of("x", beyond))

  var expected = all_of("x y", left)
  expected["z"] = line.reciprocal(left)
  values = all_of("x y z", line.everything())
  expect_within(10s, line, :quick, "y = x + 1; z = 1/x; z = 1/y", values, expected)
}

fn main() { equal_reciprocals(whole_line<512>()) }
