// What the programs in this folder share. Each is a test that needs optimized code, so a script in
// test/ builds it and runs it.

import sorn { Effort, Equation, Fraction, NumberLine, Uncertain }
import tasks

pub type Values<n> = Map<Text, Uncertain<n>>

// Its exact points are the whole numbers up to 8n, with their negatives and reciprocals.
pub fn whole_line<n>() -> NumberLine<n> {
  NumberLine<n>(List.filled_by(8 * n - 1, i => Fraction(i + 2)))
}

// Gives the same set to each of the names, which are separated by spaces.
pub fn all_of<n>(names: Str, set: Uncertain<n>) -> Values<n> {
  Map.of_pairs(names.words().map(name => (copy name, set)))
}

// Prints how long the work took, or panics if it needs more CPU time than the limit.
pub fn run_within<T: Owned + Copy, E: Owned + Copy>(
  limit: Duration,
  what: Str,
  work: fn() -> T fails E,
) -> T {
  start = Clock.monotonic()
  answer = tasks.isolated(
    limits: tasks.Limits { cpu: :total(limit) },
    () => work(),
  ) catch tasks.StopReport(report) {
    Log.line("{what}: {report}")
    panic("the work didn't finish")
  }

  Console.print("{what}: {Clock.monotonic() - start}")
  answer
}

// The equations are separated by semicolons.
pub fn narrow_within<n>(
  limit: Duration,
  line: NumberLine<n>,
  equations: Str,
  values: Values<n>,
  effort: Effort = :thorough,
) -> Values<n>? {
  parsed = equations.split(';').map(text => Equation.parse(text))
  what = "{effort} narrowing of {equations.first_bytes(60)}"
  run_within(limit, what, () => line.narrow(parsed, values, effort))
}
