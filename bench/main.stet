// Times the tables and the operations on lines of several sizes.

import random
import sorn { Fraction, NumberLine, Range, Uncertain }

// Returns as many fractions as n words have room for: 5/4, 6/4, 7/4 and so on.
fn quarters(words: Int) -> List<Fraction> { List.filled_by(8 * words - 1, i => Fraction(i + 5, 4)) }

fn random_point(edit rng: random.Rng, chosen: [Fraction]) -> Fraction {
  point = chosen[rng.below(chosen.size)]
  magnitude = if rng.below(2) == 0 { point } else { point.reciprocal() }
  if rng.below(2) == 0 { magnitude } else { magnitude.negated() }
}

// Returns 256 sets, each of up to this many ranges.
fn random_sets<n>(line: NumberLine<n>, range_count: Int) -> List<Uncertain<n>> {
  chosen = quarters(n)
  var rng = random.new(1), sets = List<Uncertain<n>>()
  for _ in 0..256 {
    var ends = List<Fraction>()
    for _ in 0..2 * range_count { ends.push(random_point(edit rng, chosen)) }
    ends.sort_with((a, b) => a.is_below(b))
    sets.push(line.cover(ends.chunks(2).map(pair => Range(:closed(pair[0]), :closed(pair[1])))))
  }

  sets
}

// Returns the set with the most ranges, which has every point and no gap.
fn every_point<n>(line: NumberLine<n>) -> Uncertain<n> {
  positive = (quarters(n) + [Fraction(1)]).flat_map(x => [x, x.reciprocal()])
  line.cover((positive + positive.map(x => x.negated()) + [Fraction(0)]).map(x => Range.point(x)))
}

// Returns the mean time of an operation on every two of the sets.
fn time_pairs<n>(
  sets: [Uncertain<n>],
  operate: fn(Uncertain<n>, Uncertain<n>) -> Uncertain<n>,
) -> Text {
  start = Clock.monotonic()
  var calls = 0, zeros = 0
  while Clock.monotonic() - start < 200ms {
    for a in sets {
      for b in sets { zeros += Int(operate(a, b).has_zero()) }
    }

    calls += sets.size * sets.size
  }

  // The count is printed so that the work can't be optimized away.
  nanoseconds = 1_000 * (Clock.monotonic() - start).micros() / calls
  "{nanoseconds.with_commas()} ns ({100 * zeros / calls}% have 0)"
}

fn report<n>() {
  start = Clock.monotonic()
  line = NumberLine<n>(quarters(n))
  elapsed = Clock.monotonic() - start
  Console.print(
    "{64 * n - 1} cells: {line.table_bytes().with_commas()} bytes of tables in {elapsed}"
  )
  cases: List<(Str, List<Uncertain<n>>)> = [
    ("1 range", random_sets(line, 1)),
    ("4 ranges", random_sets(line, 4)),
    ("every point", [every_point(line)]),
  ]

  for (name, sets) in cases {
    add = time_pairs(sets, (a, b) => line.add(a, b))
    multiply = time_pairs(sets, (a, b) => line.multiply(a, b))
    divide = time_pairs(sets, (a, b) => line.divide(a, b))
    Console.print("  {name}: add {add}, multiply {multiply}, divide {divide}")
  }
}

fn main() {
  report<1>()
  report<4>()
  report<64>()
}
