// Narrowing that takes many rounds, compared with narrowing one equation at a time. Each of those
// calls starts afresh, so none can be misled by what an earlier round found.

import random
import sorn { Effort, Equation, Uncertain }
import ./fixture { Fixture, read_equations }
import ./model { Piece, ratio }

type Values<n> = Map<Text, Uncertain<n>>

fn one_at_a_time<n>(
  fixture: Fixture<n>,
  equations: [Equation],
  take values: Values<n>,
  effort: Effort,
) -> Values<n>? {
  loop {
    before = values
    for equation in equations { values = try fixture.line.narrow([equation], values, effort) }
    if values == before { return values }
  }
}

// Returns nearly all the whole numbers, or nearly all the pieces.
fn with_holes(edit rng: random.Rng, pieces: [Piece]) -> List<Piece> {
  only_wholes = rng.below(3) > 0
  var chosen = List<Piece>()
  for piece in pieces {
    is_whole = piece.is_point() and piece.low.below == 1
    if (is_whole or not only_wholes) and rng.below(if only_wholes { 60 } else { 8 }) > 0 {
      chosen.push(piece)
    }
  }

  chosen
}

fn any_values<n>(edit rng: random.Rng, fixture: Fixture<n>) -> Values<n> {
  var values = Values<n>()
  for name in "w x y z".words() {
    values[name] = fixture.set(with_holes(edit rng, fixture.pieces))
  }

  values["d"] = fixture.line.read(["1", "1 or 7", "[1, 2]", "-2 or 3 or 5"][rng.below(4)])
  values
}

test "quick narrowing of a loop leaves what its operations do in turn" (seed: u64) {
  fixture = Fixture<8>(List.filled_by(63, i => ratio(i + 2)))
  var rng = random.new(seed)
  shift = ["y = x + d", "y = d - x", "x = y - d", "x = d + y"][rng.below(4)]
  back = ["y = x", "y = -x", "w = 1/x; w = 1/y"][rng.below(3)]
  other =
    ["z = x * w", "z = x / y", "x = z * z", "x + w = z", "z - y = w", "w / z = x"][rng.below(6)]
  equations = read_equations("{shift}; {back}; {other}")
  values = any_values(edit rng, fixture)
  expect fixture.line.narrow(equations, values, :quick)
    == one_at_a_time(fixture, equations, values, :quick)
}

// A `seed` parameter would get 200 values, and tests aren't optimized. That many loops of exact
// arithmetic come too near the limit on a test's time, so this has 32 seeds of its own.
test "precise narrowing of a loop leaves what thorough and each equation do in turn" {
  seed = u64(each(0..32))
  fixture = Fixture<4>(List.filled_by(31, i => ratio(i + 2)))
  var rng = random.new(seed)
  shift = ["99*y = 99*x + 99*d", "99*d - 99*x = 99*y", "x + 99 - y = 99 + d"][rng.below(3)]
  back = ["y = x", "99*y = -99*x", "99*y^2 = 99*x^2"][rng.below(3)]
  other = ["99*z = 99*x*d", "99/z = 99/y", "99*x*x = 99*x + 99*z", "d = d"][rng.below(4)]
  equations = read_equations("{shift}; {back}; {other}")
  values = any_values(edit rng, fixture)
  expect fixture.line.narrow(equations, values, :precise)
    == precisely_in_turn(fixture, equations, values)
}

fn precisely_in_turn<n>(
  fixture: Fixture<n>,
  equations: [Equation],
  take values: Values<n>,
) -> Values<n>? {
  loop {
    before = values
    values =
      try one_at_a_time(fixture, equations, try fixture.line.narrow(equations, values), :precise)
    if values == before { return values }
  }
}
