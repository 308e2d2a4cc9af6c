import random

// Returns this many draws from the points between -64 and 64, which have cells up to 254.
fn any_points(edit rng: random.Rng, count: Int) -> Cells<8> {
  var cells = Cells<8>.empty()
  for _ in 0..count { cells.add(Run.single(2 * (rng.below(255) - 127))) }
  cells
}

test "solving again gives what solving afresh does" (unknown: Role, operator: Operator, seed: u64) {
  line = NumberLine<8>(List.filled_by(63, i => Fraction(i + 2)))
  var rng = random.new(seed), memory = Memory<8>()
  var a = any_points(edit rng, 50), b = any_points(edit rng, 50)
  for _ in 0..20 {
    wanted = if rng.below(4) == 0 { any_points(edit rng, 5) } else { line.everything().cells }
    (first, second) = unknown.others()
    everywhere = Relation { operator, left: wanted, right: wanted, result: wanted }
    relation = everywhere.having(first, a).having(second, b)
    expect line.solve_by_changes(relation, unknown, 0, edit memory)
      == line.solve_by_pairs(relation, unknown)

    // Sets mostly shrink, but they grow back after a trial.
    a = a.without(any_points(edit rng, 10)).union(any_points(edit rng, 1))
    b = b.without(any_points(edit rng, 10)).union(any_points(edit rng, 1))
  }
}
