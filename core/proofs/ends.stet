// Why two entries give just the cells that hold a result for two runs.

part of operation

spec fn lowest_cell(line: Scale, a: Int, b: Int) -> Int {
  if min(a, b) == -line.last_cell() { return -line.last_cell() }
  corner = exact_cell(line, a >> 1, b >> 1)
  if a % 2 == 0 and b % 2 == 0 { corner } else { gap_from(corner) }
}

spec fn is_on(line: Scale, run: Run) -> Bool {
  -line.last_cell() <= run.first <= run.last <= line.last_cell()
}

spec fn highest_for(line: Scale, a: Run, b: Run) -> Int { -lowest_cell(line, -a.last, -b.last) }

spec fn is_in(line: Scale, x: Rational, run: Run) -> Bool {
  line.law.covers(x) and run.has(line.cell(x))
}

proof fn ends_are_right(table: Operation, origin: Int, a: Run, b: Run, run: Run) {
  spec line = table.scale
  spec left = a.shifted(-origin)
  spec right = b.shifted(-origin)

  require is_on(line, left), is_on(line, right)
  require run.first == lowest_cell(line, left.first, right.first) + origin
  require run.last == highest_for(line, left, right) + origin

  claim every cell: Int { run.has(cell) == table.runs_give(origin, a, b, cell) }

  prove every x: Rational {
    every y: Rational {
      if is_in(line, x, left) and is_in(line, y, right) {
        run.has(line.cell(line.law.of(x, y)) + origin)
      }
    }
  } by {
    nothing_is_lower(line, left.first, right.first, x, y)
    inverses_are_mirrored(line, x, y)
    nothing_is_lower(line, -left.last, -right.last, line.law.inverse(x), line.law.inverse(y))
  }

  prove every cell: Int {
    if run.has(cell) { table.runs_give(origin, a, b, cell) }
  } by {
    (x, y) = operands_for(line, left, right, cell - origin)
    prove table.gives(origin, line.cell(x) + origin, line.cell(y) + origin, cell)
  }
}

proof fn inverses_are_mirrored(line: Scale, x: Rational, y: Rational) {
  spec p = line.law.inverse(x)
  spec q = line.law.inverse(y)

  require line.is_valid(), line.law.covers(x), line.law.covers(y)

  claim line.cell(p) == -line.cell(x) and line.cell(q) == -line.cell(y)
  claim line.cell(line.law.of(p, q)) == -line.cell(line.law.of(x, y))

  // Inverting a number negates its cell.
  scale.cell_of_inverse(line, y)
  scale.cell_of_inverse(line, line.law.of(x, y))
}

proof fn nothing_is_lower(line: Scale, a: Int, b: Int, x: Rational, y: Rational) {
  require line.is_valid(), line.law.covers(x), line.law.covers(y)
  require -line.last_cell() <= a <= line.cell(x), -line.last_cell() <= b <= line.cell(y)
  claim lowest_cell(line, a, b) <= line.cell(line.law.of(x, y))

  if min(a, b) > -line.last_cell() {
    (p, q) = (line.point(a >> 1), line.point(b >> 1))
    scale.compares_by_cell(line, x, a >> 1)
    scale.compares_by_cell(line, y, b >> 1)
    law.rises(line.law, x, y, p, q)
    scale.cells_rise(line, line.law.of(x, y), line.law.of(p, q))
  }
}

// Returns a number in the cell that gives less than `bound` when it's combined with `other`. There
// is one if the cell has no lower end, or if that end does.
spec fn small_operand(line: Scale, cell: Int, other: Rational, bound: Rational) -> Rational {
  opaque

  require line.is_valid(),
    -line.last_cell() <= cell <= line.last_cell(),
    line.law.covers(other),
    line.law.covers(bound)
  require cell == -line.last_cell() or order(line.law.of(line.point(cell >> 1), other), bound) < 0
  claim line.law.covers(result) and line.cell(result) == cell
  claim order(line.law.of(result, other), bound) < 0

  limit = line.law.rest(bound, other)
  if cell > -line.last_cell() {
    law.compares_with_rest(line.law, line.point(cell >> 1), bound, other)
    scale.compares_by_cell(line, limit, cell >> 1)
  }

  operand = if line.cell(limit) == cell { line.just_below(limit) } else { line.member(cell) }
  scale.cells_rise(line, operand, limit)
  law.compares_with_rest(line.law, operand, bound, other)
  operand
}

// Returns numbers in cells a and b whose result is in the lowest cell.
spec fn lowest_operands(line: Scale, a: Int, b: Int) -> (Rational, Rational) {
  opaque

  require line.is_valid(), -line.last_cell() <= min(a, b), max(a, b) <= line.last_cell()
  claim line.law.covers(result.0) and line.cell(result.0) == a
  claim line.law.covers(result.1) and line.cell(result.1) == b
  claim line.cell(line.law.of(result.0, result.1)) == lowest_cell(line, a, b)

  (p, q) = (line.point(a >> 1), line.point(b >> 1))
  scale.point_is_mirrored(line, a >> 1)
  scale.point_is_mirrored(line, b >> 1)
  if a % 2 == 0 and b % 2 == 0 {
    scale.cell_of_point(line, a >> 1)
    scale.cell_of_point(line, b >> 1)
    return (p, q)
  }

  is_unbounded = min(a, b) == -line.last_cell()
  bound = if is_unbounded {
    line.member(-line.last_cell())
  } else {
    line.just_above(line.law.of(p, q))
  }

  x = if b == -line.last_cell() { line.member(a) } else { small_operand(line, a, q, bound) }
  law.commutes(line.law, x, q)
  y = small_operand(line, b, x, bound)
  law.commutes(line.law, x, y)
  scale.cells_rise(line, line.law.of(x, y), bound)
  nothing_is_lower(line, a, b, x, y)
  (x, y)
}

// Returns numbers in runs a and b whose result is in the cell. It goes from the lowest result to
// the highest by moving first one operand and then the other, and stops on the way.
spec fn operands_for(line: Scale, a: Run, b: Run, cell: Int) -> (Rational, Rational) {
  opaque

  require line.is_valid(), is_on(line, a), is_on(line, b)
  require lowest_cell(line, a.first, b.first) <= cell <= highest_for(line, a, b)
  claim is_in(line, result.0, a) and is_in(line, result.1, b)
  claim line.cell(line.law.of(result.0, result.1)) == cell

  (low_x, low_y) = lowest_operands(line, a.first, b.first)
  (p, q) = lowest_operands(line, -a.last, -b.last)
  (high_x, high_y) = (line.law.inverse(p), line.law.inverse(q))
  inverses_are_mirrored(line, p, q)
  if cell <= line.cell(line.law.of(high_x, low_y)) {
    return (operand_between(line, low_x, high_x, low_y, cell), low_y)
  }

  law.commutes(line.law, high_x, low_y)
  law.commutes(line.law, high_x, high_y)
  y = operand_between(line, low_y, high_y, high_x, cell)
  law.commutes(line.law, high_x, y)
  (high_x, y)
}

spec fn operand_between(
  line: Scale,
  low: Rational,
  high: Rational,
  other: Rational,
  cell: Int,
) -> Rational {
  opaque

  require line.is_valid(), line.law.covers(low), line.law.covers(high), line.law.covers(other)
  require line.cell(low) <= line.cell(high)
  require line.cell(line.law.of(low, other)) <= cell <= line.cell(line.law.of(high, other))
  claim line.law.covers(result) and line.cell(low) <= line.cell(result) <= line.cell(high)
  claim line.cell(line.law.of(result, other)) == cell

  if line.cell(line.law.of(low, other)) == cell { return low }
  if line.cell(line.law.of(high, other)) == cell { return high }
  target = line.member(cell)
  operand = line.law.rest(target, other)
  scale.cells_rise(line, line.law.of(low, other), target)
  scale.cells_rise(line, line.law.of(high, other), target)
  law.compares_with_rest(line.law, low, target, other)
  law.compares_with_rest(line.law, high, target, other)
  scale.cells_rise(line, low, operand)
  scale.cells_rise(line, high, operand)
  law.inverse_cancels(line.law, other, target)
  scale.cells_rise(line, line.law.of(operand, other), target)
  operand
}
