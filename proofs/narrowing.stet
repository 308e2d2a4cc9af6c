// Why running a step backward loses no solution.

part of sorn

proof fn results_are_given(line: Points, operator: Operator) {
  claim every x: Rational {
    every y: Rational {
      if operator.of(x, y) is some(z) {
        gives(line, line.cell(x), operator, line.cell(y), line.cell(z))
      }
    }
  }
}

proof fn sums_are_undone(line: Points, x: Rational, y: Rational) {
  spec (sum, difference) = (x.plus(y), x.plus(y.negated()))

  claim line.cell(sum.plus(y.negated())) == line.cell(x)
    and line.cell(difference.plus(y)) == line.cell(x)
  claim line.cell(sum.plus(x.negated())) == line.cell(y)
    and line.cell(x.plus(difference.negated())) == line.cell(y)

  rational.subtracting_undoes_adding(x, y)
  scale.cells_rise(line.line(), difference.plus(y), x)
  scale.cells_rise(line.line(), sum.plus(x.negated()), y)
  scale.cells_rise(line.line(), x.plus(difference.negated()), y)
}

proof fn products_are_undone(line: Points, x: Rational, y: Rational) {
  spec quotient = x.times(y.reciprocal())

  claim y.times(x) == x.times(y) and y.times(quotient) == quotient.times(y)
  claim if y.above != 0 {
    line.cell(x.times(y).times(y.reciprocal())) == line.cell(x)
      and line.cell(quotient.times(y)) == line.cell(x)
  }

  if y.above != 0 {
    rational.dividing_undoes_multiplying(x, y)
    scale.cells_rise(line.line(), x.times(y).times(y.reciprocal()), x)
    scale.cells_rise(line.line(), quotient.times(y), x)
  }
}

// The squares of positive numbers are in the order of those numbers' cells.
proof fn squares_rise(line: Points, x: Rational, y: Rational) {
  require 0 < line.cell(x) < line.cell(y)
  claim line.cell(x.times(x)) <= line.cell(y.times(y))

  scale.cells_rise(line.line(), x, y)
  law.rises(:multiplication, y, y, x, x)
  scale.cells_rise(line.line(), x.times(x), y.times(y))
}

// True if the squares of all the numbers up to this positive cell are below the cell `limit`.
spec fn squares_are_below(line: Points, cell: Int, limit: Int) -> Bool {
  every x: Rational {
    if 0 < line.cell(x) <= cell { line.cell(x.times(x)) < limit }
  }
}

// True if the squares of all the numbers from this positive cell on are above the cell `limit`.
spec fn squares_are_above(line: Points, cell: Int, limit: Int) -> Bool {
  every x: Rational {
    if cell <= line.cell(x) { line.cell(x.times(x)) > limit }
  }
}

proof fn squares_bound_others(line: Points, cell: Int, squares: Run) {
  require cell > 0, line.has_cell(cell)
  require every x: Rational {
    if line.cell(x) == cell { squares.has(line.cell(x.times(x))) }
  }

  claim squares_are_below(line, cell, squares.last + 1)
    and squares_are_above(line, cell, squares.first - 1)

  member = line.line().member(cell)
  prove every x: Rational {
    if 0 < line.cell(x) < cell { line.cell(x.times(x)) <= squares.last }
  } by {
    squares_rise(line, x, member)
  }

  prove every x: Rational {
    if cell < line.cell(x) { line.cell(x.times(x)) >= squares.first }
  } by {
    squares_rise(line, member, x)
  }
}
