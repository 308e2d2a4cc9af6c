// Why running a step backward loses no solution.

part of sorn

proof fn results_are_given(line: Points, operator: Operator) {
  claim every x: Rational {
    every y: Rational {
      if operator.of(x, y) is some(z) {
        gives(line, line.cell(x), operator, line.cell(y), line.cell(z))
      }
    }
  }
}

proof fn sums_are_undone(line: Points, x: Rational, y: Rational) {
  spec (sum, difference) = (x.plus(y), x.plus(y.negated()))

  claim line.cell(sum.plus(y.negated())) == line.cell(x)
    and line.cell(difference.plus(y)) == line.cell(x)
  claim line.cell(sum.plus(x.negated())) == line.cell(y)
    and line.cell(x.plus(difference.negated())) == line.cell(y)

  rational.subtracting_undoes_adding(x, y)
  scale.cells_rise(line.line(), difference.plus(y), x)
  scale.cells_rise(line.line(), sum.plus(x.negated()), y)
  scale.cells_rise(line.line(), x.plus(difference.negated()), y)
}

proof fn products_are_undone(line: Points, x: Rational, y: Rational) {
  spec quotient = x.times(y.reciprocal())

  claim y.times(x) == x.times(y) and y.times(quotient) == quotient.times(y)
  claim if y.above != 0 {
    line.cell(x.times(y).times(y.reciprocal())) == line.cell(x)
      and line.cell(quotient.times(y)) == line.cell(x)
  }

  if y.above != 0 {
    rational.dividing_undoes_multiplying(x, y)
    scale.cells_rise(line.line(), x.times(y).times(y.reciprocal()), x)
    scale.cells_rise(line.line(), quotient.times(y), x)
  }
}
