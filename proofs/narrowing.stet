// Why running a step backward loses no solution.

part of sorn

proof fn results_are_given(line: Points, operator: Operator) {
  claim every x: Rational {
    every y: Rational {
      if operator.of(x, y) is some(z) {
        gives(line, line.cell(x), operator, line.cell(y), line.cell(z))
      }
    }
  }
}

// The true values of a step and its operands meet its relation, so solving it keeps each of them.
proof fn solving_keeps_values<n>(
  line: NumberLine<n>,
  steps: [Step],
  at: Size,
  sets: [Uncertain<n>],
  relation: Relation<n>,
  unknown: Role,
  kept: Cells<n>,
) {
  require at < steps.size and line.keeps_possible(kept, relation, unknown)
  require steps[at] is :binary(operator, a, b)
    and max(at, max(a, b)) < sets.size
    and relation.operator == operator
    and relation.left == sets[a].cells
    and relation.right == sets[b].cells
    and relation.result == sets[at].cells
  claim every numbers: Numbers {
    if line.has_values(sets, steps, numbers)
        and steps[at] is :binary(_, a, b)
        and true_value(steps, unknown.pick(a, b, at), numbers) is some(value) {
      kept.holds(line.points.cell(value))
    }
  } by {
    if line.has_values(sets, steps, numbers)
        and steps[at] is :binary(_, a, b)
        and true_value(steps, a, numbers) is some(x)
        and true_value(steps, b, numbers) is some(y)
        and true_value(steps, at, numbers) is some(z) {
      results_are_given(line.points, relation.operator)
      (i, j, k) = (line.points.cell(x), line.points.cell(y), line.points.cell(z))
      prove relation.is_met_in(line.points, i, j, k)
    }
  }
}

proof fn sums_are_undone(line: Points, x: Rational, y: Rational) {
  spec (sum, difference) = (x.plus(y), x.plus(y.negated()))

  claim line.cell(sum.plus(y.negated())) == line.cell(x)
    and line.cell(difference.plus(y)) == line.cell(x)
  claim line.cell(sum.plus(x.negated())) == line.cell(y)
    and line.cell(x.plus(difference.negated())) == line.cell(y)

  rational.subtracting_undoes_adding(x, y)
  scale.cells_rise(line.line(), difference.plus(y), x)
  scale.cells_rise(line.line(), sum.plus(x.negated()), y)
  scale.cells_rise(line.line(), x.plus(difference.negated()), y)
}

proof fn products_are_undone(line: Points, x: Rational, y: Rational) {
  spec quotient = x.times(y.reciprocal())

  claim y.times(x) == x.times(y) and y.times(quotient) == quotient.times(y)
  claim if y.above != 0 {
    line.cell(x.times(y).times(y.reciprocal())) == line.cell(x)
      and line.cell(quotient.times(y)) == line.cell(x)
  }

  if y.above != 0 {
    rational.dividing_undoes_multiplying(x, y)
    scale.cells_rise(line.line(), x.times(y).times(y.reciprocal()), x)
    scale.cells_rise(line.line(), quotient.times(y), x)
  }
}
