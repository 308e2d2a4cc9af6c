// Why the two tables give the true results of every operation.

part of sorn

proof fn result_is_given(line: Points, x: Rational, operator: Operator, y: Rational) {
  claim if operator.of(x, y) is some(z) {
    gives(line, line.cell(x), operator, line.cell(y), line.cell(z))
  }
}

proof fn sums_are_true(line: Points, sums: Operation) {
  require sums.scale == line.line()
  claim every x: Rational {
    every y: Rational {
      sums.gives(0, line.cell(x), line.cell(y), line.cell(x.plus(y)))
    }
  } by {
    unfold sums.scale.law.of(x, y)
  }

  claim every i: Int {
    every j: Int {
      every cell: Int {
        if sums.gives(0, i, j, cell) { gives(line, i, :add, j, cell) }
      }
    }
  } by {
    unfold sums.gives(0, i, j, cell)
    prove every x: Rational {
      every y: Rational {
        gives(
          line,
          sums.scale.cell(x),
          :add,
          sums.scale.cell(y),
          sums.scale.cell(sums.scale.law.of(x, y)),
        )
      }
    } by {
      unfold sums.scale.law.of(x, y)
      result_is_given(line, x, :add, y)
    }
  }
}

proof fn differences_are_sums(line: Points) {
  claim every i: Int {
    every j: Int {
      every cell: Int {
        if gives(line, i, :add, j, cell) { gives(line, i, :subtract, -j, cell) }
      }
    }
  } by {
    unfold gives(line, i, :add, j, cell)
    prove every x: Rational {
      every y: Rational {
        gives(line, line.cell(x), :subtract, -line.cell(y), line.cell(x.plus(y)))
      }
    } by {
      points.cell_of_negative(line, y)
      result_is_given(line, x, :subtract, y.negated())
    }
  }
}
