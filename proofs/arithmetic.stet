// Why the two tables give the true results of every operation.

part of sorn

proof fn result_is_given(line: Points, x: Rational, operator: Operator, y: Rational) {
  claim if operator.of(x, y) is some(z) {
    gives(line, line.cell(x), operator, line.cell(y), line.cell(z))
  }
}

proof fn sums_are_true(line: Points, sums: Operation) {
  require sums.scale == line.line()
  claim every x: Rational {
    every y: Rational {
      sums.gives(0, line.cell(x), line.cell(y), line.cell(x.plus(y)))
    }
  }

  claim every i: Int {
    every j: Int {
      every cell: Int {
        if sums.gives(0, i, j, cell) { gives(line, i, :add, j, cell) }
      }
    }
  } by {
    prove every x: Rational {
      every y: Rational {
        gives(
          line,
          sums.scale.cell(x),
          :add,
          sums.scale.cell(y),
          sums.scale.cell(sums.scale.law.of(x, y)),
        )
      }
    }
  }
}

proof fn differences_are_sums(line: Points) {
  claim every i: Int {
    every j: Int {
      every cell: Int {
        if gives(line, i, :add, j, cell) { gives(line, i, :subtract, -j, cell) }
      }
    }
  } by {
    prove every x: Rational {
      every y: Rational {
        gives(line, line.cell(x), :subtract, -line.cell(y), line.cell(x.plus(y)))
      }
    } by {
      points.cell_of_negative(line, y)
    }
  }
}

proof fn products_are_found(line: Points, products: Operation, x: Rational, y: Rational) {
  spec (i, j, cell) = (line.cell(x), line.cell(y), line.cell(x.times(y)))

  require products.scale == line.positive()

  claim sign(cell) == sign(i) * sign(j)
  claim if cell != 0 {
    products.gives(line.rising.size, max(i, -i), max(j, -j), max(cell, -cell))
  }

  if cell != 0 {
    unfold products.scale.law.of(x.abs(), y.abs())
    points.cell_of_negative(line, y)
    points.cell_of_negative(line, x.times(y))
    points.cell_of_positive(line, x.abs())
  }
}

spec fn gives_for_any_signs(line: Points, i: Int, j: Int, cell: Int) -> Bool {
  gives(line, i, :multiply, j, cell)
    and gives(line, -i, :multiply, -j, cell)
    and gives(line, i, :multiply, -j, -cell)
    and gives(line, -i, :multiply, j, -cell)
}

proof fn product_is_true(line: Points, x: Rational, y: Rational) {
  spec half = line.positive()
  spec one = line.rising.size

  require x.above > 0, y.above > 0

  claim gives_for_any_signs(
    line,
    half.cell(x) + one,
    half.cell(y) + one,
    half.cell(half.law.of(x, y)) + one,
  )

  unfold half.law.of(x, y)
  rational.product_of_negatives(x, y)
  points.cell_of_positive(line, x.times(y))
  points.cell_of_negative(line, x)
  points.cell_of_negative(line, y)
  result_is_given(line, x, :multiply, y)
  result_is_given(line, x.negated(), :multiply, y)
  result_is_given(line, x, :multiply, y.negated())
  result_is_given(line, x.negated(), :multiply, y.negated())
}

proof fn products_are_true(line: Points, products: Operation) {
  require products.scale == line.positive()
  claim every i: Int {
    every j: Int {
      every cell: Int {
        if products.gives(line.rising.size, i, j, cell) { gives_for_any_signs(line, i, j, cell) }
      }
    }
  } by {
    half = products.scale
    one = line.rising.size
    prove every x: Rational {
      every y: Rational {
        if x.above > 0 and y.above > 0 {
          gives_for_any_signs(
            line,
            half.cell(x) + one,
            half.cell(y) + one,
            half.cell(half.law.of(x, y)) + one,
          )
        }
      }
    } by {
      product_is_true(line, x, y)
    }
  }
}

// `above` has the positive products, and `below` the magnitudes of the negative ones.
proof fn signs_are_covered<n>(
  line: NumberLine<n>,
  a: Uncertain<n>,
  b: Uncertain<n>,
  above: Cells<n>,
  below: Cells<n>,
) {
  require every cell: Int {
    above.holds(cell)
      == (has_product(line, a, 1, b, 1, cell) or has_product(line, a, -1, b, -1, cell))
  }

  require every cell: Int {
    below.holds(cell)
      == (has_product(line, a, 1, b, -1, cell) or has_product(line, a, -1, b, 1, cell))
  }

  claim every x: Rational {
    every y: Rational {
      if line.has(a, x) and line.has(b, y) and x.above != 0 and y.above != 0 {
        above.holds(line.points.cell(x.times(y))) or below.holds(-line.points.cell(x.times(y)))
      }
    }
  } by {
    products_are_found(line.points, line.products, x, y)
  }

  claim every cell: Int {
    if above.holds(cell) { line.has_result_in(cell, a, :multiply, b) }
  }

  claim every cell: Int {
    if below.holds(-cell) { line.has_result_in(cell, a, :multiply, b) }
  }

  products_are_true(line.points, line.products)
}

spec fn has_product<n>(
  line: NumberLine<n>,
  a: Uncertain<n>,
  a_sign: Int,
  b: Uncertain<n>,
  b_sign: Int,
  cell: Int,
) -> Bool {
  any i: Int {
    any j: Int {
      i > 0
        and a.cells.holds(a_sign * i)
        and j > 0
        and b.cells.holds(b_sign * j)
        and line.products.gives(line.points.rising.size, i, j, cell)
    }
  }
}

proof fn zero_is_a_product<n>(line: NumberLine<n>, a: Uncertain<n>, b: Uncertain<n>) {
  require a.cells.holds(0) or b.cells.holds(0)
  require any i: Int { a.cells.holds(i) }, any j: Int { b.cells.holds(j) }
  claim if line.fits(a) and line.fits(b) { line.has_result_in(0, a, :multiply, b) }

  zero_times_anything(line.points)
}

proof fn zero_times_anything(line: Points) {
  claim every cell: Int {
    if line.has_cell(cell) {
      gives(line, 0, :multiply, cell, 0) and gives(line, cell, :multiply, 0, 0)
    }
  } by {
    x = line.line().member(cell)
    result_is_given(line, rational.whole(0), :multiply, x)
  }
}

proof fn quotients_are_products(line: Points) {
  claim every i: Int {
    every j: Int {
      every cell: Int {
        if j != 0 and gives(line, i, :multiply, j, cell) {
          gives(line, i, :divide, mirrored(line, j), cell)
        }
      }
    }
  } by {
    prove every x: Rational {
      every y: Rational {
        if y.above != 0 {
          gives(line, line.cell(x), :divide, mirrored(line, line.cell(y)), line.cell(x.times(y)))
        }
      }
    } by {
      points.cell_of_reciprocal(line, y)

      // Multiplying by y is dividing by its reciprocal.
      result_is_given(line, x, :divide, y.reciprocal())
    }
  }
}
