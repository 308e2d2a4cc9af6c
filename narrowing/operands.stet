// Running one of the four operations backward, from its result to an operand.

part of sorn

// Returns the values that give one of `results` with some value of `right`.
fn NumberLine.left_operands<n>(
  self,
  operator: Operator,
  right: Uncertain<n>,
  results: Uncertain<n>,
) -> Uncertain<n> {
  claim every x: Rational {
    every y: Rational {
      if @has(right, y) and operator.of(x, y) is some(z) and @has(results, z) { @has(result, x) }
    }
  } by {
    sums_are_undone(@points, x, y)
    products_are_undone(@points, x, y)
  }

  match operator {
    :add => @apply_in_cheaper_order(:subtract, results, right)
    :subtract => @apply_in_cheaper_order(:add, results, right)
    :multiply => @factors(results, right)
    :divide => @apply_in_cheaper_order(:multiply, results, right.without_zero())
  }
}

// Returns the values that give one of `results` with some value of `left`.
fn NumberLine.right_operands<n>(
  self,
  operator: Operator,
  left: Uncertain<n>,
  results: Uncertain<n>,
) -> Uncertain<n> {
  claim every x: Rational {
    every y: Rational {
      if @has(left, x) and operator.of(x, y) is some(z) and @has(results, z) { @has(result, y) }
    }
  } by {
    sums_are_undone(@points, x, y)
    products_are_undone(@points, x, y)
  }

  match operator {
    :add => @apply_in_cheaper_order(:subtract, results, left)
    :subtract => @apply_in_cheaper_order(:subtract, left, results)
    :multiply => @factors(results, left)
    :divide => @factors(left, results).without_zero()
  }
}

// Returns the values that make one of `products` when they're multiplied by some value of `other`.
// Division alone would lose solutions, since anything times zero is zero.
fn NumberLine.factors<n>(self, products: Uncertain<n>, other: Uncertain<n>) -> Uncertain<n> {
  claim every x: Rational {
    every y: Rational {
      if @has(other, y) and @has(products, x.times(y)) { @has(result, x) }
    }
  } by {
    products_are_undone(@points, x, y)
  }

  if products.has_zero() and other.has_zero() {
    @everything()
  } else {
    @apply_in_cheaper_order(:divide, products, other)
  }
}

fn Uncertain.without_zero<n>(self) -> Uncertain<n> {
  Uncertain { ..self, cells: @cells.without(Cells<n>.of(zero)) }
}

// Is like `apply`, but puts the set with fewer runs first, since an operation reads all the words
// of its second set again for each run of its first.
fn NumberLine.apply_in_cheaper_order<n>(
  self,
  operator: Operator,
  a: Uncertain<n>,
  b: Uncertain<n>,
) -> Uncertain<n> {
  claim @has_all_results(result, a, operator, b)

  if a.cells.run_count() <= b.cells.run_count() { return @apply(operator, a, b) }
  match operator {
    :add | :multiply => @apply_swapped(operator, a, b)
    :subtract => @apply_swapped(:add, a, @negate(b))
    :divide => @apply_swapped(:multiply, a, @reciprocal(b))
  }
}

fn NumberLine.apply_swapped<n>(
  self,
  operator: Operator,
  a: Uncertain<n>,
  b: Uncertain<n>,
) -> Uncertain<n> {
  require operator is :add | :multiply
  claim every x: Rational {
    every y: Rational {
      if @has(a, x) and @has(b, y) and operator.of(x, y) is some(z) { @has(result, z) }
    }
  } by {
    prove operator.of(x, y) == operator.of(y, x)
  }

  @apply(operator, b, a)
}
