// Arithmetic on uncertain numbers. Each operation returns just the points and gaps that hold a
// result for some choice of its operands' values.

part of sorn

pub fn NumberLine.negate<n>(self, x: Uncertain<n>) -> Uncertain<n> {
  claim every cell: Int { result.cells.holds(cell) == x.cells.holds(-cell) }
  claim every value: Rational { @has(result, value.negated()) == @has(x, value) } by {
    points.cell_of_negative(@points, value)
  }

  claim result.may_divide_by_zero == x.may_divide_by_zero

  @derived(x.cells.negated(), x, x)
}

pub fn NumberLine.add<n>(self, a: Uncertain<n>, b: Uncertain<n>) -> Uncertain<n> {
  claim @has_all_results(result, a, :add, b)
  claim @has_only_results(result, a, :add, b)
  claim result.may_divide_by_zero == (a.may_divide_by_zero or b.may_divide_by_zero)
  claim never allocates

  var cells = Cells<n>.empty()
  @sums.combine(a.cells, b.cells, 0, edit cells)
  proof sums_are_true(@points, @sums)
  @derived(cells, a, b)
}

pub fn NumberLine.subtract<n>(self, a: Uncertain<n>, b: Uncertain<n>) -> Uncertain<n> {
  claim @has_all_results(result, a, :subtract, b)
  claim @has_only_results(result, a, :subtract, b)
  claim result.may_divide_by_zero == (a.may_divide_by_zero or b.may_divide_by_zero)

  proof differences_are_sums(@points)
  @add(a, @negate(b))
}

pub fn NumberLine.multiply<n>(self, a: Uncertain<n>, b: Uncertain<n>) -> Uncertain<n> {
  claim @has_all_results(result, a, :multiply, b)
  claim if @fits(a) and @fits(b) { @has_only_results(result, a, :multiply, b) }
  claim result.may_divide_by_zero == (a.may_divide_by_zero or b.may_divide_by_zero)
  claim never allocates

  // The table only has positive numbers, so each pair of signs is multiplied by its magnitudes.
  one = @points.cell_of_one()
  (a_above, a_below) = (a.cells.positive(), a.cells.negated().positive())
  (b_above, b_below) = (b.cells.positive(), b.cells.negated().positive())
  var above = Cells<n>.empty(), below = Cells<n>.empty()
  @products.combine(a_above, b_above, one, edit above)
  @products.combine(a_below, b_below, one, edit above)
  @products.combine(a_above, b_below, one, edit below)
  @products.combine(a_below, b_above, one, edit below)
  proof signs_are_covered(self, a, b, above, below)
  if (a.has_zero() and not b.is_empty()) or (b.has_zero() and not a.is_empty()) {
    proof zero_is_a_product(self, a, b)
    above.add(zero)
  }

  @derived(above.union(below.negated()), a, b)
}

// Divides by all of b's values but zero, and flags the result if b has that. It's as tight as a
// table of its own would be, since a reciprocal is never widened.
pub fn NumberLine.divide<n>(self, a: Uncertain<n>, b: Uncertain<n>) -> Uncertain<n> {
  claim @has_all_results(result, a, :divide, b)
  claim if @fits(a) and @fits(b) { @has_only_results(result, a, :divide, b) }
  claim result.may_divide_by_zero == (b.has_zero() or a.may_divide_by_zero or b.may_divide_by_zero)
  claim never allocates

  proof quotients_are_products(@points)
  @multiply(a, @reciprocal(b))
}

pub fn NumberLine.reciprocal<n>(self, x: Uncertain<n>) -> Uncertain<n> {
  claim every value: Rational {
    if value.above != 0 and @has(x, value) { @has(result, value.reciprocal()) }
  } by {
    points.cell_of_reciprocal(@points, value)
  }

  claim if @fits(x) {
    every cell: Int {
      result.cells.holds(cell)
        == (cell != 0 and @points.has_cell(cell) and x.cells.holds(mirrored(@points, cell)))
    }
  }

  claim result.may_divide_by_zero == (x.has_zero() or x.may_divide_by_zero)

  // Each side of zero is mirrored around its own 1 or -1.
  one = @points.cell_of_one()
  var cells = Cells<n>.empty()
  nonzero = x.cells.without(Cells<n>.of(zero))
  for run in nonzero.runs() {
    invariant _rest.reads(nonzero)
    invariant every cell: Int {
      if nonzero.holds(cell) and cell < _rest.next_cell() { cells.holds(mirrored(@points, cell)) }
    }

    invariant if @fits(x) {
      every cell: Int {
        if cells.holds(cell) {
          cell != 0 and @points.has_cell(cell) and x.cells.holds(mirrored(@points, cell))
        }
      }
    }

    prove not nonzero.holds(0) and not run.has(0)
    prove nonzero.holds(run.first) and nonzero.holds(run.last)
    prove every cell: Int {
      if run.has(mirrored(@points, cell)) { nonzero.holds(mirrored(@points, cell)) }
    }

    cells.add(run.negated().shifted(2 * one * run.first.sign()))
  }

  var inverse = @derived(cells, x, x)
  if x.has_zero() { inverse.may_divide_by_zero = true }
  inverse
}

// This is tighter than multiplying x by itself, which lets the two factors differ.
pub fn NumberLine.square<n>(self, x: Uncertain<n>) -> Uncertain<n> {
  claim every value: Rational {
    if @has(x, value) { @has(result, value.times(value)) }
  } by {
    rational.power_is_product(value, 2)
    rational.power_is_product(value, 1)
  }

  claim @has_just_powers(result.cells, x.cells, 2)
  claim result.may_divide_by_zero == x.may_divide_by_zero

  var powers = @powers()
  @power(x, 2, edit powers)
}

inline fn NumberLine.power<n>(
  self,
  x: Uncertain<n>,
  exponent: Exponent,
  edit powers: Powers,
) -> Uncertain<n> {
  proved require powers.scale() == @points.positive()
  claim powers.scale() == @points.positive()
  claim every value: Rational {
    if @has(x, value) { @has(result, value.power(exponent)) }
  } by {
    power_is_given(@points, value, exponent)
  }

  claim @has_just_powers(result.cells, x.cells, exponent)
  claim result.may_divide_by_zero == x.may_divide_by_zero

  proof powers_have_signs(@points, exponent)
  cells = if exponent % 2 == 0 {
    @powers_from_zero(x.cells.union(x.cells.negated()), exponent, edit powers)
  } else {
    above = @powers_from_zero(x.cells, exponent, edit powers)
    above.union(@powers_from_zero(x.cells.negated(), exponent, edit powers).negated())
  }

  @derived(cells, x, x)
}

// Returns the powers of those bases that aren't negative.
inline fn NumberLine.powers_from_zero<n>(
  self,
  bases: Cells<n>,
  exponent: Exponent,
  edit powers: Powers,
) -> Cells<n> {
  proved require powers.scale() == @points.positive()
  claim powers.scale() == @points.positive()
  claim every cell: Int {
    result.holds(cell) == any base: Int {
      base >= 0 and bases.holds(base) and has_power_in(@points, base, exponent, cell)
    }
  }

  proof powers_are_true(@points, exponent)
  var cells = bases.intersection(Cells<n>.of(zero))
  positive = bases.positive()
  for run in positive.runs() {
    invariant _rest.reads(positive) and powers.scale() == @points.positive()
    invariant every cell: Int {
      cells.holds(cell) == any base: Int {
        0 <= base < max(1, _rest.next_cell())
          and bases.holds(base)
          and has_power_in(@points, base, exponent, cell)
      }
    }

    cells.add(powers.of_run(run, exponent, @points.cell_of_one()))
  }

  cells
}
