// Running a power backward, from its result to its base.

part of sorn

// Returns the cells that hold a number, of either sign, whose power is in `results`.
fn NumberLine.roots<n>(
  self,
  results: Cells<n>,
  exponent: Exponent,
  edit powers: Powers,
) -> Cells<n> {
  proved require powers.scale() == @points.positive()
  claim powers.scale() == @points.positive()
  claim every x: Rational {
    if results.holds(@points.cell(x.power(exponent))) { result.holds(@points.cell(x)) }
  } by {
    power_is_given(@points, x, exponent)
  }

  claim every base: Int {
    result.holds(base) == any cell: Int {
      results.holds(cell) and has_power_in(@points, base, exponent, cell)
    }
  }

  proof powers_have_signs(@points, exponent)
  above = @roots_from_zero(results, exponent, edit powers)
  below = if exponent % 2 == 0 {
    above
  } else {
    @roots_from_zero(results.negated(), exponent, edit powers)
  }

  above.union(below.negated())
}

// Returns the roots that aren't negative.
fn NumberLine.roots_from_zero<n>(
  self,
  results: Cells<n>,
  exponent: Exponent,
  edit powers: Powers,
) -> Cells<n> {
  proved require powers.scale() == @points.positive()
  claim powers.scale() == @points.positive()
  claim every base: Int {
    result.holds(base)
      == (base >= 0 and any cell: Int {
        results.holds(cell) and has_power_in(@points, base, exponent, cell)
      })
  }

  proof powers_are_true(@points, exponent)
  var cells = results.intersection(Cells<n>.of(zero))
  positive = results.positive()
  for run in positive.runs() {
    invariant _rest.reads(positive) and powers.scale() == @points.positive()
    invariant every base: Int {
      cells.holds(base)
        == (base >= 0 and any cell: Int {
          cell < max(1, _rest.next_cell())
            and results.holds(cell)
            and has_power_in(@points, base, exponent, cell)
        })
    }

    cells.add(powers.roots_of_run(run, exponent, @points.cell_of_one()))
  }

  cells
}
