// What follows from the definition of a cell.

part of scale

pub proof fn point_is_mirrored(scale: Scale, i: Int) {
  require scale.is_valid()
  claim scale.law.covers(scale.point(i))
  claim scale.point(-i) == scale.law.inverse(scale.point(i))
}

pub proof fn points_rise(scale: Scale, i: Int, j: Int) {
  require scale.is_valid(), scale.has_point(i), scale.has_point(j)
  claim order(scale.point(i), scale.point(j)) == sign(i - j)

  unfold scale.is_valid()
  point_is_mirrored(scale, i)
  point_is_mirrored(scale, j)
  point_is_mirrored(scale, 0)
  law.inverting_flips_order(scale.law, scale.point(i), scale.point(j))
  law.inverting_flips_order(scale.law, scale.point(i), scale.point(0))
  law.inverting_flips_order(scale.law, scale.point(0), scale.point(j))
}

// A number compares with each point just as their cells compare.
pub proof fn compares_by_cell(scale: Scale, x: Rational, i: Int) {
  require scale.is_valid(), scale.has_point(i)
  claim order(x, scale.point(i)) == sign(scale.cell(x) - 2 * i)

  compares_through(scale, x, i, scale.rising.size - 1)
}

proof fn compares_through(scale: Scale, x: Rational, i: Int, top: Int) {
  require scale.is_valid(), scale.has_point(i), scale.has_point(top), i <= top
  decreases top - i
  claim order(x, scale.point(i)) == sign(scale.cell_through(x, top) - 2 * i)

  if i < top {
    compares_through(scale, x, i, top - 1)
    points_rise(scale, top, i)
  }
}

pub proof fn cell_of_point(scale: Scale, i: Int) {
  require scale.is_valid(), scale.has_point(i)
  claim scale.cell(scale.point(i)) == 2 * i

  compares_by_cell(scale, scale.point(i), i)
}

// Numbers are in the order of their cells, and only a gap holds two different ones.
pub proof fn cells_rise(scale: Scale, x: Rational, y: Rational) {
  require scale.is_valid()
  claim if scale.cell(x) != scale.cell(y) or scale.cell(x) % 2 == 0 {
    order(x, y) == sign(scale.cell(x) - scale.cell(y))
  }

  between = (min(scale.cell(x), scale.cell(y)) + 1) >> 1
  if scale.has_point(between) {
    compares_by_cell(scale, x, between)

    // A point between the two cells puts x and y in order.
    rational.order_chains(x, scale.point(between), y)
  }
}

pub proof fn cell_of_inverse(scale: Scale, x: Rational) {
  require scale.is_valid(), scale.law.covers(x)
  claim scale.cell(scale.law.inverse(x)) == -scale.cell(x)

  inverse = scale.law.inverse(x)
  between = (min(scale.cell(x), -scale.cell(inverse)) + 1) >> 1
  if scale.has_point(between) {
    compares_by_cell(scale, x, between)
    compares_by_cell(scale, inverse, -between)
    law.inverting_flips_order(scale.law, x, scale.point(between))
  }
}

// Returns the cell itself if it's a gap, and otherwise the gap above it.
pub spec fn gap_from(cell: Int) -> Int {
  if cell % 2 == 0 { cell + 1 } else { cell }
}

// Returns a number that's above x, but only as far as the nearest gap.
pub spec fn Scale.just_above(self, x: Rational) -> Rational {
  opaque

  require @is_valid(), @law.covers(x)
  claim @law.covers(result) and order(x, result) < 0 and @cell(result) == gap_from(@cell(x))

  next = (@cell(x) >> 1) + 1
  above = if @has_point(next) { rational.halfway(x, @point(next)) } else { rational.one_more(x) }
  point_is_mirrored(self, next)
  cells_rise(self, x, above)
  if @has_point(next) {
    compares_by_cell(self, x, next)
    compares_by_cell(self, above, next)
  }

  above
}

pub spec fn Scale.just_below(self, x: Rational) -> Rational {
  opaque

  require @is_valid(), @law.covers(x)
  claim @law.covers(result) and order(result, x) < 0 and @cell(result) == -gap_from(-@cell(x))

  above = @just_above(@law.inverse(x))
  cell_of_inverse(self, x)
  cell_of_inverse(self, above)
  law.inverting_flips_order(@law, @law.inverse(x), above)
  @law.inverse(above)
}

// Every cell holds some number.
pub spec fn Scale.member(self, cell: Int) -> Rational {
  opaque

  require @is_valid(), -@last_cell() <= cell <= @last_cell()
  claim @law.covers(result) and @cell(result) == cell

  i = max(cell >> 1, 1 - @rising.size)
  point_is_mirrored(self, i)
  cell_of_point(self, i)
  if cell == 2 * i { return @point(i) }
  if cell > 2 * i { @just_above(@point(i)) } else { @just_below(@point(i)) }
}
