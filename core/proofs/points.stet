// Why the completed points are in order, and mirrored around 1.

part of points

proof fn fractions_can_be_sorted(values: [Fraction]) {
  claim every a in values {
    every b in values {
      every c in values { not a.is_below(c) or a.is_below(b) or b.is_below(c) }
    }
  }
}

proof fn deduped_is_rising(values: [Fraction]) {
  require every j in 0..values.size {
    every i in 0..j { order(values[i].value(), values[j].value()) <= 0 }
  }

  decreases values.size
  claim is_rising(values.deduped())
  claim every value in values.deduped() { values.has(value) }

  if values.size > 0 {
    (rest, last) = (values[..values.size - 1], values[values.size - 1])
    deduped_is_rising(rest)
    kept = rest.deduped()
    if kept.size > 0 and kept[kept.size - 1] != last {
      top = kept[kept.size - 1]
      fraction.equal_values_are_equal(top, last)
    }
  }
}

proof fn completed_points_are_mirrored(rising: [Fraction], chosen: [Fraction]) {
  require is_rising(rising)
  require every point: Fraction { rising.has(point) == is_needed(point, chosen) }
  claim line_of(rising).is_valid() and is_mirrored(rising)

  prove rising.has(Fraction(0)) and rising.has(Fraction(1))
  prove every i in 1..rising.size { rising[i].numerator > 0 }

  prove every i in 1..rising.size { has_mirror(rising, i) } by {
    prove is_needed(rising[i].reciprocal(), chosen)
  }

  // The mirrors fall as the points rise, which leaves each just one place to be.
  prove every i in 1..rising.size { mirror(rising, i) == rising.size - i } by {
    mirrors_fall(rising, 1, i)
    mirrors_fall(rising, i, rising.size - 1)
  }
}

// Returns where the reciprocal of point i is.
spec fn mirror(rising: [Fraction], i: Int) -> Int {
  require 0 <= i < rising.size

  rising.find_where(point => point.value() == rising[i].value().reciprocal()) else 0
}

spec fn has_mirror(rising: [Fraction], i: Int) -> Bool {
  0 < i < rising.size
    and rising[i].numerator > 0
    and 0 < mirror(rising, i) < rising.size
    and rising[mirror(rising, i)].value() == rising[i].value().reciprocal()
}

proof fn mirrors_fall(rising: [Fraction], i: Int, j: Int) {
  require is_rising(rising), 1 <= i <= j < rising.size
  require every k in 1..rising.size { has_mirror(rising, k) }
  decreases j - i
  claim mirror(rising, i) - mirror(rising, j) >= j - i

  if i < j {
    mirrors_fall(rising, i, j - 1)
    law.inverting_flips_order(:multiplication, rising[j - 1].value(), rising[j].value())
  }
}

// Returns the outermost cell that has a number on the inner side of this end.
spec fn Points.limit(self, end: End, outward: Int) -> Int {
  match end {
    :closed(value) => @cell(value.value())
    :open(value) => if @cell(value.value()) % 2 == 0 {
      @cell(value.value()) - outward
    } else {
      @cell(value.value())
    }
    :unbounded => outward * @line().last_cell()
  }
}

proof fn range_is_in_run(points: Points, range: Range, x: Rational) {
  require range.has(x)
  claim points.limit(range.low, -1) <= points.cell(x) <= points.limit(range.high, 1)

  if range.low is :closed(a) | :open(a) { scale.cells_rise(points.line(), x, a.value()) }
  if range.high is :closed(b) | :open(b) { scale.cells_rise(points.line(), x, b.value()) }
}

// Returns a number that's in both the range and the cell. If any member of the cell won't do, then
// an end of the range is in that cell, and so are the numbers just inside that end.
spec fn Points.shared(self, within: Range, cell: Int) -> Rational {
  opaque

  require @limit(within.low, -1) <= cell <= @limit(within.high, 1)
  claim within.has(result) and @cell(result) == cell

  line = @line()
  member = line.member(cell)
  if within.has(member) { return member }
  (end, other, outward) = if is_inside(within.low, member, -1) {
    (within.high, within.low, 1)
  } else {
    (within.low, within.high, -1)
  }

  (:closed(value) | :open(value)) = end else never
  edge = value.value()
  inner = range.sample(within.low, within.high)
  scale.cells_rise(line, member, edge)
  prove @cell(edge) == cell
  near = if end is :closed(_) {
    edge
  } else if outward < 0 {
    line.just_above(edge)
  } else {
    line.just_below(edge)
  }

  prove @cell(near) == cell and is_inside(end, near, outward)
  scale.cells_rise(line, inner, edge)
  scale.cells_rise(line, inner, near)
  if other is :closed(far) | :open(far) { rational.order_chains(near, inner, far.value()) }
  if order(near, inner) == outward { near } else { inner }
}

proof fn run_meets_range(points: Points, range: Range, run: Run) {
  require run.first == points.limit(range.low, -1), run.last == points.limit(range.high, 1)
  claim every cell: Int { run.has(cell) == points.meets(range, cell) }

  prove every x: Rational {
    if range.has(x) { run.has(points.cell(x)) }
  } by {
    range_is_in_run(points, range, x)
  }

  prove every cell: Int {
    if run.has(cell) { points.meets(range, cell) }
  } by {
    prove range.has(points.shared(range, cell))
  }
}

pub proof fn point_meets_one_cell(points: Points, value: Fraction) {
  spec point = Range.point(value)

  claim every cell: Int {
    points.meets(point, cell) == (cell == points.cell(value.value()))
  }

  prove every x: Rational {
    if point.has(x) { points.cell(x) == points.cell(value.value()) }
  } by {
    range_is_in_run(points, point, x)
  }
}

// The positive half of the line is the scale for multiplication, shifted so that 1 is its cell 0.
pub proof fn cell_of_positive(points: Points, x: Rational) {
  require x.above > 0
  claim points.cell(x) == points.positive().cell(x) + points.rising.size

  half = points.rising.size / 2
  between = (min(points.cell(x) - 2 * half, points.positive().cell(x)) + 1) >> 1
  if points.positive().has_point(between) {
    prove points.positive().point(between) == points.line().point(between + half)
    scale.compares_by_cell(points.positive(), x, between)
  }
}

// Each side of zero is mirrored around its own 1 or -1.
pub proof fn cell_of_reciprocal(points: Points, x: Rational) {
  claim points.cell(x.reciprocal()) == 2 * points.rising.size * sign(x.above) - points.cell(x)

  if x.above != 0 {
    size = x.abs()
    cell_of_negative(points, x.reciprocal())
    cell_of_positive(points, size)
    scale.cell_of_inverse(points.positive(), size)
  }
}

pub proof fn cells_order_ranges(points: Points, lower: Range, upper: Range, cell: Int) {
  require every x: Rational {
    (if lower.has(x) { points.cell(x) < cell }) and (if upper.has(x) { points.cell(x) >= cell })
  }

  claim lower.is_below(upper)

  prove every x: Rational {
    every y: Rational {
      if lower.has(x) and upper.has(y) { order(x, y) < 0 }
    }
  } by {
    scale.cells_rise(points.line(), x, y)
  }
}

// The two points that `search` ends between are enough to tell the cell of a number's magnitude.
pub proof fn search_finds_cell(points: Points, x: Rational, cell: Int) {
  spec next = (cell + 1) >> 1

  claim if 0 <= next <= points.rising.size
      and (next == 0 or order(points.rising[next - 1].value(), x.abs()) < 0)
      and if cell % 2 == 0 {
        next < points.rising.size and order(points.rising[next].value(), x.abs()) == 0
      } else {
        next == points.rising.size or order(points.rising[next].value(), x.abs()) > 0
      } {
    points.cell(x) == if x.above < 0 { -cell } else { cell }
  }

  if 0 < next <= points.rising.size { scale.compares_by_cell(points.line(), x.abs(), next - 1) }
  if 0 <= next < points.rising.size { scale.compares_by_cell(points.line(), x.abs(), next) }
  scale.cell_of_inverse(points.line(), x)
}
