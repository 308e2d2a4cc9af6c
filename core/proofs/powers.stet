// Why the powers of two points give just the cells that hold a power for a run.

part of powers

spec fn is_positive_half(line: Scale) -> Bool { line.is_valid() and line.law == :multiplication }

spec fn is_on(line: Scale, cell: Int) -> Bool { -line.last_cell() <= cell <= line.last_cell() }

spec fn lowest_power(line: Scale, cell: Int, k: Int) -> Int {
  if cell == -line.last_cell() { return cell }
  if cell % 2 == 0 {
    power_cell(line, cell >> 1, k)
  } else {
    gap_from(power_cell(line, cell >> 1, k))
  }
}

spec fn highest_power(line: Scale, cell: Int, k: Int) -> Int { -lowest_power(line, -cell, k) }

pub proof fn big_power_is_power(base: Int, k: Int) { claim big.power(base, k) == base.power(k) }

proof fn square_is_product(x: Rational) { claim x.power(2) == Law.multiplication.of(x, x) }

pub proof fn power_keeps_order(x: Rational, y: Rational, k: Int) {
  require x.above > 0, y.above > 0, k >= 1, order(x, y) >= 0
  decreases k
  claim order(x.power(k), y.power(k)) == order(x, y)

  rational.power_is_product(x, k)
  if k > 1 {
    power_keeps_order(x, y, k - 1)
    law.rises(:multiplication, x.power(k - 1), x, y.power(k - 1), y)
  }
}

proof fn power_of_inverse(line: Scale, x: Rational, k: Int) {
  require is_positive_half(line), x.above > 0
  claim line.cell(line.law.inverse(x)) == -line.cell(x)
  claim line.cell(line.law.inverse(x).power(k)) == -line.cell(x.power(k))

  unfold line.law.inverse(x.power(k))
  scale.cell_of_inverse(line, x)
}

proof fn power_of_mirrored_point(line: Scale, i: Int, k: Int) {
  require is_positive_half(line)
  claim power_cell(line, -i, k) == -power_cell(line, i, k)

  scale.point_is_mirrored(line, i)
  power_of_inverse(line, line.point(i), k)
}

proof fn power_is_not_below_one(line: Scale, i: Int, k: Int) {
  require is_positive_half(line), i >= 0, line.has_point(i), k >= 1
  claim power_cell(line, i, k) >= 0

  power_keeps_order(line.point(i), line.point(0), k)
  scale.cells_rise(line, line.point(i).power(k), line.point(0).power(k))
  power_of_mirrored_point(line, 0, k)
}

proof fn nothing_is_lower(line: Scale, cell: Int, x: Rational, k: Int) {
  require is_positive_half(line), x.above > 0, k >= 1, -line.last_cell() <= cell <= line.cell(x)
  claim lowest_power(line, cell, k) <= line.cell(x.power(k))

  if cell > -line.last_cell() {
    p = line.point(cell >> 1)
    scale.compares_by_cell(line, x, cell >> 1)
    power_keeps_order(x, p, k)
    scale.cells_rise(line, x.power(k), p.power(k))
  }
}

proof fn small_numbers_shrink(x: Rational, k: Int) {
  require 0 < x.above <= x.below, k >= 1
  decreases k
  claim order(x.power(k), x) <= 0

  rational.power_is_product(x, k)
  if k > 1 {
    small_numbers_shrink(x, k - 1)
    unfold order(x.power(k - 1).times(x), x.power(k - 1))
  }
}

// Returns a number above p whose power is still below the bound. So powers make no jumps.
spec fn slightly_above(p: Rational, k: Int, bound: Rational) -> Rational {
  opaque

  require p.above > 0, bound.above > 0, k >= 1, order(p.power(k), bound) < 0
  decreases k
  claim result.above > 0 and order(result, p) > 0 and order(result.power(k), bound) < 0

  rational.power_is_product(p, k)
  if k == 1 {
    rational.power_is_product(rational.halfway(p, bound), 1)
    return rational.halfway(p, bound)
  }

  // The first k - 1 factors stay below `middle`, and the last below the rest of the bound.
  times = Law.multiplication
  lower = p.power(k - 1)
  unfold times.of(lower, p)
  law.compares_with_rest(times, lower, bound, p)
  middle = rational.halfway(lower, times.rest(bound, p))
  law.compares_with_rest(times, middle, bound, p)
  law.commutes(times, middle, p)
  law.compares_with_rest(times, p, bound, middle)
  (a, b) = (slightly_above(p, k - 1, middle), times.rest(bound, middle))
  x = if order(a, b) <= 0 { a } else { b }
  power_keeps_order(a, x, k - 1)
  rational.order_chains(x.power(k - 1), a.power(k - 1), middle)
  law.rises(times, b, middle, x, x.power(k - 1))
  law.compares_with_rest(times, b, bound, middle)
  law.commutes(times, x, x.power(k - 1))
  unfold times.of(x.power(k - 1), x)
  rational.power_is_product(x, k)
  rational.order_chains(x.power(k), times.of(b, middle), bound)
  x
}

// Returns a number in the cell whose power is in the lowest cell.
spec fn lowest_base(line: Scale, cell: Int, k: Int) -> Rational {
  opaque

  require is_positive_half(line), is_on(line, cell), k >= 1
  claim result.above > 0 and line.cell(result) == cell
  claim line.cell(result.power(k)) == lowest_power(line, cell, k)

  member = line.member(cell)
  if cell == -line.last_cell() {
    scale.compares_by_cell(line, member, 0)
    unfold line.is_valid()
    unfold order(member, line.point(0))
    small_numbers_shrink(member, k)
    scale.cells_rise(line, member.power(k), member)
    return member
  }

  p = line.point(cell >> 1)
  scale.point_is_mirrored(line, cell >> 1)
  scale.cell_of_point(line, cell >> 1)
  if cell % 2 == 0 { return p }

  bound = line.just_above(p.power(k))
  near = slightly_above(p, k, bound)
  x = if order(member, near) <= 0 { member } else { near }
  scale.cells_rise(line, near, p)
  scale.cells_rise(line, member, near)
  prove line.cell(x) == cell
  power_keeps_order(near, x, k)
  rational.order_chains(x.power(k), near.power(k), bound)
  scale.cells_rise(line, x.power(k), bound)
  nothing_is_lower(line, cell, x, k)
  x
}

proof fn lowest_powers_rise(line: Scale, k: Int) {
  require is_positive_half(line), k >= 1
  claim every a: Int {
    every b: Int {
      if is_on(line, a) and is_on(line, b) and a <= b {
        lowest_power(line, a, k) <= lowest_power(line, b, k)
      }
    }
  } by {
    nothing_is_lower(line, a, lowest_base(line, b, k), k)
  }
}

proof fn reaches_between_ends(line: Scale, base: Int, k: Int, cell: Int) {
  require is_positive_half(line), k >= 1
  claim reaches(line, base, k, cell)
    == (is_on(line, base) and lowest_power(line, base, k) <= cell <= highest_power(line, base, k))

  unfold reaches(line, base, k, cell)
  prove every x: Rational {
    if x.above > 0 and line.cell(x) == base {
      lowest_power(line, base, k) <= line.cell(x.power(k)) <= highest_power(line, base, k)
    }
  } by {
    nothing_is_lower(line, base, x, k)
    power_of_inverse(line, x, k)
    nothing_is_lower(line, -base, line.law.inverse(x), k)
  }

  if is_on(line, base) {
    (x, y) = (lowest_base(line, base, k), line.law.inverse(lowest_base(line, -base, k)))
    power_of_inverse(line, lowest_base(line, -base, k), k)
    prove line.cell(x.power(k)) == lowest_power(line, base, k)
    prove y.above > 0 and line.cell(y.power(k)) == highest_power(line, base, k)
  }
}

// Of two neighboring cells one is a point, so their powers leave no cell out.
spec fn base_for(line: Scale, first: Int, last: Int, k: Int, cell: Int) -> Int {
  opaque

  require is_positive_half(line), is_on(line, first), is_on(line, last), first <= last
  require lowest_power(line, first, k) <= cell <= highest_power(line, last, k)
  decreases last - first
  claim first <= result <= last
  claim lowest_power(line, result, k) <= cell <= highest_power(line, result, k)

  if first == last or lowest_power(line, last, k) <= cell { return last }
  power_of_mirrored_point(line, last >> 1, k)
  prove (1 - last) >> 1 == -(last >> 1)
  base_for(line, first, last - 1, k, cell)
}

proof fn ends_are_right(line: Scale, origin: Int, run: Run, k: Int, results: Run) {
  spec (first, last) = (run.first - origin, run.last - origin)

  require is_positive_half(line), k >= 1, is_on(line, first), is_on(line, last), first <= last
  require results.first == lowest_power(line, first, k) + origin
  require results.last == highest_power(line, last, k) + origin

  claim every cell: Int {
    results.has(cell) == any base: Int {
      run.has(base) and reaches(line, base - origin, k, cell - origin)
    }
  }

  prove every cell: Int {
    every base: Int {
      if run.has(base) and reaches(line, base - origin, k, cell - origin) { results.has(cell) }
    }
  } by {
    reaches_between_ends(line, base - origin, k, cell - origin)
    nothing_is_lower(line, first, lowest_base(line, base - origin, k), k)
    nothing_is_lower(line, -last, lowest_base(line, origin - base, k), k)
  }

  prove every cell: Int {
    if results.has(cell) {
      any base: Int {
        run.has(base) and reaches(line, base - origin, k, cell - origin)
      }
    }
  } by {
    found = base_for(line, first, last, k, cell - origin) + origin
    reaches_between_ends(line, found - origin, k, cell - origin)
  }
}

proof fn runs_are_reached(line: Scale, origin: Int, k: Int, run: Run) {
  require is_positive_half(line), k >= 1, run.first <= run.last
  claim every base: Int {
    (any cell: Int {
      run.has(cell) and reaches(line, base - origin, k, cell - origin)
    })
      == (is_on(line, base - origin)
        and lowest_power(line, base - origin, k) <= run.last - origin
        and highest_power(line, base - origin, k) >= run.first - origin)
  } by {
    prove every cell: Int {
      reaches(line, base - origin, k, cell - origin)
        == (is_on(line, base - origin)
          and lowest_power(line, base - origin, k)
            <= cell - origin
            <= highest_power(line, base - origin, k))
    } by {
      reaches_between_ends(line, base - origin, k, cell - origin)
    }

    if is_on(line, base - origin) {
      x = lowest_base(line, base - origin, k)
      power_of_inverse(line, x, k)
      nothing_is_lower(line, origin - base, line.law.inverse(x), k)
      reaches_between_ends(
        line,
        base - origin,
        k,
        max(lowest_power(line, base - origin, k), run.first - origin),
      )
    }
  }
}
