// Why the powers of positive numbers give those of every number.

part of sorn

proof fn power_is_given(line: Points, x: Rational, k: Int) {
  claim has_power_in(line, line.cell(x), k, line.cell(x.power(k)))
}

proof fn powers_are_true(line: Points, k: Int) {
  spec one = line.rising.size

  require k >= 1

  claim every cell: Int { has_power_in(line, 0, k, cell) == (cell == 0) }

  claim every base: Int {
    every cell: Int {
      reaches(line.positive(), base - one, k, cell - one)
        == (base > 0 and has_power_in(line, base, k, cell))
    }
  } by {
    positive_power_is_true(line, base, k, cell)
  }

  claim every base: Int {
    every cell: Int {
      if base > 0 and has_power_in(line, base, k, cell) { cell > 0 }
    }
  }
}

proof fn positive_power_is_true(line: Points, base: Int, k: Int, cell: Int) {
  spec (half, one) = (line.positive(), line.rising.size)

  claim reaches(half, base - one, k, cell - one) == (base > 0 and has_power_in(line, base, k, cell))

  prove every x: Rational {
    if x.above > 0 {
      line.cell(x) == half.cell(x) + one and line.cell(x.power(k)) == half.cell(x.power(k)) + one
    }
  } by {
    points.cell_of_positive(line, x)
  }
}

// Negating the base leaves an even power as it is, and negates an odd one.
proof fn powers_have_signs(line: Points, k: Int) {
  require k >= 1
  claim every base: Int {
    every cell: Int {
      has_power_in(line, base, k, cell)
        == has_power_in(line, -base, k, if k % 2 == 0 { cell } else { -cell })
    }
  } by {
    base_is_negated(line, base, k, cell)
  }
}

proof fn base_is_negated(line: Points, base: Int, k: Int, cell: Int) {
  spec mirror = if k % 2 == 0 { cell } else { -cell }

  require k >= 1

  claim if has_power_in(line, base, k, cell) { has_power_in(line, -base, k, mirror) }

  prove every x: Rational {
    every y: Rational {
      if line.cell(x) == base
          and line.cell(y) == base
          and line.cell(x.power(k)) <= cell <= line.cell(y.power(k)) {
        has_power_in(line, -base, k, mirror)
      }
    }
  } by {
    rational.power_of_negative(x, k)
    points.cell_of_negative(line, x)
  }
}
