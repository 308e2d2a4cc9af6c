// Why the completed points are in order, and mirrored around 1.

part of points

proof fn fractions_can_be_sorted(values: [Fraction]) {
  claim every a in values {
    every b in values {
      every c in values { not a.is_below(c) or a.is_below(b) or b.is_below(c) }
    }
  } by {
    rational.order_chains(a.value(), b.value(), c.value())
  }
}

proof fn deduped_is_rising(values: [Fraction]) {
  require every j in 0..values.size {
    every i in 0..j { order(values[i].value(), values[j].value()) <= 0 }
  }

  decreases values.size
  claim is_rising(values.deduped())
  claim every value in values.deduped() { values.has(value) }

  if values.size > 0 {
    (rest, last) = (values[..values.size - 1], values[values.size - 1])
    deduped_is_rising(rest)
    kept = rest.deduped()
    if kept.size > 0 and kept[kept.size - 1] != last {
      top = kept[kept.size - 1]
      fraction.equal_values_are_equal(top, last)
      prove order(top.value(), last.value()) < 0
      prove every i in 0..kept.size { order(kept[i].value(), last.value()) < 0 } by {
        rational.order_chains(kept[i].value(), top.value(), last.value())
      }
    }
  }
}

proof fn completed_points_are_mirrored(rising: [Fraction], chosen: [Fraction]) {
  require is_rising(rising)
  require every point: Fraction { rising.has(point) == is_needed(point, chosen) }
  claim line_of(rising).is_valid() and is_mirrored(rising)

  prove rising.has(Fraction(0)) and rising.has(Fraction(1))
  prove every i in 0..rising.size { rising[i].numerator >= 0 } by { prove rising.has(rising[i]) }
  prove every i in 1..rising.size { rising[i].numerator > 0 } by {
    unfold order(rising[0].value(), rising[i].value())
  }

  prove rising[0] == Fraction(0)
  prove every i in 1..rising.size { has_mirror(rising, i) } by {
    prove rising.has(rising[i])
    prove is_needed(rising[i].reciprocal(), chosen)
    prove rising.has(rising[i].reciprocal())
  }

  // The mirrors fall as the points rise, which leaves each just one place to be.
  prove every i in 1..rising.size { mirror(rising, i) == rising.size - i } by {
    mirrors_fall(rising, 1, i)
    mirrors_fall(rising, i, rising.size - 1)
  }

  one = rising.find(Fraction(1)) else 0
  prove has_mirror(rising, one)
  prove 2 * one == rising.size
}

// Returns where the reciprocal of point i is.
spec fn mirror(rising: [Fraction], i: Int) -> Int {
  require 0 <= i < rising.size

  rising.find_where(point => point.value() == rising[i].value().reciprocal()) else 0
}

spec fn has_mirror(rising: [Fraction], i: Int) -> Bool {
  0 < i < rising.size
    and rising[i].numerator > 0
    and 0 < mirror(rising, i) < rising.size
    and rising[mirror(rising, i)].value() == rising[i].value().reciprocal()
}

proof fn mirrors_fall(rising: [Fraction], i: Int, j: Int) {
  require is_rising(rising), 1 <= i <= j < rising.size
  require every k in 1..rising.size { has_mirror(rising, k) }
  decreases j - i
  claim mirror(rising, i) - mirror(rising, j) >= j - i

  if i < j {
    mirrors_fall(rising, i, j - 1)
    prove has_mirror(rising, j - 1) and has_mirror(rising, j)
    law.inverting_flips_order(:multiplication, rising[j - 1].value(), rising[j].value())
    prove order(rising[mirror(rising, j)].value(), rising[mirror(rising, j - 1)].value()) < 0
  }
}
