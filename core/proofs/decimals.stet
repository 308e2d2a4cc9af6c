// Why joining rounded ranges loses no number.

part of decimals

spec fn lets_all_in(end: EndAt<Numeral>, exact: Range, outward: Int) -> Bool {
  every x: Rational {
    if exact.has(x) { lets_in(end, x, outward) }
  }
}

// An end that lets in one range also lets in any range that's further from it.
proof fn lets_in_further(end: EndAt<Numeral>, near: Range, far: Range, outward: Int) {
  require outward is -1 | 1, lets_all_in(end, near, outward)
  require if outward < 0 { near.is_below(far) } else { far.is_below(near) }
  claim every x: Rational {
    if far.has(x) { lets_in(end, x, outward) }
  } by {
    // A range is never empty, so one of its numbers lies between the end and x.
    inside = range.sample(near.low, near.high)
    if end is :closed(numeral) | :open(numeral) {
      rational.order_chains(x, inside, numeral.value())
    }
  }
}
