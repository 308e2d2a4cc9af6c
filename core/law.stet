// The two operations that have tables: the addition of any numbers, and the multiplication of
// positive ones. The lemmas say what they have in common, which is all that the tables rely on.

import ./fraction { Fraction, Wide }
import ./rational { Rational, order, whole }

pub type Law = addition | multiplication

pub spec fn Law.covers(self, x: Rational) -> Bool { self == :addition or x.above > 0 }

pub spec fn Law.identity(self) -> Rational {
  whole(if self == :addition { 0 } else { 1 })
}

pub spec fn Law.inverse(self, x: Rational) -> Rational {
  opaque

  claim @covers(result) == @covers(x)

  if self == :addition { x.negated() } else { x.reciprocal() }
}

pub spec fn Law.of(self, x: Rational, y: Rational) -> Rational {
  opaque

  claim if @covers(x) and @covers(y) { @covers(result) }

  if self == :addition { x.plus(y) } else { x.times(y) }
}

pub inline fn Law.invert(self, x: Fraction) -> Fraction {
  claim result.value() == @inverse(x.value())

  if self == :addition { x.negated() } else { x.reciprocal() }
}

pub inline fn Law.apply(self, a: Fraction, b: Fraction) -> Wide {
  claim result.value() == @of(a.value(), b.value())

  if self == :addition { fraction.sum(a, b) } else { fraction.product(a, b) }
}

pub proof fn commutes(law: Law, x: Rational, y: Rational) { claim law.of(x, y) == law.of(y, x) }

pub proof fn keeps_order(law: Law, x: Rational, y: Rational, z: Rational) {
  require law.covers(z)
  claim order(law.of(x, z), law.of(y, z)) == order(x, y)
  claim order(law.of(z, x), law.of(z, y)) == order(x, y)

  if law == :addition {
    rational.adding_keeps_order(x, y, z)
  } else {
    rational.multiplying_keeps_order(x, y, z)
  }
}

// The result rises with both operands.
pub proof fn rises(law: Law, x: Rational, y: Rational, p: Rational, q: Rational) {
  require law.covers(x), law.covers(q), order(x, p) >= 0, order(y, q) >= 0
  claim order(law.of(x, y), law.of(p, q)) == max(order(x, p), order(y, q))

  keeps_order(law, y, q, x)
  keeps_order(law, x, p, q)
}

pub proof fn inverts_back(law: Law, x: Rational) {
  about law.inverse(x)
  claim law.inverse(law.inverse(x)) == x
}

pub proof fn inverting_flips_order(law: Law, x: Rational, y: Rational) {
  require law.covers(x), law.covers(y)
  claim order(law.inverse(x), law.inverse(y)) == order(y, x)
}

pub proof fn inverse_cancels(law: Law, x: Rational, z: Rational) {
  require law.covers(x)
  claim order(law.of(x, law.inverse(x)), law.identity()) == 0
  claim order(law.of(law.of(z, law.inverse(x)), x), z) == 0
}

// Returns the number that gives z when it's combined with x.
pub spec fn Law.rest(self, z: Rational, x: Rational) -> Rational { @of(z, @inverse(x)) }

pub proof fn compares_with_rest(law: Law, y: Rational, z: Rational, x: Rational) {
  require law.covers(x)
  claim order(y, law.rest(z, x)) == order(law.of(y, x), z)

  // Combining both sides with x keeps their order, and turns the rest back into z.
  inverse_cancels(law, x, z)
}
