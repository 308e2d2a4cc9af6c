// Rational numbers of any size, which the claims use to say what a true result is. None of this is
// built into a program.

// It needn't be in lowest terms, so `order` and not `==` says whether two have the same value.
pub spec data Rational { above: Int, below: Int } where below > 0

pub spec fn whole(n: Int) -> Rational { Rational { above: n, below: 1 } }

pub spec fn sign(n: Int) -> Int {
  if n < 0 { -1 } else if n == 0 { 0 } else { 1 }
}

// Returns -1, 0 or 1, as x is below, equal to or above y.
pub spec fn order(x: Rational, y: Rational) -> Int {
  opaque

  claim -1 <= result <= 1

  sign(x.above * y.below - y.above * x.below)
}

pub spec fn Rational.negated(self) -> Rational { Rational { above: -@above, below: @below } }

pub spec fn Rational.abs(self) -> Rational {
  if @above < 0 { @negated() } else { self }
}

// Zero has no reciprocal, and is left as it is.
pub spec fn Rational.reciprocal(self) -> Rational {
  if @above == 0 { return self }
  if @above > 0 {
    Rational { above: @below, below: @above }
  } else {
    Rational { above: -@below, below: -@above }
  }
}

pub spec fn Rational.plus(self, other: Rational) -> Rational {
  opaque

  Rational { above: @above * other.below + other.above * @below, below: @below * other.below }
}

pub spec fn Rational.times(self, other: Rational) -> Rational {
  opaque

  claim sign(result.above) == sign(@above) * sign(other.above)

  Rational { above: @above * other.above, below: @below * other.below }
}

pub spec fn Rational.power(self, exponent: Int) -> Rational {
  opaque

  claim if @above > 0 { result.above > 0 }
  claim if @above == 0 and exponent > 0 { result.above == 0 }

  Rational { above: @above.power(exponent), below: @below.power(exponent) }
}

pub proof fn order_flips(x: Rational, y: Rational) {
  about order(x, y)
  claim order(y, x) == -order(x, y)
}

pub proof fn order_chains(x: Rational, y: Rational, z: Rational) {
  claim if order(x, y) <= 0 and order(y, z) <= 0 { order(x, z) == min(order(x, y), order(y, z)) }
  claim if order(x, y) >= 0 and order(y, z) >= 0 { order(x, z) == max(order(x, y), order(y, z)) }
}

pub proof fn adding_keeps_order(x: Rational, y: Rational, z: Rational) {
  claim order(x.plus(z), y.plus(z)) == order(x, y)
}

pub proof fn multiplying_keeps_order(x: Rational, y: Rational, z: Rational) {
  require z.above > 0
  claim order(x.times(z), y.times(z)) == order(x, y)
}

pub spec fn halfway(x: Rational, y: Rational) -> Rational {
  opaque

  claim order(x, result) == order(x, y) and order(result, y) == order(x, y)
  claim if x.above > 0 and y.above > 0 { result.above > 0 }

  Rational { above: x.above * y.below + y.above * x.below, below: 2 * x.below * y.below }
}

pub spec fn one_more(x: Rational) -> Rational {
  claim order(x, result) < 0

  Rational { above: x.above + x.below, below: x.below }
}

pub spec fn one_less(x: Rational) -> Rational {
  claim order(result, x) < 0

  Rational { above: x.above - x.below, below: x.below }
}

pub proof fn product_of_negatives(x: Rational, y: Rational) {
  claim x.negated().times(y) == x.times(y).negated()
    and x.times(y.negated()) == x.times(y).negated()
  claim x.negated().times(y.negated()) == x.times(y)
}

pub proof fn power_is_product(x: Rational, exponent: Int) {
  require exponent >= 1
  claim x.power(exponent) == if exponent == 1 { x } else { x.power(exponent - 1).times(x) }
}

pub proof fn power_of_power(x: Rational, inner: Int, outer: Int) {
  require inner >= 1, outer >= 1
  decreases outer
  claim x.power(inner).power(outer) == x.power(inner * outer)

  if outer > 1 {
    power_of_power(x, inner, outer - 1)
    product_of_powers(x, inner * (outer - 1), inner)
  }
}

proof fn product_of_powers(x: Rational, a: Int, b: Int) {
  require a >= 1, b >= 1
  decreases b
  claim x.power(a).times(x.power(b)) == x.power(a + b)

  power_is_product(x, b)
  power_is_product(x, a + b)
  if b > 1 { product_of_powers(x, a, b - 1) }
}

pub proof fn power_of_negative(x: Rational, exponent: Int) {
  require exponent >= 1
  decreases exponent
  claim x.negated().power(exponent)
    == if exponent % 2 == 0 { x.power(exponent) } else { x.power(exponent).negated() }

  if exponent > 1 { power_of_negative(x, exponent - 1) }
}

pub proof fn subtracting_undoes_adding(x: Rational, y: Rational) {
  claim order(x.plus(y).plus(y.negated()), x) == 0 and order(x.plus(y).plus(x.negated()), y) == 0
  claim order(x.plus(y.negated()).plus(y), x) == 0
  claim order(x.plus(x.plus(y.negated()).negated()), y) == 0
}

pub proof fn dividing_undoes_multiplying(x: Rational, y: Rational) {
  require y.above != 0
  claim order(x.times(y).times(y.reciprocal()), x) == 0
  claim order(x.times(y.reciprocal()).times(y), x) == 0
}
