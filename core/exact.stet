// Fractions that may outgrow 63 bits, for working out a formula without widening its steps.

import big { Integer }
import ./fraction { Fraction }
import ./powers
import ./rational { Rational, order }

// It's only put in lowest terms when it grows too large, so `compare` says whether two are equal.
pub type Exact { above: Integer, below: Integer }
  claim @below.value() > 0

pub spec fn Exact.value(self) -> Rational {
  Rational { above: @above.value(), below: @below.value() }
}

// The most that a numerator or a denominator may have, in lowest terms.
pub const max_bits = 8_192

// A power that may be worked out exactly. Only 0, 1 and -1 have higher ones that fit.
pub type ExactExponent = Int where 1 <= it <= max_bits

pub fn Exact.new(value: Fraction) -> Exact {
  claim result.value() == value.value()

  Exact { above: Integer.from_int(value.numerator), below: Integer.from_int(value.denominator) }
}

pub fn Exact.sign(self) -> Int {
  claim result == rational.sign(@value().above)

  // `Integer.sign` claims nothing, so a user's release couldn't prove this from it.
  if @above.is_zero() { 0 } else if @above.negative { -1 } else { 1 }
}

// Returns -1, 0 or 1, as this number is below, equal to or above `other`.
pub fn Exact.compare(self, other: Exact) -> Int {
  claim result == order(@value(), other.value())

  @above.mul(other.below).compare(other.above.mul(@below))
}

pub fn Exact.negated(self) -> Exact {
  claim result.value() == @value().negated()

  Exact { above: @above.neg(), below: @below }
}

pub fn Exact.reciprocal(self) -> Exact {
  require @sign() > 0
  claim result.value() == @value().reciprocal()

  Exact { above: @below, below: @above }
}

pub fn Exact.plus(self, other: Exact) -> Exact {
  claim result.value() == @value().plus(other.value())

  Exact {
    above: @above.mul(other.below).add(other.above.mul(@below)),
    below: @below.mul(other.below),
  }
}

pub fn Exact.times(self, other: Exact) -> Exact {
  claim result.value() == @value().times(other.value())

  Exact { above: @above.mul(other.above), below: @below.mul(other.below) }
}

// Returns none, without working it out, if it's sure to be too large.
pub fn Exact.power(take self, exponent: ExactExponent) -> Exact? {
  claim if result is some(power) and (old self).value().above >= 0 {
    every x: Rational {
      if x.above > 0 {
        order(x.power(exponent), power.value()) == order(x, (old self).value())
      }
    }
  }

  base = try @within_bits(max_bits / exponent + 1)
  proof powers.big_power_is_power(base.above.value(), exponent)
  proof powers.big_power_is_power(base.below.value(), exponent)
  proof powers_keep_order(base.value(), exponent)

  Exact { above: base.above.pow(exponent), below: base.below.pow(exponent) }
}

proof fn powers_keep_order(base: Rational, exponent: Int) {
  require exponent >= 1
  claim every x: Rational {
    if x.above > 0 and base.above >= 0 {
      order(x.power(exponent), base.power(exponent)) == order(x, base)
    }
  } by {
    if base.above > 0 {
      // The lemma takes the larger number first.
      (high, low) = if order(x, base) >= 0 { (x, base) } else { (base, x) }
      powers.power_keeps_order(high, low, exponent)
    }
  }
}

// Returns the same number, or none if it's too large to go on from, even in lowest terms.
pub fn Exact.fitted(take self) -> Exact? {
  claim if result is some(same) {
    rational.sign(same.value().above) == rational.sign((old self).value().above)
      and every x: Rational { order(x, same.value()) == order(x, (old self).value()) }
  }

  @within_bits(max_bits)
}

fn Exact.within_bits(take self, limit: Int) -> Exact? {
  claim if result is some(same) {
    rational.sign(same.value().above) == rational.sign((old self).value().above)
      and every x: Rational { order(x, same.value()) == order(x, (old self).value()) }
  }

  if @bits() <= limit { return self }
  divisor = @above.magnitude.gcd(@below.magnitude).to_integer()
  reduced = Exact { above: quotient(@above, divisor), below: quotient(@below, divisor) }
  prove order(reduced.value(), @value()) == 0

  if reduced.bits() <= limit { reduced } else { none }
}

fn Exact.bits(self) -> Int {
  max(@above.magnitude.bit_length(), @below.magnitude.bit_length())
}

fn quotient(number: Integer, divisor: Integer) -> Integer {
  claim result.value() * divisor.value() == number.value()

  division = number.div_rem_truncated(divisor) else panic("a denominator isn't zero")
  if not division.remainder.is_zero() { panic("a common divisor leaves no remainder") }
  division.quotient
}
