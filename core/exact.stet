// Fractions that may outgrow 63 bits, for working out a formula without widening its steps.

import big { Integer }
import ./fraction { Fraction }

// It's only put in lowest terms when it grows too large, so `compare` says whether two are equal.
pub type Exact { above: Integer, below: Integer }

// The most that a numerator or a denominator may have, in lowest terms.
const max_bits = 8_192

// Only 0, 1 and -1 have higher powers that fit.
pub type Exponent = Int where 1 <= it <= max_bits

pub fn Exact.new(value: Fraction) -> Exact {
  Exact { above: Integer.from_int(value.numerator), below: Integer.from_int(value.denominator) }
}

pub fn Exact.sign(self) -> Int { @above.sign() }

// Returns -1, 0 or 1, as this number is below, equal to or above `other`.
pub fn Exact.compare(self, other: Exact) -> Int {
  @above.mul(other.below).compare(other.above.mul(@below))
}

pub fn Exact.negated(self) -> Exact { Exact { above: @above.neg(), below: @below } }

pub fn Exact.reciprocal(self) -> Exact {
  require @sign() > 0

  Exact { above: @below, below: @above }
}

pub fn Exact.plus(self, other: Exact) -> Exact {
  Exact {
    above: @above.mul(other.below).add(other.above.mul(@below)),
    below: @below.mul(other.below),
  }
}

pub fn Exact.times(self, other: Exact) -> Exact {
  Exact { above: @above.mul(other.above), below: @below.mul(other.below) }
}

// Returns none, without working it out, if it's sure to be too large.
pub fn Exact.power(take self, exponent: Exponent) -> Exact? {
  base = try @within_bits(max_bits / exponent + 1)
  Exact { above: base.above.pow(exponent), below: base.below.pow(exponent) }
}

// Returns the same number, or none if it's too large to go on from, even in lowest terms.
pub fn Exact.fitted(take self) -> Exact? { @within_bits(max_bits) }

fn Exact.within_bits(take self, limit: Int) -> Exact? {
  if @bits() <= limit { return self }
  divisor = @above.magnitude.gcd(@below.magnitude).to_integer()
  reduced = Exact { above: quotient(@above, divisor), below: quotient(@below, divisor) }
  if reduced.bits() <= limit { reduced } else { none }
}

fn Exact.bits(self) -> Int {
  max(@above.magnitude.bit_length(), @below.magnitude.bit_length())
}

fn quotient(number: Integer, divisor: Integer) -> Integer {
  division = number.div_rem_truncated(divisor) else panic("a denominator isn't zero")
  if not division.remainder.is_zero() { panic("a common divisor leaves no remainder") }
  division.quotient
}
