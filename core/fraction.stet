// Exact fractions, and exact comparisons with their sums and products.

part proofs/lowest_terms

import big { Integer, Nat }
import ./rational { Rational, order }

// The lowest Int is left out, because it has no negative.
pub type Numerator = Int where it > Int.min_value()
pub type Denominator = Int where it > 0

// A fraction in lowest terms, so that `==` compares values.
pub type Fraction { pub readonly numerator: Numerator, pub readonly denominator: Denominator }
  claim are_coprime(@numerator, @denominator)

pub Fraction is Equal

pub spec fn Fraction.value(self) -> Rational { Rational { above: @numerator, below: @denominator } }

spec fn are_coprime(a: Int, b: Int) -> Bool {
  every divisor: Int {
    if divisor > 1 { a % divisor != 0 or b % divisor != 0 }
  }
}

pub proof fn equal_values_are_equal(a: Fraction, b: Fraction) {
  claim (order(a.value(), b.value()) == 0) == (a == b)

  if order(a.value(), b.value()) == 0 {
    denominator_is_least(a, b)
    denominator_is_least(b, a)
  }
}

pub Fraction is Shown {
  fn text(self) -> Text {
    if @denominator == 1 { "{@numerator}" } else { "{@numerator}/{@denominator}" }
  }
}

pub data InvalidFraction { text: Text }

pub InvalidFraction is Shown {
  fn text(self) -> Text {
    "'{@text}' isn't a number such as 7, -0.25 or 3/2 whose two parts fit in 63 bits"
  }
}

pub fn Fraction.new(numerator: Numerator, denominator: Denominator = 1) -> Fraction {
  claim result.numerator * denominator == numerator * result.denominator

  divisor = numerator.gcd(denominator)
  proof quotients_are_coprime(numerator, denominator)
  Fraction { numerator: numerator / divisor, denominator: denominator / divisor }
}

// Reads a number such as "7", "-0.25" or "3/2". One that doesn't fit is refused, and never rounded.
pub fn Fraction.parse(text: Str) -> Fraction fails InvalidFraction {
  trimmed = text.trim()
  unsigned = trimmed.strip_prefix("-") else trimmed.trim_prefix("+")
  magnitude = parse_unsigned(unsigned) else fail InvalidFraction { text }
  if trimmed.starts_with("-") { magnitude.negated() } else { magnitude }
}

fn parse_unsigned(text: Str) -> Fraction? {
  if text.cut('/') is (above, some(below)) {
    return reduced(try Nat.parse_decimal(above.trim()), try Nat.parse_decimal(below.trim()))
  }

  (whole, rest) = text.cut('.')
  places = rest else ""
  digits = try Nat.parse_decimal("{whole}{places}")
  reduced(digits, Nat.from_u64(10).pow(places.size))
}

// Returns none if the denominator is 0, or if a part is too large even in lowest terms.
fn reduced(numerator: Nat, denominator: Nat) -> Fraction? {
  divisor = numerator.gcd(denominator)
  above = try (try numerator.div_rem(divisor)).quotient.to_integer().to_int()
  below = try (try denominator.div_rem(divisor)).quotient.to_integer().to_int()
  Fraction(try Numerator.of(above), try Denominator.of(below))
}

pub fn Fraction.negated(self) -> Fraction {
  claim result.value() == @value().negated()

  Fraction { numerator: -@numerator, denominator: @denominator }
}

pub fn Fraction.abs(self) -> Fraction {
  if @numerator < 0 { @negated() } else { self }
}

pub fn Fraction.reciprocal(self) -> Fraction {
  require @numerator != 0
  claim result.value() == @value().reciprocal()

  Fraction { numerator: @numerator.sign() * @denominator, denominator: @numerator.abs() }
}

// Returns none if `other` is zero, or if the quotient doesn't fit.
pub fn Fraction.checked_div(self, other: Fraction) -> Fraction? {
  claim if result is some(quotient) {
    other.numerator != 0
      and quotient.numerator * other.numerator * @denominator
        == @numerator * other.denominator * quotient.denominator
  }

  if other.numerator == 0 { return none }

  // Canceling crosswise leaves products in lowest terms, so they only overflow if they have to.
  inverse = other.reciprocal()
  left = Fraction(@numerator, inverse.denominator)
  right = Fraction(inverse.numerator, @denominator)
  above = try left.numerator.checked_mul(right.numerator)
  below = try left.denominator.checked_mul(right.denominator)
  Fraction(try Numerator.of(above), below)
}

pub fn Fraction.is_below(self, other: Fraction) -> Bool {
  claim result == (order(@value(), other.value()) < 0)

  i128(@numerator) * other.denominator < i128(other.numerator) * @denominator
}

// A sum or a product of two fractions, which always fits. It isn't reduced, since it's only made to
// be compared.
pub type Wide { numerator: i128, denominator: i128 } where denominator > 0

pub spec fn Wide.value(self) -> Rational { Rational { above: @numerator, below: @denominator } }

pub fn sum(a: Fraction, b: Fraction) -> Wide {
  claim never panics
  claim result.value() == a.value().plus(b.value())

  Wide {
    numerator: i128(a.numerator) * b.denominator + i128(b.numerator) * a.denominator,
    denominator: i128(a.denominator) * b.denominator,
  }
}

pub fn product(a: Fraction, b: Fraction) -> Wide {
  claim never panics
  claim result.value() == a.value().times(b.value())

  Wide {
    numerator: i128(a.numerator) * b.numerator,
    denominator: i128(a.denominator) * b.denominator,
  }
}

// Returns -1, 0 or 1, as this number is below, equal to or above `other`.
pub fn Wide.compare(self, other: Fraction) -> Int {
  claim result == order(@value(), other.value())

  if Int.of(@numerator) is some(numerator) and Int.of(@denominator) is some(denominator) {
    left = i128(numerator) * other.denominator
    right = i128(other.numerator) * denominator
    return Int(left > right) - Int(left < right)
  }

  left = Integer.from_i128(@numerator).mul_int(other.denominator)
  left.compare(Integer.from_i128(@denominator).mul_int(other.numerator))
}
