// Why a fraction is in lowest terms, and why each value has only one such form.

part of fraction

proof fn quotients_are_coprime(a: Numerator, b: Denominator) {
  spec greatest = a.gcd(b)

  claim are_coprime(a / greatest, b / greatest)

  (p, q) = (a / greatest, b / greatest)
  prove every d: Int {
    if d > 1 and q % d == 0 { p % d != 0 }
  } by {
    prove greatest % (d * greatest) == 0
  }
}

// The greatest common divisor of a and b is x * a + y * b, and they're p and q times that.
spec data Bezout { divisor: Int, x: Int, y: Int, p: Int, q: Int }

spec fn euclid(a: Int, b: Int) -> Bezout {
  require a > 0, b >= 0
  decreases b
  claim result.divisor > 0 and result.divisor == result.x * a + result.y * b
  claim a == result.p * result.divisor and b == result.q * result.divisor

  if b == 0 { return Bezout { divisor: a, x: 1, y: 0, p: 1, q: 0 } }
  rest = euclid(b, a % b)
  prove a == (a / b) * b + a % b
  Bezout {
    divisor: rest.divisor,
    x: rest.y,
    y: rest.x - (a / b) * rest.y,
    p: (a / b) * rest.p + rest.q,
    q: rest.p,
  }
}

// Any fraction of the same value has a multiple of a's denominator.
proof fn denominator_is_least(a: Fraction, b: Fraction) {
  require a.numerator * b.denominator == b.numerator * a.denominator
  claim a.denominator <= b.denominator

  (top, other_top) = if a.numerator < 0 {
    (-a.numerator, -b.numerator)
  } else {
    (a.numerator, b.numerator)
  }

  prove top * b.denominator == other_top * a.denominator
  found = euclid(a.denominator, top)
  prove a.numerator % found.divisor == 0 and a.denominator % found.divisor == 0
  prove found.divisor == 1
  prove b.denominator == a.denominator * (found.x * b.denominator + found.y * other_top)
}
