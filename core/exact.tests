fn exact(above: Int, below: Int = 1) -> Exact { Exact(Fraction(above, below)) }

type Above = Int where -1_000 <= it <= 1_000
type Below = Int where 1 <= it <= 1_000

test "small numbers agree with plain arithmetic" (a: Above, b: Below, c: Above, d: Below) {
  (x, y) = (exact(a, b), exact(c, d))
  expect x.sign() == a.sign() and x.compare(y) == (a * d - c * b).sign()
  expect x.negated().compare(exact(-a, b)) == 0
  expect x.plus(y).compare(exact(a * d + c * b, b * d)) == 0
  expect x.times(y).compare(exact(a * c, b * d)) == 0
  expect (try x.power(3)).compare(exact(a * a * a, b * b * b)) == 0
  expect exact(b, d).reciprocal().compare(exact(d, b)) == 0
}

fn two_to_the(exponent: Size) -> Exact {
  Exact { above: Integer.from_int(2).pow(exponent), below: Integer.from_int(1) }
}

test "a number's size is judged in lowest terms" {
  huge = two_to_the(20_000)
  expect huge.fitted() is none and huge.reciprocal().fitted() is none

  minus_three = huge.times(huge.reciprocal()).times(exact(-3))
  expect (try minus_three.fitted()).compare(exact(-3)) == 0
  expect (try minus_three.power(3)).compare(exact(-27)) == 0
}

test "a number may have 8,192 bits above and below, and no more" {
  most = two_to_the(8_192).plus(exact(-1))
  expect most.times(most.plus(exact(-1)).reciprocal()).fitted() is not none
  expect two_to_the(8_192).fitted() is none
}

test "a power is worked out if it fits, and refused if it's far too large" {
  exponent = each(1..=100)
  expect two_to_the((max_bits - 1) / exponent).power(exponent) is not none
  expect two_to_the(2 * max_bits / exponent).power(exponent) is none
}
