fn reread(text: Str) -> Text { "{Fraction.parse(text)}" }

test reread {
  "7"                                        => "7"
  " +6 / 4 "                                 => "3/2"
  "-0.25"                                    => "-1/4"
  ".5"                                       => "1/2"
  "-0"                                       => "0"
  "0.500000000000000000000000000000"         => "1/2"
  "-9223372036854775807/9223372036854775806" => "-9223372036854775807/9223372036854775806"
}

test "what isn't a number, or doesn't fit, is refused" {
  text = each(
    "",
    "-",
    ".",
    "x",
    "1/0",
    "0/0",
    "1/-2",
    "--1",
    "-+1",
    "1.2.3",
    "1/2/3",
    "1.-2",
    "1 2",
    "9223372036854775808",
    "-9223372036854775808",
    "0.00000000000000000001",
  )
  expect Fraction.parse(text) fails InvalidFraction { .. }
}

test "a decimal is read exactly, however many zeros it has" (digits: u32, places: u8) {
  zeros = "0".repeat(places)
  expected = Fraction(-Int(digits), 1_000)
  expect Fraction.parse("-{zeros}{digits / 1_000}.{Int(digits % 1_000).zero_pad(3)}{zeros}")
    == expected
  expect Fraction.parse("-{digits}{zeros}/1000{zeros}") == expected
}

test "a number may be written with 5,000 digits, and no more" {
  expect Fraction.parse("1.{"0".repeat(4_999)}") == Fraction(1)
  expect Fraction.parse("1.{"0".repeat(5_000)}") fails InvalidFraction { .. }
}

test "a fraction reads back from its text" (numerator: Numerator, denominator: Denominator) {
  value = Fraction(numerator, denominator)
  expect Fraction.parse("{value}") == value
}

expect Fraction(-6, 4).reciprocal() == Fraction(-2, 3)
expect Fraction(3, 4).checked_div(Fraction(-9, 2)) == Fraction(-1, 6)
expect Fraction(1, 3).is_below(Fraction(1, 2)) and not Fraction(1, 2).is_below(Fraction(2, 4))
expect sum(Fraction(1, 10), Fraction(2, 10)).compare(Fraction(3, 10)) == 0

test "results that need more than 128 bits to compare are still exact" {
  most = Int.max_value()
  above_one = Fraction(most, most - 1)
  expect product(above_one, above_one.reciprocal()).compare(Fraction(1)) == 0
  expect product(above_one, above_one).compare(above_one) == 1
  expect sum(above_one, above_one.reciprocal()).compare(Fraction(2)) == 1
  expect sum(above_one, Fraction(-1)).compare(Fraction(1, most - 1)) == 0
  expect sum(above_one.negated(), above_one.negated()).compare(Fraction(-2)) == -1
}

test "a quotient is only refused if it doesn't fit in lowest terms" {
  most = Int.max_value()
  expect Fraction(-most, 2).checked_div(Fraction(-most, 6)) == Fraction(3)
  expect Fraction(2, most).checked_div(Fraction(-6, most)) == Fraction(-1, 3)
  expect Fraction(0).checked_div(Fraction(-most, most - 1)) == Fraction(0)
  expect Fraction(most).checked_div(Fraction(1, 2)) is none
  expect Fraction(1, most).checked_div(Fraction(2)) is none
  expect Fraction(-(1 << 62)).checked_div(Fraction(1, 2)) is none
  expect Fraction(1).checked_div(Fraction(0)) is none
}
