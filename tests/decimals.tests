import sorn { InvalidFraction, InvalidPlaces, NumberLine }

fn in_decimals(chosen: Str, set: Str, places: Int) -> Text {
  line = NumberLine<1>.parse(chosen)
  line.decimal_text(line.read(set), places)
}

test in_decimals {
  "2, 3, 10", "-2 or 0 or [1/10, 1/2)", 1           => "-2.0 or 0.0 or [0.1, 0.5)"
  "2, 3, 10", "[1, 3) or 10", 0                     => "[1, 3) or 10"
  "3/2, 3", "(1/3, 2/3)", 2                         => "(0.33, 0.67)"
  "3/2, 3", "(1/3, 2/3)", 18                        => "(0.333333333333333333, 0.666666666666666667)"
  "3/2, 3", "(-2/3, -1/3)", 2                       => "(-0.67, -0.33)"
  "3/2, 300", "(-2/3, -1/300)", 2                   => "(-0.67, 0.00)"
  "4/3, 3/2, 5/3, 3", "(1/3, 2/3) or (4/3, 5/3)", 1 => "(0.3, 0.7) or (1.3, 1.7)"
  "4/3, 3/2, 5/3, 3", "(1/3, 2/3) or (4/3, 5/3)", 0 => "(0, 1) or (1, 2)"
  "2", "nothing", 2                                 => "nothing"
  "2", "division by zero", 2                        => "division by zero"
  "2", "(-inf, inf)", 2                             => "(-inf, inf)"
}

test "a length and its reciprocal are written in decimals, and still in fractions" {
  line = NumberLine<1>.parse("63.88, 74.033")
  length = line.read("(63.88, 74.033)")
  expect line.decimal_text(length, 3) == "(63.880, 74.033)"
  expect line.decimal_text(line.reciprocal(length), 4) == "(0.0135, 0.0157)"
  expect line.text(length) == "(1597/25, 74033/1000)"
}

test "a flagged set reads back with its flag" {
  line = NumberLine<1>.parse("2, 3, 10")
  far = line.divide(line.read("1"), line.read("[-1, 2]"))
  text = line.decimal_text(far, 2)
  expect text == "(-inf, -1.00] or [0.50, inf) or division by zero"
  expect line.read(text) == far and far.may_divide_by_zero
}

test "the largest number is written exactly, and reads back" {
  line = NumberLine<1>.parse("9223372036854775807")
  x = line.read("-9223372036854775807")
  text = line.decimal_text(x, 18)
  expect text == "-9223372036854775807.000000000000000000"
  expect line.read(text) == x
}

test "a rounded number that doesn't fit in 63 bits is written, but isn't read back" {
  line = NumberLine<1>.parse("100/3")
  text = line.decimal_text(line.read("100/3"), 18)
  expect text == "(33.333333333333333333, 33.333333333333333334)"
  expect line.read(text) fails InvalidFraction { .. }
}

test "any other number of places is refused, even for a set that has no numbers" {
  places = each(19, -1, Int.max_value(), Int.min_value())
  expect in_decimals("2", each("1", "nothing"), places) fails InvalidPlaces { .. }
}

expect "{InvalidPlaces { places: 19 }}" == "a set can be written with 0 to 18 places, and not 19"

fn in_wholes(set: Str) -> Text { in_decimals("4/3, 3/2, 5/3, 2, 3", set, 0) }

// Ranges are joined if they share a number, and not if they only touch.
test in_wholes {
  "1/3 or 1/2 or 2/3"              => "(0, 1)"
  "[0, 1/3] or [2/3, 4/3] or 5/3"  => "[0, 2)"
  "(-inf, -5/3) or (-4/3, inf)"    => "(-inf, inf)"
  "-3 or -1/2 or [-1/3, 0] or 3"   => "-3 or (-1, 0] or 3"
  "-1/3 or 1/3"                    => "(-1, 0) or (0, 1)"
  "1 or [4/3, 5/3]"                => "1 or (1, 2)"
  "[1/3, 2/3] or [1, 2]"           => "(0, 1) or [1, 2]"
  "1/3 or 2/3 or division by zero" => "(0, 1) or division by zero"
}
