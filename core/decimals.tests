fn in_decimals(text: Str, places: Places) -> Text { "{DecimalRange(Range.parse(text), places)}" }

test "an end that fits is written exactly, and keeps its bracket" {
  expect in_decimals("[-1/8, 12345)", 3) == "[-0.125, 12345.000)"
  expect in_decimals("(-inf, 1/20]", 2) == "(-inf, 0.05]"
  expect in_decimals("(0, inf)", 0) == "(0, inf)"
  expect in_decimals("-10", 0) == "-10"
  expect in_decimals("1/1000000000000000000", 18) == "0.000000000000000001"
  expect in_decimals("9223372036854775807/4", 18) == "2305843009213693951.750000000000000000"
}

test in_decimals {
  "[2/3, 4/3]", 2   => "(0.66, 1.34)"
  "(-4/3, -2/3)", 2 => "(-1.34, -0.66)"
  "[1/3, 1/2]", 1   => "(0.3, 0.5]"
  "1/3", 2          => "(0.33, 0.34)"
  "1/2", 0          => "(0, 1)"
  "-5/2", 0         => "(-3, -2)"
  "9.999", 2        => "(9.99, 10.00)"
  "-1/300", 2       => "(-0.01, 0.00)"
  "1/300", 2        => "(0.00, 0.01)"
}

test "the largest and smallest fractions are rounded like any other" {
  expect in_decimals("-1/9223372036854775807", 18)
    == "(-0.000000000000000001, 0.000000000000000000)"
  expect in_decimals("9223372036854775807/3", 18)
    == "(3074457345618258602.333333333333333333, 3074457345618258602.333333333333333334)"
}
