fn reread(text: Str) -> Text { "{Range.parse(text)}" }

test reread {
  "[1, 2]"          => "[1, 2]"
  " ( -0.5 ,3/2 ] " => "(-1/2, 3/2]"
  "[1,2)"           => "[1, 2)"
  "(-inf, 0)"       => "(-inf, 0)"
  "[0, +inf)"       => "[0, inf)"
  "(-inf, inf)"     => "(-inf, inf)"
  "[3, 3]"          => "3"
  "0.1"             => "1/10"
}

expect Range.parse("[1, 2)") == Range(:closed(Fraction(1)), :open(Fraction(2)))

test "a range that holds no number is refused" {
  text = each("[2, 1]", "(1, 1)", "[1, 1)", "(1, 1]", "(2, 1)")
  expect Range.parse(text) fails InvalidRange.empty(_)
}

test "a range needs two ends" {
  expect Range.parse(each("[", "[1]", "[1, 2", "(1, 2>")) fails InvalidRange.malformed(_)
}

test "infinity isn't a number, so it can only be an open end on its own side" {
  text = each("[-inf, 0]", "[0, inf]", "(inf, 0)", "(0, -inf)", "inf")
  expect Range.parse(text) fails InvalidFraction { .. }
}
