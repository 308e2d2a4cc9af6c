import sorn { Formula, NumberLine, Uncertain }

fn value(text: Str) -> Text {
  line = NumberLine<2>.parse("2, 3, 4, 5, 6, 8, 9, 16, 32, 11/7")
  var values = Map<Text, Uncertain<2>>()
  values["x"] = line.read("[-1, 2]")
  values["far_1"] = line.read("[-3, -2] or [2, 3]")
  line.text(line.evaluate(Formula.parse(text), values))
}

test value {
  "1 + 2 * 2"                 => "5"
  "(1 + 2) * 2"               => "6"
  "8 - 2 - 1"                 => "5"
  "8 / 2 / 2"                 => "2"
  "2 * 4 / -2 / 2"            => "-2"
  "1 - -2 + +1"               => "4"
  "-2^2"                      => "-4"
  "(-2)^3"                    => "-8"
  "2^5"                       => "32"
  "3^1"                       => "3"
  "2 / 3^2"                   => "(1/5, 1/4)"
  "0.25"                      => "1/4"
  "-11/7"                     => "-11/7"
  "x"                         => "[-1, 2]"
  "-x"                        => "[-2, 1]"
  "x^2"                       => "[0, 4]"
  "x * x"                     => "[-2, 4]"
  "1 / far_1"                 => "[-1/2, -1/3] or [1/3, 1/2]"
  "0 * (1 / x)"               => "0 or division by zero"
  "1/0"                       => "division by zero"
  "9223372036854775807 / 0.5" => "(32, inf)"
}

test "a name with no set is refused" { expect value("x + y") fails sorn.UnknownName { name: "y" } }

test "what isn't a formula is refused" {
  text = each(
    "",
    "1 +",
    "(1",
    "1)",
    "()",
    "2x",
    "x y",
    "x^0",
    "x^-1",
    "x^1.5",
    "x^y",
    "2^3^2",
    "1..2",
    "x = 1",
    "é",
    "99999999999999999999",
  )
  expect Formula.parse(text) fails sorn.ParseError { .. }
}

test "a failure says where it is" {
  expect Formula.parse("x + * y") fails sorn.ParseError { column: 5, .. }
}

test "nesting has no limit" {
  expect value("{"-(".repeat(5_000)}x{")".repeat(5_000)}") == "[-1, 2]"
}
