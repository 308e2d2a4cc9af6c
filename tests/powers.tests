import sorn { Effort, Equation, Formula, NumberLine, Uncertain }

fn evaluated(chosen: Str, formula: Str, x: Str) -> Text {
  line = NumberLine<1>.parse(chosen)
  line.text(line.evaluate(Formula.parse(formula), Map.of_pairs([("x", line.read(x))])))
}

test evaluated {
  "2, 3, 8, 27", "x^3", "2"                     => "8"
  "2, 3, 8, 27", "x^3", "[-2, 3)"               => "[-8, 27)"
  "2, 3, 8, 27", "x^3", "-1 or 2"               => "-1 or 8"
  "2, 3, 8, 27", "x^3", "2 or division by zero" => "8 or division by zero"
  "2, 4, 8", "x^3", "[-1, 2]"                   => "[-1, 8]"
  "2, 4, 8", "1 / (x^3 + 2)", "[-1, 2]"         => "(0, 1]"
  "2, 4, 8", "x*x*x", "[-1, 2]"                 => "[-4, 8]"
  "2, 3, 16, 32", "x^4", "(-2, 1]"              => "[0, 16)"
  "2, 3, 16, 32", "x^5", "[-1, 2)"              => "[-1, 32)"
}

test "a base is widened before it's raised" {
  expect evaluated("2, 4, 8, 27, 64", "(x + 1)^3", "2") == "(8, 64)"
}

fn on_wide_line(formula: Str, x: Str) -> Text { evaluated("2, 4611686018427387904", formula, x) }

test on_wide_line {
  "x^62", "-2"                        => "4611686018427387904"
  "x^63", "-2"                        => "(-inf, -4611686018427387904)"
  "x^64", "[-1/2, 1/2]"               => "[0, 1/4611686018427387904)"
  "x^18446744073709551615", "[-1, 1]" => "[-1, 1]"
}

// Returns what's left of x, which starts as every number. Both efforts have to leave the same.
fn solved(chosen: Str, equation: Str) -> Text {
  line = NumberLine<1>.parse(chosen)
  values: Map<Text, Uncertain<1>> = Map.of_pairs([("x", line.everything())])
  answers = Effort.all.map(effort => line.narrow([Equation.parse(equation)], values, effort))
  expect answers[0] == answers[1]
  if answers[0] is some(answer) { line.text(answer["x"]) } else { "no solution" }
}

test solved {
  "2, 3, 16, 32", "x^4 = 16" => "-2 or 2"
  "2, 3, 16, 32", "x^4 = -1" => "no solution"
  "2, 3, 8, 27", "x^3 = -27" => "-3"
  "2, 3, 8, 27", "x^3 = 2"   => "(1, 2)"
}
