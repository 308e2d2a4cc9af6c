import ./syntax

fn grouped(formula: Str) -> Text { "{of(syntax.parse_formula(formula))}" }

test grouped {
  "x"               => "[[0]]"
  "-x + y"          => "[[0], [1], [2], [3]]"
  "x * (y + 1) - x" => "[[1], [2], [3], [0, 4, 5, 6]]"
  "a*a + b*b"       => "[[0, 1, 2], [3, 4, 5], [6]]"
  "a*b + b*a"       => "[[0, 1, 2, 3, 4, 5, 6]]"
  "x * (a - a) * x" => "[[1, 2, 3], [0, 4, 5, 6]]"
  "x^65"            => "[[0], [1], [2], [3]]"
}

expect "{of(syntax.parse_formula("a*a + x - y"), "x")}" == "[[0, 1, 2], [5], [3, 4, 6]]"
