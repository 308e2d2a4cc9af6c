fn set(text: Str) -> Reals {
  if text.is_empty() { return Reals([]) }
  Reals(text.split_text(" or ").map(range => Interval.of(Range.parse(range))))
}

// The line has every end that these tests meet, so nothing is widened, and nothing is joined here.
fn shown(x: Reals) -> Text {
  line = Points([2, 3, 4, 5, 6, 8, 9].map(whole => Fraction(whole)))
  x.runs(line).map(run => "{line.range_of(run)}").join(" or ")
}

fn joined(text: Str) -> Text { shown(set(text)) }

test joined {
  "3 or (1, 2) or -1"          => "-1 or (1, 2) or 3"
  "(1, 2) or (2, 3)"           => "(1, 2) or (2, 3)"
  "(2, 3) or (1, 2) or 2"      => "(1, 3)"
  "[0, 9) or [1, 2] or (3, 4)" => "[0, 9)"
}

fn applied(a: Str, operator: Operator, b: Str) -> Text { shown(set(a).apply(operator, set(b))) }

test applied {
  "0 or 3", :add, "[1, 2)"             => "[1, 2) or [4, 5)"
  "0 or 1", :subtract, "[1, 2)"        => "(-2, 0]"
  "(-1, 2]", :multiply, "[-3, 1)"      => "[-6, 3)"
  "-1 or 2", :multiply, "(0, inf)"     => "(-inf, 0) or (0, inf)"
  "0", :multiply, "(-inf, inf)"        => "0"
  "0", :multiply, ""                   => ""
  "1", :divide, "[-1, 2]"              => "(-inf, -1] or [1/2, inf)"
  "[0, 1]", :divide, "0"               => ""
  "1", :divide, "(-inf, -2) or (2, 3]" => "(-1/2, 0) or [1/3, 1/2)"
}

fn raised(base: Str, exponent: ExactExponent) -> Text? { shown(try set(base).power(exponent)) }

test raised {
  "(-2, 1]", 2      => "[0, 4)"
  "[-2, 2)", 2      => "[0, 4]"
  "-3 or (0, 1)", 2 => "(0, 1) or 9"
  "[-2, 1) or 2", 3 => "[-8, 1) or 8"
  "(-inf, -1]", 63  => "(-inf, -1]"
}

expect set("0 or [1, 2]").meets(set("[2, 3)")) and not set("0 or [1, 2)").meets(set("(0, 1) or 2"))

type Start = Int where 0 <= it <= 5

test "a union is the same in any order, and only covers what it has" (parts: List<(Start, Bool)>) {
  texts = parts.map(((at, is_point)) => if is_point { "{at}" } else { "({at}, {at + 1})" })
  var union = Union()
  for done, text in texts {
    expect not union.covers(set(text)) or texts[..done].has(text)
    union.add(set(text))
  }

  expect shown(union.finish()) == joined(texts.join(" or "))
}
