import random
import sorn { Formula, Fraction, NumberLine, Range, Uncertain }
import ./precise_model { Name, any_sets, any_tree, combinations, values_of }
import ./fixture { Fixture, one_word, read_values, whole_line }
import ./model { ratio }

fn precise<n>(line: NumberLine<n>, formula: Str, inputs: Str) -> Text {
  line.text(line.evaluate(Formula.parse(formula), read_values(line, inputs), :precise))
}

fn on_whole_line(formula: Str, inputs: Str) -> Text { precise(whole_line(), formula, inputs) }

test on_whole_line {
  "a*b/(a+b)", "a: [95, 105]; b: [209, 231]"                 => "(64, 73)"
  "1/(1/a + 1/b)", "a: [95, 105]; b: [209, 231]"             => "(65, 73)"
  "a*b/(a+b)", "a b: [1, 512]"                               => "(1/4, 257)"
  "100*(1+r)^30", "r: [1/50, 1/25]"                          => "(181, 325)"
  "a*b/(a+b) + c*d/(c+d)", "a c: [90, 110]; b d: [198, 242]" => "(122, 153)"
}

test "twenty names are summed" {
  names = List.filled_by(20, i => "x{i}")
  expect on_whole_line(names.join(" + "), "{names.join(" ")}: [1, 20]") == "[20, 400]"
}

fn of_x(formula: Str, x: Str) -> Text { precise(NumberLine<1>.parse("2, 3"), formula, "x: {x}") }

test of_x {
  "x*1000/1000", "[1, 2) or 3"              => "[1, 2) or 3"
  "(x+1000)-1000", "[1, 2) or 3"            => "[1, 2) or 3"
  "(x-3/2)^2*4", "(1, 2)"                   => "[0, 1)"
  "x-x", "1 or 3"                           => "0"
  "x-x", "[1, 2]"                           => "(-1, 1)"
  "1/(x*x+1)", "[-2, 2]"                    => "(0, 1]"
  "1/(x-3/2)", "(1, 2)"                     => "(-inf, -2) or (2, inf) or division by zero"
  "1/(1/(x-3/2))", "(1, 2)"                 => "(-1/2, 0) or (0, 1/2) or division by zero"
  "1/(x*1000-2001)", "2"                    => "-1"
  "1/(x*1000-2000)", "2"                    => "division by zero"
  "x-x", "2 or division by zero"            => "0 or division by zero"
  "x/0", "nothing"                          => "division by zero"
  "x + 1/(1000-1001)", "nothing"            => "division by zero"
  "1000-1001", "nothing"                    => "-1"
  "x^64/x^63", "2"                          => "2"
  "x^18446744073709551615", "2"             => "(3, inf)"
  "((((((x^64)^64)^64)^64)^64)^64)^64", "2" => "(3, inf)"
}

expect precise(NumberLine<1>.parse("4/3, 2, 4"), "x*(1-x)", "x: [0, 1]") == "[0, 1/2)"

test "the other efforts give the ordinary answer" {
  line = whole_line()
  (formula, values) = (Formula.parse("a*b/(a+b)"), read_values(line, "a: [95, 105]; b: [209, 231]"))
  expect line.text(line.evaluate(formula, values)) == "(1, inf)"
  expect line.text(line.evaluate(formula, values, each(:quick, :thorough))) == "(1, inf)"
}

test "a name with no set is refused, even beside an empty one" {
  expect of_x("x + y", each("1", "nothing")) fails sorn.UnknownName { name: "y" }
}

test "nesting has no limit" {
  expect of_x("{"-(".repeat(5_000)}x{")".repeat(5_000)} - x", "1 or 3") == "0"
}

test "ends of 8,192 bits are exact" {
  most = "((x^64)^64*(x^63)^64*x^63)"
  expect of_x("({most} + 1) - {most}", "2") == "1"
  expect of_x("(1/{most}) * {most}", "2") == "1"
}

test "an end is as large as its lowest terms" {
  expect of_x("(((x*1000/2000)^64)^64)^64", "2") == "1"
}

test "ends that are only large when two uses of a name differ are no obstacle" {
  expect of_x("(((x/x)^64)^64)^64", "1 or 3") == "1"
}

test "a high power of scattered points doesn't multiply their number" {
  line = whole_line()
  x = line.cover(List.filled_by(512, i => Range.point(Fraction(i + 1))))
  values: Map<Text, Uncertain<64>> = Map.of_pairs([("x", x)])
  high = Formula.parse("x^{each(127, 895)}")
  expect line.text(line.evaluate(high, values, :precise)) == "1 or (512, inf)"

  huge = Formula.parse("x^{each(1_023, u64.max_value())}")
  expect line.evaluate(huge, values, :precise) == line.evaluate(huge, values)
}

test "a power above 64 is worked out while its ends are small enough" {
  expect on_whole_line("100*(1+r)^360", "r: [1/400, 1/300]") == "(245, 332)"
}

test "daily interest is worked out for one year, and gets the ordinary answer for two" {
  expect on_whole_line("100*(1+r/365)^365", "r: 1/20") == "(105, 106)"
  expect on_whole_line("100*(1+r/365)^730", "r: 1/20") == "(100, inf)"
}

test "a result has just what the model's combinations give" (seed: u64, is_fine: Bool) {
  fixture = if is_fine { one_word() } else { Fixture<1>([ratio(2), ratio(3)]) }
  line = fixture.line
  var rng = random.new(seed)
  for leaves in 1..=7 {
    (tree, sets) = (any_tree(edit rng, leaves), any_sets(edit rng, fixture.pieces))
    worked = combinations(sets).map(picks => tree.worked(picks)) catch _ { continue }
    held = fixture.pieces.filter(cell => worked.any(one => one.pieces.any(x => x.overlaps(cell))))
    flag = if worked.any(one => one.divides_by_zero) { "division by zero" } else { "nothing" }
    expect line.evaluate(Formula.parse(tree.written()), values_of(fixture, sets), :precise)
      == line.union(fixture.set(held), line.read(flag))
  }
}

test "a high power keeps every true value, and is no wider than the ordinary one" (seed: u64) {
  fixture = one_word()
  line = fixture.line
  var rng = random.new(seed)
  sets = any_sets(edit rng, fixture.pieces)
  values = values_of(fixture, sets)
  exponent = 65 + rng.below([10, 200, 2_000, 6_000][rng.below(4)])
  formula = Formula.parse("x^{exponent} + y - y")
  result = line.evaluate(formula, values, :precise)
  expect line.intersection(result, line.evaluate(formula, values)) == result

  powers = sets[Int(Name.x)].flat_map(x => x.powers(fixture.pieces, exponent))
  expect line.intersection(result, fixture.set(powers)) == fixture.set(powers)
  if exponent <= 2_000 {
    expect line.evaluate(Formula.parse("x^{exponent}"), values, :precise) == fixture.set(powers)
  }
}
