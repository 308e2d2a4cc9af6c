import sorn { Fraction, NumberLine }
import ./fixture { Fixture, Shape, one_word, three_words }
import ./model { Operator, Piece, ratio }

fn calculate(a: Str, operator: Operator, b: Str) -> Text {
  fixture = Fixture<1>([ratio(2), ratio(3), ratio(10)])
  fixture.line.text(fixture.apply(operator, fixture.line.read(a), fixture.line.read(b)))
}

test calculate {
  "1", :add, "2"                      => "3"
  "2", :add, "2"                      => "(3, 10)"
  "[0, 1)", :add, "[1, 2]"            => "[1, 3)"
  "(0, 1]", :add, "[1, 2]"            => "(1, 3]"
  "-2 or 2", :add, "[-1, 1]"          => "[-3, -1] or [1, 3]"
  "1/2", :subtract, "1/2"             => "0"
  "(10, inf)", :subtract, "10"        => "(0, inf)"
  "(10, inf)", :subtract, "(10, inf)" => "(-inf, inf)"
  "nothing", :add, "(-inf, inf)"      => "nothing"
}

fn expect_model<n>(fixture: Fixture<n>, operator: Operator, a: [Piece], b: [Piece]) {
  actual = fixture.apply(operator, fixture.set(a), fixture.set(b))
  expected = fixture.set(operator.results(fixture.pieces, a, b))
  expect fixture.line.ranges(actual) == fixture.line.ranges(expected)
  expect not actual.may_divide_by_zero
}

fn expect_model_for_all_pairs<n>(fixture: Fixture<n>, operator: Operator) {
  for a in fixture.pieces {
    for b in fixture.pieces { expect_model(fixture, operator, [a], [b]) }
  }
}

test "every two pieces give just what the model does" {
  operator = each(Operator.all)
  expect_model_for_all_pairs(Fixture<1>([]), operator)
  expect_model_for_all_pairs(one_word(), operator)
  expect_model_for_all_pairs(three_words(), operator)
}

test "sets of several ranges give just what the model does" (
  operator: Operator,
  a: Shape,
  b: Shape,
) {
  small = one_word()
  expect_model(small, operator, small.pick(a), small.pick(b))
  large = three_words()
  expect_model(large, operator, large.pick(a), large.pick(b))
}

type Part = Int where 1 <= it <= 40

test "any chosen fractions give what the model does" (
  parts: [(Part, Part); 4],
  a: Shape,
  b: Shape,
) {
  fixture = Fixture<1>(parts.map(((above, below)) => ratio(above, below)))
  for operator in Operator.all {
    expect_model(fixture, operator, fixture.pick(a), fixture.pick(b))
  }
}

test "the largest fractions are still exact" {
  most = Int.max_value()
  line = NumberLine<1>([Fraction(most), Fraction(most - 1), Fraction(most, most - 1)])
  one = line.number(Fraction(1))
  expect line.text(line.subtract(line.number(Fraction(most)), one)) == "{most - 1}"
  expect line.text(line.add(line.number(Fraction(most)), one)) == "({most}, inf)"
  expect line.text(line.add(line.number(Fraction(1, most - 1)), one)) == "{most}/{most - 1}"
  expect line.text(line.add(line.number(Fraction(1, most)), one)) == "(1, {most}/{most - 1})"
}
