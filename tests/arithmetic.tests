import sorn { Fraction, NumberLine }
import ./fixture { Fixture, Shape, fraction, one_word, three_words }
import ./model { Operator, Piece, Ratio, ratio, zero }

fn calculate(a: Str, operator: Operator, b: Str) -> Text {
  fixture = Fixture<1>([ratio(2), ratio(3), ratio(10)])
  fixture.line.text(fixture.apply(operator, fixture.line.read(a), fixture.line.read(b)))
}

test calculate {
  "1", :add, "2"                      => "3"
  "2", :add, "2"                      => "(3, 10)"
  "[0, 1)", :add, "[1, 2]"            => "[1, 3)"
  "(0, 1]", :add, "[1, 2]"            => "(1, 3]"
  "-2 or 2", :add, "[-1, 1]"          => "[-3, -1] or [1, 3]"
  "1/2", :subtract, "1/2"             => "0"
  "(10, inf)", :subtract, "10"        => "(0, inf)"
  "(10, inf)", :subtract, "(10, inf)" => "(-inf, inf)"
  "nothing", :add, "(-inf, inf)"      => "nothing"
  "[-1, 2)", :multiply, "(1, 3]"      => "[-3, 10)"
  "-2 or 2", :multiply, "1/2"         => "-1 or 1"
  "0", :multiply, "(10, inf)"         => "0"
  "0", :multiply, "nothing"           => "nothing"
  "(0, 1/10)", :multiply, "(10, inf)" => "(0, inf)"
  "1", :divide, "[-1, 2]"             => "(-inf, -1] or [1/2, inf) or division by zero"
  "1", :divide, "(0, 2)"              => "(1/2, inf)"
  "1", :divide, "0"                   => "division by zero"
  "0", :divide, "[0, 1]"              => "0 or division by zero"
}

fn expect_model<n>(fixture: Fixture<n>, operator: Operator, a: [Piece], b: [Piece]) {
  actual = fixture.apply(operator, fixture.set(a), fixture.set(b))
  expected = fixture.set(operator.results(fixture.pieces, a, b))
  expect fixture.line.ranges(actual) == fixture.line.ranges(expected)
  expect actual.may_divide_by_zero == (operator == :divide and b.any(piece => piece.has(zero)))
}

fn expect_model_for_all_pairs<n>(fixture: Fixture<n>, operator: Operator) {
  for a in fixture.pieces {
    for b in fixture.pieces { expect_model(fixture, operator, [a], [b]) }
  }
}

test "every two pieces give just what the model does" {
  operator = each(Operator.all)
  expect_model_for_all_pairs(Fixture<1>([]), operator)
  expect_model_for_all_pairs(one_word(), operator)
  expect_model_for_all_pairs(three_words(), operator)
}

test "sets of several ranges give just what the model does" (
  operator: Operator,
  a: Shape,
  b: Shape,
) {
  small = one_word()
  expect_model(small, operator, small.pick(a), small.pick(b))
  large = three_words()
  expect_model(large, operator, large.pick(a), large.pick(b))
}

test "a line of 1,023 pieces gives what the model does" (picks: List<(Operator, u16, u16)>) {
  fixture = Fixture<16>(List.filled_by(127, i => ratio(i + 9, 8)))
  for (operator, a, b) in picks {
    expect_model(fixture, operator, [fixture.pieces[a % 1_023]], [fixture.pieces[b % 1_023]])
  }
}

test "a line of 4,095 pieces gives what the model does, all along it" {
  fixture = Fixture<64>(List.filled_by(511, i => ratio(i + 2)))
  line = fixture.line
  expect line.text(line.add(line.read("100"), line.read("200"))) == "300"

  // The strides are odd, so that both points and gaps are chosen.
  for operator in Operator.all {
    for a in 0..4_095 by 89 {
      for b in 0..4_095 by 273 {
        expect_model(fixture, operator, [fixture.pieces[a]], [fixture.pieces[b]])
      }
    }
  }
}

type Part = Int where 1 <= it <= 40

test "any chosen fractions give what the model does" (
  parts: [(Part, Part); 4],
  a: Shape,
  b: Shape,
) {
  fixture = Fixture<1>(parts.map(((above, below)) => ratio(above, below)))
  for operator in Operator.all {
    expect_model(fixture, operator, fixture.pick(a), fixture.pick(b))
  }
}

test "a square is of one number, and not of two" (shape: Shape) {
  fixture = three_words()
  for pieces in fixture.pieces.map(piece => List.filled(1, piece)) + [fixture.pick(shape)] {
    squares = fixture.pieces.filter(piece => pieces.any(x => x.times(x).overlaps(piece)))
    expect fixture.line.square(fixture.set(pieces)) == fixture.set(squares)
  }
}

// This one doesn't reason about intervals at all, as both the package and the model do.
test "the true result for two numbers is never missed" {
  fixture = one_word()
  line = fixture.line
  var values = List<Ratio>()
  for above in [0, 1, 2, 3, 4, 5, 12, 13, 1_000] {
    for below in [1, -1, 3, -4, 12, -999, 999] { values.push_unique(ratio(above, below)) }
  }

  for a in values {
    for b in values {
      (x, y) = (line.number(fraction(a)), line.number(fraction(b)))
      expect line.contains(line.add(x, y), fraction(a.plus(b)))
      expect line.contains(line.subtract(x, y), fraction(a.plus(b.negated())))
      expect line.contains(line.multiply(x, y), fraction(a.times(b)))
      if b != zero {
        expect line.contains(line.divide(x, y), fraction(a.times(b.inverted())))
      }
    }
  }
}

test "an answer that's never small comes back from its reciprocal" {
  line = NumberLine<1>.parse("2")
  far = line.reciprocal(line.read("[-1, 2]"))
  expect line.text(line.reciprocal(far)) == "[-1, 0) or (0, 2] or division by zero"
}

test "no operation loses the flag" {
  fixture = one_word()
  line = fixture.line
  flagged = line.read(each("division by zero", "1 or division by zero"))
  other = line.read(each("nothing", "0", "2"))
  for operator in Operator.all {
    expect fixture.apply(operator, flagged, other).may_divide_by_zero
    expect fixture.apply(operator, other, flagged).may_divide_by_zero
  }

  unary = [line.negate(flagged), line.reciprocal(flagged), line.square(flagged)]
  expect unary.all(x => x.may_divide_by_zero)
}

test "the tables for 63 pieces take 640 bytes" { expect one_word().line.table_bytes() == 640 }

test "the largest fractions are still exact" {
  most = Int.max_value()
  line = NumberLine<1>([Fraction(most), Fraction(most - 1), Fraction(most, most - 1)])
  one = line.number(Fraction(1))
  expect line.text(line.subtract(line.number(Fraction(most)), one)) == "{most - 1}"
  expect line.text(line.add(line.number(Fraction(most)), one)) == "({most}, inf)"
  expect line.text(line.add(line.number(Fraction(1, most - 1)), one)) == "{most}/{most - 1}"
  expect line.text(line.add(line.number(Fraction(1, most)), one)) == "(1, {most}/{most - 1})"
  quotient = line.divide(line.number(Fraction(most)), line.number(Fraction(most - 1)))
  expect line.text(quotient) == "{most}/{most - 1}"
  expect line.text(line.square(quotient)) == "({most}/{most - 1}, {most - 1})"
}
