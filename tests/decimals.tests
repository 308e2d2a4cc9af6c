import big { Integer }
import sorn { Denominator, Fraction, InvalidFraction, InvalidPlaces, NumberLine, Numerator }
import ./fixture { Shape, one_word }
import ./model { Piece, Ratio, ratio }

fn in_decimals(chosen: Str, set: Str, places: Int) -> Text {
  line = NumberLine<1>.parse(chosen)
  line.decimal_text(line.read(set), places)
}

test in_decimals {
  "2, 3, 10", "-2 or 0 or [1/10, 1/2)", 1           => "-2.0 or 0.0 or [0.1, 0.5)"
  "2, 3, 10", "[1, 3) or 10", 0                     => "[1, 3) or 10"
  "3/2, 3", "(1/3, 2/3)", 2                         => "(0.33, 0.67)"
  "3/2, 3", "(1/3, 2/3)", 18                        => "(0.333333333333333333, 0.666666666666666667)"
  "3/2, 3", "(-2/3, -1/3)", 2                       => "(-0.67, -0.33)"
  "3/2, 300", "(-2/3, -1/300)", 2                   => "(-0.67, 0.00)"
  "4/3, 3/2, 5/3, 3", "(1/3, 2/3) or (4/3, 5/3)", 1 => "(0.3, 0.7) or (1.3, 1.7)"
  "4/3, 3/2, 5/3, 3", "(1/3, 2/3) or (4/3, 5/3)", 0 => "(0, 1) or (1, 2)"
  "2", "nothing", 2                                 => "nothing"
  "2", "division by zero", 2                        => "division by zero"
  "2", "(-inf, inf)", 2                             => "(-inf, inf)"
}

test "a length and its reciprocal are written in decimals, and still in fractions" {
  line = NumberLine<1>.parse("63.88, 74.033")
  length = line.read("(63.88, 74.033)")
  expect line.decimal_text(length, 3) == "(63.880, 74.033)"
  expect line.decimal_text(line.reciprocal(length), 4) == "(0.0135, 0.0157)"
  expect line.text(length) == "(1597/25, 74033/1000)"
}

test "a rounded end reads back as its whole gap" {
  line = NumberLine<1>.parse("63.88, 74.033")
  expect line.text(line.read("(0.0135, 0.0157)")) == "(0, 1)"
}

test "a flagged set reads back with its flag" {
  line = NumberLine<1>.parse("2, 3, 10")
  far = line.divide(line.read("1"), line.read("[-1, 2]"))
  text = line.decimal_text(far, 2)
  expect text == "(-inf, -1.00] or [0.50, inf) or division by zero"
  expect line.read(text) == far and far.may_divide_by_zero
}

test "the largest number is written exactly, and reads back" {
  line = NumberLine<1>.parse("9223372036854775807")
  x = line.read("-9223372036854775807")
  text = line.decimal_text(x, 18)
  expect text == "-9223372036854775807.000000000000000000"
  expect line.read(text) == x
}

test "a rounded number that doesn't fit in 63 bits is written, but isn't read back" {
  line = NumberLine<1>.parse("100/3")
  text = line.decimal_text(line.read("100/3"), 18)
  expect text == "(33.333333333333333333, 33.333333333333333334)"
  expect line.read(text) fails InvalidFraction { .. }
}

test "any other number of places is refused, even for a set that has no numbers" {
  places = each(19, -1, Int.max_value(), Int.min_value())
  expect in_decimals("2", each("1", "nothing"), places) fails InvalidPlaces { .. }
}

expect "{InvalidPlaces { places: 19 }}" == "a set can be written with 0 to 18 places, and not 19"

fn in_wholes(set: Str) -> Text { in_decimals("4/3, 3/2, 5/3, 2, 3", set, 0) }

// Ranges are joined if they share a number, and not if they only touch.
test in_wholes {
  "1/3 or 1/2 or 2/3"              => "(0, 1)"
  "[0, 1/3] or [2/3, 4/3] or 5/3"  => "[0, 2)"
  "(-inf, -5/3) or (-4/3, inf)"    => "(-inf, inf)"
  "-3 or -1/2 or [-1/3, 0] or 3"   => "-3 or (-1, 0] or 3"
  "-1/3 or 1/3"                    => "(-1, 0) or (0, 1)"
  "1 or [4/3, 5/3]"                => "1 or (1, 2)"
  "[1/3, 2/3] or [1, 2]"           => "(0, 1) or [1, 2]"
  "1/3 or 2/3 or division by zero" => "(0, 1) or division by zero"
}

// A model that rounds nothing. It lists every decimal from -13 to 13 and every gap between them,
// and finds those that each of the set's ranges overlaps.
fn modeled_text(line: [Piece], set: [Piece], places: Int) -> Text {
  scale = 10.pow(places)
  var decimals = List<Piece>()
  for units in -13 * scale..13 * scale {
    (low, high) = (ratio(units, scale), ratio(units + 1, scale))
    decimals.extend([Piece { low, high: low }, Piece { low, high }])
  }

  var ranges = List<List<Piece>>()
  for at, piece in line {
    if not set.has(piece) { continue }
    if at == 0 or not set.has(line[at - 1]) { ranges.push([]) }
    ranges[ranges.size - 1].push(piece)
  }

  var written = List<List<Piece>>()
  for range in ranges {
    met = decimals.filter(decimal => range.any(piece => piece.overlaps(decimal)))
    if not written.any(earlier => earlier.has(met[0])) { written.push([]) }
    written[written.size - 1].extend(met)
  }

  if written.is_empty() { return "nothing" }
  written.map(range => modeled_range(range[0], range[range.size - 1], places)).join(" or ")
}

// The line's points stop at 12, so a range that gets as far as 13 has no end.
fn modeled_range(first: Piece, last: Piece, places: Int) -> Text {
  (low, high) = (modeled_number(first.low, places), modeled_number(last.high, places))
  if first == last and first.is_point() { return low }
  start = if first.low == ratio(-13) {
    "(-inf"
  } else if first.is_point() {
    "[{low}"
  } else {
    "({low}"
  }

  end = if last.high == ratio(13) {
    "inf)"
  } else if last.is_point() {
    "{high}]"
  } else {
    "{high})"
  }

  "{start}, {end}"
}

fn modeled_number(value: Ratio, places: Int) -> Text {
  (F64(value.above) / F64(value.below)).to_fixed(places)
}

test "a set is written as the model writes it, and loses nothing when it's read back" (
  shape: Shape,
) {
  fixture = one_word()
  (line, pieces) = (fixture.line, fixture.pick(shape))
  x = fixture.set(pieces)
  for places in 0..=2 {
    text = line.decimal_text(x, places)
    expect text == modeled_text(fixture.pieces, pieces, places)
    expect line.intersection(line.read(text), x) == x
  }
}

test "every two cells are joined or kept apart as the model says" {
  fixture = one_word()
  for at, first in fixture.pieces {
    for second in fixture.pieces[at..] {
      expect fixture.line.decimal_text(fixture.set([first, second]), 0)
        == modeled_text(fixture.pieces, [first, second], 0)
    }
  }
}

// Reads a number that has just this many places, as a count of the last one.
fn units_in(number: Str, places: Int) -> Integer {
  (whole, rest) = number.cut('.')
  decimals = rest else ""
  if decimals.size != places { panic("{number} doesn't have {places} places") }
  Integer.parse_decimal("{whole}{decimals}") else panic("{number} isn't a number")
}

test "any point is written exactly, or as the gap between the two nearest decimals" (
  numerator: Numerator,
  denominator: Denominator,
) {
  value = Fraction(numerator, denominator)
  line = NumberLine<1>([value])
  for places in 0..=18 {
    text = line.decimal_text(line.number(value), places)
    scaled = Integer.from_int(numerator).mul(Integer.from_int(10).pow(places))
    if text.trim_prefix("(").trim_suffix(")").cut(',') is (before, some(after)) {
      (low, high) = (units_in(before, places), units_in(after.trim(), places))
      expect high == low.add_int(1)
      expect low.mul_int(denominator).compare(scaled) < 0
      expect scaled.compare(high.mul_int(denominator)) < 0
    } else {
      expect units_in(text, places).mul_int(denominator) == scaled
    }
  }
}

test "a point that fits in the places reads back as itself" (numerator: Numerator) {
  for places in 0..=18 {
    for denominator in [2.pow(places), 5.pow(places), 10.pow(places)] {
      value = Fraction(numerator, denominator)
      line = NumberLine<1>([value])
      expect Fraction.parse(line.decimal_text(line.number(value), places)) == value
    }
  }
}
