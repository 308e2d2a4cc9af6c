import sim
import sorn { Denominator, Formula, Fraction, NumberLine, Numerator, Range, Uncertain }
import tasks
import ./fixture { Shape, read_equations, three_words }
import ./model { Piece }

fn small_line() -> NumberLine<1> { NumberLine<1>.parse("2, 10") }

fn covered(text: Str) -> Text {
  line = small_line()
  line.text(line.read(text))
}

test covered {
  "[1, 2)"                => "[1, 2)"
  "(-1/2, 1/10]"          => "(-1/2, 1/10]"
  "3"                     => "(2, 10)"
  "[3, 10)"               => "(2, 10)"
  "(-3, 11]"              => "(-10, inf)"
  "(-inf, -1000]"         => "(-inf, -10)"
  "(3, 4)"                => "(2, 10)"
  "(1, 2) or (0, 1)"      => "(0, 1) or (1, 2)"
  "(1, 2) or 1 or (0, 1)" => "(0, 2)"
  "nothing"               => "nothing"
  "0 or division by zero" => "0 or division by zero"
}

test "text that isn't a set is refused" {
  expect small_line().read(each("", "1 or", "[1, 2] [3, 4]", "[2, 1]")) fails _
}

test "the chosen fractions are completed with 0, 1, negatives and reciprocals" {
  line = NumberLine<1>.parse(each("3/2", "-2/3", "0, 1, 1.5, 2/3, -1, 6/4"))
  var exact = List<Text>()
  for sixths in -12..=12 {
    value = Fraction(sixths, 6)
    if line.ranges(line.number(value)) == [Range.point(value)] { exact.push("{value}") }
  }

  expect exact.join(" ") == "-3/2 -1 -2/3 0 2/3 1 3/2"
}

test "every comma separates two fractions, even one between thousands" {
  line = NumberLine<1>.parse("1,000, 2,500")
  expect line.text(line.read("500")) == "500"
  expect line.text(line.read(each("1000", "2500"))) == "(500, inf)"
}

test "a line with nothing chosen still has signs and ones" {
  line = NumberLine<1>.parse("")
  expect line.text(line.read("-5 or 0 or 1/2")) == "(-inf, -1) or [0, 1)"
  expect line.text(line.everything()) == "(-inf, inf)" and line.nothing().is_empty()
}

test "a line that's too small says how many words it needs" {
  expect NumberLine<1>.parse("2, 3, 4, 5, 6, 7, 8") succeeds
  expect NumberLine<1>.parse("2, 3, 4, 5, 6, 7, 8, 9") fails sorn.InvalidLine.needs_words(2)
  expect NumberLine<0>.parse("") fails sorn.InvalidLine.needs_words(1)
}

test "more points than an entry can name are refused before any table is built" {
  chosen = List.filled_by(16_384, i => Fraction(i + 2))
  expect NumberLine<1>(chosen) fails sorn.InvalidLine.too_many_points
  expect NumberLine<1>(chosen[1..]) fails sorn.InvalidLine.needs_words(2048)
}

test "a line only owns the sets of lines with the same points" {
  x = small_line().everything()
  expect NumberLine<1>.parse("0.1, -2").owns(x)
  expect not NumberLine<1>.parse("3, 10").owns(x)
}

test "one different point is enough to tell two lines apart" {
  chosen = List.filled_by(63, i => Fraction(i + 2))
  x = NumberLine<8>(chosen).everything()
  for at in 0..chosen.size {
    var others = copy chosen
    others[at] = Fraction(2 * at + 5, 2)
    expect not NumberLine<8>(others).owns(x)
  }
}

// Each place where a set can be given to a line. No case holds a value, so `Use.all` lists them.
type Use =
  | ranges
  | text
  | decimal_text
  | contains
  | negate
  | reciprocal
  | square
  | add_left
  | add_right
  | subtract_left
  | subtract_right
  | multiply_left
  | multiply_right
  | divide_left
  | divide_right
  | union_left
  | union_right
  | intersection_left
  | intersection_right
  | evaluate
  | evaluate_precisely
  | narrow_precisely
  | narrow

fn give(line: NumberLine<1>, x: Uncertain<1>, use: Use) {
  own = line.everything()
  var values = Map<Text, Uncertain<1>>()
  values["x"] = x
  match use {
    :ranges => _ = line.ranges(x)
    :text => _ = line.text(x)
    :decimal_text => _ = line.decimal_text(x, 2)
    :contains => _ = line.contains(x, Fraction(3))
    :negate => _ = line.negate(x)
    :reciprocal => _ = line.reciprocal(x)
    :square => _ = line.square(x)
    :add_left => _ = line.add(x, own)
    :add_right => _ = line.add(own, x)
    :subtract_left => _ = line.subtract(x, own)
    :subtract_right => _ = line.subtract(own, x)
    :multiply_left => _ = line.multiply(x, own)
    :multiply_right => _ = line.multiply(own, x)
    :divide_left => _ = line.divide(x, own)
    :divide_right => _ = line.divide(own, x)
    :union_left => _ = line.union(x, own)
    :union_right => _ = line.union(own, x)
    :intersection_left => _ = line.intersection(x, own)
    :intersection_right => _ = line.intersection(own, x)
    // These do no arithmetic on x, which would notice the wrong line for them.
    :evaluate => _ = line.evaluate(Formula.parse("x"), values)
    :evaluate_precisely => _ = line.evaluate(Formula.parse("x"), values, :precise)
    :narrow_precisely => _ = line.narrow(read_equations("1 = 2; x = 3"), values, :precise)
    :narrow => _ = line.narrow(read_equations("1 = 2; x = 3"), values)
  }
}

test "a set from another line is never misread" {
  sim.allow_panics(1)
  (line, use) = (small_line(), each(Use.all))
  foreign = NumberLine<1>.parse("3, 10").read("3")
  expect tasks.isolated(() => give(line, line.read("3"), use)) succeeds
  expect tasks.isolated(() => give(line, foreign, use)) fails tasks.StopReport { .. }
}

fn complaint(chosen: Str, set: Str) -> Text {
  _ = NumberLine<1>.parse(chosen).read(set) catch e { return "{e}" }
  "none"
}

test complaint {
  "2, 3, 4, 5, 6, 7, 8, 9", "1" => "these fractions need a NumberLine<2>"
  "2,,3", "1"                   => "'' isn't a number such as 7, -0.25 or 3/2 whose two parts fit in 63 bits"
  "2", "[2, 1]"                 => "the range [2, 1] holds no number"
  "2", "[1, 2"                  => "'[1, 2' isn't a range such as [1, 2) or (-inf, 0]"
}

test "union and intersection keep ends apart, and keep the flag" {
  line = small_line()
  a = line.read("[0, 1) or division by zero")
  b = line.read("(0, 2]")
  expect line.text(line.union(a, b)) == "[0, 2] or division by zero"
  expect line.text(line.intersection(b, a)) == "(0, 1) or division by zero"
}

test "every number is inside the one range that stands for it" (
  top: Numerator,
  bottom: Denominator,
) {
  line = small_line()
  value = Fraction(top, bottom)
  x = line.number(value)
  [range] = line.ranges(x) else panic("a number is one range")
  expect line.contains(x, value) and line.read(line.text(x)) == x
  if range != Range.point(value) {
    expect range.low is :unbounded or (range.low is :open(low) and low.is_below(value))
    expect range.high is :unbounded or (range.high is :open(high) and value.is_below(high))
  }
}

test "a set is rising ranges that don't touch, and reads back from its text" (
  shape: Shape,
  is_flagged: Bool,
) {
  fixture = three_words()
  line = fixture.line
  pieces = fixture.pick(shape)
  x = line.union(
    fixture.set(pieces),
    line.read(if is_flagged { "division by zero" } else { "nothing" }),
  )
  expect line.read(line.text(x)) == x

  var runs = List<List<Piece>>()
  for at, piece in fixture.pieces {
    if not pieces.has(piece) { continue }
    if at == 0 or not pieces.has(fixture.pieces[at - 1]) { runs.push([]) }
    runs[runs.size - 1].push(piece)
  }

  expect line.ranges(x).map(range => line.cover([range])) == runs.map(run => fixture.set(run))
}
