import sorn { Effort, Equation, Formula, NumberLine, Uncertain }
import ./fixture { Fixture, Shape, fraction, one_word }
import ./model { Piece, Ratio, ratio }

fn evaluated(chosen: Str, formula: Str, x: Str) -> Text {
  line = NumberLine<1>.parse(chosen)
  line.text(line.evaluate(Formula.parse(formula), Map.of_pairs([("x", line.read(x))])))
}

test evaluated {
  "2, 3, 8, 27", "x^3", "2"                     => "8"
  "2, 3, 8, 27", "x^3", "[-2, 3)"               => "[-8, 27)"
  "2, 3, 8, 27", "x^3", "-1 or 2"               => "-1 or 8"
  "2, 3, 8, 27", "x^3", "2 or division by zero" => "8 or division by zero"
  "2, 4, 8", "x^3", "[-1, 2]"                   => "[-1, 8]"
  "2, 4, 8", "1 / (x^3 + 2)", "[-1, 2]"         => "(0, 1]"
  "2, 4, 8", "x*x*x", "[-1, 2]"                 => "[-4, 8]"
  "2, 3, 16, 32", "x^4", "(-2, 1]"              => "[0, 16)"
  "2, 3, 16, 32", "x^5", "[-1, 2)"              => "[-1, 32)"
}

test "a base is widened before it's raised" {
  expect evaluated("2, 4, 8, 27, 64", "(x + 1)^3", "2") == "(8, 64)"
}

fn on_wide_line(formula: Str, x: Str) -> Text { evaluated("2, 4611686018427387904", formula, x) }

test on_wide_line {
  "x^62", "-2"                        => "4611686018427387904"
  "x^63", "-2"                        => "(-inf, -4611686018427387904)"
  "x^64", "[-1/2, 1/2]"               => "[0, 1/4611686018427387904)"
  "x^18446744073709551615", "[-1, 1]" => "[-1, 1]"
}

// Returns what's left of x, which starts as every number. Every effort has to leave the same.
fn solved(chosen: Str, equation: Str) -> Text {
  line = NumberLine<1>.parse(chosen)
  values: Map<Text, Uncertain<1>> = Map.of_pairs([("x", line.everything())])
  answers = Effort.all.map(effort => line.narrow([Equation.parse(equation)], values, effort))
  expect answers.all(answer => answer == answers[0])
  if answers[0] is some(answer) { line.text(answer["x"]) } else { "no solution" }
}

test solved {
  "2, 3, 16, 32", "x^4 = 16" => "-2 or 2"
  "2, 3, 16, 32", "x^4 = -1" => "no solution"
  "2, 3, 8, 27", "x^3 = -27" => "-3"
  "2, 3, 8, 27", "x^3 = 2"   => "(1, 2)"
}

fn named<n>(x: Uncertain<n>, y: Uncertain<n>) -> Map<Text, Uncertain<n>> {
  Map.of_pairs([("x", x), ("y", y)])
}

fn power<n>(line: NumberLine<n>, x: Uncertain<n>, exponent: u64) -> Uncertain<n> {
  line.evaluate(Formula.parse("x^{exponent}"), Map.of_pairs([("x", x)]))
}

// A piece of the line, with those that the model says hold its powers.
data Base { piece: Piece, powers: List<Piece> }

fn bases<n>(fixture: Fixture<n>, pieces: [Piece], exponent: Int) -> List<Base> {
  pieces.map(piece => Base { piece, powers: piece.powers(fixture.pieces, exponent) })
}

fn expect_just_the_powers<n>(fixture: Fixture<n>, xs: [Base], exponent: Int) {
  actual = power(fixture.line, fixture.set(xs.map(x => x.piece)), u64(exponent))
  expect actual == fixture.set(xs.flat_map(x => x.powers))
}

fn expect_just_the_solutions<n>(fixture: Fixture<n>, xs: [Base], exponent: Int, ys: [Piece]) {
  roots = xs.filter(x => x.powers.any(y => ys.has(y))).map(x => x.piece)
  powers = ys.filter(y => xs.any(x => x.powers.has(y)))
  values = named(fixture.set(xs.map(x => x.piece)), fixture.set(ys))
  for effort in Effort.all {
    answer = fixture.line.narrow([Equation.parse("x^{exponent} = y")], values, effort)
    if roots.is_empty() {
      expect answer is none
    } else {
      expect answer == named(fixture.set(roots), fixture.set(powers))
    }
  }
}

const most = Int.max_value()

// On the first lines, many powers land on points. On the last, they only just miss them.
fn hard_lines() -> List<Fixture<1>> {
  [
    Fixture<1>([]),
    one_word(),
    Fixture<1>([1, 2, 3, 6, 31, 61, 62].map(bits => ratio(1 << bits))),
    Fixture<1>([ratio(3, 2), ratio(27, 8), ratio(3.pow(39), 1 << 39), ratio(2), ratio(most)]),
    Fixture<1>([1, 2, 3, 5, 63, 64, 65].map(less => ratio(most, most - less))),
  ]
}

test "each power up to the 64th, of every piece, is just what the model gives" {
  exponent = each(1..=64)
  for fixture in hard_lines() {
    xs = bases(fixture, fixture.pieces, exponent)
    for x in xs { expect_just_the_powers(fixture, [x], exponent) }
  }
}

test "each root up to the 64th, of every piece, is found even if it's irrational" {
  exponent = each(1..=64)
  for fixture in hard_lines() {
    xs = bases(fixture, fixture.pieces, exponent)
    for y in fixture.pieces { expect_just_the_solutions(fixture, xs, exponent, [y]) }
  }
}

type Exponent = Int where 1 <= it <= 64
type Part = Int where 1 <= it <= 40

// Returns a line with these fractions, and with their powers where those fit.
fn line_with_powers(parts: [(Part, Part)], exponent: Int) -> Fixture<2> {
  chosen = parts.map(((above, below)) => ratio(above, below))
  powers = chosen.filter_map(x => Ratio {
    above: try x.above.checked_pow(exponent),
    below: try x.below.checked_pow(exponent),
  })

  Fixture<2>(chosen + powers)
}

test "a power of any set keeps just what the model does, forward and backward" (
  parts: [(Part, Part); 7],
  exponent: Exponent,
  shapes: [Shape; 2],
) {
  fixture = line_with_powers(parts, exponent)
  xs = bases(fixture, fixture.pick(shapes[0]), exponent)
  expect_just_the_powers(fixture, xs, exponent)
  expect_just_the_solutions(fixture, xs, exponent, fixture.pick(shapes[1]))
  expect_just_the_solutions(fixture, xs, exponent, fixture.pieces)
}

// The solution is x = c^(1/k) and y = 1/x, which are nearly always irrational.
test "an irrational solution of several equations is never lost" (
  parts: [(Part, Part); 7],
  exponent: Exponent,
  effort: Effort,
) {
  fixture = line_with_powers(parts, exponent)
  (line, c) = (fixture.line, ratio(parts[0].0, parts[0].1))
  equations = [
    "x^{exponent} = {fraction(c)}",
    "x * y = 1",
    "x^{exponent + 1} * y + 1 = {fraction(c.plus(ratio(1)))}",
    "(-y)^{2 * exponent} = {fraction(c.times(c).inverted())}",
  ].map(text => Equation.parse(text))

  answer = line.narrow(equations, named(line.everything(), line.everything()), effort)
    else panic("the solution was lost")

  roots = bases(fixture, fixture.pieces, exponent).filter(x => x.powers.any(y => y.has(c)))
  x = fixture.set(roots.map(root => root.piece))
  expect answer == named(x, line.reciprocal(x))
}

type HighExponent = Int where 65 <= it <= 300

test "a power above the 64th misses nothing" (exponent: HighExponent, shape: Shape) {
  for fixture in hard_lines() {
    line = fixture.line
    for x in bases(fixture, fixture.pick(shape).first_items(3), exponent) {
      values = named(fixture.set([x.piece]), fixture.set(x.powers))
      actual = power(line, values["x"], u64(exponent))
      expect line.union(actual, values["y"]) == actual
      expect line.narrow([Equation.parse("x^{exponent} = y")], values) == values
    }
  }
}

// Writes a power of x with only squares and products.
fn by_squaring(exponent: u64) -> Text {
  if exponent == 1 { return "x" }
  "({by_squaring(exponent / 2)}^2{if exponent % 2 == 1 { " * x" } else { "" }})"
}

type AnyExponent = u64 where it > 0

test "no power is wider than squaring and multiplying" (
  exponents: (HighExponent, AnyExponent),
  shapes: [Shape; 2],
  effort: Effort,
) {
  expect_no_wider(exponents, shapes, effort)
}

test "a precise power that's just too large is no wider than thorough squaring and multiplying" {
  expect_no_wider((134, 1), [[(0, 0), (24, 2), (107, 5)], [(134, 6), (25, 0)]], :precise)
}

fn expect_no_wider(exponents: (HighExponent, AnyExponent), shapes: [Shape; 2], effort: Effort) {
  for fixture in hard_lines() {
    line = fixture.line
    values = named(fixture.set(fixture.pick(shapes[0])), fixture.set(fixture.pick(shapes[1])))
    for exponent in [u64(exponents.0), exponents.1] {
      widest = line.evaluate(Formula.parse(by_squaring(exponent)), values)
      expect line.union(power(line, values["x"], exponent), widest) == widest

      answer = line.narrow([Equation.parse("x^{exponent} = y")], values, effort) else continue

      // Beyond this power, a point of 63 bits may be too large for the precise effort.
      limit: Effort = if effort == :precise and exponent > 8_192 / 63 { :thorough } else { effort }
      limits = line.narrow([Equation.parse("{by_squaring(exponent)} = y")], values, limit)
        else panic("squaring and multiplying ruled out more")
      expect answer.all((name, set) => line.union(set, limits[name]) == limits[name])
    }
  }
}
