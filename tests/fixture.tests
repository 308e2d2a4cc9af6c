// A real line beside the model's pieces of it.

import sorn { Effort, End, Equation, Fraction, NumberLine, Range, Uncertain }
import ./model { Operator, Piece, Ratio, ratio }

pub data Fixture<n> { line: NumberLine<n>, pieces: List<Piece> }

pub fn Fixture.new<n>(chosen: [Ratio]) -> Fixture<n> {
  Fixture { line: NumberLine<n>(chosen.map(fraction)), pieces: model.pieces(chosen) }
}

// It fills its word, and many of its sums and products land exactly on points.
pub fn one_word() -> Fixture<1> {
  Fixture<1>([ratio(4, 3), ratio(3, 2), ratio(2), ratio(3), ratio(4), ratio(6), ratio(12)])
}

pub fn three_words() -> Fixture<3> { Fixture<3>(List.filled_by(20, i => ratio(i + 5, 4))) }

// Its points are the whole numbers up to 512, with their negatives and reciprocals.
pub fn whole_line() -> NumberLine<64> { NumberLine<64>(List.filled_by(511, i => Fraction(i + 2))) }

// Reads sets such as "x: [1, 2]; y z: any", where y and z both have every number.
pub fn read_values<n>(line: NumberLine<n>, inputs: Str) -> Map<Text, Uncertain<n>> {
  var values = Map<Text, Uncertain<n>>()
  for input in inputs.split(';') {
    if input.is_blank() { continue }
    (names, some(set)) = input.cut(':') else panic("an input has a name")
    for name in names.words() {
      values[name] = if set.trim() == "any" { line.everything() } else { line.read(set) }
    }
  }

  values
}

// Equations are separated by semicolons.
pub fn read_equations(text: Str) -> List<Equation> {
  text.split(';').map(equation => Equation.parse(equation))
}

// Returns what narrowing leaves of each name, or "no solution".
pub fn narrowed_on<n>(line: NumberLine<n>, equations: Str, inputs: Str, effort: Effort) -> Text {
  answer = line.narrow(read_equations(equations), read_values(line, inputs), effort)
    else return "no solution"

  answer.map((name, x) => "{name}: {line.text(x)}").join("; ")
}

pub fn fraction(value: Ratio) -> Fraction { Fraction(value.above, value.below) }

fn open_end(value: Ratio) -> End {
  if value.below == 0 { :unbounded } else { :open(fraction(value)) }
}

fn range(piece: Piece) -> Range {
  if piece.is_point() { return Range.point(fraction(piece.low)) }
  Range(open_end(piece.low), open_end(piece.high))
}

pub fn Fixture.set<n>(self, pieces: [Piece]) -> Uncertain<n> { @line.cover(pieces.map(range)) }

// Describes a few runs of pieces, each by where it starts and how many more it has.
pub type Shape = List<(u8, ExtraPieces)> where it.size <= 6
pub type ExtraPieces = u8 where it < 12

pub fn Fixture.pick<n>(self, shape: Shape) -> List<Piece> {
  shape.flat_map(
    ((start, extra)) => copy @pieces[Int(start) % @pieces.size..].first_items(extra + 1)
  )
}

pub fn Fixture.apply<n>(
  self,
  operator: Operator,
  a: Uncertain<n>,
  b: Uncertain<n>,
) -> Uncertain<n> {
  match operator {
    :add => @line.add(a, b)
    :subtract => @line.subtract(a, b)
    :multiply => @line.multiply(a, b)
    :divide => @line.divide(a, b)
  }
}
