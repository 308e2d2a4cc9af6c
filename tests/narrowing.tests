import sorn { Equation, NumberLine, Uncertain }
import ./fixture { Fixture, Shape, one_word, three_words }
import ./model { Operator, Piece }

// Equations and inputs are separated by semicolons, and an input is written as "x: [1, 2]".
fn narrowed(equations: Str, inputs: Str) -> Text {
  line = NumberLine<1>.parse("2, 3, 4, 6, 9")
  var values = Map<Text, Uncertain<1>>()
  for input in inputs.split(';') {
    (name, some(set)) = input.cut(':') else panic("an input has a name")
    values[name.trim()] = line.read(if set.trim() == "any" { "(-inf, inf)" } else { set })
  }

  parsed = equations.split(';').map(text => Equation.parse(text))
  answer = line.narrow(parsed, values) else return "no solution"
  answer.map((name, x) => "{name}: {line.text(x)}").join("; ")
}

test narrowed {
  "x + y = 3", "x: [0, 9]; y: (1, 2]"                    => "x: [1, 2); y: (1, 2]"
  "x^2 = 4", "x: any"                                    => "x: -2 or 2"
  "x^2 = 2", "x: any"                                    => "x: (-2, -1) or (1, 2)"
  "x^2 = -1", "x: any"                                   => "no solution"
  "-x = y", "x: any; y: [0, 1)"                          => "x: (-1, 0]; y: [0, 1)"
  "x * y = 1", "x: any; y: [-1, 2]"                      => "x: (-inf, -1] or [1/2, inf); y: [-1, 0) or (0, 2]"
  "x * y = 0", "x: [1, 2]; y: any"                       => "x: [1, 2]; y: 0"
  "x * y = 0", "x: any; y: 0"                            => "x: (-inf, inf); y: 0"
  "x / y = 0", "x: any; y: [0, 1]"                       => "x: 0; y: (0, 1]"
  "x / 0 = x", "x: any"                                  => "no solution"
  "x = y + 1; y = 2 * z", "x: [0, 3]; y: any; z: [1, 9]" => "x: 3; y: 2; z: 1"
  "x = x", "x: nothing"                                  => "no solution"
  "1 = 2", "x: any"                                      => "no solution"
  "x = 1", "x: any; unused: nothing"                     => "x: 1; unused: nothing"
  "x = y", "x: any; y: 1 or division by zero; z: 1"      => "x: 1 or division by zero; y: 1 or division by zero; z: 1"
}

test "a name with no set is refused" {
  expect narrowed("x = y", "x: 1") fails sorn.UnknownName { name: "y" }
}

test "an equation has two sides" {
  expect Equation.parse(
    each("x", "x =", "= x", "x == y", "x = y = z", "(x = y)")
  ) fails sorn.ParseError { .. }
}

// Returns what `narrow` leaves of x, y and z, which is nothing if it finds no solution.
fn narrow_pieces<n>(
  fixture: Fixture<n>,
  equation: Str,
  inputs: [List<Piece>; 3],
) -> List<Uncertain<n>> {
  names: List<Text> = ["x", "y", "z"]
  values = Map.of_pairs(List.filled_by(3, i => (names[i], fixture.set(inputs[i]))))
  answer = fixture.line.narrow([Equation.parse(equation)], values)
    else return List.filled(3, fixture.line.nothing())

  names.map(name => answer[name])
}

table symbol(operator: Operator) -> Str {
  :add      => "+"
  :subtract => "-"
  :multiply => "*"
  :divide   => "/"
}

fn expect_just_the_solutions<n>(fixture: Fixture<n>, operator: Operator, inputs: [List<Piece>; 3]) {
  var used = [List<Piece>(), List<Piece>(), List<Piece>()]
  for x in inputs[0] {
    for y in inputs[1] {
      image = operator.image(x, y) else continue
      for z in inputs[2].filter(piece => image.overlaps(piece)) {
        for i, piece in [x, y, z] { used[i].push_unique(piece) }
      }
    }
  }

  expected = used.map(pieces => fixture.set(pieces))
  expect narrow_pieces(fixture, "x {symbol(operator)} y = z", inputs) == expected
}

test "one operation keeps just the pieces that are in a solution" (
  operator: Operator,
  shapes: [Shape; 3],
) {
  fixture = one_word()
  inputs = [fixture.pick(shapes[0]), fixture.pick(shapes[1]), fixture.pick(shapes[2])]
  expect_just_the_solutions(fixture, operator, inputs)
}

test "either operand is found from every two other pieces" {
  operator = each(Operator.all)
  fixture = Fixture<1>([model.ratio(2), model.ratio(3)])
  for known in fixture.pieces {
    for z in fixture.pieces {
      expect_just_the_solutions(fixture, operator, [fixture.pieces, [known], [z]])
      expect_just_the_solutions(fixture, operator, [[known], fixture.pieces, [z]])
    }
  }
}

test "the square roots of every piece are found" {
  fixture = three_words()
  for z in fixture.pieces {
    roots = fixture.pieces.filter(x => x.times(x).overlaps(z))
    expect narrow_pieces(fixture, "x^2 = z", [fixture.pieces, [], [z]])[0] == fixture.set(roots)
  }
}
