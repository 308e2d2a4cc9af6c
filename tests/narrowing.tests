import random
import sorn { Effort, Equation, Formula, NumberLine, Uncertain }
import ./fixture { Fixture, Shape, fraction, narrowed_on, one_word, three_words, whole_line }
import ./model { Operator, Piece, Ratio, ratio, symbol }

fn narrowed(equations: Str, inputs: Str, effort: Effort = :quick) -> Text {
  narrowed_on(NumberLine<1>.parse("2, 3, 4, 6, 9"), equations, inputs, effort)
}

test narrowed {
  "x + y = 3", "x: [0, 9]; y: (1, 2]"                    => "x: [1, 2); y: (1, 2]"
  "x^2 = 4", "x: any"                                    => "x: -2 or 2"
  "x^2 = 2", "x: any"                                    => "x: (-2, -1) or (1, 2)"
  "x^2 = -1", "x: any"                                   => "no solution"
  "-x = y", "x: any; y: [0, 1)"                          => "x: (-1, 0]; y: [0, 1)"
  "x * y = 1", "x: any; y: [-1, 2]"                      => "x: (-inf, -1] or [1/2, inf); y: [-1, 0) or (0, 2]"
  "x * y = 0", "x: [1, 2]; y: any"                       => "x: [1, 2]; y: 0"
  "x * y = 0", "x: any; y: 0"                            => "x: (-inf, inf); y: 0"
  "x / y = 0", "x: any; y: [0, 1]"                       => "x: 0; y: (0, 1]"
  "x / 0 = x", "x: any"                                  => "no solution"
  "x = y + 1; y = 2 * z", "x: [0, 3]; y: any; z: [1, 9]" => "x: 3; y: 2; z: 1"
  "x = x", "x: nothing"                                  => "no solution"
  "1 = 2", "x: any"                                      => "no solution"
  "x = 1", "x: any; unused: nothing"                     => "x: 1; unused: nothing"
  "x = y", "x: any; y: 1 or division by zero; z: 1"      => "x: 1 or division by zero; y: 1 or division by zero; z: 1"
}

test "trying each piece rules out what whole sets can't" {
  expect narrowed("x * x = 4", "x: any", :quick) == "x: (-inf, 0) or (0, inf)"
  expect narrowed("x * x = 4", "x: any", :thorough) == "x: -2 or 2"
  expect narrowed("x * x = -1", "x: any", :thorough) == "no solution"
  expect narrowed("x + y = 3; x - y = 1", "x: [-9, 9]; y: [-9, 9]", :thorough) == "x: 2; y: 1"

  // The gaps beside 2 stay, and so does all that's above 6, where both x^2 and x + 2 can pass 9.
  expect narrowed("x^2 - x = 2", "x: any", :thorough) == "x: -1 or (1, 3) or (6, inf)"
}

fn circle_and_line(effort: Effort) -> Text {
  narrowed_on(whole_line(), "x^2 + y^2 = 25; y = x + 1", "x y: any", effort)
}

test circle_and_line {
  :quick    => "x: [-5, 4]; y: [-4, 5]"
  :thorough => "x: -4 or 3; y: -3 or 4"
  :precise  => "x: -4 or 3; y: -3 or 4"
}

test "no solution keeps the flag of a name in the equations" {
  line = NumberLine<1>.parse("2, 4, 8")
  x = each("1 or division by zero", "division by zero")
  expect narrowed_on(line, "x = y", "x: {x}; y: 2; z: 4", each(Effort.all))
    == "x: division by zero; y: division by zero; z: 4"
}

test "no solution is none if no name in the equations is flagged" {
  line = NumberLine<1>.parse("2, 4, 8")
  effort = each(Effort.all)
  expect narrowed_on(line, "x = y", "x: 1; y: 2; z: 4 or division by zero", effort) == "no solution"
  expect narrowed_on(line, "1/x = 1", "x: 0", effort) == "no solution"
}

test "the flag is kept when only trying each piece finds that there's no solution" {
  expect narrowed("x * x = -1", "x: [-9, 9] or division by zero", :thorough)
    == "x: division by zero"
}

test "a lens that forms no image is still flagged after narrowing" {
  line = NumberLine<1>.parse("2")
  two = line.read("2")
  x = line.evaluate(Formula.parse("1 / (1/f - 1/o)"), Map.of_pairs([("f", two), ("o", two)]))
  expect narrowed_on(line, "x = 2", "x: {line.text(x)}", each(Effort.all)) == "x: division by zero"
}

test "a name with no set is refused" {
  expect narrowed("x = y", "x: 1") fails sorn.UnknownName { name: "y" }
}

test "an equation has two sides" {
  expect Equation.parse(
    each("x", "x =", "= x", "x == y", "x = y = z", "(x = y)")
  ) fails sorn.ParseError { .. }
}

// Returns what `narrow` leaves of x, y and z, which is nothing if it finds no solution.
fn narrow_pieces<n>(
  fixture: Fixture<n>,
  equation: Str,
  inputs: [List<Piece>; 3],
) -> List<Uncertain<n>> {
  names: List<Text> = ["x", "y", "z"]
  values = Map.of_pairs(List.filled_by(3, i => (names[i], fixture.set(inputs[i]))))
  answer = fixture.line.narrow([Equation.parse(equation)], values, :quick)
    else return List.filled(3, fixture.line.nothing())

  names.map(name => answer[name])
}

fn expect_just_the_solutions<n>(fixture: Fixture<n>, operator: Operator, inputs: [List<Piece>; 3]) {
  var used = [List<Piece>(), List<Piece>(), List<Piece>()]
  for x in inputs[0] {
    for y in inputs[1] {
      image = operator.image(x, y) else continue
      for z in inputs[2].filter(piece => image.overlaps(piece)) {
        for i, piece in [x, y, z] { used[i].push_unique(piece) }
      }
    }
  }

  expected = used.map(pieces => fixture.set(pieces))
  expect narrow_pieces(fixture, "x {symbol(operator)} y = z", inputs) == expected
}

test "one operation keeps just the pieces that are in a solution" (
  operator: Operator,
  shapes: [Shape; 3],
) {
  fixture = one_word()
  inputs = [fixture.pick(shapes[0]), fixture.pick(shapes[1]), fixture.pick(shapes[2])]
  expect_just_the_solutions(fixture, operator, inputs)
}

// Takes each piece of a stretch of the line by chance, or else just its points or just its gaps.
fn scattered(edit rng: random.Rng, pieces: [Piece]) -> List<Piece> {
  (first, size, style) = (rng.below(pieces.size / 2), 1 + rng.below(pieces.size), rng.below(4))
  var chosen = List<Piece>()
  for piece in pieces[first..].first_items(size) {
    is_chosen = if style < 2 { rng.below(2 + style) == 0 } else { piece.is_point() == (style == 2) }
    if is_chosen { chosen.push(piece) }
  }

  chosen
}

test "scattered sets keep just the pieces that are in a solution" (operator: Operator, seed: u64) {
  fixture = three_words()
  pieces = fixture.pieces
  var rng = random.new(seed)
  inputs = [scattered(edit rng, pieces), scattered(edit rng, pieces), scattered(edit rng, pieces)]
  expect_just_the_solutions(fixture, operator, inputs)
}

test "either operand is found from every two other pieces" {
  operator = each(Operator.all)
  fixture = Fixture<1>([ratio(2), ratio(3)])
  for known in fixture.pieces {
    for z in fixture.pieces {
      expect_just_the_solutions(fixture, operator, [fixture.pieces, [known], [z]])
      expect_just_the_solutions(fixture, operator, [[known], fixture.pieces, [z]])
    }
  }
}

test "the square roots of every piece are found" {
  fixture = three_words()
  for z in fixture.pieces {
    roots = fixture.pieces.filter(x => x.times(x).overlaps(z))
    expect narrow_pieces(fixture, "x^2 = z", [fixture.pieces, [], [z]])[0] == fixture.set(roots)
  }
}

type Name = x | y | z
type Numerator = Int where -13 <= it <= 13
type Denominator = Int where 1 <= it <= 5
type Move = before(Name, Operator) | after(Operator, Name) | negate | square | cube
type Moves = List<Move> where it.size <= 6

// A formula's text, beside its exact value at the planted solution.
data Planted { text: Text, value: Ratio }

fn joined(a: Planted, operator: Operator, b: Planted) -> Planted? {
  value = try operator.result(a.value, b.value)
  Planted { text: "({a.text} {symbol(operator)} {b.text})", value }
}

// It leaves out a move that would divide by zero, or go on from a number too large for the model.
fn plant(moves: Moves, solution: [Ratio]) -> Planted {
  names = Name.all.map(name => Planted { text: name.name, value: solution[Int(name)] })
  var formula = names[0]
  for move in moves {
    value = formula.value
    if max(value.above.abs(), value.below) > 1_000_000 { break }
    formula = match move {
      :before(name, operator) => joined(names[Int(name)], operator, formula) else continue
      :after(operator, name) => joined(formula, operator, names[Int(name)]) else continue
      :negate => Planted { text: "(-{formula.text})", value: value.negated() }
      :square => Planted { text: "({formula.text}^2)", value: value.times(value) }
      :cube => Planted { text: "({formula.text}^3)", value: value.times(value).times(value) }
    }
  }

  formula
}

test "a planted solution is never lost, and nothing is added" (
  parts: [(Numerator, Denominator); 3],
  shapes: [Shape; 3],
  sides: [Moves; 2],
  effort: Effort,
) {
  fixture = one_word()
  line = fixture.line
  solution = parts.map(((above, below)) => ratio(above, below))
  var values = Map<Text, Uncertain<1>>()
  for i, name in Name.all {
    values[name.name] =
      line.union(fixture.set(fixture.pick(shapes[i])), line.number(fraction(solution[i])))
  }

  formulas = sides.map(moves => plant(moves, solution))
  for formula in formulas {
    expect line.contains(
      line.evaluate(Formula.parse(formula.text), values),
      fraction(formula.value),
    )
  }

  equations = formulas.map(formula => Equation.parse("{formula.text} = {fraction(formula.value)}"))
  answer = line.narrow(equations, values, effort) else panic("the solution was lost")
  for i, name in Name.all {
    expect line.contains(answer[name.name], fraction(solution[i]))
    expect line.union(answer[name.name], values[name.name]) == values[name.name]
  }

  expect line.narrow(equations, answer, effort) == answer
}

// Drops each piece that `:quick` refutes when it's a name's only one, until there's none to drop.
fn tried_piece_by_piece(
  fixture: Fixture<1>,
  equations: [Equation],
  take values: Map<Text, Uncertain<1>>,
) -> Map<Text, Uncertain<1>>? {
  line = fixture.line
  var left = values
  loop {
    before = left
    for name, _ in before {
      left[name] = fixture.set(fixture.pieces.filter(piece => {
        var trial = copy before
        trial[name] = line.intersection(before[name], fixture.set([piece]))
        not trial[name].is_empty() and line.narrow(equations, trial, :quick) is not none
      }))
    }

    if left.any((_, set) => set.is_empty()) { return none }
    if left == before { return left }
  }
}

test "thorough narrowing leaves just the pieces that quick narrowing can't refute alone" (
  sides: [Moves; 3],
  seed: u64,
) {
  fixture = one_word()
  var rng = random.new(seed), values = Map<Text, Uncertain<1>>()
  for name in Name.all {
    values[name.name] = fixture.set(scattered(edit rng, fixture.pieces))
  }

  texts = sides.map(moves => plant(moves, [ratio(2), ratio(3), ratio(5)]).text)
  equations = [Equation.parse("{texts[0]} = y"), Equation.parse("{texts[1]} = z - {texts[2]}")]
  expect fixture.line.narrow(equations, values) == tried_piece_by_piece(fixture, equations, values)
}

const some_sets = "(-inf, inf); [-5, 5]; (0, 5]; -2 or -1 or 1 or 2 or 3 or 4; [1, 4]; 1; (1, 2)"

const some_links =
  "A = B + C; A*B = C; A = -B; A = B + 1; A*A - A = B; A^2 = B; A^65 = B; A/B = C - 1"

fn one_of(edit rng: random.Rng, choices: Str) -> Text {
  all = choices.split(';').list()
  all[rng.below(all.size)]
}

test "trials leave the same pieces in any chain, ring or tree of equations" (seed: u64) {
  fixture = Fixture<1>([ratio(2), ratio(3), ratio(4), ratio(5)])
  line = fixture.line
  var rng = random.new(seed)
  for _ in 0..10 {
    var values = Map<Text, Uncertain<1>>(), equations = List<Equation>()
    for i in 0..7 { values["x{i}"] = line.read(one_of(edit rng, some_sets)) }

    // An equation is left out if it would leave nothing to try.
    for _ in 0..2 + rng.below(8) {
      var text = one_of(edit rng, some_links)
      for letter in ["A", "B", "C"] { text = text.replace(letter, "x{rng.below(7)}") }
      equations.push(Equation.parse(text))
      if line.narrow(equations, values, :quick) is none { _ = equations.pop() }
    }

    expect line.narrow(equations, values) == tried_piece_by_piece(fixture, equations, values)
  }
}

test "a flag is passed to every name in the equations, and changes no value" (
  sides: [Moves; 2],
  shapes: [Shape; 3],
  flags: [Bool; 3],
  effort: Effort,
) {
  fixture = one_word()
  line = fixture.line
  flag = line.read("division by zero")
  var plain = Map<Text, Uncertain<1>>(), values = Map<Text, Uncertain<1>>()
  for i, name in Name.all {
    plain[name.name] = fixture.set(fixture.pick(shapes[i]))
    values[name.name] = line.union(plain[name.name], if flags[i] { flag } else { line.nothing() })
  }

  texts = sides.map(moves => plant(moves, [ratio(2), ratio(3), ratio(5)]).text + " = 2")
  equations = texts.map(text => Equation.parse(text))
  used = values.keys().filter(name => texts.any(text => text.contains(name)))
  is_flagged = used.any(name => values[name].may_divide_by_zero)
  without_flags = line.narrow(equations, plain, effort)

  var expected = copy values
  for name in used {
    set = if without_flags is some(answer) { answer[name] } else { line.nothing() }
    expected[name] = if is_flagged { line.union(set, flag) } else { set }

    // An empty set is how a caller knows that a flagged answer has no solution.
    expect set.is_empty() == (without_flags is none)
  }

  answer = line.narrow(equations, values, effort)
  expect if without_flags is none and not is_flagged { answer is none } else { answer == expected }
}
