import random
import sorn { Equation, NumberLine }
import ./precise_model { Name, TooLarge, Tree, any_sets, any_tree, combinations, values_of }
import ./fixture { Fixture, narrowed_on, one_word, whole_line }
import ./model { Piece, ratio }

fn narrowed(equations: Str, inputs: Str) -> Text {
  narrowed_on(NumberLine<1>.parse("2, 3"), equations, inputs, :precise)
}

fn on_whole_line(equations: Str, inputs: Str) -> Text {
  narrowed_on(whole_line(), equations, inputs, :precise)
}

test narrowed {
  "1000*x^2 = 2000", "x: any"                              => "x: (-2, -1) or (1, 2)"
  "x+1000 = y+1001; 1000*y = 2000", "x y: any"             => "x: 3; y: 2"
  "1000*x = 2001", "x: 2"                                  => "no solution"
  "1000*x = 2001", "x: 2 or division by zero"              => "x: division by zero"
  "1000 = 1001", ""                                        => "no solution"
  "1000 = 1000", "x: nothing"                              => "x: nothing"
  "1/(1000-1000) = 1", ""                                  => "no solution"
  "1000 = 1001; x = 1", "x y: 1 or division by zero"       => "x: division by zero; y: 1 or division by zero"
  "1000*x/x = 1000", "x: 0 or 2"                           => "x: 2"
  "1000*x = 1000*y", "x: 1 or 2; y: 2 or division by zero" => "x: 2 or division by zero; y: 2 or division by zero"
  "x = x", "x: nothing"                                    => "no solution"
  "x^18446744073709551615 = 1000", "x: any"                => "x: (1, inf)"
}

test "an exact product narrows to a point" {
  expect on_whole_line("100*b = 30000", "b: any") == "b: 300"
}

test "resistors in parallel are narrowed" {
  expect on_whole_line("a*b/(a+b) = 75", "a b: [1, 512]") == "a: (87, 512]; b: (87, 512]"
}

test "only the precise effort rules out a value that divides by zero beyond the line" {
  (equation, inputs) = ("y = 1/(2*x - 1000)", "x: 500; y: any")
  expect narrowed_on(whole_line(), equation, inputs, each(:quick, :thorough))
    == "x: 500; y: (-inf, 0) or (0, inf)"
  expect on_whole_line(equation, inputs) == "no solution"
}

test "equations that disagree rule out each whole number, even beside a high power" {
  line = NumberLine<1>.parse("2, 3, 4, 5, 6, 7, 8")
  equations = "1000*a = 1000*b + 1000; a = b; c = a^200"
  gaps = List.filled_by(16, i => "({i - 8}, {i - 7})").join(" or ")
  left = "(-inf, -8) or {gaps} or (8, inf)"
  expect narrowed_on(line, equations, "a b c: any", :precise)
    == "a: {left}; b: {left}; c: (0, 1) or (1, inf)"
  expect narrowed_on(line, equations, "a b: [-5, 5]; c: any", :precise) == "no solution"
}

test "a name with no set is refused" {
  expect narrowed("x = y", "x: 1") fails sorn.UnknownName { name: "y" }
}

test "an equation that's too large doesn't spoil the others" {
  huge = each("y^18446744073709551615", "((y^64)^64)^64", "y + ((2^64)^64)^64")
  expect narrowed("1000*x = 2000; {huge} = z", "x z: any; y: 3") == "x: 2; z: (3, inf); y: 3"
}

test "two sides of 8,192 bits are told apart" {
  most = "((x^64)^64*(x^63)^64*x^63)"
  expect narrowed("({most} + 1)/{most} = ({most} + 2)/({most} + 1)", "x: 2") == "no solution"
}

test "an irrational solution survives" {
  // x is the square root of 2, y is one more, and z is the cube root of x + y.
  equations = "1000*x*x = 2000; y*(x - 1) = 1; y + 999 = x + 1000; 100*z^3 = 100*(x + y)"
  expect on_whole_line(equations, "x y z: (0, inf)") == "x: (1, 2); y: (2, 3); z: (1, 2)"
}

data Sides { left: Tree, right: Tree }

fn Sides.written(self) -> Text { "{@left.written()} = {@right.written()}" }

// Returns the pieces that are in a combination whose sides share a number, or none if there's none.
fn Sides.supported(self, sets: [List<Piece>]) -> List<List<Piece>>? fails TooLarge {
  var used = List.filled(3, List<Piece>())
  for picks in combinations(sets) {
    (left, right) = (@left.worked(picks).pieces, @right.worked(picks).pieces)
    if left.any(a => right.any(b => a.overlaps(b))) {
      for i, piece in picks { used[i].push_unique(piece) }
    }
  }

  if used[0].is_empty() { none } else { used }
}

// Drops what thorough narrowing or the model rules out, until neither drops anything.
fn expected(
  fixture: Fixture<1>,
  system: [Sides],
  take sets: List<List<Piece>>,
) -> List<List<Piece>>? {
  line = fixture.line
  equations = system.map(sides => Equation.parse(sides.written()))
  loop {
    size = sets.sum(set => set.size)
    thorough = try line.narrow(equations, values_of(fixture, sets))
    for i, name in Name.all {
      sets[i].retain(x => not line.intersection(fixture.set([x]), thorough[name.name]).is_empty())
    }

    for sides in system { sets = try sides.supported(sets) }
    if sets.sum(set => set.size) == size { return sets }
  }
}

test "narrowing leaves just what neither thorough nor the model rules out" (
  seed: u64,
  is_fine: Bool,
) {
  fixture = if is_fine { one_word() } else { Fixture<1>([ratio(2), ratio(3)]) }
  var rng = random.new(seed)
  for count in [1, 1, 1, 2, 2, 3] {
    var system = List<Sides>()
    for _ in 0..count {
      left = any_tree(edit rng, 1 + rng.below(4))
      system.push(Sides { left, right: any_tree(edit rng, 1 + rng.below(2)) })
    }

    sets = any_sets(edit rng, fixture.pieces)
    left = expected(fixture, system, sets) catch TooLarge(_) { continue }
    equations = system.map(sides => Equation.parse(sides.written()))
    expect fixture.line.narrow(equations, values_of(fixture, sets), :precise)
      == left.map(pieces => values_of(fixture, pieces))
  }
}
