// Narrows on a line of 4,095 cells, within limits on CPU time. Each is about ten times what the
// work takes, or more.

import random
import sorn { Equation, Fraction, NumberLine, Range, Uncertain }
import ./support { all_of, narrow_within, whole_line }

// The line's highest point.
const highest = 512

type Line = NumberLine<64>
type Values = support.Values<64>

fn whole_numbers(line: Line) -> Uncertain<64> {
  line.cover(List.filled_by(2 * highest + 1, i => Range.point(Fraction(i - highest))))
}

// They never meet, though the line is too coarse to tell that beyond its last points.
fn parallel_lines(line: Line) {
  values = all_of("x y", line.everything())
  answer = narrow_within(2s, line, "x = y + 1; y = x + 1", values)
  if answer != all_of("x y", line.read("(-inf, -{highest}) or ({highest}, inf)")) {
    panic("parallel lines left the wrong values")
  }
}

// They have a solution where x is between the points 1 and 2.
fn polynomials(line: Line) {
  equations = "x^5 - x^3 + x = y; y^3 = x + 2"
  answer = narrow_within(2s, line, equations, all_of("x y", line.everything()))
    else panic("the polynomials' solution was lost")

  if not line.contains(answer["x"], Fraction(6, 5)) { panic("the polynomials' root was lost") }
}

// Each power of these points takes thousands of bits, so no trial should work one out again.
fn high_powers_of_long_fractions() {
  most = Int.max_value()
  line = Line(List.filled_by(highest - 1, i => Fraction(most, most - (i + 1) * (i + 1))))
  values = all_of("x y", line.everything())
  if narrow_within(300ms, line, "x^63 = y", values) != values { panic("a power was lost") }
}

fn sum_of_whole_numbers(line: Line) {
  values = all_of("x y z", whole_numbers(line))
  if narrow_within(10s, line, "x + y = z", values) != values { panic("a whole number was lost") }
}

// Returns a set of each kind: one range, and then only points or only gaps, evenly spaced or not.
fn kinds_of_set(line: Line) -> List<Uncertain<64>> {
  wholes = whole_numbers(line)
  gaps = List.filled_by(
    2 * highest,
    i => Range(:open(Fraction(i - highest)), :open(Fraction(i - highest + 1))),
  )
  [line.everything(), wholes, line.union(wholes, line.reciprocal(wholes)), line.cover(gaps)]
}

fn random_term(edit rng: random.Rng, name: Str) -> Text {
  match rng.below(4) {
    0 => "{name}^2"
    1 => "({2 + rng.below(4)} * {name})"
    else => name
  }
}

const operators = ["+", "-", "*", "/"]

fn random_equation(edit rng: random.Rng, operator: Str, names: [Text]) -> Text {
  terms = names.map(name => random_term(edit rng, name))
  "{terms[0]} {operator} {terms[1]} = {terms[2]}"
}

// Once one of three names is down to a cell, the others can be read in one pass each. So however
// scattered they are, no trial should combine every range of one with every range of another.
fn any_three_names(line: Line) {
  names: List<Text> = ["x", "y", "z"]
  sets = kinds_of_set(line)
  var rng = random.new(1)
  for operator in operators {
    for _ in 0..3 {
      equation = random_equation(edit rng, operator, names)
      var values = Values()
      for name in names { values[name] = sets[rng.below(sets.size)] }
      _ = narrow_within(30s, line, equation, values)
    }
  }
}

fn many_equations(line: Line) {
  numbers = List.filled_by(5_000, i => i)
  values = all_of(numbers.map(i => "x{i} y{i}").join(" "), line.read("[1, 5]"))
  equations = numbers.map(i => "x{i} + y{i} = 6").join("; ")
  if narrow_within(5s, line, equations, values) != values { panic("a solution was lost") }
}

// Equations that share no name give the same answers together as apart, in about the same time.
fn any_unrelated_equations(line: Line) {
  var rng = random.new(2), equations = List<Text>(), values = Values(), expected = Values()
  var time_apart = 0s
  while equations.size < 4_000 {
    names = ["x", "y", "z"].map(letter => "{letter}{equations.size}")
    equation = random_equation(edit rng, operators[rng.below(4)], names)
    var own = Values()
    for name in names {
      own[name] = line.read("[{1 + rng.below(4)}, {4 + rng.below(6)}]")
    }

    start = Clock.monotonic()
    answer = line.narrow([Equation.parse(equation)], own) else continue
    time_apart += Clock.monotonic() - start
    equations.push(equation)
    for name in names {
      values[name] = own[name]
      expected[name] = answer[name]
    }
  }

  if narrow_within(10 * time_apart, line, equations.join("; "), values) != expected {
    panic("unrelated equations changed each other's answers")
  }
}

// Each name is 1 more than the last. The limit is a requirement.
fn chain(line: Line, size: Int) {
  equations = List.filled_by(size - 1, i => "x{i + 1} = x{i} + 1").join("; ")
  values = all_of(List.filled_by(size, i => "x{i}").join(" "), line.read("[1, {highest}]"))
  var expected = Values()
  for i in 0..size {
    expected["x{i}"] = line.read("[{i + 1}, {highest - size + i + 1}]")
  }

  if narrow_within(10s, line, equations, values) != expected {
    panic("a chain left the wrong values")
  }
}

// Nothing can be learned by trying cells along these chains, so doing that mustn't take long. B is
// the name after A. The first links are exact, and may also close into a ring.
fn any_chain(line: Line) {
  exact: List<Str> = ["B = A + 1", "A = B - d", "B - A = 1; A + 1 = B"]
  widened: List<Str> = ["B = A + 1/2", "B = A * r", "B / A = 1.001", "B = A + e", "B^2 = A^2 + 1"]
  var rng = random.new(3)
  for index, link in exact + widened {
    size = 250 + rng.below(100)
    var equations = List<Text>(), values = Values()
    for i in 0..size {
      equations.push(link.replace("A", "x{i}").replace("B", "x{i + 1}").replace("e", "e{i}"))
      values["x{i}"] = line.read("[1, {highest}]")
      values["e{i}"] = line.read("[1/2, 1]")
    }

    values["x{size}"] = values["x0"]
    values["d"] = line.read("1")
    values["r"] = line.read("1.001")
    if index < exact.size { equations.push("x{size} - x0 = {size}") }
    if rng.below(2) == 0 { rng.shuffle(edit equations) }

    text = equations.join("; ")
    quick = line.narrow(text.split(';').map(one => Equation.parse(one)), values, :quick)
    if quick is none or narrow_within(20s, line, text, values) != quick {
      panic("a chain left the wrong values")
    }
  }
}

// The first equation is slow to try, and it's the last one that has no solution.
fn refuted_elsewhere(line: Line) {
  var values = all_of("x y z w", whole_numbers(line))
  values["u"] = line.everything()
  if narrow_within(1s, line, "x + y - x = y + z - w; x = u; u * u = -1", values) is not none {
    panic("a negative square was kept")
  }
}

fn main() {
  line = whole_line<64>()
  chain(line, 100)
  chain(line, 300)
  any_chain(line)
  refuted_elsewhere(line)
  any_unrelated_equations(line)
  many_equations(line)
  any_three_names(line)
  sum_of_whole_numbers(line)
  parallel_lines(line)
  polynomials(line)
  high_powers_of_long_fractions()
}
