import sorn { Formula, Fraction, NumberLine, Uncertain }
import ./fixture { fraction, read_values }
import ./model { Operator, Ratio, ratio, symbol }

fn value(text: Str) -> Text {
  line = NumberLine<2>.parse("2, 3, 4, 5, 6, 8, 9, 16, 32, 11/7")
  var values = Map<Text, Uncertain<2>>()
  values["x"] = line.read("[-1, 2]")
  values["far_1"] = line.read("[-3, -2] or [2, 3]")
  line.text(line.evaluate(Formula.parse(text), values))
}

test value {
  "1 + 2 * 2"                 => "5"
  "(1 + 2) * 2"               => "6"
  "8 - 2 - 1"                 => "5"
  "8 / 2 / 2"                 => "2"
  "2 * 4 / -2 / 2"            => "-2"
  "1 - -2 + +1"               => "4"
  "-2^2"                      => "-4"
  "(-2)^3"                    => "-8"
  "2^5"                       => "32"
  "3^1"                       => "3"
  "2 / 3^2"                   => "(1/5, 1/4)"
  "0.25"                      => "1/4"
  "11^1/7"                    => "11/7"
  "-11/7"                     => "-11/7"
  "x"                         => "[-1, 2]"
  "-x"                        => "[-2, 1]"
  "x^2"                       => "[0, 4]"
  "x * x"                     => "[-2, 4]"
  "1 / far_1"                 => "[-1/2, -1/3] or [1/3, 1/2]"
  "0 * (1 / x)"               => "0 or division by zero"
  "1/0"                       => "division by zero"
  "9223372036854775807 / 0.5" => "(32, inf)"
}

test "a name with no set is refused" { expect value("x + y") fails sorn.UnknownName { name: "y" } }

test "what isn't a formula is refused" {
  text = each(
    "",
    "1 +",
    "(1",
    "1)",
    "()",
    "2x",
    "x y",
    "x^0",
    "x^-1",
    "x^1.5",
    "x^y",
    "2^3^2",
    "1..2",
    "x = 1",
    "é",
    "99999999999999999999",
  )
  expect Formula.parse(text) fails sorn.ParseError { .. }
}

test "a failure says where it is" {
  expect Formula.parse("x + * y") fails sorn.ParseError { column: 5, .. }
}

test "nesting has no limit" {
  expect value("{"-(".repeat(5_000)}x{")".repeat(5_000)}") == "[-1, 2]"
}

test "every power of two that fits is exact" {
  line = NumberLine<8>(List.filled_by(62, i => Fraction(1 << (i + 1))))
  for exponent in 1..=62 {
    for base in [2, -2] {
      power = line.evaluate(Formula.parse("({base})^{exponent}"), Map())
      expect line.text(power) == "{base.pow(exponent)}"
    }
  }
}

test "the highest powers keep their sign" {
  expect value("(-1)^{u64.max_value()}") == "-1" and value("(-1)^{u64.max_value() - 1}") == "1"
  expect value("far_1^{u64.max_value()}") == "(-inf, -32) or (32, inf)"
  expect value("2^18446744073709551616") fails sorn.ParseError { .. }
}

test "one constant divided by another has the right sign" {
  (above, below) = (each(-2, -1, 0, 1, 2), each(-6, -2, -1, 1, 2, 6))
  expect value("{above}/{below}") == "{fraction(ratio(above, below))}"
}

test "a fraction is only one number if nothing is multiplied by its numerator first" {
  line = NumberLine<1>.parse("3/2")
  values = read_values(line, "x: 1")
  expect line.text(line.evaluate(Formula.parse("2/3 * x"), values)) == "2/3"
  expect line.text(line.evaluate(Formula.parse("x * 2/3"), values)) == "(0, inf)"
  expect line.text(line.evaluate(Formula.parse("x * 2/3"), values, :precise)) == "2/3"
}

// It's a formula as a tree, which can be written out and worked out without the package.
type Tree = whole(Digit) | minus(Tree) | power(Tree, Exponent) | joined(Operator, Tree, Tree)
type Digit = Int where 0 <= it <= 9
type Exponent = Int where 1 <= it <= 12

fn Tree.binding(self) -> Int {
  match self {
    :joined(:add | :subtract, _, _) => 1
    :joined(:multiply | :divide, _, _) => 2
    :minus(_) => 3
    :power(_, _) => 4
    :whole(_) => 5
  }
}

// Writes only the parentheses that are needed where something has to bind this tightly.
fn Tree.written(self, binding: Int = 1) -> Text {
  text = match self {
    :whole(digit) => "{digit}"
    :minus(x) => "-{x.written(3)}"
    :power(x, exponent) => "{x.written(5)}^{exponent}"
    :joined(operator, a, b) =>
      "{a.written(@binding())} {symbol(operator)} {b.written(@binding() + 1)}"
  }

  if @binding() < binding { "({text})" } else { text }
}

// Returns none if it divides by zero, or goes on from a number that's too large for the model.
fn Tree.exact(self) -> Ratio? {
  match self {
    :whole(digit) => ratio(digit)
    :minus(x) => (try x.exact()).negated()
    :power(x, exponent) => {
      base = try x.exact()
      var power = base
      for _ in 1..exponent { power = try if_small(power.times(base)) }
      power
    }
    :joined(operator, a, b) => if_small(try operator.result(try a.exact(), try b.exact()))
  }
}

fn if_small(x: Ratio) -> Ratio? {
  if max(x.above.abs(), x.below) > 1_000_000 { none } else { x }
}

fn Tree.parts(self) -> List<Tree> {
  below = match self {
    :whole(_) => List<Tree>()
    :minus(x) | :power(x, _) => x.parts()
    :joined(_, a, b) => a.parts() + b.parts()
  }

  below + [self]
}

test "a formula is exact on a line that has the value of each of its parts" (tree: Tree) {
  exact = tree.exact() else return
  parts = tree.parts().flat_map(part => match part {
    :power(x, exponent) => List.filled_by(exponent, i => Tree.power(x, i + 1))
    else => List.filled(1, part)
  })

  line = NumberLine<64>(parts.filter_map(part => part.exact()).map(fraction))
  expect line.text(line.evaluate(Formula.parse(tree.written()), Map())) == "{fraction(exact)}"
}
