// Formulas such as "1 / (x^2 - y)", read into a flat list of steps.

import scan { ParseError, Scanner }
import ./fraction { Fraction }
import ./powers { Exponent, max_exponent }
import ./rational { Rational }

pub table Operator | symbol: Str | precedence: Int {
  add              | "+"         | 1
  subtract         | "-"         | 1
  multiply         | "*"         | 2
  divide           | "/"         | 2
}

// Returns the true result, or none for a division by zero.
pub spec fn Operator.of(self, x: Rational, y: Rational) -> Rational? {
  match self {
    :add => x.plus(y)
    :subtract => x.plus(y.negated())
    :multiply => x.times(y)
    :divide => if y.above == 0 { none } else { x.times(y.reciprocal()) }
  }
}

// An operand is the position of an earlier step.
pub type Step =
  | constant(Fraction)
  | named(Text)
  | negate(Size)
  | power(Size, Exponent)
  | binary(Operator, Size, Size)

// One exact number for each name.
pub spec data Numbers { named: SpecMap<Text, Rational> }

// Returns the true value of a step, or none if it divides by zero or needs a name with no number.
pub spec fn true_value(steps: [Step], at: Int, numbers: Numbers) -> Rational? {
  decreases at

  if not 0 <= at < steps.size { return none }
  match steps[at] {
    :constant(value) => value.value()
    :named(name) => numbers.named.get(name)
    :negate(x) if x < at => (try true_value(steps, x, numbers)).negated()
    :power(x, exponent) if x < at => (try true_value(steps, x, numbers)).power(exponent)
    :binary(operator, a, b) if max(a, b) < at =>
      operator.of(try true_value(steps, a, numbers), try true_value(steps, b, numbers))
    else => none
  }
}

// The formula's value is that of the last step.
pub fn parse_formula(text: Str) -> List<Step> fails ParseError {
  var input = scan.new(text), builder = Builder { steps: [] }
  builder.read_expression(edit input)
  input.expect_end()
  builder.steps
}

// The last step is the left side minus the right side.
pub fn parse_equation(text: Str) -> List<Step> fails ParseError {
  var input = scan.new(text), builder = Builder { steps: [] }
  builder.read_expression(edit input)
  left = builder.latest()
  input.expect_token("=")
  builder.read_expression(edit input)
  input.expect_end()
  builder.push_binary(:subtract, left)
  builder.steps
}

type Builder { steps: List<Step> }

// What's been read, but is waiting for the end of its last operand. Keeping these in a list, and
// not in recursive calls, lets a formula be nested to any depth.
type Pending = parenthesis | minus | left_side(Operator, Size)

fn Builder.read_expression(edit self, edit input: Scanner) fails ParseError {
  var pending = List<Pending>()
  loop {
    read_prefixes(edit input, edit pending)
    @steps.push(read_atom(edit input))
    @read_power(edit input)
    while input.eat_token(")") {
      @finish(edit pending, 0)
      if pending.pop() is none { fail input.error("this ')' has no '('") }
      @read_power(edit input)
    }

    operator = read_operator(edit input) else break
    @finish(edit pending, operator.precedence)
    pending.push(:left_side(operator, @latest()))
  }

  @finish(edit pending, 0)
  if not pending.is_empty() { fail input.error("expected ')'") }
}

fn read_prefixes(edit input: Scanner, edit pending: List<Pending>) {
  loop {
    if input.eat_token("(") {
      pending.push(:parenthesis)
    } else if input.eat_token("-") {
      pending.push(:minus)
    } else if not input.eat_token("+") {
      return
    }
  }
}

fn read_operator(edit input: Scanner) -> Operator? {
  for operator in Operator.all {
    if input.eat_token(operator.symbol) { return operator }
  }

  none
}

const number_chars = ascii_set("0123456789.")
const name_chars = ascii_set_where(c => c is 'a'..='z' | 'A'..='Z' | '0'..='9' | '_')

fn read_atom(edit input: Scanner) -> Step fails ParseError {
  number = input.eat_word(number_chars)
  if not number.is_empty() {
    start = input.offset() - number.size
    return :constant(Fraction.parse(number) catch e { fail input.error_at(start, "{e}") })
  }

  name = input.eat_word(name_chars)
  if name.is_empty() { fail input.error("expected a number, a name or '('") }
  :named(name)
}

// If a power comes next, raises the latest step to it. If that's too high for one step, the first
// takes the exponent's leading bits, and the rest follow by squaring and multiplying.
//
// The precise effort puts those steps back together as one power, so it relies on their layout:
// each one squares the step before, or has that on the left of a product and the base on the right.
// If you change that, change `multiplies_by_base` below and `exponent_of` in combinations.stet.
fn Builder.read_power(edit self, edit input: Scanner) fails ParseError {
  if not input.eat_token("^") { return }
  exponent = input.eat_word(number_chars).to_u64() else fail input.error("expected a whole number")
  if exponent == 0 { fail input.error("a power has to be at least 1") }

  // The step is left as it is, so that 2^1/3 is still one number divided by another.
  if exponent == 1 { return }

  base = @latest()
  var low_bits = 0
  while exponent >> low_bits > max_exponent { low_bits += 1 }
  @steps.push(:power(base, Int(exponent >> low_bits)))
  for bit in reverse 0..low_bits {
    @steps.push(:power(@latest(), 2))
    if (exponent >> bit) & 1 == 1 { @steps.push(:binary(:multiply, @latest(), base)) }
  }
}

// True if this is one of the products that `read_power` makes. Any other has its operands in the
// order that they were read, so only these go back to an earlier step for the right one.
pub fn Step.multiplies_by_base(self) -> Bool {
  self is :binary(:multiply, power, base) and base < power
}

// Applies the pending operators that bind at least this tightly, back to the last parenthesis.
fn Builder.finish(edit self, edit pending: List<Pending>, precedence: Int) {
  while pending.last() is some(top) {
    match top {
      :parenthesis => return
      :minus => @push_negation()
      :left_side(operator, _) if operator.precedence < precedence => return
      :left_side(operator, left) => @push_binary(operator, left)
    }

    _ = pending.pop()
  }
}

fn Builder.push_negation(edit self) {
  if @steps[@latest()] is :constant(value) {
    @steps[@latest()] = :constant(value.negated())
  } else {
    @steps.push(:negate(@latest()))
  }
}

fn Builder.push_binary(edit self, operator: Operator, left: Size) {
  // A fraction such as 2/3 becomes one constant, since it may be exact on a line where 2 and 3
  // aren't.
  if operator == :divide
      and @steps[left..] is [:constant(above), :constant(below)]
      and above.checked_div(below) is some(quotient) {
    @steps.truncate(left)
    @steps.push(:constant(quotient))
  } else {
    @steps.push(:binary(operator, left, @latest()))
  }
}

fn Builder.latest(self) -> Size { @steps.size - 1 }
