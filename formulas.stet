// Working out a whole formula.

part of sorn

pub type Formula { steps: List<Step> }

// A formula has numbers, names, parentheses, + - * / and powers such as x^3.
pub fn Formula.parse(text: Str) -> Formula fails ParseError {
  Formula { steps: syntax.parse_formula(text) }
}

pub data UnknownName { name: Text }

pub UnknownName is Shown {
  fn text(self) -> Text { "no set was given for '{@name}'" }
}

// Returns a set with every value that the formula can have. Each step is widened to whole points
// and gaps, and a name that's used twice is treated as two numbers, so it may have other values
// too.
pub fn NumberLine.evaluate<n>(
  self,
  formula: Formula,
  values: Map<Text, Uncertain<n>>,
) -> Uncertain<n> fails UnknownName {
  var results = List<Uncertain<n>>()
  for step in formula.steps {
    results.push(match step {
      :constant(value) => @number(value)
      :named(name) => @value_of(name, values)
      :negate(x) => @negate(results[x])
      :square(x) => @square(results[x])
      :binary(operator, a, b) => @apply(operator, results[a], results[b])
    })
  }

  results[results.size - 1]
}

fn NumberLine.value_of<n>(self, name: Str, values: Map<Text, Uncertain<n>>) -> Uncertain<n> {
  value = values.get(name) else fail UnknownName { name }
  if not @owns(value) { panic("a set from another number line was given") }
  value
}

fn NumberLine.apply<n>(self, operator: Operator, a: Uncertain<n>, b: Uncertain<n>) -> Uncertain<n> {
  match operator {
    :add => @add(a, b)
    :subtract => @subtract(a, b)
    :multiply => @multiply(a, b)
    :divide => @divide(a, b)
  }
}
