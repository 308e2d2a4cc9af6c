// Working out a whole formula.

part of sorn

pub type Formula { steps: List<Step> }

// A formula has numbers, names, parentheses, + - * / and powers such as x^3.
pub fn Formula.parse(text: Str) -> Formula fails ParseError {
  Formula { steps: syntax.parse_formula(text) }
}

pub data UnknownName { name: Text }

pub UnknownName is Shown {
  fn text(self) -> Text { "no set was given for '{@name}'" }
}

// Returns a set with every value that the formula can have. Each step is widened to whole points
// and gaps, and a name that's used twice is treated as two numbers, so it may have other values
// too. A power up to the 64th is one step.
//
// With `:precise`, it works out each combination of one point or gap for each name exactly, and
// only widens the results. That's never wider, but slower. The other efforts make no difference
// here.
pub fn NumberLine.evaluate<n>(
  self,
  formula: Formula,
  values: Map<Text, Uncertain<n>>,
  effort: Effort = :quick,
) -> Uncertain<n> fails UnknownName {
  spec steps = formula.steps
  spec all_fit = every _, set in values { @fits(set) }

  claim if succeeds {
    every numbers: Numbers {
      if has_every_name(steps, numbers) and @allows(values, numbers) {
        @accounts_for(result, true_value(steps, steps.size - 1, numbers))
      }
    }
  }

  claim if succeeds and uses_flagged(steps, steps.size - 1, values) { result.may_divide_by_zero }
  claim if succeeds and all_fit { @fits(result) }
  claim fails == any step in steps { step is :named(name) and not values.has(name) }

  var results = List<Uncertain<n>>(), powers = @powers()
  for done, step in formula.steps {
    invariant results.size == done and powers.scale() == @points.positive()
    invariant if all_fit {
      every set in results { @fits(set) }
    }

    invariant every earlier in steps[..done] {
      if earlier is :named(name) { values.has(name) }
    }

    invariant every at in 0..done {
      if uses_flagged(steps, at, values) { results[at].may_divide_by_zero }
    }

    invariant every numbers: Numbers {
      if has_every_name(steps, numbers) and @allows(values, numbers) {
        every at in 0..done { @accounts_for(results[at], true_value(steps, at, numbers)) }
      }
    }

    results.push(match step {
      :constant(value) => @number(value)
      :named(name) => @value_of(name, values)
      :negate(x) => @negate(results[x])
      :power(x, exponent) => @power(results[x], exponent, edit powers)
      :binary(operator, a, b) => @apply(operator, results[a], results[b])
    })
  }

  ordinary = results[results.size - 1]
  if effort == :precise { @tightened(ordinary, formula.steps, values) } else { ordinary }
}

fn NumberLine.value_of<n>(self, name: Str, values: Map<Text, Uncertain<n>>) -> Uncertain<n> {
  claim if succeeds { values.get(name) == result and @owns(result) } else { not values.has(name) }

  value = values.get(name) else fail UnknownName { name }
  if not @owns(value) { panic("a set from another number line was given") }
  value
}

fn NumberLine.apply<n>(self, operator: Operator, a: Uncertain<n>, b: Uncertain<n>) -> Uncertain<n> {
  claim @has_all_results(result, a, operator, b)
  claim if @fits(a) and @fits(b) { @fits(result) }
  claim result.may_divide_by_zero
    == (a.may_divide_by_zero or b.may_divide_by_zero or (operator == :divide and b.has_zero()))

  match operator {
    :add => @add(a, b)
    :subtract => @subtract(a, b)
    :multiply => @multiply(a, b)
    :divide => @divide(a, b)
  }
}
