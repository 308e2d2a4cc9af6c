// Joining equations into one list of steps, with a set for each.

part of sorn

// The steps of all the equations, with just one for each name.
type System {
  steps: List<Step> = [],
  named: Map<Text, Size> = Map(),
  differences: List<Size> = [],
  // For each step, the steps to look at again when its set shrinks: itself, and those that use it.
  affected: List<List<Size>> = [],
}
  claim every name, at in @named { at < @steps.size and @steps[at] == :named(name) }

spec fn System.is_solved_by(self, numbers: Numbers) -> Bool {
  has_value_everywhere(@steps, numbers)
    and every at in @differences { is_zero(@steps, at, numbers) }
}

spec fn System.only_has_names_of(self, equations: [Equation]) -> Bool {
  every step in @steps {
    if step is :named(name) { uses_name(equations, name) }
  }
}

spec fn System.has_names_of(self, steps: [Step]) -> Bool {
  every step in steps {
    if step is :named(name) { @named.has(name) }
  }
}

fn System.new(equations: [Equation]) -> System {
  claim every numbers: Numbers {
    if is_solution(equations, numbers) { result.is_solved_by(numbers) }
  }

  claim result.only_has_names_of(equations)
  claim every name: Text { result.named.has(name) == uses_name(equations, name) }

  var system = System {}
  for index, equation in equations {
    invariant system.only_has_names_of(equations)
    invariant every earlier in equations[..index] { system.has_names_of(earlier.steps) }

    // A solution of all the equations also solves those that have been added.
    invariant every numbers: Numbers {
      if is_solution(equations, numbers) { system.is_solved_by(numbers) }
    }

    var moved = List<Size>()
    for done, step in equation.steps {
      invariant moved.size == done and every at in moved { at < system.steps.size }
      invariant every earlier in equations[..index] { system.has_names_of(earlier.steps) }
      invariant system.has_names_of(equation.steps[..done])
      invariant every numbers: Numbers {
        if is_solution(equations, numbers) {
          system.is_solved_by(numbers) and every at in 0..done {
            true_value(system.steps, moved[at], numbers) == true_value(equation.steps, at, numbers)
          }
        }
      }

      spec before = system
      at = match step {
        :constant(_) => system.push(step, [])
        :named(name) => system.step_named(name)
        :negate(x) => system.push(:negate(moved[x]), [moved[x]])
        :power(x, exponent) => system.push(:power(moved[x], exponent), [moved[x]])
        :binary(operator, a, b) =>
          system.push(:binary(operator, moved[a], moved[b]), [moved[a], moved[b]])
      }

      prove system.extends(before, at)
      prove every numbers: Numbers {
        if is_solution(equations, numbers) {
          true_value(system.steps, at, numbers) == true_value(equation.steps, done, numbers)
        }
      }

      moved.push(at)
    }

    system.differences.push(moved[moved.size - 1])
  }

  system
}

// True if this is `before` with the step at this position, whether or not that one is new.
spec fn System.extends(self, before: System, at: Int) -> Bool {
  at < @steps.size
    and @steps.size == max(before.steps.size, at + 1)
    and at <= before.steps.size
    and @differences == before.differences
    and @steps[..before.steps.size] == before.steps
    and every numbers: Numbers {
      every earlier in 0..before.steps.size {
        true_value(@steps, earlier, numbers) == true_value(before.steps, earlier, numbers)
      }
    }
}

fn System.push(edit self, take step: Step, operands: [Size]) -> Size {
  claim result == (old @steps).size and @extends(old self, result) and @steps[result] == step

  at = @steps.size
  @steps.push(step)
  @affected.push([at])
  for operand in operands { @affected[operand].push(at) }
  at
}

fn System.step_named(edit self, name: Str) -> Size {
  claim @extends(old self, result) and @steps[result] is :named(found) and found == name
  claim every other: Text {
    @named.has(other) == (other == name or (old @named).has(other))
  }

  if not @named.has(name) { @named[name] = @push(:named(name), []) }
  @named[name]
}

// Returns a set for each step. From here on, each always has the value that its step takes in every
// solution.
fn NumberLine.starting_sets<n>(
  self,
  system: System,
  values: Map<Text, Uncertain<n>>,
) -> List<Uncertain<n>> fails UnknownName {
  claim if succeeds {
    every numbers: Numbers {
      if system.is_solved_by(numbers) and @allows(values, numbers) {
        @has_values(result, system.steps, numbers)
      }
    }
  }

  claim if succeeds { @start_from(result, system.steps, values) }
  claim if fails {
    any step in system.steps { step is :named(name) and not values.has(name) }
  }

  var sets = List<Uncertain<n>>()
  for done, step in system.steps {
    invariant @start_from(sets, system.steps[..done], values)
    invariant every numbers: Numbers {
      if @allows(values, numbers) {
        every at in 0..done {
          if true_value(system.steps, at, numbers) is some(x) { @has(sets[at], x) }
        }
      }
    }

    sets.push(match step {
      :constant(value) => @number(value)
      :named(name) => @value_of(name, values)
      :negate(_) | :power(_, _) | :binary(_, _, _) => @everything()
    })
  }

  for at in system.differences {
    invariant @start_from(sets, system.steps, values)
    invariant every numbers: Numbers {
      if system.is_solved_by(numbers) and @allows(values, numbers) {
        @has_values(sets, system.steps, numbers)
      }
    }

    sets[at].cells = sets[at].cells.intersection(Cells<n>.of(zero))
  }

  sets
}
