// Narrowing the inputs of equations, by running each of their steps both forward and backward.

part of sorn

// It's kept as the left side minus the right side, which has to be zero.
pub type Equation { steps: List<Step> }

// Reads two formulas with "=" between them.
pub fn Equation.parse(text: Str) -> Equation fails ParseError {
  Equation { steps: syntax.parse_equation(text) }
}

// `quick` only passes whole sets through the equations. `thorough` then tries each point and gap by
// itself wherever they have a loop, which rules out much more when a name is used twice, as in
// x^2 - x = 2. `precise` also works formulas out exactly, so that their steps aren't widened.
pub type Effort = quick | thorough | precise

// Returns the values without some points and gaps that can't be part of any solution of all the
// equations together. What's left isn't always a solution, since the line may be too coarse to
// tell.
//
// If it finds that there's no solution, it returns none, unless a name in the equations is flagged.
// Then all of their names come back empty and flagged. They're never empty otherwise.
//
// Values that would make an equation divide by zero aren't a solution. Every name in the equations
// needs a set, even if it's `everything`, and if one of those is flagged then they all will be.
pub fn NumberLine.narrow<n>(
  self,
  equations: [Equation],
  values: Map<Text, Uncertain<n>>,
  effort: Effort = :thorough,
) -> Map<Text, Uncertain<n>>? fails UnknownName {
  // No solution is lost.
  claim if succeeds {
    every numbers: Numbers {
      if is_solution(equations, numbers) and @allows(values, numbers) {
        result is some(narrowed) and @allows(narrowed, numbers)
      }
    }
  }

  // No name is added or dropped, no set gains a value, and none loses its flag.
  claim if succeeds and result is some(narrowed) { are_narrower(narrowed, values) }
  claim if fails {
    any name: Text { uses_name(equations, name) and not values.has(name) }
  }

  // A flag is never lost, whether or not there's a solution, and never comes from nowhere.
  claim if succeeds and has_flagged_name(equations, values) { result is not none }
  claim if succeeds and result is some(narrowed) {
    every name, set in narrowed {
      if uses_name(equations, name) {
        set.may_divide_by_zero == has_flagged_name(equations, values)
      } else {
        values.get(name) == set
      }
    }
  }

  system = System(equations)
  var sets = @starting_sets(system, values)
  spec start = sets
  may_divide_by_zero = system.named.any((name, _) => values[name].may_divide_by_zero)
  prove may_divide_by_zero == has_flagged_name(equations, values)
  var work = Workspace<n>(sets.size), powers = @powers()
  is_possible = match effort {
    :quick => @propagate_all(system, edit sets, edit work, edit powers)
    :thorough => @narrow_thoroughly(system, edit sets, edit work, edit powers)
    :precise => @narrow_precisely(equations, system, edit sets, edit work, edit powers)
  }

  if not is_possible and not may_divide_by_zero { return none }

  prove only_shrank(start, sets) and @keeps_solutions_of(equations, system, start, sets)
  var narrowed = values
  for name, at in system.named {
    invariant are_narrower(narrowed, values)
    invariant every numbers: Numbers {
      if is_possible and @has_values(sets, system.steps, numbers) and @allows(values, numbers) {
        @allows(narrowed, numbers)
      }
    }

    invariant every other, set in narrowed {
      if system.named.has(other) and not _rest.has(other) {
        set.may_divide_by_zero == may_divide_by_zero
      } else {
        values.get(other) == set
      }
    }

    cells = if is_possible { sets[at].cells } else { Cells<n>.empty() }
    narrowed[name] = Uncertain { ..sets[at], cells, may_divide_by_zero }
  }

  narrowed
}
