// The precise effort, which tightens an ordinary answer by working out combinations exactly.

part of sorn

// Returns the part of the ordinary result that some combination gives.
fn NumberLine.tightened<n>(
  self,
  ordinary: Uncertain<n>,
  steps: [Step],
  values: Map<Text, Uncertain<n>>,
) -> Uncertain<n> {
  spec last = steps.size - 1

  claim every numbers: Numbers {
    if has_every_name(steps, numbers)
        and @allows(values, numbers)
        and @accounts_for(ordinary, true_value(steps, last, numbers)) {
      @accounts_for(result, true_value(steps, last, numbers))
    }
  }

  claim if ordinary.may_divide_by_zero and uses_flagged(steps, last, values) {
    result.may_divide_by_zero
  }

  claim is_subset(result, ordinary)
    and (ordinary.may_divide_by_zero or not result.may_divide_by_zero)

  var choices = Choices(), is_flagged = false
  for done, step in steps {
    invariant every numbers: Numbers {
      if has_every_name(steps, numbers) and @allows(values, numbers) {
        combinations.allows(@points, choices, numbers)
      }
    }

    invariant is_flagged or every at in 0..done { not uses_flagged(steps, at, values) }

    :named(name) = step else continue
    if values[name].is_empty() { return ordinary }
    if values[name].may_divide_by_zero { is_flagged = true }
    choices[name] = values[name].cells.run_list()
  }

  exact = combinations.outcome(@points, steps, choices) else return ordinary
  cells = Cells<n>.of_runs(exact.values.runs(@points))

  // The ordinary result already has all of this. Starting from it lets that be proved.
  Uncertain {
    ..ordinary,
    cells: ordinary.cells.intersection(cells),
    may_divide_by_zero: ordinary.may_divide_by_zero and (is_flagged or exact.may_divide_by_zero),
  }
}

// Takes turns between thorough narrowing and trying combinations, until neither removes a cell.
// Returns false if there's no solution.
fn NumberLine.narrow_precisely<n>(
  self,
  equations: [Equation],
  system: System,
  edit sets: [Uncertain<n>],
  edit work: Workspace<n>,
  edit powers: Powers,
) -> Bool {
  proved require powers.scale() == @points.positive()
  claim only_shrank(old sets, sets) and @keeps_solutions_of(equations, system, old sets, sets)
  claim result or @has_no_solution(equations, system, old sets)

  var tried = Map<Size, Choices>()
  loop {
    invariant powers.scale() == @points.positive()
    invariant only_shrank(old sets, sets) and @keeps_solutions_of(equations, system, old sets, sets)

    if not @narrow_thoroughly(system, edit sets, edit work, edit powers) { return false }
    before = copy sets
    if not @try_combinations(equations, system, edit sets, edit tried) { return false }
    if sets == before { return true }
  }
}

// Revises each equation until none removes a cell. `tried` has the latest choices for each
// from which it would remove nothing more.
fn NumberLine.try_combinations<n>(
  self,
  equations: [Equation],
  system: System,
  edit sets: [Uncertain<n>],
  edit tried: Map<Size, Choices>,
) -> Bool {
  claim only_shrank(old sets, sets) and @keeps_solutions_of(equations, system, old sets, sets)
  claim result or @has_no_solution(equations, system, old sets)

  // A step that's too large for some sets may not be for smaller ones, or the other way round. So
  // what its equation keeps can depend on the order, and says nothing about the next time.
  always_fits = equations.map(equation => combinations.always_fits(equation.steps))
  may_reorder = not always_fits.has(false)

  // The equations that were slow last time wait until the quick ones have gone all their rounds.
  var is_quick = List.filled(equations.size, false), only_quick = false
  loop {
    invariant only_shrank(old sets, sets) and @keeps_solutions_of(equations, system, old sets, sets)

    var is_settled = true
    for index, equation in equations {
      invariant only_shrank(old sets, sets)
        and @keeps_solutions_of(equations, system, old sets, sets)

      if only_quick and not is_quick[index] { continue }
      choices = @choices(equation.steps, system, sets)
      if tried.get(index) == choices { continue }

      doubts = if always_fits[index] and tried.get(index) is some(last) {
        combinations.doubted<n>(@points, equation.steps, last, choices)
      } else {
        none
      }

      if not @revise_precisely(equation.steps, choices, doubts, system, edit sets) { return false }
      tried[index] = if always_fits[index] {
        @choices(equation.steps, system, sets)
      } else {
        choices
      }

      is_quick[index] = doubts is some(all) and all.all((_, cells) => cells.count() <= 64)
      is_settled = false
    }

    if is_settled and not only_quick { return true }
    only_quick = may_reorder and not is_settled
  }
}

// Returns the cells that are left for each name in these steps.
fn NumberLine.choices<n>(self, steps: [Step], system: System, sets: [Uncertain<n>]) -> Choices {
  claim every numbers: Numbers {
    if @has_values(sets, system.steps, numbers) { combinations.allows(@points, result, numbers) }
  }

  var choices = Choices()
  for step in steps {
    invariant every numbers: Numbers {
      if @has_values(sets, system.steps, numbers) { combinations.allows(@points, choices, numbers) }
    }

    if step is :named(name) { choices[name] = sets[system.named[name]].cells.run_list() }
  }

  choices
}

// Keeps the cells that are in some combination whose two sides share a number. Returns false if
// there's no such combination. If there are `doubts`, all the other cells are known to be in one.
fn NumberLine.revise_precisely<n>(
  self,
  steps: [Step],
  choices: Choices,
  doubts: Map<Text, Cells<n>>?,
  system: System,
  edit sets: [Uncertain<n>],
) -> Bool {
  claim only_shrank(old sets, sets)
  claim every numbers: Numbers {
    if combinations.is_solved(steps, numbers)
        and combinations.allows(@points, choices, numbers)
        and @has_values(old sets, system.steps, numbers) {
      result and @has_values(sets, system.steps, numbers)
    }
  }

  if choices.is_empty() { return combinations.may_hold(@points, steps) }

  for name, _ in choices {
    invariant only_shrank(old sets, sets)
    invariant every numbers: Numbers {
      if combinations.is_solved(steps, numbers)
          and combinations.allows(@points, choices, numbers)
          and @has_values(old sets, system.steps, numbers) {
        @has_values(sets, system.steps, numbers)
      }
    }

    at = system.named[name]
    ruled_out = if doubts is some(cells) {
      combinations.ruled_out_again(@points, steps, choices, name, cells[name])
    } else {
      combinations.ruled_out(@points, steps, choices, name, sets[at].cells)
    }

    sets[at].cells = sets[at].cells.without(ruled_out)
    if sets[at].is_empty() { return false }
  }

  true
}
