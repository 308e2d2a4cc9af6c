// The precise effort, which tightens an ordinary answer by working out combinations exactly.

part of sorn

// Returns the part of the ordinary result that some combination gives.
fn NumberLine.tightened<n>(
  self,
  ordinary: Uncertain<n>,
  steps: [Step],
  values: Map<Text, Uncertain<n>>,
) -> Uncertain<n> {
  spec last = steps.size - 1

  claim every numbers: Numbers {
    if has_every_name(steps, numbers)
        and @allows(values, numbers)
        and @accounts_for(ordinary, true_value(steps, last, numbers)) {
      @accounts_for(result, true_value(steps, last, numbers))
    }
  }

  claim if ordinary.may_divide_by_zero and uses_flagged(steps, last, values) {
    result.may_divide_by_zero
  }

  claim is_subset(result, ordinary)
    and (ordinary.may_divide_by_zero or not result.may_divide_by_zero)

  var choices = Choices(), is_flagged = false
  for done, step in steps {
    invariant every numbers: Numbers {
      if has_every_name(steps, numbers) and @allows(values, numbers) {
        combinations.allows(@points, choices, numbers)
      }
    }

    invariant is_flagged or every at in 0..done { not uses_flagged(steps, at, values) }

    :named(name) = step else continue
    if values[name].is_empty() { return ordinary }
    if values[name].may_divide_by_zero { is_flagged = true }
    choices[name] = values[name].cells.run_list()
  }

  exact = combinations.outcome(@points, steps, choices) else return ordinary
  cells = Cells<n>.of_runs(exact.values.runs(@points))

  // The ordinary result already has all of this. Starting from it lets that be proved.
  Uncertain {
    ..ordinary,
    cells: ordinary.cells.intersection(cells),
    may_divide_by_zero: ordinary.may_divide_by_zero and (is_flagged or exact.may_divide_by_zero),
  }
}

// Takes turns between thorough narrowing and trying combinations, until neither removes a cell.
// Returns false if there's no solution.
fn NumberLine.narrow_precisely<n>(
  self,
  equations: [Equation],
  system: System,
  edit sets: [Uncertain<n>],
  edit work: Workspace<n>,
  edit powers: Powers,
) -> Bool {
  proved require powers.scale() == @points.positive()
  claim only_shrank(old sets, sets) and @keeps_solutions_of(equations, system, old sets, sets)
  claim result or @has_no_solution(equations, system, old sets)

  var histories = equations.map(equation => History(equation.steps))
  loop {
    invariant powers.scale() == @points.positive()
    invariant only_shrank(old sets, sets) and @keeps_solutions_of(equations, system, old sets, sets)

    if not @narrow_thoroughly(system, edit sets, edit work, edit powers) { return false }
    before = copy sets
    if not @try_combinations(equations, system, edit sets, edit histories) { return false }
    if sets == before { return true }
  }
}

// Revises each equation until none removes a cell. Returns false if there's no solution.
fn NumberLine.try_combinations<n>(
  self,
  equations: [Equation],
  system: System,
  edit sets: [Uncertain<n>],
  edit histories: [History],
) -> Bool {
  claim only_shrank(old sets, sets) and @keeps_solutions_of(equations, system, old sets, sets)
  claim result or @has_no_solution(equations, system, old sets)

  // What an equation keeps can depend on the order, if one of its steps may be too large.
  may_reorder = histories.all(history => history.always_fits)
  loop {
    invariant only_shrank(old sets, sets) and @keeps_solutions_of(equations, system, old sets, sets)

    var round = @take_round(:every_equation, equations, system, edit sets, edit histories)
    if round == :settled { return true }

    // The costly equations wait until the cheap ones have gone all their rounds.
    while may_reorder and round == :revised {
      invariant only_shrank(old sets, sets)
        and @keeps_solutions_of(equations, system, old sets, sets)
      invariant round != :no_solution or @has_no_solution(equations, system, old sets)

      round = @take_round(:cheap_equations, equations, system, edit sets, edit histories)
    }

    if round == :no_solution { return false }
  }
}

type Turns = every_equation | cheap_equations

// A round is `settled` if none of its equations needed revising.
type Round = settled | revised | no_solution

// Revises, in order, those of the equations whose turn it is and that have cells in doubt.
fn NumberLine.take_round<n>(
  self,
  turns: Turns,
  equations: [Equation],
  system: System,
  edit sets: [Uncertain<n>],
  edit histories: [History],
) -> Round {
  claim only_shrank(old sets, sets) and @keeps_solutions_of(equations, system, old sets, sets)
  claim result != :no_solution or @has_no_solution(equations, system, old sets)

  var round = Round.settled
  for index, equation in equations {
    invariant only_shrank(old sets, sets) and @keeps_solutions_of(equations, system, old sets, sets)
    invariant round != :no_solution

    edit history = histories[index]
    if turns == :cheap_equations and not history.was_cheap() { continue }
    choices = @choices(equation.steps, system, sets)
    doubts = history.doubts<n>(@points, equation.steps, choices) else continue
    if not @revise_precisely(equation.steps, choices, doubts, system, edit sets) {
      return :no_solution
    }

    history.note(choices, doubts, left: @choices(equation.steps, system, sets))
    round = :revised
  }

  round
}

// Returns the cells that are left for each name in these steps.
fn NumberLine.choices<n>(self, steps: [Step], system: System, sets: [Uncertain<n>]) -> Choices {
  claim every numbers: Numbers {
    if @has_values(sets, system.steps, numbers) { combinations.allows(@points, result, numbers) }
  }

  var choices = Choices()
  for step in steps {
    invariant every numbers: Numbers {
      if @has_values(sets, system.steps, numbers) { combinations.allows(@points, choices, numbers) }
    }

    if step is :named(name) { choices[name] = sets[system.named[name]].cells.run_list() }
  }

  choices
}

// Keeps the cells that are in some combination whose two sides share a number. Returns false if
// there's no such combination. The cells that aren't in doubt are known to be in one.
fn NumberLine.revise_precisely<n>(
  self,
  steps: [Step],
  choices: Choices,
  doubts: Doubts<n>,
  system: System,
  edit sets: [Uncertain<n>],
) -> Bool {
  claim only_shrank(old sets, sets)
  claim every numbers: Numbers {
    if combinations.is_solved(steps, numbers)
        and combinations.allows(@points, choices, numbers)
        and @has_values(old sets, system.steps, numbers) {
      result and @has_values(sets, system.steps, numbers)
    }
  }

  if choices.is_empty() { return combinations.may_hold(@points, steps) }

  for name, _ in choices {
    invariant only_shrank(old sets, sets)
    invariant every numbers: Numbers {
      if combinations.is_solved(steps, numbers)
          and combinations.allows(@points, choices, numbers)
          and @has_values(old sets, system.steps, numbers) {
        @has_values(sets, system.steps, numbers)
      }
    }

    at = system.named[name]
    ruled_out = match doubts {
      :every_cell => combinations.ruled_out(@points, steps, choices, name, sets[at].cells)
      :only(cells) => combinations.ruled_out_again(@points, steps, choices, name, cells[name])
    }

    sets[at].cells = sets[at].cells.without(ruled_out)
    if sets[at].is_empty() { return false }
  }

  true
}
