// The precise effort, which tightens an ordinary answer by working out combinations exactly.

part of sorn

// Returns the part of the ordinary result that some combination gives.
fn NumberLine.tightened<n>(
  self,
  ordinary: Uncertain<n>,
  steps: [Step],
  values: Map<Text, Uncertain<n>>,
) -> Uncertain<n> {
  var choices = Choices(), is_flagged = false
  for step in steps {
    :named(name) = step else continue
    if values[name].is_empty() { return ordinary }
    if values[name].may_divide_by_zero { is_flagged = true }
    choices[name] = values[name].cells.runs().list()
  }

  exact = combinations.outcome(@points, steps, choices) else return ordinary
  var cells = Cells<n>.empty()
  for run in exact.values.runs(@points) { cells.add(run) }

  // The ordinary result already has all of this. Starting from it lets that be proved.
  Uncertain {
    ..ordinary,
    cells: ordinary.cells.intersection(cells),
    may_divide_by_zero: ordinary.may_divide_by_zero and (is_flagged or exact.may_divide_by_zero),
  }
}

// Takes over from thorough narrowing, and then takes turns with it until neither removes a cell.
// Returns false if there's no solution.
fn NumberLine.narrow_precisely<n>(
  self,
  equations: [Equation],
  system: System,
  edit sets: [Uncertain<n>],
  edit powers: Powers,
) -> Bool {
  var tried = Map<Size, Choices>(), agenda = Agenda(sets.size)
  loop {
    before = copy sets
    if not @try_combinations(equations, system, edit sets, edit tried) { return false }
    if sets == before { return true }

    every_step: List<Size> = List.filled_by(sets.size, at => at)
    is_possible = @propagate(system, edit sets, every_step, edit agenda, edit powers)
      and @try_each_cell(system, edit sets, edit powers)
    if not is_possible { return false }
  }
}

// Revises each equation until none removes a cell. `tried` has the choices that each was last
// revised with, since it would remove nothing more from those.
fn NumberLine.try_combinations<n>(
  self,
  equations: [Equation],
  system: System,
  edit sets: [Uncertain<n>],
  edit tried: Map<Size, Choices>,
) -> Bool {
  loop {
    var is_settled = true
    for index, equation in equations {
      choices = system.choices(equation.steps, sets)
      if tried.get(index) == choices { continue }
      if not @revise_precisely(equation.steps, choices, system, edit sets) { return false }
      tried[index] = choices
      is_settled = false
    }

    if is_settled { return true }
  }
}

// Returns the cells that are left for each name in these steps.
fn System.choices<n>(self, steps: [Step], sets: [Uncertain<n>]) -> Choices {
  var choices = Choices()
  for step in steps {
    if step is :named(name) { choices[name] = sets[@named[name]].cells.runs().list() }
  }

  choices
}

// Keeps the cells that are in some combination whose two sides share a number. Returns false if
// there's no such combination.
fn NumberLine.revise_precisely<n>(
  self,
  steps: [Step],
  choices: Choices,
  system: System,
  edit sets: [Uncertain<n>],
) -> Bool {
  if choices.is_empty() { return combinations.may_hold(@points, steps) }

  for name, _ in choices {
    at = system.named[name]
    ruled_out = combinations.ruled_out(@points, steps, choices, name, sets[at].cells)
    sets[at].cells = sets[at].cells.without(ruled_out)
    if sets[at].is_empty() { return false }
  }

  true
}
