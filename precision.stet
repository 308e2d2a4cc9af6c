// The precise effort, which tightens an ordinary answer by working out combinations exactly.

part of sorn

// Returns the part of the ordinary result that some combination gives.
fn NumberLine.tightened<n>(
  self,
  ordinary: Uncertain<n>,
  steps: [Step],
  values: Map<Text, Uncertain<n>>,
) -> Uncertain<n> {
  var choices = Choices(), is_flagged = false
  for step in steps {
    :named(name) = step else continue
    if values[name].is_empty() { return ordinary }
    if values[name].may_divide_by_zero { is_flagged = true }
    choices[name] = values[name].cells.runs().list()
  }

  exact = combinations.outcome(@points, steps, choices) else return ordinary
  var cells = Cells<n>.empty()
  for run in exact.values.runs(@points) { cells.add(run) }

  // The ordinary result already has all of this. Starting from it lets that be proved.
  Uncertain {
    ..ordinary,
    cells: ordinary.cells.intersection(cells),
    may_divide_by_zero: ordinary.may_divide_by_zero and (is_flagged or exact.may_divide_by_zero),
  }
}
