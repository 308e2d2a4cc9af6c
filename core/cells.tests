// Three words have two boundaries, and put cell 0 in the middle of a word.
type Cell = Int where -95 <= it <= 95

fn set_of(cells: [Cell]) -> Cells<3> {
  var set = Cells<3>.empty()
  for cell in cells { set.add(Run { first: cell, last: cell }) }
  set
}

test "every run is stored, read back and negated exactly" {
  for first in -95..=95 {
    for last in first..=95 {
      set = Cells<3>.of(Run { first, last })
      expect set.runs().list() == [Run { first, last }]
      expect set.negated().runs().list() == [Run { first: -last, last: -first }]
      expect set.has(first) and set.has(last)
    }
  }
}

test "sets agree with plain lists" (a: List<Cell>, b: List<Cell>) {
  x = set_of(a)
  y = set_of(b)
  expect x.is_empty() == a.is_empty()
  for cell in -95..=95 {
    expect x.union(y).has(cell) == (a.has(cell) or b.has(cell))
    expect x.intersection(y).has(cell) == (a.has(cell) and b.has(cell))
    expect x.without(y).has(cell) == (a.has(cell) and not b.has(cell))
    expect x.negated().has(-cell) == a.has(cell)
  }
}

test "runs hold just the set's cells, and never touch" (cells: List<Cell>) {
  var seen = List<Cell>()
  for run in set_of(cells).runs() {
    if seen.last() is some(previous) { expect previous + 1 < run.first }
    for cell in run.first..=run.last { seen.push(cell) }
  }

  var expected = cells.sorted()
  expected.dedup()
  expect seen == expected
}

test "the span and the counts agree with the runs" (cells: List<Cell>) {
  set = set_of(cells)
  expect set.count() == Set.of(cells).size
  expect set.run_count() == set.runs().count()
  if not cells.is_empty() {
    expect set.span().first == cells.min() and set.span().last == cells.max()
  }
}
