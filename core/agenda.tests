fn order_of(edit agenda: Agenda, added: [Size]) -> List<Size> {
  for at in added { agenda.add(at) }
  var taken = List<Size>()
  while agenda.next() is some(at) { taken.push(at) }
  taken
}

test "a step waits just once, in the order that it came" {
  var agenda = Agenda(3)
  expect order_of(edit agenda, [2, 0, 2, 1, 0]) == [2, 0, 1]
}

test "a step that was revised in vain lets the others go first, until the agenda is cleared" {
  var agenda = Agenda(3)
  agenda.note(0, was_in_vain: true)
  expect order_of(edit agenda, [0, 1, 2]) == [1, 2, 0]

  agenda.add(2)
  agenda.clear()
  expect order_of(edit agenda, [0, 1, 2]) == [0, 1, 2]
}
