import ./cells { Run }
import ./fraction { Fraction }

fn up_to(steps: [Step], cell: Int) -> Choices {
  var choices = Choices()
  for step in steps {
    if step is :named(name) { choices[name] = [Run { first: 0, last: cell }] }
  }

  choices
}

// Each name has the cells from 0 to `given`, then to `left` after a revision, and then to `now`.
fn doubted_next(equation: Str, given: Int, left: Int, now: Int) -> Text {
  line = Points(List.filled_by(31, i => Fraction(i + 2)))
  steps = syntax.parse_equation(equation)
  var history = History(steps)
  history.note(up_to(steps, given), Doubts<4>.every_cell, up_to(steps, left))
  doubts = history.doubts<4>(line, steps, up_to(steps, now)) else return "no cell"
  if doubts is :only(_) { "some cells" } else { "every cell" }
}

test doubted_next {
  "x = y", 120, 120, 120     => "no cell"
  "x = y", 121, 120, 120     => "no cell"
  "x = y", 120, 120, 119     => "some cells"
  "x = y", 120, 120, 3       => "every cell"
  "x = y^200", 120, 120, 120 => "no cell"
  "x = y^200", 121, 120, 120 => "every cell"
  "x = y^200", 120, 120, 119 => "every cell"
}
