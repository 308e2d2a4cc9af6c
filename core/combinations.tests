import random
import ./fraction { Fraction }

const equations: List<Str> = [
  "x + y = z",
  "100*x = 100*y + 100",
  "x*y = 100*z",
  "x^2 - y = 1/z",
  "x*x - x = y",
  "x/y + x = 3*z",
  "x^3 = -y",
]

// Returns a stretch of the line with holes in it, or else a few cells.
fn any_cells(edit rng: random.Rng, is_few: Bool) -> Cells<4> {
  var cells = Cells<4>.empty()
  for _ in 0..if is_few { 1 + rng.below(3) } else { 1 + rng.below(40) } {
    first = rng.below(255) - 127
    cells.add(Run { first, last: min(first + rng.below(if is_few { 2 } else { 20 }), 127) })
  }

  cells
}

test "searching again rules out what searching afresh does" (seed: u64) {
  line = Points(List.filled_by(31, i => Fraction(i + 2)))
  var rng = random.new(seed), last = Choices()
  steps = syntax.parse_equation(equations[rng.below(equations.size)])
  for step in steps {
    if step is :named(name) {
      last[name] = any_cells(edit rng, is_few: name == "z").run_list()
    }
  }

  // The equation is revised, and then each name loses its highest cell or any other.
  var choices = Choices()
  for name, runs in copy last {
    cells = Cells<4>.of_runs(runs)
    left = cells.without(ruled_out(line, steps, last, name, cells))
    last[name] = left.run_list()
    if left.is_empty() { return }
    lost = if rng.below(2) == 0 { left.span().last } else { rng.below(255) - 127 }
    choices[name] = left.without(Cells<4>.of(Run.single(lost))).run_list()
    if choices[name].is_empty() { return }
  }

  doubts = doubted<4>(line, steps, last, choices) else return
  for name, runs in choices {
    expect ruled_out_again(line, steps, choices, name, doubts[name])
      == ruled_out(line, steps, choices, name, Cells<4>.of_runs(runs))
  }
}

test "a cell is doubted if both of the cells that it went with are lost" {
  line = Points(List.filled_by(31, i => Fraction(i + 2)))
  var last = Choices(), choices = Choices()
  for (name, highest) in [("x", 10), ("y", 10), ("z", 20)] {
    top = line.cell_of(Fraction(highest))
    last[name] = [Run { first: 0, last: top }]
    choices[name] = [Run { first: 0, last: if name == "z" { top } else { top - 1 } }]
  }

  doubts = doubted<4>(line, syntax.parse_equation("x + y = z"), last, choices)
    else panic("little was lost")

  expect doubts["z"].has(line.cell_of(Fraction(20)))
}

fn fits(equation: Str) -> Bool { always_fits(syntax.parse_equation(equation)) }

test fits {
  "x^64 * y^63 = 1"            => true
  "x^64 * y^64 * 2 = 1"        => false
  "(x + 1)^64 + y = 1"         => false
  "-x^100 = 1"                 => true
  "x^18446744073709551615 = 1" => false
}
