// Revising an equation again, after its names have lost a few cells.
//
// Equations that disagree may only rule out a cell or two in each of hundreds of rounds. So a round
// only searches for the cells that may have shared a combination with one that was lost, and only
// among the other names' cells that are near enough to go with them.

part of combinations

// These three only trade one cost against another, and change no answer.
//
// It takes little longer to work out a step for a set of this many runs than for one, so finding
// its nearby cells wouldn't pay.
const most_runs_untrimmed = 8

// `reach` stops halving while this many parts are waiting. With so many that may have a solution,
// more halving would cost more than it's likely to rule out.
const most_parts_waiting = 8

// A step combines every run of one operand with every run of the other. So if the other names have
// more ways than this to pick their runs, `reach` fills their holes.
const most_ways_unfilled = 8

// True if no step of these can be too large, whatever its names pick. Then a cell is kept just when
// it's in a combination whose sides share a number, however the search goes about it.
pub fn always_fits(steps: [Step]) -> Bool {
  // Each part of a fraction has under 64 bits, which leaves one for a sum to carry into.
  var bits = List<Int>()
  for step in steps {
    most = match step {
      :constant(_) | :named(_) => 64
      :negate(x) => bits[x]
      :power(x, exponent) => bits[x] * exponent
      :binary(_, a, b) => bits[a] + bits[b]
    }

    if most > exact.max_bits { return false }
    bits.push(most)
  }

  true
}

// Takes the choices that an equation last left, and returns some cells for each name. They include
// all that may have lost their combinations since. It returns none if so much has been lost that
// it's quicker to search for every cell.
pub fn doubted<n>(
  line: Points,
  steps: [Step],
  last: Choices,
  choices: Choices,
) -> Map<Text, Cells<n>>? {
  var lost = Choices(), doubts = Map<Text, Cells<n>>(), cell_count = 0, lost_count = 0
  for name, runs in choices {
    cells = Cells<n>.of_runs(runs)
    lost[name] = Cells<n>.of_runs(last[name]).without(cells).run_list()
    doubts[name] = Cells<n>.empty()
    cell_count += cells.count()
    lost_count += lost[name].size
  }

  // Following one run to one name takes about as long as searching for this many cells.
  if 32 * lost_count * choices.size > cell_count { return none }

  for from, runs in lost {
    if runs.is_empty() { continue }
    for to, _ in choices {
      if to != from {
        doubts[to] = doubts[to].union(reach<n>(line, steps, last, from, runs, to))
      }
    }
  }

  doubts
}

// Is like `ruled_out`, but only searches for those of the name's cells that are in `doubts`.
pub fn ruled_out_again<n>(
  line: Points,
  steps: [Step],
  choices: Choices,
  name: Str,
  doubts: Cells<n>,
) -> Cells<n> {
  claim every numbers: Numbers {
    if is_solved(steps, numbers)
        and allows(line, choices, numbers)
        and numbers.named.get(name) is some(x) {
      not result.holds(line.cell(x))
    }
  }

  cells = Cells<n>.of_runs(choices[name]).intersection(doubts)
  if cells.is_empty() { return cells }

  var near = copy choices
  near[name] = cells.run_list()
  for other, runs in choices {
    invariant every numbers: Numbers {
      if is_solved(steps, numbers)
          and allows(line, choices, numbers)
          and numbers.named.get(name) is some(x)
          and cells.holds(line.cell(x)) {
        allows(line, near, numbers)
      }
    }

    if other == name or runs.size <= most_runs_untrimmed { continue }
    reached = reach<n>(line, steps, choices, name, doubts.run_list(), other)
    near[other] = Cells<n>.of_runs(runs).intersection(reached).run_list()
    if near[other].is_empty() { return cells }
  }

  cells.intersection(ruled_out(line, steps, near, name, cells))
}

// Returns the cells that the name `to` may pick in a solution where `from` is in one of these runs.
// To be quick, it's rough: it only halves the run of `to`, and only follows a few halves at a time.
fn reach<n>(
  line: Points,
  steps: [Step],
  choices: Choices,
  from: Str,
  runs: [Run],
  to: Str,
) -> Cells<n> {
  claim every numbers: Numbers {
    if is_solved(steps, numbers)
        and allows(line, choices, numbers)
        and numbers.named.get(from) is some(x)
        and (any run in runs { run.has(line.cell(x)) })
        and numbers.named.get(to) is some(y) {
      result.holds(line.cell(y))
    }
  }

  search = Search { line, steps, choices, known: Map() }
  all: List<Size> = List.filled_by(steps.size, at => at)
  spans = search.first_block(all)

  // A name that isn't in the block takes its whole set, and one that is has its holes filled.
  others = if others_are_scattered(steps, choices, from, to) { copy spans } else { Block() }
  var cells = Cells<n>.empty()
  for done, run in runs {
    invariant every numbers: Numbers {
      if is_solved(steps, numbers)
          and allows(line, choices, numbers)
          and numbers.named.get(from) is some(x)
          and (any earlier in runs[..done] { earlier.has(line.cell(x)) })
          and numbers.named.get(to) is some(y) {
        cells.holds(line.cell(y))
      }
    }

    spec before = cells
    var parts = Deque<Run>()
    parts.push_back(spans[to])
    while parts.pop_front() is some(part) {
      invariant every cell: Int {
        if before.holds(cell) { cells.holds(cell) }
      }

      invariant every numbers: Numbers {
        if is_solved(steps, numbers)
            and allows(line, choices, numbers)
            and numbers.named.get(from) is some(x)
            and run.has(line.cell(x))
            and numbers.named.get(to) is some(y) {
          cells.holds(line.cell(y)) or any waiting in parts { waiting.has(line.cell(y)) }
        }
      }

      var block = copy others
      block[from] = run
      block[to] = part
      if not search.may_share_a_number(all, block) { continue }
      if part.first == part.last or parts.size >= most_parts_waiting {
        cells.add(part)
      } else {
        (low, high) = part.halves()
        parts.push_back(low)
        parts.push_back(high)
      }
    }
  }

  cells
}

// True if there are more than a few ways to pick a run for each use of the other names.
fn others_are_scattered(steps: [Step], choices: Choices, from: Str, to: Str) -> Bool {
  var ways = 1
  for step in steps {
    if step is :named(name) and name != from and name != to { ways *= choices[name].size }
    if ways > most_ways_unfilled { return true }
  }

  false
}
