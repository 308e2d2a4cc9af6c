// Working out one of the three numbers in `left operator right = result` from the other two, which
// are always passed in that order.

part of sorn

type Unknown = left | right | result

// True if numbers in the cells i and j can be the two that are known, with the unknown in `cell`.
spec fn Unknown.can_be_in(
  self,
  cell: Int,
  line: Points,
  operator: Operator,
  i: Int,
  j: Int,
) -> Bool {
  match self {
    :left => gives(line, cell, operator, i, j)
    :right => gives(line, i, operator, cell, j)
    :result => gives(line, i, operator, j, cell)
  }
}

// True if `kept` is a part of `wanted`, and has each of its cells that the unknown can be in.
spec fn NumberLine.keeps_possible<n>(
  self,
  kept: Cells<n>,
  wanted: Cells<n>,
  unknown: Unknown,
  operator: Operator,
  a: Cells<n>,
  b: Cells<n>,
) -> Bool {
  (every cell: Int { wanted.holds(cell) or not kept.holds(cell) }) and every i: Int {
    every j: Int {
      every cell: Int {
        if a.holds(i) and b.holds(j) and unknown.can_be_in(cell, @points, operator, i, j) {
          kept.holds(cell) == wanted.holds(cell)
        }
      }
    }
  }
}

fn NumberLine.solve<n>(
  self,
  unknown: Unknown,
  operator: Operator,
  a: Cells<n>,
  b: Cells<n>,
) -> Cells<n> {
  claim every i: Int {
    every j: Int {
      every cell: Int {
        if a.holds(i) and b.holds(j) and unknown.can_be_in(cell, @points, operator, i, j) {
          result.holds(cell)
        }
      }
    }
  }

  (x, y) = (@holding(a), @holding(b))
  match unknown {
    :left => @left_operands(operator, x, y).cells
    :right => @right_operands(operator, x, y).cells
    :result => @apply_quickly(operator, x, y).cells
  }
}

// Each cell of `found` is one that `solve` gives for a and b.
type Solved<n> { a: Cells<n>, b: Cells<n>, found: Cells<n> }

// For each unknown of each step, the last time that it was solved for from scattered sets.
type Memory<n> = Map<(Size, Unknown), Solved<n>>

// Is like `solve_within`, for the step `at`, but only looks for the cells that are in doubt.
//
// Equations can pass a hole round and round, leaving a new one each time. That takes thousands of
// rounds, so a round's work has to go by what it changes, and not by all the holes so far.
fn NumberLine.solve_again<n>(
  self,
  wanted: Cells<n>,
  unknown: Unknown,
  operator: Operator,
  a: Cells<n>,
  b: Cells<n>,
  at: Size,
  edit memory: Memory<n>,
) -> Cells<n> {
  claim @keeps_possible(result, wanted, unknown, operator, a, b)

  if is_small(a, b) { return wanted.intersection(@solve(unknown, operator, a, b)) }

  var found = Cells<n>.empty()
  if memory.get((at, unknown)) is some(last) {
    found = @still_found(last, wanted, unknown, operator, a, b)
  }

  found = found.union(@solve_nearby(wanted.without(found), unknown, operator, a, b))
  memory[(at, unknown)] = Solved { a, b, found }
  found
}

// Returns the cells of `wanted` that were found last time, apart from any that may have come from
// a cell that a or b has lost since. If they've lost much, it's quicker to start afresh.
fn NumberLine.still_found<n>(
  self,
  last: Solved<n>,
  wanted: Cells<n>,
  unknown: Unknown,
  operator: Operator,
  a: Cells<n>,
  b: Cells<n>,
) -> Cells<n> {
  claim every cell: Int {
    if result.holds(cell) { wanted.holds(cell) }
  }

  (a_lost, b_lost) = (last.a.without(a), last.b.without(b))
  if 4 * (pair_count(a_lost, last.b) + pair_count(a, b_lost)) > pair_count(a, b) {
    return Cells<n>.empty()
  }

  var found = last.found.intersection(wanted)
  found = found.without(@solve_within(found, unknown, operator, a_lost, last.b))
  found.without(@solve_within(found, unknown, operator, a, b_lost))
}

// Is like `solve_within`. If `wanted` has few runs, it first works backward from them, so as to
// leave out the parts of a scattered set that can't lead there.
fn NumberLine.solve_nearby<n>(
  self,
  wanted: Cells<n>,
  unknown: Unknown,
  operator: Operator,
  a: Cells<n>,
  b: Cells<n>,
) -> Cells<n> {
  claim @keeps_possible(result, wanted, unknown, operator, a, b)

  var near_a = a, near_b = b
  if is_small(wanted, b) {
    near_a = a.intersection(match unknown {
      :left => @solve(:right, operator, wanted, b)
      :right => @solve(:left, operator, wanted, b)
      :result => @solve(:left, operator, b, wanted)
    })
  } else if is_small(wanted, a) {
    near_b = b.intersection(match unknown {
      :left => @solve(:result, operator, wanted, a)
      :right => @solve(:result, operator, a, wanted)
      :result => @solve(:right, operator, a, wanted)
    })
  }

  @solve_within(wanted, unknown, operator, near_a, near_b)
}

// Returns the cells of `wanted` that `solve` gives for a and b.
//
// `solve` combines every run of a with every run of b, and scattered sets have millions of such
// pairs. So this halves the sets into blocks, and skips each block that couldn't give a cell that's
// still missing even if its holes were filled.
fn NumberLine.solve_within<n>(
  self,
  wanted: Cells<n>,
  unknown: Unknown,
  operator: Operator,
  a: Cells<n>,
  b: Cells<n>,
) -> Cells<n> {
  claim @keeps_possible(result, wanted, unknown, operator, a, b)

  if wanted.is_empty() or a.is_empty() or b.is_empty() { return Cells<n>.empty() }
  if is_small(a, b) { return wanted.intersection(@solve(unknown, operator, a, b)) }

  var missing = wanted
  var blocks: List<(Run, Run)> = [(@whole(), @whole())]
  while blocks.pop() is some((a_part, b_part)) {
    invariant every i: Int {
      every j: Int {
        every cell: Int {
          if a.holds(i) and b.holds(j) and unknown.can_be_in(cell, @points, operator, i, j) {
            not missing.holds(cell) or any block in blocks { block.0.has(i) and block.1.has(j) }
          }
        }
      }
    }

    (x, y) = (a.intersection(Cells<n>.of(a_part)), b.intersection(Cells<n>.of(b_part)))
    if is_small(x, y) {
      missing = missing.without(@solve(unknown, operator, x, y))
      if missing.is_empty() { break }
      continue
    }

    (x_span, y_span) = (x.span(), y.span())
    at_most = @solve(unknown, operator, Cells<n>.of(x_span), Cells<n>.of(y_span))
    if at_most.intersection(missing).is_empty() { continue }
    if x.run_count() >= y.run_count() {
      (low, high) = x_span.halves()
      blocks.extend([(low, y_span), (high, y_span)])
    } else {
      (low, high) = y_span.halves()
      blocks.extend([(x_span, low), (x_span, high)])
    }
  }

  wanted.without(missing)
}

// True if combining every two runs of these sets is about as quick as splitting them would be,
// which takes several passes over their n words.
fn is_small<n>(a: Cells<n>, b: Cells<n>) -> Bool { pair_count(a, b) <= max(256, 4 * n) }

fn pair_count<n>(a: Cells<n>, b: Cells<n>) -> Int { a.run_count() * b.run_count() }
