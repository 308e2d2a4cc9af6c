// Working out one of the three numbers in `left operator right = result` from the other two, which
// are always passed in that order.

part of sorn

type Unknown = left | right | result

// True if numbers in the cells i and j can be the two that are known, with the unknown in `cell`.
spec fn Unknown.can_be_in(
  self,
  cell: Int,
  line: Points,
  operator: Operator,
  i: Int,
  j: Int,
) -> Bool {
  match self {
    :left => gives(line, cell, operator, i, j)
    :right => gives(line, i, operator, cell, j)
    :result => gives(line, i, operator, j, cell)
  }
}

fn NumberLine.solve<n>(
  self,
  unknown: Unknown,
  operator: Operator,
  a: Cells<n>,
  b: Cells<n>,
) -> Cells<n> {
  claim every i: Int {
    every j: Int {
      every cell: Int {
        if a.holds(i) and b.holds(j) and unknown.can_be_in(cell, @points, operator, i, j) {
          result.holds(cell)
        }
      }
    }
  }

  (x, y) = (@holding(a), @holding(b))
  match unknown {
    :left => @left_operands(operator, x, y).cells
    :right => @right_operands(operator, x, y).cells
    :result => @apply_quickly(operator, x, y).cells
  }
}

// Is like `apply`, but puts the set with fewer runs first, since an operation reads all the words
// of its second set again for each run of its first.
fn NumberLine.apply_quickly<n>(
  self,
  operator: Operator,
  a: Uncertain<n>,
  b: Uncertain<n>,
) -> Uncertain<n> {
  claim @has_all_results(result, a, operator, b)

  if a.cells.run_count() <= b.cells.run_count() { return @apply(operator, a, b) }
  match operator {
    :add | :multiply => @apply(operator, b, a)
    :subtract => @add(@negate(b), a)
    :divide => @multiply(@reciprocal(b), a)
  }
}

// Returns the cells of `wanted` that `solve` gives for a and b.
//
// `solve` combines every run of a with every run of b, and scattered sets have millions of such
// pairs. So this halves the sets into blocks, and skips each block that couldn't give a cell that's
// still missing even if its holes were filled.
fn NumberLine.solve_within<n>(
  self,
  wanted: Cells<n>,
  unknown: Unknown,
  operator: Operator,
  a: Cells<n>,
  b: Cells<n>,
) -> Cells<n> {
  claim every i: Int {
    every j: Int {
      every cell: Int {
        if a.holds(i) and b.holds(j) and unknown.can_be_in(cell, @points, operator, i, j) {
          result.holds(cell) == wanted.holds(cell)
        }
      }
    }
  }

  if is_small(a, b) { return wanted.intersection(@solve(unknown, operator, a, b)) }

  var missing = wanted
  var blocks: List<(Run, Run)> = [(@whole(), @whole())]
  while blocks.pop() is some((a_part, b_part)) {
    invariant every i: Int {
      every j: Int {
        every cell: Int {
          if a.holds(i) and b.holds(j) and unknown.can_be_in(cell, @points, operator, i, j) {
            not missing.holds(cell) or any block in blocks { block.0.has(i) and block.1.has(j) }
          }
        }
      }
    }

    (x, y) = (a.intersection(Cells<n>.of(a_part)), b.intersection(Cells<n>.of(b_part)))
    if is_small(x, y) {
      missing = missing.without(@solve(unknown, operator, x, y))
      continue
    }

    (x_span, y_span) = (x.span(), y.span())
    at_most = @solve(unknown, operator, Cells<n>.of(x_span), Cells<n>.of(y_span))
    if at_most.intersection(missing).is_empty() { continue }
    if x.run_count() >= y.run_count() {
      (low, high) = x_span.halves()
      blocks.extend([(low, y_span), (high, y_span)])
    } else {
      (low, high) = y_span.halves()
      blocks.extend([(x_span, low), (x_span, high)])
    }
  }

  wanted.without(missing)
}

// True if combining every two runs of these sets is about as quick as splitting them would be,
// which takes several passes over their n words.
fn is_small<n>(a: Cells<n>, b: Cells<n>) -> Bool {
  a.run_count() * b.run_count() <= max(256, 4 * n)
}
