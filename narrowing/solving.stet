// Working out one of the three numbers in `left operator right = result` from the other two.
//
// There are three ways, which all keep the same cells of the unknown's set. Each goes on to the
// ones below it, and is only there to save time on scattered sets:
// - `solve_by_changes` starts from the last answer, and only looks at what has changed since.
// - `solve_by_blocks` skips the parts of the known sets that can't add to the answer.
// - `solve_by_pairs` combines every run of one known set with every run of the other.

part of sorn

type Role = left | right | result

// Returns the two roles that are known when this one is the unknown.
table Role.others(self) -> (Role, Role) {
  :left   => (:right, :result)
  :right  => (:left, :result)
  :result => (:left, :right)
}

// The sets of the three numbers in `left operator right = result`.
type Relation<n> {
  operator: Operator,
  left: read Cells<n>,
  right: read Cells<n>,
  result: read Cells<n>,
}

fn Relation.cells<n>(self, role: Role) -> read Cells<n> {
  match role {
    :left => @left
    :right => @right
    :result => @result
  }
}

// Returns the same relation, with another set in one role.
fn Relation.having<n>(self, role: Role, cells: Cells<n>) -> Relation<n> {
  match role {
    :left => Relation { ..self, left: cells }
    :right => Relation { ..self, right: cells }
    :result => Relation { ..self, result: cells }
  }
}

// Picks this role's one out of three cells or steps.
fn Role.pick<T: Plain>(self, left: T, right: T, outcome: T) -> T {
  match self {
    :left => left
    :right => right
    :result => outcome
  }
}

// True if numbers in these cells of the three sets satisfy the relation.
spec fn Relation.is_met_in<n>(self, line: Points, i: Int, j: Int, k: Int) -> Bool {
  @left.holds(i) and @right.holds(j) and @result.holds(k) and gives(line, i, @operator, j, k)
}

// True if `kept` is a part of the unknown's set, and has each of its cells that's possible.
spec fn NumberLine.keeps_possible<n>(
  self,
  kept: Cells<n>,
  relation: Relation<n>,
  unknown: Role,
) -> Bool {
  (every cell: Int { relation.cells(unknown).holds(cell) or not kept.holds(cell) })
    and every i: Int {
      every j: Int {
        every k: Int {
          if relation.is_met_in(@points, i, j, k) { kept.holds(unknown.pick(i, j, k)) }
        }
      }
    }
}

// Each cell of `found` was possible with these sets, in the order of the unknown's `others`.
type Solved<n> { first: Cells<n>, second: Cells<n>, found: Cells<n> }

// For each unknown of each step, the last time that it was solved for from scattered sets.
type Memory<n> = Map<(Size, Role), Solved<n>>

// Solves the relation of the step `at`, but only looks for the cells that are in doubt.
//
// Equations can pass a hole round and round, leaving a new one each time. That takes thousands of
// rounds, so a round's work has to go by what it changes, and not by all the holes so far.
fn NumberLine.solve_by_changes<n>(
  self,
  relation: Relation<n>,
  unknown: Role,
  at: Size,
  edit memory: Memory<n>,
) -> Cells<n> {
  claim @keeps_possible(result, relation, unknown)

  if relation.is_small(unknown) { return @solve_by_pairs(relation, unknown) }

  var found = Cells<n>.empty()
  if memory.get((at, unknown)) is some(last) { found = @still_found(last, relation, unknown) }

  doubted = relation.cells(unknown).without(found)
  found = found.union(@trim_and_solve(relation.having(unknown, doubted), unknown))
  (first, second) = unknown.others()
  memory[(at, unknown)] = Solved {
    first: relation.cells(first),
    second: relation.cells(second),
    found,
  }

  found
}

// Returns the unknown's cells that were found last time, apart from any that may have come from a
// cell that a known set has lost since. If they've lost much, it's quicker to start afresh.
fn NumberLine.still_found<n>(
  self,
  last: Solved<n>,
  relation: Relation<n>,
  unknown: Role,
) -> Cells<n> {
  claim every cell: Int {
    if result.holds(cell) { relation.cells(unknown).holds(cell) }
  }

  (first, second) = unknown.others()
  first_lost = last.first.without(relation.cells(first))
  second_lost = last.second.without(relation.cells(second))
  from_first = relation.having(first, first_lost).having(second, last.second)
  from_second = relation.having(second, second_lost)
  lost_pairs = from_first.pair_count(unknown) + from_second.pair_count(unknown)
  if 4 * lost_pairs > relation.pair_count(unknown) { return Cells<n>.empty() }

  var found = last.found.intersection(relation.cells(unknown))
  found = found.without(@solve_by_blocks(from_first.having(unknown, found), unknown))
  found.without(@solve_by_blocks(from_second.having(unknown, found), unknown))
}

// Solves by blocks. If the unknown has few runs, it first works backward from them, so as to leave
// out the parts of a scattered set that can't lead there.
fn NumberLine.trim_and_solve<n>(self, relation: Relation<n>, unknown: Role) -> Cells<n> {
  claim @keeps_possible(result, relation, unknown)

  (first, second) = unknown.others()
  for known in [first, second] {
    if relation.is_small(known) {
      trimmed = @solve_by_pairs(relation, known)
      return @solve_by_blocks(relation.having(known, trimmed), unknown)
    }
  }

  @solve_by_blocks(relation, unknown)
}

// Scattered sets have millions of pairs of runs. So this halves the known sets into blocks, and
// skips each block that couldn't give a cell that's still missing even if its holes were filled.
fn NumberLine.solve_by_blocks<n>(self, relation: Relation<n>, unknown: Role) -> Cells<n> {
  claim @keeps_possible(result, relation, unknown)

  if Role.all.any(role => relation.cells(role).is_empty()) { return Cells<n>.empty() }
  if relation.is_small(unknown) { return @solve_by_pairs(relation, unknown) }

  (first, second) = unknown.others()
  var missing = copy relation.cells(unknown)
  var blocks: List<(Run, Run)> = [(@whole(), @whole())]
  while blocks.pop() is some((first_part, second_part)) {
    invariant every i: Int {
      every j: Int {
        every k: Int {
          if relation.is_met_in(@points, i, j, k) and missing.holds(unknown.pick(i, j, k)) {
            any block in blocks {
              block.0.has(first.pick(i, j, k)) and block.1.has(second.pick(i, j, k))
            }
          }
        }
      }
    }

    x = relation.cells(first).intersection(Cells<n>.of(first_part))
    y = relation.cells(second).intersection(Cells<n>.of(second_part))
    within = relation.having(unknown, missing).having(first, x).having(second, y)
    if within.is_small(unknown) {
      missing = missing.without(@solve_by_pairs(within, unknown))
      if missing.is_empty() { break }
      continue
    }

    (x_span, y_span) = (x.span(), y.span())
    (x_filled, y_filled) = (Cells<n>.of(x_span), Cells<n>.of(y_span))
    filled = within.having(first, x_filled).having(second, y_filled)
    if @solve_by_pairs(filled, unknown).is_empty() { continue }
    if x.run_count() >= y.run_count() {
      (low, high) = x_span.halves()
      blocks.extend([(low, y_span), (high, y_span)])
    } else {
      (low, high) = y_span.halves()
      blocks.extend([(x_span, low), (x_span, high)])
    }
  }

  relation.cells(unknown).without(missing)
}

fn NumberLine.solve_by_pairs<n>(self, relation: Relation<n>, unknown: Role) -> Cells<n> {
  claim @keeps_possible(result, relation, unknown)

  Relation { operator, left, right, result: results } = relation
  possible = match unknown {
    :left => @left_operands(operator, @holding(right), @holding(results))
    :right => @right_operands(operator, @holding(left), @holding(results))
    :result => @apply_in_cheaper_order(operator, @holding(left), @holding(right))
  }

  relation.cells(unknown).intersection(possible.cells)
}

// True if solving by pairs is about as quick as splitting the known sets would be, which takes
// several passes over their n words.
fn Relation.is_small<n>(self, unknown: Role) -> Bool { @pair_count(unknown) <= max(256, 4 * n) }

fn Relation.pair_count<n>(self, unknown: Role) -> Int {
  (first, second) = unknown.others()
  @cells(first).run_count() * @cells(second).run_count()
}
