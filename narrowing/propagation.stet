// Passing whole sets through the steps, forward and backward, until none shrinks.

part of sorn

// The steps that are waiting to be revised, each at most once, and those whose sets have shrunk.
// All the trials share one, since making it takes time for every step of every equation.
//
// A step sits out a turn for each time in a row that it has been revised in vain. Otherwise one
// that only shares a name with a long loop would be revised in every round.
type Agenda<n> {
  waiting: Deque<Turn> = Deque(),
  is_waiting: List<Bool>,
  times_in_vain: List<Int>,
  revised_in_vain: List<Size> = [],
  shrunk: List<Size> = [],
  memory: Memory<n> = Map(),
  // A trial only revises the steps of one cluster.
  clusters: List<Size> = [],
  only_cluster: Size? = none,
}

data Turn { at: Size, to_sit_out: Int }

fn Agenda.new<n>(step_count: Size) -> Agenda<n> {
  Agenda { is_waiting: List.filled(step_count, false), times_in_vain: List.filled(step_count, 0) }
}

fn Agenda.add<n>(edit self, steps: [Size]) {
  for at in steps {
    if @only_cluster is some(cluster) and @clusters[at] != cluster { continue }
    if not replace(edit @is_waiting[at], true) {
      @waiting.push_back(Turn { at, to_sit_out: @times_in_vain[at] })
    }
  }
}

fn Agenda.next<n>(edit self) -> Size? {
  loop {
    Turn { at, to_sit_out } = try @waiting.pop_front()
    if to_sit_out == 0 {
      @is_waiting[at] = false
      return at
    }

    @waiting.push_back(Turn { at, to_sit_out: to_sit_out - 1 })
  }
}

fn Agenda.note<n>(edit self, at: Size, was_in_vain: Bool) {
  @times_in_vain[at] = if was_in_vain { @times_in_vain[at] + 1 } else { 0 }
  if @times_in_vain[at] == 1 { @revised_in_vain.push(at) }
}

fn Agenda.clear<n>(edit self) {
  for turn in @waiting { @is_waiting[turn.at] = false }
  for at in @revised_in_vain { @times_in_vain[at] = 0 }
  @waiting.clear()
  @revised_in_vain.clear()
  @shrunk.clear()
}

// Revises the steps in `start`, and then each one that's affected, until no set shrinks. Returns
// false if one becomes empty. Either way, the agenda then lists the sets that this call shrank.
fn NumberLine.propagate<n>(
  self,
  system: System,
  edit sets: [Uncertain<n>],
  start: [Size],
  edit agenda: Agenda<n>,
  edit powers: Powers,
) -> Bool {
  proved require powers.scale() == @points.positive()
  claim powers.scale() == @points.positive()
  claim only_shrank(old sets, sets) and @keeps_solutions(system.steps, old sets, sets)
  claim result or every numbers: Numbers { not @has_values(old sets, system.steps, numbers) }
  claim only_differ_at(agenda.shrunk, old sets, sets)

  agenda.clear()
  agenda.add(start)
  loop {
    invariant only_shrank(old sets, sets) and @keeps_solutions(system.steps, old sets, sets)
    invariant only_differ_at(agenda.shrunk, old sets, sets)
    invariant powers.scale() == @points.positive()

    at = agenda.next() else return true
    seen = agenda.shrunk.size
    @revise(system.steps, at, edit sets, edit agenda.shrunk, edit agenda.memory, edit powers)
    agenda.note(at, was_in_vain: agenda.shrunk.size == seen)
    for index in seen..agenda.shrunk.size {
      changed = agenda.shrunk[index]
      if sets[changed].is_empty() { return false }
      agenda.add(system.affected[changed])
    }
  }
}

// Narrows a step's result to what its operands allow, and each operand to what the others allow.
// Adds the steps whose sets shrink to `shrunk`.
fn NumberLine.revise<n>(
  self,
  steps: [Step],
  at: Size,
  edit sets: [Uncertain<n>],
  edit shrunk: List<Size>,
  edit memory: Memory<n>,
  edit powers: Powers,
) {
  proved require powers.scale() == @points.positive()
  claim powers.scale() == @points.positive()
  claim only_shrank(old sets, sets) and @keeps_solutions(steps, old sets, sets)
  claim only_differ_at(shrunk, old sets, sets)
    and every earlier in old shrunk { shrunk.has(earlier) }

  match steps[at] {
    :constant(_) | :named(_) => {}
    :negate(x) => {
      restrict(edit sets, at, @negate(sets[x]).cells, edit shrunk)
      restrict(edit sets, x, @negate(sets[at]).cells, edit shrunk)
    }
    :power(x, exponent) => {
      restrict(edit sets, at, @power(sets[x], exponent, edit powers).cells, edit shrunk)
      restrict(edit sets, x, @roots(sets[at].cells, exponent, edit powers), edit shrunk)
    }
    :binary(operator, a, b) => {
      proof results_are_given(@points, operator)

      for unknown in [Unknown.result, :left, :right] {
        (sought, first, second) = match unknown {
          :result => (at, a, b)
          :left => (a, b, at)
          :right => (b, a, at)
        }

        // If a set's only cell is impossible, then solving for any other set empties that one. So
        // there's no need to solve for it too, which is slow if both of the others are scattered.
        (wanted, x, y) = (sets[sought].cells, sets[first].cells, sets[second].cells)
        if wanted.count() == 1 and (unknown != :result or x.count() > 1 or y.count() > 1) {
          continue
        }

        possible = @solve_again(wanted, unknown, operator, x, y, at, edit memory)
        prove every numbers: Numbers {
          if @has_values(sets, steps, numbers)
              and true_value(steps, sought, numbers) is some(value) {
            possible.holds(@points.cell(value))
          }
        }

        restrict(edit sets, sought, possible, edit shrunk)
      }
    }
  }
}

fn restrict<n>(edit sets: [Uncertain<n>], at: Size, allowed: Cells<n>, edit shrunk: List<Size>) {
  claim sets.size == (old sets).size and at < sets.size
  claim only_differ_at(shrunk, old sets, sets)
    and every earlier in old shrunk { shrunk.has(earlier) }
  claim every other in 0..sets.size {
    every cell: Int {
      sets[other].cells.holds(cell)
        == ((old sets)[other].cells.holds(cell) and (other != at or allowed.holds(cell)))
    }
  }

  cells = sets[at].cells.intersection(allowed)
  if cells != sets[at].cells {
    sets[at].cells = cells
    shrunk.push(at)
  }
}
