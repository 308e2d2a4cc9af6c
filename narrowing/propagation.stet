// Passing whole sets through the steps, forward and backward, until none shrinks.

part of sorn

// What `propagate` works with. It's kept from one call to the next, since making it takes time for
// every step of every equation.
type Workspace<n> { agenda: Agenda, shrunk: List<Size> = [], memory: Memory<n> = Map() }

fn Workspace.new<n>(step_count: Size) -> Workspace<n> { Workspace { agenda: Agenda(step_count) } }

// Revises every step until no set shrinks. Returns false if one becomes empty.
fn NumberLine.propagate_all<n>(
  self,
  system: System,
  edit sets: [Uncertain<n>],
  edit work: Workspace<n>,
  edit powers: Powers,
) -> Bool {
  proved require powers.scale() == @points.positive()
  claim powers.scale() == @points.positive()
  claim only_shrank(old sets, sets) and @keeps_solutions(system.steps, old sets, sets)
  claim result or every numbers: Numbers { not @has_values(old sets, system.steps, numbers) }

  every_step: List<Size> = List.filled_by(sets.size, at => at)
  @propagate(system, edit sets, every_step, edit work, edit powers)
}

// Revises the steps in `start`, and then each one that's affected, until no set shrinks. If it's
// given a cluster, it only revises the steps within that. Returns false if a set becomes empty.
// Either way, `work.shrunk` then lists the sets that this call shrank.
fn NumberLine.propagate<n>(
  self,
  system: System,
  edit sets: [Uncertain<n>],
  start: [Size],
  edit work: Workspace<n>,
  edit powers: Powers,
  only_in: Cluster? = none,
) -> Bool {
  proved require powers.scale() == @points.positive()
  claim powers.scale() == @points.positive()
  claim only_shrank(old sets, sets) and @keeps_solutions(system.steps, old sets, sets)
  claim result or every numbers: Numbers { not @has_values(old sets, system.steps, numbers) }
  claim only_differ_at(work.shrunk, old sets, sets)

  work.shrunk.clear()
  work.agenda.clear()
  schedule(edit work.agenda, start, only_in)
  loop {
    invariant only_shrank(old sets, sets) and @keeps_solutions(system.steps, old sets, sets)
    invariant only_differ_at(work.shrunk, old sets, sets)
    invariant powers.scale() == @points.positive()

    at = work.agenda.next() else return true
    seen = work.shrunk.size
    @revise(system.steps, at, edit sets, edit work.shrunk, edit work.memory, edit powers)
    work.agenda.note(at, was_in_vain: work.shrunk.size == seen)
    for index in seen..work.shrunk.size {
      changed = work.shrunk[index]
      if sets[changed].is_empty() { return false }
      schedule(edit work.agenda, system.affected[changed], only_in)
    }
  }
}

fn schedule(edit agenda: Agenda, steps: [Size], only_in: Cluster?) {
  for at in steps {
    if only_in is some(cluster) and not cluster.has(at) { continue }
    agenda.add(at)
  }
}

// Narrows a step's result to what its operands allow, and each operand to what the others allow.
// Adds the steps whose sets shrink to `shrunk`.
fn NumberLine.revise<n>(
  self,
  steps: [Step],
  at: Size,
  edit sets: [Uncertain<n>],
  edit shrunk: List<Size>,
  edit memory: Memory<n>,
  edit powers: Powers,
) {
  proved require powers.scale() == @points.positive()
  claim powers.scale() == @points.positive()
  claim only_shrank(old sets, sets) and @keeps_solutions(steps, old sets, sets)
  claim only_differ_at(shrunk, old sets, sets)
    and every earlier in old shrunk { shrunk.has(earlier) }

  match steps[at] {
    :constant(_) | :named(_) => {}
    :negate(x) => {
      restrict(edit sets, at, @negate(sets[x]).cells, edit shrunk)
      restrict(edit sets, x, @negate(sets[at]).cells, edit shrunk)
    }
    :power(x, exponent) => {
      restrict(edit sets, at, @power(sets[x], exponent, edit powers).cells, edit shrunk)
      restrict(edit sets, x, @roots(sets[at].cells, exponent, edit powers), edit shrunk)
    }
    :binary(operator, a, b) => {
      for unknown in [Role.result, :left, :right] {
        relation = Relation {
          operator,
          left: sets[a].cells,
          right: sets[b].cells,
          result: sets[at].cells,
        }

        // If a set's only cell is impossible, then solving for any other set empties that one. So
        // there's no need to solve for it too, which is slow if both of the others are scattered.
        if relation.cells(unknown).count() == 1
            and (unknown != :result or relation.left.count() > 1 or relation.right.count() > 1) {
          continue
        }

        possible = @solve_by_changes(relation, unknown, at, edit memory)

        // Without this the proof takes a long search, which each user's release would repeat.
        proof solving_keeps_values(self, steps, at, sets, relation, unknown, possible)
        restrict(edit sets, unknown.pick(a, b, at), possible, edit shrunk)
      }
    }
  }
}

fn restrict<n>(edit sets: [Uncertain<n>], at: Size, allowed: Cells<n>, edit shrunk: List<Size>) {
  claim sets.size == (old sets).size and at < sets.size
  claim only_differ_at(shrunk, old sets, sets)
    and every earlier in old shrunk { shrunk.has(earlier) }
  claim every other in 0..sets.size {
    every cell: Int {
      sets[other].cells.holds(cell)
        == ((old sets)[other].cells.holds(cell) and (other != at or allowed.holds(cell)))
    }
  }

  cells = sets[at].cells.intersection(allowed)
  if cells != sets[at].cells {
    sets[at].cells = cells
    shrunk.push(at)
  }
}
