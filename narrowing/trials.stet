// Trying each cell of a name by itself, which is what the thorough effort adds.

part of sorn

// Passes whole sets through every step, and then tries each cell. Returns false if a set becomes
// empty.
fn NumberLine.narrow_thoroughly<n>(
  self,
  system: System,
  edit sets: [Uncertain<n>],
  edit work: Workspace<n>,
  edit powers: Powers,
) -> Bool {
  proved require powers.scale() == @points.positive()
  claim powers.scale() == @points.positive()
  claim only_shrank(old sets, sets) and @keeps_solutions(system.steps, old sets, sets)
  claim result or every numbers: Numbers { not @has_values(old sets, system.steps, numbers) }

  @propagate_all(system, edit sets, edit work, edit powers)
    and @try_each_cell(system, edit sets, edit powers)
}

// Removes each cell of a name's set that leads to an empty set when it's that name's only cell,
// until none does. Returns false if a set becomes empty.
fn NumberLine.try_each_cell<n>(
  self,
  system: System,
  edit sets: [Uncertain<n>],
  edit powers: Powers,
) -> Bool {
  proved require powers.scale() == @points.positive()
  claim powers.scale() == @points.positive()
  claim only_shrank(old sets, sets) and @keeps_solutions(system.steps, old sets, sets)
  claim result or every numbers: Numbers { not @has_values(old sets, system.steps, numbers) }

  found = clusters.of(system.steps, sets.map(set => set.cells))
  var work = Workspace<n>(sets.size)
  var trials = Trials { sets: copy sets, work: Workspace<n>(sets.size) }

  // Cheap trials go first, since they may leave little for the others to do. Later passes go back
  // and forth, so that what's learned at either end of a chain takes just one to reach the other.
  var in_turn = system.named.values()
  var names = in_turn.sorted_by(at => found.lowest_cost(at))
  loop {
    invariant trials.sets == sets and powers.scale() == @points.positive()
    invariant only_shrank(old sets, sets) and @keeps_solutions(system.steps, old sets, sets)

    var has_shrunk = false
    for at in names {
      invariant trials.sets == sets and powers.scale() == @points.positive()
      invariant only_shrank(old sets, sets) and @keeps_solutions(system.steps, old sets, sets)

      var left = sets[at].cells
      for number in found.loops[at] {
        invariant every numbers: Numbers {
          if @has_values(sets, system.steps, numbers)
              and true_value(system.steps, at, numbers) is some(x) {
            left.holds(@points.cell(x))
          }
        }

        cluster = found.cluster(number)
        left = left.without(@refuted(system, sets, at, left, cluster, edit trials, edit powers))
      }

      if left == sets[at].cells { continue }

      // They go together, since one hole that passes around the equations can leave hundreds.
      spec before = sets
      sets[at].cells = sets[at].cells.intersection(left)
      prove @keeps_solutions(system.steps, before, sets)
      if not @propagate(system, edit sets, system.affected[at], edit work, edit powers) {
        return false
      }

      catch_up(edit trials.sets, sets, at, work.shrunk)
      trials.forget(found.loops[at])
      for changed in work.shrunk { trials.forget(found.loops[changed]) }
      has_shrunk = true
    }

    if not has_shrunk { return true }
    in_turn.reverse()
    names = copy in_turn
  }
}

// Between trials, `sets` is the same as the real ones. For each cluster, `passed` has the cells of
// each name that are known to pass there, until one of the cluster's sets shrinks.
type Trials<n> {
  sets: List<Uncertain<n>>,
  work: Workspace<n>,
  passed: Map<Size, Map<Size, Cells<n>>> = Map(),
}

fn Trials.forget<n>(edit self, changed_clusters: [Size]) {
  claim @sets == old @sets

  for cluster in changed_clusters { _ = @passed.swap_remove(cluster) }
}

// Returns those of a name's cells that empty a set of this cluster when they're its only cell.
fn NumberLine.refuted<n>(
  self,
  system: System,
  sets: [Uncertain<n>],
  at: Size,
  cells: Cells<n>,
  cluster: Cluster,
  edit trials: Trials<n>,
  edit powers: Powers,
) -> Cells<n> {
  proved require trials.sets == sets and powers.scale() == @points.positive()
  claim trials.sets == sets and powers.scale() == @points.positive()
  claim every numbers: Numbers {
    if @has_values(sets, system.steps, numbers)
        and true_value(system.steps, at, numbers) is some(x) {
      not result.holds(@points.cell(x))
    }
  }

  edit passed = trials.passed.get_or_insert(cluster.number, Map())
  untried = cells.without(passed.get_or_insert(at, Cells<n>.empty()))
  if untried.is_empty() { return untried }

  var ruled_out = Cells<n>.empty()
  span = untried.span()
  for cell in span.first..span.last + 1 {
    invariant trials.sets == sets and powers.scale() == @points.positive()
    invariant every numbers: Numbers {
      if @has_values(sets, system.steps, numbers)
          and true_value(system.steps, at, numbers) is some(x) {
        not ruled_out.holds(@points.cell(x))
      }
    }

    if not untried.has(cell) { continue }
    trials.sets[at].cells = Cells<n>.of(Run.single(cell))

    // A solution in this cell is in the trial's sets, so the trial only fails if there's none.
    prove every numbers: Numbers {
      if @has_values(sets, system.steps, numbers)
          and true_value(system.steps, at, numbers) is some(x)
          and @points.cell(x) == cell {
        @has_values(trials.sets, system.steps, numbers)
      }
    }

    start = system.affected[at]
    if @propagate(system, edit trials.sets, start, edit trials.work, edit powers, cluster) {
      passed[at].add(Run.single(cell))

      // If that left another name just one cell, then its trial would end with the same sets or
      // more.
      for other in trials.work.shrunk {
        if system.steps[other] is :named(_) and trials.sets[other].cells.count() == 1 {
          passed.get_or_insert(other, Cells<n>.empty()).add(trials.sets[other].cells.span())
        }
      }
    } else {
      ruled_out.add(Run.single(cell))
    }

    catch_up(edit trials.sets, sets, at, trials.work.shrunk)
  }

  ruled_out
}

// Copies only the sets that may differ, so that a trial's cost doesn't grow with the equations that
// it never reached.
fn catch_up<n>(edit trial: [Uncertain<n>], sets: [Uncertain<n>], tried: Size, shrunk: [Size]) {
  claim trial.size == (old trial).size
  claim every at in 0..trial.size {
    trial[at] == if at == tried or shrunk.has(at) { sets[at] } else { (old trial)[at] }
  }

  trial[tried] = sets[tried]
  for at in shrunk { trial[at] = sets[at] }
}
