// Narrowing the inputs of equations, by running each of their steps both forward and backward.

part of sorn

// It's kept as the left side minus the right side, which has to be zero.
pub type Equation { steps: List<Step> }

// Reads two formulas with "=" between them.
pub fn Equation.parse(text: Str) -> Equation fails ParseError {
  Equation { steps: syntax.parse_equation(text) }
}

// `quick` only passes whole sets through the equations. `thorough` then tries each point and gap of
// each name by itself, which rules out much more when a name is used twice, as in x^2 - x = 2.
// `precise` also works formulas out exactly, so that their steps aren't widened.
pub type Effort = quick | thorough | precise

// Returns the values without some points and gaps that can't be part of any solution of all the
// equations together. What's left isn't always a solution, since the line may be too coarse to
// tell.
//
// If it finds that there's no solution, it returns none, unless a name in the equations is flagged.
// Then all of their names come back empty and flagged. They're never empty otherwise.
//
// Values that would make an equation divide by zero aren't a solution. Every name in the equations
// needs a set, even if it's `everything`, and if one of those is flagged then they all will be.
pub fn NumberLine.narrow<n>(
  self,
  equations: [Equation],
  values: Map<Text, Uncertain<n>>,
  effort: Effort = :thorough,
) -> Map<Text, Uncertain<n>>? fails UnknownName {
  // No solution is lost.
  claim if succeeds {
    every numbers: Numbers {
      if is_solution(equations, numbers) and @allows(values, numbers) {
        result is some(narrowed) and @allows(narrowed, numbers)
      }
    }
  }

  // No name is added or dropped, no set gains a value, and none loses its flag.
  claim if succeeds and result is some(narrowed) { are_narrower(narrowed, values) }
  claim if fails {
    any name: Text { uses_name(equations, name) and not values.has(name) }
  }

  // A flag is never lost, whether or not there's a solution, and never comes from nowhere.
  claim if succeeds and has_flagged_name(equations, values) { result is not none }
  claim if succeeds and result is some(narrowed) {
    every name, set in narrowed {
      if uses_name(equations, name) {
        set.may_divide_by_zero == has_flagged_name(equations, values)
      } else {
        values.get(name) == set
      }
    }
  }

  system = System(equations)
  var sets = @starting_sets(system, values)
  spec start = sets
  may_divide_by_zero = system.named.any((name, _) => values[name].may_divide_by_zero)
  prove may_divide_by_zero == has_flagged_name(equations, values)
  var agenda = Agenda<n>(sets.size), powers = @powers()
  every_step: List<Size> = List.filled_by(sets.size, at => at)
  is_possible = @propagate(system, edit sets, every_step, edit agenda, edit powers)
    and (effort == :quick or @try_each_cell(system, edit sets, edit powers))
    and (effort != :precise or @narrow_precisely(equations, system, edit sets, edit powers))
  if not is_possible and not may_divide_by_zero { return none }

  prove only_shrank(start, sets) and @keeps_solutions_of(equations, system, start, sets)
  var narrowed = values
  for name, at in system.named {
    invariant are_narrower(narrowed, values)
    invariant every numbers: Numbers {
      if is_possible and @has_values(sets, system.steps, numbers) and @allows(values, numbers) {
        @allows(narrowed, numbers)
      }
    }

    invariant every other, set in narrowed {
      if system.named.has(other) and not _rest.has(other) {
        set.may_divide_by_zero == may_divide_by_zero
      } else {
        values.get(other) == set
      }
    }

    cells = if is_possible { sets[at].cells } else { Cells<n>.empty() }
    narrowed[name] = Uncertain { ..sets[at], cells, may_divide_by_zero }
  }

  narrowed
}

// The steps of all the equations, with just one for each name.
type System {
  steps: List<Step> = [],
  named: Map<Text, Size> = Map(),
  differences: List<Size> = [],
  // For each step, the steps to look at again when its set shrinks: itself, and those that use it.
  affected: List<List<Size>> = [],
}
  claim every name, at in @named { at < @steps.size and @steps[at] == :named(name) }

spec fn System.is_solved_by(self, numbers: Numbers) -> Bool {
  has_value_everywhere(@steps, numbers)
    and every at in @differences { is_zero(@steps, at, numbers) }
}

spec fn System.only_has_names_of(self, equations: [Equation]) -> Bool {
  every step in @steps {
    if step is :named(name) { uses_name(equations, name) }
  }
}

spec fn System.has_names_of(self, steps: [Step]) -> Bool {
  every step in steps {
    if step is :named(name) { @named.has(name) }
  }
}

fn System.new(equations: [Equation]) -> System {
  claim every numbers: Numbers {
    if is_solution(equations, numbers) { result.is_solved_by(numbers) }
  }

  claim result.only_has_names_of(equations)
  claim every name: Text { result.named.has(name) == uses_name(equations, name) }

  var system = System {}
  for index, equation in equations {
    invariant system.only_has_names_of(equations)
    invariant every earlier in equations[..index] { system.has_names_of(earlier.steps) }

    // A solution of all the equations also solves those that have been added.
    invariant every numbers: Numbers {
      if is_solution(equations, numbers) { system.is_solved_by(numbers) }
    }

    var moved = List<Size>()
    for done, step in equation.steps {
      invariant moved.size == done and every at in moved { at < system.steps.size }
      invariant every earlier in equations[..index] { system.has_names_of(earlier.steps) }
      invariant system.has_names_of(equation.steps[..done])
      invariant every numbers: Numbers {
        if is_solution(equations, numbers) {
          system.is_solved_by(numbers) and every at in 0..done {
            true_value(system.steps, moved[at], numbers) == true_value(equation.steps, at, numbers)
          }
        }
      }

      spec before = system
      at = match step {
        :constant(_) => system.push(step, [])
        :named(name) => system.step_named(name)
        :negate(x) => system.push(:negate(moved[x]), [moved[x]])
        :power(x, exponent) => system.push(:power(moved[x], exponent), [moved[x]])
        :binary(operator, a, b) =>
          system.push(:binary(operator, moved[a], moved[b]), [moved[a], moved[b]])
      }

      prove system.extends(before, at)
      prove every numbers: Numbers {
        if is_solution(equations, numbers) {
          true_value(system.steps, at, numbers) == true_value(equation.steps, done, numbers)
        }
      }

      moved.push(at)
    }

    system.differences.push(moved[moved.size - 1])
  }

  system
}

// True if this is `before` with the step at this position, whether or not that one is new.
spec fn System.extends(self, before: System, at: Int) -> Bool {
  at < @steps.size
    and @steps.size == max(before.steps.size, at + 1)
    and at <= before.steps.size
    and @differences == before.differences
    and @steps[..before.steps.size] == before.steps
    and every numbers: Numbers {
      every earlier in 0..before.steps.size {
        true_value(@steps, earlier, numbers) == true_value(before.steps, earlier, numbers)
      }
    }
}

fn System.push(edit self, take step: Step, operands: [Size]) -> Size {
  claim result == (old @steps).size and @extends(old self, result) and @steps[result] == step

  at = @steps.size
  @steps.push(step)
  @affected.push([at])
  for operand in operands { @affected[operand].push(at) }
  at
}

fn System.step_named(edit self, name: Str) -> Size {
  claim @extends(old self, result) and @steps[result] is :named(found) and found == name
  claim every other: Text {
    @named.has(other) == (other == name or (old @named).has(other))
  }

  if not @named.has(name) { @named[name] = @push(:named(name), []) }
  @named[name]
}

// Returns a set for each step. From here on, each always has the value that its step takes in every
// solution.
fn NumberLine.starting_sets<n>(
  self,
  system: System,
  values: Map<Text, Uncertain<n>>,
) -> List<Uncertain<n>> fails UnknownName {
  claim if succeeds {
    every numbers: Numbers {
      if system.is_solved_by(numbers) and @allows(values, numbers) {
        @has_values(result, system.steps, numbers)
      }
    }
  }

  claim if succeeds { @start_from(result, system.steps, values) }
  claim if fails {
    any step in system.steps { step is :named(name) and not values.has(name) }
  }

  var sets = List<Uncertain<n>>()
  for done, step in system.steps {
    invariant @start_from(sets, system.steps[..done], values)
    invariant every numbers: Numbers {
      if @allows(values, numbers) {
        every at in 0..done {
          if true_value(system.steps, at, numbers) is some(x) { @has(sets[at], x) }
        }
      }
    }

    sets.push(match step {
      :constant(value) => @number(value)
      :named(name) => @value_of(name, values)
      :negate(_) | :power(_, _) | :binary(_, _, _) => @everything()
    })
  }

  for at in system.differences {
    invariant @start_from(sets, system.steps, values)
    invariant every numbers: Numbers {
      if system.is_solved_by(numbers) and @allows(values, numbers) {
        @has_values(sets, system.steps, numbers)
      }
    }

    sets[at].cells = sets[at].cells.intersection(Cells<n>.of(zero))
  }

  sets
}

// Removes each cell of a name's set that leads to an empty set when it's that name's only cell,
// until none does. Returns false if a set becomes empty.
fn NumberLine.try_each_cell<n>(
  self,
  system: System,
  edit sets: [Uncertain<n>],
  edit powers: Powers,
) -> Bool {
  proved require powers.scale() == @points.positive()
  claim powers.scale() == @points.positive()
  claim only_shrank(old sets, sets) and @keeps_solutions(system.steps, old sets, sets)
  claim result or every numbers: Numbers { not @has_values(old sets, system.steps, numbers) }

  found = clusters.of(system.steps, sets.map(set => set.cells))
  var agenda = Agenda<n>(sets.size)
  var trials = Trials { sets: copy sets, agenda: Agenda<n>(sets.size) }
  trials.agenda.clusters = found.of_step

  // Cheap trials go first, since they may leave little for the others to do. Later passes go back
  // and forth, so that what's learned at either end of a chain takes just one to reach the other.
  var in_turn = system.named.values()
  var names = in_turn.sorted_by(at => found.lowest_cost(at))
  loop {
    invariant trials.sets == sets and powers.scale() == @points.positive()
    invariant only_shrank(old sets, sets) and @keeps_solutions(system.steps, old sets, sets)

    var has_shrunk = false
    for at in names {
      invariant trials.sets == sets and powers.scale() == @points.positive()
      invariant only_shrank(old sets, sets) and @keeps_solutions(system.steps, old sets, sets)

      var left = sets[at].cells
      for cluster in found.loops[at] {
        invariant every numbers: Numbers {
          if @has_values(sets, system.steps, numbers)
              and true_value(system.steps, at, numbers) is some(x) {
            left.holds(@points.cell(x))
          }
        }

        left = left.without(@refuted(system, sets, at, left, cluster, edit trials, edit powers))
      }

      if left == sets[at].cells { continue }

      // They go together, since one hole that passes around the equations can leave hundreds.
      spec before = sets
      sets[at].cells = sets[at].cells.intersection(left)
      prove @keeps_solutions(system.steps, before, sets)
      if not @propagate(system, edit sets, system.affected[at], edit agenda, edit powers) {
        return false
      }

      catch_up(edit trials.sets, sets, at, agenda.shrunk)
      trials.forget(found.loops[at])
      for changed in agenda.shrunk { trials.forget(found.loops[changed]) }
      has_shrunk = true
    }

    if not has_shrunk { return true }
    in_turn.reverse()
    names = copy in_turn
  }
}

// Between trials, `sets` is the same as the real ones. For each cluster, `passed` has the cells of
// each name that are known to pass there, until one of the cluster's sets shrinks.
type Trials<n> {
  sets: List<Uncertain<n>>,
  agenda: Agenda<n>,
  passed: Map<Size, Map<Size, Cells<n>>> = Map(),
}

fn Trials.forget<n>(edit self, changed_clusters: [Size]) {
  claim @sets == old @sets

  for cluster in changed_clusters { _ = @passed.swap_remove(cluster) }
}

// Returns those of a name's cells that empty a set of this cluster when they're its only cell.
fn NumberLine.refuted<n>(
  self,
  system: System,
  sets: [Uncertain<n>],
  at: Size,
  cells: Cells<n>,
  cluster: Size,
  edit trials: Trials<n>,
  edit powers: Powers,
) -> Cells<n> {
  proved require trials.sets == sets and powers.scale() == @points.positive()
  claim trials.sets == sets and powers.scale() == @points.positive()
  claim every numbers: Numbers {
    if @has_values(sets, system.steps, numbers)
        and true_value(system.steps, at, numbers) is some(x) {
      not result.holds(@points.cell(x))
    }
  }

  edit passed = trials.passed.get_or_insert(cluster, Map())
  untried = cells.without(passed.get_or_insert(at, Cells<n>.empty()))
  if untried.is_empty() { return untried }

  trials.agenda.only_cluster = cluster
  var ruled_out = Cells<n>.empty()
  span = untried.span()
  for cell in span.first..span.last + 1 {
    invariant trials.sets == sets and powers.scale() == @points.positive()
    invariant every numbers: Numbers {
      if @has_values(sets, system.steps, numbers)
          and true_value(system.steps, at, numbers) is some(x) {
        not ruled_out.holds(@points.cell(x))
      }
    }

    if not untried.has(cell) { continue }
    trials.sets[at].cells = Cells<n>.of(Run.single(cell))

    // A solution in this cell is in the trial's sets, so the trial only fails if there's none.
    prove every numbers: Numbers {
      if @has_values(sets, system.steps, numbers)
          and true_value(system.steps, at, numbers) is some(x)
          and @points.cell(x) == cell {
        @has_values(trials.sets, system.steps, numbers)
      }
    }

    if @propagate(system, edit trials.sets, system.affected[at], edit trials.agenda, edit powers) {
      passed[at].add(Run.single(cell))

      // If that left another name just one cell, then its trial would end with the same sets or
      // more.
      for other in trials.agenda.shrunk {
        if system.steps[other] is :named(_) and trials.sets[other].cells.count() == 1 {
          passed.get_or_insert(other, Cells<n>.empty()).add(trials.sets[other].cells.span())
        }
      }
    } else {
      ruled_out.add(Run.single(cell))
    }

    catch_up(edit trials.sets, sets, at, trials.agenda.shrunk)
  }

  ruled_out
}

// Copies only the sets that may differ, so that a trial's cost doesn't grow with the equations that
// it never reached.
fn catch_up<n>(edit trial: [Uncertain<n>], sets: [Uncertain<n>], tried: Size, shrunk: [Size]) {
  claim trial.size == (old trial).size
  claim every at in 0..trial.size {
    trial[at] == if at == tried or shrunk.has(at) { sets[at] } else { (old trial)[at] }
  }

  trial[tried] = sets[tried]
  for at in shrunk { trial[at] = sets[at] }
}

// The steps that are waiting to be revised, each at most once, and those whose sets have shrunk.
// All the trials share one, since making it takes time for every step of every equation.
//
// A step sits out a turn for each time in a row that it has been revised in vain. Otherwise one
// that only shares a name with a long loop would be revised in every round.
type Agenda<n> {
  waiting: Deque<Turn> = Deque(),
  is_waiting: List<Bool>,
  times_in_vain: List<Int>,
  revised_in_vain: List<Size> = [],
  shrunk: List<Size> = [],
  memory: Memory<n> = Map(),
  // A trial only revises the steps of one cluster.
  clusters: List<Size> = [],
  only_cluster: Size? = none,
}

data Turn { at: Size, to_sit_out: Int }

fn Agenda.new<n>(step_count: Size) -> Agenda<n> {
  Agenda { is_waiting: List.filled(step_count, false), times_in_vain: List.filled(step_count, 0) }
}

fn Agenda.add<n>(edit self, steps: [Size]) {
  for at in steps {
    if @only_cluster is some(cluster) and @clusters[at] != cluster { continue }
    if not replace(edit @is_waiting[at], true) {
      @waiting.push_back(Turn { at, to_sit_out: @times_in_vain[at] })
    }
  }
}

fn Agenda.next<n>(edit self) -> Size? {
  loop {
    Turn { at, to_sit_out } = try @waiting.pop_front()
    if to_sit_out == 0 {
      @is_waiting[at] = false
      return at
    }

    @waiting.push_back(Turn { at, to_sit_out: to_sit_out - 1 })
  }
}

fn Agenda.note<n>(edit self, at: Size, was_in_vain: Bool) {
  @times_in_vain[at] = if was_in_vain { @times_in_vain[at] + 1 } else { 0 }
  if @times_in_vain[at] == 1 { @revised_in_vain.push(at) }
}

fn Agenda.clear<n>(edit self) {
  for turn in @waiting { @is_waiting[turn.at] = false }
  for at in @revised_in_vain { @times_in_vain[at] = 0 }
  @waiting.clear()
  @revised_in_vain.clear()
  @shrunk.clear()
}

// Revises the steps in `start`, and then each one that's affected, until no set shrinks. Returns
// false if one becomes empty. Either way, the agenda then lists the sets that this call shrank.
fn NumberLine.propagate<n>(
  self,
  system: System,
  edit sets: [Uncertain<n>],
  start: [Size],
  edit agenda: Agenda<n>,
  edit powers: Powers,
) -> Bool {
  proved require powers.scale() == @points.positive()
  claim powers.scale() == @points.positive()
  claim only_shrank(old sets, sets) and @keeps_solutions(system.steps, old sets, sets)
  claim result or every numbers: Numbers { not @has_values(old sets, system.steps, numbers) }
  claim only_differ_at(agenda.shrunk, old sets, sets)

  agenda.clear()
  agenda.add(start)
  loop {
    invariant only_shrank(old sets, sets) and @keeps_solutions(system.steps, old sets, sets)
    invariant only_differ_at(agenda.shrunk, old sets, sets)
    invariant powers.scale() == @points.positive()

    at = agenda.next() else return true
    seen = agenda.shrunk.size
    @revise(system.steps, at, edit sets, edit agenda.shrunk, edit agenda.memory, edit powers)
    agenda.note(at, was_in_vain: agenda.shrunk.size == seen)
    for index in seen..agenda.shrunk.size {
      changed = agenda.shrunk[index]
      if sets[changed].is_empty() { return false }
      agenda.add(system.affected[changed])
    }
  }
}

// Narrows a step's result to what its operands allow, and each operand to what the others allow.
// Adds the steps whose sets shrink to `shrunk`.
fn NumberLine.revise<n>(
  self,
  steps: [Step],
  at: Size,
  edit sets: [Uncertain<n>],
  edit shrunk: List<Size>,
  edit memory: Memory<n>,
  edit powers: Powers,
) {
  proved require powers.scale() == @points.positive()
  claim powers.scale() == @points.positive()
  claim only_shrank(old sets, sets) and @keeps_solutions(steps, old sets, sets)
  claim only_differ_at(shrunk, old sets, sets)
    and every earlier in old shrunk { shrunk.has(earlier) }

  match steps[at] {
    :constant(_) | :named(_) => {}
    :negate(x) => {
      restrict(edit sets, at, @negate(sets[x]).cells, edit shrunk)
      restrict(edit sets, x, @negate(sets[at]).cells, edit shrunk)
    }
    :power(x, exponent) => {
      restrict(edit sets, at, @power(sets[x], exponent, edit powers).cells, edit shrunk)
      restrict(edit sets, x, @roots(sets[at].cells, exponent, edit powers), edit shrunk)
    }
    :binary(operator, a, b) => {
      proof results_are_given(@points, operator)

      for unknown in [Unknown.result, :left, :right] {
        (sought, first, second) = match unknown {
          :result => (at, a, b)
          :left => (a, b, at)
          :right => (b, a, at)
        }

        // If a set's only cell is impossible, then solving for any other set empties that one. So
        // there's no need to solve for it too, which is slow if both of the others are scattered.
        (wanted, x, y) = (sets[sought].cells, sets[first].cells, sets[second].cells)
        if wanted.count() == 1 and (unknown != :result or x.count() > 1 or y.count() > 1) {
          continue
        }

        possible = @solve_again(wanted, unknown, operator, x, y, at, edit memory)
        prove every numbers: Numbers {
          if @has_values(sets, steps, numbers)
              and true_value(steps, sought, numbers) is some(value) {
            possible.holds(@points.cell(value))
          }
        }

        restrict(edit sets, sought, possible, edit shrunk)
      }
    }
  }
}

fn restrict<n>(edit sets: [Uncertain<n>], at: Size, allowed: Cells<n>, edit shrunk: List<Size>) {
  claim sets.size == (old sets).size and at < sets.size
  claim only_differ_at(shrunk, old sets, sets)
    and every earlier in old shrunk { shrunk.has(earlier) }
  claim every other in 0..sets.size {
    every cell: Int {
      sets[other].cells.holds(cell)
        == ((old sets)[other].cells.holds(cell) and (other != at or allowed.holds(cell)))
    }
  }

  cells = sets[at].cells.intersection(allowed)
  if cells != sets[at].cells {
    sets[at].cells = cells
    shrunk.push(at)
  }
}

// Returns the values that give one of `results` with some value of `right`.
fn NumberLine.left_operands<n>(
  self,
  operator: Operator,
  right: Uncertain<n>,
  results: Uncertain<n>,
) -> Uncertain<n> {
  claim every x: Rational {
    every y: Rational {
      if @has(right, y) and operator.of(x, y) is some(z) and @has(results, z) { @has(result, x) }
    }
  } by {
    sums_are_undone(@points, x, y)
    products_are_undone(@points, x, y)
  }

  match operator {
    :add => @apply_quickly(:subtract, results, right)
    :subtract => @apply_quickly(:add, results, right)
    :multiply => @factors(results, right)
    :divide => @apply_quickly(:multiply, results, right.without_zero())
  }
}

// Returns the values that give one of `results` with some value of `left`.
fn NumberLine.right_operands<n>(
  self,
  operator: Operator,
  left: Uncertain<n>,
  results: Uncertain<n>,
) -> Uncertain<n> {
  claim every x: Rational {
    every y: Rational {
      if @has(left, x) and operator.of(x, y) is some(z) and @has(results, z) { @has(result, y) }
    }
  } by {
    sums_are_undone(@points, x, y)
    products_are_undone(@points, x, y)
  }

  match operator {
    :add => @apply_quickly(:subtract, results, left)
    :subtract => @apply_quickly(:subtract, left, results)
    :multiply => @factors(results, left)
    :divide => @factors(left, results).without_zero()
  }
}

// Returns the values that make one of `products` when they're multiplied by some value of `other`.
// Division alone would lose solutions, since anything times zero is zero.
fn NumberLine.factors<n>(self, products: Uncertain<n>, other: Uncertain<n>) -> Uncertain<n> {
  claim every x: Rational {
    every y: Rational {
      if @has(other, y) and @has(products, x.times(y)) { @has(result, x) }
    }
  } by {
    products_are_undone(@points, x, y)
  }

  if products.has_zero() and other.has_zero() {
    @everything()
  } else {
    @apply_quickly(:divide, products, other)
  }
}

// Returns the cells that hold a number, of either sign, whose power is in `results`.
fn NumberLine.roots<n>(
  self,
  results: Cells<n>,
  exponent: Exponent,
  edit powers: Powers,
) -> Cells<n> {
  proved require powers.scale() == @points.positive()
  claim powers.scale() == @points.positive()
  claim every x: Rational {
    if results.holds(@points.cell(x.power(exponent))) { result.holds(@points.cell(x)) }
  } by {
    power_is_given(@points, x, exponent)
  }

  claim every base: Int {
    result.holds(base) == any cell: Int {
      results.holds(cell) and has_power_in(@points, base, exponent, cell)
    }
  }

  proof powers_have_signs(@points, exponent)
  above = @roots_from_zero(results, exponent, edit powers)
  below = if exponent % 2 == 0 {
    above
  } else {
    @roots_from_zero(results.negated(), exponent, edit powers)
  }

  above.union(below.negated())
}

// Returns the roots that aren't negative.
fn NumberLine.roots_from_zero<n>(
  self,
  results: Cells<n>,
  exponent: Exponent,
  edit powers: Powers,
) -> Cells<n> {
  proved require powers.scale() == @points.positive()
  claim powers.scale() == @points.positive()
  claim every base: Int {
    result.holds(base)
      == (base >= 0 and any cell: Int {
        results.holds(cell) and has_power_in(@points, base, exponent, cell)
      })
  }

  proof powers_are_true(@points, exponent)
  var cells = results.intersection(Cells<n>.of(zero))
  positive = results.positive()
  for run in positive.runs() {
    invariant _rest.reads(positive) and powers.scale() == @points.positive()
    invariant every base: Int {
      cells.holds(base)
        == (base >= 0 and any cell: Int {
          cell < max(1, _rest.next_cell())
            and results.holds(cell)
            and has_power_in(@points, base, exponent, cell)
        })
    }

    cells.add(powers.roots_of_run(run, exponent, @points.cell_of_one()))
  }

  cells
}

fn Uncertain.without_zero<n>(self) -> Uncertain<n> {
  Uncertain { ..self, cells: @cells.without(Cells<n>.of(zero)) }
}
