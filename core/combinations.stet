// Works out a formula exactly, for every combination of one cell for each name.
//
// A name that's used once takes its whole set in one go, which gives the same numbers. The others
// are searched in blocks, with a run of cells for each. A block's result has those of all of its
// combinations, and usually more. So a block is skipped if even that would add nothing, and is
// otherwise halved until it's one combination.

part doubts, proofs/combinations

import ./cells { Cells, Run }
import ./exact { ExactExponent }
import ./groups
import ./points { Points }
import ./rational { Rational, order }
import ./reals { Reals, Union }
import ./syntax { Numbers, Step, true_value }

// The cells that each name may pick.
pub type Choices = Map<Text, List<Run>>

type Block = Map<Text, Run>

pub data Outcome { values: Reals, may_divide_by_zero: Bool = false }

// Returns the results of all the combinations together, or none if one of them is too large. They
// may already be widened to the line.
pub fn outcome(line: Points, steps: [Step], choices: Choices) -> Outcome? {
  claim every numbers: Numbers {
    if result is some(all) and allows(line, choices, numbers) {
      all.accounts_for(true_value(steps, steps.size - 1, numbers))
    }
  }

  (try Search(line, steps, choices, groups.of(steps))).known[steps.size - 1]
}

// False if the two sides of an equation with no names are sure to differ.
pub fn may_hold(line: Points, steps: [Step]) -> Bool {
  claim every numbers: Numbers {
    if is_solved(steps, numbers) { result }
  }

  var earlier = groups.of(steps)
  group = earlier.pop() else panic("an equation has a step")
  choices = Choices()
  search = Search(line, steps, choices, earlier) else return true
  search.may_share_a_number(group, Block())
}

// Returns those of a name's cells that are in no combination whose two sides may share a number.
pub fn ruled_out<n>(
  line: Points,
  steps: [Step],
  choices: Choices,
  name: Str,
  cells: Cells<n>,
) -> Cells<n> {
  claim every numbers: Numbers {
    if is_solved(steps, numbers)
        and allows(line, choices, numbers)
        and numbers.named.get(name) is some(x) {
      not result.holds(line.cell(x))
    }
  }

  var earlier = groups.of(steps, followed: name)
  group = earlier.pop() else panic("an equation has a step")
  search = Search(line, steps, choices, earlier) else return Cells<n>.empty()

  var missing = cells
  var blocks: List<Block> = [search.first_block(group)]
  while blocks.pop() is some(block) {
    invariant every numbers: Numbers {
      if is_solved(steps, numbers)
          and allows(line, choices, numbers)
          and numbers.named.get(name) is some(x) {
        not missing.holds(line.cell(x)) or is_in_any(line, blocks, numbers)
      }
    }

    picks = Cells<n>.of(block[name])
    if missing.intersection(picks).is_empty() { continue }
    if not search.may_share_a_number(group, block) { continue }
    if not search.split(block, edit blocks) { missing = missing.without(picks) }
  }

  missing
}

// `known` has the outcome of the last step of each group that's done.
type Search { line: read Points, steps: [Step], choices: read Choices, known: Map<Size, Outcome> }
  claim every numbers: Numbers {
    if allows(@line, @choices, numbers) { are_right(@steps, @known, numbers) }
  }

// Works out these groups, or returns none if one of their combinations is too large.
fn Search.new(line: Points, steps: [Step], choices: Choices, done: [List<Size>]) -> Search? {
  claim if result is some(search) {
    search.line == line and search.steps == steps and identical(search.choices, choices)
  }

  var search = Search { line, steps, choices, known: Map() }
  for group in done {
    search.known[group[group.size - 1]] = try search.gather(group)
  }

  search
}

// Returns the results of all of a group's combinations, or none if one of them is too large.
fn Search.gather(self, group: [Size]) -> Outcome? {
  require not group.is_empty()
  claim every numbers: Numbers {
    if result is some(all) and allows(@line, @choices, numbers) {
      all.accounts_for(true_value(@steps, group[group.size - 1], numbers))
    }
  }

  if group.size == 1 { return @last_result(group, Block()) }

  // Nothing goes on from the formula's last step, and whole cells let more blocks be skipped.
  may_widen = group.last() == @steps.size - 1
  var found = Union(), may_divide_by_zero = false
  var blocks: List<Block> = [@first_block(group)]
  while blocks.pop() is some(block) {
    invariant every numbers: Numbers {
      if allows(@line, @choices, numbers) {
        is_in_any(@line, blocks, numbers)
          or if true_value(@steps, group[group.size - 1], numbers) is some(x) {
            found.has(x)
          } else {
            may_divide_by_zero
          }
      }
    }

    at_most = @last_result(group, block)
    if at_most is some(bound)
        and found.covers(bound.values)
        and (may_divide_by_zero or not bound.may_divide_by_zero) {
      continue
    }

    if @split(block, edit blocks) { continue }
    one = try at_most
    if one.may_divide_by_zero { may_divide_by_zero = true }
    found.add(if may_widen { Reals.of_runs(@line, one.values.runs(@line)) } else { one.values })
  }

  Outcome { values: found.finish(), may_divide_by_zero }
}

// Returns the block of every combination of a group's names.
fn Search.first_block(self, group: [Size]) -> Block {
  claim every numbers: Numbers {
    if allows(@line, @choices, numbers) { is_in(@line, result, numbers) }
  }

  var block = Block()
  for at in group {
    if @steps[at] is :named(name) {
      whole = Run { first: -@line.last_cell(), last: @line.last_cell() }
      block[name] = span(@choices[name], whole) else panic("every name has a cell to pick")
    }
  }

  block
}

// Halves the block's longest run, and adds both parts to `blocks`. Returns false if it's already
// just one combination.
fn Search.split(self, block: Block, edit blocks: List<Block>) -> Bool {
  claim every numbers: Numbers {
    if is_in_any(@line, old blocks, numbers)
        or (result and allows(@line, @choices, numbers) and is_in(@line, block, numbers)) {
      is_in_any(@line, blocks, numbers)
    }
  }

  var longest: Str? = none, most = 0
  for name, run in block {
    if run.last - run.first > most {
      longest = name
      most = run.last - run.first
    }
  }

  name = longest else return false
  (low, high) = block[name].halves()
  if @part(block, name, low) is some(part) { blocks.push(part) }
  if @part(block, name, high) is some(part) { blocks.push(part) }
  true
}

// Returns the part of a block in which this name is within a run, or none if it has no cell there.
fn Search.part(self, take block: Block, name: Str, within: Run) -> Block? {
  claim every numbers: Numbers {
    if allows(@line, @choices, numbers)
        and is_in(@line, old block, numbers)
        and numbers.named.get(name) is some(x)
        and within.has(@line.cell(x)) {
      result is some(part) and is_in(@line, part, numbers)
    }
  }

  claim @choices.has(name)

  block[name] = try span(@choices[name], within)
  block
}

// Returns the run from the lowest to the highest of these cells that are within another run.
fn span(runs: [Run], within: Run) -> Run? {
  claim every cell: Int {
    if within.has(cell) and (any run in runs { run.has(cell) }) {
      result is some(ends) and ends.has(cell)
    }
  }

  var first = within.last + 1, last = within.first - 1
  for run in runs {
    if run.first <= within.last and run.last >= within.first {
      first = min(first, max(run.first, within.first))
      last = max(last, min(run.last, within.last))
    }
  }

  if first <= last { Run { first, last } } else { none }
}

fn Search.last_result(self, group: [Size], block: Block) -> Outcome? {
  claim every numbers: Numbers {
    if result is some(last) and allows(@line, @choices, numbers) and is_in(@line, block, numbers) {
      last.accounts_for(true_value(@steps, group[group.size - 1], numbers))
    }
  }

  var results = try @work_out(group, block)
  results.swap_remove(group[group.size - 1]) else panic("every step has a result")
}

// Takes an equation's last group. Sides that are too large to work out might share a number.
fn Search.may_share_a_number(self, group: [Size], block: Block) -> Bool {
  claim every numbers: Numbers {
    if is_solved(@steps, numbers)
        and allows(@line, @choices, numbers)
        and is_in(@line, block, numbers) {
      result
    }
  }

  last = @steps.size - 1
  :binary(:subtract, a, b) = @steps[last] else panic("an equation ends in its sides' difference")
  results = @work_out(group[..group.size - 1], block) else return true
  @operand(a, last, results).values.meets(@operand(b, last, results).values)
}

// Returns the outcome of each of these steps, or none if one is too large.
fn Search.work_out(self, group: [Size], block: Block) -> Map<Size, Outcome>? {
  claim every numbers: Numbers {
    if result is some(all) and allows(@line, @choices, numbers) and is_in(@line, block, numbers) {
      are_right(@steps, all, numbers)
    }
  }

  var results = Map<Size, Outcome>()
  for at in group {
    Outcome { values, may_divide_by_zero } = try @take_step(at, block, results)
    results[at] = Outcome { values: try values.fitted(), may_divide_by_zero }
  }

  results
}

fn Search.take_step(self, at: Size, block: Block, results: Map<Size, Outcome>) -> Outcome? {
  claim every numbers: Numbers {
    if result is some(next)
        and allows(@line, @choices, numbers)
        and is_in(@line, block, numbers)
        and are_right(@steps, results, numbers) {
      next.accounts_for(true_value(@steps, at, numbers))
    }
  }

  match @steps[at] {
    :constant(value) => Outcome { values: Reals.point(value) }
    :named(name) if block.get(name) is some(run) => Outcome { values: Reals.of_runs(@line, [run]) }
    :named(name) => Outcome { values: Reals.of_runs(@line, @choices[name]) }
    :negate(x) => {
      operand = @operand(x, at, results)
      Outcome { values: operand.values.negated(), may_divide_by_zero: operand.may_divide_by_zero }
    }
    :power(x, exponent) => @operand(x, at, results).power(exponent)

    // As a product, a high power would pair each range of its base with all the others every time.
    :binary(_, _, base) if @steps[at].multiplies_by_base() =>
      @operand(base, at, results).power(try exponent_of(@steps, at, base))
    :binary(operator, a, b) => {
      (left, right) = (@operand(a, at, results), @operand(b, at, results))
      values = left.values.apply(operator, right.values)
      may_divide_by_zero = left.may_divide_by_zero
        or right.may_divide_by_zero
        or (operator == :divide and right.values.has_zero())
      Outcome { values, may_divide_by_zero }
    }
  }
}

fn Outcome.power(self, exponent: ExactExponent) -> Outcome? {
  claim if result is some(powers) {
    powers.may_divide_by_zero == @may_divide_by_zero and every x: Rational {
      if @values.has(x) { powers.values.has(x.power(exponent)) }
    }
  }

  Outcome { values: try @values.power(exponent), may_divide_by_zero: @may_divide_by_zero }
}

// Returns the power of `base` that squaring and multiplying have reached at this step, or none if
// it's too high.
// allow(deep-input): a power takes at most two steps for each of its 64 bits.
fn exponent_of(steps: [Step], at: Size, base: Size) -> ExactExponent? {
  decreases at
  claim if result is some(total) {
    every numbers: Numbers {
      true_value(steps, at, numbers) == raised(true_value(steps, base, numbers), total)
    }
  }

  proof powers_build_up()
  if at == base { return 1 }
  match steps[at] {
    :power(x, exponent) if x < at => ExactExponent.of((try exponent_of(steps, x, base)) * exponent)
    :binary(:multiply, x, factor) if factor == base and max(x, base) < at =>
      ExactExponent.of((try exponent_of(steps, x, base)) + 1)
    else => panic("a high power only squares, and multiplies by its base")
  }
}

fn Search.operand(self, x: Size, user: Size, results: Map<Size, Outcome>) -> read Outcome {
  require x < user
  claim every numbers: Numbers {
    if allows(@line, @choices, numbers) and are_right(@steps, results, numbers) {
      result.accounts_for(true_value(@steps, x, numbers))
    }
  }

  results.get(x) else @known[x]
}
