// Works out a formula exactly, for every combination of one cell for each name.
//
// A name that's used once takes its whole set in one go, which gives the same numbers. The others
// are searched in blocks, with a run of cells for each. A block's result has those of all of its
// combinations, and usually more. So a block is skipped if even that would add nothing, and is
// otherwise halved until it's one combination.

import ./cells { Cells, Run }
import ./exact { Exponent }
import ./groups
import ./points { Points }
import ./reals { Reals, Union }
import ./syntax { Step }

// The cells that each name may pick.
pub type Choices = Map<Text, List<Run>>

type Block = Map<Text, Run>

pub data Outcome { values: Reals, may_divide_by_zero: Bool = false }

// Returns the results of all the combinations together, or none if one of them is too large. They
// may already be widened to the line.
pub fn outcome(line: Points, steps: [Step], choices: Choices) -> Outcome? {
  (try Search(line, steps, choices, groups.of(steps))).known[steps.size - 1]
}

// False if the two sides of an equation with no names are sure to differ.
pub fn may_hold(line: Points, steps: [Step]) -> Bool {
  var earlier = groups.of(steps)
  group = earlier.pop() else panic("an equation has a step")
  choices = Choices()
  search = Search(line, steps, choices, earlier) else return true
  search.may_share_a_number(group, Block())
}

// Returns those of a name's cells that are in no combination whose two sides may share a number.
pub fn ruled_out<n>(
  line: Points,
  steps: [Step],
  choices: Choices,
  name: Str,
  cells: Cells<n>,
) -> Cells<n> {
  var earlier = groups.of(steps, followed: name)
  group = earlier.pop() else panic("an equation has a step")
  search = Search(line, steps, choices, earlier) else return Cells<n>.empty()

  var missing = cells
  var blocks: List<Block> = [search.first_block(group)]
  while blocks.pop() is some(block) {
    picks = Cells<n>.of(block[name])
    if missing.intersection(picks).is_empty() { continue }
    if not search.may_share_a_number(group, block) { continue }
    if not search.split(block, edit blocks) { missing = missing.without(picks) }
  }

  missing
}

// `known` has the outcome of the last step of each group that's done.
type Search { line: read Points, steps: [Step], choices: read Choices, known: Map<Size, Outcome> }

// Works out these groups, or returns none if one of their combinations is too large.
fn Search.new(line: Points, steps: [Step], choices: Choices, done: [List<Size>]) -> Search? {
  var search = Search { line, steps, choices, known: Map() }
  for group in done {
    search.known[group[group.size - 1]] = try search.gather(group)
  }

  search
}

// Returns the results of all of a group's combinations, or none if one of them is too large.
fn Search.gather(self, group: [Size]) -> Outcome? {
  if group.size == 1 { return @last_result(group, Block()) }

  // Nothing goes on from the formula's last step, and whole cells let more blocks be skipped.
  may_widen = group.last() == @steps.size - 1
  var found = Union(), may_divide_by_zero = false
  var blocks: List<Block> = [@first_block(group)]
  while blocks.pop() is some(block) {
    at_most = @last_result(group, block)
    if at_most is some(bound)
        and found.covers(bound.values)
        and (may_divide_by_zero or not bound.may_divide_by_zero) {
      continue
    }

    if @split(block, edit blocks) { continue }
    one = try at_most
    if one.may_divide_by_zero { may_divide_by_zero = true }
    found.add(if may_widen { Reals.of_runs(@line, one.values.runs(@line)) } else { one.values })
  }

  Outcome { values: found.finish(), may_divide_by_zero }
}

// Returns the block of every combination of a group's names.
fn Search.first_block(self, group: [Size]) -> Block {
  var block = Block()
  for at in group {
    if @steps[at] is :named(name) {
      whole = Run { first: -@line.last_cell(), last: @line.last_cell() }
      block[name] = span(@choices[name], whole) else panic("every name has a cell to pick")
    }
  }

  block
}

// Halves the block's longest run, and adds both parts to `blocks`. Returns false if it's already
// just one combination.
fn Search.split(self, block: Block, edit blocks: List<Block>) -> Bool {
  var longest: Str? = none, most = 0
  for name, run in block {
    if run.last - run.first > most {
      longest = name
      most = run.last - run.first
    }
  }

  name = longest else return false
  (low, high) = block[name].halves()
  for half in [low, high] {
    var part = copy block
    part[name] = span(@choices[name], half) else continue
    blocks.push(part)
  }

  true
}

// Returns the run from the lowest to the highest of these cells that are within another run.
fn span(runs: [Run], within: Run) -> Run? {
  var first = within.last + 1, last = within.first - 1
  for run in runs {
    if run.first <= within.last and run.last >= within.first {
      first = min(first, max(run.first, within.first))
      last = max(last, min(run.last, within.last))
    }
  }

  if first <= last { Run { first, last } } else { none }
}

fn Search.last_result(self, group: [Size], block: Block) -> Outcome? {
  var results = try @work_out(group, block)
  results.swap_remove(group[group.size - 1]) else panic("every step has a result")
}

// Takes an equation's last group. Sides that are too large to work out might share a number.
fn Search.may_share_a_number(self, group: [Size], block: Block) -> Bool {
  last = @steps.size - 1
  :binary(:subtract, a, b) = @steps[last] else panic("an equation ends in its sides' difference")
  results = @work_out(group[..group.size - 1], block) else return true
  @operand(a, last, results).values.meets(@operand(b, last, results).values)
}

// Returns the outcome of each of these steps, or none if one is too large.
fn Search.work_out(self, group: [Size], block: Block) -> Map<Size, Outcome>? {
  var results = Map<Size, Outcome>()
  for at in group {
    Outcome { values, may_divide_by_zero } = try @take_step(at, block, results)
    results[at] = Outcome { values: try values.fitted(), may_divide_by_zero }
  }

  results
}

fn Search.take_step(self, at: Size, block: Block, results: Map<Size, Outcome>) -> Outcome? {
  match @steps[at] {
    :constant(value) => Outcome { values: Reals.point(value) }
    :named(name) if block.get(name) is some(run) => Outcome { values: Reals.of_runs(@line, [run]) }
    :named(name) => Outcome { values: Reals.of_runs(@line, @choices[name]) }
    :negate(x) => {
      operand = @operand(x, at, results)
      Outcome { values: operand.values.negated(), may_divide_by_zero: operand.may_divide_by_zero }
    }
    :power(x, exponent) => @operand(x, at, results).power(exponent)

    // Only a power above 64 goes back for an earlier right operand, to multiply by its base again.
    // As a product, it would pair each range of the base with all the others every time.
    :binary(:multiply, a, base) if base < a =>
      @operand(base, at, results).power(try exponent_of(@steps, at, base))
    :binary(operator, a, b) => {
      (left, right) = (@operand(a, at, results), @operand(b, at, results))
      values = left.values.apply(operator, right.values)
      may_divide_by_zero = left.may_divide_by_zero
        or right.may_divide_by_zero
        or (operator == :divide and right.values.has_zero())
      Outcome { values, may_divide_by_zero }
    }
  }
}

fn Outcome.power(self, exponent: Exponent) -> Outcome? {
  Outcome { values: try @values.power(exponent), may_divide_by_zero: @may_divide_by_zero }
}

// Returns the power of `base` that squaring and multiplying have reached at this step, or none if
// it's too high.
// allow(deep-input): a power takes at most two steps for each of its 64 bits.
fn exponent_of(steps: [Step], at: Size, base: Size) -> Exponent? {
  decreases at

  if at == base { return 1 }
  match steps[at] {
    :power(x, exponent) if x < at => Exponent.of((try exponent_of(steps, x, base)) * exponent)
    :binary(:multiply, x, factor) if factor == base and max(x, base) < at =>
      Exponent.of((try exponent_of(steps, x, base)) + 1)
    else => panic("a high power only squares, and multiplies by its base")
  }
}

fn Search.operand(self, x: Size, user: Size, results: Map<Size, Outcome>) -> read Outcome {
  require x < user

  results.get(x) else @known[x]
}
