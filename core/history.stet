// What precise narrowing remembers of one equation, so as to search no more of it than it must.

import ./cells { Cells }
import ./combinations { Choices }
import ./points { Points }
import ./syntax { Step }

// `always_fits` is true if none of the equation's steps can be too large to work out.
pub type History { pub readonly always_fits: Bool, latest: Revision? = none }

// `left` is the cells that it left for each name, and it was in vain if it removed none.
data Revision { left: Choices, was_in_vain: Bool, was_cheap: Bool }

// The cells of each name that a revision has to search for.
pub type Doubts<n> = every_cell | only(Map<Text, Cells<n>>)

// A revision is cheap if it searches for at most this many cells of each name. A round of a loop
// doubts a handful, while an equation such as c = a + b doubts thousands whenever a loses one. Any
// number that's well between those would do, and it changes no answer.
const most_cheap_doubts = 64

pub fn History.new(steps: [Step]) -> History {
  History { always_fits: combinations.always_fits(steps) }
}

// Returns the cells that a revision from these choices might remove, or none if it's sure to remove
// nothing.
pub fn History.doubts<n>(self, line: Points, steps: [Step], choices: Choices) -> Doubts<n>? {
  last = @latest else return :every_cell

  // A step that's too large for some sets may not be for smaller ones, or the other way round. So
  // a revision then says nothing about any choices but the ones that it was given.
  if not @always_fits {
    return if last.was_in_vain and choices == last.left { none } else { :every_cell }
  }

  if choices == last.left { return none }
  :only(combinations.doubted<n>(line, steps, last.left, choices) else return :every_cell)
}

// Records a revision that searched the `given` choices for these doubts.
pub fn History.note<n>(edit self, given: Choices, doubts: Doubts<n>, take left: Choices) {
  was_in_vain = left == given
  was_cheap = doubts is :only(each) and each.all((_, cells) => cells.count() <= most_cheap_doubts)
  @latest = Revision { left, was_in_vain, was_cheap }
}

pub fn History.was_cheap(self) -> Bool { @latest is some(last) and last.was_cheap }
