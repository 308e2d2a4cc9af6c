// The exact points that divide up the number line, and the numbers that each cell stands for.

import sha256
import ./cells { Run }
import ./fraction { Fraction }
import ./range { End, Range }

// Only zero and the positive points are stored, in rising order. Point i is cell 2 * i.
pub type Points { pub readonly rising: List<Fraction> }

// Completes the chosen fractions with 0, 1, their negatives and their reciprocals.
pub fn Points.new(chosen: [Fraction]) -> Points {
  var rising: List<Fraction> = [Fraction(0), Fraction(1)]
  for value in chosen {
    if value.numerator != 0 { rising.extend([value.abs(), value.abs().reciprocal()]) }
  }

  rising.sort_with((a, b) => a.is_below(b))
  rising.dedup()
  Points { rising }
}

// Returns the gap above the highest point.
pub fn Points.last_cell(self) -> Int { 2 * @rising.size - 1 }

// As many positive points are below 1 as above it, so it's the middle one of the positive cells.
pub fn Points.cell_of_one(self) -> Int { @rising.size }

// Tells these points from any others, apart from a chance of one in 2^64.
pub fn Points.fingerprint(self) -> u64 { sha256.sha256("{@rising}").load_le64(0) }

pub fn Points.cell_of(self, value: Fraction) -> Int {
  magnitude = value.abs()
  below = @rising.partition_point(point => point.is_below(magnitude))
  is_point = @rising.get(below) is some(point) and not magnitude.is_below(point)
  cell = if is_point { 2 * below } else { 2 * below - 1 }
  if value.numerator < 0 { -cell } else { cell }
}

// Returns the cells that hold some number of the range.
pub fn Points.run_of(self, range: Range) -> Run {
  first = match range.low {
    :closed(value) => @cell_of(value)
    :open(value) => just_above(@cell_of(value))
    :unbounded => -@last_cell()
  }

  last = match range.high {
    :closed(value) => @cell_of(value)
    :open(value) => -just_above(-@cell_of(value))
    :unbounded => @last_cell()
  }

  Run { first, last }
}

// Given a number's cell, returns the cell of the numbers that are only slightly greater. That's the
// same cell if it's a gap, and otherwise the gap above it.
fn just_above(cell: Int) -> Int { cell | 1 }

pub fn Points.range_of(self, run: Run) -> Range {
  Range(@end(run.first, outward: -1), @end(run.last, outward: 1)) catch _ {
    panic("the points are in order, so every run holds a number")
  }
}

// A run that ends in a gap stops just short of the next point outward.
fn Points.end(self, cell: Int, outward: Int) -> End {
  if cell % 2 == 0 { return :closed(@point(cell)) }
  if cell == outward * @last_cell() { :unbounded } else { :open(@point(cell + outward)) }
}

fn Points.point(self, cell: Int) -> Fraction {
  if cell < 0 { @rising[-cell / 2].negated() } else { @rising[cell / 2] }
}
