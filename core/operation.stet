// A generated table for addition, or for the multiplication of positive numbers.
//
// One design serves both. Each has an identity (0 or 1) with the points mirrored around it by their
// inverses (negatives or reciprocals), and each rises with both of its operands. In this module,
// points and cells are counted from the identity, so an inverse is always a change of sign.
//
// The table is shrunk in three ways, to about a sixteenth of one with an entry for each two cells:
// - It only has points, since the results for a gap lie between those for its ends.
// - Swapping the operands changes nothing.
// - Inverting both operands inverts the result.

import ./cells { Cells, Run }
import ./fraction { Fraction, Wide }

// The highest cell that an entry can name. A table that reaches it takes 2 GB.
pub const max_cell = 65_535

// For each point i that's the identity or above it, and each point j in -i..=i, `entries` has the
// cell that holds their exact result.
pub type Operation { entries: List<u16>, last_cell: Int }

// `rising` is the identity, and then the points above it.
pub fn Operation.new(
  rising: [Fraction],
  inverse: fn(Fraction) -> Fraction,
  apply: fn(Fraction, Fraction) -> Wide,
) -> Operation {
  require 2 * rising.size - 1 <= max_cell

  var entries = List<u16>()
  entries.reserve(rising.size * rising.size)
  for i, a in rising {
    // The results rise along a row, so each search goes on from where the last one stopped.
    var cell = 0
    for j in -i..=i {
      value = apply(a, if j < 0 { inverse(rising[-j]) } else { rising[j] })
      cell = locate(rising, value, start: (cell + 1) / 2)
      entries.push(u16(cell))
    }
  }

  Operation { entries, last_cell: 2 * rising.size - 1 }
}

// Returns the cell of a value that's above all the points before `start`.
fn locate(rising: [Fraction], value: Wide, start: Size) -> Int {
  for point in start..rising.size {
    order = value.compare(rising[point])
    if order <= 0 { return 2 * point + order }
  }

  2 * rising.size - 1
}

pub fn Operation.byte_size(self) -> Int { 2 * @entries.size }

// Returns the cell that holds the exact result for two points.
inline fn Operation.lookup(self, i: Int, j: Int) -> Int {
  sign = if i + j < 0 { -1 } else { 1 }
  row = max(sign * i, sign * j)
  column = min(sign * i, sign * j)
  sign * Int(@entries[row * row + row + column])
}

// Returns the lowest cell that holds a result for some numbers in cells a and b.
inline fn Operation.lowest(self, a: Int, b: Int) -> Int {
  if min(a, b) == -@last_cell { return -@last_cell }

  // A gap doesn't include its lower end, so the results then start just above that end's result.
  // Setting the low bit moves from a point to the gap above it, and leaves a gap alone.
  @lookup(a >> 1, b >> 1) | ((a | b) & 1)
}

// Returns the cells that hold a result for some numbers in runs a and b. There are no holes between
// the lowest and the highest, since the operation is continuous.
pub inline fn Operation.of_runs(self, a: Run, b: Run) -> Run {
  Run { first: @lowest(a.first, b.first), last: -@lowest(-a.last, -b.last) }
}

// Adds the results for every two numbers in a and b to `out`. In these sets, the identity is in the
// cell `origin`.
pub inline fn Operation.combine<n>(
  self,
  a: Cells<n>,
  b: Cells<n>,
  origin: Int,
  edit out: Cells<n>,
) {
  for x in a.runs() {
    for y in b.runs() {
      out.add(@of_runs(x.shifted(-origin), y.shifted(-origin)).shifted(origin))
    }
  }
}
