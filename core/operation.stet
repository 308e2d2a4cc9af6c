// A generated table for addition, or for the multiplication of positive numbers.
//
// One design serves both. Each has an identity (0 or 1) with the points mirrored around it by their
// inverses (negatives or reciprocals), and each rises with both of its operands. In this module,
// points and cells are counted from the identity, so an inverse is always a change of sign.
//
// The table is shrunk in three ways, to about a sixteenth of one with an entry for each two cells:
// - It only has points, since the results for a gap lie between those for its ends.
// - Swapping the operands changes nothing.
// - Inverting both operands inverts the result.

part proofs/entries, proofs/ends

import ./cells { Cells, Run }
import ./fraction { Fraction, Wide }
import ./law { Law }
import ./rational { Rational, order }
import ./scale { Scale, gap_from }

// The highest cell that an entry can name. A table that reaches it takes 2 GB.
pub const max_cell = 65_535

// For each point i that's the identity or above it, and each point j in -i..=i, `entries` has the
// cell that holds their exact result.
pub type Operation { entries: List<u16>, last_cell: Int, pub readonly scale: ProofOnly<Scale> }
  claim @scale.is_valid() and @last_cell == @scale.last_cell()
  claim @entries.size == @scale.rising.size * @scale.rising.size and are_right(@entries, @scale)

// Returns the cell that holds the exact result for points i and j.
pub spec fn exact_cell(scale: Scale, i: Int, j: Int) -> Int {
  scale.cell(scale.law.of(scale.point(i), scale.point(j)))
}

spec fn position(row: Int, column: Int) -> Int {
  opaque

  row * row + row + column
}

spec fn are_right(entries: [u16], scale: Scale) -> Bool {
  opaque

  every row in 0..scale.rising.size {
    every column in -row..row + 1 {
      if 0 <= position(row, column) < entries.size {
        entries[position(row, column)] == exact_cell(scale, row, column)
      }
    }
  }
}

// `rising` is the identity, and then the points above it.
pub fn Operation.new(law: Law, rising: [Fraction]) -> Operation {
  spec scale = Scale { law, rising }

  require 2 * rising.size - 1 <= max_cell
  proved require scale.is_valid()
  claim result.scale == scale

  var entries = List<u16>()
  entries.reserve(rising.size * rising.size)
  for i, a in rising {
    // The results rise along a row, so each search goes on from where the last one stopped.
    var cell = 0
    for j in -i..i + 1 {
      // The entry for i and j is the next to be pushed, and all those before it are right.
      invariant entries.size == i * i + i + j and are_right(entries, scale)
      invariant cell == if j == -i { 0 } else { exact_cell(scale, i, j - 1) }
      invariant cell >= 0

      value = law.apply(a, if j < 0 { law.invert(rising[-j]) } else { rising[j] })
      proof row_rises(scale, i, j)
      cell = locate(rising, value, start: (cell + 1) / 2, _scale: proof_only(scale))
      proof entry_is_added(entries, scale, i, j, u16(cell))
      entries.push(u16(cell))
    }
  }

  Operation { entries, last_cell: 2 * rising.size - 1, scale: proof_only(scale) }
}

// Returns the cell of a value that's above all the points before `start`.
fn locate(rising: [Fraction], value: Wide, start: Size, _scale: ProofOnly<Scale>) -> Int {
  proved require _scale.is_valid() and _scale.rising == rising
  proved require _scale.cell(value.value()) >= 2 * start - 1
  claim result == _scale.cell(value.value())

  for point in start..rising.size {
    invariant _scale.cell(value.value()) >= 2 * point - 1

    proof scale.compares_by_cell(_scale, value.value(), point)
    side = value.compare(rising[point])
    if side <= 0 { return 2 * point + side }
  }

  2 * rising.size - 1
}

pub fn Operation.byte_size(self) -> Int { 2 * @entries.size }

// Returns the cell that holds the exact result for two points.
pub inline fn Operation.lookup(self, i: Int, j: Int) -> Int {
  claim @scale.has_point(i) and @scale.has_point(j) and result == exact_cell(@scale, i, j)

  sign = if i + j < 0 { -1 } else { 1 }
  row = max(sign * i, sign * j)
  column = min(sign * i, sign * j)
  proof {
    entry_is_read(@entries, @scale, row, column)
    results_are_symmetric(@scale, i, j)
  }

  sign * Int(@entries[row * row + row + column])
}

// Returns the lowest cell that holds a result for some numbers in cells a and b.
inline fn Operation.lowest(self, a: Int, b: Int) -> Int {
  claim min(a, b) >= -@last_cell and result == lowest_cell(@scale, a, b)

  if min(a, b) == -@last_cell { return -@last_cell }

  // A gap doesn't include its lower end, so the results then start just above that end's result.
  // Setting the low bit moves from a point to the gap above it, and leaves a gap alone.
  @lookup(a >> 1, b >> 1) | ((a | b) & 1)
}

// True if some numbers in cells a and b have their result in `cell`. Here and below, cells are
// those of the whole line, where the identity is in the cell `origin`.
pub spec fn Operation.gives(self, origin: Int, a: Int, b: Int, cell: Int) -> Bool {
  opaque

  any x: Rational {
    any y: Rational {
      @scale.law.covers(x)
        and @scale.cell(x) + origin == a
        and @scale.law.covers(y)
        and @scale.cell(y) + origin == b
        and @scale.cell(@scale.law.of(x, y)) + origin == cell
    }
  }
}

pub spec fn Operation.runs_give(self, origin: Int, a: Run, b: Run, cell: Int) -> Bool {
  any i: Int {
    any j: Int { a.has(i) and b.has(j) and @gives(origin, i, j, cell) }
  }
}

pub spec fn Operation.sets_give<n>(self, origin: Int, a: Cells<n>, b: Cells<n>, cell: Int) -> Bool {
  any i: Int {
    any j: Int { a.holds(i) and b.holds(j) and @gives(origin, i, j, cell) }
  }
}

pub spec fn Operation.has_run(self, origin: Int, run: Run) -> Bool {
  -@last_cell <= run.first - origin <= run.last - origin <= @last_cell
}

// Returns the cells that hold a result for some numbers in runs a and b. There are no holes between
// the lowest and the highest, since the operation is continuous.
pub inline fn Operation.of_runs(self, a: Run, b: Run, origin: Int) -> Run {
  proved require a.first <= a.last and b.first <= b.last
  claim every cell: Int { result.has(cell) == @runs_give(origin, a, b, cell) }
  claim @has_run(origin, a) and @has_run(origin, b)

  (x, y) = (a.shifted(-origin), b.shifted(-origin))
  run = Run { first: @lowest(x.first, y.first), last: -@lowest(-x.last, -y.last) }.shifted(origin)
  proof ends_are_right(self, origin, a, b, run)
  run
}

// Adds the results for every two numbers in a and b to `out`.
pub inline fn Operation.combine<n>(
  self,
  a: Cells<n>,
  b: Cells<n>,
  origin: Int,
  edit out: Cells<n>,
) {
  claim every cell: Int {
    out.holds(cell) == ((old out).holds(cell) or @sets_give(origin, a, b, cell))
  }

  for x in a.runs() {
    invariant _rest.reads(a)
    invariant every cell: Int {
      out.holds(cell)
        == ((old out).holds(cell) or any i: Int {
          any j: Int {
            i < _rest.next_cell() and a.holds(i) and b.holds(j) and @gives(origin, i, j, cell)
          }
        })
    }

    @combine_run(x, b, origin, edit out)
  }
}

inline fn Operation.combine_run<n>(self, a: Run, b: Cells<n>, origin: Int, edit out: Cells<n>) {
  proved require a.first <= a.last
  claim every cell: Int {
    out.holds(cell)
      == ((old out).holds(cell) or any i: Int {
        any j: Int { a.has(i) and b.holds(j) and @gives(origin, i, j, cell) }
      })
  }

  for y in b.runs() {
    invariant _rest.reads(b)
    invariant every cell: Int {
      out.holds(cell)
        == ((old out).holds(cell) or any i: Int {
          any j: Int {
            j < _rest.next_cell() and a.has(i) and b.holds(j) and @gives(origin, i, j, cell)
          }
        })
    }

    out.add(@of_runs(a, y, origin))
  }
}
