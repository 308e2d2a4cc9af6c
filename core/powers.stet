// Exact powers and roots of positive numbers.
//
// As in the table of products, points and cells are counted from 1, so a reciprocal is a change of
// sign. Powers rise with their base, so only those of the points are needed. A table of them all
// would make every line slower to build, so each is worked out when it's first asked for.

import big { Integer }
import ./cells { Run }
import ./fraction { Fraction }
import ./operation { Operation }

pub const max_exponent = 64

pub type Exponent = Int where 1 <= it <= max_exponent

// `rising` is 1 and the points above it. `known[k][i]` is the cell that holds point i to the power
// k.
pub type Powers { products: read Operation, rising: [Fraction], known: List<List<u16?>> }

pub fn Powers.new(products: Operation, rising: [Fraction]) -> Powers {
  Powers { products, rising, known: [] }
}

fn Powers.last_cell(self) -> Int { 2 * @rising.size - 1 }

// Returns the cell that holds the exact power of point i, which is 1 or above.
fn locate(rising: [Fraction], i: Size, exponent: Exponent) -> Int {
  above = Integer.from_int(rising[i].numerator).pow(exponent)
  below = Integer.from_int(rising[i].denominator).pow(exponent)
  next = rising.partition_point(point => compare(above, below, point) > 0)
  if next < rising.size and compare(above, below, rising[next]) == 0 {
    2 * next
  } else {
    2 * next - 1
  }
}

// Returns -1, 0 or 1, as above / below is less than, equal to or greater than the point.
fn compare(above: Integer, below: Integer, point: Fraction) -> Int {
  above.mul_int(point.denominator).compare(below.mul_int(point.numerator))
}

// Returns the cell that holds the exact power of a point.
inline fn Powers.lookup(edit self, i: Int, exponent: Exponent) -> Int {
  if exponent == 2 { return @products.lookup(i, i) }

  @known.grow_to(exponent + 1, [])
  @known[exponent].grow_to(@rising.size, none)
  cell = @known[exponent][i.abs()] else u16(locate(@rising, i.abs(), exponent))
  @known[exponent][i.abs()] = cell
  i.sign() * Int(cell)
}

// Returns the lowest cell that holds the power of some number in this one.
inline fn Powers.lowest(edit self, cell: Int, exponent: Exponent) -> Int {
  if cell == -@last_cell() { return cell }

  // A gap doesn't include its lower end, so its powers start just above that end's.
  @lookup(cell >> 1, exponent) | (cell & 1)
}

// Returns the highest cell that has a number whose power is in this one or below it.
fn Powers.highest_root(edit self, cell: Int, exponent: Exponent) -> Int {
  var low = -@last_cell(), high = @last_cell()
  while low < high {
    middle = (low + high + 1) >> 1
    if @lowest(middle, exponent) <= cell { low = middle } else { high = middle - 1 }
  }

  low
}

// Returns the cells that hold the power of some number in the run. Here and below, cells are those
// of the whole line, where 1 is in the cell `origin`.
pub inline fn Powers.of_run(edit self, run: Run, exponent: Exponent, origin: Int) -> Run {
  x = run.shifted(-origin)
  Run { first: @lowest(x.first, exponent), last: -@lowest(-x.last, exponent) }.shifted(origin)
}

// Returns the cells that hold a positive number whose power is in the run. It may be irrational.
pub fn Powers.roots_of_run(edit self, run: Run, exponent: Exponent, origin: Int) -> Run {
  y = run.shifted(-origin)
  first = -@highest_root(-y.first, exponent)
  Run { first, last: @highest_root(y.last, exponent) }.shifted(origin)
}
