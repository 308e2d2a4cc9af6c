// Exact powers and roots of positive numbers.
//
// As in the table of products, points and cells are counted from 1, so a reciprocal is a change of
// sign. Powers rise with their base, so only those of the points are needed. A table of them all
// would make every line slower to build, so each is worked out when it's first asked for.

part proofs/powers

import big { Integer }
import ./cells { Run }
import ./fraction { Fraction }
import ./law { Law }
import ./operation { Operation }
import ./rational { Rational, order }
import ./scale { Scale, gap_from }

pub const max_exponent = 64

pub type Exponent = Int where 1 <= it <= max_exponent

// `rising` is 1 and the points above it. `known[k][i]` is the cell that holds point i to the power
// k.
pub type Powers { products: read Operation, rising: [Fraction], known: List<List<u16?>> }
  claim @products.scale == Scale { law: :multiplication, rising: @rising }
  claim every k, row in @known {
    every i, entry in row {
      if entry is some(cell) { cell == power_cell(@products.scale, i, k) }
    }
  }

pub spec fn Powers.scale(self) -> Scale { @products.scale }

// Returns the cell that holds the exact power of point i.
spec fn power_cell(line: Scale, i: Int, exponent: Int) -> Int {
  line.cell(line.point(i).power(exponent))
}

// True if a real number in the cell `base` has its power in `cell`. That number may be irrational,
// so this speaks of two rational ones on either side of it.
pub spec fn reaches(line: Scale, base: Int, exponent: Int, cell: Int) -> Bool {
  opaque

  any x: Rational {
    any y: Rational {
      x.above > 0
        and line.cell(x) == base
        and y.above > 0
        and line.cell(y) == base
        and line.cell(x.power(exponent)) <= cell <= line.cell(y.power(exponent))
    }
  }
}

pub fn Powers.new(products: Operation, rising: [Fraction]) -> Powers {
  proved require products.scale == Scale { law: :multiplication, rising }
  claim result.scale() == products.scale

  Powers { products, rising, known: [] }
}

fn Powers.last_cell(self) -> Int { 2 * @rising.size - 1 }

// Returns the cell that holds the exact power of point i, which is 1 or above.
fn locate(rising: [Fraction], i: Size, exponent: Exponent) -> Int {
  spec line = Scale { law: :multiplication, rising }

  proved require line.is_valid()
  claim result == power_cell(line, i, exponent)

  above = Integer.from_int(rising[i].numerator).pow(exponent)
  below = Integer.from_int(rising[i].denominator).pow(exponent)
  next = rising.partition_point(point => compare(above, below, point) > 0)
  proof {
    power = line.point(i).power(exponent)
    big_power_is_power(rising[i].numerator, exponent)
    prove power.above == above.value() and power.below == below.value()
    power_is_not_below_one(line, i, exponent)
    if next > 0 { scale.compares_by_cell(line, power, next - 1) }
    if next < rising.size { scale.compares_by_cell(line, power, next) }
  }

  if next < rising.size and compare(above, below, rising[next]) == 0 {
    2 * next
  } else {
    2 * next - 1
  }
}

// Returns -1, 0 or 1, as above / below is less than, equal to or greater than the point.
fn compare(above: Integer, below: Integer, point: Fraction) -> Int {
  claim result == rational.sign(above.value() * point.denominator - point.numerator * below.value())

  above.mul_int(point.denominator).compare(below.mul_int(point.numerator))
}

// Returns the cell that holds the exact power of a point.
inline fn Powers.lookup(edit self, i: Int, exponent: Exponent) -> Int {
  require -@rising.size < i < @rising.size
  claim @scale() == (old self).scale()
  claim @scale().has_point(i) and result == power_cell(@scale(), i, exponent)

  proof square_is_product(@scale().point(i))
  proof power_of_mirrored_point(@scale(), i, exponent)
  if exponent == 2 { return @products.lookup(i, i) }

  @known.grow_to(exponent + 1, [])
  @known[exponent].grow_to(@rising.size, none)
  cell = @known[exponent][i.abs()] else u16(locate(@rising, i.abs(), exponent))
  @known[exponent][i.abs()] = cell
  i.sign() * Int(cell)
}

// Returns the lowest cell that holds the power of some number in this one.
inline fn Powers.lowest(edit self, cell: Int, exponent: Exponent) -> Int {
  claim @scale() == (old self).scale()
  claim is_on(@scale(), cell)
  claim result == lowest_power(@scale(), cell, exponent)

  if cell == -@last_cell() { return cell }

  // A gap doesn't include its lower end, so its powers start just above that end's.
  @lookup(cell >> 1, exponent) | (cell & 1)
}

// Returns the highest cell that has a number whose power is in this one or below it.
fn Powers.highest_root(edit self, cell: Int, exponent: Exponent) -> Int {
  spec line = (old self).scale()

  proved require cell >= -line.last_cell()
  claim @scale() == (old self).scale()
  claim every base: Int {
    if is_on(line, base) {
      (base <= result) == (lowest_power(line, base, exponent) <= cell)
    }
  }

  claim is_on(line, result)

  proof lowest_powers_rise(line, exponent)
  var low = -@last_cell(), high = @last_cell()
  while low < high {
    invariant @scale() == line and -line.last_cell() <= low <= high <= line.last_cell()
    invariant lowest_power(line, low, exponent) <= cell
    invariant high == line.last_cell() or lowest_power(line, high + 1, exponent) > cell

    middle = (low + high + 1) >> 1
    if @lowest(middle, exponent) <= cell { low = middle } else { high = middle - 1 }
  }

  low
}

// Returns the cells that hold the power of some number in the run. Here and below, cells are those
// of the whole line, where 1 is in the cell `origin`.
pub inline fn Powers.of_run(edit self, run: Run, exponent: Exponent, origin: Int) -> Run {
  proved require run.first <= run.last
  claim @scale() == (old self).scale()
  claim every cell: Int {
    result.has(cell) == any base: Int {
      run.has(base) and reaches(@scale(), base - origin, exponent, cell - origin)
    }
  }

  x = run.shifted(-origin)
  results =
    Run { first: @lowest(x.first, exponent), last: -@lowest(-x.last, exponent) }.shifted(origin)
  proof ends_are_right(@scale(), origin, run, exponent, results)
  results
}

// Returns the cells that hold a positive number whose power is in the run. It may be irrational.
pub fn Powers.roots_of_run(edit self, run: Run, exponent: Exponent, origin: Int) -> Run {
  require -@last_cell() <= run.first - origin <= run.last - origin <= @last_cell()
  claim @scale() == (old self).scale()
  claim every base: Int {
    result.has(base) == any cell: Int {
      run.has(cell) and reaches(@scale(), base - origin, exponent, cell - origin)
    }
  }

  y = run.shifted(-origin)
  first = -@highest_root(-y.first, exponent)
  proof runs_are_reached(@scale(), origin, exponent, run)
  Run { first, last: @highest_root(y.last, exponent) }.shifted(origin)
}
