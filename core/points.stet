// The exact points that divide up the number line, and the numbers that each cell stands for.

part proofs/points

import sha256
import ./cells { Run }
import ./fraction { Fraction }
import ./law { Law }
import ./range { End, Range, is_inside }
import ./rational { Rational, order, sign }
import ./scale { Scale, is_rising }

// Only zero and the positive points are stored, in rising order. Point i is cell 2 * i.
pub type Points { pub readonly rising: List<Fraction> }
  claim line_of(@rising).is_valid() and is_mirrored(@rising)

spec fn line_of(rising: [Fraction]) -> Scale { Scale { law: :addition, rising } }

// The positive points are each other's reciprocals, in the opposite order, with 1 in the middle.
spec fn is_mirrored(rising: [Fraction]) -> Bool {
  opaque

  claim if result { rising.size % 2 == 0 }

  rising.size % 2 == 0 and every i in 1..rising.size {
    rising[rising.size - i].value() == rising[i].value().reciprocal()
  }
}

// True if `point` is `chosen`, apart from its sign and which way up it is.
pub spec fn comes_from(point: Fraction, chosen: Fraction) -> Bool {
  size = max(chosen.numerator, -chosen.numerator)
  (point.numerator == size and point.denominator == chosen.denominator)
    or (point.numerator == chosen.denominator and point.denominator == size)
}

pub spec fn is_needed(point: Fraction, chosen: [Fraction]) -> Bool {
  (point.denominator == 1 and 0 <= point.numerator <= 1)
    or any value in chosen { comes_from(point, value) }
}

pub spec fn Points.line(self) -> Scale { line_of(@rising) }

pub spec fn Points.positive(self) -> Scale {
  claim result.is_valid()

  unfold @line().is_valid()
  unfold is_mirrored(@rising)
  one = @rising[@rising.size / 2]
  prove order(@rising[0].value(), one.value()) < 0
  unfold order(@rising[0].value(), one.value())
  prove one.value() == one.value().reciprocal()
  unfold order(one.value(), Fraction(1).value())
  fraction.equal_values_are_equal(one, Fraction(1))
  Scale { law: :multiplication, rising: @rising[@rising.size / 2..] }
}

pub spec fn Points.has_cell(self, cell: Int) -> Bool { -2 * @rising.size < cell < 2 * @rising.size }

pub spec fn Points.cell(self, x: Rational) -> Int {
  claim @has_cell(result)
  claim sign(result) == sign(x.above)

  unfold @line().is_valid()
  scale.compares_by_cell(@line(), x, 0)
  unfold order(x, @line().point(0))
  @line().cell(x)
}

pub proof fn cell_of_negative(points: Points, x: Rational) {
  claim points.cell(x.negated()) == -points.cell(x)

  scale.cell_of_inverse(points.line(), x)
}

pub spec fn Points.meets(self, range: Range, cell: Int) -> Bool {
  any x: Rational { range.has(x) and @cell(x) == cell }
}

// Completes the chosen fractions with 0, 1, their negatives and their reciprocals.
pub fn Points.new(chosen: [Fraction]) -> Points {
  claim every point: Fraction { result.rising.has(point) == is_needed(point, chosen) }

  var rising: List<Fraction> = [Fraction(0), Fraction(1)]
  for done, value in chosen {
    invariant every point: Fraction { rising.has(point) == is_needed(point, chosen[..done]) }

    if value.numerator != 0 { rising.extend([value.abs(), value.abs().reciprocal()]) }
  }

  sort_without_repeats(edit rising)
  proof completed_points_are_mirrored(rising, chosen)
  Points { rising }
}

fn sort_without_repeats(edit values: List<Fraction>) {
  claim is_rising(values)
  claim every value: Fraction { values.has(value) == (old values).has(value) }

  proof fractions_can_be_sorted(values)
  values.sort_with((a, b) => a.is_below(b))
  proof deduped_is_rising(values)
  values.dedup()
}

// Returns the gap above the highest point.
pub fn Points.last_cell(self) -> Int { 2 * @rising.size - 1 }

// As many positive points are below 1 as above it, so it's the middle one of the positive cells.
pub fn Points.cell_of_one(self) -> Int { @rising.size }

// Tells these points from any others, apart from a chance of one in 2^64.
pub fn Points.fingerprint(self) -> u64 { sha256.sha256("{@rising}").load_le64(0) }

pub fn Points.cell_of(self, value: Fraction) -> Int {
  claim result == @cell(value.value())

  magnitude = value.abs()
  cell = @search(point => point.is_below(magnitude), point => magnitude.is_below(point))
  proof search_finds_cell(self, value.value(), cell)
  if value.numerator < 0 { -cell } else { cell }
}

// Returns the cell of a number that isn't negative, whatever its type. The two functions say
// whether a point is below or above that number.
pub inline fn Points.search(
  self,
  is_below: fn(Fraction) -> Bool,
  is_above: fn(Fraction) -> Bool,
) -> Int {
  below = @rising.partition_point(point => is_below(point))
  is_point = @rising.get(below) is some(point) and not is_above(point)
  if is_point { 2 * below } else { 2 * below - 1 }
}

// Returns the cells that hold some number of the range.
pub fn Points.run_of(self, range: Range) -> Run {
  claim every cell: Int { result.has(cell) == @meets(range, cell) }

  first = match range.low {
    :closed(value) => @cell_of(value)
    :open(value) => just_above(@cell_of(value))
    :unbounded => -@last_cell()
  }

  last = match range.high {
    :closed(value) => @cell_of(value)
    :open(value) => -just_above(-@cell_of(value))
    :unbounded => @last_cell()
  }

  proof run_meets_range(self, range, Run { first, last })
  Run { first, last }
}

// Given a number's cell, returns the cell of the numbers that are only slightly greater. That's the
// same cell if it's a gap, and otherwise the gap above it.
fn just_above(cell: Int) -> Int { cell | 1 }

pub fn Points.range_of(self, run: Run) -> Range {
  claim every x: Rational { result.has(x) == run.has(@cell(x)) }

  Range(@end(run.first, outward: -1), @end(run.last, outward: 1)) catch _ {
    panic("the points are in order, so every run holds a number")
  }
}

// A run that ends in a gap stops just short of the next point outward.
fn Points.end(self, cell: Int, outward: Int) -> End {
  proved require outward is -1 | 1
  claim every x: Rational {
    is_inside(result, x, outward) == (sign(@cell(x) - cell) != outward)
  } by {
    if @line().has_point(cell / 2) { scale.compares_by_cell(@line(), x, cell / 2) }
  }

  if cell % 2 == 0 { return :closed(@point(cell)) }
  if cell == outward * @last_cell() { :unbounded } else { :open(@point(cell + outward)) }
}

fn Points.point(self, cell: Int) -> Fraction {
  claim @line().has_point(cell / 2) and result.value() == @line().point(cell / 2)

  if cell < 0 { @rising[-cell / 2].negated() } else { @rising[cell / 2] }
}
