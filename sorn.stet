// Uncertain numbers, as sets of exact points and the gaps between them.

pub module

part arithmetic
part formulas
part narrowing
part narrowing/system
part narrowing/propagation
part narrowing/trials
part narrowing/solving
part narrowing/operands
part narrowing/roots
part precision
part meaning
part proofs/arithmetic
part proofs/narrowing
part proofs/powers

import scan
import ./core/agenda { Agenda }
import ./core/cells { Cells, Run, highest_cell, zero }
import ./core/clusters { Cluster }
import ./core/combinations { Choices }
import ./core/decimals { Places, max_places }
import ./core/fraction
import ./core/history { Doubts, History }
import ./core/law { Law }
import ./core/operation { Operation, max_cell }
import ./core/points { Points, is_needed }
import ./core/powers { Exponent, Powers, reaches }
import ./core/range
import ./core/rational { order, sign }
import ./core/scale
import ./core/syntax { Numbers, Operator, Step, true_value }

pub type Fraction = fraction.Fraction
pub type Numerator = fraction.Numerator
pub type Denominator = fraction.Denominator
pub type InvalidFraction = fraction.InvalidFraction
pub type Range = range.Range
pub type End = range.End
pub type InvalidRange = range.InvalidRange
pub type ParseError = scan.ParseError

// Only claims can use this.
pub type Rational = rational.Rational

// The real numbers, divided into exact points and the open gaps between them. Each of its uncertain
// numbers takes n words of 64 bits, and each word has room for about 8 chosen fractions.
pub type NumberLine<n> { points: Points, fingerprint: u64, sums: Operation, products: Operation }
  claim @sums.scale == @points.line() and @products.scale == @points.positive()

// The values that a number may have. It's a plain value, which only means something to the line
// that made it or one with the same points. Any other line panics if it's given one.
pub type Uncertain<n> {
  cells: Cells<n>,
  line: u64,
  // True if any step of the calculation that led here may have divided by zero. Such a division has
  // no result, so the set only holds the results of the other cases.
  pub readonly may_divide_by_zero: Bool = false,
}

pub Uncertain is Equal

pub type InvalidLine = needs_words(Int) | too_many_points

pub InvalidLine is Shown {
  fn text(self) -> Text {
    match self {
      :needs_words(words) => "these fractions need a NumberLine<{words}>"
      :too_many_points => "the tables have room for {max_cell / 4} fractions, apart from 0 and 1"
    }
  }
}

// Builds the tables, in time and memory that grow with the square of the number of fractions.
// The exact points are 0, 1, -1, and the chosen fractions with their negatives and reciprocals.
pub fn NumberLine.new<n>(chosen: [Fraction]) -> NumberLine<n> fails InvalidLine {
  claim if succeeds {
    every point: Fraction { result.points.rising.has(point) == is_needed(point, chosen) }
  }

  points = Points(chosen)
  if points.last_cell() > max_cell { fail :too_many_points }
  if points.last_cell() > highest_cell(n) {
    fail :needs_words((points.last_cell() + 1).ceil_div(32))
  }

  sums = Operation(:addition, points.rising)
  products = Operation(:multiplication, points.rising[points.cell_of_one() / 2..])
  NumberLine { points, fingerprint: points.fingerprint(), sums, products }
}

// Reads the chosen fractions from a list such as "3/2, 2, 10".
pub fn NumberLine.parse<n>(text: Str) -> NumberLine<n> fails InvalidLine | InvalidFraction {
  var chosen = List<Fraction>()
  if not text.is_blank() {
    for item in text.split(',') { chosen.push(Fraction.parse(item)) }
  }

  NumberLine<n>(chosen)
}

pub fn NumberLine.table_bytes<n>(self) -> Int { @sums.byte_size() + @products.byte_size() }

pub fn NumberLine.nothing<n>(self) -> Uncertain<n> {
  claim every cell: Int { not result.cells.holds(cell) }

  @holding(Cells<n>.empty())
}

pub fn NumberLine.everything<n>(self) -> Uncertain<n> {
  claim @fits(result) and every x: Rational { @has(result, x) }

  @holding(Cells<n>.of(@whole()))
}

// Returns the point that equals this value, or else the gap that it's in.
pub fn NumberLine.number<n>(self, value: Fraction) -> Uncertain<n> {
  claim every cell: Int {
    result.cells.holds(cell) == (cell == @points.cell(value.value()))
  }

  proof points.point_meets_one_cell(@points, value)
  @cover([Range.point(value)])
}

// Returns the smallest set that has all of these ranges. An end that isn't one of the line's points
// moves outward to the next one, and is open there.
pub fn NumberLine.cover<n>(self, ranges: [Range]) -> Uncertain<n> {
  claim every cell: Int {
    result.cells.holds(cell) == any range in ranges { @points.meets(range, cell) }
  }

  claim @fits(result)

  var cells = Cells<n>.empty()
  for range in ranges { cells.add(@points.run_of(range)) }
  @holding(cells)
}

// Returns the set as separate ranges, from the lowest to the highest.
pub fn NumberLine.ranges<n>(self, x: Uncertain<n>) -> List<Range> {
  require @owns(x)
  claim every value: Rational {
    @has(x, value) == any range in result { range.has(value) }
  }

  claim range.are_rising(result)

  var ranges = List<Range>()
  for run in x.cells.runs() {
    invariant _rest.reads(x.cells)
    invariant every value: Rational {
      (@has(x, value) and @points.cell(value) < _rest.next_cell())
        == any range in ranges { range.has(value) }
    }

    next = @points.range_of(run)
    prove every earlier in ranges { earlier.is_below(next) } by {
      points.cells_order_ranges(@points, earlier, next, run.first)
    }

    ranges.push(next)
  }

  ranges
}

pub fn NumberLine.contains<n>(self, x: Uncertain<n>, value: Fraction) -> Bool {
  require @owns(x)
  claim result == @has(x, value.value())

  x.cells.has(@points.cell_of(value))
}

// Returns true if this line can be given x.
pub fn NumberLine.owns<n>(self, x: Uncertain<n>) -> Bool { x.line == @fingerprint }

const flag_words = "division by zero"

// Returns text such as "(-inf, -1] or 0 or [1/2, 2)". A flagged set ends with "division by zero".
pub fn NumberLine.text<n>(self, x: Uncertain<n>) -> Text {
  written(@ranges(x), x.may_divide_by_zero)
}

pub data InvalidPlaces { places: Int }

pub InvalidPlaces is Shown {
  fn text(self) -> Text {
    "a set can be written with 0 to {max_places} places, and not {@places}"
  }
}

// Is like `text`, but in decimals with 0 to 18 places. An end that needs more places moves outward,
// and is open there, so 1/3 is "(0.33, 0.34)". Ranges that then share a number are joined.
pub fn NumberLine.decimal_text<n>(self, x: Uncertain<n>, places: Int) -> Text fails InvalidPlaces {
  claim succeeds == (0 <= places <= 18)

  allowed = Places.of(places) else fail InvalidPlaces { places }
  written(decimals.round_all(@ranges(x), allowed), x.may_divide_by_zero)
}

fn written<R: Shown>(ranges: [R], may_divide_by_zero: Bool) -> Text {
  var parts = ranges.map(range => "{range}")
  if may_divide_by_zero { parts.push(flag_words) }
  if parts.is_empty() { "nothing" } else { parts.join(" or ") }
}

// Reads what `text` or `decimal_text` writes, with ranges in any order, and widens them as `cover`
// does.
pub fn NumberLine.read<n>(self, text: Str) -> Uncertain<n> fails InvalidRange | InvalidFraction {
  claim if succeeds { @fits(result) }

  var ranges = List<Range>(), may_divide_by_zero = false
  for item in text.split_text("or") {
    match item.trim() {
      "nothing" => {}
      sorn.flag_words => may_divide_by_zero = true
      else => ranges.push(Range.parse(item))
    }
  }

  Uncertain { ..@cover(ranges), may_divide_by_zero }
}

pub fn Uncertain.is_empty<n>(self) -> Bool {
  claim result == every cell: Int { not @cells.holds(cell) }

  @cells.is_empty()
}

pub fn Uncertain.has_zero<n>(self) -> Bool {
  claim result == @cells.holds(0)

  @cells.has(0)
}

pub fn NumberLine.union<n>(self, a: Uncertain<n>, b: Uncertain<n>) -> Uncertain<n> {
  claim every cell: Int {
    result.cells.holds(cell) == (a.cells.holds(cell) or b.cells.holds(cell))
  }

  claim result.may_divide_by_zero == (a.may_divide_by_zero or b.may_divide_by_zero)

  @derived(a.cells.union(b.cells), a, b)
}

pub fn NumberLine.intersection<n>(self, a: Uncertain<n>, b: Uncertain<n>) -> Uncertain<n> {
  claim every cell: Int {
    result.cells.holds(cell) == (a.cells.holds(cell) and b.cells.holds(cell))
  }

  claim result.may_divide_by_zero == (a.may_divide_by_zero or b.may_divide_by_zero)

  @derived(a.cells.intersection(b.cells), a, b)
}

fn NumberLine.whole<n>(self) -> Run {
  Run { first: -@points.last_cell(), last: @points.last_cell() }
}

// Returns a place to keep the powers that one call works out.
fn NumberLine.powers<n>(self) -> Powers {
  claim result.scale() == @points.positive()

  Powers(@products, @points.rising[@points.cell_of_one() / 2..])
}

fn NumberLine.holding<n>(self, cells: Cells<n>) -> Uncertain<n> {
  Uncertain { cells, line: @fingerprint }
}

// Wraps up the result of an operation on a and b, which inherits their flags.
inline fn NumberLine.derived<n>(
  self,
  cells: Cells<n>,
  a: Uncertain<n>,
  b: Uncertain<n>,
) -> Uncertain<n> {
  require @owns(a), @owns(b)

  Uncertain {
    cells,
    line: @fingerprint,
    may_divide_by_zero: a.may_divide_by_zero or b.may_divide_by_zero,
  }
}
