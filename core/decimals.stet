// Ranges in decimals. Their ends are rounded outward, so that they lose no number.

import ./fraction { Fraction }
import ./range { End, EndAt, Range }

pub const max_places = 18

pub type Places = Int where 0 <= it <= max_places

// A number that's counted in units of its last place. It may be too large for a Fraction.
data Numeral { units: i128, places: Places }

Numeral is Shown {
  fn text(self) -> Text {
    sign = if @units < 0 { "-" } else { "" }
    digits = "{@units.abs()}".pad_start(@places + 1, '0')
    point = digits.size - @places
    if @places == 0 { "{sign}{digits}" } else { "{sign}{digits[..point]}.{digits[point..]}" }
  }
}

pub type DecimalRange { low: EndAt<Numeral>, high: EndAt<Numeral> }

pub DecimalRange is Shown {
  fn text(self) -> Text { range.written(@low, @high) }
}

// Rounds ranges that are in rising order, and joins those that then share a number.
pub fn round_all(ranges: [Range], places: Places) -> List<DecimalRange> {
  var joined = List<DecimalRange>()
  for exact in ranges {
    next = DecimalRange(exact, places)
    if edit joined.last() is some(last) and last.overlaps(next) {
      last.high = next.high
    } else {
      joined.push(next)
    }
  }

  joined
}

// A closed end hasn't moved, and nothing is rounded past it, so only open ends can overlap.
fn DecimalRange.overlaps(self, next: DecimalRange) -> Bool {
  @high is :open(high) and next.low is :open(low) and low.units < high.units
}

// Returns the smallest range with this many places that holds all of `exact`.
fn DecimalRange.new(exact: Range, places: Places) -> DecimalRange {
  DecimalRange {
    low: rounded(exact.low, places, outward: -1),
    high: rounded(exact.high, places, outward: 1),
  }
}

// `outward` is -1 for a low end, and 1 for a high one. An end that has to move is open, since the
// number that it moves to wasn't in the range.
fn rounded(end: End, places: Places, outward: Int) -> EndAt<Numeral> {
  :closed(value) | :open(value) = end else return :unbounded
  scaled = i128(value.numerator) * 10.pow(places)
  fits = scaled % value.denominator == 0
  below = scaled.floor_div(value.denominator)
  numeral = Numeral { units: if fits or outward < 0 { below } else { below + 1 }, places }
  if fits and end is :closed(_) { :closed(numeral) } else { :open(numeral) }
}
