// Ranges in decimals. Their ends are rounded outward, so that they lose no number.

part proofs/decimals

import ./fraction { Fraction }
import ./range { End, EndAt, Range, are_rising, is_inside }
import ./rational { Rational, order }

pub const max_places = 18

pub type Places = Int where 0 <= it <= max_places

// A number that's counted in units of its last place. It may be too large for a Fraction.
data Numeral { units: i128, places: Places }

// Returns the number that's this many units of the last place above the numeral.
spec fn Numeral.moved(self, units: Int) -> Rational {
  Rational { above: @units + units, below: 10.power(@places) }
}

spec fn Numeral.value(self) -> Rational { @moved(0) }

Numeral is Shown {
  fn text(self) -> Text {
    sign = if @units < 0 { "-" } else { "" }
    digits = "{@units.abs()}".pad_start(@places + 1, '0')
    point = digits.size - @places
    if @places == 0 { "{sign}{digits}" } else { "{sign}{digits[..point]}.{digits[point..]}" }
  }
}

pub type DecimalRange { low: EndAt<Numeral>, high: EndAt<Numeral> }

pub spec fn DecimalRange.has(self, x: Rational) -> Bool {
  lets_in(@low, x, outward: -1) and lets_in(@high, x, outward: 1)
}

spec fn lets_in(end: EndAt<Numeral>, x: Rational, outward: Int) -> Bool {
  match end {
    :closed(numeral) => order(x, numeral.value()) != outward
    :open(numeral) => order(x, numeral.value()) == -outward
    :unbounded => true
  }
}

pub DecimalRange is Shown {
  fn text(self) -> Text { range.written(@low, @high) }
}

// Rounds ranges that are in rising order, and joins those that then share a number.
pub fn round_all(ranges: [Range], places: Places) -> List<DecimalRange> {
  proved require are_rising(ranges)
  claim every x: Rational {
    if any exact in ranges { exact.has(x) } {
      any written in result { written.has(x) }
    }
  }

  var joined = List<DecimalRange>()
  for done, exact in ranges {
    invariant every x: Rational {
      if any earlier in ranges[..done] { earlier.has(x) } {
        any written in joined { written.has(x) }
      }
    }

    invariant if joined.last() is some(last) {
      every later in ranges[done..] { lets_all_in(last.low, later, outward: -1) }
    }

    next = DecimalRange(exact, places)
    prove every earlier in ranges[..done] { lets_all_in(next.high, earlier, outward: 1) } by {
      lets_in_further(next.high, exact, earlier, outward: 1)
    }

    prove every later in ranges[done + 1..] { lets_all_in(next.low, later, outward: -1) } by {
      lets_in_further(next.low, exact, later, outward: -1)
    }

    if edit joined.last() is some(last) and last.overlaps(next) {
      last.high = next.high
    } else {
      joined.push(next)
    }
  }

  joined
}

// A closed end hasn't moved, and nothing is rounded past it, so only open ends can overlap.
fn DecimalRange.overlaps(self, next: DecimalRange) -> Bool {
  @high is :open(high) and next.low is :open(low) and low.units < high.units
}

// Returns the smallest range with this many places that holds all of `exact`.
fn DecimalRange.new(exact: Range, places: Places) -> DecimalRange {
  claim lets_all_in(result.low, exact, outward: -1) and lets_all_in(result.high, exact, outward: 1)

  DecimalRange {
    low: rounded(exact.low, places, outward: -1),
    high: rounded(exact.high, places, outward: 1),
  }
}

// `outward` is -1 for a low end, and 1 for a high one. An end that has to move is open, since the
// number that it moves to wasn't in the range.
fn rounded(end: End, places: Places, outward: Int) -> EndAt<Numeral> {
  proved require outward is -1 | 1
  claim every x: Rational {
    if is_inside(end, x, outward) { lets_in(result, x, outward) }
  }

  // The numeral is the nearest one that isn't inside the end, so one that fits is exact.
  claim match (end, result) {
    (:closed(value) | :open(value), :closed(numeral) | :open(numeral)) => numeral.places == places
      and order(numeral.value(), value.value()) != -outward
      and order(numeral.moved(-outward), value.value()) == -outward
      and (result is :closed(_))
        == (end is :closed(_) and order(numeral.value(), value.value()) == 0)
    else => end is :unbounded and result is :unbounded
  }

  :closed(value) | :open(value) = end else return :unbounded
  scaled = i128(value.numerator) * 10.pow(places)
  fits = scaled % value.denominator == 0
  below = scaled.floor_div(value.denominator)
  numeral = Numeral { units: if fits or outward < 0 { below } else { below + 1 }, places }
  if fits and end is :closed(_) { :closed(numeral) } else { :open(numeral) }
}
