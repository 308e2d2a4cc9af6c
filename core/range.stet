// Unbroken ranges of real numbers, which are how numbers go into the package and come out of it.

import ./fraction { Fraction, InvalidFraction }
import ./rational { Rational, order }

// A closed end is part of its range, and an open end isn't.
pub type EndAt<Number> = closed(Number) | open(Number) | unbounded
pub type End = EndAt<Fraction>

// A range always holds at least one number.
pub type Range { pub readonly low: End, pub readonly high: End }
  claim is_between(@low, sample(@low, @high), @high)

pub spec fn Range.has(self, x: Rational) -> Bool { is_between(@low, x, @high) }

pub spec fn is_between(low: End, x: Rational, high: End) -> Bool {
  is_inside(low, x, outward: -1) and is_inside(high, x, outward: 1)
}

// `outward` is -1 for a low end, and 1 for a high one.
pub spec fn is_inside(end: End, x: Rational, outward: Int) -> Bool {
  match end {
    :closed(value) => order(x, value.value()) != outward
    :open(value) => order(x, value.value()) == -outward
    :unbounded => true
  }
}

pub spec fn Range.is_below(self, other: Range) -> Bool {
  opaque

  every x: Rational {
    every y: Rational {
      if @has(x) and other.has(y) { order(x, y) < 0 }
    }
  }
}

pub spec fn are_rising(ranges: [Range]) -> Bool {
  every j in 0..ranges.size {
    every i in 0..j { ranges[i].is_below(ranges[j]) }
  }
}

// Returns a number between these ends, if there is any.
pub spec fn sample(low: End, high: End) -> Rational {
  match (low, high) {
    (:closed(a) | :open(a), :closed(b) | :open(b)) => rational.halfway(a.value(), b.value())
    (:closed(a) | :open(a), :unbounded) => rational.one_more(a.value())
    (:unbounded, :closed(b) | :open(b)) => rational.one_less(b.value())
    (:unbounded, :unbounded) => rational.whole(0)
  }
}

pub Range is Equal

pub Range is Shown {
  fn text(self) -> Text { written(@low, @high) }
}

pub fn written<Number: Shown + Equal>(low: EndAt<Number>, high: EndAt<Number>) -> Text {
  if low is :closed(point) and high == low { return "{point}" }

  start = match low {
    :closed(value) => "[{value}"
    :open(value) => "({value}"
    :unbounded => "(-inf"
  }

  match high {
    :closed(value) => "{start}, {value}]"
    :open(value) => "{start}, {value})"
    :unbounded => "{start}, inf)"
  }
}

pub type InvalidRange = malformed(Text) | empty(Text)

pub InvalidRange is Shown {
  fn text(self) -> Text {
    match self {
      :malformed(text) => "'{text}' isn't a range such as [1, 2) or (-inf, 0]"
      :empty(text) => "the range {text} holds no number"
    }
  }
}

// Ends that hold nothing are refused. Some notations read [2, 1] as all that's outside (1, 2), and
// taking it for an empty range would silently lose those numbers.
pub fn Range.new(low: End, high: End) -> Range fails InvalidRange {
  claim if succeeds { result.low == low and result.high == high }
  claim if fails {
    every x: Rational { not is_between(low, x, high) }
  }

  holds_a_number = match (low, high) {
    (:unbounded, _) | (_, :unbounded) => true
    (:closed(a), :closed(b)) => not b.is_below(a)
    (:closed(a) | :open(a), :closed(b) | :open(b)) => a.is_below(b)
  }

  if not holds_a_number { fail :empty(written(low, high)) }
  Range { low, high }
}

pub fn Range.point(value: Fraction) -> Range { Range { low: :closed(value), high: :closed(value) } }

// Reads a range such as "[1, 3/2)" or "(-inf, 0]", or a single number.
pub fn Range.parse(text: Str) -> Range fails InvalidRange | InvalidFraction {
  trimmed = text.trim()
  if not trimmed.starts_with("[") and not trimmed.starts_with("(") {
    return Range.point(Fraction.parse(trimmed))
  }

  (before, some(after)) = trimmed.cut(',') else fail InvalidRange.malformed(trimmed)
  low = parse_low(before) else fail InvalidRange.malformed(trimmed)
  high = parse_high(after) else fail InvalidRange.malformed(trimmed)
  Range(low, high)
}

fn parse_low(text: Str) -> End? {
  if text.strip_prefix("[") is some(number) { return :closed(Fraction.parse(number)) }
  number = (try text.strip_prefix("(")).trim()
  if number == "-inf" { :unbounded } else { :open(Fraction.parse(number)) }
}

fn parse_high(text: Str) -> End? {
  if text.strip_suffix("]") is some(number) { return :closed(Fraction.parse(number)) }
  number = (try text.strip_suffix(")")).trim()
  if number is "inf" | "+inf" { :unbounded } else { :open(Fraction.parse(number)) }
}
