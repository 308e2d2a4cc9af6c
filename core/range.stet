// Unbroken ranges of real numbers, which are how numbers go into the package and come out of it.

import ./fraction { Fraction, InvalidFraction }

// A closed end is part of its range, and an open end isn't.
pub type End = closed(Fraction) | open(Fraction) | unbounded

// A range always holds at least one number.
pub type Range { pub readonly low: End, pub readonly high: End }

pub Range is Equal

pub Range is Shown {
  fn text(self) -> Text {
    if @low is :closed(point) and @high == @low { return "{point}" }

    low = match @low {
      :closed(value) => "[{value}"
      :open(value) => "({value}"
      :unbounded => "(-inf"
    }

    match @high {
      :closed(value) => "{low}, {value}]"
      :open(value) => "{low}, {value})"
      :unbounded => "{low}, inf)"
    }
  }
}

pub type InvalidRange = malformed(Text) | empty(Text)

pub InvalidRange is Shown {
  fn text(self) -> Text {
    match self {
      :malformed(text) => "'{text}' isn't a range such as [1, 2) or (-inf, 0]"
      :empty(text) => "the range {text} holds no number"
    }
  }
}

// Ends that hold nothing are refused. Some notations read [2, 1] as all that's outside (1, 2), and
// taking it for an empty range would silently lose those numbers.
pub fn Range.new(low: End, high: End) -> Range fails InvalidRange {
  range = Range { low, high }
  holds_a_number = match (low, high) {
    (:unbounded, _) | (_, :unbounded) => true
    (:closed(a), :closed(b)) => not b.is_below(a)
    (:closed(a) | :open(a), :closed(b) | :open(b)) => a.is_below(b)
  }

  if not holds_a_number { fail :empty("{range}") }
  range
}

pub fn Range.point(value: Fraction) -> Range { Range { low: :closed(value), high: :closed(value) } }

// Reads a range such as "[1, 3/2)" or "(-inf, 0]", or a single number.
pub fn Range.parse(text: Str) -> Range fails InvalidRange | InvalidFraction {
  trimmed = text.trim()
  if not trimmed.starts_with("[") and not trimmed.starts_with("(") {
    return Range.point(Fraction.parse(trimmed))
  }

  (before, some(after)) = trimmed.cut(',') else fail InvalidRange.malformed(trimmed)
  low = parse_low(before) else fail InvalidRange.malformed(trimmed)
  high = parse_high(after) else fail InvalidRange.malformed(trimmed)
  Range(low, high)
}

fn parse_low(text: Str) -> End? {
  if text.strip_prefix("[") is some(number) { return :closed(Fraction.parse(number)) }
  number = (try text.strip_prefix("(")).trim()
  if number == "-inf" { :unbounded } else { :open(Fraction.parse(number)) }
}

fn parse_high(text: Str) -> End? {
  if text.strip_suffix("]") is some(number) { return :closed(Fraction.parse(number)) }
  number = (try text.strip_suffix(")")).trim()
  if number is "inf" | "+inf" { :unbounded } else { :open(Fraction.parse(number)) }
}
