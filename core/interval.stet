// Unbroken ranges whose ends are exact, and needn't be points of any line.

import ./cells { Run }
import ./exact { Exact, Exponent }
import ./fraction { Fraction }
import ./law { Law }
import ./points { Points }
import ./range { End, Range }

pub data Bound { value: Exact, is_open: Bool }

// It has no bound on a side where it goes on forever.
pub data Interval { low: Bound?, high: Bound? }

pub fn Interval.of(range: Range) -> Interval {
  Interval { low: bound_of(range.low), high: bound_of(range.high) }
}

fn bound_of(end: End) -> Bound? {
  match end {
    :closed(value) => Bound { value: Exact(value), is_open: false }
    :open(value) => Bound { value: Exact(value), is_open: true }
    :unbounded => none
  }
}

fn open_zero() -> Bound { Bound { value: Exact(Fraction(0)), is_open: true } }

// Returns the cells that hold some number of the interval.
pub fn Interval.run(self, line: Points) -> Run {
  Run { first: last_cell(line, @low, outward: -1), last: last_cell(line, @high, outward: 1) }
}

// Returns the outermost cell within a bound. `outward` is -1 for a low one, and 1 for a high one.
fn last_cell(line: Points, end: Bound?, outward: Int) -> Int {
  bound = end else return outward * line.last_cell()
  cell = cell_of(line, bound.value)
  if bound.is_open and cell % 2 == 0 { cell - outward } else { cell }
}

fn cell_of(line: Points, value: Exact) -> Int {
  magnitude = if value.sign() < 0 { value.negated() } else { value }
  below = line.rising.partition_point(point => Exact(point).compare(magnitude) < 0)
  is_point = line.rising.get(below) is some(point) and Exact(point).compare(magnitude) == 0
  cell = if is_point { 2 * below } else { 2 * below - 1 }
  if value.sign() < 0 { -cell } else { cell }
}

// True if a lets in every number that b does.
fn is_as_far(a: Bound?, b: Bound?, outward: Int) -> Bool {
  outer = a else return true
  inner = b else return false
  side = outer.value.compare(inner.value)
  side == outward or (side == 0 and (inner.is_open or not outer.is_open))
}

pub fn Interval.starts_before(self, other: Interval) -> Bool {
  not is_as_far(other.low, @low, outward: -1)
}

pub fn Interval.covers(self, other: Interval) -> Bool {
  is_as_far(@low, other.low, outward: -1) and is_as_far(@high, other.high, outward: 1)
}

// True if all of this interval is below all of `next`.
pub fn Interval.is_below(self, next: Interval) -> Bool {
  high = @high else return false
  low = next.low else return false
  side = high.value.compare(low.value)
  side < 0 or (side == 0 and (high.is_open or low.is_open))
}

// True if some number is above all of this interval, and below all of `next`.
pub fn Interval.stops_short_of(self, next: Interval) -> Bool {
  high = @high else return false
  low = next.low else return false
  side = high.value.compare(low.value)
  side < 0 or (side == 0 and high.is_open and low.is_open)
}

// Widens this just enough to cover the other one too.
pub fn Interval.stretch(edit self, other: Interval) {
  if not is_as_far(@low, other.low, outward: -1) { @low = other.low }
  if not is_as_far(@high, other.high, outward: 1) { @high = other.high }
}

pub fn Interval.has_zero(self) -> Bool {
  lets_in_zero(@low, outward: -1) and lets_in_zero(@high, outward: 1)
}

fn lets_in_zero(end: Bound?, outward: Int) -> Bool {
  bound = end else return true
  bound.value.sign() == outward or (bound.value.sign() == 0 and not bound.is_open)
}

// Returns the part that's above zero.
pub fn Interval.positive(self) -> Interval? {
  if @high is some(high) and high.value.sign() <= 0 { return none }
  if lets_in_zero(@low, outward: -1) { Interval { low: open_zero(), high: @high } } else { self }
}

pub fn Interval.negated(self) -> Interval { Interval { low: negate(@high), high: negate(@low) } }

fn negate(end: Bound?) -> Bound? {
  bound = try end
  Bound { value: bound.value.negated(), is_open: bound.is_open }
}

// Returns the sums of any two intervals, or the products of two positive ones.
pub fn Interval.combined(self, law: Law, other: Interval) -> Interval {
  Interval { low: combine(law, @low, other.low), high: combine(law, @high, other.high) }
}

fn combine(law: Law, left: Bound?, right: Bound?) -> Bound? {
  a = try left
  b = try right
  value = if law == :addition { a.value.plus(b.value) } else { a.value.times(b.value) }
  Bound { value, is_open: a.is_open or b.is_open }
}

// Returns the reciprocals of a positive interval.
pub fn Interval.reciprocal(self) -> Interval {
  Interval { low: invert(@high) else open_zero(), high: invert(@low) }
}

fn invert(end: Bound?) -> Bound? {
  bound = try end
  if bound.value.sign() == 0 { return none }
  Bound { value: bound.value.reciprocal(), is_open: bound.is_open }
}

// Returns the powers of a positive interval, or none if an end would be too large.
pub fn Interval.power(take self, exponent: Exponent) -> Interval? {
  if edit @low is some(low) { low.value = try low.value.power(exponent) }
  if edit @high is some(high) { high.value = try high.value.power(exponent) }
  self
}

// Returns the same interval, or none if an end is too large to go on from.
pub fn Interval.fitted(take self) -> Interval? {
  if edit @low is some(low) { low.value = try low.value.fitted() }
  if edit @high is some(high) { high.value = try high.value.fitted() }
  self
}
