// Unbroken ranges whose ends are exact, and needn't be points of any line.

part proofs/interval

import ./cells { Run }
import ./exact { Exact, ExactExponent }
import ./fraction { Fraction }
import ./law { Law }
import ./points { Points }
import ./range { End, Range, is_inside }
import ./rational { Rational, order }
import ./scale

pub data Bound { value: Exact, is_open: Bool }

// It has no bound on a side where it goes on forever.
pub data Interval { low: Bound?, high: Bound? }

pub spec fn Interval.has(self, x: Rational) -> Bool {
  opaque

  lets_in(@low, x, outward: -1) and lets_in(@high, x, outward: 1)
}

// `outward` is -1 for a low bound, and 1 for a high one.
spec fn lets_in(end: Bound?, x: Rational, outward: Int) -> Bool {
  bound = end else return true
  side = order(x, bound.value.value())
  side == -outward or (side == 0 and not bound.is_open)
}

pub spec fn Interval.is_positive(self) -> Bool {
  @low is some(low) and low.value.value().above >= if low.is_open { 0 } else { 1 }
}

pub fn Interval.of(range: Range) -> Interval {
  claim every x: Rational { result.has(x) == range.has(x) }

  Interval { low: bound_of(range.low), high: bound_of(range.high) }
}

fn bound_of(end: End) -> Bound? {
  match end {
    :closed(value) => Bound { value: Exact(value), is_open: false }
    :open(value) => Bound { value: Exact(value), is_open: true }
    :unbounded => none
  }
}

fn open_zero() -> Bound {
  claim result.is_open and result.value.value().above == 0

  Bound { value: Exact(Fraction(0)), is_open: true }
}

// Returns the cells that hold some number of the interval.
pub fn Interval.run(self, line: Points) -> Run {
  claim every x: Rational {
    if @has(x) { result.has(line.cell(x)) }
  }

  Run {
    first: outermost_cell(line, @low, outward: -1),
    last: outermost_cell(line, @high, outward: 1),
  }
}

// Returns the farthest cell that holds a number within the bound.
fn outermost_cell(line: Points, end: Bound?, outward: Int) -> Int {
  proved require outward is -1 | 1
  claim every x: Rational {
    if lets_in(end, x, outward) { rational.sign(line.cell(x) - result) != outward }
  } by {
    if end is some(limit) { scale.cells_rise(line.line(), x, limit.value.value()) }
  }

  bound = end else return outward * line.last_cell()
  cell = exact_cell(line, bound.value)
  if bound.is_open and cell % 2 == 0 { cell - outward } else { cell }
}

fn exact_cell(line: Points, value: Exact) -> Int {
  claim result == line.cell(value.value())

  magnitude = if value.sign() < 0 { value.negated() } else { value }
  cell = line.search(
    point => Exact(point).compare(magnitude) < 0,
    point => Exact(point).compare(magnitude) > 0,
  )
  proof points.search_finds_cell(line, value.value(), cell)
  if value.sign() < 0 { -cell } else { cell }
}

// True if a lets in every number that b does.
fn is_as_far(a: Bound?, b: Bound?, outward: Int) -> Bool {
  proved require outward is -1 | 1
  claim every x: Rational {
    if result {
      lets_in(a, x, outward) or not lets_in(b, x, outward)
    } else {
      lets_in(b, x, outward) or not lets_in(a, x, outward)
    }
  }

  outer = a else return true
  inner = b else return false
  side = outer.value.compare(inner.value)
  side == outward or (side == 0 and (inner.is_open or not outer.is_open))
}

pub fn Interval.starts_before(self, other: Interval) -> Bool {
  not is_as_far(other.low, @low, outward: -1)
}

pub fn Interval.covers(self, other: Interval) -> Bool {
  claim if result {
    every x: Rational {
      if other.has(x) { @has(x) }
    }
  }

  is_as_far(@low, other.low, outward: -1) and is_as_far(@high, other.high, outward: 1)
}

// True if all of this interval is below all of `next`.
pub fn Interval.is_below(self, next: Interval) -> Bool {
  claim if result {
    every x: Rational {
      every y: Rational {
        if @has(x) and next.has(y) { order(x, y) < 0 }
      }
    }
  }

  high = @high else return false
  low = next.low else return false
  side = high.value.compare(low.value)
  prove every x: Rational {
    every y: Rational {
      if side <= 0 and order(x, high.value.value()) <= 0 and order(y, low.value.value()) >= 0 {
        order(x, y) == min(side, min(order(x, high.value.value()), -order(y, low.value.value())))
      }
    }
  } by {
    rational.order_chains(x, high.value.value(), low.value.value())
    rational.order_chains(x, low.value.value(), y)
  }

  side < 0 or (side == 0 and (high.is_open or low.is_open))
}

// True if some number is above all of this interval, and below all of `next`.
pub fn Interval.stops_short_of(self, next: Interval) -> Bool {
  high = @high else return false
  low = next.low else return false
  side = high.value.compare(low.value)
  side < 0 or (side == 0 and high.is_open and low.is_open)
}

// Widens this just enough to cover the other one too.
pub fn Interval.stretch(edit self, other: Interval) {
  claim every x: Rational {
    if (old self).has(x) or other.has(x) { @has(x) }
  }

  if not is_as_far(@low, other.low, outward: -1) { @low = other.low }
  if not is_as_far(@high, other.high, outward: 1) { @high = other.high }
}

pub fn Interval.has_zero(self) -> Bool {
  claim every x: Rational {
    if x.above == 0 { result == @has(x) }
  }

  lets_in_zero(@low, outward: -1) and lets_in_zero(@high, outward: 1)
}

fn lets_in_zero(end: Bound?, outward: Int) -> Bool {
  proved require outward is -1 | 1
  claim every x: Rational {
    if x.above == 0 { result == lets_in(end, x, outward) }
  }

  bound = end else return true
  bound.value.sign() == outward or (bound.value.sign() == 0 and not bound.is_open)
}

// Returns the part that's above zero.
pub fn Interval.positive(self) -> Interval? {
  claim if result is some(part) { part.is_positive() }
  claim every x: Rational {
    if x.above > 0 and @has(x) { result is some(part) and part.has(x) }
  }

  if @high is some(high) and high.value.sign() <= 0 { return none }
  if lets_in_zero(@low, outward: -1) { Interval { low: open_zero(), high: @high } } else { self }
}

pub fn Interval.negated(self) -> Interval {
  claim every x: Rational {
    if @has(x) { result.has(x.negated()) }
  }

  Interval { low: negate(@high), high: negate(@low) }
}

fn negate(end: Bound?) -> Bound? {
  claim every x: Rational {
    lets_in(result, x.negated(), -1) == lets_in(end, x, 1)
      and lets_in(result, x.negated(), 1) == lets_in(end, x, -1)
  }

  bound = try end
  Bound { value: bound.value.negated(), is_open: bound.is_open }
}

// Returns the sums of any two intervals, or the products of two positive ones.
pub fn Interval.combined(self, law: Law, other: Interval) -> Interval {
  proved require law == :addition or (@is_positive() and other.is_positive())
  claim every x: Rational {
    every y: Rational {
      if @has(x) and other.has(y) { result.has(law.of(x, y)) }
    }
  } by {
    results_are_within(law, self, other, result, x, y)
  }

  Interval { low: combine(law, @low, other.low), high: combine(law, @high, other.high) }
}

fn combine(law: Law, left: Bound?, right: Bound?) -> Bound? {
  claim is_combined(law, left, right, result)

  a = try left
  b = try right
  value = if law == :addition { a.value.plus(b.value) } else { a.value.times(b.value) }
  Bound { value, is_open: a.is_open or b.is_open }
}

// Returns the reciprocals of a positive interval.
pub fn Interval.reciprocal(self) -> Interval {
  proved require @is_positive()
  claim every x: Rational {
    if @has(x) { result.has(x.reciprocal()) }
  }

  Interval { low: invert(@high) else open_zero(), high: invert(@low) }
}

fn invert(end: Bound?) -> Bound? {
  claim every x: Rational {
    if x.above > 0 {
      (not lets_in(end, x, 1) or lets_in(result, x.reciprocal(), -1))
        and (end is none or not lets_in(end, x, -1) or lets_in(result, x.reciprocal(), 1))
    }
  }

  bound = try end
  if bound.value.sign() == 0 { return none }
  Bound { value: bound.value.reciprocal(), is_open: bound.is_open }
}

// Returns the powers of a positive interval, or none if an end would be too large.
pub fn Interval.power(take self, exponent: ExactExponent) -> Interval? {
  proved require @is_positive()
  claim if result is some(powers) {
    every x: Rational {
      if (old self).has(x) { powers.has(x.power(exponent)) }
    }
  }

  if edit @low is some(low) { low.value = try low.value.power(exponent) }
  if edit @high is some(high) { high.value = try high.value.power(exponent) }
  self
}

// Returns the same interval, or none if an end is too large to go on from.
pub fn Interval.fitted(take self) -> Interval? {
  claim if result is some(same) {
    every x: Rational { same.has(x) == (old self).has(x) }
  }

  if edit @low is some(low) { low.value = try low.value.fitted() }
  if edit @high is some(high) { high.value = try high.value.fitted() }
  self
}
