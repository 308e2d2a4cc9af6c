// Exact sets of real numbers. Each operation gives just the numbers that it can give for some
// choice of its operands' values.

import ./cells { Run }
import ./exact { Exponent }
import ./fraction { Fraction }
import ./interval { Interval }
import ./law { Law }
import ./points { Points }
import ./range { Range }
import ./syntax { Operator }

// The intervals are in rising order, and no two of them could be joined.
pub type Reals { intervals: List<Interval> }

fn Reals.new(take intervals: List<Interval>) -> Reals {
  if intervals.size <= 1 { return Reals { intervals } }

  intervals.sort_with((a, b) => a.starts_before(b))
  var joined = List<Interval>()
  for interval in take intervals {
    if joined.is_empty() or joined[joined.size - 1].stops_short_of(interval) {
      joined.push(interval)
    } else {
      joined[joined.size - 1].stretch(interval)
    }
  }

  Reals { intervals: joined }
}

pub fn Reals.point(value: Fraction) -> Reals {
  Reals { intervals: [Interval.of(Range.point(value))] }
}

pub fn Reals.of_runs(line: Points, runs: [Run]) -> Reals {
  Reals(runs.map(run => Interval.of(line.range_of(run))))
}

// Returns the cells that hold one of these numbers. The runs may overlap.
pub fn Reals.runs(self, line: Points) -> List<Run> {
  @intervals.map(interval => interval.run(line))
}

pub fn Reals.has_zero(self) -> Bool { @intervals.any(interval => interval.has_zero()) }

pub fn Reals.meets(self, other: Reals) -> Bool {
  @intervals.any(a => other.intervals.any(b => not a.is_below(b) and not b.is_below(a)))
}

fn Reals.covers(self, interval: Interval) -> Bool {
  after = @intervals.partition_point(own => not interval.starts_before(own))
  after > 0 and @intervals[after - 1].covers(interval)
}

// Returns the same set, or none if an end is too large to go on from.
pub fn Reals.fitted(take self) -> Reals? {
  var intervals = List<Interval>()
  for interval in take @intervals { intervals.push(try interval.fitted()) }
  Reals { intervals }
}

fn Reals.union(take self, take other: Reals) -> Reals {
  if other.intervals.is_empty() { return self }
  @intervals.append(take other.intervals)
  Reals(take @intervals)
}

pub fn Reals.negated(self) -> Reals {
  var intervals = @intervals.map(interval => interval.negated())
  intervals.reverse()
  Reals { intervals }
}

fn Reals.positive(self) -> List<Interval> { @intervals.filter_map(interval => interval.positive()) }

// A division leaves out a divisor of zero.
pub fn Reals.apply(self, operator: Operator, other: Reals) -> Reals {
  match operator {
    :add => combine(:addition, @intervals, other.intervals)
    :subtract => combine(:addition, @intervals, other.negated().intervals)
    :multiply => @times(other)
    :divide => @times(other.reciprocal())
  }
}

fn combine(law: Law, lefts: [Interval], rights: [Interval]) -> Reals {
  var results = Union()
  for left in lefts {
    for right in rights { results.add_interval(left.combined(law, right)) }
  }

  results.finish()
}

fn Reals.times(self, other: Reals) -> Reals {
  (a_above, a_below) = (@positive(), @negated().positive())
  (b_above, b_below) = (other.positive(), other.negated().positive())
  above =
    combine(:multiplication, a_above, b_above).union(combine(:multiplication, a_below, b_below))
  below =
    combine(:multiplication, a_above, b_below).union(combine(:multiplication, a_below, b_above))
  has_zero = (@has_zero() and not other.intervals.is_empty())
    or (other.has_zero() and not @intervals.is_empty())
  signed(above, below, has_zero)
}

// Puts a set together from the magnitudes of its positive and its negative numbers.
fn signed(take above: Reals, below: Reals, has_zero: Bool) -> Reals {
  nonzero = above.union(below.negated())
  if has_zero { nonzero.union(Reals.point(Fraction(0))) } else { nonzero }
}

fn Reals.reciprocal(self) -> Reals {
  signed(@positive_reciprocals(), @negated().positive_reciprocals(), has_zero: false)
}

fn Reals.positive_reciprocals(self) -> Reals {
  Reals(@positive().map(interval => interval.reciprocal()))
}

// Returns none if an end would be too large.
pub fn Reals.power(self, exponent: Exponent) -> Reals? {
  if exponent % 2 == 0 {
    signed(try @union(@negated()).positive_powers(exponent), Reals([]), @has_zero())
  } else {
    signed(try @positive_powers(exponent), try @negated().positive_powers(exponent), @has_zero())
  }
}

fn Reals.positive_powers(self, exponent: Exponent) -> Reals? {
  var intervals = List<Interval>()
  for base in @positive() { intervals.push(try base.power(exponent)) }
  Reals { intervals }
}

// Gathers many sets into one. New intervals wait until there are as many as have been joined, so
// that neither the sorting nor the memory grows with the ones that overlap.
pub type Union { joined: Reals, waiting: List<Interval> }

pub fn Union.new() -> Union { Union { joined: Reals([]), waiting: [] } }

pub fn Union.add(edit self, take set: Reals) {
  for interval in take set.intervals { @add_interval(interval) }
}

fn Union.add_interval(edit self, take interval: Interval) {
  if @joined.covers(interval) { return }
  @waiting.push(interval)
  if @waiting.size >= @joined.intervals.size { @joined = replace(edit self, Union()).finish() }
}

// If this is true, adding the set would change nothing. It overlooks the intervals that are
// waiting.
pub fn Union.covers(self, set: Reals) -> Bool {
  set.intervals.all(interval => @joined.covers(interval))
}

pub fn Union.finish(take self) -> Reals {
  Union { joined, waiting } = take self
  joined.union(Reals(waiting))
}
