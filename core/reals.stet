// Exact sets of real numbers. Each operation gives just the numbers that it can give for some
// choice of its operands' values.

import ./cells { Run }
import ./exact { ExactExponent }
import ./fraction { Fraction }
import ./interval { Interval }
import ./law { Law }
import ./points { Points }
import ./range { Range }
import ./rational { Rational, order }
import ./syntax { Operator }

// The intervals are in rising order, and no two of them could be joined.
pub type Reals { intervals: List<Interval> }

pub spec fn Reals.has(self, x: Rational) -> Bool { any_has(@intervals, x) }

spec fn any_has(intervals: [Interval], x: Rational) -> Bool {
  any interval in intervals { interval.has(x) }
}

spec fn are_positive(intervals: [Interval]) -> Bool {
  every interval in intervals { interval.is_positive() }
}

fn Reals.new(take intervals: List<Interval>) -> Reals {
  claim every x: Rational {
    if any_has(old intervals, x) { result.has(x) }
  }

  if intervals.size <= 1 { return Reals { intervals } }

  intervals.sort_with((a, b) => a.starts_before(b))
  spec sorted = intervals
  var joined = List<Interval>()
  for done, interval in take intervals {
    invariant every x: Rational {
      if any_has(sorted[..done], x) { any_has(joined, x) }
    }

    if joined.is_empty() or joined[joined.size - 1].stops_short_of(interval) {
      joined.push(interval)
    } else {
      joined[joined.size - 1].stretch(interval)
    }
  }

  Reals { intervals: joined }
}

pub fn Reals.point(value: Fraction) -> Reals {
  claim every x: Rational {
    if order(x, value.value()) == 0 { result.has(x) }
  }

  Reals { intervals: [Interval.of(Range.point(value))] }
}

pub fn Reals.of_runs(line: Points, runs: [Run]) -> Reals {
  claim every x: Rational {
    if any run in runs { run.has(line.cell(x)) } { result.has(x) }
  }

  Reals(runs.map(run => Interval.of(line.range_of(run))))
}

// Returns the cells that hold one of these numbers. The runs may overlap.
pub fn Reals.runs(self, line: Points) -> List<Run> {
  claim every x: Rational {
    if @has(x) {
      any run in result { run.has(line.cell(x)) }
    }
  }

  @intervals.map(interval => interval.run(line))
}

pub fn Reals.has_zero(self) -> Bool {
  claim every x: Rational {
    if x.above == 0 { result == @has(x) }
  }

  @intervals.any(interval => interval.has_zero())
}

pub fn Reals.meets(self, other: Reals) -> Bool {
  claim every x: Rational {
    every y: Rational {
      if @has(x) and other.has(y) and order(x, y) == 0 { result }
    }
  }

  @intervals.any(a => other.intervals.any(b => not a.is_below(b) and not b.is_below(a)))
}

fn Reals.covers(self, interval: Interval) -> Bool {
  claim every x: Rational {
    if result and interval.has(x) { @has(x) }
  }

  after = @intervals.partition_point(own => not interval.starts_before(own))
  after > 0 and @intervals[after - 1].covers(interval)
}

// Returns the same set, or none if an end is too large to go on from.
pub fn Reals.fitted(take self) -> Reals? {
  claim every x: Rational {
    if result is some(same) and (old self).has(x) { same.has(x) }
  }

  var intervals = List<Interval>()
  for interval in take @intervals { intervals.push(try interval.fitted()) }
  Reals { intervals }
}

fn Reals.union(take self, take other: Reals) -> Reals {
  claim every x: Rational {
    if (old self).has(x) or (old other).has(x) { result.has(x) }
  }

  if other.intervals.is_empty() { return self }
  @intervals.append(take other.intervals)
  Reals(take @intervals)
}

pub fn Reals.negated(self) -> Reals {
  claim every x: Rational {
    if @has(x) { result.has(x.negated()) }
  }

  var intervals = @intervals.map(interval => interval.negated())
  intervals.reverse()
  Reals { intervals }
}

fn Reals.positive(self) -> List<Interval> {
  claim are_positive(result)
  claim every x: Rational {
    if x.above > 0 and @has(x) { any_has(result, x) }
  }

  @intervals.filter_map(interval => interval.positive())
}

// A division leaves out a divisor of zero.
pub fn Reals.apply(self, operator: Operator, other: Reals) -> Reals {
  claim every x: Rational {
    every y: Rational {
      if @has(x) and other.has(y) and operator.of(x, y) is some(z) { result.has(z) }
    }
  }

  match operator {
    :add => combine(:addition, @intervals, other.intervals)
    :subtract => combine(:addition, @intervals, other.negated().intervals)
    :multiply => @times(other)
    :divide => @times(other.reciprocal())
  }
}

fn combine(law: Law, lefts: [Interval], rights: [Interval]) -> Reals {
  proved require law == :addition or (are_positive(lefts) and are_positive(rights))
  claim every x: Rational {
    every y: Rational {
      if any_has(lefts, x) and any_has(rights, y) { result.has(law.of(x, y)) }
    }
  }

  var results = Union()
  for row, left in lefts {
    for column, right in rights {
      invariant every x: Rational {
        every y: Rational {
          if any_has(lefts[..row], x) and any_has(rights, y) { results.has(law.of(x, y)) }
        }
      }

      invariant every x: Rational {
        every y: Rational {
          if left.has(x) and any_has(rights[..column], y) { results.has(law.of(x, y)) }
        }
      }

      results.add_interval(left.combined(law, right))
    }
  }

  results.finish()
}

fn Reals.times(self, other: Reals) -> Reals {
  claim every x: Rational {
    every y: Rational {
      if @has(x) and other.has(y) { result.has(x.times(y)) }
    }
  } by {
    rational.product_of_negatives(x, y)
    prove x.times(y).abs() == Law.multiplication.of(x.abs(), y.abs()) or x.times(y).above == 0
  }

  (a_above, a_below) = (@positive(), @negated().positive())
  (b_above, b_below) = (other.positive(), other.negated().positive())
  above =
    combine(:multiplication, a_above, b_above).union(combine(:multiplication, a_below, b_below))
  below =
    combine(:multiplication, a_above, b_below).union(combine(:multiplication, a_below, b_above))
  has_zero = (@has_zero() and not other.intervals.is_empty())
    or (other.has_zero() and not @intervals.is_empty())
  signed(above, below, has_zero)
}

// Puts a set together from the magnitudes of its positive and its negative numbers.
fn signed(take above: Reals, below: Reals, has_zero: Bool) -> Reals {
  claim every x: Rational {
    if (old above).has(x) or below.has(x.negated()) or (has_zero and x.above == 0) { result.has(x) }
  }

  nonzero = above.union(below.negated())
  if has_zero { nonzero.union(Reals.point(Fraction(0))) } else { nonzero }
}

fn Reals.reciprocal(self) -> Reals {
  claim every x: Rational {
    if x.above != 0 and @has(x) { result.has(x.reciprocal()) }
  }

  signed(@positive_reciprocals(), @negated().positive_reciprocals(), has_zero: false)
}

fn Reals.positive_reciprocals(self) -> Reals {
  claim every x: Rational {
    if x.above > 0 and @has(x) { result.has(x.reciprocal()) }
  }

  Reals(@positive().map(interval => interval.reciprocal()))
}

// Returns none if an end would be too large.
pub fn Reals.power(self, exponent: ExactExponent) -> Reals? {
  claim every x: Rational {
    if result is some(powers) and @has(x) { powers.has(x.power(exponent)) }
  } by {
    rational.power_of_negative(x, exponent)
  }

  if exponent % 2 == 0 {
    signed(try @union(@negated()).positive_powers(exponent), Reals([]), @has_zero())
  } else {
    signed(try @positive_powers(exponent), try @negated().positive_powers(exponent), @has_zero())
  }
}

fn Reals.positive_powers(self, exponent: ExactExponent) -> Reals? {
  claim every x: Rational {
    if result is some(powers) and x.above > 0 and @has(x) { powers.has(x.power(exponent)) }
  }

  var intervals = List<Interval>()
  for base in @positive() { intervals.push(try base.power(exponent)) }
  Reals { intervals }
}

// Gathers many sets into one. New intervals wait until there are as many as have been joined, so
// that neither the sorting nor the memory grows with the ones that overlap.
pub type Union { joined: Reals, waiting: List<Interval> }

pub spec fn Union.has(self, x: Rational) -> Bool { @joined.has(x) or any_has(@waiting, x) }

pub fn Union.new() -> Union { Union { joined: Reals([]), waiting: [] } }

pub fn Union.add(edit self, take set: Reals) {
  claim every x: Rational {
    if (old self).has(x) or (old set).has(x) { @has(x) }
  }

  for interval in take set.intervals { @add_interval(interval) }
}

fn Union.add_interval(edit self, take interval: Interval) {
  claim every x: Rational {
    if (old self).has(x) or (old interval).has(x) { @has(x) }
  }

  if @joined.covers(interval) { return }
  @waiting.push(interval)
  if @waiting.size >= @joined.intervals.size { @joined = replace(edit self, Union()).finish() }
}

// If this is true, adding the set would change nothing. It overlooks the intervals that are
// waiting.
pub fn Union.covers(self, set: Reals) -> Bool {
  claim every x: Rational {
    if result and set.has(x) { @has(x) }
  }

  set.intervals.all(interval => @joined.covers(interval))
}

pub fn Union.finish(take self) -> Reals {
  claim every x: Rational {
    if (old self).has(x) { result.has(x) }
  }

  Union { joined, waiting } = take self
  joined.union(Reals(waiting))
}
