fn interval(text: Str) -> Interval { Interval.of(Range.parse(text)) }

fn line() -> Points { Points([2, 3, 4, 6, 9].map(whole => Fraction(whole))) }

// Returns the cells that hold the interval, as a range.
fn shown(x: Interval) -> Text { "{line().range_of(x.run(line()))}" }

type Part = Int where -12 <= it <= 12
type Parts = Int where 1 <= it <= 12
type Side = closed(Part, Parts) | open(Part, Parts) | unbounded

fn Side.end(self) -> End {
  match self {
    :closed(above, below) => :closed(Fraction(above, below))
    :open(above, below) => :open(Fraction(above, below))
    :unbounded => :unbounded
  }
}

test "an interval is in the same cells as its range" (low: Side, high: Side) {
  range = Range(low.end(), high.end()) catch _ { return }
  run = line().run_of(range)
  expect Interval.of(range).run(line()) == run
  expect Interval.of(range).negated().run(line()) == run.negated()
  expect Interval.of(range).has_zero() == (run.first <= 0 <= run.last)
  expect Interval.of(range).positive().map(part => part.run(line()))
    == if run.last > 0 { Run { first: max(run.first, 1), last: run.last } } else { none }
}

fn combined(a: Str, law: Law, b: Str) -> Text { shown(interval(a).combined(law, interval(b))) }

test combined {
  "[1, 2)", :addition, "[1, 2]"           => "[2, 4)"
  "(-inf, 1000]", :addition, "-999"       => "(-inf, 1]"
  "[1, 2]", :multiplication, "(2, 3]"     => "(2, 6]"
  "(0, 2]", :multiplication, "[2, inf)"   => "(0, inf)"
  "[1, 2]", :multiplication, "[1/3, 1/2]" => "[1/3, 1]"
}

expect shown(interval("(0, 2]").reciprocal()) == "[1/2, inf)"
expect shown(interval("(3, inf)").reciprocal()) == "(0, 1/3)"
expect interval("(2, 3]").power(2).map(x => shown(x)) == "(4, 9]"

test "a shared end only joins two intervals if one of them has it" {
  expect interval("[0, 1)").stops_short_of(interval("(1, 2]"))
  expect not interval("[0, 1]").stops_short_of(interval("(1, 2]"))
  expect not interval("[0, 1)").stops_short_of(interval("[1, 2]"))
}

test "a closed end reaches further than an open one" {
  (closed, open) = (interval("[1, 2]"), interval(each("(1, 2]", "[1, 2)")))
  expect closed.covers(open) and not open.covers(closed)

  var stretched = open
  stretched.stretch(closed)
  expect shown(stretched) == "[1, 2]"
}
