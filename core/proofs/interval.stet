// Why combining two intervals' ends bounds all of their results.

part of interval

spec fn is_combined(rule: Law, left: Bound?, right: Bound?, both: Bound?) -> Bool {
  bound = both else return true
  left is some(a)
    and right is some(b)
    and bound.value.value() == rule.of(a.value.value(), b.value.value())
    and bound.is_open == (a.is_open or b.is_open)
}

proof fn members_are_positive(interval: Interval, x: Rational) {
  about interval.has(x)
  claim if interval.is_positive() and interval.has(x) {
    x.above > 0
      and (interval.high is none or (interval.high is some(high) and high.value.value().above > 0))
  }
}

proof fn results_are_within(
  rule: Law,
  a: Interval,
  b: Interval,
  results: Interval,
  x: Rational,
  y: Rational,
) {
  require rule == :addition or (a.is_positive() and b.is_positive())
  require is_combined(rule, a.low, b.low, results.low),
    is_combined(rule, a.high, b.high, results.high)
  require a.has(x), b.has(y)
  claim results.has(rule.of(x, y))

  unfold b.has(y)
  members_are_positive(a, x)
  if a.low is some(p) and b.low is some(q) {
    if rule.covers(q.value.value()) { law.rises(rule, x, y, p.value.value(), q.value.value()) }
  }

  if a.high is some(p) and b.high is some(q) {
    law.rises(rule, p.value.value(), q.value.value(), x, y)
  }
}
