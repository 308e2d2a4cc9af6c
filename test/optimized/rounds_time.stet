// Narrows equations that go round and round, ruling out a point or two each time. The limits are on
// CPU time. Those of 10 seconds are requirements, and the others are five to ten times what the
// work takes.

import random
import sorn { Effort, NumberLine, Uncertain }
import ./support { Values, all_of, narrow_within, whole_line }

// Returns every number but the whole numbers that are points.
fn without_wholes<n>(line: NumberLine<n>) -> Uncertain<n> {
  gaps = List.filled_by(16 * n, i => "({i - 8 * n}, {i - 8 * n + 1})")
  line.read("(-inf, {-8 * n}) or {gaps.join(" or ")} or ({8 * n}, inf)")
}

// Names that aren't in `expected` may have any answer.
fn expect_within<n>(
  limit: Duration,
  line: NumberLine<n>,
  effort: Effort,
  equations: Str,
  values: Values<n>,
  expected: Values<n>?,
) {
  var answer = narrow_within(limit, line, equations, values, effort)
  if edit answer is some(sets) and expected is some(known) {
    sets.retain((name, _) => known.has(name))
  }

  if answer != expected { panic("narrowing left the wrong values") }
}

fn equal_reciprocals(line: NumberLine<512>) {
  (every_x, left) = (all_of("x", line.everything()), without_wholes(line))
  expect_within(10s, line, :quick, "1/x = 1/(x+1)", every_x, all_of("x", left))
  beyond = line.read("(-inf, -4096) or (4096, inf)")
  expect_within(10s, line, :thorough, "1/x = 1/(x+1)", every_x, all_of("x", beyond))

  var expected = all_of("x y", left)
  expected["z"] = line.reciprocal(left)
  values = all_of("x y z", line.everything())
  expect_within(10s, line, :quick, "y = x + 1; z = 1/x; z = 1/y", values, expected)
}

// Returns one of the forms, with `term` in place of its "_".
fn one_of(edit rng: random.Rng, forms: [Str], term: Str) -> Text {
  forms[rng.below(forms.size)].replace("_", term)
}

// Two numbers that are 1 apart can't have the same reciprocal. Neither is 0, so neither is 1 or -1,
// and so on through the whole numbers. However that's written, and whatever else uses x, a round
// shouldn't take longer for all the holes that the earlier ones left.
fn any_loop(line: NumberLine<512>) {
  shifts: List<Str> = ["(_ + 1)", "(1 + _)", "(_ - 1)", "-(1 - _)"]
  inverses: List<Str> = ["1/_", "-1/_", "-(1/_)", "1/_ * 1", "0 - 1/_"]
  others: List<Str> = [
    "w = -_^3", "w^3 = _", "w = _ * v", "w = v - _", "w = _ * (1/_)", "w = _ * _",
  ]
  var rng = random.new(1)
  for other in others {
    shifted = one_of(edit rng, shifts, "x")
    inverse = one_of(edit rng, inverses, "_")
    (left, right) = (inverse.replace("_", "x"), inverse.replace("_", shifted))
    circle = if rng.below(2) == 0 { "{left} = {right}" } else { "z = {right}; {left} = z" }
    equations = "{circle}; {other.replace("_", "x")}"
    values = all_of("v w x z", line.everything())
    expect_within(20s, line, :quick, equations, values, all_of("x", without_wholes(line)))
  }
}

fn different_units(line: NumberLine<64>) {
  apart = "1000*a = 1000*b + 1000; a = b"
  (everywhere, bounded) =
    (all_of("a b", line.everything()), all_of("a b", line.read("[-500, 500]")))
  expect_within(10s, line, :precise, apart, everywhere, all_of("a b", without_wholes(line)))
  expect_within(10s, line, :precise, apart, bounded, none)
  expect_within(
    10s,
    line,
    :precise,
    "1000*a + 1000*b = 5000; 1000*a + 1000*b = 6000",
    bounded,
    none,
  )
}

// One equation says that a is 1 more than b, in units that are beyond the line, and the others that
// they're equal. From a hole at 0, that rules out each whole number, and from a range, all of it.
fn any_disagreement(line: NumberLine<64>) {
  differences: List<Str> = [
    "_*a - _*b = _",
    "_*b + _*u = a*_",
    "a/_ - b/_ = 1/_",
    "-_*b = _ - _*a",
    "a + _ = b + _ + 1",
    "(_*a - _*b)^3 = _^3",
  ]

  equalities: List<Str> = ["a = b", "_*b = _*a", "b = c; c = a", "a = b; c = a*w"]
  var rng = random.new(2)
  for index, difference in differences {
    unit = "{1_000 + rng.below(1_000_000)}"
    equations = "{difference}; {equalities[index % equalities.size]}".replace("_", unit)
    var values = all_of("a b c", line.read("(-inf, 0) or (0, inf)"))
    values["u"] = line.read("1")
    values["w"] = line.read("[1, 512]")
    expect_within(20s, line, :precise, equations, values, all_of("a b", without_wholes(line)))
    values["a"] = line.read("[{-400 - rng.below(100)}, {400 + rng.below(100)}]")
    values["c"] = line.everything()
    expect_within(20s, line, :precise, equations, values, none)
  }
}

fn main() {
  line = whole_line<64>()
  different_units(line)
  any_disagreement(line)

  large = whole_line<512>()
  equal_reciprocals(large)
  any_loop(large)
}
