// What a set means, in the words that the claims use. None of this is built into a program.

part of sorn

spec fn NumberLine.has<n>(self, set: Uncertain<n>, x: Rational) -> Bool {
  set.cells.holds(@points.cell(x))
}

// True if the set has no cell beyond the ends of this line, as is so of any that the line makes.
spec fn NumberLine.fits<n>(self, set: Uncertain<n>) -> Bool {
  every cell: Int {
    if set.cells.holds(cell) { @points.has_cell(cell) }
  }
}

// Every possible true result is in the set.
spec fn NumberLine.has_all_results<n>(
  self,
  set: Uncertain<n>,
  a: Uncertain<n>,
  operator: Operator,
  b: Uncertain<n>,
) -> Bool {
  every x: Rational {
    every y: Rational {
      if @has(a, x) and @has(b, y) and operator.of(x, y) is some(z) { @has(set, z) }
    }
  }
}

// Each point or gap of the set holds a true result, so an end is only closed if a result is there.
spec fn NumberLine.has_only_results<n>(
  self,
  set: Uncertain<n>,
  a: Uncertain<n>,
  operator: Operator,
  b: Uncertain<n>,
) -> Bool {
  every cell: Int {
    if set.cells.holds(cell) { @has_result_in(cell, a, operator, b) }
  }
}

spec fn NumberLine.has_result_in<n>(
  self,
  cell: Int,
  a: Uncertain<n>,
  operator: Operator,
  b: Uncertain<n>,
) -> Bool {
  any i: Int {
    any j: Int {
      a.cells.holds(i) and b.cells.holds(j) and gives(@points, i, operator, j, cell)
    }
  }
}

// The set has just the points and gaps that hold this power of a real number in `bases`.
spec fn NumberLine.has_just_powers<n>(self, set: Cells<n>, bases: Cells<n>, exponent: Int) -> Bool {
  every cell: Int {
    set.holds(cell) == any base: Int {
      bases.holds(base) and has_power_in(@points, base, exponent, cell)
    }
  }
}

// True if a real number in the cell `base` has its power in `cell`. That number may be irrational,
// so this speaks of two rational ones in `base`, whose powers are in `cell` or on either side of
// it.
spec fn has_power_in(line: Points, base: Int, exponent: Int, cell: Int) -> Bool {
  opaque

  claim if result { line.has_cell(base) and line.has_cell(cell) }

  any x: Rational {
    any y: Rational {
      line.cell(x) == base
        and line.cell(y) == base
        and line.cell(x.power(exponent)) <= cell <= line.cell(y.power(exponent))
    }
  }
}

// True if some numbers in cells i and j have their true result in `cell`.
spec fn gives(line: Points, i: Int, operator: Operator, j: Int, cell: Int) -> Bool {
  opaque

  claim if result {
    line.has_cell(i) and line.has_cell(j) and line.has_cell(cell)
  }

  any x: Rational {
    any y: Rational {
      line.cell(x) == i
        and line.cell(y) == j
        and operator.of(x, y) is some(z)
        and line.cell(z) == cell
    }
  }
}

// Returns the cell of the reciprocals of a cell's numbers.
spec fn mirrored(line: Points, cell: Int) -> Int {
  if cell < 0 { -2 * line.rising.size - cell } else { 2 * line.rising.size - cell }
}

// True if each name's number is in that name's set.
spec fn NumberLine.allows<n>(self, sets: Map<Text, Uncertain<n>>, numbers: Numbers) -> Bool {
  every name, x in numbers.named { sets.get(name) is some(set) and @has(set, x) }
}

spec fn has_every_name(steps: [Step], numbers: Numbers) -> Bool {
  every step in steps {
    if step is :named(name) { numbers.named.has(name) }
  }
}

// True if the step's value depends on a name whose set is flagged.
spec fn uses_flagged<n>(steps: [Step], at: Int, sets: Map<Text, Uncertain<n>>) -> Bool {
  decreases at

  0 <= at < steps.size and match steps[at] {
    :constant(_) => false
    :named(name) => sets.get(name) is some(set) and set.may_divide_by_zero
    :negate(x) | :power(x, _) => x < at and uses_flagged(steps, x, sets)
    :binary(_, a, b) =>
      max(a, b) < at and (uses_flagged(steps, a, sets) or uses_flagged(steps, b, sets))
  }
}

// The set has the true value, or else it's flagged because there isn't one.
spec fn NumberLine.accounts_for<n>(self, set: Uncertain<n>, value: Rational?) -> Bool {
  if value is some(x) { @has(set, x) } else { set.may_divide_by_zero }
}

// True if each step has a true value, and it's in that step's set.
spec fn NumberLine.has_values<n>(
  self,
  sets: [Uncertain<n>],
  steps: [Step],
  numbers: Numbers,
) -> Bool {
  sets.size == steps.size and every at in 0..steps.size {
    true_value(steps, at, numbers) is some(x) and @has(sets[at], x)
  }
}

spec fn only_shrank<n>(before: [Uncertain<n>], after: [Uncertain<n>]) -> Bool {
  after.size == before.size and every at in 0..after.size { is_subset(after[at], before[at]) }
}

spec fn only_differ_at<n>(changed: [Size], before: [Uncertain<n>], after: [Uncertain<n>]) -> Bool {
  after.size == before.size
    and every at in 0..after.size { after[at] == before[at] or changed.has(at) }
}

spec fn is_subset<n>(a: Uncertain<n>, b: Uncertain<n>) -> Bool {
  every cell: Int {
    if a.cells.holds(cell) { b.cells.holds(cell) }
  }
}

spec fn NumberLine.keeps_solutions<n>(
  self,
  steps: [Step],
  before: [Uncertain<n>],
  after: [Uncertain<n>],
) -> Bool {
  every numbers: Numbers {
    if @has_values(before, steps, numbers) { @has_values(after, steps, numbers) }
  }
}

spec fn NumberLine.keeps_solutions_of<n>(
  self,
  equations: [Equation],
  system: System,
  before: [Uncertain<n>],
  after: [Uncertain<n>],
) -> Bool {
  every numbers: Numbers {
    if is_solution(equations, numbers) and @has_values(before, system.steps, numbers) {
      @has_values(after, system.steps, numbers)
    }
  }
}

spec fn NumberLine.has_no_solution<n>(
  self,
  equations: [Equation],
  system: System,
  sets: [Uncertain<n>],
) -> Bool {
  every numbers: Numbers {
    not (is_solution(equations, numbers) and @has_values(sets, system.steps, numbers))
  }
}

// True if none of the equations divides by zero, and the two sides of each are equal.
spec fn is_solution(equations: [Equation], numbers: Numbers) -> Bool {
  every equation in equations {
    has_value_everywhere(equation.steps, numbers)
      and is_zero(equation.steps, equation.steps.size - 1, numbers)
  }
}

spec fn uses_name(equations: [Equation], name: Str) -> Bool {
  any equation in equations {
    any step in equation.steps { step is :named(used) and used == name }
  }
}

spec fn has_flagged_name<n>(equations: [Equation], sets: Map<Text, Uncertain<n>>) -> Bool {
  any name, set in sets { uses_name(equations, name) and set.may_divide_by_zero }
}

spec fn has_value_everywhere(steps: [Step], numbers: Numbers) -> Bool {
  every at in 0..steps.size { true_value(steps, at, numbers) is not none }
}

spec fn is_zero(steps: [Step], at: Int, numbers: Numbers) -> Bool {
  true_value(steps, at, numbers) is some(x) and x.above == 0
}

spec fn is_narrower<n>(a: Uncertain<n>, b: Uncertain<n>) -> Bool {
  is_subset(a, b) and (a.may_divide_by_zero or not b.may_divide_by_zero)
}

spec fn are_narrower<n>(after: Map<Text, Uncertain<n>>, before: Map<Text, Uncertain<n>>) -> Bool {
  every name: Text {
    if before.get(name) is some(set) {
      after.get(name) is some(narrowed) and is_narrower(narrowed, set)
    } else {
      not after.has(name)
    }
  }
}

// True if each name's step has a set that came from that name's own, which this line owns.
spec fn NumberLine.start_from<n>(
  self,
  sets: [Uncertain<n>],
  steps: [Step],
  values: Map<Text, Uncertain<n>>,
) -> Bool {
  sets.size == steps.size and every at in 0..steps.size {
    if steps[at] is :named(name) {
      values.get(name) is some(set) and @owns(set) and is_narrower(sets[at], set)
    }
  }
}
