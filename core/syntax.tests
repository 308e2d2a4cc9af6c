// Returns how many factors of x the steps multiply together.
fn factors(steps: [Step]) -> i128 {
  var counts = List<i128>()
  for step in steps {
    counts.push(match step {
      :named(_) => 1
      :power(x, exponent) => exponent * counts[x]
      :binary(:multiply, a, b) => counts[a] + counts[b]
      else => panic("a power only multiplies")
    })
  }

  counts[counts.size - 1]
}

type AnyExponent = u64 where it > 0

// No line has points that are close enough to tell the highest powers apart.
test "a power has as many factors as its exponent" (exponent: AnyExponent) {
  expect factors(parse_formula("x^{exponent}")) == exponent
}

test "every bit of an exponent counts" {
  exponent = (u64(1) << 63) | (u64(1) << each(0..64))
  expect factors(parse_formula("x^{exponent}")) == exponent
}

test "every product in a power multiplies by its base" (exponent: AnyExponent) {
  for step in parse_formula("x^{exponent}") {
    expect step.multiplies_by_base() == (step is :binary(_, _, _))
  }
}

test "no product that's written out is taken for part of a power" {
  formula = each("x*x", "x^2*x", "x*x^2", "x^128*x", "(x*y)*(y*x)", "-x*-2", "2/3*x", "x*(2/3)")
  expect not parse_formula(formula).any(step => step.multiplies_by_base())
}
