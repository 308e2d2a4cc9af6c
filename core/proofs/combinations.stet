// The words that the search's claims use.

part of combinations

// True if each name has a number, which is in one of the cells that it may pick.
pub spec fn allows(line: Points, choices: Choices, numbers: Numbers) -> Bool {
  every name, runs in choices {
    numbers.named.get(name) is some(x) and any run in runs { run.has(line.cell(x)) }
  }
}

spec fn is_in(line: Points, block: Block, numbers: Numbers) -> Bool {
  every name, run in block { numbers.named.get(name) is some(x) and run.has(line.cell(x)) }
}

spec fn is_in_any(line: Points, blocks: [Block], numbers: Numbers) -> Bool {
  any block in blocks { is_in(line, block, numbers) }
}

// It has the true value, or else it's flagged because there isn't one.
pub spec fn Outcome.accounts_for(self, value: Rational?) -> Bool {
  if value is some(x) { @values.has(x) } else { @may_divide_by_zero }
}

spec fn are_right(steps: [Step], results: Map<Size, Outcome>, numbers: Numbers) -> Bool {
  every at, outcome in results { outcome.accounts_for(true_value(steps, at, numbers)) }
}

// True if the difference of an equation's two sides is zero.
pub spec fn is_solved(steps: [Step], numbers: Numbers) -> Bool {
  true_value(steps, steps.size - 1, numbers) is some(x) and x.above == 0
}

spec fn raised(base: Rational?, exponent: Int) -> Rational? { (try base).power(exponent) }

proof fn powers_build_up() {
  claim every x: Rational { x.power(1) == x }
  claim every x: Rational {
    every k: Int {
      if k >= 1 { x.power(k).times(x) == x.power(k + 1) }
    }
  }

  claim every x: Rational {
    every j: Int {
      every k: Int {
        if j >= 1 and k >= 1 { x.power(j).power(k) == x.power(j * k) }
      }
    }
  } by {
    rational.power_of_power(x, j, k)
  }
}
