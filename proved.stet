// A claim about sets is proved for each size of line that some code uses. This file uses every call
// at each size that README.md lists, and nothing runs it.

import ./sorn { Equation, Formula, Fraction, NumberLine, Range, Uncertain }

pub fn use_each_size(chosen: [Fraction], ranges: [Range], text: Str) {
  use_every_call<1>(chosen, ranges, text)
  use_every_call<2>(chosen, ranges, text)
  use_every_call<3>(chosen, ranges, text)
  use_every_call<4>(chosen, ranges, text)
  use_every_call<8>(chosen, ranges, text)
  use_every_call<16>(chosen, ranges, text)
  use_every_call<64>(chosen, ranges, text)
  use_every_call<2_048>(chosen, ranges, text)
}

fn use_every_call<n>(chosen: [Fraction], ranges: [Range], text: Str) {
  line = NumberLine<n>(chosen)
  (a, b) = (line.cover(ranges), line.read(text))
  _ = [line.nothing(), line.everything(), line.number(Fraction(1))]
  _ = [line.add(a, b), line.subtract(a, b), line.multiply(a, b), line.divide(a, b)]
  _ = [
    line.negate(a),
    line.reciprocal(a),
    line.square(a),
    line.union(a, b),
    line.intersection(a, b),
  ]
  _ = [line.contains(a, Fraction(1)), a.is_empty(), a.has_zero()]
  _ = (line.ranges(a), line.text(a), line.table_bytes(), NumberLine<n>.parse(text))
  _ = line.decimal_text(a, 2)

  var values = Map<Text, Uncertain<n>>()
  values["x"] = a
  _ = line.evaluate(Formula.parse(text), values)
  _ = line.narrow([Equation.parse(text)], values)
}
