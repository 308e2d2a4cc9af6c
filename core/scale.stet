// Which numbers each cell stands for. None of this is built into a program.

part proofs/scale

import ./fraction { Fraction }
import ./law { Law }
import ./rational { Rational, order, sign }

// Points that are mirrored around a law's identity. `rising` is the identity and the points above
// it, and the others are their inverses. The whole line is a scale for addition, and its positive
// half is one for multiplication.
pub spec data Scale { law: Law, rising: [Fraction] }

pub spec fn Scale.is_valid(self) -> Bool {
  opaque

  claim if result { @rising.size > 0 }

  @rising.size > 0 and @rising[0].value() == @law.identity() and is_rising(@rising)
}

pub spec fn is_rising(points: [Fraction]) -> Bool {
  every j in 0..points.size {
    every i in 0..j { order(points[i].value(), points[j].value()) < 0 }
  }
}

pub spec fn Scale.has_point(self, i: Int) -> Bool { -@rising.size < i < @rising.size }

// Point 0 is the identity, and point -i is the inverse of point i.
pub spec fn Scale.point(self, i: Int) -> Rational {
  if not @has_point(i) { return @law.identity() }
  if i < 0 { @law.inverse(@rising[-i].value()) } else { @rising[i].value() }
}

pub spec fn Scale.last_cell(self) -> Int { 2 * @rising.size - 1 }

// Returns 2i if x is point i, and 2i + 1 if it's above that point and below any next one.
pub spec fn Scale.cell(self, x: Rational) -> Int {
  opaque

  claim if @rising.size > 0 { -@last_cell() <= result <= @last_cell() }

  @cell_through(x, @rising.size - 1)
}

// Returns the cell of x as if there were no point above point i.
spec fn Scale.cell_through(self, x: Rational, i: Int) -> Int {
  decreases i + @rising.size
  claim if i >= -@rising.size { -@last_cell() <= result <= 2 * i + 1 }

  if i <= -@rising.size { return -@last_cell() }
  if order(x, @point(i)) >= 0 { 2 * i + order(x, @point(i)) } else { @cell_through(x, i - 1) }
}
