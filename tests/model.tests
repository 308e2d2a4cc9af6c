// A slow, plain model, written from the spec. It has no tables, bits or symmetry, and calls nothing
// of the package's. It works out the exact interval of results for two pieces of the line, and then
// looks for the pieces that overlap it.

import big { Integer }

// A ratio with nothing below it is an infinity. The tests keep these small enough for an Int.
pub data Ratio { above: Int, below: Int }

pub const zero = Ratio { above: 0, below: 1 }
const infinity = Ratio { above: 1, below: 0 }

pub fn ratio(above: Int, below: Int = 1) -> Ratio {
  divisor = above.gcd(below) * if below < 0 { -1 } else { 1 }
  Ratio { above: above / divisor, below: below / divisor }
}

pub fn Ratio.is_below(self, other: Ratio) -> Bool {
  if @below == 0 and other.below == 0 { return @above < other.above }
  i128(@above) * other.below < i128(other.above) * @below
}

pub fn Ratio.negated(self) -> Ratio { Ratio { above: -@above, below: @below } }

pub fn Ratio.inverted(self) -> Ratio { ratio(@below, @above) }

pub fn Ratio.times(self, other: Ratio) -> Ratio {
  ratio(@above * other.above, @below * other.below)
}

pub fn Ratio.plus(self, other: Ratio) -> Ratio {
  if @below == 0 { return self }
  ratio(@above * other.below + other.above * @below, @below * other.below)
}

// One number if its ends are equal, and otherwise all the numbers strictly between them.
pub data Piece { low: Ratio, high: Ratio }

pub fn Piece.is_point(self) -> Bool { @low == @high }

pub fn Piece.has(self, value: Ratio) -> Bool {
  if @is_point() { value == @low } else { @low.is_below(value) and value.is_below(@high) }
}

pub fn Piece.overlaps(self, other: Piece) -> Bool {
  if @is_point() { return other.has(@low) }
  if other.is_point() { return @has(other.low) }
  @low.is_below(other.high) and other.low.is_below(@high)
}

pub fn Piece.negated(self) -> Piece { Piece { low: @high.negated(), high: @low.negated() } }

pub fn Piece.plus(self, other: Piece) -> Piece {
  Piece { low: @low.plus(other.low), high: @high.plus(other.high) }
}

fn Piece.is_negative(self) -> Bool { @low.is_below(zero) }

pub fn Piece.times(self, other: Piece) -> Piece {
  if @has(zero) or other.has(zero) { return Piece { low: zero, high: zero } }
  if @is_negative() { return @negated().times(other).negated() }
  if other.is_negative() { return @times(other.negated()).negated() }
  Piece { low: @low.times(other.low), high: @high.times(other.high) }
}

pub fn Piece.over(self, other: Piece) -> Piece? {
  if other.has(zero) { return none }
  if other.is_negative() { return @negated().over(other.negated()) }
  @times(Piece { low: other.high.inverted(), high: other.low.inverted() })
}

// Returns the points and gaps of a line, from the lowest to the highest.
pub fn pieces(chosen: [Ratio]) -> List<Piece> {
  var points: List<Ratio> = [zero, ratio(1), ratio(-1)]
  for value in chosen {
    for signed in [value, value.negated()] {
      points.push_unique(signed)
      if signed != zero { points.push_unique(signed.inverted()) }
    }
  }

  points.sort_with((a, b) => a.is_below(b))
  var all = List<Piece>(), previous = infinity.negated()
  for point in points {
    all.extend([Piece { low: previous, high: point }, Piece { low: point, high: point }])
    previous = point
  }

  all.push(Piece { low: previous, high: infinity })
  all
}

pub type Operator = add | subtract | multiply | divide

pub table symbol(operator: Operator) -> Str {
  :add      => "+"
  :subtract => "-"
  :multiply => "*"
  :divide   => "/"
}

// Returns none if it divides by zero.
pub fn Operator.result(self, a: Ratio, b: Ratio) -> Ratio? {
  match self {
    :add => a.plus(b)
    :subtract => a.plus(b.negated())
    :multiply => a.times(b)
    :divide if b == zero => none
    :divide => a.times(b.inverted())
  }
}

// Returns every result of the operator for two pieces, or none if it has no result.
pub fn Operator.image(self, a: Piece, b: Piece) -> Piece? {
  match self {
    :add => a.plus(b)
    :subtract => a.plus(b.negated())
    :multiply => a.times(b)
    :divide => a.over(b)
  }
}

// Returns the pieces of the line that hold a result for some numbers in a and b.
pub fn Operator.results(self, line: [Piece], a: [Piece], b: [Piece]) -> List<Piece> {
  images = a.flat_map(x => b.filter_map(y => @image(x, y)))
  line.filter(piece => images.any(image => image.overlaps(piece)))
}

// A power of a ratio, which may be far too large for an Int.
data Power { above: Integer, below: Integer }

fn Ratio.raised(self, exponent: Int) -> Power {
  var above = Integer.from_int(1), below = Integer.from_int(1)
  for _ in 0..exponent {
    above = above.mul_int(@above)
    below = below.mul_int(@below)
  }

  Power { above, below }
}

// Returns -1, 0 or 1, as this is below, equal to or above `other`.
fn Power.compare(self, other: Ratio) -> Int {
  if @below.is_zero() and other.below == 0 { return (@above.sign() - other.above).sign() }
  @above.mul_int(other.below).compare(@below.mul_int(other.above))
}

// Returns the pieces of the line that hold this power of some real number in the piece.
pub fn Piece.powers(self, line: [Piece], exponent: Int) -> List<Piece> {
  if exponent % 2 == 0 and @is_negative() { return @negated().powers(line, exponent) }
  (low, high) = (@low.raised(exponent), @high.raised(exponent))
  line.filter(piece => if @is_point() and piece.is_point() {
    low.compare(piece.low) == 0
  } else {
    low.compare(piece.high) < 0 and high.compare(piece.low) > 0
  })
}
