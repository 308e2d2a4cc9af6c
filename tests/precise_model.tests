// A slow, plain model of the precise effort. It lists every combination, and works each one out as
// a list of pieces, none of which has zero inside it. It never groups, skips or joins anything.

import random
import sorn { Uncertain }
import ./fixture { Fixture }
import ./model { Operator, Piece, Ratio, ratio, symbol, zero }

pub type Name = x | y | z

pub type Tree =
  | named(Name)
  | number(Ratio)
  | minus(Tree)
  | power(Tree, Int)
  | joined(Operator, Tree, Tree)

pub fn Tree.written(self) -> Text {
  match self {
    :named(name) => name.name
    :number(value) => "({value.above}/{value.below})"
    :minus(x) => "(-{x.written()})"
    :power(x, exponent) => "({x.written()}^{exponent})"
    :joined(operator, a, b) => "({a.written()} {symbol(operator)} {b.written()})"
  }
}

// A piece for each name. Those of the names that a formula doesn't use make no difference.
pub type Combination = [Piece; 3]

pub fn combinations(sets: [List<Piece>]) -> List<Combination> {
  var all = List<Combination>()
  for x in sets[0] {
    for y in sets[1] {
      for z in sets[2] { all.push([x, y, z]) }
    }
  }

  all
}

pub data Worked { pieces: List<Piece>, divides_by_zero: Bool = false }

// The model's ratios are Ints, and could overflow.
pub data TooLarge {}

pub fn Tree.worked(self, picks: Combination) -> Worked fails TooLarge {
  match self {
    :named(name) => Worked { pieces: [picks[Int(name)]] }
    :number(value) => Worked { pieces: [Piece { low: value, high: value }] }
    :minus(x) => {
      operand = x.worked(picks)
      Worked { ..operand, pieces: operand.pieces.map(piece => piece.negated()) }
    }
    :power(x, exponent) => {
      base = x.worked(picks)
      Worked { ..base, pieces: base.pieces.map(piece => raised(piece, exponent)) }
    }
    :joined(operator, a, b) => {
      (left, right) = (a.worked(picks), b.worked(picks))
      images = left.pieces.flat_map(x => right.pieces.filter_map(y => operator.image(x, y)))
      Worked {
        pieces: images.flat_map(image => cut_at_zero(checked(image))),
        divides_by_zero: left.divides_by_zero
          or right.divides_by_zero
          or (operator == :divide and right.pieces.any(piece => piece.has(zero))),
      }
    }
  }
}

// All of a piece's numbers have one sign, so its products with itself are just its powers.
fn raised(base: Piece, exponent: Int) -> Piece fails TooLarge {
  var power = base
  for _ in 1..exponent { power = checked(power.times(base)) }
  power
}

fn checked(piece: Piece) -> Piece fails TooLarge {
  for end in [piece.low, piece.high] {
    if max(end.above.abs(), end.below) > 2_000_000_000 { fail TooLarge {} }
  }

  piece
}

fn cut_at_zero(piece: Piece) -> List<Piece> {
  if piece.is_point() or not piece.has(zero) { return [piece] }
  [Piece { ..piece, high: zero }, Piece { low: zero, high: zero }, Piece { ..piece, low: zero }]
}

// Returns a formula with this many names and numbers.
pub fn any_tree(edit rng: random.Rng, leaves: Int) -> Tree {
  tree = if leaves > 1 {
    on_left = 1 + rng.below(leaves - 1)
    operator = Operator.all[rng.below(4)]
    Tree.joined(operator, any_tree(edit rng, on_left), any_tree(edit rng, leaves - on_left))
  } else if rng.below(4) == 0 {
    Tree.number(ratio(rng.below(15) - 7, 1 + rng.below(3)))
  } else {
    Tree.named(Name.all[rng.below(3)])
  }

  match rng.below(10) {
    0 => :minus(tree)
    1 => :power(tree, 2 + rng.below(3))
    else => tree
  }
}

// Returns a set for each name, of one to three runs of pieces.
pub fn any_sets(edit rng: random.Rng, line: [Piece]) -> List<List<Piece>> {
  var sets = List.filled(3, List<Piece>())
  for edit set in sets {
    for _ in 0..=rng.below(3) {
      for piece in line[rng.below(line.size)..].first_items(1 + rng.below(7)) {
        set.push_unique(piece)
      }
    }
  }

  sets
}

pub fn values_of(fixture: Fixture<1>, sets: [List<Piece>]) -> Map<Text, Uncertain<1>> {
  Map.of_pairs(Name.all.map(name => (copy name.name, fixture.set(sets[Int(name)]))))
}
