// Bit sets of cells. A cell is one exact point, or the open gap between two neighboring points.
//
// Cells are numbered outward from zero, which is cell 0. Points are even and gaps are odd, and the
// negatives of cell c make up cell -c.

part runs, proofs/runs

// Consecutive cells, including both ends.
pub data Run { first: Int, last: Int }

pub spec fn Run.has(self, cell: Int) -> Bool { @first <= cell <= @last }

pub const zero = Run { first: 0, last: 0 }

pub fn Run.single(cell: Int) -> Run { Run { first: cell, last: cell } }

pub inline fn Run.negated(self) -> Run { Run { first: -@last, last: -@first } }

pub inline fn Run.shifted(self, by: Int) -> Run { Run { first: @first + by, last: @last + by } }

pub fn Run.halves(self) -> (Run, Run) {
  middle = (@first + @last) >> 1
  (Run { first: @first, last: middle }, Run { first: middle + 1, last: @last })
}

// Cell 0 is in the middle of the words. The top bit is never used, so that the cells are symmetric
// and a clear bit follows every run.
pub type Cells<n> { words: [u64; n] }
  claim not has_bit_at(@words, 64 * n - 1)

pub Cells is Equal

// Returns the highest cell that fits in this many words, which is also the bit of cell 0.
pub fn highest_cell(words: Size) -> Int { 32 * words - 1 }

pub spec fn Cells.holds<n>(self, cell: Int) -> Bool {
  opaque

  claim if result { -32 * n < cell < 32 * n }

  bit = cell + 32 * n - 1
  0 <= bit < 64 * n - 1 and has_bit(@words[bit / 64], bit % 64)
}

spec fn has_bit_at(words: [u64], bit: Int) -> Bool {
  0 <= bit < 64 * words.size and has_bit(words[bit / 64], bit % 64)
}

pub fn Cells.empty<n>() -> Cells<n> {
  claim every cell: Int { not result.holds(cell) }

  Cells { words: [0; n] }
}

pub inline fn Cells.of<n>(run: Run) -> Cells<n> {
  claim every cell: Int { result.holds(cell) == run.has(cell) }

  var cells = Cells<n>.empty()
  cells.add(run)
  cells
}

pub fn Cells.is_empty<n>(self) -> Bool {
  claim result == every cell: Int { not @holds(cell) }

  proof if @words.find_where(word => word != 0) is some(index) {
    prove @holds(64 * index + @words[index].trailing_zeros() - highest_cell(n))
  }

  @words.all(word => word == 0)
}

pub fn Cells.count<n>(self) -> Int { @words.sum(word => word.count_ones()) }

// Returns the run from the lowest cell to the highest, in a set that isn't empty.
pub fn Cells.span<n>(self) -> Run {
  claim every cell: Int {
    if @holds(cell) { result.has(cell) }
  }

  low = @words.find_where(word => word != 0) else panic("an empty set has no span")
  high = @words.find_last_where(word => word != 0) else panic("an empty set has no span")
  Run {
    first: 64 * low + @words[low].trailing_zeros() - highest_cell(n),
    last: 64 * high + 63 - @words[high].leading_zeros() - highest_cell(n),
  }
}

pub inline fn Cells.has<n>(self, cell: Int) -> Bool {
  require -highest_cell(n) <= cell <= highest_cell(n)
  claim result == @holds(cell)

  bit = cell + highest_cell(n)
  (@words[bit >> 6] >> (bit & 63)) & 1 == 1
}

pub inline fn Cells.add<n>(edit self, run: Run) {
  require -highest_cell(n) <= run.first <= run.last <= highest_cell(n)
  claim every cell: Int {
    @holds(cell) == ((old self).holds(cell) or run.first <= cell <= run.last)
  }

  low = run.first + highest_cell(n)
  high = run.last + highest_cell(n)
  var mask = bits_from(low & 63)
  for index in (low >> 6)..(high >> 6) {
    invariant every k in 0..64 { has_bit(mask, k) == (low <= 64 * index + k) }
    invariant every at in 0..n {
      every k in 0..64 {
        has_bit(@words[at], k)
          == (has_bit((old @words)[at], k) or (at < index and low <= 64 * at + k))
      }
    }

    @words[index] |= mask
    mask = u64.max_value()
  }

  @words[high >> 6] |= mask & bits_through(high & 63)
}

type Bit = Int where 0 <= it < 64

fn bits_from(bit: Bit) -> u64 {
  claim every k in 0..64 { has_bit(result, k) == (k >= bit) }

  u64.max_value() <<% bit
}

fn bits_through(bit: Bit) -> u64 {
  claim every k in 0..64 { has_bit(result, k) == (k <= bit) }

  u64.max_value() >> (63 - bit)
}

pub fn Cells.union<n>(self, other: Cells<n>) -> Cells<n> {
  claim every cell: Int { result.holds(cell) == (@holds(cell) or other.holds(cell)) }

  var words = @words
  for index in 0..n { words[index] |= other.words[index] }
  Cells { words }
}

pub fn Cells.intersection<n>(self, other: Cells<n>) -> Cells<n> {
  claim every cell: Int { result.holds(cell) == (@holds(cell) and other.holds(cell)) }

  var words = @words
  for index in 0..n { words[index] &= other.words[index] }
  Cells { words }
}

pub fn Cells.without<n>(self, other: Cells<n>) -> Cells<n> {
  claim every cell: Int {
    result.holds(cell) == (@holds(cell) and not other.holds(cell))
  }

  var words = @words
  for index in 0..n { words[index] &= ~other.words[index] }
  Cells { words }
}

// Reverses the bits, and then shifts them down to put the unused one back on top.
pub fn Cells.negated<n>(self) -> Cells<n> {
  claim every cell: Int { result.holds(cell) == @holds(-cell) }

  var words = [u64(0); n], carry: u64 = 0
  for index, word in @words {
    invariant every k in 0..64 {
      has_bit(carry, k) == (k == 63 and index > 0 and has_bit(@words[index - 1], 63))
    }

    invariant every at in n - index..n {
      (every k in 0..63 { has_bit(words[at], k) == has_bit(@words[n - 1 - at], 62 - k) })
        and has_bit(words[at], 63) == (at < n - 1 and has_bit(@words[n - 2 - at], 63))
    }

    reversed = word.reverse_bits()
    words[n - 1 - index] = (reversed >> 1) | carry
    carry = reversed <<% 63
  }

  Cells { words }
}

// Returns the cells above zero.
pub inline fn Cells.positive<n>(self) -> Cells<n> {
  claim every cell: Int { result.holds(cell) == (cell > 0 and @holds(cell)) }

  @intersection(Cells<n>.of(Run { first: 1, last: highest_cell(n) }))
}
