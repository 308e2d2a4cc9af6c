// Reading a bit set as runs of cells.

part of cells

// Returns the longest runs that the cells make up, from the lowest to the highest.
pub inline fn Cells.runs<n>(self) -> Runs {
  claim result.reads(self) and result.next_cell() == -highest_cell(n)

  Runs { edges: Edges { words: @words, unread: 0, pending: 0, carry: 0, next_bit: proof_only(0) } }
}

pub fn Cells.run_list<n>(self) -> List<Run> {
  claim every cell: Int {
    @holds(cell) == any run in result { run.has(cell) }
  }

  var runs = List<Run>()
  for run in @runs() {
    invariant _rest.reads(self)
    invariant every cell: Int {
      (@holds(cell) and cell < _rest.next_cell()) == any earlier in runs { earlier.has(cell) }
    }

    runs.push(run)
  }

  runs
}

pub fn Cells.of_runs<n>(runs: [Run]) -> Cells<n> {
  claim every cell: Int {
    result.holds(cell) == any run in runs { run.has(cell) }
  }

  var cells = Cells<n>.empty()
  for run in runs { cells.add(run) }

  cells
}

pub fn Cells.run_count<n>(self) -> Int {
  var edges = 0, carry: u64 = 0
  for word in @words {
    edges += edges_of(word, carry).count_ones()
    carry = word >> 63
  }

  edges / 2
}

// A run starts at one edge, and ends just before the next.
pub type Runs { edges: Edges }
  claim not has_bit_at(@edges.words, @edges.next_bit - 1)
  claim not has_bit_at(@edges.words, 64 * @edges.words.size - 1)

pub spec fn Runs.holds(self, cell: Int) -> Bool {
  has_bit_at(@edges.words, cell + 32 * @edges.words.size - 1)
}

pub spec fn Runs.reads<n>(self, cells: Cells<n>) -> Bool {
  every cell: Int { @holds(cell) == cells.holds(cell) }
}

// The runs below this cell have been returned, and the others haven't.
pub spec fn Runs.next_cell(self) -> Int { @edges.next_bit - (32 * @edges.words.size - 1) }

pub Runs is Iterator {
  inline fn next(edit self) -> Run? {
    spec start = (old self).next_cell()

    claim every cell: Int { @holds(cell) == (old self).holds(cell) }
    claim if result is none {
      every cell: Int { cell < start or not @holds(cell) }
    }

    claim if result is some(run) {
      start <= run.first <= run.last and @next_cell() == run.last + 2 and every cell: Int {
        if start <= cell < @next_cell() { @holds(cell) == run.has(cell) }
      }
    }

    first = try @edges.next()
    after = @edges.next() else panic("the top bit is clear, so every run ends")
    highest = highest_cell(@edges.words.size)
    Run { first: first - highest, last: after - 1 - highest }
  }
}

// An edge is a bit that differs from the one below it. `pending` has those that are left of the
// last word that was read, and `carry` is that word's top bit.
type Edges { words: [u64], unread: Size, pending: u64, carry: u64, next_bit: ProofOnly<Int> }
  claim @unread <= @words.size and max(0, 64 * (@unread - 1)) <= @next_bit <= 64 * @unread
  claim @carry == if has_bit_at(@words, 64 * @unread - 1) { 1 } else { 0 }
  claim every k in 0..64 {
    has_bit(@pending, k)
      == (64 * (@unread - 1) + k >= @next_bit and is_edge(@words, 64 * (@unread - 1) + k))
  }

spec fn is_edge(words: [u64], bit: Int) -> Bool {
  has_bit_at(words, bit) != has_bit_at(words, bit - 1)
}

// True if these bits are all the same as the one below them.
spec fn is_level(words: [u64], from: Int, before: Int) -> Bool {
  every bit in from..before { has_bit_at(words, bit) == has_bit_at(words, from - 1) }
}

inline fn Edges.next(edit self) -> Int? {
  claim @words == old @words
  claim if result is none {
    @next_bit == 64 * @words.size and is_level(@words, old @next_bit, @next_bit)
  }

  claim if result is some(bit) {
    old @next_bit <= bit
      and @next_bit == bit + 1
      and is_level(@words, old @next_bit, bit)
      and is_edge(@words, bit)
  }

  while @pending == 0 {
    // No edge has been passed over.
    invariant is_level(@words, old @next_bit, @next_bit)

    proof level_up_to(self, old @next_bit, 64)
    @next_bit = proof_only(64 * @unread)
    word = try @words.get(@unread)
    @pending = edges_of(word, @carry)
    @carry = word >> 63
    @unread += 1
  }

  proof lowest_bit(@pending)
  proof level_up_to(self, old @next_bit, @pending.trailing_zeros())
  bit = 64 * (@unread - 1) + @pending.trailing_zeros()
  @pending &= @pending - 1
  @next_bit = proof_only(bit + 1)
  bit
}

inline fn edges_of(word: u64, carry: u64) -> u64 {
  claim if carry <= 1 {
    every k in 0..64 {
      has_bit(result, k)
        == (has_bit(word, k) != if k == 0 { carry == 1 } else { has_bit(word, k - 1) })
    }
  }

  word ^ ((word <<% 1) | carry)
}
