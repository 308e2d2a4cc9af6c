// Why the lowest pending bit is the next edge.

part of cells

proof fn lowest_bit(word: u64) {
  require word != 0

  spec lowest = word.trailing_zeros()

  claim has_bit(word, lowest)
  claim every k in 0..64 {
    if k < lowest { not has_bit(word, k) }
  }

  claim every k in 0..64 {
    has_bit(word & (word - 1), k) == (k > lowest and has_bit(word, k))
  }
}

proof fn level_up_to(edges: Edges, from: Int, count: Int) {
  require 0 <= count <= 64, every k in 0..count { not has_bit(edges.pending, k) }
  require from <= edges.next_bit, is_level(edges.words, from, edges.next_bit)
  decreases count
  claim is_level(edges.words, from, 64 * (edges.unread - 1) + count)

  if count > 0 { level_up_to(edges, from, count - 1) }
}
