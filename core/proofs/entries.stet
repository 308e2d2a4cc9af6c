// Why the table has the right entries, and why they're enough for every two points.

part of operation

// A row starts at the identity, and never falls.
proof fn row_rises(line: Scale, row: Int, column: Int) {
  require line.is_valid(), line.has_point(row), -row <= column <= row
  claim exact_cell(line, row, column)
    >= if column == -row { 0 } else { exact_cell(line, row, column - 1) }

  a = line.point(row)
  value = line.law.of(a, line.point(column))
  scale.point_is_mirrored(line, row)
  if column == -row {
    // A row starts with a point and its inverse, which give the identity.
    law.inverse_cancels(line.law, a, a)
    scale.compares_by_cell(line, value, 0)
  } else {
    scale.points_rise(line, column, column - 1)
    law.keeps_order(line.law, line.point(column), line.point(column - 1), a)
    scale.cells_rise(line, value, line.law.of(a, line.point(column - 1)))
  }
}

proof fn entry_is_added(entries: [u16], line: Scale, row: Int, column: Int, entry: u16) {
  require -row <= column <= row, entries.size == row * row + row + column
  require are_right(entries, line), entry == exact_cell(line, row, column)
  claim are_right(entries + [entry], line)

  prove every i in 0..line.rising.size {
    every j in -i..i + 1 {
      if position(i, j) == entries.size { i == row and j == column }
    }
  }
}

proof fn entry_is_read(entries: [u16], line: Scale, row: Int, column: Int) {
  require entries.size == line.rising.size * line.rising.size,
    are_right(entries, line),
    -row <= column <= row
  claim if row * row + row + column < entries.size {
    row < line.rising.size and entries[row * row + row + column] == exact_cell(line, row, column)
  }
}

proof fn results_are_symmetric(line: Scale, i: Int, j: Int) {
  require line.is_valid()
  claim exact_cell(line, i, j) == exact_cell(line, j, i)
  claim exact_cell(line, -i, -j) == exact_cell(line, -j, -i)
  claim exact_cell(line, -i, -j) == -exact_cell(line, i, j)

  scale.point_is_mirrored(line, i)
  scale.point_is_mirrored(line, j)

  // Swapping the operands changes nothing.
  law.commutes(line.law, line.point(i), line.point(j))
  law.commutes(line.law, line.point(-i), line.point(-j))
  scale.cell_of_inverse(line, line.law.of(line.point(i), line.point(j)))
}
