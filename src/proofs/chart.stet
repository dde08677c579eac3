// Why setting one of a chart's rows leaves the others as they were.
part of chart

proof fn sets_ring(
  earlier: [u64],
  rings: [u64],
  size: Int,
  rows: Int,
  columns: Int,
  index: Int,
  row: [u64],
) {
  require columns > 0, is_row(row, columns), size == 2 * row.size, 0 <= index < rows
  require earlier.size == rows * size, rings.size == rows * size, (index + 1) * size <= rows * size
  require every at in 0..rings.size {
    index * size <= at < index * size + size or rings[at] == earlier[at]
  }

  require every at in 0..64 * size {
    word_bit(rings[index * size..index * size + size], at) == word_bit(row, at % columns)
  }

  require every other in 0..rows { goes_round(earlier, size, columns, other) }
  claim every other in 0..rows {
    every at in 0..64 * size {
      cell(rings, size, other, at)
        == if other == index { word_bit(row, at % columns) } else { cell(earlier, size, other, at) }
    }
  }

  claim every other in 0..rows { goes_round(rings, size, columns, other) }
  claim every other in 0..rows {
    other == index or land_in(rings, size, columns, other) == land_in(earlier, size, columns, other)
  }

  claim land_in(rings, size, columns, index)
    == range_list(0, 64 * row.size).count(at => word_bit(row, at))

  prove every other in 0..rows {
    every at in 0..64 * size {
      cell(rings, size, other, at)
        == if other == index { word_bit(row, at % columns) } else { cell(earlier, size, other, at) }
    }
  } by {
    prove cell(rings, size, index, at) == word_bit(rings[index * size..index * size + size], at)
  }

  prove range_list(0, 64 * row.size).count(at => word_bit(row, at))
    == range_list(0, columns).count(at => word_bit(row, at))
}
