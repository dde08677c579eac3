// Lemmas about sums over a range, for the proofs about counting mismatches.

pub spec fn total(start: Int, end: Int, term: fn(Int) -> Int) -> Int {
  range_list(start, end).sum(term)
}

pub proof fn splits(start: Int, middle: Int, end: Int, term: fn(Int) -> Int) {
  require start <= middle <= end
  claim total(start, end, term) == total(start, middle, term) + total(middle, end, term)
}

pub proof fn adds(
  start: Int,
  end: Int,
  a: fn(Int) -> Int,
  b: fn(Int) -> Int,
  both: fn(Int) -> Int,
) {
  require every i in start..end { both(i) == a(i) + b(i) }
  claim total(start, end, both) == total(start, end, a) + total(start, end, b)
}

// The terms outside `from..to` are zeros.
pub proof fn restricts(
  start: Int,
  from: Int,
  to: Int,
  end: Int,
  term: fn(Int) -> Int,
  padded: fn(Int) -> Int,
) {
  require start <= from <= to <= end
  require every i in start..end {
    padded(i) == if from <= i < to { term(i) } else { 0 }
  }

  claim total(start, end, padded) == total(from, to, term)

  splits(start, from, end, padded)
  splits(from, to, end, padded)
}

pub proof fn shifts(
  start: Int,
  end: Int,
  distance: Int,
  term: fn(Int) -> Int,
  moved: fn(Int) -> Int,
) {
  require start <= end, every i in start..end { term(i) == moved(i + distance) }
  decreases end - start
  claim total(start, end, term) == total(start + distance, end + distance, moved)

  if start < end { shifts(start, end - 1, distance, term, moved) }
}

// The terms are taken backward, about a point.
pub proof fn flips(
  start: Int,
  end: Int,
  pivot: Int,
  term: fn(Int) -> Int,
  flipped: fn(Int) -> Int,
) {
  require start <= end, every i in start..end { term(i) == flipped(pivot - 1 - i) }
  decreases end - start
  claim total(start, end, term) == total(pivot - end, pivot - start, flipped)

  if start < end { flips(start, end - 1, pivot, term, flipped) }
}

pub proof fn rolls(size: Int, offset: Int, term: fn(Int) -> Int, rolled: fn(Int) -> Int) {
  require 0 <= offset < size, every i in 0..size { term(i) == rolled((offset + i) % size) }
  claim total(0, size, term) == total(0, size, rolled)

  shifts(0, size - offset, offset, term, rolled)
  shifts(size - offset, size, offset - size, term, rolled)
  splits(0, size - offset, size, term)
}

// Each of some numbers, which are all different, is a term of the range's sum.
pub proof fn reorders(order: [Int], size: Int, term: fn(Int) -> Int) {
  require order.size == size, order.all_distinct(i => i), every i in order { 0 <= i < size }
  decreases size
  claim order.sum(term) == total(0, size, term)

  if size > 0 {
    pigeonhole_in_range(order, i => i, 0, size)
    if order.find(size - 1) is some(at) { reorders(order.without(at), size - 1, term) }
  }
}

// Terms that aren't negative add up to less over a part of their range.
pub proof fn grows(start: Int, from: Int, to: Int, end: Int, term: fn(Int) -> Int) {
  require start <= from <= to <= end, every i in start..end { term(i) >= 0 }
  claim 0 <= total(from, to, term) <= total(start, end, term)

  splits(from, to, end, term)
}

// A range can be added up a block at a time.
pub proof fn by_blocks(
  start: Int,
  end: Int,
  side: Int,
  term: fn(Int) -> Int,
  block_total: fn(Int) -> Int,
) {
  require start <= end, side >= 0
  require every block in start..end {
    block_total(block) == total(block * side, (block + 1) * side, term)
  }

  decreases end - start
  claim total(start * side, end * side, term) == total(start, end, block_total)

  if start < end {
    by_blocks(start, end - 1, side, term, block_total)
    splits(start * side, (end - 1) * side, end * side, term)
  }
}

pub proof fn swaps(top: Int, bottom: Int, left: Int, right: Int, term: fn(Int, Int) -> Int) {
  claim total(top, bottom, row => total(left, right, column => term(row, column)))
    == total(left, right, column => total(top, bottom, row => term(row, column)))

  sum_by_rows_or_columns(
    range_list(top, bottom),
    range_list(left, right),
    term,
    row => total(left, right, column => term(row, column)),
    column => total(top, bottom, row => term(row, column)),
  )
}

// How many points of a rectangle pass a test.
pub spec fn area(
  top: Int,
  bottom: Int,
  left: Int,
  right: Int,
  passes: fn(Int, Int) -> Bool,
) -> Int {
  total(top, bottom, row => total(left, right, column => Int(passes(row, column))))
}

pub spec fn block_area(side: Int, x: Int, y: Int, passes: fn(Int, Int) -> Bool) -> Int {
  area(y * side, (y + 1) * side, x * side, (x + 1) * side, passes)
}

// It can be counted in square blocks, if nothing passes where those stick out.
pub proof fn tiles(
  rows: Int,
  columns: Int,
  side: Int,
  down: Int,
  across: Int,
  passes: fn(Int, Int) -> Bool,
) {
  require side > 0, 0 <= rows <= down * side < 1 << 40, 0 <= columns <= across * side < 1 << 40
  require every row in 0..down * side {
    every column in 0..across * side {
      (row < rows and column < columns) or not passes(row, column)
    }
  }

  claim area(0, rows, 0, columns, passes)
    == total(0, across, x => total(0, down, y => block_area(side, x, y, passes)))

  prove every row in 0..down * side {
    total(0, across * side, column => Int(passes(row, column)))
      == if row < rows { total(0, columns, column => Int(passes(row, column))) } else { 0 }
  }

  restricts(
    0,
    0,
    rows,
    down * side,
    row => total(0, columns, column => Int(passes(row, column))),
    row => total(0, across * side, column => Int(passes(row, column))),
  )
  prove every y in 0..down {
    area(y * side, (y + 1) * side, 0, across * side, passes)
      == total(0, across, x => block_area(side, x, y, passes))
  } by {
    tiles_band(y * side, (y + 1) * side, side, across, passes)
  }

  by_blocks(
    0,
    down,
    side,
    row => total(0, across * side, column => Int(passes(row, column))),
    y => total(0, across, x => block_area(side, x, y, passes)),
  )
  sum_by_rows_or_columns(
    range_list(0, down),
    range_list(0, across),
    (y, x) => block_area(side, x, y, passes),
    y => total(0, across, x => block_area(side, x, y, passes)),
    x => total(0, down, y => block_area(side, x, y, passes)),
  )
}

proof fn tiles_band(top: Int, bottom: Int, side: Int, across: Int, passes: fn(Int, Int) -> Bool) {
  require side > 0, across >= 0
  claim area(top, bottom, 0, across * side, passes)
    == total(0, across, x => area(top, bottom, x * side, (x + 1) * side, passes))

  prove every row in top..bottom {
    total(0, across * side, column => Int(passes(row, column)))
      == total(0, across, x => total(x * side, (x + 1) * side, column => Int(passes(row, column))))
  } by {
    by_blocks(
      0,
      across,
      side,
      column => Int(passes(row, column)),
      x => total(x * side, (x + 1) * side, column => Int(passes(row, column))),
    )
  }

  swaps(
    top,
    bottom,
    0,
    across,
    (row, x) => total(x * side, (x + 1) * side, column => Int(passes(row, column))),
  )
}

pub spec fn mirrored(index: Int, size: Int, is_flipped: Bool) -> Int {
  if is_flipped { size - 1 - index } else { index }
}

pub proof fn mirrors(size: Int, is_flipped: Bool, term: fn(Int) -> Int, other: fn(Int) -> Int) {
  require size >= 0, every i in 0..size { term(i) == other(mirrored(i, size, is_flipped)) }
  claim total(0, size, term) == total(0, size, other)

  if is_flipped { flips(0, size, size, term, other) }
}

pub proof fn mirrors_area(
  rows: Int,
  columns: Int,
  flips_rows: Bool,
  flips_columns: Bool,
  passes: fn(Int, Int) -> Bool,
  other: fn(Int, Int) -> Bool,
) {
  require rows >= 0, columns >= 0
  require every row in 0..rows {
    every column in 0..columns {
      passes(row, column)
        == other(mirrored(row, rows, flips_rows), mirrored(column, columns, flips_columns))
    }
  }

  claim area(0, rows, 0, columns, passes) == area(0, rows, 0, columns, other)

  prove every row in 0..rows {
    total(0, columns, column => Int(passes(row, column)))
      == total(0, columns, column => Int(other(mirrored(row, rows, flips_rows), column)))
  } by {
    mirrors(
      columns,
      flips_columns,
      column => Int(passes(row, column)),
      column => Int(other(mirrored(row, rows, flips_rows), column)),
    )
  }

  mirrors(
    rows,
    flips_rows,
    row => total(0, columns, column => Int(passes(row, column))),
    row => total(0, columns, column => Int(other(row, column))),
  )
}

// How many points pass just one of two tests follows from how many pass both.
pub proof fn differs(rows: Int, columns: Int, a: fn(Int, Int) -> Bool, b: fn(Int, Int) -> Bool) {
  require rows >= 0, columns >= 0
  decreases rows

  spec (in_a, in_b) = (area(0, rows, 0, columns, a), area(0, rows, 0, columns, b))
  spec in_both = area(0, rows, 0, columns, (row, column) => a(row, column) and b(row, column))
  claim area(0, rows, 0, columns, (row, column) => a(row, column) != b(row, column))
    == in_a + in_b - 2 * in_both
  claim 0 <= in_both <= min(in_a, in_b) and in_both >= in_a + in_b - rows * columns

  if rows > 0 {
    differs(rows - 1, columns, a, b)
    differs_in_row(columns, column => a(rows - 1, column), column => b(rows - 1, column))
  }
}

pub proof fn differs_in_row(size: Int, a: fn(Int) -> Bool, b: fn(Int) -> Bool) {
  require size >= 0
  decreases size

  spec (in_a, in_b) = (total(0, size, i => Int(a(i))), total(0, size, i => Int(b(i))))
  spec in_both = total(0, size, i => Int(a(i) and b(i)))
  claim total(0, size, i => Int(a(i) != b(i))) == in_a + in_b - 2 * in_both
  claim 0 <= in_both <= min(in_a, in_b) and in_both >= in_a + in_b - size

  if size > 0 { differs_in_row(size - 1, a, b) }
}

pub proof fn is_below(across: Int, down: Int, low: fn(Int, Int) -> Int, high: fn(Int, Int) -> Int) {
  require every x in 0..across {
    every y in 0..down { low(x, y) <= high(x, y) }
  }

  claim total(0, across, x => total(0, down, y => low(x, y)))
    <= total(0, across, x => total(0, down, y => high(x, y)))

  prove every x in 0..across {
    total(0, down, y => low(x, y)) <= total(0, down, y => high(x, y))
  }
}

pub proof fn is_area(
  rows: Int,
  columns: Int,
  in_row: fn(Int) -> Int,
  passes: fn(Int, Int) -> Bool,
) {
  require every row in 0..rows {
    in_row(row) == total(0, columns, column => Int(passes(row, column)))
  }

  claim total(0, rows, in_row) == area(0, rows, 0, columns, passes)
}

pub proof fn rolls_area(
  rows: Int,
  columns: Int,
  offset: Int,
  passes: fn(Int, Int) -> Bool,
  rolled: fn(Int, Int) -> Bool,
) {
  require rows >= 0, 0 <= offset < columns
  require every row in 0..rows {
    every column in 0..columns {
      passes(row, column) == rolled(row, (offset + column) % columns)
    }
  }

  decreases rows
  claim area(0, rows, 0, columns, passes) == area(0, rows, 0, columns, rolled)

  if rows > 0 {
    rolls_area(rows - 1, columns, offset, passes, rolled)
    rolls(
      columns,
      offset,
      column => Int(passes(rows - 1, column)),
      column => Int(rolled(rows - 1, column)),
    )
  }
}

pub proof fn is_empty(rows: Int, columns: Int, passes: fn(Int, Int) -> Bool) {
  require rows >= 0, columns >= 0
  decreases rows
  claim area(0, rows, 0, columns, passes) >= 0
  claim (area(0, rows, 0, columns, passes) == 0) == every row in 0..rows {
    every column in 0..columns { not passes(row, column) }
  }

  if rows > 0 {
    is_empty(rows - 1, columns, passes)
    is_empty_row(columns, column => passes(rows - 1, column))
  }
}

proof fn is_empty_row(size: Int, passes: fn(Int) -> Bool) {
  require size >= 0
  decreases size
  claim total(0, size, i => Int(passes(i))) >= 0
  claim (total(0, size, i => Int(passes(i))) == 0) == every i in 0..size { not passes(i) }

  if size > 0 { is_empty_row(size - 1, passes) }
}

pub proof fn is_even(rows: Int, columns: Int, flag: Bool, passes: fn(Int, Int) -> Bool) {
  require rows >= 0,
    columns >= 0,
    every row in 0..rows {
      every column in 0..columns { passes(row, column) == flag }
    }

  decreases rows
  claim area(0, rows, 0, columns, passes) == if flag { rows * columns } else { 0 }

  if rows > 0 {
    is_even(rows - 1, columns, flag, passes)
    sum_bounds(
      range_list(0, columns),
      column => Int(passes(rows - 1, column)),
      Int(flag),
      Int(flag),
    )
  }
}
