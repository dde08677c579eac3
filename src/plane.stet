// A map of flags, with 64 in a word. Its rows run from north to south, each from west to east.
import ./bits { shifted, top_bit, word_bit }
import ./flags { Flags, first_of }
import ./layout { Count, Layout, Window }

part proofs/plane

// Each row is a whole number of words, with its first flag in the top bit and zeros after its last.
pub type Plane { pub readonly rows: Count, pub readonly columns: Count, words: List<u64> }
  claim @words.size == @rows * @columns.ceil_div(64)
  claim every row in 0..@rows {
    every column in @columns..64 * @columns.ceil_div(64) {
      not cell(@words, @columns.ceil_div(64), row, column)
    }
  }

// A flag of a map whose rows have `across` words.
pub spec fn cell(words: [u64], across: Int, row: Int, column: Int) -> Bool {
  0 <= column and top_bit(words.get(row * across + column / 64) else 0, column % 64)
}

pub spec fn Plane.is_set(self, row: Int, column: Int) -> Bool {
  column < @columns and cell(@words, @columns.ceil_div(64), row, column)
}

// Whether some words are just a row of so many flags.
pub spec fn is_row(words: [u64], columns: Int) -> Bool {
  words.size == columns.ceil_div(64)
    and every at in columns..64 * words.size { not word_bit(words, at) }
}

pub fn Plane.row(self, row: Int) -> [u64] {
  claim 0 <= row < @rows and is_row(result, @columns)
  claim every column in 0..64 * result.size { word_bit(result, column) == @is_set(row, column) }

  @words.chunk(row, @columns.ceil_div(64))
}

// A field's flag at so many columns east of the west end of the file's rows.
pub spec fn unrolled_flag(stored: Flags, layout: Layout, row: Int, column: Int) -> Bool {
  opaque

  0 <= row < layout.rows
    and 0 <= column < layout.columns
    and stored.is_set(layout.position(row, (layout.west_column() + column) % layout.columns))
}

// Whether the first rows of a map have a field's flags, as far as some word.
spec fn has_flags(words: [u64], stored: Flags, layout: Layout, rows: Int, end: Int) -> Bool {
  every row in 0..rows {
    every column in 0..64 * end {
      cell(words, layout.columns.ceil_div(64), row, column)
        == unrolled_flag(stored, layout, row, column)
    }
  }
}

// Flips and unwinds a field's flags, but doesn't roll them, so the plane's first column is the
// map's `layout.west_column()`.
pub simd fn Plane.of(stored: Flags, layout: Layout) -> Plane {
  require stored.size == layout.stored_size()
  claim result.rows == layout.rows and result.columns == layout.columns
  claim every row in 0..layout.rows {
    every column in 0..layout.columns {
      result.is_set(row, column) == unrolled_flag(stored, layout, row, column)
    }
  }

  across = layout.columns.ceil_div(64)
  var words = List.filled(layout.rows * across, u64(0))
  if layout.scan.by_columns {
    fill_from_columns(edit words, stored, layout)
  } else {
    for row in 0..layout.rows {
      invariant has_flags(words, stored, layout, row, across)

      line = layout.stored_row(row)
      is_reversed = layout.is_backward(line) != layout.scan.westward
      stored.copy_to(
        layout.ring_start(line),
        layout.columns,
        is_reversed,
        edit words.chunk(row, across),
      )
      prove every column in 0..64 * across {
        cell(words, across, row, column) == unrolled_flag(stored, layout, row, column)
      } by {
        if column < layout.columns { unrolled(layout, row, column) }
      }
    }
  }

  Plane { rows: layout.rows, columns: layout.columns, words }
}

// Returns a field's flags in a window of the map.
pub fn Plane.of_window(stored: Flags, layout: Layout, window: Window) -> Plane {
  require layout.contains(window)
  claim result.rows == window.rows and result.columns == window.columns
  claim every row in 0..window.rows {
    every column in 0..window.columns {
      result.is_set(row, column) == stored.is_set(layout.position_in(window, row, column))
    }
  }

  left = (window.left - layout.west_column()).floor_mod(layout.columns)
  part = Plane.of(stored, layout).cut(Window { ..window, left })
  prove every column in 0..window.columns {
    (layout.west_column() + (left + column) % layout.columns) % layout.columns
      == (window.left + column) % layout.columns
  }

  part
}

fn Plane.cut(take self, window: Window) -> Plane {
  require window.top + window.rows <= @rows, window.left < @columns, window.columns <= @columns
  claim result.rows == window.rows and result.columns == window.columns
  claim every row in 0..window.rows {
    every column in 0..window.columns {
      result.is_set(row, column)
        == (old self).is_set(window.top + row, (window.left + column) % (old @columns))
    }
  }

  spec whole = self
  (columns, across, size) = (@columns, @columns.ceil_div(64), window.columns.ceil_div(64))
  var words = take @words, row = List.filled(across, u64(0))

  // This works in place, since each row moves toward the start.
  for index in 0..window.rows {
    invariant every at in index * size..words.size { words[at] == whole.words[at] }
    invariant every done in 0..index {
      every column in 0..64 * size {
        cell(words, size, done, column)
          == (column < window.columns
            and whole.is_set(window.top + done, (window.left + column) % columns))
      }
    }

    row.copy_from(words.chunk(window.top + index, across))
    prove row == whole.row(window.top + index)
    roll_row(row, columns, window, edit words.chunk(index, size))
  }

  words.truncate(window.rows * size)
  Plane { rows: window.rows, columns: window.columns, words }
}

// Copies a row's flags in a window.
inline fn roll_row(row: [u64], columns: Count, window: Window, edit words: [u64]) {
  proved require is_row(row, columns), window.left < columns, window.columns <= columns
  proved require words.size == window.columns.ceil_div(64)
  claim every at in 0..64 * words.size {
    word_bit(words, at) == (at < window.columns and word_bit(row, (window.left + at) % columns))
  }

  var column = Int(window.left)
  for i in 0..words.size {
    invariant column == window.left + 64 * i or column == window.left + 64 * i - columns

    if column >= columns { column -= columns }
    words[i] = ring_word(row, columns, column, min(window.columns - 64 * i, 64))

    column += 64
  }
}

// Gathers 64 columns at a time, each from north to south, and transposes them a square at a time.
simd fn fill_from_columns(edit words: [u64], stored: Flags, layout: Layout) {
  proved require layout.scan.by_columns
  claim has_flags(words, stored, layout, layout.rows, layout.columns.ceil_div(64))

  (rows, across, down) = (layout.rows, layout.columns.ceil_div(64), layout.rows.ceil_div(64))
  var strip = List.filled(64 * down, u64(0)), square = [u64(0); 64]
  for word in 0..across {
    gather_columns(stored, layout, 64 * word, edit strip)
    for band in 0..down {
      invariant has_flags(words, stored, layout, min(64 * band, rows), word + 1)

      for k in 0..64 { square[k] = strip[k * down + band] }

      prove every j in 0..64 {
        every k in 0..64 { top_bit(square[j], k) == cell(strip, down, j, 64 * band + k) }
      }

      transpose(edit square)
      for k in 0..min(64, rows - 64 * band) {
        invariant has_flags(words, stored, layout, rows, word)
        invariant has_flags(words, stored, layout, 64 * band + k, word + 1)

        spec earlier = words
        words[(64 * band + k) * across + word] = square[k]
        proof sets_word(earlier, words, across, 64 * band + k, word, square[k])
      }
    }
  }
}

// Copies 64 columns, each to a row of the strip.
inline fn gather_columns(stored: Flags, layout: Layout, first: Size, edit strip: [u64]) {
  proved require layout.scan.by_columns
  claim every k in 0..64 {
    every row in 0..layout.rows {
      cell(strip, layout.rows.ceil_div(64), k, row) == unrolled_flag(stored, layout, row, first + k)
    }
  }

  (rows, down) = (layout.rows, layout.rows.ceil_div(64))
  for k in 0..64 {
    column = first + k
    if column < layout.columns {
      line = if layout.scan.westward { layout.columns - 1 - column } else { column }
      is_reversed = layout.is_backward(line) != layout.scan.northward
      stored.copy_to(line * rows, rows, is_reversed, edit strip.chunk(k, down))
    } else {
      strip.chunk(k, down).fill(0)
    }

    prove every row in 0..rows {
      cell(strip, down, k, row) == unrolled_flag(stored, layout, row, column)
    } by {
      if column < layout.columns { unrolled(layout, row, column) }
    }
  }
}

inline fn transpose(edit square: [u64; 64]) {
  claim every row in 0..64 {
    every column in 0..64 {
      top_bit(square[row], column) == top_bit((old square)[column], row)
    }
  }

  spec was = square
  swap_corners(edit square, 32, 0x0000_0000_ffff_ffff, proof_only(was))
  swap_corners(edit square, 16, 0x0000_ffff_0000_ffff, proof_only(was))
  swap_corners(edit square, 8, 0x00ff_00ff_00ff_00ff, proof_only(was))
  swap_corners(edit square, 4, 0x0f0f_0f0f_0f0f_0f0f, proof_only(was))
  swap_corners(edit square, 2, 0x3333_3333_3333_3333, proof_only(was))
  swap_corners(edit square, 1, 0x5555_5555_5555_5555, proof_only(was))
}

// In each block of twice this side, swaps the top right quarter with the bottom left. The larger
// blocks of what the square `was` have been swapped already.
inline fn swap_corners(
  edit square: [u64; 64],
  side: Int,
  right_halves: u64,
  was: ProofOnly<[u64; 64]>,
) {
  proved require is_side(side, right_halves), is_turned(square, was, 64 - 2 * side)
  claim is_turned(square, was, 64 - side)

  for block in 0..32 / side {
    invariant every row in 0..64 {
      square[row]
        == if row & ~side < 2 * block * side {
          swapped_row(old square, side, right_halves, row)
        } else {
          (old square)[row]
        }
    }

    for k in 0..side {
      invariant every row in 0..64 {
        square[row]
          == if row & ~side < 2 * block * side + k {
            swapped_row(old square, side, right_halves, row)
          } else {
            (old square)[row]
          }
      }

      proof pairs_rows(side, right_halves, block, k)
      upper = 2 * block * side + k
      difference = (square[upper] ^ (square[upper + side] >> side)) & right_halves
      square[upper] ^= difference
      square[upper + side] ^= difference <<% side
      prove square[upper] == swapped_row(old square, side, right_halves, upper)
      prove square[upper + side] == swapped_row(old square, side, right_halves, upper + side)
    }

    proof ends_block(side, right_halves, block)
  }

  proof is_swapped(was, old square, square, side, right_halves)
}

// Returns the 64 flags of a row from `column` on, with zeros for those beyond its end.
inline fn word_at(row: [u64], column: Size) -> u64 {
  claim every k in 0..64 { top_bit(result, k) == word_bit(row, column + k) }

  index = column / 64
  shifted(row[index], if index + 1 < row.size { row[index + 1] } else { 0 }, column % 64)
}

// Returns `count` flags of a row from `column` on, going round the world as often as it takes.
pub inline fn ring_word(row: [u64], columns: Count, column: Size, count: Int) -> u64 {
  require column < columns, 0 < count <= 64
  proved require is_row(row, columns)
  claim every k in 0..64 {
    top_bit(result, k) == (k < count and word_bit(row, (column + k) % columns))
  }

  var word = word_at(row, column), filled = columns - column
  while filled < count {
    invariant filled > 0 and (column + filled) % columns == 0
    invariant every k in 0..64 {
      top_bit(word, k) == (k < filled and word_bit(row, (column + k) % columns))
    }

    spec earlier = word
    word |= row[0] >> filled
    prove every k in 0..64 {
      top_bit(word, k) == (top_bit(earlier, k) or top_bit(row[0], k - filled))
    }

    prove every k in filled..min(filled + columns, 64) { (column + k) % columns == k - filled }

    filled += columns
  }

  first_of(word, count)
}

pub inline fn count_ones(words: [u64]) -> Int {
  claim result == range_list(0, 64 * words.size).count(at => word_bit(words, at))

  var ones = 0
  for i, word in words {
    ones += word.count_ones()
    proof bits.counts_word(word, i, at => word_bit(words, at))
  }

  ones
}

// Returns a row's first flag from `start` on that's as wanted, or `end` if there's none before
// that.
pub inline fn find(row: [u64], wanted: Bool, start: Size, end: Size) -> Int {
  require start <= end
  claim start <= result <= end and (result == end or word_bit(row, result) == wanted)
  claim every at in start..result { word_bit(row, at) != wanted }

  var at = start
  while at < end {
    found = bits.first_one(bits.matching(word_at(row, at), wanted))
    if found < 64 or at + 64 >= end { return min(at + found, end) }
    at += 64
  }

  end
}

// The columns from `start` up to `end`.
pub data Run { start: Size, end: Size } where start <= end

// How many of the runs have a column.
pub spec fn covering(runs: [Run], column: Int) -> Int {
  runs.count(run => run.start <= column < run.end)
}

// Replaces the runs with those of the ones among a row's first `count` flags.
pub inline fn find_runs(row: [u64], count: Count, edit runs: List<Run>) {
  claim every run in runs { run.end <= count }
  claim every column in 0..count { covering(runs, column) == Int(word_bit(row, column)) }

  runs.clear()
  var done = 0
  while done < count {
    invariant 0 <= done <= count and every run in runs { run.end <= done }
    invariant every column in 0..count {
      covering(runs, column) == Int(column < done and word_bit(row, column))
    }

    start = find(row, true, done, count)
    done = find(row, false, start, count)
    if start < done { runs.push(Run { start, end: done }) }
  }
}
