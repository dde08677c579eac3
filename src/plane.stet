// A map of flags, with 64 in a word. Its rows run from north to south, each from west to east.
import ./flags { Flags, first_bits }
import ./layout { Count, Layout, Window }

// Each row is a whole number of words, with its first flag in the top bit and zeros after its last.
pub type Plane { pub readonly rows: Count, pub readonly columns: Count, words: List<u64> }

fn Plane.new(rows: Count, columns: Count) -> Plane {
  Plane { rows, columns, words: List.filled(rows * columns.ceil_div(64), u64(0)) }
}

pub fn Plane.row(self, row: Int) -> edit [u64] { @words.chunk(row, @columns.ceil_div(64)) }

// Flips and unwinds a field's flags, but doesn't roll them, so the plane's first column is the
// map's `layout.west_column()`.
pub simd fn Plane.of(stored: Flags, layout: Layout) -> Plane {
  require stored.size == layout.stored_size()

  var plane = Plane.new(layout.rows, layout.columns)
  if layout.scan.by_columns {
    plane.fill_from_columns(stored, layout)
  } else {
    for row in 0..layout.rows {
      line = layout.stored_row(row)
      is_reversed = layout.is_backward(line) != layout.scan.westward
      stored.copy_to(layout.ring_start(line), layout.columns, is_reversed, edit plane.row(row))
    }
  }

  plane
}

// Returns a field's flags in a window of the map.
pub fn Plane.of_window(stored: Flags, layout: Layout, window: Window) -> Plane {
  var map = Plane.of(stored, layout), row = List.filled(layout.columns.ceil_div(64), u64(0))
  left = (window.left - layout.west_column()).floor_mod(layout.columns)
  size = window.columns.ceil_div(64)

  // This works in place, since each row moves toward the start.
  for index in 0..window.rows {
    row.copy_from(map.row(window.top + index))
    var column = left
    for i, edit word in map.words.chunk(index, size) {
      if column >= layout.columns { column -= layout.columns }
      word = ring_word(row, layout.columns, column, min(window.columns - 64 * i, 64))
      column += 64
    }
  }

  map.words.truncate(window.rows * size)
  Plane { rows: window.rows, columns: window.columns, words: take map.words }
}

// Gathers 64 columns at a time, each from north to south, and transposes them a square at a time.
simd fn Plane.fill_from_columns(edit self, stored: Flags, layout: Layout) {
  (across, down) = (@columns.ceil_div(64), @rows.ceil_div(64))
  var strip = List.filled(64 * down, u64(0)), square = [u64(0); 64]
  for word in 0..across {
    for k in 0..64 {
      column = 64 * word + k
      if column < @columns {
        line = if layout.scan.westward { @columns - 1 - column } else { column }
        is_reversed = layout.is_backward(line) != layout.scan.northward
        stored.copy_to(line * @rows, @rows, is_reversed, edit strip.chunk(k, down))
      } else {
        strip.chunk(k, down).fill(0)
      }
    }

    for band in 0..down {
      for k in 0..64 { square[k] = strip[k * down + band] }
      transpose(edit square)
      for k in 0..min(64, @rows - 64 * band) { @words[(64 * band + k) * across + word] = square[k] }
    }
  }
}

inline fn transpose(edit square: [u64; 64]) {
  swap_corners(edit square, 32, 0x0000_0000_ffff_ffff)
  swap_corners(edit square, 16, 0x0000_ffff_0000_ffff)
  swap_corners(edit square, 8, 0x00ff_00ff_00ff_00ff)
  swap_corners(edit square, 4, 0x0f0f_0f0f_0f0f_0f0f)
  swap_corners(edit square, 2, 0x3333_3333_3333_3333)
  swap_corners(edit square, 1, 0x5555_5555_5555_5555)
}

// In each block of twice this side, swaps the top right quarter with the bottom left.
inline fn swap_corners(edit square: [u64; 64], side: Int, right_halves: u64) {
  for block in 0..32 / side {
    for k in 0..side {
      upper = 2 * block * side + k
      difference = (square[upper] ^ (square[upper + side] >> side)) & right_halves
      square[upper] ^= difference
      square[upper + side] ^= difference <<% side
    }
  }
}

// Returns the 64 flags of a row from `column` on, with zeros for those beyond its end.
inline fn word_at(row: [u64], column: Size) -> u64 {
  (index, shift) = (column / 64, column % 64)
  next = if index + 1 < row.size { row[index + 1] } else { 0 }
  (row[index] <<% shift) | (next >> 1 >> (63 - shift))
}

// Returns `count` flags of a row from `column` on, going round the world as often as it takes.
pub inline fn ring_word(row: [u64], columns: Count, column: Size, count: Int) -> u64 {
  require column < columns, 0 < count <= 64

  var word = word_at(row, column), filled = columns - column
  while filled < count {
    word |= row[0] >> filled
    filled += columns
  }

  word & first_bits(count)
}

pub inline fn count_ones(words: [u64]) -> Int {
  var ones = 0
  for word in words { ones += word.count_ones() }
  ones
}

// Calls `visit` with the start and end of each run of ones.
pub inline fn each_run<E>(row: [u64], visit: fn(Int, Int) fails E) {
  flags.each_run_in(row.size, i => row[i], visit)
}
