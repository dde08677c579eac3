// A map of land that other maps are laid on, at any offset in longitude.
import ./bits { shifted, top_bit, word_bit }
import ./flags
import ./layout { Count, Index }
import ./plane { Plane, cell, count_ones, is_row }

part proofs/chart

// Each row goes twice round the world, so that a map at any offset lies on one stretch of it.
pub type Chart {
  pub readonly rows: Count,
  pub readonly columns: Count,
  ring_size: Count,
  rings: List<u64>,
  pub readonly land: List<Index>,       // How many points of each row are land.
  pub readonly crossings: List<Index>,  // How often each row crosses a coast.
}
  claim @ring_size == 2 * @columns.ceil_div(64) and @rings.size == @rows * @ring_size
  claim every row in 0..@rows { goes_round(@rings, @ring_size, @columns, row) }
  claim @land.size == @rows
    and every row in 0..@rows { @land[row] == land_in(@rings, @ring_size, @columns, row) }

spec fn goes_round(rings: [u64], ring_size: Int, columns: Int, row: Int) -> Bool {
  require columns > 0

  every at in 0..64 * ring_size {
    cell(rings, ring_size, row, at) == cell(rings, ring_size, row, at % columns)
  }
}

spec fn land_in(rings: [u64], ring_size: Int, columns: Int, row: Int) -> Int {
  range_list(0, columns).count(column => cell(rings, ring_size, row, column))
}

// The columns go on round the world, in both directions.
pub spec fn Chart.is_land(self, row: Int, column: Int) -> Bool {
  0 <= row < @rows and cell(@rings, @ring_size, row, column.floor_mod(@columns))
}

pub proof fn counts_land(map: Chart, row: Int) {
  require 0 <= row < map.rows
  claim map.land[row] == range_list(0, map.columns).count(column => map.is_land(row, column))
}

pub simd fn Chart.of(map: Plane) -> Chart {
  claim result.rows == map.rows and result.columns == map.columns
  claim every row in 0..map.rows {
    every column in 0..map.columns { result.is_land(row, column) == map.is_set(row, column) }
  }

  var chart = Chart.new(map.rows, map.columns)
  for row in 0..map.rows { chart.set_row(row, map.row(row)) }

  chart
}

fn Chart.new(rows: Count, columns: Count) -> Chart {
  claim result.rows == rows and result.columns == columns

  ring_size = 2 * columns.ceil_div(64)
  counts = List.filled(rows, Index(0))
  Chart {
    rows,
    columns,
    ring_size,
    rings: List.filled(rows * ring_size, u64(0)),
    land: counts,
    crossings: counts,
  }
}

// Takes a row as a plane has it.
inline fn Chart.set_row(edit self, index: Int, row: [u64]) {
  proved require is_row(row, @columns), 0 <= index < @rows
  claim @rows == old @rows and @columns == old @columns
  claim every at in 0..@rows {
    every column in 0..@columns {
      @is_land(at, column)
        == if at == index { word_bit(row, column) } else { (old self).is_land(at, column) }
    }
  }

  edit ring = @rings.chunk(index, @ring_size)
  fill_ring(row, @columns, edit ring)

  // There are two crossings for each point of land that has sea to its east.
  land = count_ones(row)
  crossings = 2 * (land - shared_ones(row, ring[..row.size + 1], 1))
  (@land[index], @crossings[index]) = (land, crossings)
  proof sets_ring(old @rings, @rings, @ring_size, @rows, @columns, index, row)
}

inline fn fill_ring(row: [u64], columns: Count, edit ring: [u64]) {
  proved require is_row(row, columns), ring.size == 2 * row.size
  claim every at in 0..64 * ring.size { word_bit(ring, at) == word_bit(row, at % columns) }

  ring[..row.size].copy_from(row)
  var column = 64 * (row.size - 1)
  for i in row.size - 1..ring.size {
    invariant column == 64 * i % columns
    invariant every at in 0..64 * i { word_bit(ring, at) == word_bit(row, at % columns) }

    ring[i] = plane.ring_word(row, columns, column, 64)
    column = if column + 64 < columns { column + 64 } else { (column + 64) % columns }
  }
}

// How many points of some rows are land.
pub fn Chart.land_in_rows(self, top: Int, rows: Int) -> Int {
  @land[top..top + rows].sum(count => Int(count))
}

pub fn Chart.ring(self, row: Int) -> [u64] {
  claim 0 <= row < @rows and result.size == @ring_size
  claim every at in 0..64 * @ring_size { word_bit(result, at) == @is_land(row, at) }

  @rings.chunk(row, @ring_size)
}

// Returns the 64 flags of a row from `column` on.
pub inline fn Chart.word(self, row: Int, column: Index) -> u64 {
  proved require column < @columns
  claim every k in 0..64 { top_bit(result, k) == @is_land(row, column + k) }

  ring = @ring(row)
  shifted(ring[column / 64], ring[column / 64 + 1], column % 64)
}

// Returns how many of a plane's flags in a row fall on land, if its first column is at `offset`.
pub inline fn Chart.overlap(self, row: Int, words: [u64], offset: Index) -> Int {
  claim result == range_list(0, 64 * words.size)
    .count(at => word_bit(words, at) and @is_land(row, offset + at))

  ring = @ring(row)[offset / 64..offset / 64 + words.size + 1]
  prove every at in 0..64 * words.size {
    word_bit(ring, offset % 64 + at) == @is_land(row, offset + at)
  }

  shared_ones(words, ring, offset % 64)
}

inline fn shared_ones(words: [u64], ring: [u64], shift: Int) -> Int {
  require ring.size == words.size + 1, 0 <= shift < 64
  claim result == range_list(0, 64 * words.size)
    .count(at => word_bit(words, at) and word_bit(ring, shift + at))

  var ones = 0
  for i in 0..words.size {
    under = shifted(ring[i], ring[i + 1], shift)
    ones += (words[i] & under).count_ones()
    prove every k in 0..64 {
      top_bit(words[i] & under, k) == (top_bit(words[i], k) and top_bit(under, k))
    }

    prove every k in 0..64 { top_bit(under, k) == word_bit(ring, shift + 64 * i + k) }
    proof bits.counts_word(
      words[i] & under,
      i,
      at => word_bit(words, at) and word_bit(ring, shift + at),
    )
  }

  ones
}

// Whether there's land at a point or at one of the eight around it.
pub spec fn Chart.is_near_land(self, row: Int, column: Int) -> Bool {
  @is_land_beside(row, column - 1)
    or @is_land_beside(row, column)
    or @is_land_beside(row, column + 1)
}

spec fn Chart.is_land_beside(self, row: Int, column: Int) -> Bool {
  @is_land(row - 1, column) or @is_land(row, column) or @is_land(row + 1, column)
}

// Returns some of the rows, with land wherever there's some at the point or at one of the eight
// around it. That land may be in a row just outside those asked for.
pub simd fn Chart.widened(self, top: Int, rows: Count) -> Chart {
  claim result.rows == rows and result.columns == @columns
  claim every row in 0..rows {
    every column in 0..@columns {
      result.is_land(row, column) == @is_near_land(top + row, column)
    }
  }

  var near = Chart.new(rows, @columns), words = List.filled(@ring_size / 2, u64(0))
  var band = List.filled(@ring_size, u64(0))
  for row in top..top + rows {
    join_rows(@ring(max(row - 1, 0)), @ring(row), @ring(min(row + 1, @rows - 1)), edit band)
    prove every at in 0..64 * @ring_size { word_bit(band, at) == @is_land_beside(row, at) }
    widen_row(band, @columns, edit words)
    prove every column in 0..@columns { word_bit(words, column) == @is_near_land(row, column) } by {
      prove (column + @columns - 1).floor_mod(@columns) == (column - 1).floor_mod(@columns)
    }

    near.set_row(row - top, words)
  }

  near
}

inline fn join_rows(above: [u64], level: [u64], below: [u64], edit band: [u64]) {
  claim every at in 0..64 * band.size {
    word_bit(band, at) == (word_bit(above, at) or word_bit(level, at) or word_bit(below, at))
  }

  for i in 0..band.size { band[i] = either(above[i], level[i], below[i]) }
}

// Makes a row with land wherever a ring has some in that column or in one next to it.
inline fn widen_row(ring: [u64], columns: Count, edit words: [u64]) {
  proved require words.size == columns.ceil_div(64)
  spec west = columns - 1
  claim is_row(words, columns)
  claim every at in 0..columns {
    word_bit(words, at)
      == (word_bit(ring, west + at) or word_bit(ring, at) or word_bit(ring, at + 1))
  }

  shift = (columns - 1) % 64
  westward = ring[(columns - 1) / 64..][..words.size + 1]
  for i in 0..words.size {
    invariant every at in 0..64 * i {
      word_bit(words, at)
        == (word_bit(ring, west + at) or word_bit(ring, at) or word_bit(ring, at + 1))
    }

    to_west = shifted(westward[i], westward[i + 1], shift)
    to_east = shifted(ring[i], ring[i + 1], 1)
    words[i] = either(to_west, ring[i], to_east)
  }

  words[words.size - 1] = flags.first_of(words[words.size - 1], shift + 1)
}

inline fn either(a: u64, b: u64, c: u64) -> u64 {
  claim every k in 0..64 {
    top_bit(result, k) == (top_bit(a, k) or top_bit(b, k) or top_bit(c, k))
  }

  a | b | c
}
