// A map of land that other maps are laid on, at any offset in longitude.
import ./flags
import ./layout { Count, Index }
import ./plane { Plane, count_ones }

// Each row goes twice round the world, so that a map at any offset lies on one stretch of it.
pub type Chart {
  pub readonly rows: Count,
  pub readonly columns: Count,
  ring_size: Count,
  rings: List<u64>,
  pub readonly land: List<Index>,       // How many points of each row are land.
  pub readonly crossings: List<Index>,  // How often each row crosses a coast.
}

pub simd fn Chart.of(map: Plane) -> Chart {
  var chart = Chart.new(map.rows, map.columns)
  for row in 0..map.rows { chart.set_row(row, map.row(row)) }
  chart
}

fn Chart.new(rows: Count, columns: Count) -> Chart {
  ring_size = 2 * columns.ceil_div(64)
  counts = List.filled(rows, Index(0))
  Chart {
    rows,
    columns,
    ring_size,
    rings: List.filled(rows * ring_size, u64(0)),
    land: counts,
    crossings: counts,
  }
}

// Takes a row as a plane has it.
inline fn Chart.set_row(edit self, index: Int, row: [u64]) {
  edit ring = @rings.chunk(index, @ring_size)
  ring[..row.size].copy_from(row)
  var column = 64 * (row.size - 1)
  for edit word in ring[row.size - 1..] {
    word = plane.ring_word(row, @columns, column, 64)
    column = if column + 64 < @columns { column + 64 } else { (column + 64) % @columns }
  }

  // There are two crossings for each point of land that has sea to its east.
  land = count_ones(row)
  crossings = 2 * (land - shared_ones(row, ring[..row.size + 1], 1))
  (@land[index], @crossings[index]) = (land, crossings)
}

fn Chart.ring(self, row: Int) -> [u64] { @rings.chunk(row, @ring_size) }

// Returns the 64 flags of a row from `column` on.
pub inline fn Chart.word(self, row: Int, column: Index) -> u64 {
  start = row * @ring_size + column / 64
  shifted(@rings[start], @rings[start + 1], column % 64)
}

// Returns how many of a plane's flags in a row fall on land, if its first column is at `offset`.
pub inline fn Chart.overlap(self, row: Int, words: [u64], offset: Index) -> Int {
  start = row * @ring_size + offset / 64
  shared_ones(words, @rings[start..start + words.size + 1], offset % 64)
}

inline fn shared_ones(words: [u64], ring: [u64], shift: Int) -> Int {
  require ring.size == words.size + 1, 0 <= shift < 64

  var ones = 0
  for i in 0..words.size {
    ones += (words[i] & shifted(ring[i], ring[i + 1], shift)).count_ones()
  }

  ones
}

inline fn shifted(word: u64, next: u64, shift: Int) -> u64 {
  (word <<% shift) | (next >> 1 >> (63 - shift))
}

// Calls `visit` with the start and end of each run of land in a row.
pub inline fn Chart.each_run(self, row: Int, visit: fn(Int, Int)) {
  plane.each_run(@ring(row)[..@ring_size / 2], (start, end) => {
    if start < @columns { visit(start, min(end, @columns)) }
  })
}

// Returns some of the rows, with land wherever there's some at the point or at one of the eight
// around it. That land may be in a row just outside those asked for.
pub simd fn Chart.widened(self, top: Int, rows: Count) -> Chart {
  var near = Chart.new(rows, @columns), words = List.filled(@ring_size / 2, u64(0))
  var band = List.filled(@ring_size, u64(0))
  west = @columns - 1
  for row in top..top + rows {
    (above, level, below) = (@ring(max(row - 1, 0)), @ring(row), @ring(min(row + 1, @rows - 1)))
    for i in 0..band.size { band[i] = above[i] | level[i] | below[i] }

    westward = band[west / 64..west / 64 + words.size + 1]
    for i in 0..words.size {
      words[i] = shifted(westward[i], westward[i + 1], west % 64)
        | band[i]
        | shifted(band[i], band[i + 1], 1)
    }

    words[words.size - 1] &= flags.first_bits(west % 64 + 1)
    near.set_row(row - top, words)
  }

  near
}
