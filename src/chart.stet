// A map of land that other maps are laid on, at any offset in longitude.
import ./flags
import ./layout { Count, Index }
import ./plane { Plane, count_ones }

// Each row goes twice round the world, so that a map at any offset lies on one stretch of it.
pub type Chart {
  pub readonly rows: Count,
  pub readonly columns: Count,
  ring_size: Count,
  rings: List<u64>,
  pub readonly land: List<Index>,       // How many points of each row are land.
  pub readonly crossings: List<Index>,  // How often each row crosses a coast.
}

pub simd fn Chart.of(map: Plane) -> Chart {
  words = map.columns.ceil_div(64)
  var rings = List.filled(map.rows * 2 * words, u64(0))
  var land = List<Index>(), crossings = List<Index>()
  for index in 0..map.rows {
    row = map.row(index)
    edit ring = rings.chunk(index, 2 * words)
    ring[..words].copy_from(row)
    var column = 64 * (words - 1)
    for edit word in ring[words - 1..] {
      word = map.ring_word(row, column, 64)
      column = if column + 64 < map.columns { column + 64 } else { (column + 64) % map.columns }
    }

    // There are two crossings for each point of land that has sea to its east.
    land.push(count_ones(row))
    crossings.push(2 * (count_ones(row) - shared_ones(row, ring[..words + 1], 1)))
  }

  Chart { rows: map.rows, columns: map.columns, ring_size: 2 * words, rings, land, crossings }
}

fn Chart.ring(self, row: Int) -> [u64] { @rings.chunk(row, @ring_size) }

// Returns the 64 flags of a row from `column` on.
pub inline fn Chart.word(self, row: Int, column: Index) -> u64 {
  start = row * @ring_size + column / 64
  shifted(@rings[start], @rings[start + 1], column % 64)
}

// Returns how many of a plane's flags in a row fall on land, if its first column is at `offset`.
pub inline fn Chart.overlap(self, row: Int, words: [u64], offset: Index) -> Int {
  start = row * @ring_size + offset / 64
  shared_ones(words, @rings[start..start + words.size + 1], offset % 64)
}

inline fn shared_ones(words: [u64], ring: [u64], shift: Int) -> Int {
  require ring.size == words.size + 1, 0 <= shift < 64

  var ones = 0
  for i in 0..words.size {
    ones += (words[i] & shifted(ring[i], ring[i + 1], shift)).count_ones()
  }

  ones
}

inline fn shifted(word: u64, next: u64, shift: Int) -> u64 {
  (word <<% shift) | (next >> 1 >> (63 - shift))
}

// Calls `visit` with the start and end of each run of land in a row.
pub inline fn Chart.each_run(self, row: Int, visit: fn(Int, Int)) {
  plane.each_run(@ring(row)[..@ring_size / 2], (start, end) => {
    if start < @columns { visit(start, min(end, @columns)) }
  })
}

// Returns some of the rows, with land wherever there's some at the point or at one of the eight
// around it. That land may be in a row just outside those asked for.
pub simd fn Chart.widened(self, top: Int, rows: Count) -> Chart {
  var near = Plane.new(rows, @columns), band = List.filled(@ring_size, u64(0))
  west = @columns - 1
  for row in top..top + rows {
    (above, level, below) = (@ring(max(row - 1, 0)), @ring(row), @ring(min(row + 1, @rows - 1)))
    for i in 0..band.size { band[i] = above[i] | level[i] | below[i] }

    edit words = near.row(row - top)
    westward = band[west / 64..west / 64 + words.size + 1]
    for i in 0..words.size {
      words[i] = shifted(westward[i], westward[i + 1], west % 64)
        | band[i]
        | shifted(band[i], band[i + 1], 1)
    }

    words[words.size - 1] &= flags.first_bits(west % 64 + 1)
  }

  Chart.of(near)
}
