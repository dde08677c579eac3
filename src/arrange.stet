// Moves values from a file's order into the map's: rows from the north, each from west to east.
//
// Each value is moved straight to its place, so a roll, a flip and a cutout together take one pass.
import ./layout { Count, Layout, Window }

// The side of the square that's transposed in vector registers.
const tile_side = 16

// How many columns are transposed together. Even with bytes, they fill a cache line of each row.
const strip_columns = 64

pub fn to_map<T: Plain>(stored: [T], layout: Layout, window: Window) -> List<T> {
  require stored.size == layout.stored_size(), layout.contains(window)
  tested claim same as plain_to_map

  if layout.scan.by_columns {
    from_columns(stored, layout, window)
  } else {
    from_rows(stored, layout, window)
  }
}

fn plain_to_map<T: Plain>(stored: [T], layout: Layout, window: Window) -> List<T> {
  require stored.size == layout.stored_size(), layout.contains(window)

  var map = List<T>()
  for row in window.top..window.top + window.rows {
    for column in window.left..window.left + window.columns {
      map.push(stored[layout.position(row, column % layout.columns)])
    }
  }

  map
}

fn from_rows<T: Plain>(stored: [T], layout: Layout, window: Window) -> List<T> {
  line_size = layout.stored_columns()
  left = layout.stored_column(window.left)

  var map = List<T>()
  map.reserve(window.rows * window.columns)
  for row in window.top..window.top + window.rows {
    line = layout.stored_row(row)
    is_backward = layout.is_backward(line)

    // A repeated column is left out. In a line that runs backward, it comes first.
    start = line * line_size + Int(is_backward and layout.repeats_edge)
    ring = stored[start..start + layout.columns]
    first = if is_backward { layout.columns - 1 - left } else { left }
    if is_backward == layout.scan.westward {
      add_rotated(ring, first, window.columns, edit map)
    } else {
      add_rotated_backward(ring, first, window.columns, edit map)
    }
  }

  map
}

// Adds `count` items of a ring, starting with the one at `first`.
fn add_rotated<T: Plain>(ring: [T], first: Int, count: Int, edit out: List<T>) {
  before_seam = min(count, ring.size - first)
  out.extend(ring[first..first + before_seam])
  out.extend(ring[..count - before_seam])
}

// The same, going round the ring the other way.
fn add_rotated_backward<T: Plain>(ring: [T], first: Int, count: Int, edit out: List<T>) {
  before_seam = min(count, first + 1)
  add_reversed(ring[first + 1 - before_seam..first + 1], edit out)
  add_reversed(ring.last_items(count - before_seam), edit out)
}

simd fn add_reversed<T: Plain>(items: [T], edit out: List<T>) {
  for i in 0..items.size { out.push(items[items.size - 1 - i]) }
}

// Gathers a strip of columns at a time, each from north to south, and transposes it while it's
// still in the cache.
fn from_columns<T: Plain>(stored: [T], layout: Layout, window: Window) -> List<T> {
  var map = List.filled(window.rows * window.columns, stored[0])
  var strip = List<T>()
  for left in 0..window.columns by strip_columns {
    strip.clear()
    for column in left..min(left + strip_columns, window.columns) {
      line = layout.stored_column((window.left + column) % layout.columns)
      if layout.is_backward(line) == layout.scan.northward {
        start = line * layout.rows + window.top
        strip.extend(stored[start..start + window.rows])
      } else {
        end = (line + 1) * layout.rows - window.top
        add_reversed(stored[end - window.rows..end], edit strip)
      }
    }

    transpose(strip, window.rows, edit map[left..], window.columns)
  }

  map
}

// Writes each line of `lines` as a column of `out`, whose rows are `stride` items apart.
simd fn transpose<T: Plain>(lines: [T], line_size: Count, edit out: [T], stride: Count) {
  line_count = lines.size / line_size
  if line_count < tile_side or line_size < tile_side {
    for step in 0..line_size {
      for line in 0..line_count { out[step * stride + line] = lines[line * line_size + step] }
    }

    return
  }

  // The last tile in each direction overlaps the one before it, so that every tile is whole.
  for next_step in 0..line_size by tile_side {
    step = min(next_step, line_size - tile_side)
    for next_line in 0..line_count by tile_side {
      line = min(next_line, line_count - tile_side)
      transpose_tile(
        lines[line * line_size + step..],
        line_size,
        edit out[step * stride + line..],
        stride,
      )
    }
  }
}

// The compiler turns the middle loop into shuffles only while it's apart from the loads and stores.
inline fn transpose_tile<T: Plain>(from: [T], from_stride: Count, edit to: [T], to_stride: Count) {
  require from.size >= (tile_side - 1) * from_stride + tile_side
  require to.size >= (tile_side - 1) * to_stride + tile_side

  var tile = [[from[0]; tile_side]; tile_side], turned = [[from[0]; tile_side]; tile_side]
  for row in 0..tile_side {
    for lane in 0..tile_side { tile[row][lane] = from[row * from_stride + lane] }
  }

  for row in 0..tile_side {
    for lane in 0..tile_side { turned[row][lane] = tile[lane][row] }
  }

  for row in 0..tile_side {
    for lane in 0..tile_side { to[row * to_stride + lane] = turned[row][lane] }
  }
}
