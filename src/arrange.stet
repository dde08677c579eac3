// Moves values from a file's order into the map's: rows from the north, each from west to east.
//
// Each value is moved straight to its place, so a roll, a flip and a cutout together take one pass.
// A row that runs the right way isn't even unpacked, but is copied as a stretch of bits.
import cpu/simd512
import ./bits { bit, bits_of, word_bit }
import ./codes { Code, Packer, is_code, lanes, packed_size }
import ./flags { Flags }
import ./input { Reader, slack }
import ./layout { Count, Index, Layout, Stretch, Window }
import ./output { Writer }
import ./plane { Plane }
import ./stored { Stored }

part proofs/arrange

// The side of the square that's transposed in vector registers.
const tile_side = 16

// How many columns are transposed together.
const strip_columns = 128

// A field that's stored by columns is turned in bands of rows, and its input is gone through once
// for each. A band has up to this many blocks, unless that would take too many bands.
const band_blocks = 32
const max_bands = 8

// Skipping this many bytes of each line saves more than a read for each line costs.
const min_skipped_bytes = 3072

// Returns how many values a window has.
pub simd fn count_values(values: Stored, stored_as: Layout, window: Window) -> Int {
  require values.points == stored_as.stored_size(), stored_as.contains(window)
  claim result == stored_as.positions(window, window.rows).count(at => values.is_present(at))

  simd512.enable()
  present = values.present else return window.rows * window.columns
  if window.rows * window.columns == values.points {
    proof whole_count(present, stored_as, window)
    return values.packing.count
  }

  var count = 0
  if stored_as.scan.by_columns {
    proof corner_ends(present, stored_as, window, window.rows)
    for column in 0..window.columns {
      invariant count == corner_count(present, stored_as, window, window.rows, column)

      part = stored_as.column_stretch(
        (window.left + column) % stored_as.columns,
        window.top,
        window.rows,
      )
      count += present.count(part.start, part.end)
      proof stretch_count(present, part, part.size())
      proof corner_widens(present, stored_as, window, window.rows, column, part.positions())
    }
  } else {
    for row in 0..window.rows {
      invariant count == count_at(present, stored_as.positions(window, row))

      [west, east] = stored_as.row_stretches(window.top + row, window)
      count += present.count(west.start, west.end) + present.count(east.start, east.end)
      proof stretch_count(present, west, west.size())
      proof stretch_count(present, east, east.size())
    }
  }

  count
}

pub simd fn add_bitmap(present: Flags, stored_as: Layout, window: Window, edit out: Writer) {
  require present.size == stored_as.stored_size(), stored_as.contains(window)
  claim if succeeds {
    out.stream
      == old out.stream + stored_as.positions(window, window.rows).map(at => present.is_set(at))
  }

  map = Plane.of_window(present, stored_as, window)
  var bytes = List.filled(window.columns.ceil_div(8) + slack + 8, u8(0))
  for row in 0..window.rows {
    invariant out.stream
      == old out.stream + stored_as.positions(window, row).map(at => present.is_set(at))

    words = map.row(row)
    for i, word in words {
      invariant every at in 0..64 * i { bit(bytes, at) == word_bit(words, at) }

      bytes.store_be64(8 * i, word)
      proof bits.loaded_bits(bytes, 8 * i)
    }

    out.add_bits(bytes, 0, window.columns)
    prove bits_of(bytes, 0, window.columns)
      == stored_as.row_positions(window, row).map(at => present.is_set(at))
  }
}

pub fn add_values(values: Stored, stored_as: Layout, window: Window, edit out: Writer) {
  require values.points == stored_as.stored_size(), stored_as.contains(window)

  // It adds each point's own value, bit for bit, row after row of the window, and nothing else.
  claim every file: List<u8> {
    if succeeds and input.holds(file) {
      out.stream == old out.stream + values.bits_at(file, stored_as.positions(window, window.rows))
    }
  }

  match (values.packing.width, stored_as.scan.by_columns) {
    (0, _) => {}
    (1..=32, false) => add_rows<u32>(values, stored_as, window, edit out)
    (1..=32, true) => add_columns<u32>(values, stored_as, window, edit out)
    (_, false) => add_rows<u64>(values, stored_as, window, edit out)
    (_, true) => add_columns<u64>(values, stored_as, window, edit out)
  }
}

// Whether to read just the part of each line that's wanted, given how many points aren't.
fn is_worth_skipping(values: Stored, points: Index) -> Bool {
  packed_size(
    Int(u64(points) * u64(values.packing.count) / u64(values.points)),
    values.packing.width,
  ) >= min_skipped_bytes
}

fn add_rows<T: Code>(values: Stored, stored_as: Layout, window: Window, edit out: Writer) {
  claim every file: List<u8> {
    if succeeds and input.holds(file) {
      out.stream == old out.stream + values.bits_at(file, stored_as.positions(window, window.rows))
    }
  }

  skips = is_worth_skipping(values, stored_as.columns - window.columns)
  var reader = values.reader(if skips { 0 } else { out.block_size })
  var reverser: Reverser<T>? = none
  for row in 0..window.rows {
    invariant every file: List<u8> {
      if input.holds(file) {
        values.is_read_by(reader, file)
          and out.stream == old out.stream + values.bits_at(file, stored_as.positions(window, row))
      }
    }

    // A roll takes the end of a row before its start, which would make the reader turn round.
    if not skips {
      start = stored_as.ring_start(stored_as.stored_row(window.top + row))
      values.load(edit reader, values.rank(start), values.rank(start + stored_as.columns))
    }

    [west, east] = stored_as.row_stretches(window.top + row, window)
    add_stretch(values, west, window.columns, edit reader, edit reverser, edit out)
    add_stretch(values, east, window.columns, edit reader, edit reverser, edit out)
  }
}

// If it needs a reverser and there's none yet, it makes one for `most` values.
inline fn add_stretch<T: Code>(
  values: Stored,
  part: Stretch,
  most: Count,
  edit reader: Reader,
  edit reverser: Reverser<T>?,
  edit out: Writer,
) {
  proved require part.size() >= 0
  proved require reverser is none or reverser?.packer.width == values.packing.width
  claim reverser is none or reverser?.packer.width == values.packing.width
  claim every file: List<u8> {
    if succeeds and input.holds(file) and values.is_read_by(old reader, file) {
      values.is_read_by(reader, file)
        and out.stream == old out.stream + values.bits_at(file, part.positions())
    }
  }

  (first, end, width) = (values.rank(part.start), values.rank(part.end), values.packing.width)
  prove every file: List<u8> {
    values.bits_at(file, part.positions())
      == if part.is_reversed {
        backward_bits(file, values.first_bit(part.end), width, end - first)
      } else {
        bits_of(file, values.first_bit(part.start), (end - first) * width)
      }
  } by {
    stretch_bits(values, file, part, part.size())
  }

  if first == end { return }
  values.load(edit reader, first, end)
  (bytes, start) = values.loaded(reader, first, end)
  if part.is_reversed {
    if reverser is none { reverser = Reverser<T>.new(most, width) }
    if edit reverser is some(ready) { ready.add(bytes, start, end - first, edit out) }
    prove every file: List<u8> {
      if bits.agree(bytes, start, file, values.first_bit(part.start), (end - first) * width) {
        backward_bits(bytes, start + (end - first) * width, width, end - first)
          == backward_bits(file, values.first_bit(part.end), width, end - first)
      }
    } by {
      same_backward_bits(
        bytes,
        start + (end - first) * width,
        file,
        values.first_bit(part.end),
        width,
        end - first,
      )
    }
  } else {
    out.add_bits(bytes, start, (end - first) * width)
  }
}

// Room to turn some packed values round.
type Reverser<T> { packer: Packer, forward: List<T>, backward: List<T>, packed: List<u8> }

fn Reverser.new<T: Code>(most: Count, width: codes.Width) -> Reverser<T> {
  slots = List.filled(most.round_up(lanes), T.from_word(0))
  packed = List.filled(packed_size(slots.size, width) + slack, u8(0))
  Reverser { packer: Packer.new(width), forward: slots, backward: slots, packed }
}

fn Reverser.add<T: Code>(edit self, bytes: [u8], start: Size, count: Size, edit out: Writer) {
  claim @packer.width == old @packer.width
  claim out.stream
    == old out.stream + backward_bits(bytes, start + count * @packer.width, @packer.width, count)

  width = @packer.width
  T.unpack(bytes, start, count, width, edit @forward)
  codes.copy_reversed(@forward[..count], edit @backward[..count])
  T.pack(@backward[..count.round_up(lanes)], @packer, edit @packed)

  proof packed_backward(@packed, bytes, start + count * width, width, count)
  out.add_bits(@packed, 0, count * width)
}

// Packs each band with a slot for every point, and leaves out the gaps as its rows are written.
fn add_columns<T: Code>(values: Stored, stored_as: Layout, window: Window, edit out: Writer) {
  proved require stored_as.contains(window)
  claim every file: List<u8> {
    if succeeds and input.holds(file) {
      out.stream == old out.stream + values.bits_at(file, stored_as.positions(window, window.rows))
    }
  }

  width = values.packing.width
  row_size = packed_size(window.columns.round_up(tile_side), width) + slack
  bands = min((window.rows * row_size).ceil_div(band_blocks * out.block_size), max_bands)
  band_rows = window.rows.ceil_div(bands)
  skips = is_worth_skipping(values, stored_as.rows - band_rows)
  var reader = values.reader(if skips { 0 } else { out.block_size })
  var band = List.filled(band_rows * row_size, u8(0))
  present = values.present.map(flags => Plane.of_window(flags, stored_as, window))
  for top in 0..window.rows by band_rows {
    invariant every file: List<u8> {
      if input.holds(file) {
        values.is_read_by(reader, file)
          and out.stream
            == old out.stream
              + values.bits_at(file, stored_as.positions(window, min(top, window.rows)))
      }
    }

    part = Window { ..window, top: window.top + top, rows: min(band_rows, window.rows - top) }
    fill_band<T>(values, stored_as, part, edit reader, edit band, row_size)
    for row in 0..part.rows {
      invariant every file: List<u8> {
        if input.holds(file) {
          values.is_read_by(reader, file)
            and has_columns(values, file, stored_as, part, band, row_size, part.columns)
            and out.stream
              == old out.stream + values.bits_at(file, stored_as.positions(window, top + row))
        }
      }

      bytes = band.chunk(row, row_size)
      spec positions = stored_as.row_positions(window, top + row)
      prove bytes == row_of(band, row_size, row)
      prove every column in 0..window.columns {
        positions[column] == stored_as.position_in(part, row, column)
      }

      spec earlier = out.stream
      if present is some(map) {
        add_present(bytes, map.row(top + row), window.columns, width, edit out)
        prove every file: List<u8> {
          if has_slots(values, file, positions, bytes, 0) {
            out.stream == earlier + values.bits_at(file, positions)
          }
        } by {
          keeps_values(values, file, positions, bytes, map.row(top + row), window.columns)
        }
      } else {
        out.add_bits(bytes, 0, window.columns * width)
        prove every file: List<u8> {
          if has_slots(values, file, positions, bytes, 0) {
            out.stream == earlier + values.bits_at(file, positions)
          }
        } by {
          keeps_all(values, file, positions, bytes, window.columns)
        }
      }
    }
  }
}

// Adds those of a row's slots that aren't gaps.
inline fn add_present(
  slots: [u8],
  present: [u64],
  count: Count,
  width: codes.Width,
  edit out: Writer,
) {
  claim if succeeds {
    out.stream == old out.stream + kept_bits(slots, present, width, count)
  }

  var done = 0
  while done < count {
    start = plane.find(present, true, done, count)
    end = plane.find(present, false, start, count)
    if start < end { out.add_bits(slots, start * width, (end - start) * width) }
    proof keeps_run(slots, present, width, done, start, end)
    done = end
  }
}

// Unpacks a strip of columns at a time, and transposes it while it's still in the cache.
fn fill_band<T: Code>(
  values: Stored,
  stored_as: Layout,
  band: Window,
  edit reader: Reader,
  edit packed: [u8],
  row_size: Size,
) {
  claim every file: List<u8> {
    if succeeds and input.holds(file) and values.is_read_by(old reader, file) {
      values.is_read_by(reader, file)
        and has_columns(values, file, stored_as, band, packed, row_size, band.columns)
    }
  }

  packer = Packer.new(values.packing.width)
  height = band.rows.round_up(tile_side) + tile_side
  most_columns = min(strip_columns, band.columns.round_up(tile_side))
  var strip = List.filled(most_columns * height, T.from_word(0))
  var backward = List.filled(height, T.from_word(0))
  var turned = List.filled(tile_side * most_columns, T.from_word(0))
  for left in 0..band.columns by strip_columns {
    invariant every file: List<u8> {
      if input.holds(file) and values.is_read_by(old reader, file) {
        values.is_read_by(reader, file)
          and has_columns(values, file, stored_as, band, packed, row_size, min(left, band.columns))
      }
    }

    columns = min(strip_columns, band.columns - left)
    for i in 0..columns {
      invariant every file: List<u8> {
        if input.holds(file) and values.is_read_by(old reader, file) {
          values.is_read_by(reader, file)
            and has_columns(values, file, stored_as, band, packed, row_size, left)
            and every done in 0..i {
              every row in 0..band.rows {
                values.has_code(
                  file,
                  stored_as.position_in(band, row, left + done),
                  code_in(strip, height, done, row),
                )
              }
            }
        }
      }

      part =
        stored_as.column_stretch((band.left + left + i) % stored_as.columns, band.top, band.rows)
      spec earlier = strip
      unpack_stretch(values, part, edit reader, edit backward, edit strip.chunk(i, height))
      prove every done in 0..i {
        every row in 0..band.rows {
          code_in(strip, height, done, row) == code_in(earlier, height, done, row)
        }
      }
    }

    spec earlier = packed
    pack_strip(strip, height, band.rows, left, columns, packer, edit turned, edit packed, row_size)
    prove every file: List<u8> {
      every row in 0..band.rows {
        every column in 0..left + columns {
          if input.holds(file) and values.is_read_by(old reader, file) {
            has_slot(
              values,
              file,
              stored_as.position_in(band, row, column),
              row_of(packed, row_size, row),
              column,
            )
          }
        }
      }
    } by {
      adds_strip(
        values,
        file,
        stored_as.position_in(band, row, column),
        row_of(packed, row_size, row),
        row_of(earlier, row_size, row),
        left,
        strip,
        height,
        row,
        columns,
        column,
      )
    }
  }
}

// Unpacks a stretch in the map's order, with a slot for each point.
inline fn unpack_stretch<T: Code>(
  values: Stored,
  part: Stretch,
  edit reader: Reader,
  edit backward: [T],
  edit slots: [T],
) {
  proved require 0 <= part.size() <= slots.size
  claim every file: List<u8> {
    if succeeds and input.holds(file) and values.is_read_by(old reader, file) {
      values.is_read_by(reader, file) and every step in 0..part.size() {
        values.has_code(file, part.position(step), slots[step].word())
      }
    }
  }

  if part.is_reversed {
    size = part.end - part.start
    values.unpack(edit reader, part.start, part.end, edit backward)
    codes.copy_reversed(backward[..size], edit slots[..size])
  } else {
    values.unpack(edit reader, part.start, part.end, edit slots)
  }
}

// Packs a strip's columns into a band's rows, from slot `left` on.
inline fn pack_strip<T: Code>(
  strip: [T],
  height: Count,
  rows: Count,
  left: Size,
  columns: Count,
  packer: Packer,
  edit turned: [T],
  edit packed: [u8],
  row_size: Size,
) {
  proved require left % 8 == 0
  spec width = packer.width
  claim every row in 0..rows {
    has_strip(
      row_of(packed, row_size, row),
      row_of(old packed, row_size, row),
      width,
      left,
      strip,
      height,
      row,
      columns,
    )
  }

  (tiled, at) = (columns.round_up(tile_side), left / 8 * packer.width)
  for top in 0..rows by tile_side {
    transpose(strip[top..], height, edit turned, tiled)
    for row in top..min(top + tile_side, rows) {
      invariant every done in 0..rows {
        if done < row {
          has_strip(
            row_of(packed, row_size, done),
            row_of(old packed, row_size, done),
            width,
            left,
            strip,
            height,
            done,
            columns,
          )
        } else {
          row_of(packed, row_size, done) == row_of(old packed, row_size, done)
        }
      }

      // The band is too large for a core's own cache, and each row has only a short piece here.
      for ahead in 0..packed_size(tiled, packer.width) + 64 by 64 {
        packed.prefetch((row + 8) * row_size + at + ahead)
      }

      slots = turned.chunk(row - top, tiled)
      prove every i in 0..columns { slots[i].word() == code_in(strip, height, i, row) } by {
        prove code_in(turned, tiled, row - top, i) == code_in(strip[top..], height, i, row - top)
      }

      spec earlier = packed
      T.pack(slots, packer, edit packed.chunk(row, row_size)[at..])
      proof packs_row(earlier, packed, row_size, width, left, strip, height, row, columns)
    }
  }
}

// Writes the first `tile_side` items of some lines as the columns of `out`.
simd fn transpose<T: Code>(lines: [T], line_size: Count, edit out: [T], line_count: Count) {
  proved require line_count % tile_side == 0
  claim every row in 0..tile_side {
    every line in 0..line_count {
      code_in(out, line_count, row, line) == code_in(lines, line_size, line, row)
    }
  }

  for first in 0..line_count by tile_side {
    spec earlier = out
    transpose_tile(lines[first * line_size..], line_size, edit out[first..], line_count)
    prove every row in 0..tile_side {
      every line in 0..first + tile_side {
        code_in(out, line_count, row, line) == code_in(lines, line_size, line, row)
      }
    } by {
      if line >= first {} else {
        if row > 0 {
          prove code_in(out[first..], line_count, row - 1, line + line_count - first)
            == code_in(earlier[first..], line_count, row - 1, line + line_count - first)
        }
      }
    }
  }
}

// The compiler turns the middle loop into shuffles only while it's apart from the loads and stores.
inline fn transpose_tile<T: Code>(from: [T], from_stride: Count, edit to: [T], to_stride: Count) {
  require from.size >= (tile_side - 1) * from_stride + tile_side
  require to.size >= (tile_side - 1) * to_stride + tile_side
  proved require to_stride >= tile_side
  claim every row in 0..tile_side {
    every lane in 0..to_stride {
      code_in(to, to_stride, row, lane)
        == if lane < tile_side {
          code_in(from, from_stride, lane, row)
        } else {
          code_in(old to, to_stride, row, lane)
        }
    }
  }

  var tile = [[from[0]; tile_side]; tile_side], turned = [[from[0]; tile_side]; tile_side]
  for row in 0..tile_side {
    invariant every done in 0..row {
      every k in 0..tile_side { tile[done][k].word() == code_in(from, from_stride, done, k) }
    }

    for lane in 0..tile_side { tile[row][lane] = from[row * from_stride + lane] }
  }

  for row in 0..tile_side {
    invariant every done in 0..row {
      every k in 0..tile_side { turned[done][k].word() == tile[k][done].word() }
    }

    for lane in 0..tile_side { turned[row][lane] = tile[lane][row] }
  }

  for row in 0..tile_side {
    invariant every at in row * to_stride..to.size { to[at].word() == (old to)[at].word() }
    invariant every done in 0..row {
      every k in 0..to_stride {
        code_in(to, to_stride, done, k)
          == if k < tile_side {
            turned[done][k].word()
          } else {
            code_in(old to, to_stride, done, k)
          }
      }
    }

    for lane in 0..tile_side { to[row * to_stride + lane] = turned[row][lane] }
  }
}
