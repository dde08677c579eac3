// Why copying and reversing stretches of bits puts each value in its place.
part of arrange

// The `count` codes that end at bit `end`, starting with the last.
spec fn backward_bits(bytes: [u8], end: Int, width: Int, count: Int) -> List<Bool> {
  if count <= 0 { return [] }
  backward_bits(bytes, end, width, count - 1) + bits_of(bytes, end - count * width, width)
}

proof fn same_backward_bits(a: [u8], a_end: Int, b: [u8], b_end: Int, width: Int, count: Int) {
  require width >= 0, count >= 0
  require every at in a_end - count * width..a_end { bit(a, at) == bit(b, at - a_end + b_end) }
  decreases count
  claim backward_bits(a, a_end, width, count) == backward_bits(b, b_end, width, count)

  if count > 0 { same_backward_bits(a, a_end, b, b_end, width, count - 1) }
}

proof fn packed_backward(packed: [u8], bytes: [u8], end: Int, width: Int, count: Int) {
  require width >= 0, count >= 0
  require every i in 0..count {
    bits_of(packed, i * width, width) == bits_of(bytes, end - (i + 1) * width, width)
  }

  decreases count
  claim bits_of(packed, 0, count * width) == backward_bits(bytes, end, width, count)

  if count > 0 { packed_backward(packed, bytes, end, width, count - 1) }
}

// A stretch's values are next to each other in the file, whatever gaps it has.
proof fn stretch_bits(values: Stored, file: [u8], part: Stretch, steps: Int) {
  require 0 <= steps <= part.size()
  decreases steps

  spec width = values.packing.width
  claim values.bits_at(file, part.positions()[..steps])
    == if part.is_reversed {
      backward_bits(
        file,
        values.first_bit(part.end),
        width,
        values.values_before(part.end) - values.values_before(part.end - steps),
      )
    } else {
      bits_of(
        file,
        values.first_bit(part.start),
        (values.values_before(part.start + steps) - values.values_before(part.start)) * width,
      )
    }

  if steps > 0 {
    stretch_bits(values, file, part, steps - 1)
    spec position = part.position(steps - 1)
    prove values.bits_at(file, part.positions()[..steps])
      == values.bits_at(file, part.positions()[..steps - 1]) + values.value_bits(file, position)
    stored.ranks_rise(values, position, position + 1)
    if part.is_reversed {} else {
      stored.ranks_rise(values, part.start, position)
      bits.joins(
        file,
        values.first_bit(part.start),
        (values.values_before(position) - values.values_before(part.start)) * width,
        width,
      )
    }
  }
}

// The first `count` codes, less those whose flags are clear.
spec fn kept_bits(bytes: [u8], present: [u64], width: Int, count: Int) -> List<Bool> {
  if count <= 0 { return [] }
  kept_bits(bytes, present, width, count - 1)
    + if word_bit(present, count - 1) { bits_of(bytes, (count - 1) * width, width) } else { [] }
}

proof fn keeps_run(bytes: [u8], present: [u64], width: Int, from: Int, start: Int, end: Int) {
  require width >= 0, 0 <= from <= start <= end
  require every at in from..end { word_bit(present, at) == (at >= start) }
  decreases end - from
  claim kept_bits(bytes, present, width, end)
    == kept_bits(bytes, present, width, from) + bits_of(bytes, start * width, (end - start) * width)

  if end > start {
    keeps_run(bytes, present, width, from, start, end - 1)
  } else {
    if end > from { keeps_run(bytes, present, width, from, start - 1, end - 1) }
  }
}

// Whether packed slots have the values at these positions. A gap's slot may hold anything.
spec fn has_slots(values: Stored, file: [u8], positions: [Int], bytes: [u8], start: Int) -> Bool {
  every slot in 0..positions.size {
    if values.is_present(positions[slot]) {
      bits_of(bytes, start + slot * values.packing.width, values.packing.width)
        == values.value_bits(file, positions[slot])
    }
  }
}

proof fn keeps_values(
  values: Stored,
  file: [u8],
  positions: [Int],
  bytes: [u8],
  present: [u64],
  count: Int,
) {
  require 0 <= count <= positions.size, has_slots(values, file, positions, bytes, 0)
  require every slot in 0..positions.size {
    word_bit(present, slot) == values.is_present(positions[slot])
  }

  decreases count
  claim kept_bits(bytes, present, values.packing.width, count)
    == values.bits_at(file, positions[..count])

  if count > 0 {
    keeps_values(values, file, positions, bytes, present, count - 1)
  }
}

proof fn keeps_all(values: Stored, file: [u8], positions: [Int], bytes: [u8], count: Int) {
  require 0 <= count <= positions.size, has_slots(values, file, positions, bytes, 0)
  require values.present is none
  decreases count
  claim bits_of(bytes, 0, count * values.packing.width) == values.bits_at(file, positions[..count])

  if count > 0 { keeps_all(values, file, positions, bytes, count - 1) }
}

// One row of a band.
spec fn row_of(packed: [u8], row_size: Int, row: Int) -> [u8] {
  if 0 <= row * row_size and 0 <= row_size and row * row_size + row_size <= packed.size {
    packed[row * row_size..row * row_size + row_size]
  } else {
    []
  }
}

// Whether a band's rows have the values of its first columns.
spec fn has_columns(
  values: Stored,
  file: [u8],
  stored_as: Layout,
  band: Window,
  packed: [u8],
  row_size: Int,
  columns: Int,
) -> Bool {
  every row in 0..band.rows {
    every column in 0..columns {
      has_slot(
        values,
        file,
        stored_as.position_in(band, row, column),
        row_of(packed, row_size, row),
        column,
      )
    }
  }
}

spec fn has_slot(values: Stored, file: [u8], position: Int, bytes: [u8], slot: Int) -> Bool {
  not values.is_present(position)
    or bits_of(bytes, slot * values.packing.width, values.packing.width)
      == values.value_bits(file, position)
}

// An item of a table whose lines are `stride` apart.
spec fn code_in<T: Code>(table: [T], stride: Int, line: Int, at: Int) -> u64 {
  if 0 <= line * stride + at < table.size { table[line * stride + at].word() } else { 0 }
}

// Whether a row begins as it did for so many slots, and goes on with a row of the strip.
spec fn has_strip<T: Code>(
  bytes: [u8],
  earlier: [u8],
  width: Int,
  left: Int,
  strip: [T],
  height: Int,
  row: Int,
  columns: Int,
) -> Bool {
  opaque

  bits.agree(bytes, 0, earlier, 0, left * width) and every i in 0..columns {
    is_code(bytes, (left + i) * width, width, code_in(strip, height, i, row))
  }
}

proof fn adds_strip<T: Code>(
  values: Stored,
  file: [u8],
  position: Int,
  bytes: [u8],
  earlier: [u8],
  left: Int,
  strip: [T],
  height: Int,
  row: Int,
  columns: Int,
  column: Int,
) {
  require 0 <= left, 0 <= column < left + columns
  require has_strip(bytes, earlier, values.packing.width, left, strip, height, row, columns)
  require if column < left {
    has_slot(values, file, position, earlier, column)
  } else {
    values.has_code(file, position, code_in(strip, height, column - left, row))
  }

  claim has_slot(values, file, position, bytes, column)
}

proof fn packs_row<T: Code>(
  earlier: [u8],
  packed: [u8],
  row_size: Int,
  width: Int,
  left: Int,
  strip: [T],
  height: Int,
  row: Int,
  columns: Int,
) {
  spec at = row * row_size + left / 8 * width
  spec end = row * row_size + row_size

  require width >= 0,
    left >= 0,
    left % 8 == 0,
    row >= 0,
    row_size >= 0,
    at <= end <= packed.size,
    earlier.size == packed.size
  require every i in 0..packed.size { at <= i < end or packed[i] == earlier[i] }
  require every i in 0..columns {
    is_code(packed[at..end], i * width, width, code_in(strip, height, i, row))
  }

  claim has_strip(
    row_of(packed, row_size, row),
    row_of(earlier, row_size, row),
    width,
    left,
    strip,
    height,
    row,
    columns,
  )
  claim every other in 0..1 << 32 {
    other == row or row_of(packed, row_size, other) == row_of(earlier, row_size, other)
  }
}

spec fn count_at(present: Flags, positions: [Int]) -> Int {
  positions.count(at => present.is_set(at))
}

proof fn stretch_count(present: Flags, part: Stretch, steps: Int) {
  require 0 <= steps <= part.size()
  decreases steps
  claim count_at(present, part.positions()[..steps])
    == if part.is_reversed {
      present.ones(part.end - steps, part.end)
    } else {
      present.ones(part.start, part.start + steps)
    }

  if steps > 0 {
    stretch_count(present, part, steps - 1)
    prove part.positions()[..steps] == part.positions()[..steps - 1] + [part.position(steps - 1)]
    flags.ones_add_up(present, part.end - steps, part.end - steps + 1, part.end)
  }
}

// The values in the northwest corner of a window.
spec fn corner_count(
  present: Flags,
  stored_as: Layout,
  window: Window,
  rows: Int,
  columns: Int,
) -> Int {
  require 0 <= columns <= window.columns

  if rows <= 0 { return 0 }
  corner_count(present, stored_as, window, rows - 1, columns)
    + count_at(present, stored_as.row_positions(window, rows - 1)[..columns])
}

proof fn corner_ends(present: Flags, stored_as: Layout, window: Window, rows: Int) {
  claim corner_count(present, stored_as, window, rows, 0) == 0
  claim corner_count(present, stored_as, window, rows, window.columns)
    == count_at(present, stored_as.positions(window, rows))

  if rows > 0 { corner_ends(present, stored_as, window, rows - 1) }
}

proof fn corner_widens(
  present: Flags,
  stored_as: Layout,
  window: Window,
  rows: Int,
  column: Int,
  positions: [Int],
) {
  require 0 <= column < window.columns, 0 <= rows <= positions.size
  require every row in 0..rows { positions[row] == stored_as.position_in(window, row, column) }
  decreases rows
  claim corner_count(present, stored_as, window, rows, column + 1)
    == corner_count(present, stored_as, window, rows, column) + count_at(present, positions[..rows])

  if rows > 0 {
    corner_widens(present, stored_as, window, rows - 1, column, positions)
  }
}

proof fn count_below(present: Flags, positions: [Int], wanted: Bool, end: Int) {
  require end >= 0, every at in positions { at >= 0 }
  require every at in 0..end { positions.count(other => other == at) <= 1 }
  decreases end
  claim positions.count(at => at < end and present.is_set(at) == wanted)
    <= if wanted { present.ones(0, end) } else { end - present.ones(0, end) }

  if end > 0 {
    count_below(present, positions, wanted, end - 1)
    flags.ones_add_up(present, 0, end - 1, end)
    prove positions.count(at => at < end and present.is_set(at) == wanted)
      == positions.count(at => at < end - 1 and present.is_set(at) == wanted)
        + if present.is_set(end - 1) == wanted {
          positions.count(other => other == end - 1)
        } else {
          0
        }
  }
}

// A window with as many points as the field has each of them once.
proof fn whole_count(present: Flags, stored_as: Layout, window: Window) {
  require stored_as.contains(window), window.rows * window.columns == stored_as.stored_size()

  spec positions = stored_as.positions(window, window.rows)
  spec size = stored_as.stored_size()
  claim count_at(present, positions) == present.ones(0, size)

  prove every at in 0..size { positions.count(other => other == at) <= 1 } by {
    layout.no_position_is_repeated(stored_as, window, window.rows, at)
  }

  count_below(present, positions, true, size)
  count_below(present, positions, false, size)
  prove positions.count(at => at < size and present.is_set(at) == false)
    == size - count_at(present, positions)
}
