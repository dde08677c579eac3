// Why copying lines and transposing squares puts each flag in its place.
part of plane

pub proof fn unrolled(layout: Layout, row: Int, column: Int) {
  require 0 <= row < layout.rows, 0 <= column < layout.columns

  spec across = if layout.scan.westward { layout.columns - 1 - column } else { column }
  spec down = layout.stored_row(row)
  claim layout.position(row, (layout.west_column() + column) % layout.columns)
    == if layout.scan.by_columns {
      across * layout.rows + if layout.is_backward(across) { layout.rows - 1 - down } else { down }
    } else {
      layout.ring_start(down)
        + if layout.is_backward(down) { layout.columns - 1 - across } else { across }
    }

  prove layout.stored_column((layout.west_column() + column) % layout.columns) == across
}

spec fn is_side(side: Int, right_halves: u64) -> Bool {
  (side, right_halves) is (32, 0x0000_0000_ffff_ffff)
    | (16, 0x0000_ffff_0000_ffff)
    | (8, 0x00ff_00ff_00ff_00ff)
    | (4, 0x0f0f_0f0f_0f0f_0f0f)
    | (2, 0x3333_3333_3333_3333)
    | (1, 0x5555_5555_5555_5555)
}

// A row of the square once its corners are swapped.
spec fn swapped_row(square: [u64; 64], side: Int, right_halves: u64, row: Int) -> u64 {
  opaque

  require 0 < side < 64, 0 <= row < 64

  difference = (square[row & ~side] ^ (square[row | side] >> side)) & right_halves
  square[row] ^ if row & side == 0 { difference } else { difference <<% side }
}

proof fn pairs_rows(side: Int, right_halves: u64, block: Int, k: Int) {
  require is_side(side, right_halves), 0 <= block < 32 / side, 0 <= k < side

  spec upper = 2 * block * side + k
  claim upper + side < 64 and upper & side == 0 and upper | side == upper + side
  claim (upper + side) & side != 0
    and (upper + side) | side == upper + side
    and (upper + side) & ~side == upper
  claim every row in 0..64 {
    (row & ~side == upper) == (row == upper or row == upper + side)
  }

  claim every row in 0..64 { row & ~side != upper + side }
}

proof fn ends_block(side: Int, right_halves: u64, block: Int) {
  require is_side(side, right_halves), 0 <= block < 32 / side
  claim every row in 0..64 {
    (row & ~side < 2 * block * side + side) == (row & ~side < 2 * (block + 1) * side)
  }
}

// Takes one bit of an index from another index.
spec fn with_bit_of(index: Int, other: Int, side: Int) -> Int {
  require 0 <= index < 64, 0 <= other < 64, 0 <= side < 64
  claim 0 <= result < 64

  (index & ~side) | (other & side)
}

proof fn swapped_bit(square: [u64; 64], side: Int, right_halves: u64, row: Int, column: Int) {
  require is_side(side, right_halves), 0 <= row < 64, 0 <= column < 64
  claim top_bit(swapped_row(square, side, right_halves, row), column)
    == top_bit(square[with_bit_of(row, column, side)], with_bit_of(column, row, side))

  swapped_pair(square[row & ~side], square[row | side], side, right_halves, column)
  prove with_bit_of(row, column, side) == if column & side == 0 { row & ~side } else { row | side }
  prove with_bit_of(column, row, side)
    == if row & side == 0 { column & ~side } else { column | side }
  prove row == if row & side == 0 { row & ~side } else { row | side }
}

proof fn swapped_pair(upper: u64, lower: u64, side: Int, right_halves: u64, column: Int) {
  require is_side(side, right_halves), 0 <= column < 64

  spec difference = (upper ^ (lower >> side)) & right_halves
  spec source = if column & side == 0 { upper } else { lower }
  claim top_bit(upper ^ difference, column) == top_bit(source, column & ~side)
  claim top_bit(lower ^ (difference <<% side), column) == top_bit(source, column | side)
}

// Whether rows and columns have changed places, in just these bits of their indexes.
spec fn is_turned(square: [u64; 64], was: [u64; 64], sides: Int) -> Bool {
  require 0 <= sides < 64

  every row in 0..64 {
    every column in 0..64 {
      top_bit(square[row], column)
        == top_bit(was[with_bit_of(row, column, sides)], with_bit_of(column, row, sides))
    }
  }
}

proof fn turns_join(first: [u64; 64], second: [u64; 64], third: [u64; 64], sides: Int, side: Int) {
  require 0 <= sides < 64, 0 <= side < 64, sides & side == 0
  require is_turned(second, first, sides), is_turned(third, second, side)
  claim is_turned(third, first, sides | side)

  prove every row in 0..64 {
    every column in 0..64 {
      with_bit_of(with_bit_of(row, column, side), with_bit_of(column, row, side), sides)
        == with_bit_of(row, column, sides | side)
    }
  }
}

proof fn is_swapped(
  first: [u64; 64],
  second: [u64; 64],
  third: [u64; 64],
  side: Int,
  right_halves: u64,
) {
  require is_side(side, right_halves), is_turned(second, first, 64 - 2 * side)
  require every row in 0..64 { third[row] == swapped_row(second, side, right_halves, row) }
  claim is_turned(third, first, 64 - side)

  prove every row in 0..64 {
    every column in 0..64 {
      top_bit(third[row], column)
        == top_bit(second[with_bit_of(row, column, side)], with_bit_of(column, row, side))
    }
  } by {
    swapped_bit(second, side, right_halves, row, column)
  }

  turns_join(first, second, third, 64 - 2 * side, side)
}

proof fn sets_word(earlier: [u64], words: [u64], across: Int, at_row: Int, index: Int, word: u64) {
  require 0 <= index < across, 0 <= at_row, at_row * across + index < earlier.size
  require words == earlier.with_item_at(at_row * across + index, word)
  claim every row in 0..1 << 32 {
    every column in 0..64 * across {
      cell(words, across, row, column)
        == if row == at_row and column / 64 == index {
          top_bit(word, column % 64)
        } else {
          cell(earlier, across, row, column)
        }
    }
  }
}
