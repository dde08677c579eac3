// Rules out most orientations cheaply, by counting values and land in square blocks.
//
// A block can't put more values on land than it has, nor more than there's land within its reach.
// That bounds the overlap for a whole group of offsets, as wide as a block, without moving a flag.
import cpu/simd512
import ./chart { Chart }
import ./flags { Flags, first_bits }
import ./layout { Count, Index, Layout, Scan }
import ./trial { Surface }

// Blocks are made of half words. This keeps them to about 64 round the world, and their rows'
// counts to 16 bits.
fn block_side(columns: Count) -> Count { 32 * min(columns.ceil_div(2048), 1024) }

// For each row, the land in each block's width, going twice round the world.
pub type LandBlocks { across: Count, side: Count, counts: List<u16> }

pub simd fn LandBlocks.of(land: Chart) -> LandBlocks {
  side = block_side(land.columns)
  across = land.columns.ceil_div(side)
  halves = List.filled_by(2 * across * side / 32, i => (i * 32 / side, i * 32 % land.columns))
  var counts = List.filled(land.rows * 2 * across, u16(0))
  for row in 0..land.rows {
    edit of_row = counts.chunk(row, 2 * across)
    for (block, column) in halves {
      of_row[block] += u16((land.word(row, column) >> 32).count_ones())
    }
  }

  LandBlocks { across, side, counts }
}

// How many points of a surface each block can reach, in any one group of offsets. Like the counts
// below, it has a column of blocks after another, so that a group's are a slice.
pub type Reach { southward: List<u32>, northward: List<u32> }

pub fn LandBlocks.reach(self, top: Index, rows: Count, surface: Surface) -> Reach {
  Reach {
    southward: @reach_of_rows(rows, surface, top, 1),
    northward: @reach_of_rows(rows, surface, top + rows - 1, -1),
  }
}

simd fn LandBlocks.reach_of_rows(
  self,
  rows: Count,
  surface: Surface,
  first: Int,
  step: Int,
) -> List<u32> {
  simd512.enable()
  down = rows.ceil_div(@side)
  var reach = List.filled((2 * @across - 1) * down, u32(0))
  var totals = List.filled(2 * @across - 1, u32(0))
  side = u32(@side)
  for band in 0..down {
    totals.fill(0)
    for line in band * @side..min((band + 1) * @side, rows) {
      counts = @counts.chunk(first + line * step, totals.size + 1)
      for i in 0..totals.size {
        on_land = u32(counts[i]) + u32(counts[i + 1])
        totals[i] += min(if surface is :land { on_land } else { 2 * side - on_land }, side)
      }
    }

    for i, total in totals { reach[i * down + band] = total }
  }

  reach
}

// A footprint's values in each block, with its rows and columns in the order that a file visits
// them. That depends only on whether it goes by columns and whether it alternates.
pub type ValueBlocks { columns: Count, side: Count, by_order: List<List<u32>> }

pub fn ValueBlocks.of(footprint: Flags, stored_as: Layout) -> ValueBlocks {
  var by_order = List<List<u32>>()
  for by_columns in [false, true] {
    straight = Layout { ..stored_as, scan: Scan { by_columns } }
    winding = Layout { ..stored_as, scan: Scan { by_columns, alternating: true } }
    even = count_lines(footprint, straight, 0)
    for order in [straight, winding] {
      odd = count_lines(footprint, order, 1)
      by_order.push(List.filled_by(even.size, i => even[i] + odd[i]))
    }
  }

  ValueBlocks { columns: stored_as.columns, side: block_side(stored_as.columns), by_order }
}

// Counts the values in every second line, starting with line `parity`.
simd fn count_lines(footprint: Flags, order: Layout, parity: Int) -> List<u32> {
  (rows, columns, by_columns) = (order.rows, order.columns, order.scan.by_columns)
  (lines, size) = if by_columns { (columns, rows) } else { (rows, columns) }
  side = block_side(columns)
  down = rows.ceil_div(side)
  var counts = List.filled(columns.ceil_div(side) * down, u32(0))

  // Backward lines aren't turned round, but are counted in half words that end where they do.
  is_backward = order.is_backward(parity)
  margin = if is_backward { size.round_up(32) - size } else { 0 }
  halves = size.ceil_div(32)
  blocks = List.filled_by(halves, i => (if is_backward { halves - 1 - i } else { i }) * 32 / side)
  in_line = List.filled_by(halves.round_up(flags.lanes), i => {
    u32.wrap(
      (first_bits(max(margin + size - 32 * i, 0)) & ~first_bits(max(margin - 32 * i, 0))) >> 32
    )
  })

  var totals = List.filled(in_line.size, u32(0))
  for band in 0..lines.ceil_div(side) {
    totals.fill(0)
    for line in band * side + parity..min((band + 1) * side, lines) by 2 {
      start = if by_columns { line * rows } else { order.ring_start(line) }
      footprint.add_counts(start - margin, in_line, edit totals)
    }

    for half, block in blocks {
      counts[if by_columns { band * down + block } else { block * down + band }] += totals[half]
    }
  }

  counts
}

fn ValueBlocks.counts(self, scan: Scan) -> [u32] {
  @by_order[2 * Int(scan.by_columns) + Int(scan.alternating)]
}

// It can differ from scan to scan, since that decides which points are the repeated edge.
pub fn ValueBlocks.values(self, scan: Scan) -> Int { @counts(scan).sum(count => Int(count)) }

// The offsets from `first` on, going east round the world, at which no more than `most` values are
// on the surface. An offset is the map's column at the west end of the file's rows.
pub data Group { first: Index, size: Count, most: Int }

// Returns groups that have each offset once.
pub simd fn ValueBlocks.groups(self, scan: Scan, reach: Reach) -> List<Group> {
  simd512.enable()
  across = @columns.ceil_div(@side)
  stored = @counts(scan)
  down = stored.size / across

  // Read from the west, a westward scan begins with the empty part of its last block.
  var counts = List<u32>()
  for i in 0..across {
    counts.extend(stored.chunk(if scan.westward { across - 1 - i } else { i }, down))
  }

  margin = if scan.westward { across * @side - @columns } else { 0 }
  room = if scan.northward { reach.northward[..] } else { reach.southward[..] }
  var groups = List<Group>()
  for group in 0..across {
    within_reach = room[group * down..group * down + counts.size]
    var most = u32(0)  // It can't wrap, since a field has fewer than 2^32 points.
    for i in 0..counts.size { most = most +% min(counts[i], within_reach[i]) }
    start = group * @side
    groups.push(Group {
      first: (start + margin) % @columns,
      size: min(@side, @columns - start),
      most,
    })
  }

  groups
}
