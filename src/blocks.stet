// Rules out most orientations cheaply, by counting values and land in square blocks.
//
// A block can't put more values on land than it has, nor more than there's land within its reach.
// That bounds the overlap for a whole group of offsets, as wide as a block, without moving a flag.
import cpu/simd512
import ./bits { top_bit }
import ./chart { Chart }
import ./fits { filed_flag }
import ./flags { Flags, first_bits }
import ./layout { Count, Index, Layout, Scan }
import ./plane { unrolled_flag }
import ./sums { area, block_area, mirrored, total }
import ./trial { Surface }

part proofs/blocks

// Blocks are made of half words. This keeps them to about 64 round the world, and their rows'
// counts to 16 bits.
fn block_side(columns: Count) -> Count { 32 * min(columns.ceil_div(2048), 1024) }

// For each row, the land in each block's width, going twice round the world.
pub type LandBlocks {
  across: Count,
  side: Count,
  counts: List<u16>,
  pub readonly land: ProofOnly<Chart>,
}
  claim @side == block_side(@land.columns) and @across == @land.columns.ceil_div(@side)
  claim has_land(@counts, @land, @side, 2 * @across, @land.rows)

pub simd fn LandBlocks.of(land: Chart) -> LandBlocks {
  claim identical(result.land, land)

  side = block_side(land.columns)
  (across, halves) = (land.columns.ceil_div(side), side / 32)
  starts = List.filled_by(2 * across * halves, half => half * 32 % land.columns)
  var counts = List.filled(land.rows * 2 * across, u16(0))
  for row in 0..land.rows {
    invariant has_land(counts, land, side, 2 * across, row)

    for block in 0..2 * across {
      invariant every done in 0..block {
        counts.get(row * (2 * across) + done) is some(count)
          and count == surface_in(land, :land, row, done * side, (done + 1) * side)
      }

      var count = 0
      for half in block * halves..(block + 1) * halves {
        invariant count == surface_in(land, :land, row, block * side, 32 * half)

        word = land.word(row, starts[half])
        count += (word >> 32).count_ones()
        proof counts_land(land, row, block * side, 32 * half, word)
      }

      counts[row * (2 * across) + block] = u16(count)
    }
  }

  LandBlocks { across, side, counts, land: proof_only(land) }
}

// The rows of a chart that a field lies on, and the surface that its values are tried on.
pub spec data Ground { land: Chart, top: Int, rows: Int, surface: Surface }

// How many points of a surface each block can reach, in any one group of offsets. Like the counts
// below, it has a column of blocks after another, so that a group's are a slice.
pub type Reach {
  southward: List<u32>,
  northward: List<u32>,
  pub readonly ground: ProofOnly<Ground>,
}
  claim is_reach(@southward, @ground, false) and is_reach(@northward, @ground, true)

pub fn LandBlocks.reach(self, top: Index, rows: Count, surface: Surface) -> Reach {
  proved require top + rows <= @land.rows
  claim identical(result.ground, Ground { land: @land, top, rows, surface })

  Reach {
    southward: @reach_of_rows(top, rows, surface, false),
    northward: @reach_of_rows(top, rows, surface, true),
    ground: proof_only(Ground { land: @land, top, rows, surface }),
  }
}

simd fn LandBlocks.reach_of_rows(
  self,
  top: Index,
  rows: Count,
  surface: Surface,
  is_northward: Bool,
) -> List<u32> {
  proved require top + rows <= @land.rows
  spec ground = Ground { land: @land, top, rows, surface }
  claim is_reach(result, ground, is_northward)

  simd512.enable()
  (down, blocks, side) = (rows.ceil_div(@side), 2 * @across - 1, u32(@side))
  var reach = List.filled(blocks * down, u32(0)), totals = List.filled(blocks, u32(0))
  for band in 0..down {
    invariant has_reach(reach, ground, is_northward, @side, down, blocks, band)

    totals.fill(0)
    for line in band * @side..min((band + 1) * @side, rows) {
      invariant every i in 0..blocks {
        totals[i]
          == total(band * @side, line, done => line_reach(ground, is_northward, @side, i, done))
      }

      row = if is_northward { top + rows - 1 - line } else { top + line }
      counts = @counts.chunk(row, blocks + 1)
      spec earlier = totals
      for i in 0..totals.size {
        invariant every j in 0..blocks {
          totals[j]
            == earlier[j] + if j < i { line_reach(ground, is_northward, @side, j, line) } else { 0 }
        }

        on_land = u32(counts[i]) + u32(counts[i + 1])
        proof joins_blocks(@land, row, @side, i)
        prove counts[i] == surface_in(@land, :land, row, i * @side, (i + 1) * @side)
        prove counts[i + 1] == surface_in(@land, :land, row, (i + 1) * @side, (i + 2) * @side)
        totals[i] += min(if surface is :land { on_land } else { 2 * side - on_land }, side)
      }
    }

    for i, within_reach in totals {
      invariant has_reach(reach, ground, is_northward, @side, down, blocks, band)

      reach[i * down + band] = within_reach
    }
  }

  reach
}

// A footprint's values in each block, with its rows and columns in the order that a file visits
// them. That depends only on whether it goes by columns and whether it alternates.
pub type ValueBlocks {
  columns: Count,
  side: Count,
  by_order: [List<u32>; 4],
  pub readonly footprint: ProofOnly<Flags>,
  pub readonly stored_as: ProofOnly<Layout>,
}
  claim @columns == @stored_as.columns and @side == block_side(@columns)
  claim every order in 0..4 {
    has_values(@by_order[order], @footprint, in_order(@stored_as, order >= 2, order % 2 == 1))
  }

pub fn ValueBlocks.of(footprint: Flags, stored_as: Layout) -> ValueBlocks {
  claim identical(result.footprint, footprint) and result.stored_as == stored_as

  (rows, winding_rows) = count_blocks(footprint, stored_as, false)
  (columns, winding_columns) = count_blocks(footprint, stored_as, true)
  ValueBlocks {
    columns: stored_as.columns,
    side: block_side(stored_as.columns),
    by_order: [rows, winding_rows, columns, winding_columns],
    footprint: proof_only(footprint),
    stored_as: proof_only(stored_as),
  }
}

fn in_order(stored_as: Layout, by_columns: Bool, alternating: Bool) -> Layout {
  Layout { ..stored_as, scan: Scan { by_columns, alternating } }
}

// Returns the counts for a straight scan and for an alternating one, whose even lines are the same.
fn count_blocks(footprint: Flags, stored_as: Layout, by_columns: Bool) -> (List<u32>, List<u32>) {
  claim has_values(result.0, footprint, in_order(stored_as, by_columns, false))
  claim has_values(result.1, footprint, in_order(stored_as, by_columns, true))

  (straight, winding) =
    (in_order(stored_as, by_columns, false), in_order(stored_as, by_columns, true))
  even = count_lines(footprint, straight, 0)
  proof same_even_lines(even, footprint, straight, winding)
  (add_odd_lines(even, footprint, straight), add_odd_lines(even, footprint, winding))
}

fn add_odd_lines(even: [u32], footprint: Flags, order: Layout) -> List<u32> {
  proved require has_lines(even, footprint, order, 0)
  claim has_values(result, footprint, order)

  odd = count_lines(footprint, order, 1)
  side = block_side(order.columns)
  (across, down) = (order.columns.ceil_div(side), order.rows.ceil_div(side))
  var counts = List.filled(across * down, u32(0))
  for x in 0..across {
    invariant has_blocks(counts, footprint, order, side, down, x)

    for y in 0..down {
      invariant every done in 0..y {
        counts.get(x * down + done) is some(count)
          and count == block_values(footprint, order, side, x, done)
      }

      at = if order.scan.by_columns { x * down + y } else { y * across + x }
      proof adds_lines(even, odd, footprint, order, x, y)
      counts[x * down + y] = even[at] + odd[at]
    }
  }

  counts
}

// Counts the values in every second line, starting with line `parity`. It gives the blocks along a
// band of lines, and then the next band's.
simd fn count_lines(footprint: Flags, order: Layout, parity: Int) -> List<u32> {
  require 0 <= parity <= 1
  claim has_lines(result, footprint, order, parity)

  (lines, size, side) = (line_count(order), line_size(order), block_side(order.columns))
  (bands, blocks) = (lines.ceil_div(side), size.ceil_div(side))

  // Backward lines aren't turned round, but are counted in half words that end where they do.
  is_backward = order.is_backward(parity)
  margin = if is_backward { size.round_up(32) - size } else { 0 }
  halves = size.ceil_div(32)
  in_line = List.filled_by(
    halves.round_up(flags.lanes),
    half => half_mask(margin - 32 * half, margin + size - 32 * half),
  )

  var counts = List.filled(bands * blocks, u32(0)), totals = List.filled(in_line.size, u32(0))
  for band in 0..bands {
    invariant has_bands(counts, footprint, order, parity, side, blocks, band)

    totals.fill(0)
    (first_pair, end_pair) =
      (band * (side / 2), min((band + 1) * (side / 2), (lines + 1 - parity) / 2))
    for pair in first_pair..end_pair {
      invariant every half in 0..halves {
        totals[half] <= 32 * (pair - first_pair)
          and totals[half] == pairs_total(
            footprint,
            order,
            parity,
            first_pair,
            pair,
            mirrored(half, halves, is_backward),
          )
      }

      line = 2 * pair + parity
      start = if order.scan.by_columns { line * order.rows } else { order.ring_start(line) }
      footprint.add_counts(start - margin, in_line, edit totals)
      prove every half in 0..halves {
        spec found = footprint.ones_under(start - margin + 32 * half, in_line[half])
        0 <= found <= 32
          and found == half_values(footprint, order, line, mirrored(half, halves, is_backward))
      } by {
        counts_half(footprint, order, line, half, start - margin + 32 * half, in_line[half])
      }
    }

    for block in 0..blocks {
      invariant every done in 0..block {
        counts.get(band * blocks + done) is some(count)
          and count == band_values(footprint, order, parity, side, band, done)
      }

      var count = u32(0)
      for half in block * (side / 32)..min((block + 1) * (side / 32), halves) {
        invariant count == total(
          block * (side / 32),
          half,
          done => pairs_total(footprint, order, parity, first_pair, end_pair, done),
        )

        count += totals[if is_backward { halves - 1 - half } else { half }]
      }

      proof joins_halves(footprint, order, parity, side, band, block)
      counts[band * blocks + block] = count
    }
  }

  counts
}

fn line_count(order: Layout) -> Count {
  if order.scan.by_columns { order.columns } else { order.rows }
}

fn line_size(order: Layout) -> Count {
  if order.scan.by_columns { order.rows } else { order.columns }
}

// Returns a half word whose bits from `start` up to `end` are set.
inline fn half_mask(start: Int, end: Int) -> u32 {
  claim every k in 0..32 { has_bit32(result, 31 - k) == (start <= k < end) }

  u32.wrap((first_bits(max(end, 0)) & ~first_bits(max(start, 0))) >> 32)
}

fn ValueBlocks.counts(self, scan: Scan) -> [u32] {
  claim has_values(result, @footprint, Layout { ..@stored_as, scan })

  order = 2 * Int(scan.by_columns) + Int(scan.alternating)
  proof same_values(
    @by_order[order],
    @footprint,
    in_order(@stored_as, scan.by_columns, scan.alternating),
    Layout { ..@stored_as, scan },
  )
  @by_order[order]
}

// It can differ from scan to scan, since that decides which points are the repeated edge.
pub fn ValueBlocks.values(self, scan: Scan) -> Int {
  claim result == fits.values(@footprint, Layout { ..@stored_as, scan })

  counts = @counts(scan)
  proof counts_values(counts, @footprint, Layout { ..@stored_as, scan })
  counts.sum(count => Int(count))
}

// The offsets from `first` on, going east round the world, at which no more than `most` values are
// on the surface. An offset is the map's column at the west end of the file's rows.
pub data Group { first: Index, size: Count, most: Int }

pub spec fn Group.has(self, offset: Int, columns: Int) -> Bool {
  columns > 0 and (offset - @first).floor_mod(columns) < @size
}

// Returns groups that have each offset once.
pub simd fn ValueBlocks.groups(self, scan: Scan, reach: Reach) -> List<Group> {
  spec ground = reach.ground
  spec turned = Layout { ..@stored_as, scan }
  proved require ground.rows == turned.rows and ground.land.columns == turned.columns

  // Every offset is in a group whose bound is true of it.
  claim every offset in 0..turned.columns {
    any group in result {
      group.has(offset, turned.columns)
        and fits.placed(@footprint, turned, ground.land, ground.top, ground.surface, offset)
          <= group.most
    }
  }

  simd512.enable()
  across = @columns.ceil_div(@side)
  stored = @counts(scan)
  down = stored.size / across
  prove down == turned.rows.ceil_div(@side)

  // Read from the west, a westward scan begins with the empty part of its last block.
  var counts = List<u32>()
  for i in 0..across {
    invariant counts.size == i * down
    invariant has_from_west(counts, @footprint, turned, i)

    proof extends_from_west(counts, stored, @footprint, turned, i)
    counts.extend(stored.chunk(if scan.westward { across - 1 - i } else { i }, down))
  }

  margin = if scan.westward { across * @side - @columns } else { 0 }
  room = if scan.northward { reach.northward[..] } else { reach.southward[..] }
  prove is_reach(room, ground, scan.northward)
  var groups = List<Group>()
  for group in 0..across {
    invariant groups.size == group
    invariant every done in 0..group { is_group(groups[done], @footprint, turned, ground, done) }

    within_reach = room[group * down..group * down + counts.size]
    proof bounds_group(counts, room, within_reach, @footprint, turned, ground, group)
    start = group * @side
    groups.push(Group {
      first: (start + margin) % @columns,
      size: min(@side, @columns - start),
      most: sum_of_least(counts, within_reach),
    })
  }

  prove every offset in 0..turned.columns {
    groups.get((offset - margin).floor_mod(@columns) / @side) is some(group)
      and group.has(offset, turned.columns)
      and fits.placed(@footprint, turned, ground.land, ground.top, ground.surface, offset)
        <= group.most
  } by {
    has_group(groups, @footprint, turned, ground, offset)
  }

  groups
}

// It can't wrap for a field's counts, since that has fewer than 2^32 points.
inline fn sum_of_least(counts: [u32], limits: [u32]) -> u32 {
  require limits.size == counts.size
  claim result == total(0, counts.size, i => least(counts, limits, i)) % (1 << 32)

  var sum = u32(0)
  for i in 0..counts.size {
    invariant total(0, i, done => least(counts, limits, done)) >= 0

    sum = sum +% min(counts[i], limits[i])
  }

  sum
}
