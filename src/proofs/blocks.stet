// What each table of blocks holds, and why the bounds that come from them are true.
part of blocks

// The land, and what a block can reach.

spec fn surface_in(land: Chart, surface: Surface, row: Int, start: Int, end: Int) -> Int {
  total(start, end, column => Int(surface.has(land, row, column)))
}

spec fn has_land(counts: [u16], land: Chart, side: Int, blocks: Int, rows: Int) -> Bool {
  every row in 0..rows {
    every block in 0..blocks {
      counts.get(row * blocks + block) is some(count)
        and count == surface_in(land, :land, row, block * side, (block + 1) * side)
    }
  }
}

proof fn counts_land(land: Chart, row: Int, first: Int, start: Int, word: u64) {
  require 0 <= first <= start,
    every k in 0..64 {
      top_bit(word, k) == land.is_land(row, start % land.columns + k)
    }

  claim surface_in(land, :land, row, first, start + 32)
    == surface_in(land, :land, row, first, start) + (word >> 32).count_ones()

  prove every k in 0..32 {
    (start % land.columns + k).floor_mod(land.columns) == (start + k).floor_mod(land.columns)
  }

  bits.counts_bits(word, 32, start, column => land.is_land(row, column))
  prove bits.top_part(word, 32).count_ones() == (word >> 32).count_ones() by bits
  sums.splits(first, start, start + 32, column => Int(Surface.land.has(land, row, column)))
}

proof fn joins_blocks(land: Chart, row: Int, side: Int, block: Int) {
  require side >= 0

  spec (start, middle, end) = (block * side, (block + 1) * side, (block + 2) * side)
  spec on_land =
    surface_in(land, :land, row, start, middle) + surface_in(land, :land, row, middle, end)
  claim surface_in(land, :land, row, start, end) == on_land
  claim surface_in(land, :sea, row, start, end) == 2 * side - on_land

  sums.adds(
    start,
    end,
    column => Int(Surface.land.has(land, row, column)),
    column => Int(Surface.sea.has(land, row, column)),
    _ => 1,
  )
}

spec fn line_reach(ground: Ground, is_northward: Bool, side: Int, block: Int, line: Int) -> Int {
  opaque

  row = ground.top + mirrored(line, ground.rows, is_northward)
  min(surface_in(ground.land, ground.surface, row, block * side, (block + 2) * side), side)
}

spec fn block_reach(ground: Ground, is_northward: Bool, side: Int, block: Int, band: Int) -> Int {
  total(
    band * side,
    min((band + 1) * side, ground.rows),
    line => line_reach(ground, is_northward, side, block, line),
  )
}

spec fn has_reach(
  reach: [u32],
  ground: Ground,
  is_northward: Bool,
  side: Int,
  down: Int,
  blocks: Int,
  bands: Int,
) -> Bool {
  every x in 0..blocks {
    every y in 0..bands {
      reach.get(x * down + y) is some(count)
        and count == block_reach(ground, is_northward, side, x, y)
    }
  }
}

spec fn is_reach(reach: [u32], ground: Ground, is_northward: Bool) -> Bool {
  side = block_side(ground.land.columns)
  down = ground.rows.ceil_div(side)
  has_reach(
    reach,
    ground,
    is_northward,
    side,
    down,
    2 * ground.land.columns.ceil_div(side) - 1,
    down,
  )
}

// The values in each block.

spec fn line_flag(footprint: Flags, order: Layout, line: Int, step: Int) -> Bool {
  if order.scan.by_columns {
    filed_flag(footprint, order, step, line)
  } else {
    filed_flag(footprint, order, line, step)
  }
}

spec fn line_values(footprint: Flags, order: Layout, line: Int, start: Int, end: Int) -> Int {
  total(start, end, step => Int(line_flag(footprint, order, line, step)))
}

spec fn half_values(footprint: Flags, order: Layout, line: Int, half: Int) -> Int {
  opaque

  line_values(footprint, order, line, half * 32, (half + 1) * 32)
}

spec fn pairs_total(
  footprint: Flags,
  order: Layout,
  parity: Int,
  first: Int,
  end: Int,
  half: Int,
) -> Int {
  total(first, end, pair => half_values(footprint, order, 2 * pair + parity, half))
}

spec fn band_values(
  footprint: Flags,
  order: Layout,
  parity: Int,
  side: Int,
  band: Int,
  block: Int,
) -> Int {
  opaque

  total(
    band * (side / 2),
    (band + 1) * (side / 2),
    pair => line_values(footprint, order, 2 * pair + parity, block * side, (block + 1) * side),
  )
}

spec fn has_bands(
  counts: [u32],
  footprint: Flags,
  order: Layout,
  parity: Int,
  side: Int,
  blocks: Int,
  bands: Int,
) -> Bool {
  every band in 0..bands {
    every block in 0..blocks {
      counts.get(band * blocks + block) is some(count)
        and count == band_values(footprint, order, parity, side, band, block)
    }
  }
}

spec fn has_lines(counts: [u32], footprint: Flags, order: Layout, parity: Int) -> Bool {
  opaque

  side = block_side(order.columns)
  has_bands(
    counts,
    footprint,
    order,
    parity,
    side,
    line_size(order).ceil_div(side),
    line_count(order).ceil_div(side),
  )
}

spec fn block_values(footprint: Flags, order: Layout, side: Int, x: Int, y: Int) -> Int {
  opaque

  block_area(side, x, y, (row, column) => filed_flag(footprint, order, row, column))
}

spec fn has_blocks(
  counts: [u32],
  footprint: Flags,
  order: Layout,
  side: Int,
  down: Int,
  across: Int,
) -> Bool {
  every x in 0..across {
    every y in 0..down {
      counts.get(x * down + y) is some(count)
        and count == block_values(footprint, order, side, x, y)
    }
  }
}

spec fn has_values(counts: [u32], footprint: Flags, order: Layout) -> Bool {
  side = block_side(order.columns)
  (across, down) = (order.columns.ceil_div(side), order.rows.ceil_div(side))
  counts.size == across * down and has_blocks(counts, footprint, order, side, down, across)
}

proof fn counts_half(footprint: Flags, order: Layout, line: Int, half: Int, start: Int, mask: u32) {
  spec (size, is_backward) = (line_size(order), order.is_backward(line))
  spec halves = size.ceil_div(32)
  spec margin = if is_backward { 32 * halves - size } else { 0 }

  require 0 <= line < line_count(order), 0 <= half < halves
  require every k in 0..32 {
    has_bit32(mask, 31 - k) == (margin <= 32 * half + k < margin + size)
  }

  require start
    == (if order.scan.by_columns { line * order.rows } else { order.ring_start(line) })
      - margin
      + 32 * half

  claim 0 <= footprint.ones_under(start, mask) <= 32
  claim footprint.ones_under(start, mask)
    == half_values(footprint, order, line, mirrored(half, halves, is_backward))

  if is_backward {
    sums.flips(
      0,
      32,
      32 * (halves - half),
      k => Int(has_bit32(mask, 31 - k) and footprint.is_set(start + k)),
      step => Int(line_flag(footprint, order, line, step)),
    )
  } else {
    sums.shifts(
      0,
      32,
      32 * half,
      k => Int(has_bit32(mask, 31 - k) and footprint.is_set(start + k)),
      step => Int(line_flag(footprint, order, line, step)),
    )
  }
}

// A line has no values beyond its end, and there are none beyond the last line.
proof fn has_none(footprint: Flags, order: Layout, line: Int, start: Int, end: Int) {
  claim if line >= line_count(order) or start >= line_size(order) {
    line_values(footprint, order, line, start, end) == 0
  }
}

proof fn joins_halves(
  footprint: Flags,
  order: Layout,
  parity: Int,
  side: Int,
  band: Int,
  block: Int,
) {
  require side > 0,
    side % 32 == 0,
    0 <= parity <= 1,
    0 <= band,
    band * side < line_count(order),
    0 <= block,
    block * side < line_size(order)

  spec (first_pair, last_pair) = (band * (side / 2), (band + 1) * (side / 2))
  spec end_pair = min(last_pair, (line_count(order) + 1 - parity) / 2)
  spec (first_half, last_half) = (block * (side / 32), (block + 1) * (side / 32))
  spec end_half = min(last_half, line_size(order).ceil_div(32))
  claim band_values(footprint, order, parity, side, band, block) == total(
    first_half,
    end_half,
    half => pairs_total(footprint, order, parity, first_pair, end_pair, half),
  )

  prove 32 * first_half == block * side
    and 32 * last_half == (block + 1) * side
    and 2 * first_pair == band * side
  prove every pair in first_pair..last_pair {
    line_values(footprint, order, 2 * pair + parity, block * side, (block + 1) * side)
      == if pair < end_pair {
        total(first_half, end_half, half => half_values(footprint, order, 2 * pair + parity, half))
      } else {
        0
      }
  } by {
    has_none(footprint, order, 2 * pair + parity, block * side, (block + 1) * side)
    has_none(footprint, order, 2 * pair + parity, end_half * 32, last_half * 32)
    sums.splits(
      first_half * 32,
      end_half * 32,
      last_half * 32,
      step => Int(line_flag(footprint, order, 2 * pair + parity, step)),
    )
    sums.by_blocks(
      first_half,
      end_half,
      32,
      step => Int(line_flag(footprint, order, 2 * pair + parity, step)),
      half => half_values(footprint, order, 2 * pair + parity, half),
    )
  }

  sums.restricts(
    first_pair,
    first_pair,
    end_pair,
    last_pair,
    pair => total(
      first_half,
      end_half,
      half => half_values(footprint, order, 2 * pair + parity, half),
    ),
    pair => line_values(footprint, order, 2 * pair + parity, block * side, (block + 1) * side),
  )
  sums.swaps(
    first_pair,
    end_pair,
    first_half,
    end_half,
    (pair, half) => half_values(footprint, order, 2 * pair + parity, half),
  )
  unfold band_values(footprint, order, parity, side, band, block)
}

proof fn joins_pairs(first: Int, end: Int, term: fn(Int) -> Int) {
  require first <= end
  decreases end - first
  claim total(2 * first, 2 * end, term)
    == total(first, end, pair => term(2 * pair + 0)) + total(first, end, pair => term(2 * pair + 1))

  if first < end { joins_pairs(first, end - 1, term) }
}

proof fn by_its_rows(footprint: Flags, order: Layout, side: Int, x: Int, y: Int) {
  require not order.scan.by_columns
  claim block_values(footprint, order, side, x, y) == total(
    y * side,
    (y + 1) * side,
    line => line_values(footprint, order, line, x * side, (x + 1) * side),
  )

  unfold block_values(footprint, order, side, x, y)
  prove every row in y * side..(y + 1) * side {
    line_values(footprint, order, row, x * side, (x + 1) * side)
      == total(x * side, (x + 1) * side, column => Int(filed_flag(footprint, order, row, column)))
  }
}

proof fn by_its_columns(footprint: Flags, order: Layout, side: Int, x: Int, y: Int) {
  require order.scan.by_columns
  claim block_values(footprint, order, side, x, y) == total(
    x * side,
    (x + 1) * side,
    line => line_values(footprint, order, line, y * side, (y + 1) * side),
  )

  unfold block_values(footprint, order, side, x, y)
  sums.swaps(
    y * side,
    (y + 1) * side,
    x * side,
    (x + 1) * side,
    (row, column) => Int(filed_flag(footprint, order, row, column)),
  )
  prove every column in x * side..(x + 1) * side {
    line_values(footprint, order, column, y * side, (y + 1) * side)
      == total(y * side, (y + 1) * side, row => Int(filed_flag(footprint, order, row, column)))
  }
}

proof fn joins_lines(footprint: Flags, order: Layout, side: Int, x: Int, y: Int) {
  require side > 0, side % 2 == 0

  spec band = if order.scan.by_columns { x } else { y }
  spec block = if order.scan.by_columns { y } else { x }
  claim block_values(footprint, order, side, x, y)
    == band_values(footprint, order, 0, side, band, block)
      + band_values(footprint, order, 1, side, band, block)

  prove 2 * (band * (side / 2)) == band * side
    and 2 * ((band + 1) * (side / 2)) == (band + 1) * side
  joins_pairs(
    band * (side / 2),
    (band + 1) * (side / 2),
    line => line_values(footprint, order, line, block * side, (block + 1) * side),
  )
  if order.scan.by_columns {
    by_its_columns(footprint, order, side, x, y)
  } else {
    by_its_rows(footprint, order, side, x, y)
  }

  unfold band_values(footprint, order, 0, side, band, block)
  unfold band_values(footprint, order, 1, side, band, block)
}

proof fn adds_lines(even: [u32], odd: [u32], footprint: Flags, order: Layout, x: Int, y: Int) {
  spec side = block_side(order.columns)
  spec (across, down) = (order.columns.ceil_div(side), order.rows.ceil_div(side))

  require 0 <= x < across,
    0 <= y < down,
    has_lines(even, footprint, order, 0),
    has_lines(odd, footprint, order, 1)

  spec at = if order.scan.by_columns { x * down + y } else { y * across + x }
  claim Int(even.get(at) else 0) + Int(odd.get(at) else 0)
    == block_values(footprint, order, side, x, y)

  joins_lines(footprint, order, side, x, y)
}

// Whether two layouts can differ only in their first column, or in which way they run.
spec fn is_alike(a: Layout, b: Layout) -> Bool {
  (a.rows, a.columns, a.repeats_edge, a.scan.by_columns)
    == (b.rows, b.columns, b.repeats_edge, b.scan.by_columns)
}

proof fn same_even_lines(counts: [u32], footprint: Flags, a: Layout, b: Layout) {
  require is_alike(a, b), has_lines(counts, footprint, a, 0)
  claim has_lines(counts, footprint, b, 0)

  spec side = block_side(a.columns)
  prove every band in 0..line_count(a).ceil_div(side) {
    every block in 0..line_size(a).ceil_div(side) {
      band_values(footprint, a, 0, side, band, block)
        == band_values(footprint, b, 0, side, band, block)
    }
  } by {
    prove every pair in band * (side / 2)..(band + 1) * (side / 2) {
      every step in block * side..(block + 1) * side {
        line_flag(footprint, a, 2 * pair + 0, step) == line_flag(footprint, b, 2 * pair + 0, step)
      }
    }

    unfold band_values(footprint, a, 0, side, band, block)
    unfold band_values(footprint, b, 0, side, band, block)
  }
}

proof fn same_values(counts: [u32], footprint: Flags, a: Layout, b: Layout) {
  require is_alike(a, b), a.scan.alternating == b.scan.alternating, has_values(counts, footprint, a)
  claim has_values(counts, footprint, b)

  spec side = block_side(a.columns)
  prove every x in 0..a.columns.ceil_div(side) {
    every y in 0..a.rows.ceil_div(side) {
      block_values(footprint, a, side, x, y) == block_values(footprint, b, side, x, y)
    }
  }
}

// A table's items can be added up a line at a time.
proof fn by_lines(across: Int, down: Int, item: fn(Int) -> Int, term: fn(Int, Int) -> Int) {
  require across >= 0,
    down >= 0,
    every x in 0..across {
      every y in 0..down { item(x * down + y) == term(x, y) }
    }

  claim total(0, across * down, item) == total(0, across, x => total(0, down, y => term(x, y)))

  prove every x in 0..across {
    total(0, down, y => term(x, y)) == total(x * down, (x + 1) * down, item)
  }

  sums.by_blocks(0, across, down, item, x => total(0, down, y => term(x, y)))
}

spec fn all_values(footprint: Flags, turned: Layout) -> Int {
  side = block_side(turned.columns)
  total(
    0,
    turned.columns.ceil_div(side),
    x => total(0, turned.rows.ceil_div(side), y => block_values(footprint, turned, side, x, y)),
  )
}

proof fn tiles_values(footprint: Flags, turned: Layout) {
  claim all_values(footprint, turned) == fits.values(footprint, turned)
  claim all_values(footprint, turned) <= turned.rows * turned.columns

  spec side = block_side(turned.columns)
  spec (across, down) = (turned.columns.ceil_div(side), turned.rows.ceil_div(side))
  prove every row in 0..turned.rows {
    every column in 0..turned.columns {
      unrolled_flag(footprint, turned, row, column) == filed_flag(
        footprint,
        turned,
        mirrored(row, turned.rows, turned.scan.northward),
        mirrored(column, turned.columns, turned.scan.westward),
      )
    }
  } by {
    fits.unrolls(footprint, turned, row, column)
  }

  sums.mirrors_area(
    turned.rows,
    turned.columns,
    turned.scan.northward,
    turned.scan.westward,
    (row, column) => unrolled_flag(footprint, turned, row, column),
    (row, column) => filed_flag(footprint, turned, row, column),
  )
  sums.tiles(
    turned.rows,
    turned.columns,
    side,
    down,
    across,
    (row, column) => filed_flag(footprint, turned, row, column),
  )
  sums.differs(
    turned.rows,
    turned.columns,
    (row, column) => filed_flag(footprint, turned, row, column),
    (row, column) => filed_flag(footprint, turned, row, column),
  )
  prove every x in 0..across {
    every y in 0..down {
      block_values(footprint, turned, side, x, y)
        == block_area(side, x, y, (row, column) => filed_flag(footprint, turned, row, column))
    }
  }

  unfold fits.values(footprint, turned)
}

proof fn counts_values(counts: [u32], footprint: Flags, turned: Layout) {
  require has_values(counts, footprint, turned)
  claim counts.sum(count => Int(count)) == fits.values(footprint, turned)

  spec side = block_side(turned.columns)
  tiles_values(footprint, turned)
  by_lines(
    turned.columns.ceil_div(side),
    turned.rows.ceil_div(side),
    i => Int(counts.get(i) else 0),
    (x, y) => block_values(footprint, turned, side, x, y),
  )
  prove every end in 0..counts.size + 1 {
    counts[..end].sum(count => Int(count)) == total(0, end, i => Int(counts.get(i) else 0))
  }
}

// The bounds.

spec fn least(counts: [u32], limits: [u32], at: Int) -> Int {
  Int(min(counts.get(at) else 0, limits.get(at) else 0))
}

spec fn margin_of(turned: Layout) -> Int {
  side = block_side(turned.columns)
  if turned.scan.westward { turned.columns.ceil_div(side) * side - turned.columns } else { 0 }
}

// The most values that a block can have on the surface, in one group. Its `x` is in the file's
// order.
spec fn block_bound(
  footprint: Flags,
  turned: Layout,
  ground: Ground,
  group: Int,
  x: Int,
  y: Int,
) -> Int {
  opaque

  side = block_side(turned.columns)
  from_west = mirrored(x, turned.columns.ceil_div(side), turned.scan.westward)
  min(
    block_values(footprint, turned, side, x, y),
    block_reach(ground, turned.scan.northward, side, group + from_west, y),
  )
}

spec fn group_bound(footprint: Flags, turned: Layout, ground: Ground, group: Int) -> Int {
  opaque

  side = block_side(turned.columns)
  total(
    0,
    turned.columns.ceil_div(side),
    x => total(
      0,
      turned.rows.ceil_div(side),
      y => block_bound(footprint, turned, ground, group, x, y),
    ),
  )
}

spec fn is_group(
  found: Group,
  footprint: Flags,
  turned: Layout,
  ground: Ground,
  group: Int,
) -> Bool {
  side = block_side(turned.columns)
  found.first == (group * side + margin_of(turned)) % turned.columns
    and found.size == min(side, turned.columns - group * side)
    and found.most == group_bound(footprint, turned, ground, group)
}

// Whether the counts are those of the first columns of blocks, going from the west.
spec fn has_from_west(counts: [u32], footprint: Flags, turned: Layout, end: Int) -> Bool {
  opaque

  side = block_side(turned.columns)
  (across, down) = (turned.columns.ceil_div(side), turned.rows.ceil_div(side))
  every x in 0..end {
    every y in 0..down {
      counts.get(x * down + y) is some(count)
        and count
          == block_values(footprint, turned, side, mirrored(x, across, turned.scan.westward), y)
    }
  }
}

proof fn extends_from_west(
  counts: [u32],
  stored: [u32],
  footprint: Flags,
  turned: Layout,
  end: Int,
) {
  spec side = block_side(turned.columns)
  spec (across, down) = (turned.columns.ceil_div(side), turned.rows.ceil_div(side))

  require 0 <= end < across,
    counts.size == end * down,
    has_values(stored, footprint, turned),
    has_from_west(counts, footprint, turned, end)

  spec from = mirrored(end, across, turned.scan.westward) * down
  claim 0 <= from and from + down <= stored.size
  claim has_from_west(counts + stored[from..from + down], footprint, turned, end + 1)
}

proof fn bounds_group(
  counts: [u32],
  room: [u32],
  limits: [u32],
  footprint: Flags,
  turned: Layout,
  ground: Ground,
  group: Int,
) {
  spec side = block_side(turned.columns)
  spec (across, down) = (turned.columns.ceil_div(side), turned.rows.ceil_div(side))

  require ground.rows == turned.rows, ground.land.columns == turned.columns, 0 <= group < across
  require counts.size == across * down,
    group * down + counts.size <= room.size,
    is_reach(room, ground, turned.scan.northward)
  require has_from_west(counts, footprint, turned, across)
  require limits == room[group * down..group * down + counts.size]

  claim total(0, counts.size, i => least(counts, limits, i))
    == group_bound(footprint, turned, ground, group)
  claim 0 <= group_bound(footprint, turned, ground, group) < 1 << 32

  prove every x in 0..across {
    every y in 0..down {
      least(counts, limits, x * down + y) == block_bound(
        footprint,
        turned,
        ground,
        group,
        mirrored(x, across, turned.scan.westward),
        y,
      )
    }
  } by {
    unfold has_from_west(counts, footprint, turned, across)
    prove 0 <= x * down + y < counts.size
    prove room.get((group + x) * down + y) is some(count)
      and count == block_reach(ground, turned.scan.northward, side, group + x, y)
    unfold block_bound(
      footprint,
      turned,
      ground,
      group,
      mirrored(x, across, turned.scan.westward),
      y,
    )
  }

  by_lines(
    across,
    down,
    i => least(counts, limits, i),
    (x, y) => block_bound(
      footprint,
      turned,
      ground,
      group,
      mirrored(x, across, turned.scan.westward),
      y,
    ),
  )
  sums.mirrors(
    across,
    turned.scan.westward,
    x => total(
      0,
      down,
      y => block_bound(
        footprint,
        turned,
        ground,
        group,
        mirrored(x, across, turned.scan.westward),
        y,
      ),
    ),
    x => total(0, down, y => block_bound(footprint, turned, ground, group, x, y)),
  )
  unfold group_bound(footprint, turned, ground, group)
  tiles_values(footprint, turned)
  sums.is_below(
    across,
    down,
    (x, y) => block_bound(footprint, turned, ground, group, x, y),
    (x, y) => block_values(footprint, turned, side, x, y),
  )
}

// Whether a value, by its row and column in the file's order, is on the surface at this offset.
spec fn is_placed(
  footprint: Flags,
  turned: Layout,
  ground: Ground,
  offset: Int,
  row: Int,
  column: Int,
) -> Bool {
  filed_flag(footprint, turned, row, column)
    and ground.surface.has(
      ground.land,
      ground.top + mirrored(row, turned.rows, turned.scan.northward),
      offset + mirrored(column, turned.columns, turned.scan.westward),
    )
}

// A row of a block lies within two blocks' widths of the chart, anywhere in its group.
proof fn is_in_reach(
  footprint: Flags,
  turned: Layout,
  ground: Ground,
  group: Int,
  step: Int,
  x: Int,
  row: Int,
) {
  spec side = block_side(turned.columns)

  require ground.rows == turned.rows, 0 <= step < side

  spec offset = group * side + margin_of(turned) + step
  spec block = group + mirrored(x, turned.columns.ceil_div(side), turned.scan.westward)
  spec placed = total(
    x * side,
    (x + 1) * side,
    column => Int(is_placed(footprint, turned, ground, offset, row, column)),
  )
  claim placed
    <= if row < turned.rows {
      line_reach(ground, turned.scan.northward, side, block, row)
    } else {
      0
    }

  claim placed
    <= total(x * side, (x + 1) * side, column => Int(filed_flag(footprint, turned, row, column)))

  spec on_chart = ground.top + mirrored(row, turned.rows, turned.scan.northward)
  spec under = total(
    x * side,
    (x + 1) * side,
    column => Int(
      ground.surface.has(
        ground.land,
        on_chart,
        offset + mirrored(column, turned.columns, turned.scan.westward),
      )
    ),
  )
  prove placed <= under and placed <= side
  prove under == surface_in(
    ground.land,
    ground.surface,
    on_chart,
    block * side + step,
    (block + 1) * side + step,
  ) by {
    if turned.scan.westward {
      sums.flips(
        x * side,
        (x + 1) * side,
        offset + turned.columns,
        column => Int(
          ground.surface.has(
            ground.land,
            on_chart,
            offset + mirrored(column, turned.columns, turned.scan.westward),
          )
        ),
        column => Int(ground.surface.has(ground.land, on_chart, column)),
      )
    } else {
      sums.shifts(
        x * side,
        (x + 1) * side,
        offset,
        column => Int(
          ground.surface.has(
            ground.land,
            on_chart,
            offset + mirrored(column, turned.columns, turned.scan.westward),
          )
        ),
        column => Int(ground.surface.has(ground.land, on_chart, column)),
      )
    }
  }

  sums.grows(
    block * side,
    block * side + step,
    (block + 1) * side + step,
    (block + 2) * side,
    column => Int(ground.surface.has(ground.land, on_chart, column)),
  )
  prove every column in x * side..(x + 1) * side {
    row < turned.rows or not filed_flag(footprint, turned, row, column)
  }
}

proof fn bounds_block(
  footprint: Flags,
  turned: Layout,
  ground: Ground,
  group: Int,
  step: Int,
  x: Int,
  y: Int,
) {
  spec side = block_side(turned.columns)

  require ground.rows == turned.rows, 0 <= step < side, 0 <= y, y * side <= turned.rows

  spec offset = group * side + margin_of(turned) + step
  claim block_area(
    side,
    x,
    y,
    (row, column) => is_placed(footprint, turned, ground, offset, row, column),
  ) <= block_bound(footprint, turned, ground, group, x, y)

  spec block = group + mirrored(x, turned.columns.ceil_div(side), turned.scan.westward)
  prove every row in y * side..(y + 1) * side {
    spec placed = total(
      x * side,
      (x + 1) * side,
      column => Int(is_placed(footprint, turned, ground, offset, row, column)),
    )
    placed
        <= (if row < turned.rows {
          line_reach(ground, turned.scan.northward, side, block, row)
        } else {
          0
        })
      and placed <= total(
        x * side,
        (x + 1) * side,
        column => Int(filed_flag(footprint, turned, row, column)),
      )
  } by {
    is_in_reach(footprint, turned, ground, group, step, x, row)
  }

  sums.restricts(
    y * side,
    y * side,
    min((y + 1) * side, turned.rows),
    (y + 1) * side,
    row => line_reach(ground, turned.scan.northward, side, block, row),
    row => if row < turned.rows {
      line_reach(ground, turned.scan.northward, side, block, row)
    } else {
      0
    },
  )
  sum_le(
    range_list(y * side, (y + 1) * side),
    row => total(
      x * side,
      (x + 1) * side,
      column => Int(is_placed(footprint, turned, ground, offset, row, column)),
    ),
    row => if row < turned.rows {
      line_reach(ground, turned.scan.northward, side, block, row)
    } else {
      0
    },
  )
  sum_le(
    range_list(y * side, (y + 1) * side),
    row => total(
      x * side,
      (x + 1) * side,
      column => Int(is_placed(footprint, turned, ground, offset, row, column)),
    ),
    row => total(
      x * side,
      (x + 1) * side,
      column => Int(filed_flag(footprint, turned, row, column)),
    ),
  )
  unfold block_values(footprint, turned, side, x, y)
  unfold block_bound(footprint, turned, ground, group, x, y)
}

proof fn bounds_offset(
  footprint: Flags,
  turned: Layout,
  ground: Ground,
  group: Int,
  step: Int,
  on_map: Int,
) {
  spec side = block_side(turned.columns)
  spec offset = group * side + margin_of(turned) + step

  require ground.rows == turned.rows, ground.land.columns == turned.columns, 0 <= step < side
  require on_map == offset.floor_mod(turned.columns)

  claim fits.placed(footprint, turned, ground.land, ground.top, ground.surface, on_map)
    <= group_bound(footprint, turned, ground, group)

  spec (across, down) = (turned.columns.ceil_div(side), turned.rows.ceil_div(side))
  prove every row in 0..turned.rows {
    every column in 0..turned.columns {
      (unrolled_flag(footprint, turned, row, column)
          and ground.surface.has(ground.land, ground.top + row, on_map + column))
        == is_placed(
          footprint,
          turned,
          ground,
          offset,
          mirrored(row, turned.rows, turned.scan.northward),
          mirrored(column, turned.columns, turned.scan.westward),
        )
    }
  } by {
    fits.unrolls(footprint, turned, row, column)
    prove (on_map + column).floor_mod(turned.columns) == (offset + column).floor_mod(turned.columns)
  }

  sums.mirrors_area(
    turned.rows,
    turned.columns,
    turned.scan.northward,
    turned.scan.westward,
    (row, column) => unrolled_flag(footprint, turned, row, column)
      and ground.surface.has(ground.land, ground.top + row, on_map + column),
    (row, column) => is_placed(footprint, turned, ground, offset, row, column),
  )
  sums.tiles(
    turned.rows,
    turned.columns,
    side,
    down,
    across,
    (row, column) => is_placed(footprint, turned, ground, offset, row, column),
  )
  prove every x in 0..across {
    every y in 0..down {
      block_area(
        side,
        x,
        y,
        (row, column) => is_placed(footprint, turned, ground, offset, row, column),
      ) <= block_bound(footprint, turned, ground, group, x, y)
    }
  } by {
    bounds_block(footprint, turned, ground, group, step, x, y)
  }

  unfold group_bound(footprint, turned, ground, group)
}

proof fn has_group(groups: [Group], footprint: Flags, turned: Layout, ground: Ground, offset: Int) {
  spec side = block_side(turned.columns)

  require ground.rows == turned.rows,
    ground.land.columns == turned.columns,
    0 <= offset < turned.columns
  require groups.size == turned.columns.ceil_div(side),
    every i in 0..groups.size { is_group(groups[i], footprint, turned, ground, i) }

  spec east = (offset - margin_of(turned)).floor_mod(turned.columns)
  claim groups.get(east / side) is some(group)
    and group.has(offset, turned.columns)
    and fits.placed(footprint, turned, ground.land, ground.top, ground.surface, offset)
      <= group.most

  bounds_offset(footprint, turned, ground, east / side, east % side, offset)
  prove (offset - (east / side * side + margin_of(turned)) % turned.columns).floor_mod(
    turned.columns
  ) == east % side
}
