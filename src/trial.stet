// Counts the mismatches of a footprint in one scan order, at any offset in longitude.
import ./bits { word_bit }
import ./chart { Chart }
import ./layout { Count, Index }
import ./plane { Plane, Run, count_ones, covering }
import ./sums { total }

part proofs/trial

// Where a field has its values.
pub type Surface = land | sea

// Of some points, returns how many are on the surface, given how many are on land.
pub fn Surface.share(self, on_land: Int, points: Int) -> Int {
  if self is :land { on_land } else { points - on_land }
}

pub spec fn Surface.has(self, land: Chart, row: Int, column: Int) -> Bool {
  land.is_land(row, column) == (self is :land)
}

// How many of a row's points are on the wrong side of a coast, if its first is at `offset`.
pub spec fn row_mismatches(
  map: Plane,
  land: Chart,
  top: Int,
  surface: Surface,
  row: Int,
  offset: Int,
) -> Int {
  opaque

  total(
    0,
    map.columns,
    column => Int(map.is_set(row, column) != surface.has(land, top + row, offset + column)),
  )
}

pub spec fn mismatches_at(map: Plane, land: Chart, top: Int, surface: Surface, offset: Int) -> Int {
  total(0, map.rows, row => row_mismatches(map, land, top, surface, row, offset))
}

// Work is counted in words compared. Starting on a row, and sweeping a pair of runs, take about as
// long as these.
const words_per_row = 32
const words_per_pair = 6

// A row whose mismatches depend on the offset. At most `room` of its values can be on the surface.
data Row { index: Index, values: Index, room: Index }

pub type Trial {
  pub readonly footprint: read Plane,
  pub readonly land: read Chart,
  pub readonly top: Index,  // The chart's row under the footprint's first.
  pub readonly surface: Surface,
  rows: List<Row>,  // Scattered, so that the first few are a fair sample.
  fewest: Int,      // The mismatches if every row filled its room.
}
  claim @footprint.columns == @land.columns and @top + @footprint.rows <= @land.rows
  claim every row in @rows { is_row_of(row, @footprint, @land, @top, @surface) }
  claim every offset in 0..@land.columns {
    mismatches_at(@footprint, @land, @top, @surface, offset)
      == @fewest + excess(@rows, @footprint, @land, @top, @surface, offset)
  }

// What trying each point would give.
pub spec fn Trial.true_count(self, offset: Int) -> Int {
  mismatches_at(@footprint, @land, @top, @surface, offset)
}

pub simd fn Trial.new(
  footprint: read Plane,
  land: read Chart,
  top: Index,
  surface: Surface,
) -> Trial {
  require footprint.columns == land.columns, top + footprint.rows <= land.rows
  claim identical(result.footprint, footprint) and identical(result.land, land)
  claim result.top == top and result.surface == surface

  counts = List.filled_by(footprint.rows, row => count_values(footprint, row))
  order = scattered(footprint.rows)
  var rows = List<Row>(), fewest = 0
  for done, index in order {
    invariant every row in rows { is_row_of(row, footprint, land, top, surface) }
    invariant every offset in 0..land.columns {
      order[..done].sum(row => row_mismatches(footprint, land, top, surface, row, offset))
        == fewest + excess(rows, footprint, land, top, surface, offset)
    }

    (values, points) = (counts[index], surface.share(land.land[top + index], land.columns))
    proof counts_surface(land, surface, top + index)
    prove values == values_in(footprint, index)
    prove every offset in 0..land.columns {
      spec shared = on_surface(footprint, land, top, surface, index, offset)
      row_mismatches(footprint, land, top, surface, index, offset) == values + points - 2 * shared
        and ((values > 0 and 0 < points < land.columns) or shared == min(values, points))
    } by {
      row_counts(footprint, land, top, surface, index, offset)
    }

    fewest += (values - points).abs()
    if values > 0 and 0 < points < land.columns {
      rows.push(Row { index, values, room: min(values, points) })
    }
  }

  prove every offset in 0..land.columns {
    mismatches_at(footprint, land, top, surface, offset)
      == order.sum(row => row_mismatches(footprint, land, top, surface, row, offset))
  } by {
    sums.reorders(
      order,
      footprint.rows,
      row => row_mismatches(footprint, land, top, surface, row, offset),
    )
  }

  Trial { footprint, land, top, surface, rows, fewest }
}

pub inline fn count_values(map: Plane, row: Int) -> Int {
  claim result == values_in(map, row)

  words = map.row(row)
  proof counts_values(map, row, words)
  count_ones(words)
}

// Returns each number below `count` once, in steps of about the golden ratio of them all.
pub fn scattered(count: Index) -> List<Int> {
  claim result.size == count
    and result.all_distinct(i => i)
    and every i in result { 0 <= i < count }

  var step = count * 5 / 13, next = 0, order = List<Int>()
  while step.gcd(count) != 1 {
    invariant 0 <= step and (count == 0 or step < count)

    step += 1
  }

  order.reserve(count)
  for done in 0..count {
    invariant order.size == done and (count == 0 or next == done * step % count)
    invariant every i in 0..done { count > 0 and order[i] == (i + 1) * step % count }

    next += if next + step < count { step } else { step - count }
    order.push(next)
  }

  prove every j in 0..count {
    every i in 0..j { order[i] != order[j] }
  } by {
    steps_differ(step, count, i + 1, j + 1)
  }

  order
}

// Returns the mismatches if the footprint's first column is at `offset`, or none as soon as they're
// sure to be over `limit`. Adds what that cost to `work`.
pub simd fn Trial.mismatches(self, offset: Index, limit: Int, edit work: Int) -> Int? {
  require offset < @land.columns
  claim match result {
    some(count) => count == @true_count(offset) and count <= limit
    none => @true_count(offset) > limit
  }

  prove every row in @rows {
    on_surface(@footprint, @land, @top, @surface, row.index, offset) <= row.room
  } by {
    row_counts(@footprint, @land, @top, @surface, row.index, offset)
  }

  var mismatches = @fewest, words = 0
  for done, row in @rows {
    invariant mismatches
      == @fewest + excess(@rows[..done], @footprint, @land, @top, @surface, offset)

    if mismatches > limit {
      // The rows that are left can only add to it.
      prove excess(@rows[done..], @footprint, @land, @top, @surface, offset) >= 0
      break
    }

    flags = @footprint.row(row.index)
    placed = @surface.share(@land.overlap(@top + row.index, flags, offset), row.values)
    proof counts_overlap(@footprint, @land, @top, row.index, offset, flags)
    proof shares_values(@footprint, @land, @top, row.index, offset)

    // A value that misses the surface is one mismatch, and the point that it leaves bare is
    // another.
    mismatches += 2 * (row.room - placed)
    words += flags.size + words_per_row
  }

  work += words
  if mismatches <= limit { mismatches } else { none }
}

pub fn Trial.all_mismatches(self, offset: Index) -> Int {
  claim result == @true_count(offset)

  var work = 0
  @mismatches(offset, Int.max_value(), edit work) else panic("there's no limit")
}

// Returns the mismatches at every offset.
//
// As one run of ones slides past another, their overlap rises, stays level and falls. So a pair of
// runs only changes the slope of the total at four offsets, and two running sums give the totals.
// The work then grows with how often the rows cross a coast, and not with their length squared.
pub fn Trial.sweep(self) -> List<Int> {
  claim result.size == @land.columns
    and every offset in 0..@land.columns { result[offset] == @true_count(offset) }

  columns = @land.columns

  // The change of slope at each slide from -columns to columns, were the rows not joined in a ring.
  var bends = List.filled(2 * columns + 1, 0), runs = List<Run>(), land_runs = List<Run>()
  for done, row in @rows {
    invariant every slide in 0..bends.size {
      height(bends, slide) == all_slid(@rows[..done], @footprint, @land, @top, slide)
    }

    plane.find_runs(@land.ring(@top + row.index), columns, edit land_runs)
    plane.find_runs(@footprint.row(row.index), columns, edit runs)
    add_bends(runs, land_runs, columns, edit bends)
    prove every slide in 0..bends.size {
      runs.sum(run => shared_with(run, land_runs, slide - columns))
        == slid_on_land(@footprint, @land, @top, row.index, slide)
    } by {
      counts_slid(@footprint, @land, @top, row.index, runs, land_runs, slide)
    }
  }

  on_land = heights_round(bends, columns)
  (room, values) = (@rows.sum(row => Int(row.room)), @rows.sum(row => Int(row.values)))
  prove every offset in 0..columns {
    excess(@rows, @footprint, @land, @top, @surface, offset)
      == 2 * (room - if @surface is :land { on_land[offset] } else { values - on_land[offset] })
  } by {
    sweeps_rows(@rows, @footprint, @land, @top, @surface, offset)
  }

  on_land.map(count => @fewest + 2 * (room - @surface.share(count, values)))
}

inline fn add_bends(runs: [Run], land_runs: [Run], columns: Count, edit bends: [Int]) {
  claim every slide in 0..bends.size {
    height(bends, slide)
      == height(old bends, slide) + runs.sum(run => shared_with(run, land_runs, slide - columns))
  }

  for run in runs {
    spec earlier = bends
    (by_end, by_start) = (columns - run.end, columns - run.start)
    for passed, land in land_runs {
      invariant every slide in 0..bends.size {
        height(bends, slide)
          == height(earlier, slide) + shared_with(run, land_runs[..passed], slide - columns)
      }

      bend(edit bends, land.start + by_end, 1)
      bend(edit bends, land.start + by_start, -1)
      bend(edit bends, land.end + by_end, -1)
      bend(edit bends, land.end + by_start, 1)
    }
  }
}

inline fn bend(edit bends: [Int], at: Int, change: Int) {
  claim every slide in 0..bends.size {
    height(bends, slide) == height(old bends, slide) + change * max(slide - at, 0)
  }

  bends[at] += change
  prove every slide in 0..bends.size {
    height(bends, slide) == height(old bends, slide) + change * max(slide - at, 0)
  } by {
    bends_line(old bends, bends, at, change, slide)
  }
}

// Returns the total height at each offset, over the slides that come to it.
fn heights_round(bends: [Int], columns: Count) -> List<Int> {
  require bends.size == 2 * columns + 1
  claim result.size == columns
  claim every offset in 0..columns {
    result[offset] == height(bends, offset) + height(bends, offset + columns)
  }

  var totals = List.filled(columns, 0), overlap = 0, slope = 0
  proof rises(bends, 0)
  for slide in 0..2 * columns {
    invariant overlap == height(bends, slide) and slope == bends[..slide].sum()
    invariant every offset in 0..columns {
      totals[offset]
        == (if offset < slide { height(bends, offset) } else { 0 })
          + if offset + columns < slide { height(bends, offset + columns) } else { 0 }
    }

    totals[slide % columns] += overlap
    slope += bends[slide]
    overlap += slope
    proof rises(bends, slide)
  }

  totals
}

// Returns roughly what a sweep would cost.
pub simd fn Trial.sweep_work(self) -> Int {
  @rows.sum(row => {
    var runs = 0
    for word in @footprint.row(row.index) { runs += (word & ~(word >> 1)).count_ones() }
    words_per_pair * runs * (@land.crossings[@top + row.index] / 2)
  })
}
