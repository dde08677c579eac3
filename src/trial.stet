// Counts the mismatches of a footprint in one scan order, at any offset in longitude.
import ./chart { Chart }
import ./layout { Index }
import ./plane { Plane, count_ones }

// Where a field has its values.
pub type Surface = land | sea

// Of some points, returns how many are on the surface, given how many are on land.
pub fn Surface.share(self, on_land: Int, points: Int) -> Int {
  if self is :land { on_land } else { points - on_land }
}

// Work is counted in words compared. Starting on a row, and sweeping a pair of runs, take about as
// long as these.
const words_per_row = 32
const words_per_pair = 6

// A row whose mismatches depend on the offset. At most `room` of its values can be on the surface.
data Row { index: Index, values: Index, room: Index }

pub type Trial {
  footprint: read Plane,
  land: read Chart,
  top: Index,  // The chart's row under the footprint's first.
  surface: Surface,
  rows: List<Row>,  // Scattered, so that the first few are a fair sample.
  fewest: Int,      // The mismatches if every row filled its room.
}

pub simd fn Trial.new(
  footprint: read Plane,
  land: read Chart,
  top: Index,
  surface: Surface,
) -> Trial {
  require footprint.columns == land.columns, top + footprint.rows <= land.rows

  counts = List.filled_by(footprint.rows, row => count_ones(footprint.row(row)))
  var rows = List<Row>(), fewest = 0
  for index in scattered(footprint.rows) {
    (values, points) = (counts[index], surface.share(land.land[top + index], land.columns))
    fewest += (values - points).abs()
    if values > 0 and 0 < points < land.columns {
      rows.push(Row { index, values, room: min(values, points) })
    }
  }

  Trial { footprint, land, top, surface, rows, fewest }
}

// Returns each number below `count` once, in steps of about the golden ratio of them all.
pub fn scattered(count: Size) -> List<Int> {
  var step = count * 5 / 13, next = 0
  while step.gcd(count) != 1 { step += 1 }
  List.filled_by(count, _ => {
    next += if next + step < count { step } else { step - count }
    next
  })
}

// Returns the mismatches if the footprint's first column is at `offset`, or none as soon as they're
// sure to be over `limit`. Adds what that cost to `work`.
pub simd fn Trial.mismatches(self, offset: Index, limit: Int, edit work: Int) -> Int? {
  require offset < @land.columns

  var mismatches = @fewest, words = 0
  for row in @rows {
    if mismatches > limit { break }
    flags = @footprint.row(row.index)
    on_surface = @surface.share(@land.overlap(@top + row.index, flags, offset), row.values)

    // A value that misses the surface is one mismatch, and the point that it leaves bare is
    // another.
    mismatches += 2 * (row.room - on_surface)
    words += flags.size + words_per_row
  }

  work += words
  if mismatches <= limit { mismatches } else { none }
}

pub fn Trial.all_mismatches(self, offset: Index) -> Int {
  var work = 0
  @mismatches(offset, Int.max_value(), edit work) else panic("there's no limit")
}

// Returns the mismatches at every offset.
//
// As one run of ones slides past another, their overlap rises, stays level and falls. So a pair of
// runs only changes the slope of the total at four offsets, and two running sums give the totals.
// The work then grows with how often the rows cross a coast, and not with their length squared.
pub fn Trial.sweep(self) -> List<Int> {
  columns = @land.columns

  // The change of slope at each slide from -columns to columns, were the rows not joined in a ring.
  var bends = List.filled(2 * columns + 1, 0), land_runs = List<(Int, Int)>()
  var (room, values) = (0, 0)
  for row in @rows {
    (room, values) = (room + row.room, values + row.values)
    land_runs.clear()
    @land.each_run(
      @top + row.index,
      (start, end) => land_runs.push((start + columns, end + columns)),
    )
    plane.each_run(@footprint.row(row.index), (start, end) => {
      for (land_start, land_end) in land_runs {
        bends[land_start - end] += 1
        bends[land_start - start] -= 1
        bends[land_end - end] -= 1
        bends[land_end - start] += 1
      }
    })
  }

  var on_land = List.filled(columns, 0), overlap = 0, slope = 0
  for slide, bend in bends {
    on_land[slide % columns] += overlap
    slope += bend
    overlap += slope
  }

  on_land.map(count => @fewest + 2 * (room - @surface.share(count, values)))
}

// Returns roughly what a sweep would cost.
pub simd fn Trial.sweep_work(self) -> Int {
  @rows.sum(row => {
    var runs = 0
    for word in @footprint.row(row.index) { runs += (word & ~(word >> 1)).count_ones() }
    words_per_pair * runs * (@land.crossings[@top + row.index] / 2)
  })
}
