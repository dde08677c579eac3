// Why the quick counts of mismatches are those of trying each point.
part of trial

// How many of a row's values are on the surface.
pub spec fn on_surface(
  map: Plane,
  land: Chart,
  top: Int,
  surface: Surface,
  row: Int,
  offset: Int,
) -> Int {
  opaque

  total(
    0,
    map.columns,
    column => Int(map.is_set(row, column) and surface.has(land, top + row, offset + column)),
  )
}

pub spec fn values_in(map: Plane, row: Int) -> Int {
  opaque

  total(0, map.columns, column => Int(map.is_set(row, column)))
}

pub spec fn surface_in(land: Chart, surface: Surface, row: Int) -> Int {
  opaque

  total(0, land.columns, column => Int(surface.has(land, row, column)))
}

pub proof fn counts_surface(land: Chart, surface: Surface, row: Int) {
  require 0 <= row < land.rows
  claim surface_in(land, surface, row)
    == if surface is :land { land.land[row] } else { land.columns - land.land[row] }

  chart.counts_land(land, row)
  unfold surface_in(land, surface, row)
}

// A row's mismatches follow from how many of its values are on the surface.
pub proof fn row_counts(
  map: Plane,
  land: Chart,
  top: Int,
  surface: Surface,
  row: Int,
  offset: Int,
) {
  require map.columns == land.columns, 0 <= offset < land.columns

  spec (values, points) = (values_in(map, row), surface_in(land, surface, top + row))
  spec shared = on_surface(map, land, top, surface, row, offset)
  claim row_mismatches(map, land, top, surface, row, offset) == values + points - 2 * shared
  claim 0 <= shared <= min(values, points) and shared >= values + points - land.columns

  sums.rolls(
    land.columns,
    offset,
    column => Int(surface.has(land, top + row, offset + column)),
    column => Int(surface.has(land, top + row, column)),
  )
  sums.differs_in_row(
    land.columns,
    column => map.is_set(row, column),
    column => surface.has(land, top + row, offset + column),
  )
}

proof fn counts_values(map: Plane, row: Int, words: [u64]) {
  require words.size == map.columns.ceil_div(64),
    every at in 0..64 * words.size { word_bit(words, at) == map.is_set(row, at) }
  claim range_list(0, 64 * words.size).count(at => word_bit(words, at)) == values_in(map, row)

  sums.splits(0, map.columns, 64 * words.size, at => Int(map.is_set(row, at)))
}

// The values at sea are those that aren't on land.
pub proof fn shares_values(map: Plane, land: Chart, top: Int, row: Int, offset: Int) {
  claim on_surface(map, land, top, :sea, row, offset)
    == values_in(map, row) - on_surface(map, land, top, :land, row, offset)

  unfold on_surface(map, land, top, :sea, row, offset)
  unfold on_surface(map, land, top, :land, row, offset)
}

pub proof fn counts_overlap(
  map: Plane,
  land: Chart,
  top: Int,
  row: Int,
  offset: Int,
  words: [u64],
) {
  require words.size == map.columns.ceil_div(64),
    every at in 0..64 * words.size { word_bit(words, at) == map.is_set(row, at) }
  claim range_list(0, 64 * words.size)
      .count(at => word_bit(words, at) and land.is_land(top + row, offset + at))
    == on_surface(map, land, top, :land, row, offset)

  sums.splits(
    0,
    map.columns,
    64 * words.size,
    at => Int(map.is_set(row, at) and land.is_land(top + row, offset + at)),
  )
  unfold on_surface(map, land, top, :land, row, offset)
}

// The mismatches that some rows have beyond their fewest.
spec fn excess(
  rows: [Row],
  map: Plane,
  land: Chart,
  top: Int,
  surface: Surface,
  offset: Int,
) -> Int {
  rows.sum(row => 2 * (row.room - on_surface(map, land, top, surface, row.index, offset)))
}

spec fn is_row_of(row: Row, map: Plane, land: Chart, top: Int, surface: Surface) -> Bool {
  row.index < map.rows
    and row.values == values_in(map, row.index)
    and row.room == min(row.values, surface_in(land, surface, top + row.index))
}

// Stepping round a ring by a step that shares no factor with its size only comes back at the end.
proof fn comes_back_last(step: Int, size: Int, steps: Int) {
  require 0 <= step < 1 << 60, 0 < steps < size < 1 << 60, step.gcd(size) == 1
  claim steps * step % size != 0

  spec (x, y) = bezout(step, size)
  spec common = x * step + y * size
  prove common == 1
  spec turns = steps * step / size
  prove if steps * step == turns * size { steps == (x * turns + y * steps) * size }
}

// Returns how many of each number make their greatest common divisor.
spec fn bezout(a: Int, b: Int) -> (Int, Int) {
  require a >= 0, b >= 0, a + b > 0
  decreases b
  claim 0 < result.0 * a + result.1 * b <= max(a, b)
  claim a % (result.0 * a + result.1 * b) == 0 and b % (result.0 * a + result.1 * b) == 0

  if b == 0 { return (1, 0) }
  (x, y) = bezout(b, a % b)
  prove y * a + (x - a / b * y) * b == x * b + y * (a % b)
  proof divides_sum(x * b + y * (a % b), a / b, b, a % b)
  (y, x - a / b * y)
}

proof fn divides_sum(divisor: Int, times: Int, b: Int, rest: Int) {
  require divisor > 0, times >= 0, b >= 0, rest >= 0, b % divisor == 0, rest % divisor == 0
  claim (times * b + rest) % divisor == 0
}

proof fn steps_differ(step: Int, size: Int, first: Int, second: Int) {
  require 0 <= step < 1 << 60, 0 < first < second <= size < 1 << 60, step.gcd(size) == 1
  claim first * step % size != second * step % size

  comes_back_last(step, size, second - first)
}

// The height at a slide of a line that starts level at 0, and has these changes of slope.
spec fn height(bends: [Int], slide: Int) -> Int {
  opaque

  total(0, bends.size, at => (bends.get(at) else 0) * max(slide - at, 0))
}

proof fn bends_line(bends: [Int], bent: [Int], at: Int, change: Int, slide: Int) {
  require 0 <= at < bends.size, bent == bends.with_item_at(at, bends[at] + change)
  claim height(bent, slide) == height(bends, slide) + change * max(slide - at, 0)

  sum_differs_at(
    range_list(0, bends.size),
    at,
    i => (bends.get(i) else 0) * max(slide - i, 0),
    i => (bent.get(i) else 0) * max(slide - i, 0),
  )
}

proof fn rises(bends: [Int], slide: Int) {
  require 0 <= slide < bends.size
  claim height(bends, slide + 1) == height(bends, slide) + bends[..slide + 1].sum()
  claim height(bends, 0) == 0

  rises_so_far(bends, slide, bends.size)
}

proof fn rises_so_far(bends: [Int], slide: Int, count: Int) {
  require 0 <= slide, 0 <= count <= bends.size
  decreases count
  claim total(0, count, at => (bends.get(at) else 0) * max(slide + 1 - at, 0))
    == total(0, count, at => (bends.get(at) else 0) * max(slide - at, 0))
      + bends[..min(slide + 1, count)].sum()

  if count > 0 { rises_so_far(bends, slide, count - 1) }
}

// How many points two runs share once the first is moved east.
spec fn shared_by(run: Run, other: Run, shift: Int) -> Int {
  max(shift + run.end - other.start, 0)
    - max(shift + run.start - other.start, 0)
    - max(shift + run.end - other.end, 0)
    + max(shift + run.start - other.end, 0)
}

spec fn shared_with(run: Run, others: [Run], shift: Int) -> Int {
  others.sum(other => shared_by(run, other, shift))
}

proof fn counts_run(start: Int, end: Int, other: Run, shift: Int) {
  require start <= end
  decreases end - start
  claim total(start, end, at => Int(other.start <= at + shift < other.end))
    == max(shift + end - other.start, 0)
      - max(shift + start - other.start, 0)
      - max(shift + end - other.end, 0)
      + max(shift + start - other.end, 0)

  if start < end { counts_run(start, end - 1, other, shift) }
}

proof fn counts_runs(run: Run, others: [Run], shift: Int) {
  decreases others.size
  claim shared_with(run, others, shift)
    == total(run.start, run.end, at => covering(others, at + shift))

  if others.last() is some(other) {
    spec rest = others[..others.size - 1]
    counts_runs(run, rest, shift)
    counts_run(run.start, run.end, other, shift)
    prove every at in run.start..run.end {
      covering(others, at + shift)
        == covering(rest, at + shift) + Int(other.start <= at + shift < other.end)
    }
  }
}

proof fn counts_pairs(runs: [Run], others: [Run], shift: Int, size: Int) {
  require size >= 0, every run in runs { run.end <= size }
  decreases runs.size
  claim runs.sum(run => shared_with(run, others, shift))
    == total(0, size, at => covering(runs, at) * covering(others, at + shift))

  if runs.last() is some(run) {
    spec rest = runs[..runs.size - 1]
    counts_pairs(rest, others, shift, size)
    counts_runs(run, others, shift)
    sums.restricts(
      0,
      run.start,
      run.end,
      size,
      at => covering(others, at + shift),
      at => if run.start <= at < run.end { covering(others, at + shift) } else { 0 },
    )

    sums.adds(
      0,
      size,
      at => covering(rest, at) * covering(others, at + shift),
      at => if run.start <= at < run.end { covering(others, at + shift) } else { 0 },
      at => covering(runs, at) * covering(others, at + shift),
    )
  }
}

// How many of a row's values are on land at a slide, less those that it takes off the chart's ends.
spec fn slid_on_land(map: Plane, land: Chart, top: Int, row: Int, slide: Int) -> Int {
  opaque

  total(
    0,
    map.columns,
    at => Int(
      map.is_set(row, at)
        and map.columns <= at + slide < 2 * map.columns
        and land.is_land(top + row, at + slide - map.columns)
    ),
  )
}

proof fn counts_slid(
  map: Plane,
  land: Chart,
  top: Int,
  row: Int,
  runs: [Run],
  land_runs: [Run],
  slide: Int,
) {
  spec columns = map.columns

  require 0 <= slide <= 2 * columns, every run in runs { run.end <= columns }
  require every run in land_runs { run.end <= columns }
  require every at in 0..columns { covering(runs, at) == Int(map.is_set(row, at)) }
  require every at in 0..columns { covering(land_runs, at) == Int(land.is_land(top + row, at)) }

  claim runs.sum(run => shared_with(run, land_runs, slide - columns))
    == slid_on_land(map, land, top, row, slide)

  counts_pairs(runs, land_runs, slide - columns, columns)
  prove every at in 0..columns {
    covering(runs, at) * covering(land_runs, at + (slide - columns)) == Int(
      map.is_set(row, at)
        and columns <= at + slide < 2 * columns
        and land.is_land(top + row, at + slide - columns)
    )
  }
}

// The values that leave one end of the chart come in at the other.
proof fn joins_ring(map: Plane, land: Chart, top: Int, row: Int, offset: Int) {
  spec columns = map.columns

  require columns == land.columns, 0 <= offset < columns

  claim on_surface(map, land, top, :land, row, offset)
    == slid_on_land(map, land, top, row, offset)
      + slid_on_land(map, land, top, row, offset + columns)

  prove every at in 0..columns {
    land.is_land(top + row, offset + at) == land.is_land(top + row, at + offset - columns)
  }
}

spec fn all_slid(rows: [Row], map: Plane, land: Chart, top: Int, slide: Int) -> Int {
  rows.sum(row => slid_on_land(map, land, top, row.index, slide))
}

proof fn sweeps_rows(
  rows: [Row],
  map: Plane,
  land: Chart,
  top: Int,
  surface: Surface,
  offset: Int,
) {
  require map.columns == land.columns, 0 <= offset < land.columns
  require every row in rows { is_row_of(row, map, land, top, surface) }
  decreases rows.size

  spec on_land =
    all_slid(rows, map, land, top, offset) + all_slid(rows, map, land, top, offset + land.columns)
  claim excess(rows, map, land, top, surface, offset)
    == 2 * (
      rows.sum(row => row.room)
        - if surface is :land { on_land } else { rows.sum(row => row.values) - on_land }
    )

  if rows.last() is some(row) {
    sweeps_rows(rows[..rows.size - 1], map, land, top, surface, offset)
    joins_ring(map, land, top, row.index, offset)
    shares_values(map, land, top, row.index, offset)
  }
}
