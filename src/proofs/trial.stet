// Why the quick counts of mismatches are those of trying each point.
part of trial

// How many of a row's values are on the surface.
pub spec fn on_surface(
  map: Plane,
  land: Chart,
  top: Int,
  surface: Surface,
  row: Int,
  offset: Int,
) -> Int {
  opaque

  total(
    0,
    map.columns,
    column => Int(map.is_set(row, column) and surface.has(land, top + row, offset + column)),
  )
}

pub spec fn values_in(map: Plane, row: Int) -> Int {
  opaque

  total(0, map.columns, column => Int(map.is_set(row, column)))
}

pub spec fn surface_in(land: Chart, surface: Surface, row: Int) -> Int {
  opaque

  total(0, land.columns, column => Int(surface.has(land, row, column)))
}

pub proof fn counts_surface(land: Chart, surface: Surface, row: Int) {
  require 0 <= row < land.rows
  claim surface_in(land, surface, row)
    == if surface is :land { land.land[row] } else { land.columns - land.land[row] }

  chart.counts_land(land, row)
  unfold surface_in(land, surface, row)
}

// A row's mismatches follow from how many of its values are on the surface.
pub proof fn row_counts(
  map: Plane,
  land: Chart,
  top: Int,
  surface: Surface,
  row: Int,
  offset: Int,
) {
  require map.columns == land.columns, 0 <= offset < land.columns

  spec (values, points) = (values_in(map, row), surface_in(land, surface, top + row))
  spec shared = on_surface(map, land, top, surface, row, offset)
  claim row_mismatches(map, land, top, surface, row, offset) == values + points - 2 * shared
  claim 0 <= shared <= min(values, points) and shared >= values + points - land.columns

  sums.rolls(
    land.columns,
    offset,
    column => Int(surface.has(land, top + row, offset + column)),
    column => Int(surface.has(land, top + row, column)),
  )
  flag_counts(
    land.columns,
    column => map.is_set(row, column),
    column => surface.has(land, top + row, offset + column),
  )
  unfold row_mismatches(map, land, top, surface, row, offset)
  unfold on_surface(map, land, top, surface, row, offset)
  unfold values_in(map, row)
  unfold surface_in(land, surface, top + row)
}

proof fn flag_counts(size: Int, a: fn(Int) -> Bool, b: fn(Int) -> Bool) {
  require size >= 0
  decreases size

  spec (in_a, in_b) = (total(0, size, i => Int(a(i))), total(0, size, i => Int(b(i))))
  spec in_both = total(0, size, i => Int(a(i) and b(i)))
  claim total(0, size, i => Int(a(i) != b(i))) == in_a + in_b - 2 * in_both
  claim 0 <= in_both <= min(in_a, in_b) and in_both >= in_a + in_b - size

  if size > 0 { flag_counts(size - 1, a, b) }
}

proof fn counts_values(map: Plane, row: Int, words: [u64]) {
  require words.size == map.columns.ceil_div(64),
    every at in 0..64 * words.size { word_bit(words, at) == map.is_set(row, at) }
  claim range_list(0, 64 * words.size).count(at => word_bit(words, at)) == values_in(map, row)

  sums.splits(0, map.columns, 64 * words.size, at => Int(map.is_set(row, at)))
  unfold values_in(map, row)
}

// The values at sea are those that aren't on land.
proof fn shares_values(map: Plane, land: Chart, top: Int, row: Int, offset: Int) {
  claim on_surface(map, land, top, :sea, row, offset)
    == values_in(map, row) - on_surface(map, land, top, :land, row, offset)

  unfold on_surface(map, land, top, :sea, row, offset)
  unfold on_surface(map, land, top, :land, row, offset)
  unfold values_in(map, row)
}

proof fn counts_overlap(map: Plane, land: Chart, top: Int, row: Int, offset: Int, words: [u64]) {
  require words.size == map.columns.ceil_div(64),
    every at in 0..64 * words.size { word_bit(words, at) == map.is_set(row, at) }
  claim range_list(0, 64 * words.size)
      .count(at => word_bit(words, at) and land.is_land(top + row, offset + at))
    == on_surface(map, land, top, :land, row, offset)

  sums.splits(
    0,
    map.columns,
    64 * words.size,
    at => Int(map.is_set(row, at) and land.is_land(top + row, offset + at)),
  )
  unfold on_surface(map, land, top, :land, row, offset)
}

// The mismatches that some rows have beyond their fewest.
spec fn excess(
  rows: [Row],
  map: Plane,
  land: Chart,
  top: Int,
  surface: Surface,
  offset: Int,
) -> Int {
  rows.sum(row => 2 * (row.room - on_surface(map, land, top, surface, row.index, offset)))
}

spec fn is_row_of(row: Row, map: Plane, land: Chart, top: Int, surface: Surface) -> Bool {
  row.index < map.rows
    and row.values == values_in(map, row.index)
    and row.room == min(row.values, surface_in(land, surface, top + row.index))
}

// Stepping round a ring by a step that shares no factor with its size only comes back at the end.
proof fn comes_back_last(step: Int, size: Int, steps: Int) {
  require 0 <= step < 1 << 60, 0 < steps < size < 1 << 60, step.gcd(size) == 1
  claim steps * step % size != 0

  spec (x, y) = bezout(step, size)
  spec common = x * step + y * size
  prove common == 1
  spec turns = steps * step / size
  prove if steps * step == turns * size { steps == (x * turns + y * steps) * size }
}

// Returns how many of each number make their greatest common divisor.
spec fn bezout(a: Int, b: Int) -> (Int, Int) {
  require a >= 0, b >= 0, a + b > 0
  decreases b
  claim 0 < result.0 * a + result.1 * b <= max(a, b)
  claim a % (result.0 * a + result.1 * b) == 0 and b % (result.0 * a + result.1 * b) == 0

  if b == 0 { return (1, 0) }
  (x, y) = bezout(b, a % b)
  prove y * a + (x - a / b * y) * b == x * b + y * (a % b)
  proof divides_sum(x * b + y * (a % b), a / b, b, a % b)
  (y, x - a / b * y)
}

proof fn divides_sum(divisor: Int, times: Int, b: Int, rest: Int) {
  require divisor > 0, times >= 0, b >= 0, rest >= 0, b % divisor == 0, rest % divisor == 0
  claim (times * b + rest) % divisor == 0

  division_is_unique(times * b + rest, divisor, times * (b / divisor) + rest / divisor, 0)
}

proof fn steps_differ(step: Int, size: Int, first: Int, second: Int) {
  require 0 <= step < 1 << 60, 0 < first < second <= size < 1 << 60, step.gcd(size) == 1
  claim first * step % size != second * step % size

  comes_back_last(step, size, second - first)
  if first * step % size == second * step % size {
    division_is_unique((second - first) * step, size, second * step / size - first * step / size, 0)
  }
}
