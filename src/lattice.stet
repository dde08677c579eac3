// The latitudes and longitudes of a world grid's points.
import ./angles { Allowance, Latitude, Longitude, full_turn }
import ./layout { Window }
import ./region { Region }

type Span = Int where 1 <= it <= full_turn
type Steps = Int where 1 <= it <= full_turn
pub type Side = Int where 2 <= it <= full_turn

// Evenly spaced marks, of which `steps` cover `span`. Each is rounded by itself, so that a spacing
// such as 1/12 of a degree doesn't drift.
data Axis { span: Span, steps: Steps }

fn Axis.offset(self, mark: Int) -> Int {
  require 0 <= mark <= 2 * @steps

  (mark * @span + @steps / 2) / @steps
}

fn Axis.marks_below(self, limit: Int) -> Int {
  require -full_turn <= limit <= 2 * full_turn
  claim every mark in 0..=2 * @steps { (mark < result) == (@offset(mark) < limit) }

  if limit <= 0 { 0 } else { (limit * @steps - @steps / 2).ceil_div(@span) }
}

// The columns go all the way round the world, starting at `origin`.
pub data Lattice { rows: Side, columns: Side, north: Latitude, south: Latitude, origin: Longitude }
  where south < north

fn Lattice.southward(self) -> Axis { Axis { span: @north - @south, steps: @rows - 1 } }

fn Lattice.eastward(self) -> Axis { Axis { span: full_turn, steps: @columns } }

pub fn Lattice.latitude(self, row: Int) -> Latitude {
  require 0 <= row < @rows

  // It's within half a millionth of a degree of where even spacing puts the row.
  claim 2 * ((@north - result) * (@rows - 1) - row * (@north - @south)).abs() <= @rows - 1

  @north - @southward().offset(row)
}

pub fn Lattice.longitude(self, column: Int) -> Longitude {
  require 0 <= column < @columns

  // It's within half a millionth of a degree of where even spacing puts the column.
  spec east = if result < @origin { result + 360_000_000 - @origin } else { result - @origin }
  claim 2 * (east * @columns - column * 360_000_000).abs() <= @columns

  (@origin + @eastward().offset(column)) % full_turn
}

pub fn Lattice.row_spacing(self) -> Int { @southward().offset(1) }

pub fn Lattice.column_spacing(self) -> Int { @eastward().offset(1) }

pub fn Lattice.row_allowance(self) -> Allowance {
  angles.allowance((@north - @south) / (@rows - 1))
}

pub fn Lattice.column_allowance(self) -> Allowance { angles.allowance(full_turn / @columns) }

pub spec fn Lattice.is_row_at(self, row: Int, latitude: Int) -> Bool {
  0 <= row < @rows and (@latitude(row) - latitude).abs() <= @row_allowance()
}

pub spec fn Lattice.is_column_at(self, column: Int, longitude: Int) -> Bool {
  0 <= column < @columns and angles.are_within(longitude, @longitude(column), @column_allowance())
}

pub spec fn Lattice.is_row_in(self, row: Int, region: Region) -> Bool {
  0 <= row < @rows and region.has_latitude(@latitude(row), @row_allowance())
}

pub spec fn Lattice.is_column_in(self, column: Int, region: Region) -> Bool {
  0 <= column < @columns and region.has_longitude(@longitude(column), @column_allowance())
}

// Whether no column comes between a region's western border and this one.
spec fn Lattice.is_westernmost(self, first: Int, region: Region) -> Bool {
  0 <= first < @columns and every column in 0..@columns {
    region.eastward(@longitude(first), @column_allowance())
      <= region.eastward(@longitude(column), @column_allowance())
  }
}

// Its rows are at least five millionths of a degree apart, so no latitude is close to two of them.
pub spec fn Lattice.has_distinct_rows(self) -> Bool { @north - @south >= 5 * (@rows - 1) }

pub fn Lattice.row_at(self, latitude: Latitude) -> Int? {
  claim if result is some(row) { @is_row_at(row, latitude) }

  // It finds the row that's close enough, if there is one.
  claim every near in 0..@rows {
    if @is_row_at(near, latitude) and @has_distinct_rows() { result == near }
  }

  allowed = @row_allowance()
  row = @southward().marks_below(@north - latitude - allowed)
  if row < @rows and angles.is_close(@latitude(row), latitude, allowed) { row } else { none }
}

pub fn Lattice.column_at(self, longitude: Longitude) -> Int? {
  claim if result is some(column) { @is_column_at(column, longitude) }

  // It finds a column if any is close enough.
  claim every near in 0..@columns {
    if @is_column_at(near, longitude) { result is not none }
  }

  allowed = @column_allowance()
  first = @eastward().marks_below(angles.eastward(@origin, longitude - allowed))
  column = first % @columns
  spec border = angles.eastward(0, longitude - allowed)
  proof unrolled(self, border, first, column)
  prove every near in 0..@columns {
    (@longitude(column) - border).floor_mod(full_turn)
      <= (@longitude(near) - border).floor_mod(full_turn)
  }

  if angles.is_same_meridian(longitude, @longitude(column), allowed) { column } else { none }
}

// Returns the first row in the region, and the one after its last.
fn Lattice.rows_in(self, region: Region) -> (Int, Int) {
  claim every row in 0..@rows { (result.0 <= row < result.1) == @is_row_in(row, region) }

  allowed = @row_allowance()
  top = @southward().marks_below(@north - region.north - allowed)
  (top, min(@southward().marks_below(@north - region.south + allowed + 1), @rows))
}

// Returns the region's westernmost column, and how many columns it has.
fn Lattice.columns_in(self, region: Region) -> (Int, Int) {
  claim 0 <= result.0 < @columns and result.1 <= @columns
  claim every column in 0..@columns {
    ((column - result.0).floor_mod(@columns) < result.1) == @is_column_in(column, region)
  }

  claim @is_westernmost(result.0, region)

  allowed = @column_allowance()
  border = angles.eastward(0, region.west - allowed)
  width = min(region.width + 2 * allowed, full_turn)
  west = angles.eastward(@origin, border)
  first = @eastward().marks_below(west)
  end = @eastward().marks_below(west + width + 1)
  prove 0 <= first <= @columns
  prove every column in 0..@columns {
    ((column - first % @columns).floor_mod(@columns) < end - first)
      == ((@longitude(column) - border).floor_mod(full_turn) <= width)
  } by {
    unrolled(self, border, first, column)
  }

  proof unrolled(self, border, first, first % @columns)
  prove every column in 0..@columns {
    (@longitude(first % @columns) - border).floor_mod(full_turn)
      <= (@longitude(column) - border).floor_mod(full_turn)
  } by {
    unrolled(self, border, first, column)
  }

  // In a region that goes all the way round, the two borders are one meridian.
  (first % @columns, min(end - first, @columns))
}

// A column before the region's first is reached on the second turn round the world.
proof fn unrolled(lattice: Lattice, border: Longitude, first: Int, column: Int) {
  require 0 <= first <= lattice.columns, 0 <= column < lattice.columns
  require (column < first)
    == (lattice.eastward().offset(column) < angles.eastward(lattice.origin, border))

  spec mark = if column < first { column + lattice.columns } else { column }
  claim (column - first % lattice.columns).floor_mod(lattice.columns) == mark - first
  claim (lattice.longitude(column) - border).floor_mod(full_turn)
    == lattice.eastward().offset(mark) - angles.eastward(lattice.origin, border)

  prove lattice.eastward().offset(column + lattice.columns)
    == lattice.eastward().offset(column) + full_turn
}

// Returns the points in a region, or none if it has none.
pub fn Lattice.window(self, region: Region) -> Window? {
  // The window has every point in the region and no other, and has no column twice.
  claim if result is some(window) {
    window.columns <= @columns and window.top + window.rows <= @rows
  }

  claim every row in 0..@rows {
    every column in 0..@columns {
      (result is some(window)
          and window.top <= row < window.top + window.rows
          and (column - window.left).floor_mod(@columns) < window.columns)
        == (@is_row_in(row, region) and @is_column_in(column, region))
    }
  }

  // It starts at the western border, even if it goes all the way round.
  claim if result is some(window) { @is_westernmost(window.left, region) }

  (top, bottom) = @rows_in(region)
  (left, columns) = @columns_in(region)
  if bottom <= top or columns <= 0 { return none }
  Window { top, rows: bottom - top, left, columns }
}
