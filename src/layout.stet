// Where a file keeps the value for each place on the map.
//
// The map's rows are counted from the north. Its columns are counted eastward, and go all the way
// round the world, so that column 0 follows the last.

// GRIB counts points in 32 bits.
pub type Count = Int where 1 <= it < 1 << 32
pub type Index = Int where 0 <= it < 1 << 32

// The order in which a file visits its points. A line is a run of points that are stored together:
// a row, or a column if the file goes by columns.
pub data Scan {
  westward: Bool = false,
  northward: Bool = false,
  by_columns: Bool = false,
  alternating: Bool = false,  // Every second line runs backward.
}

// Reads the top four bits of a GRIB scanning mode (flag table 3.4).
pub fn Scan.from_mode(mode: u8) -> Scan {
  Scan {
    westward: (mode & 0x80) != 0,
    northward: (mode & 0x40) != 0,
    by_columns: (mode & 0x20) != 0,
    alternating: (mode & 0x10) != 0,
  }
}

pub fn Scan.mode(self) -> u8 {
  u8(
    0x80 * Int(@westward)
      + 0x40 * Int(@northward)
      + 0x20 * Int(@by_columns)
      + 0x10 * Int(@alternating)
  )
}

Scan is Shown {
  fn text(self) -> Text {
    across = if @westward { "east to west" } else { "west to east" }
    down = if @northward { "south to north" } else { "north to south" }
    line = if @by_columns { "column" } else { "row" }
    turns = if @alternating { ", with every other {line} reversed" } else { "" }
    "{across} and {down}, {line} by {line}{turns} (scanning mode {@mode()})"
  }
}

pub const all_scans: List<Scan> = List.filled_by(16, flags => Scan.from_mode(u8(flags << 4)))

pub data Layout {
  rows: Count,
  columns: Count,              // The number of different longitudes.
  first_column: Index = 0,     // The map's column that the file starts at.
  repeats_edge: Bool = false,  // The file ends with its first column again.
  scan: Scan = Scan {},
} where first_column < columns, rows * (columns + Int(repeats_edge)) < 1 << 32

pub fn Layout.stored_columns(self) -> Int { @columns + Int(@repeats_edge) }

pub fn Layout.stored_size(self) -> Int { @rows * @stored_columns() }

// Returns how many rows the file visits before this row of the map.
pub fn Layout.stored_row(self, row: Int) -> Int {
  require 0 <= row < @rows

  if @scan.northward { @rows - 1 - row } else { row }
}

// Returns how many columns the file visits before this column of the map.
pub fn Layout.stored_column(self, column: Int) -> Int {
  require 0 <= column < @columns

  distance = if @scan.westward { @first_column - column } else { column - @first_column }
  if distance < 0 { distance + @columns } else { distance }
}

// The same points, with the rows said to run the other way between north and south.
pub fn Layout.upside_down(self) -> Layout {
  Layout { ..self, scan: Scan { ..@scan, northward: not @scan.northward } }
}

pub fn Layout.is_backward(self, line: Int) -> Bool { @scan.alternating and line % 2 == 1 }

// Returns where a stored row's columns start, less the repeated one, which comes first if the row
// runs backward.
pub fn Layout.ring_start(self, line: Int) -> Int {
  require 0 <= line < @rows

  line * @stored_columns() + Int(@is_backward(line) and @repeats_edge)
}

// Returns the map's column at the west end of the file's rows.
pub fn Layout.west_column(self) -> Int { (@first_column + Int(@scan.westward)) % @columns }

// Returns the position of a value by its row and column, both counted in the file's own order.
fn Layout.stored_position(self, row: Int, column: Int) -> Int {
  require 0 <= row < @rows, 0 <= column < @stored_columns()

  (line, step, line_size) = if @scan.by_columns {
    (column, row, @rows)
  } else {
    (row, column, @stored_columns())
  }

  line * line_size + if @is_backward(line) { line_size - 1 - step } else { step }
}

// Returns the position in the file of the value for a place on the map.
pub fn Layout.position(self, row: Int, column: Int) -> Int {
  require 0 <= row < @rows, 0 <= column < @columns

  // The scan is at that very place when it stores that value, so no two places share one.
  claim 0 <= result < @stored_size()
  claim @scanned_row(result) == row and @scanned_column(result) == column

  @stored_position(@stored_row(row), @stored_column(column))
}

// Every stored value belongs to some place on the map, apart from those of a repeated edge column.
pub proof fn no_value_is_left_out(layout: Layout, steps: Int) {
  require 0 <= steps < layout.stored_size()
  require layout.columns_moved(steps) < layout.columns
  claim 0 <= layout.scanned_row(steps) < layout.rows
  claim 0 <= layout.scanned_column(steps) < layout.columns
  claim layout.position(layout.scanned_row(steps), layout.scanned_column(steps)) == steps
}

// How far a scan has moved along its line, in the direction of the first line, after `steps` steps.
spec fn Layout.along_line(self, steps: Int, line_size: Int) -> Int {
  require line_size > 0

  is_returning = @scan.alternating and (steps / line_size) % 2 == 1
  if is_returning { line_size - 1 - steps % line_size } else { steps % line_size }
}

// The row of the map that a scan has reached after `steps` steps.
spec fn Layout.scanned_row(self, steps: Int) -> Int {
  moved = if @scan.by_columns {
    @along_line(steps, @rows)
  } else {
    steps / (@columns + Int(@repeats_edge))
  }

  if @scan.northward { @rows - 1 - moved } else { moved }
}

spec fn Layout.columns_moved(self, steps: Int) -> Int {
  if @scan.by_columns { steps / @rows } else { @along_line(steps, @columns + Int(@repeats_edge)) }
}

// The column of the map that a scan has reached after `steps` steps.
spec fn Layout.scanned_column(self, steps: Int) -> Int {
  moved = @columns_moved(steps)
  (if @scan.westward { @first_column + @columns - moved } else { @first_column + moved }) % @columns
}

// Returns the positions of the two copies of a repeated edge column, in one of the file's rows.
pub fn Layout.edge_positions(self, row: Int) -> (Int, Int) {
  require @repeats_edge, 0 <= row < @rows

  // The first is the one that's written, and the scan is at the same place when it stores the
  // other.
  claim result.0 == @position(@stored_row(row), @first_column)
  claim 0 <= result.1 < @stored_size() and @columns_moved(result.1) == @columns
  claim @scanned_row(result.1) == @stored_row(row) and @scanned_column(result.1) == @first_column

  (@stored_position(row, 0), @stored_position(row, @columns))
}

// The only values that belong to no place are the repeated ones that are compared.
pub proof fn only_repeats_are_left_out(layout: Layout, steps: Int) {
  require 0 <= steps < layout.stored_size()
  require layout.columns_moved(steps) >= layout.columns
  claim layout.repeats_edge and 0 <= layout.scanned_row(steps) < layout.rows
  claim layout.edge_positions(layout.stored_row(layout.scanned_row(steps))).1 == steps
}

// Returns the first row of the map in which the two copies differ, given what's at each position.
pub fn Layout.edge_conflict<T: Equal>(self, stored: fn(Int) -> T) -> Int? {
  claim if result is some(row) { @repeats_edge and 0 <= row < @rows }
  claim every row in 0..@rows {
    if @repeats_edge and row <= (result else @rows) {
      spec (first, repeat) = @edge_positions(@stored_row(row))
      (stored(first) != stored(repeat)) == (result == row)
    }
  }

  if not @repeats_edge { return none }
  for row in 0..@rows {
    (first, repeat) = @edge_positions(@stored_row(row))
    if stored(first) != stored(repeat) { return row }
  }

  none
}

// A rectangle of the map. It may run past the last column, and on from column 0.
pub data Window { top: Index, rows: Count, left: Index, columns: Count }

pub fn Layout.whole_map(self) -> Window {
  Window { top: 0, rows: @rows, left: 0, columns: @columns }
}

// Whether the window lies on the map, without going round far enough to overlap itself.
pub fn Layout.contains(self, window: Window) -> Bool {
  window.top + window.rows <= @rows and window.left < @columns and window.columns <= @columns
}

// The positions from `start` up to `end`, which the map may have in the opposite order.
pub data Stretch { start: Index, end: Index, is_reversed: Bool }

pub spec fn Stretch.size(self) -> Int { @end - @start }

// The position of the point that's so many steps along it, in the map's order.
pub spec fn Stretch.position(self, step: Int) -> Int {
  if @is_reversed { @end - 1 - step } else { @start + step }
}

pub spec fn Stretch.positions(self) -> List<Int> {
  opaque

  claim result.size == max(@size(), 0)
  claim every step in 0..@size() { result[step] == @position(step) }

  range_list(0, @size()).map(step => @position(step))
}

// The position of the point that's so many rows and columns from a window's northwest corner.
pub spec fn Layout.position_in(self, window: Window, row: Int, column: Int) -> Int {
  claim 0 <= result < @stored_size()

  if not (0 <= window.top + row < @rows and 0 <= column) { return 0 }
  @position(window.top + row, (window.left + column) % @columns)
}

pub spec fn Layout.row_positions(self, window: Window, row: Int) -> List<Int> {
  opaque

  claim result.size == window.columns
  claim every column in 0..window.columns { result[column] == @position_in(window, row, column) }

  range_list(0, window.columns).map(column => @position_in(window, row, column))
}

// The positions of the points in a window's first rows, in the order that an output has them.
pub spec fn Layout.positions(self, window: Window, rows: Int) -> List<Int> {
  claim result.size == max(rows, 0) * window.columns
  claim every position in result { 0 <= position < @stored_size() }

  if rows <= 0 {
    []
  } else {
    @positions(window, rows - 1) + @row_positions(window, rows - 1)
  }
}

// No value is written twice, and each is written with its own row.
pub proof fn no_position_is_repeated(layout: Layout, window: Window, rows: Int, position: Int) {
  require layout.contains(window), 0 <= rows <= window.rows, position >= 0
  decreases rows
  claim layout.positions(window, rows).count(other => other == position)
    <= Int(layout.scanned_row(position) < window.top + rows)

  if rows > 0 {
    no_position_is_repeated(layout, window, rows - 1, position)
    once_in_row(layout, window, rows - 1, window.columns, position)
  }
}

proof fn once_in_row(layout: Layout, window: Window, row: Int, columns: Int, position: Int) {
  require layout.contains(window),
    0 <= row < window.rows,
    0 <= columns <= window.columns,
    position >= 0
  decreases columns

  spec positions = layout.row_positions(window, row)
  claim positions[..columns].count(other => other == position) <= Int(
    layout.scanned_row(position) == window.top + row
      and (layout.scanned_column(position) - window.left).floor_mod(layout.columns) < columns
  )

  if columns > 0 {
    once_in_row(layout, window, row, columns - 1, position)
    prove positions[..columns] == positions[..columns - 1] + [positions[columns - 1]]
  }
}

// In a file that goes by rows, returns a row's points in a window, from west to east. The second
// stretch has those beyond the file's seam, if there are any.
pub fn Layout.row_stretches(self, row: Int, window: Window) -> [Stretch; 2] {
  require not @scan.by_columns, 0 <= row < @rows, @contains(window)
  claim result[0].size() + result[1].size() == window.columns
  claim every step in 0..window.columns {
    @position(row, (window.left + step) % @columns)
      == if step < result[0].size() {
        result[0].position(step)
      } else {
        result[1].position(step - result[0].size())
      }
  }

  claim result[0].size() >= 0 and result[1].size() >= 0
  claim result[0].positions() + result[1].positions() == @row_positions(window, row - window.top)

  line = @stored_row(row)
  (start, left) = (@ring_start(line), @stored_column(window.left))
  first = start + if @is_backward(line) { @columns - 1 - left } else { left }
  end = start + @columns
  if @is_backward(line) == @scan.westward {
    before_seam = min(window.columns, end - first)
    [
      Stretch { start: first, end: first + before_seam, is_reversed: false },
      Stretch { start, end: start + window.columns - before_seam, is_reversed: false },
    ]
  } else {
    before_seam = min(window.columns, first + 1 - start)
    [
      Stretch { start: first + 1 - before_seam, end: first + 1, is_reversed: true },
      Stretch { start: end - (window.columns - before_seam), end, is_reversed: true },
    ]
  }
}

// In a file that goes by columns, returns a column's points in some rows, from north to south.
pub fn Layout.column_stretch(self, column: Int, top: Index, rows: Count) -> Stretch {
  require @scan.by_columns, 0 <= column < @columns, top + rows <= @rows
  claim result.size() == rows
  claim every step in 0..rows { result.position(step) == @position(top + step, column) }

  line = @stored_column(column)
  is_reversed = @is_backward(line) != @scan.northward
  start = line * @rows + if is_reversed { @rows - top - rows } else { top }
  Stretch { start, end: start + rows, is_reversed }
}
