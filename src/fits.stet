// What it means for a footprint to fit a surface, point by point. These are only words for claims.
import ./chart { Chart }
import ./flags { Flags }
import ./layout { Layout }
import ./plane { Plane, unrolled_flag }
import ./sums { area, total }
import ./trial { Surface }

part proofs/fits

// How many points are on the wrong side of a coast, if the footprint has this layout.
pub spec fn wrong_points(
  footprint: Flags,
  layout: Layout,
  land: Chart,
  top: Int,
  surface: Surface,
) -> Int {
  opaque

  area(0, layout.rows, 0, layout.columns, (row, column) => {
    has_value(footprint, layout, row, column) != surface.has(land, top + row, column)
  })
}

pub spec fn has_value(footprint: Flags, layout: Layout, row: Int, column: Int) -> Bool {
  0 <= row < layout.rows
    and 0 <= column < layout.columns
    and footprint.is_set(layout.position(row, column))
}

pub spec fn is_all_on_land(footprint: Flags, layout: Layout, land: Chart, top: Int) -> Bool {
  opaque

  every row in 0..layout.rows {
    every column in 0..layout.columns {
      if has_value(footprint, layout, row, column) { land.is_land(top + row, column) }
    }
  }
}

// Whether no value is offshore.
pub spec fn is_inshore(footprint: Flags, layout: Layout, land: Chart, top: Int) -> Bool {
  opaque

  every row in 0..layout.rows {
    every column in 0..layout.columns {
      if has_value(footprint, layout, row, column) { land.is_near_land(top + row, column) }
    }
  }
}

// How many values are at sea.
pub spec fn at_sea(footprint: Flags, layout: Layout, land: Chart, top: Int) -> Int {
  opaque

  area(0, layout.rows, 0, layout.columns, (row, column) => {
    has_value(footprint, layout, row, column) and not land.is_land(top + row, column)
  })
}

// How many values are offshore.
pub spec fn offshore(footprint: Flags, layout: Layout, land: Chart, top: Int) -> Int {
  opaque

  area(0, layout.rows, 0, layout.columns, (row, column) => {
    has_value(footprint, layout, row, column) and not land.is_near_land(top + row, column)
  })
}

// Whether some rows have both land and sea.
pub spec fn has_coast(land: Chart, top: Int, rows: Int) -> Bool {
  0 < points(land, top, rows, :land) < rows * land.columns
}

// Whether a layout differs from the described one at most in its scan and its start.
pub spec fn is_turned(layout: Layout, described: Layout) -> Bool {
  (layout.rows, layout.columns, layout.repeats_edge)
    == (described.rows, described.columns, described.repeats_edge)
}

// A field's flag by its row and column, both counted in the file's own order.
pub spec fn filed_flag(footprint: Flags, layout: Layout, row: Int, column: Int) -> Bool {
  opaque

  0 <= row < layout.rows
    and 0 <= column < layout.columns
    and footprint.is_set(
      if layout.scan.by_columns {
        column * layout.rows + if layout.is_backward(column) { layout.rows - 1 - row } else { row }
      } else {
        layout.ring_start(row)
          + if layout.is_backward(row) { layout.columns - 1 - column } else { column }
      }
    )
}

pub proof fn unrolls(footprint: Flags, layout: Layout, row: Int, column: Int) {
  require 0 <= row < layout.rows, 0 <= column < layout.columns

  spec (down, across) = (
    sums.mirrored(row, layout.rows, layout.scan.northward),
    sums.mirrored(column, layout.columns, layout.scan.westward),
  )
  claim unrolled_flag(footprint, layout, row, column) == filed_flag(footprint, layout, down, across)

  plane.unrolled(layout, row, column)
}

// The rest take the map's column at the west end of the file's rows, in place of the first column.

pub spec fn values(footprint: Flags, layout: Layout) -> Int {
  opaque

  area(
    0,
    layout.rows,
    0,
    layout.columns,
    (row, column) => unrolled_flag(footprint, layout, row, column),
  )
}

// How many values are on the surface.
pub spec fn placed(
  footprint: Flags,
  layout: Layout,
  land: Chart,
  top: Int,
  surface: Surface,
  offset: Int,
) -> Int {
  opaque

  area(0, layout.rows, 0, layout.columns, (row, column) => {
    unrolled_flag(footprint, layout, row, column) and surface.has(land, top + row, offset + column)
  })
}

// How many of the points under a field are on the surface.
pub spec fn points(land: Chart, top: Int, rows: Int, surface: Surface) -> Int {
  opaque

  total(0, rows, row => trial.surface_in(land, surface, top + row))
}

pub spec fn wrong_at(
  footprint: Flags,
  layout: Layout,
  land: Chart,
  top: Int,
  surface: Surface,
  offset: Int,
) -> Int {
  values(footprint, layout)
    + points(land, top, layout.rows, surface)
    - 2 * placed(footprint, layout, land, top, surface, offset)
}

// Whether a plane is a footprint, flipped and unwound.
pub spec fn is_shown(map: Plane, footprint: Flags, layout: Layout) -> Bool {
  map.rows == layout.rows and map.columns == layout.columns and every row in 0..layout.rows {
    every column in 0..layout.columns {
      map.is_set(row, column) == unrolled_flag(footprint, layout, row, column)
    }
  }
}
