import sim
import ./samples { Header }

const reference = Lattice {
  rows: 7,
  columns: 12,
  north: 90 * degree,
  south: -90 * degree,
  origin: 0,
}

fn placed(section: [u8]) -> Placement { read(section, reference.columns).place_on(reference) }

// The top row, the first column, and whether the edge is repeated.
fn place(header: Header) -> (Int, Int, Bool) {
  placement = placed(header.section())
  (placement.top, placement.layout.first_column, placement.layout.repeats_edge)
}

test "a grid may start anywhere, and run either way" {
  expect place(Header {}) == (0, 0, false)
  expect place(Header { first: (90, -180), last: (-90, 150) }) == (0, 6, false)
  expect place(Header { first: (90, 180), last: (-90, 510) }) == (0, 6, false)
  expect place(Header { first: (-90, 330), last: (90, 0), mode: 0xc0 }) == (0, 11, false)
  expect place(Header { rows: 4, first: (60, 0), last: (-30, 330) }) == (1, 0, false)
  expect place(Header { spacing: none }) == (0, 0, false)
  expect place(Header { scale: 12, unit: (1, 12) }) == (0, 0, false)
}

test "a repeated edge is noticed" {
  expect place(Header { columns: 13, last: (-90, each(0, 360)) }) == (0, 0, true)
  expect place(Header { columns: 13, first: (90, -180), last: (-90, 180), spacing: none })
    == (0, 6, true)
}

test "an alternating scan may give its true last point" {
  expect place(Header { rows: 6, last: (-60, each(0, 330)), mode: 0x10 }) == (0, 0, false)
  expect place(Header { rows: 6, columns: 13, last: (-60, 0), mode: 0x10 }) == (0, 0, true)
  expect place(Header { rows: 6, last: (-60, 0), spacing: none, mode: 0x10 }) == (0, 0, false)
  expect place(Header { rows: 6, columns: 13, last: (-60, 0), spacing: none, mode: 0x10 })
    == (0, 0, true)
  expect place(Header { last: (each(90, -90), 330), mode: 0x30 }) == (0, 0, false)
  expect place(Header { last: (-90, 0), mode: 0x10 }) fails :not_global
}

test "a grid whose points aren't the mask's is refused" {
  for header in [
    Header { first: (90, 15), last: (-90, 345) },
    Header { rows: 6, first: (75, 0), last: (-75, 330) },
    Header { rows: 4, spacing: none },
    Header { columns: 6, rows: 4, last: (-90, 300), spacing: 60 },
    Header { template: 40 },
    Header { mode: 0x08 },
  ] {
    expect place(header) fails :needs_interpolation(_)
  }

  expect place(Header { columns: 11, last: (-90, 300) }) fails :not_global
}

test "each of a grid's angles may be two millionths of a degree out, but not three" {
  // The offsets are those of the first and last points, and of the two spacings.
  (at, error) = (each(46, 50, 55, 59, 63, 67), each(-3, -2, 2, 3))
  (columns, east) = each((12, 360), (13, 390))
  var section = Header { columns, rows: 3, first: (60, 30), last: (0, east) }.section()
  angle = Int(section.load_be32(at)) + error
  section.store_be32(at, u32(if angle < 0 { (1 << 31) - angle } else { angle }))
  if error.abs() == 2 {
    expect placed(section) == Placement {
      top: 1,
      layout: Layout { rows: 3, columns: 12, first_column: 1, repeats_edge: columns == 13 },
    }
  } else {
    expect placed(section) fails :needs_interpolation(_) | :not_global | :damaged(_)
  }
}

test "a grid whose rows differ in length, or whose points are staggered, is refused" {
  (at, byte) = each((10, 2), (71, 1), (71, 2), (71, 4), (71, 8))
  var section = Header {}.section()
  section[at] = u8(byte)
  expect read(section) fails :needs_interpolation(_)
}

test "an angle in another unit is rounded to the nearest millionth" {
  thirds = Header { first: (270, 2), last: (-270, 992), spacing: 90, scale: 1, unit: (1, 3) }
  expect read(thirds.section()).lattice.origin == 666_667
}

test "a description that contradicts itself is refused" {
  expect place(Header { mode: 0x40 }) fails :damaged(_)
  expect place(Header { mode: 0x80 }) fails :not_global
  expect place(Header { spacing: 20 }) fails :damaged(_)
  expect place(Header { first: (120, 0), last: (-60, 330) }) fails :damaged(_)
  expect place(Header { unit: (4_000_000_000, 1) }) fails :damaged(_)
}

test "describes a window across Greenwich" {
  original = Header { mode: 0xf0, spacing: none, unit: (1, 12) }.section()
  expect describe(original, reference, Window { top: 2, rows: 3, left: 11, columns: 4 })
    == Header { columns: 4, rows: 3, first: (30, 330), last: (-30, 60) }.section()
}

test "a row may be rounded to just beyond a pole" {
  header = Header {
    first: (90_000_001, 0),
    last: (-90_000_002, 330_000_000),
    spacing: 30_000_000,
    scale: 1,
  }

  expect place(header) == (0, 0, false)
  expect place(Header { ..header, first: (90_000_003, 0) }) fails :damaged(_)
}

test "columns that wind back to the first row may have a rounded spacing" {
  thirds = Header {
    columns: 1080,
    rows: 541,
    first: (90_000_000, 0),
    last: (90_000_000, 359_666_667),
    spacing: 333_333,
    mode: 0x30,
    scale: 1,
  }

  expect read(thirds.section()).lattice.south == -90 * degree
}

test "every good description is placed, however its angles were rounded" (_run: u16) {
  per_degree = sim.one_of([1, 3, 4, 6, 10, 12, 24, 120])
  (all_rows, columns) = (180 * per_degree + 1, 360 * per_degree)
  top = sim.one_of([0, Sim.below(all_rows - 1)])
  layout = Layout {
    rows: all_rows - top - sim.one_of([0, Sim.below(all_rows - top - 1)]),
    columns,
    first_column: Sim.below(columns),
    repeats_edge: Sim.below(2) == 0,
    scan: Scan.from_mode(u8(16 * Sim.below(16))),
  }

  // The last point is the opposite corner, or the one that the scan really ends at.
  var (down, across) = (layout.rows - 1, layout.stored_columns() - 1)
  if layout.scan.alternating and Sim.below(2) == 0 {
    if layout.scan.by_columns and across % 2 == 1 { down = 0 }
    if not layout.scan.by_columns and down % 2 == 1 { across = 0 }
  }

  first_row = 90 * per_degree - top - if layout.scan.northward { layout.rows - 1 } else { 0 }
  last_row = first_row + if layout.scan.northward { down } else { -down }
  last_column = layout.first_column + if layout.scan.westward { -across } else { across }

  // Each angle is cut short, or rounded up, or that's done to a float that's a little too large.
  more = sim.one_of([0, per_degree - 1, per_degree])
  [north, west, south, east, spacing] = [
    first_row,
    layout.first_column,
    last_row,
    last_column % columns,
    1,
  ].map(steps => steps.sign() * ((steps.abs() * degree + more) / per_degree))
    else panic("there are five")
  header = Header {
    columns: layout.stored_columns(),
    rows: layout.rows,
    first: (north, west),
    last: (south, east),
    spacing,
    mode: layout.scan.mode(),
    scale: 1,
  }

  expect read(header.section(), columns).place_on(Lattice { ..reference, rows: all_rows, columns })
    == Placement { top, layout }
}

test "rows that wind back at one kilometer aren't taken to repeat their edge" {
  kilometers = Header {
    columns: 43200,
    rows: 2,
    first: (90_000_000, 0),
    last: (89_991_667, 0),
    spacing: 8333,
    mode: 0x10,
    scale: 1,
  }

  expect read(kilometers.section(), 43200).lattice.columns == 43200
}

test "a tenth of a degree may be kept in 32-bit floats, and a third in three decimals" {
  (per_degree, east, spacing) = each((10, 359_899_994, 100_000), (3, 359_666_667, 333_000))
  (rows, columns) = (180 * per_degree + 1, 360 * per_degree)
  header = Header { columns, rows, first: (pole, 0), last: (-pole, east), spacing, scale: 1 }
  expect read(header.section(), columns).place_on(Lattice { ..reference, rows, columns })
    == Placement { top: 0, layout: Layout { rows, columns } }
}
