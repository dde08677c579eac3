import sim
import ./samples { Header }

const reference = Lattice {
  rows: 7,
  columns: 12,
  north: 90 * degree,
  south: -90 * degree,
  origin: 0,
}

fn placed(section: [u8]) -> Placement { read(section, reference.columns).place_on(reference) }

// The top row, the first column, and whether the edge is repeated.
fn place(header: Header) -> (Int, Int, Bool) {
  placement = placed(header.section())
  (placement.top, placement.layout.first_column, placement.layout.repeats_edge)
}

test "a grid may start anywhere, and run either way" {
  expect place(Header {}) == (0, 0, false)
  expect place(Header { first: (90, -180), last: (-90, 150) }) == (0, 6, false)
  expect place(Header { first: (90, 180), last: (-90, 510) }) == (0, 6, false)
  expect place(Header { first: (-90, 330), last: (90, 0), mode: 0xc0 }) == (0, 11, false)
  expect place(Header { rows: 4, first: (60, 0), last: (-30, 330) }) == (1, 0, false)
  expect place(Header { spacing: none }) == (0, 0, false)
  expect place(Header { scale: 12, unit: (1, 12) }) == (0, 0, false)
}

test "a repeated edge is noticed" {
  expect place(Header { columns: 13, last: (-90, each(0, 360)) }) == (0, 0, true)
  expect place(Header { columns: 13, first: (90, -180), last: (-90, 180), spacing: none })
    == (0, 6, true)
}

test "an alternating scan may give its true last point" {
  expect place(Header { rows: 6, last: (-60, each(0, 330)), mode: 0x10 }) == (0, 0, false)
  expect place(Header { rows: 6, columns: 13, last: (-60, 0), mode: 0x10 }) == (0, 0, true)
  expect place(Header { rows: 6, last: (-60, 0), spacing: none, mode: 0x10 }) == (0, 0, false)
  expect place(Header { rows: 6, columns: 13, last: (-60, 0), spacing: none, mode: 0x10 })
    == (0, 0, true)
  expect place(Header { last: (each(90, -90), 330), mode: 0x30 }) == (0, 0, false)
  expect place(Header { last: (-90, 0), mode: 0x10 }) fails :not_global
}

test "a grid whose points aren't the mask's is refused" {
  for header in [
    Header { first: (90, 15), last: (-90, 345) },
    Header { rows: 6, first: (75, 0), last: (-75, 330) },
    Header { rows: 4, spacing: none },
    Header { columns: 6, rows: 4, last: (-90, 300), spacing: 60 },
    Header { template: 40 },
    Header { mode: 0x08 },
  ] {
    expect place(header) fails :needs_interpolation(_)
  }

  expect place(Header { columns: 11, last: (-90, 300) }) fails :not_global
}

test "each of a grid's angles may be a thousandth of a degree out, but no more" {
  // The offsets are those of the first and last points, and of the two spacings.
  (at, error) = (each(46, 50, 55, 59, 63, 67), each(-1001, -1000, -2, 2, 1000, 1001))
  (columns, east) = each((12, 360), (13, 390))
  var section = Header { columns, rows: 3, first: (60, 30), last: (0, east) }.section()
  angle = Int(section.load_be32(at)) + error
  section.store_be32(at, u32(if angle < 0 { (1 << 31) - angle } else { angle }))
  if error.abs() <= 1000 {
    expect placed(section) == Placement {
      top: 1,
      layout: Layout { rows: 3, columns: 12, first_column: 1, repeats_edge: columns == 13 },
    }
  } else {
    expect placed(section) fails :needs_interpolation(_) | :not_global | :damaged(_)
  }
}

test "a grid whose rows differ in length, or whose points are staggered, is refused" {
  (at, byte) = each((10, 2), (71, 1), (71, 2), (71, 4), (71, 8))
  var section = Header {}.section()
  section[at] = u8(byte)
  expect read(section) fails :needs_interpolation(_)
}

test "an angle in another unit is rounded to the nearest millionth" {
  thirds = Header { first: (270, 2), last: (-270, 992), spacing: 90, scale: 1, unit: (1, 3) }
  expect read(thirds.section()).lattice.origin == 666_667
}

test "a description that contradicts itself is refused" {
  expect place(Header { mode: 0x40 }) fails :damaged(_)
  expect place(Header { mode: 0x80 }) fails :not_global
  expect place(Header { spacing: 20 }) fails :damaged(_)
  expect place(Header { first: (120, 0), last: (-60, 330) }) fails :damaged(_)
  expect place(Header { unit: (4_000_000_000, 1) }) fails :damaged(_)
}

test "describes a window across Greenwich" {
  original = Header { mode: 0xf0, spacing: none, unit: (1, 12) }.section()
  expect describe(original, reference, Window { top: 2, rows: 3, left: 11, columns: 4 })
    == Header { columns: 4, rows: 3, first: (30, 330), last: (-30, 60) }.section()
}

test "a row may be rounded to just beyond a pole" {
  header = Header {
    first: (90_000_001, 0),
    last: (-90_000_002, 330_000_000),
    spacing: 30_000_000,
    scale: 1,
  }

  expect place(header) == (0, 0, false)
  expect place(Header { ..header, first: (90_001_000, 0) }) == (0, 0, false)
  expect place(Header { ..header, first: (90_001_001, 0) }) fails :damaged(_)
}

test "columns that wind back to the first row may have a rounded spacing" {
  thirds = Header {
    columns: 1080,
    rows: 541,
    first: (90_000_000, 0),
    last: (90_000_000, 359_666_667),
    spacing: 333_333,
    mode: 0x30,
    scale: 1,
  }

  expect read(thirds.section()).lattice.south == -90 * degree
}

// A grid on a mask's points. Its corners are counted in steps from the equator and Greenwich.
data Drawn { per_degree: Int, mask: Lattice, placement: Placement, corners: [Int; 4] }

fn any_grid() -> Drawn {
  per_degree = sim.one_of([1, 3, 4, 6, 10, 12, 24, 120])
  (all_rows, columns) = (180 * per_degree + 1, 360 * per_degree)
  top = sim.one_of([0, Sim.below(all_rows - 1)])
  layout = Layout {
    rows: all_rows - top - sim.one_of([0, Sim.below(all_rows - top - 1)]),
    columns,
    first_column: Sim.below(columns),
    repeats_edge: Sim.below(2) == 0,
    scan: Scan.from_mode(u8(16 * Sim.below(16))),
  }

  // The last point is the opposite corner, or the one that the scan really ends at.
  var (down, across) = (layout.rows - 1, layout.stored_columns() - 1)
  if layout.scan.alternating and Sim.below(2) == 0 {
    if layout.scan.by_columns and across % 2 == 1 { down = 0 }
    if not layout.scan.by_columns and down % 2 == 1 { across = 0 }
  }

  first_row = 90 * per_degree - top - if layout.scan.northward { layout.rows - 1 } else { 0 }
  last_row = first_row + if layout.scan.northward { down } else { -down }
  last_column = layout.first_column + if layout.scan.westward { -across } else { across }
  Drawn {
    per_degree,
    mask: Lattice { ..reference, rows: all_rows, columns },
    placement: Placement { top, layout },
    corners: [first_row, layout.first_column, last_row, last_column % columns],
  }
}

// Takes what's added to each angle before it's cut short, in parts of a millionth, and then the
// errors of the first point, the last point and the spacing, in millionths.
fn Drawn.header(self, more: Int, errors: [Int; 5]) -> Header {
  [north, west, south, east, spacing] = List.filled_by(5, i => {
    steps = @corners.get(i) else 1
    steps.sign() * ((steps.abs() * degree + more) / @per_degree) + errors[i]
  }) else panic("there are five")

  layout = @placement.layout
  Header {
    columns: layout.stored_columns(),
    rows: layout.rows,
    first: (north, west),
    last: (south, east),
    spacing,
    mode: layout.scan.mode(),
    scale: 1,
  }
}

fn Drawn.place(self, header: Header) -> Placement {
  read(header.section(), @mask.columns).place_on(@mask)
}

fn Drawn.allowance(self) -> Int { min(10_000 / @per_degree, 1000) }

test "every good description is placed, however its angles were rounded" (_run: u16) {
  drawn = any_grid()

  // Each angle is cut short, or rounded up, or that's done to a float that's a little too large.
  more = sim.one_of([0, drawn.per_degree - 1, drawn.per_degree])
  expect drawn.place(drawn.header(more, [0; 5])) == drawn.placement
}

test "a description is placed if its points or spacing are out by up to the allowance" (_run: u16) {
  drawn = any_grid()
  most = drawn.allowance()
  [north, east] = List.filled_by(2, _ => sim.one_of([-most, most, Sim.below(2 * most) - most]))
    else panic("there are two")

  // Rounding to millionths can add one to how far an angle is from another.
  (less_north, less_east) = (north - north.sign(), east - east.sign())

  // With only two rows, the whole error is in the grid's own spacing, and so in its allowance.
  last_north = if drawn.placement.layout.rows == 2 { less_north * 99 / 100 } else { less_north }

  // If the last latitude is the first again, only the spacing says where the rows end.
  has_both_ends = drawn.corners[0] != drawn.corners[2]
  errors = match Sim.below(3) {
    0 => if has_both_ends {
      [north, east, north, east, 0]
    } else {
      [less_north, east, less_north, east, 0]
    }
    1 => [0, 0, last_north * Int(has_both_ends), less_east, 0]
    else => [0, 0, 0, 0, less_east * Int(has_both_ends)]
  }

  expect drawn.place(drawn.header(drawn.per_degree / 2, errors)) == drawn.placement
}

test "a grid with a corner beyond the allowance is refused, however errors add up" (_run: u16) {
  var drawn = any_grid()
  most = drawn.allowance()

  // The mask may stop a little short of the poles.
  short = sim.one_of([0, most / 2, most])
  drawn.mask = Lattice { ..drawn.mask, north: pole - short, south: short - pole }
  errors = List.filled_by(4, _ => sim.one_of([0, most, most + 1, 2 * most - 1]))
  (north, east) = (sim.one_of([-1, 1]), sim.one_of([-1, 1]))
  header = drawn.header(drawn.per_degree / 2, [
    north * errors[0],
    east * errors[1],
    north * errors[2],
    east * errors[3],
    0,
  ])

  _ = drawn.place(header) catch Refusal(_) { return }
  for at, (latitude, longitude) in [header.first, header.last] {
    row = 90 * drawn.per_degree - drawn.corners[2 * at]
    column = drawn.corners[2 * at + 1].floor_mod(drawn.mask.columns)
    expect (latitude - drawn.mask.latitude(row)).abs() <= most
    expect (longitude - drawn.mask.longitude(column) + most).floor_mod(full_turn) <= 2 * most
  }
}

test "rows that wind back at one kilometer aren't taken to repeat their edge" {
  kilometers = Header {
    columns: 43200,
    rows: 2,
    first: (90_000_000, 0),
    last: (89_991_667, 0),
    spacing: 8333,
    mode: 0x10,
    scale: 1,
  }

  expect read(kilometers.section(), 43200).lattice.columns == 43200
}

test "a tenth of a degree may be kept in 32-bit floats, and a third in three decimals" {
  (per_degree, east, spacing) = each((10, 359_899_994, 100_000), (3, 359_666_667, 333_000))
  (rows, columns) = (180 * per_degree + 1, 360 * per_degree)
  header = Header { columns, rows, first: (pole, 0), last: (-pole, east), spacing, scale: 1 }
  expect read(header.section(), columns).place_on(Lattice { ..reference, rows, columns })
    == Placement { top: 0, layout: Layout { rows, columns } }
}

test "a mask whose rows wind back is read by its spacing, if that's close to just one count" {
  thirds = Header {
    columns: 1080,
    rows: 2,
    first: (90_000_000, 0),
    last: (89_666_667, 0),
    spacing: 333_333,
    mode: 0x10,
    scale: 1,
  }

  expect read(thirds.section()).lattice.columns == 1080
  expect read(Header { ..thirds, columns: 1081 }.section()).lattice.columns == 1080
  expect read(Header { ..thirds, columns: 1081, spacing: 333_000 }.section()).lattice.columns
    == 1080
  expect read(Header { ..thirds, spacing: 333_000 }.section(), 1080).lattice.columns == 1080
}

test "on the finest grids, two roundings may add up to more than the allowance" {
  mask = Lattice { rows: 3, columns: 1_200_000, north: pole - 2, south: pole - 602, origin: 0 }
  header = Header {
    columns: 1_200_000,
    rows: 3,
    first: (pole + 2, 2),
    last: (pole - 602, full_turn - 296),
    spacing: 300,
    scale: 1,
  }

  expect read(header.section()).place_on(mask).top == 0
  expect read(Header { ..header, first: (pole + 2, 3) }.section())
    .place_on(mask) fails :needs_interpolation(_)
}

test "a scan that winds back to a pole can't end further from the mask than the allowance" {
  mask = Lattice { ..reference, north: pole - 500, south: 500 - pole }
  header = Header {
    first: (pole, 0),
    last: (pole + 500, 330 * degree),
    spacing: 30 * degree,
    mode: 0x30,
    scale: 1,
  }

  expect read(header.section()).place_on(mask).top == 0
  expect read(Header { ..header, last: (pole + 501, 330 * degree) }.section())
    .place_on(mask) fails :needs_interpolation(_)
}
