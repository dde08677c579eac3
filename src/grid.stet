// What a field says about its own points: GRIB2's section 3, with template 3.0.
import ./angles { Angle, Latitude, degree, full_turn, pole, tolerance }
import ./lattice { Lattice, Side }
import ./layout { Index, Layout, Scan, Window }
import ./refusal { Refusal }

// Offsets in the section. The standard's octet numbers are one higher.
const source_at = 5
const points_at = 6
const row_list_at = 10
const template_at = 12
const columns_at = 30
const rows_at = 34
const basic_angle_at = 38
const subdivisions_at = 42
const first_latitude_at = 46
const first_longitude_at = 50
const flags_at = 54
const last_latitude_at = 55
const last_longitude_at = 59
const column_spacing_at = 63
const row_spacing_at = 67
const scanning_mode_at = 71
const section_size = 72

const has_column_spacing: u8 = 0x20
const has_row_spacing: u8 = 0x10
const staggered_modes: u8 = 0x0f
const sign_bit: u32 = 1 << 31
const missing: u32 = 0xffff_ffff

// The layout's rows and columns are those of the lattice.
pub data Grid { lattice: Lattice, layout: Layout }
  where lattice.rows == layout.rows, lattice.columns == layout.columns, layout.first_column == 0

// If the section could describe two grids, it takes the one with the mask's number of longitudes.
pub fn read(section: [u8], mask_columns: Side? = none) -> Grid {
  // The octets are numbered here as in the standard.
  claim if succeeds {
    section.size == 72
      and result.layout.stored_columns() == octets(section, 31)
      and result.layout.rows == octets(section, 35)
      and result.layout.scan.mode() == section[71]
  }

  // If the angles are in millionths, the grid begins exactly at the section's first point.
  claim if succeeds and section.size == 72 and octets(section, 39) == 0 {
    on_globe(angle_in(section, 47))
        == (if section[71] & 0x40 == 0 { result.lattice.north } else { result.lattice.south })
      and angle_in(section, 51).floor_mod(360_000_000) == result.lattice.origin
  }

  // It's never taken for a regular grid that it isn't. Its other corner and its spacings are that
  // grid's, though an alternating scan may end on the side where it began.
  claim if succeeds {
    section.size == 72 and section[10] == 0 and section[12] == 0 and section[13] == 0
  }

  claim if succeeds and section.size == 72 and octets(section, 39) == 0 {
    has_columns(
      section, result.layout.scan, result.layout.rows, result.layout.columns,
      result.layout.repeats_edge,
    ) and has_rows(section, result)
  }

  check_kind(section)
  read_with_scan(section, Scan.from_mode(section[scanning_mode_at]), mask_columns)
}

spec fn has_columns(
  section: [u8],
  scan: Scan,
  rows: Int,
  columns: Int,
  repeats_edge: Bool,
) -> Bool {
  opaque

  require section.size == 72, columns > 0

  spacing = 360_000_000 / columns
  step = if scan.westward { -spacing } else { spacing }
  (first, last) = (angle_in(section, 51), angle_in(section, 60))
  turns_back = scan.alternating and not scan.by_columns and rows % 2 == 0
  ends_rightly = ((repeats_edge or turns_back) and (last - first + 2).floor_mod(360_000_000) <= 4)
    or (not repeats_edge and (last + step - first + 2).floor_mod(360_000_000) <= 4)
  ends_rightly and allows_spacing(section, 64, 0x20, spacing)
}

spec fn has_rows(section: [u8], found: Grid) -> Bool {
  require section.size == 72

  (scan, points) = (found.layout.scan, found.lattice)
  turns_back = scan.alternating and scan.by_columns and found.layout.stored_columns() % 2 == 0
  (first, last) = (on_globe(angle_in(section, 47)), on_globe(angle_in(section, 56)))
  ends_rightly = last == (if scan.northward { points.north } else { points.south })
    or (turns_back and last == first)
  ends_rightly
    and allows_spacing(section, 68, 0x10, (points.north - points.south) / (points.rows - 1))
}

// Whether the spacing at an octet is close to this one, or isn't given.
spec fn allows_spacing(section: [u8], octet: Int, flag: u8, spacing: Int) -> Bool {
  require section.size == 72, 1 <= octet <= 69

  section[54] & flag == 0
    or octets(section, octet) == 0xffff_ffff
    or -2 <= angle_in(section, octet) - spacing <= 2
}

// For a description whose corners and scanning mode disagree on which way it runs. Returns the grid
// that the corners describe, if there is one, but with the scanning mode's directions.
pub fn read_by_corners(section: [u8], mask_columns: Side) -> Grid? {
  check_kind(section) catch Refusal(_) { return none }
  scan = Scan.from_mode(section[scanning_mode_at])
  for (westward, northward) in [(false, false), (false, true), (true, false), (true, true)] {
    found = read_with_scan(
      section,
      Scan { ..scan, westward, northward },
      mask_columns,
    ) catch Refusal(_) {
      continue
    }

    return Grid { ..found, layout: Layout { ..found.layout, scan } }
  }

  none
}

fn read_with_scan(section: [u8], scan: Scan, mask_columns: Side?) -> Grid {
  stored_columns = Side.of(section.load_be32(columns_at)) else fail Refusal.not_global
  row_count = section.load_be32(rows_at)
  rows = Side.of(row_count) else fail Refusal.unsupported("a row count of {row_count}")
  if rows * stored_columns != section.load_be32(points_at) {
    fail Refusal.damaged("the number of points isn't rows times columns")
  }

  (north, south) = read_latitudes(section, scan, rows, stored_columns)
  repeats_edge = is_edge_repeated(section, scan, rows, stored_columns, mask_columns)
  columns = Side.of(stored_columns - Int(repeats_edge)) else fail Refusal.not_global
  origin = angles.eastward(0, read_angle(section, first_longitude_at))
  Grid {
    lattice: Lattice { rows, columns, north, south, origin },
    layout: Layout { rows, columns, repeats_edge, scan },
  }
}

// Refuses all but a regular grid of latitudes and longitudes.
fn check_kind(section: [u8]) {
  template = section.be16(template_at) else fail Refusal.damaged("section 3 is too short")
  if section[source_at] != 0 {
    fail Refusal.unsupported("a grid that's defined outside the file")
  }

  if template != 0 {
    fail Refusal.needs_interpolation(
      "grid template 3.{template} isn't a regular latitude-longitude grid"
    )
  }

  if section[row_list_at] != 0 {
    fail Refusal.needs_interpolation("its rows differ in length")
  }

  if section.size != section_size { fail Refusal.damaged("section 3 has the wrong size") }
  if (section[scanning_mode_at] & staggered_modes) != 0 {
    fail Refusal.needs_interpolation("its points are staggered")
  }
}

// An alternating scan of an even number of lines ends on the side where it began. Some writers give
// that as the last point, and others the opposite corner.
fn ends_on_first_side(scan: Scan, lines: Int) -> Bool { scan.alternating and lines % 2 == 0 }

// Returns the latitudes of the northernmost and southernmost rows.
fn read_latitudes(
  section: [u8],
  scan: Scan,
  rows: Side,
  stored_columns: Side,
) -> (Latitude, Latitude) {
  first = to_latitude(read_angle(section, first_latitude_at))
  var last = to_latitude(read_angle(section, last_latitude_at))
  if read_spacing(section, row_spacing_at, has_row_spacing) is some(spacing) {
    if last == first and scan.by_columns and ends_on_first_side(scan, stored_columns) {
      height = angles.steps(spacing, rows - 1)
      last = to_latitude(if scan.northward { first + height } else { first - height })
    }

    if not angles.is_close(spacing, (last - first).abs() / (rows - 1)) {
      fail Refusal.damaged("the row spacing doesn't match the first and last latitudes")
    }
  }

  (north, south) = if scan.northward { (last, first) } else { (first, last) }
  if north <= south {
    fail Refusal.damaged("the latitudes don't run the way the scanning mode says")
  }

  (north, south)
}

fn to_latitude(angle: Int) -> Latitude {
  claim if succeeds { result == on_globe(angle) }

  if angle.abs() > pole + tolerance { fail Refusal.damaged("a row lies beyond a pole") }
  angle.clamp(-pole, pole)
}

// An angle that's within two millionths of a degree beyond a pole is at that pole.
spec fn on_globe(angle: Int) -> Int {
  if 90_000_000 < angle <= 90_000_002 {
    90_000_000
  } else if -90_000_002 <= angle < -90_000_000 {
    -90_000_000
  } else {
    angle
  }
}

// Fails unless the columns go round the world, and end either on the first or a step short of it.
fn is_edge_repeated(
  section: [u8],
  scan: Scan,
  rows: Side,
  stored_columns: Side,
  mask_columns: Side?,
) -> Bool {
  claim if succeeds and section.size == 72 and octets(section, 39) == 0 {
    has_columns(section, scan, rows, stored_columns - Int(result), result)
  }

  first = read_angle(section, first_longitude_at)
  last = read_angle(section, last_longitude_at)
  spacing = read_spacing(section, column_spacing_at, has_column_spacing)
  ends_at_first = angles.is_same_meridian(first, last)
  may_repeat = ends_at_first and allows_columns(spacing, stored_columns - 1)

  step = (if scan.westward { -full_turn } else { full_turn }) / stored_columns
  returns_to_first = ends_at_first and not scan.by_columns and ends_on_first_side(scan, rows)
  closes = returns_to_first or angles.is_same_meridian(first, last + step)
  may_close = closes and allows_columns(spacing, stored_columns)
  if not (may_repeat or may_close) { fail Refusal.not_global }

  // A scan that winds back may be either, if its spacing is missing or too fine to tell.
  may_repeat and not (may_close and mask_columns == stored_columns)
}

fn allows_columns(spacing: Int?, columns: Int) -> Bool {
  if spacing is some(step) { angles.is_close(step, full_turn / columns) } else { true }
}

fn read_spacing(section: [u8], at: Int, flag: u8) -> Int? {
  if (section[flags_at] & flag) == 0 or section.load_be32(at) == missing { return none }
  read_angle(section, at)
}

// An angle has a sign bit, and counts millionths of a degree unless the section names a unit.
fn read_angle(section: [u8], at: Int) -> Int {
  claim if succeeds and section.size == 72 and octets(section, 39) == 0 {
    0 <= at <= 68 and result == angle_in(section, at + 1)
  }

  stored = section.load_be32(at)
  count = Int(stored & ~sign_bit)
  basic_angle = section.load_be32(basic_angle_at)
  subdivisions = section.load_be32(subdivisions_at)
  size = if basic_angle == 0 or basic_angle == missing {
    some(count)
  } else {
    parts = if subdivisions == 0 or subdivisions == missing { degree } else { Int(subdivisions) }
    count.mul_div(Int(basic_angle) * degree, parts, :half_up)
  }

  match size {
    some(angle) if angle <= 2 * full_turn => if (stored & sign_bit) == 0 { angle } else { -angle }
    else => fail Refusal.damaged("an angle is missing, or is more than two turns")
  }
}

// Where a field lies on a reference lattice. The layout's row 0 is the reference's row `top`.
pub data Placement { top: Index, layout: Layout }

// Fails unless the grid's points are those of some neighboring rows of the reference.
pub fn Grid.place_on(self, reference: Lattice) -> Placement {
  claim if succeeds {
    result.layout == Layout { ..@layout, first_column: result.layout.first_column }
      and @lattice.columns == reference.columns
      and result.top + @lattice.rows <= reference.rows
      and -2 <= reference.latitude(result.top) - @lattice.north <= 2
      and -2 <= reference.latitude(result.top + @lattice.rows - 1) - @lattice.south <= 2
      and (reference.longitude(result.layout.first_column) - @lattice.origin + 2).floor_mod(
        360_000_000
      ) <= 4
  }

  // Every grid that has those points is placed.
  claim every top in 0..=reference.rows - @lattice.rows {
    every column in 0..reference.columns {
      if @lattice.columns == reference.columns
          and -2 <= reference.latitude(top) - @lattice.north <= 2
          and -2 <= reference.latitude(top + @lattice.rows - 1) - @lattice.south <= 2
          and (reference.longitude(column) - @lattice.origin + 2).floor_mod(360_000_000) <= 4
          and reference.has_distinct_rows() {
        succeeds and result.top == top
      }
    }
  }

  if @lattice.columns != reference.columns {
    fail Refusal.needs_interpolation(
      "it has {@lattice.columns} longitudes and the mask has {reference.columns}"
    )
  }

  first_column = reference.column_at(@lattice.origin) else fail Refusal.needs_interpolation(
    "the mask has no column at {angles.longitude_text(@lattice.origin)}"
  )
  top = find_row(reference, @lattice.north)
  rows = find_row(reference, @lattice.south) - top + 1
  if rows != @lattice.rows {
    fail Refusal.needs_interpolation("it has {@lattice.rows} rows where the mask has {rows}")
  }

  Placement { top, layout: Layout { ..@layout, first_column } }
}

fn find_row(reference: Lattice, latitude: Latitude) -> Int {
  reference.row_at(latitude)
    else fail Refusal.needs_interpolation("the mask has no row at {angles.latitude_text(latitude)}")
}

// The number in the four octets from this one on.
spec fn octets(section: [u8], first: Int) -> Int {
  require 1 <= first <= section.size - 3

  section.load_be32(first - 1)
}

spec fn angle_in(section: [u8], first: Int) -> Int {
  require 1 <= first <= section.size - 3

  stored = octets(section, first)
  if stored < 0x8000_0000 { stored } else { 0x8000_0000 - stored }
}

// Returns a section for a window of the lattice, in the map's order. It keeps the original's shape
// of the Earth, and its flag for wind components.
pub fn describe(original: [u8], lattice: Lattice, window: Window) -> List<u8> {
  require original.size == section_size

  // The octets are numbered here as in the standard. The last column may be past Greenwich.
  claim result.size == 72
  claim octets(result, 7) == window.rows * window.columns
    and octets(result, 31) == window.columns
    and octets(result, 35) == window.rows
  claim angle_in(result, 47) == lattice.latitude(window.top)
    and angle_in(result, 51) == lattice.longitude(window.left)
    and angle_in(result, 56) == lattice.latitude(window.top + window.rows - 1)
    and angle_in(result, 60)
      == lattice.longitude((window.left + window.columns - 1) % lattice.columns)
  claim 2 * (angle_in(result, 64) * lattice.columns - 360_000_000).abs() <= lattice.columns
    and angle_in(result, 68) == lattice.north - lattice.latitude(1)

  // The angles are in millionths, both spacings are given, and the scanning mode is 0.
  claim octets(result, 39) == 0 and octets(result, 43) == 0xffff_ffff
  claim result[54] == original[54] | 0x30 and result[71] == 0
  claim every at in 0..30 { 6 <= at < 10 or result[at] == original[at] }

  var section = copy original
  section.store_be32(points_at, u32(window.rows * window.columns))
  section.store_be32(columns_at, u32(window.columns))
  section.store_be32(rows_at, u32(window.rows))
  section.store_be32(basic_angle_at, 0)
  section.store_be32(subdivisions_at, missing)
  section[flags_at] |= has_column_spacing | has_row_spacing
  section[scanning_mode_at] = Scan {}.mode()

  right = (window.left + window.columns - 1) % lattice.columns
  store_angle(edit section, first_latitude_at, lattice.latitude(window.top))
  store_angle(edit section, first_longitude_at, lattice.longitude(window.left))
  store_angle(edit section, last_latitude_at, lattice.latitude(window.top + window.rows - 1))
  store_angle(edit section, last_longitude_at, lattice.longitude(right))
  store_angle(edit section, column_spacing_at, lattice.column_spacing())
  store_angle(edit section, row_spacing_at, lattice.row_spacing())
  section
}

fn store_angle(edit section: [u8], at: Size, angle: Angle) {
  require at + 4 <= section.size
  claim angle_in(section, at + 1) == angle
  claim every other in 0..section.size {
    at <= other < at + 4 or section[other] == (old section)[other]
  }

  section.store_be32(at, if angle < 0 { u32(-angle) | sign_bit } else { u32(angle) })
}
