// What a field says about its own points: GRIB2's section 3, with template 3.0.
import ./angles { Allowance, Angle, Latitude, Longitude, degree, full_turn, pole, rounding }
import ./lattice { Lattice, Side }
import ./layout { Index, Layout, Scan, Window }
import ./refusal { Refusal }

// Offsets in the section. The standard's octet numbers are one higher.
const source_at = 5
const points_at = 6
const row_list_at = 10
const template_at = 12
const columns_at = 30
const rows_at = 34
const basic_angle_at = 38
const subdivisions_at = 42
const first_latitude_at = 46
const first_longitude_at = 50
const flags_at = 54
const last_latitude_at = 55
const last_longitude_at = 59
const column_spacing_at = 63
const row_spacing_at = 67
const scanning_mode_at = 71
const section_size = 72

const has_column_spacing: u8 = 0x20
const has_row_spacing: u8 = 0x10
const staggered_modes: u8 = 0x0f
const sign_bit: u32 = 1 << 31
const missing: u32 = 0xffff_ffff

// Where a description says that its rows and columns end. Its lattice may differ a little, since
// that stops at the poles, and spaces its columns evenly from the first.
pub data Ends { north: Angle, south: Angle, last_longitude: Longitude }

// The layout's rows and columns are those of the lattice.
pub data Grid { lattice: Lattice, layout: Layout, ends: Ends }
  where lattice.rows == layout.rows, lattice.columns == layout.columns, layout.first_column == 0

// If the section could describe two grids, it takes the one with the mask's number of longitudes.
pub fn read(section: [u8], mask_columns: Side? = none) -> Grid {
  // The octets are numbered here as in the standard.
  claim if succeeds {
    section.size == 72
      and result.layout.stored_columns() == octets(section, 31)
      and result.layout.rows == octets(section, 35)
      and result.layout.scan.mode() == section[71]
  }

  // If the angles are in millionths, the grid begins exactly at the section's first point.
  claim if succeeds and section.size == 72 and octets(section, 39) == 0 {
    angle_in(section, 47).clamp(-90_000_000, 90_000_000)
        == (if section[71] & 0x40 == 0 { result.lattice.north } else { result.lattice.south })
      and result.ends.south <= angle_in(section, 47) <= result.ends.north
      and result.ends.south <= angle_in(section, 56) <= result.ends.north
      and angle_in(section, 51).floor_mod(360_000_000) == result.lattice.origin
      and angle_in(section, 60).floor_mod(360_000_000) == result.ends.last_longitude
  }

  claim if succeeds {
    spec allowed =
      angles.allowance((result.ends.north - result.ends.south) / (result.lattice.rows - 1))
    result.lattice.north == min(result.ends.north, 90_000_000)
      and result.lattice.south == max(result.ends.south, -90_000_000)
      and result.ends.north - result.lattice.north <= allowed
      and result.lattice.south - result.ends.south <= allowed
  }

  // It's never taken for a regular grid that it isn't. Its other corner and its spacings are that
  // grid's, though an alternating scan may end on the side where it began.
  claim if succeeds {
    section.size == 72 and section[10] == 0 and section[12] == 0 and section[13] == 0
  }

  claim if succeeds and section.size == 72 and octets(section, 39) == 0 {
    has_columns(
      section, result.layout.scan, result.layout.rows, result.layout.columns,
      result.layout.repeats_edge,
    ) and has_rows(section, result)
  }

  check_kind(section)
  read_with_scan(section, Scan.from_mode(section[scanning_mode_at]), mask_columns)
}

spec fn has_columns(
  section: [u8],
  scan: Scan,
  rows: Int,
  columns: Int,
  repeats_edge: Bool,
) -> Bool {
  opaque

  require section.size == 72, columns > 0

  spacing = 360_000_000 / columns
  step = if scan.westward { -spacing } else { spacing }
  (first, last) = (angle_in(section, 51), angle_in(section, 60))
  turns_back = scan.alternating and not scan.by_columns and rows % 2 == 0
  allowed = angles.allowance(spacing)
  ends_rightly = ((repeats_edge or turns_back) and angles.are_within(first, last, allowed))
    or (not repeats_edge and angles.are_within(first, last + step, allowed))
  ends_rightly and allows_spacing(section, 64, 0x20, spacing, allowed)
}

spec fn has_rows(section: [u8], found: Grid) -> Bool {
  require section.size == 72

  (scan, points, ends) = (found.layout.scan, found.lattice, found.ends)
  turns_back = scan.alternating and scan.by_columns and found.layout.stored_columns() % 2 == 0
  first = angle_in(section, 47).clamp(-90_000_000, 90_000_000)
  last = angle_in(section, 56).clamp(-90_000_000, 90_000_000)
  ends_rightly = last == (if scan.northward { points.north } else { points.south })
    or (turns_back and last == first)
  allowed = angles.allowance((ends.north - ends.south) / (points.rows - 1))
  ends_rightly
    and allows_spacing(
      section,
      68,
      0x10,
      (points.north - points.south) / (points.rows - 1),
      allowed,
    )
}

// Whether the spacing at an octet is close to this one, or isn't given.
spec fn allows_spacing(section: [u8], octet: Int, flag: u8, spacing: Int, allowed: Int) -> Bool {
  require section.size == 72, 1 <= octet <= 69

  section[54] & flag == 0
    or octets(section, octet) == 0xffff_ffff
    or -allowed <= angle_in(section, octet) - spacing <= allowed
}

// For a description whose corners and scanning mode disagree on which way it runs. Returns the grid
// that the corners describe, if there is one, but with the scanning mode's directions.
pub fn read_by_corners(section: [u8], mask_columns: Side) -> Grid? {
  check_kind(section) catch Refusal(_) { return none }
  scan = Scan.from_mode(section[scanning_mode_at])
  for (westward, northward) in [(false, false), (false, true), (true, false), (true, true)] {
    found = read_with_scan(
      section,
      Scan { ..scan, westward, northward },
      mask_columns,
    ) catch Refusal(_) {
      continue
    }

    return Grid { ..found, layout: Layout { ..found.layout, scan } }
  }

  none
}

fn read_with_scan(section: [u8], scan: Scan, mask_columns: Side?) -> Grid {
  stored_columns = Side.of(section.load_be32(columns_at)) else fail Refusal.not_global
  row_count = section.load_be32(rows_at)
  rows = Side.of(row_count) else fail Refusal.unsupported("a row count of {row_count}")
  if rows * stored_columns != section.load_be32(points_at) {
    fail Refusal.damaged("the number of points isn't rows times columns")
  }

  (north, south) = read_latitudes(section, scan, rows, stored_columns)
  repeats_edge = is_edge_repeated(section, scan, rows, stored_columns, mask_columns)
  columns = Side.of(stored_columns - Int(repeats_edge)) else fail Refusal.not_global
  origin = angles.eastward(0, read_angle(section, first_longitude_at))
  last_longitude = angles.eastward(0, read_angle(section, last_longitude_at))
  Grid {
    lattice: Lattice { rows, columns, north: on_globe(north), south: on_globe(south), origin },
    layout: Layout { rows, columns, repeats_edge, scan },
    ends: Ends { north, south, last_longitude },
  }
}

// Refuses all but a regular grid of latitudes and longitudes.
fn check_kind(section: [u8]) {
  template = section.be16(template_at) else fail Refusal.damaged("section 3 is too short")
  if section[source_at] != 0 {
    fail Refusal.unsupported("a grid that's defined outside the file")
  }

  if template != 0 {
    fail Refusal.needs_interpolation(
      "grid template 3.{template} isn't a regular latitude-longitude grid"
    )
  }

  if section[row_list_at] != 0 {
    fail Refusal.needs_interpolation("its rows differ in length")
  }

  if section.size != section_size { fail Refusal.damaged("section 3 has the wrong size") }
  if (section[scanning_mode_at] & staggered_modes) != 0 {
    fail Refusal.needs_interpolation("its points are staggered")
  }
}

// An alternating scan of an even number of lines ends on the side where it began. Some writers give
// that as the last point, and others the opposite corner.
fn ends_on_first_side(scan: Scan, lines: Int) -> Bool { scan.alternating and lines % 2 == 0 }

// Returns the latitudes of the northernmost and southernmost rows, which may be just beyond a pole.
fn read_latitudes(section: [u8], scan: Scan, rows: Side, stored_columns: Side) -> (Angle, Angle) {
  first = read_angle(section, first_latitude_at)
  given_last = read_angle(section, last_latitude_at)
  spacing = read_spacing(section, row_spacing_at, has_row_spacing)
  var last = given_last
  if spacing is some(step)
      and on_globe(last) == on_globe(first)
      and scan.by_columns
      and ends_on_first_side(scan, stored_columns) {
    height = angles.steps(step, rows - 1)
    last = on_globe(first) + if scan.northward { height } else { -height }
  }

  (north, south) = (max(max(first, last), given_last), min(min(first, last), given_last))
  allowed = angles.allowance((north - south) / (rows - 1))
  if max(north, -south) > pole + allowed { fail Refusal.damaged("a row lies beyond a pole") }

  rise = on_globe(last) - on_globe(first)
  if spacing is some(step) and not angles.is_close(step, rise.abs() / (rows - 1), allowed) {
    fail Refusal.damaged("the row spacing doesn't match the first and last latitudes")
  }

  if rise == 0 or (rise > 0) != scan.northward {
    fail Refusal.damaged("the latitudes don't run the way the scanning mode says")
  }

  (north, south)
}

fn on_globe(latitude: Int) -> Latitude { latitude.clamp(-pole, pole) }

// Fails unless the columns go round the world, and end either on the first or a step short of it.
fn is_edge_repeated(
  section: [u8],
  scan: Scan,
  rows: Side,
  stored_columns: Side,
  mask_columns: Side?,
) -> Bool {
  claim if succeeds and section.size == 72 and octets(section, 39) == 0 {
    has_columns(section, scan, rows, stored_columns - Int(result), result)
  }

  given = Columns {
    first: read_angle(section, first_longitude_at),
    last: read_angle(section, last_longitude_at),
    spacing: read_spacing(section, column_spacing_at, has_column_spacing),
    stored: stored_columns,
    is_westward: scan.westward,
    may_wind_back: not scan.by_columns and ends_on_first_side(scan, rows),
  }

  may_repeat = given.may_repeat(angles.allowance(full_turn / (stored_columns - 1)))
  may_close = given.may_close(angles.allowance(full_turn / stored_columns))
  if not (may_repeat or may_close) { fail Refusal.not_global }
  if not (may_repeat and may_close) { return may_repeat }

  // A scan that winds back may be either, if its spacing is missing or too coarsely rounded to
  // tell. Where the mask doesn't decide, its angles may fit just one of the two closely.
  if mask_columns == stored_columns { return false }
  if mask_columns == stored_columns - 1 { return true }
  given.may_repeat(rounding) or not given.may_close(rounding)
}

// What a section says about its columns.
data Columns {
  first: Angle,
  last: Angle,
  spacing: Angle?,
  stored: Side,
  is_westward: Bool,
  may_wind_back: Bool,
}

// Whether the last could be the first again.
fn Columns.may_repeat(self, allowed: Allowance) -> Bool {
  angles.is_same_meridian(@first, @last, allowed) and @allows_count(@stored - 1, allowed)
}

// Whether they could go round the world with none repeated.
fn Columns.may_close(self, allowed: Allowance) -> Bool {
  closes = (@may_wind_back and angles.is_same_meridian(@first, @last, allowed))
    or angles.is_same_meridian(@first, @last + column_step(@stored, @is_westward), allowed)
  closes and @allows_count(@stored, allowed)
}

fn Columns.allows_count(self, count: Int, allowed: Allowance) -> Bool {
  if @spacing is some(step) { angles.is_close(step, full_turn / count, allowed) } else { true }
}

fn column_step(columns: Int, is_westward: Bool) -> Int {
  (if is_westward { -full_turn } else { full_turn }) / columns
}

fn read_spacing(section: [u8], at: Int, flag: u8) -> Int? {
  if (section[flags_at] & flag) == 0 or section.load_be32(at) == missing { return none }
  read_angle(section, at)
}

// An angle has a sign bit, and counts millionths of a degree unless the section names a unit.
fn read_angle(section: [u8], at: Int) -> Int {
  claim if succeeds and section.size == 72 and octets(section, 39) == 0 {
    0 <= at <= 68 and result == angle_in(section, at + 1)
  }

  stored = section.load_be32(at)
  count = Int(stored & ~sign_bit)
  basic_angle = section.load_be32(basic_angle_at)
  subdivisions = section.load_be32(subdivisions_at)
  size = if basic_angle == 0 or basic_angle == missing {
    some(count)
  } else {
    parts = if subdivisions == 0 or subdivisions == missing { degree } else { Int(subdivisions) }
    count.mul_div(Int(basic_angle) * degree, parts, :half_up)
  }

  match size {
    some(angle) if angle <= 2 * full_turn => if (stored & sign_bit) == 0 { angle } else { -angle }
    else => fail Refusal.damaged("an angle is missing, or is more than two turns")
  }
}

// Where a field lies on a reference lattice. The layout's row 0 is the reference's row `top`.
pub data Placement { top: Index, layout: Layout }

// Fails unless the grid's points are those of some neighboring rows of the reference.
pub fn Grid.place_on(self, reference: Lattice) -> Placement {
  claim if succeeds {
    result.layout == Layout { ..@layout, first_column: result.layout.first_column }
      and @lattice.columns == reference.columns
      and result.top + @lattice.rows <= reference.rows
      and reference.is_row_at(result.top, @lattice.north)
      and reference.is_row_at(result.top + @lattice.rows - 1, @lattice.south)
      and reference.is_column_at(result.layout.first_column, @lattice.origin)
  }

  // So are the ends that it gives, unless rounding to millionths explains every difference.
  claim if succeeds {
    @ends_on(reference, result.top) or @is_only_rounded(reference, result)
  }

  // Every grid that has those points is placed.
  claim every top in 0..=reference.rows - @lattice.rows {
    every column in 0..reference.columns {
      if @lattice.columns == reference.columns
          and reference.is_row_at(top, @lattice.north)
          and reference.is_row_at(top + @lattice.rows - 1, @lattice.south)
          and reference.is_column_at(column, @lattice.origin)
          and @ends_on(reference, top)
          and reference.has_distinct_rows() {
        succeeds and result.top == top
      }
    }
  }

  if @lattice.columns != reference.columns {
    fail Refusal.needs_interpolation(
      "it has {@lattice.columns} longitudes and the mask has {reference.columns}"
    )
  }

  first_column = find_column(reference, @lattice.origin)
  top = find_row(reference, @lattice.north)
  rows = find_row(reference, @lattice.south) - top + 1
  if rows != @lattice.rows {
    fail Refusal.needs_interpolation("it has {@lattice.rows} rows where the mask has {rows}")
  }

  // An end may be a little off the grid's own lattice, and that off the mask's, which adds up.
  placement = Placement { top, layout: Layout { ..@layout, first_column } }
  if not @is_only_rounded(reference, placement) {
    _ = find_column(reference, @ends.last_longitude)
    for (row, latitude) in [(top, @ends.north), (top + rows - 1, @ends.south)] {
      if not angles.is_close(reference.latitude(row), latitude, reference.row_allowance()) {
        fail no_row(latitude)
      }
    }
  }

  placement
}

spec fn Grid.ends_on(self, reference: Lattice, top: Int) -> Bool {
  reference.is_row_at(top, @ends.north)
    and reference.is_row_at(top + @lattice.rows - 1, @ends.south)
    and any column in 0..reference.columns { reference.is_column_at(column, @ends.last_longitude) }
}

// Whether the ends are on the grid's lattice, and that on the reference, each to within rounding.
// Under about 70 m between points, the two together can be more than the allowance.
fn Grid.is_only_rounded(self, reference: Lattice, placement: Placement) -> Bool {
  (origin, last) = (@lattice.origin, @ends.last_longitude)
  step = column_step(@lattice.columns, @layout.scan.westward)
  angles.is_close(@ends.north, @lattice.north, rounding)
    and angles.is_close(@ends.south, @lattice.south, rounding)
    and (angles.is_same_meridian(origin, last, rounding)
      or angles.is_same_meridian(origin, last + step, rounding))
    and angles.is_close(@lattice.north, reference.latitude(placement.top), rounding)
    and angles.is_close(
      @lattice.south,
      reference.latitude(placement.top + @lattice.rows - 1),
      rounding,
    )
    and angles.is_same_meridian(
      origin,
      reference.longitude(placement.layout.first_column),
      rounding,
    )
}

fn find_column(reference: Lattice, longitude: Longitude) -> Int {
  reference.column_at(longitude) else fail Refusal.needs_interpolation(
    "the mask has no column at {angles.longitude_text(longitude)}"
  )
}

fn find_row(reference: Lattice, latitude: Latitude) -> Int {
  reference.row_at(latitude) else fail no_row(latitude)
}

fn no_row(latitude: Angle) -> Refusal {
  :needs_interpolation("the mask has no row at {angles.latitude_text(latitude)}")
}

// The number in the four octets from this one on.
spec fn octets(section: [u8], first: Int) -> Int {
  require 1 <= first <= section.size - 3

  section.load_be32(first - 1)
}

spec fn angle_in(section: [u8], first: Int) -> Int {
  require 1 <= first <= section.size - 3

  stored = octets(section, first)
  if stored < 0x8000_0000 { stored } else { 0x8000_0000 - stored }
}

// Returns a section for a window of the lattice, in the map's order. It keeps the original's shape
// of the Earth, and its flag for wind components.
pub fn describe(original: [u8], lattice: Lattice, window: Window) -> List<u8> {
  require original.size == section_size

  // The octets are numbered here as in the standard. The last column may be past Greenwich.
  claim result.size == 72
  claim octets(result, 7) == window.rows * window.columns
    and octets(result, 31) == window.columns
    and octets(result, 35) == window.rows
  claim angle_in(result, 47) == lattice.latitude(window.top)
    and angle_in(result, 51) == lattice.longitude(window.left)
    and angle_in(result, 56) == lattice.latitude(window.top + window.rows - 1)
    and angle_in(result, 60)
      == lattice.longitude((window.left + window.columns - 1) % lattice.columns)
  claim 2 * (angle_in(result, 64) * lattice.columns - 360_000_000).abs() <= lattice.columns
    and angle_in(result, 68) == lattice.north - lattice.latitude(1)

  // The angles are in millionths, both spacings are given, and the scanning mode is 0.
  claim octets(result, 39) == 0 and octets(result, 43) == 0xffff_ffff
  claim result[54] == original[54] | 0x30 and result[71] == 0
  claim every at in 0..30 { 6 <= at < 10 or result[at] == original[at] }

  var section = copy original
  section.store_be32(points_at, u32(window.rows * window.columns))
  section.store_be32(columns_at, u32(window.columns))
  section.store_be32(rows_at, u32(window.rows))
  section.store_be32(basic_angle_at, 0)
  section.store_be32(subdivisions_at, missing)
  section[flags_at] |= has_column_spacing | has_row_spacing
  section[scanning_mode_at] = Scan {}.mode()

  right = (window.left + window.columns - 1) % lattice.columns
  store_angle(edit section, first_latitude_at, lattice.latitude(window.top))
  store_angle(edit section, first_longitude_at, lattice.longitude(window.left))
  store_angle(edit section, last_latitude_at, lattice.latitude(window.top + window.rows - 1))
  store_angle(edit section, last_longitude_at, lattice.longitude(right))
  store_angle(edit section, column_spacing_at, lattice.column_spacing())
  store_angle(edit section, row_spacing_at, lattice.row_spacing())
  section
}

fn store_angle(edit section: [u8], at: Size, angle: Angle) {
  require at + 4 <= section.size
  claim angle_in(section, at + 1) == angle
  claim every other in 0..section.size {
    at <= other < at + 4 or section[other] == (old section)[other]
  }

  section.store_be32(at, if angle < 0 { u32(-angle) | sign_bit } else { u32(angle) })
}
