import sim
import ./encoders { any_compressed }
import ./region { world }
import ./memory
import ./samples { Header, Order, Sample, any_order, is_land, label, land_label }

fn aligned(sample: Sample, area: Str = "90,0,-90,360", mask_order: Order = Order {}) -> List<u8> {
  memory.aligned(
    sample.message(),
    memory.read_mask(mask_order.mask()),
    Region.read(area) else panic("that's a region"),
  ).message
}

// The cutout whose first point is at this latitude and longitude.
fn cutout(north: Int, west: Int, rows: Int, columns: Int, code_at: fn(Int, Int) -> u64?) -> Sample {
  last = (north - 10 * (rows - 1), (west + 10 * (columns - 1)).floor_mod(360))
  Sample {
    header: Header { columns, rows, first: (north, west.floor_mod(360)), last, spacing: 10 },
    codes: List.filled_by(
      rows * columns,
      i => code_at(north - i / columns * 10, west + i % columns * 10),
    ),
  }
}

test "every value lands at its own place, in any order and region" (has_gaps: Bool) {
  order = any_order()
  width = u8(sim.one_of([10, 16, 24, 32, 41]))
  north = 90 - 10 * Sim.below(19)
  west = 10 * Sim.below(36) - 180
  rows = 1 + Sim.below((north + 100) / 10)
  columns = 1 + Sim.below(36)
  area = "{north},{west},{north - 10 * (rows - 1)},{(west + 10 * columns + 175) % 360 - 180}"

  input = order.sample((y, x) => if has_gaps { land_label(y, x) } else { label(y, x) })
  expected = cutout(north, west, rows, columns, (y, x) => if has_gaps {
    land_label(y, x)
  } else {
    label(y, x)
  })

  expect aligned(Sample { ..input, width }, area, any_order())
    == Sample { ..expected, width, forces_bitmap: has_gaps }.message()
}

test "all sixteen orders give one output, with the edge column once" {
  order = Order { mode: u8(16 * each(0..16)), start: -180, repeats_edge: each(false, true) }
  expect aligned(order.sample(label)) == Order {}.sample(label).message()
}

test "floats keep every bit, even NaNs and negative zero" {
  (width, top) = each((32, 0x7f80), (32, 0x8000), (64, 0xfff0), (64, 0x8000))
  high = u64(top) << (width - 16)
  input = Order { mode: 0xf0, start: 70 }.sample((y, x) => high | label(y, x))
  expected = Order {}.sample((y, x) => high | label(y, x))
  expect aligned(Sample { ..input, width: u8(width), is_float: true })
    == Sample { ..expected, width: u8(width), is_float: true }.message()
}

test "a field that stops short of the poles keeps its own rows" {
  input = Order { mode: 0x50, start: -180, north: 70, south: -60 }.sample(land_label)
  expect aligned(input) == cutout(70, 0, 14, 36, land_label).message()
  expect aligned(input, "-70,0,-90,360") fails Refusal.outside_region
  expect aligned(input, "9,1,1,9") fails Refusal.outside_region
}

test "a cutout keeps its borders when the mask's coordinates were cut short" {
  // This mask's first point is at 89.999999N 179.999999E.
  order = Order { start: 180 }
  header = Header {
    ..order.header(),
    first: (89_999_999, 179_999_999),
    last: (-89_999_999, 169_999_999),
    spacing: 10_000_000,
    scale: 1,
  }

  mask = Sample { ..order.sample((y, x) => u64(Int(is_land(y, x)))), header }.message()
  (area, rows, columns) = each(("70,110,60,-120", 2, 14), ("90,-180,-90,180", 19, 36))
  region = Region.read(area) else panic("that's a region")
  output = memory.aligned(order.sample(label).message(), memory.read_mask(mask), region).message
  expected =
    cutout(region.north / 1_000_000, region.west / 1_000_000, rows, columns, label).message()
  after_grid = expected.find_bytes("what it measures") else panic("that's section 4")
  expect output[after_grid..] == expected[after_grid..]
}

test "two values for one place are refused" {
  input = Order { repeats_edge: true }.sample((y, x) => u64(Int(y == -20 and x == 360)))
  expect aligned(input) fails Refusal.edge_conflict(-20_000_000)
}

test "a report gives the latitudes of a field that stops short of the poles" {
  (mode, first) = each((0x00, "70N"), (0x40, "50S"))
  actual = Order { mode: u8(mode), start: 90, north: 70, south: -50, repeats_edge: true }
  rolled = Sample { ..actual.sample(land_label), header: Order { ..actual, start: 0 }.header() }
  report = aligned(rolled) catch Refusal(refusal) { "{refusal}".into_bytes() }
  expect report.contains("starting at {first} 90E")
  expect aligned(
    actual.sample((y, x) => u64(Int(y == 30 and x == 450)))
  ) fails Refusal.edge_conflict(30_000_000)
}

test "a transposed field is held back, and not refused for its edges" {
  input = Order { mode: 0x20, repeats_edge: true }.sample(land_label)
  header = Order { repeats_edge: true }.header()
  expect aligned(Sample { ..input, header }) fails Refusal.wrong_orientation(_)
}

test "the sea may be marked by NaN, or in a land product by any one number" {
  (width, is_float, discipline, sea) = each(
    (32, true, 0, u64(0xffc0_0000)),
    (64, true, 0, u64(0x7ff0_0000_0000_0001)),
    (14, false, 2, u64(9999)),
    (14, false, 2, u64(0)),
  )
  filled = Order { start: 180 }.sample((y, x) => if is_land(y, x) { label(y, x) } else { sea })
  input = Sample { ..filled, width: u8(width), is_float, discipline: u8(discipline) }
  expect aligned(input) succeeds
  expect aligned(Sample { ..input, header: Order {}.header() }) fails Refusal.wrong_orientation(_)
}

const nan: u64 = 0x7fc0_0000
const negative_zero: u64 = 0x8000_0000

// Checks a land product of floats, both as it is and with its start wrongly given as Greenwich.
fn check_coasts_are_seen(order: Order, code_at: fn(Int, Int) -> u64?) {
  input = Sample { ..order.sample(code_at), width: 32, is_float: true, discipline: 2 }
  expect memory.aligned(input.message(), memory.read_mask(Order {}.mask()), world).is_confirmed

  rolled = Sample { ..input, header: Order { ..order, start: 0 }.header() }
  report = aligned(rolled) catch Refusal(refusal) { "{refusal}".into_bytes() }
  expect report.contains(" {order.start}E and running")
    and report.contains("(scanning mode {order.mode})")
}

fn land_or(sea: u64, latitude: Int, longitude: Int) -> u64 {
  if is_land(latitude, longitude) { 1 + label(latitude, longitude) } else { sea }
}

test "NaNs are still gaps when a number fills the sea" {
  check_coasts_are_seen(Order { start: 180 }, (y, x) => {
    if y >= 70 { nan } else if -40 <= y <= 30 { land_or(0, y, x) } else { 0 }
  })
}

test "a sea of zeros may have both signs, as when anomalies are multiplied by a mask" {
  check_coasts_are_seen(Order { start: 180 }, (y, x) => {
    land_or(if (y + x) % 60 < 30 { 0 } else { negative_zero }, y, x)
  })
}

test "a filler is found in rows that are mostly land" {
  check_coasts_are_seen(Order { mode: 0x40, start: 180, north: 70, south: 50 }, (y, x) => {
    land_or(9999, y, x)
  })
}

test "a filler is found when a bitmap leaves out the poles" {
  check_coasts_are_seen(Order { start: 180 }, (y, x) => {
    if -40 <= y <= 60 { land_or(9999, y, x) } else { none }
  })
}

test "a band of rows whose sea is filled isn't confirmed at every start" {
  check_coasts_are_seen(Order { start: 180, south: -60 }, (y, x) => {
    if 20 <= y <= 70 { land_or(9999, y, x) } else { none }
  })
}

test "a region whose sea is filled isn't moved to fit its outline" {
  check_coasts_are_seen(Order { start: 180 }, (y, x) => {
    if 10 <= y <= 70 and (x + 40) % 360 <= 170 { land_or(9999, y, x) } else { none }
  })
}

test "a scanning mode that contradicts the corners is corrected by the coastlines, or refused" {
  mode = u8(each(0x40, 0x80, 0xc0))
  header = Header { ..Order {}.header(), mode }
  expect aligned(Sample { ..Order {}.sample(land_label), header }) fails Refusal.wrong_orientation(
    _
  )
  expect aligned(Sample { ..Order {}.sample(label), header }) fails Refusal.damaged(_)
    | Refusal.not_global
  expect aligned(Sample { ..Order { mode }.sample(land_label), header }) fails Refusal.damaged(_)
    | Refusal.not_global
}

test "a damaged byte is refused or aligned, in a field or a mask" (new_byte: u8, is_float: Bool) {
  mask = memory.read_mask(Order {}.mask())
  var message =
    Sample { ..any_order().sample(land_label), width: 32, is_float, discipline: 2 }.message()
  message[Sim.below(170)] = new_byte  // That reaches into the bitmap.

  _ = memory.read_mask(message) catch Refusal(_) {}
  output = memory.aligned(message, mask, world) catch Refusal(_) { return }
  expect memory.fields(output.message).size == 1
}

test "a damaged byte anywhere in a compressed field or mask is refused or aligned" (new_byte: u8) {
  mask = memory.read_mask(Order {}.mask())
  var (message, _) = any_compressed(Sample { ..any_order().sample(land_label), discipline: 2 })
  packing = memory.fields(message)[0].representation
  at = if Sim.below(2) == 0 {
    packing.at + Sim.below(packing.size)
  } else {
    Sim.below(message.size)
  }

  message[at] = new_byte

  _ = memory.read_mask(message) catch Refusal(_) {}
  output = memory.aligned(message, mask, world) catch Refusal(_) { return }
  expect memory.fields(output.message).size == 1
}

test "a mode that contradicts the corners gets one report, compressed or not" (has_gaps: Bool) {
  mask = memory.read_mask(Order {}.mask())
  header = Header { ..Order {}.header(), mode: sim.one_of([0x40, 0x80, 0xc0]) }
  field = Order {}.sample((y, x) => if has_gaps { land_label(y, x) } else { label(y, x) })
  (message, simple) = any_compressed(Sample { ..field, header })
  expect memory.aligned(message, mask, world) fails Refusal(refusal)
    and memory.aligned(simple.message(), mask, world) fails Refusal(same)
    and refusal == same
}
