import ./encoders { Encoded, Grouping, Rice, framed }
import ./memory
import ./samples { Header, Order, Sample, is_land, section }

fn points(map: Chart) -> List<u8> {
  List.filled_by(map.rows * 36, i => u8(map.word(i / 36, i % 36) >> 63))
}

fn land(sample: Sample) -> List<u8> { points(memory.read_mask(sample.message()).land) }

test "a mask may be in any order, have fractions, or leave out the sea" {
  expected = points(memory.read_mask(Order {}.mask()).land)
  expect expected == List.filled_by(19 * 36, i => u8(Int(is_land(90 - i / 36 * 10, i % 36 * 10))))
  expect points(memory.read_mask(Order { mode: 0xf0, repeats_edge: true }.mask()).land) == expected

  percents = Order {}.sample((north, east) => if is_land(north, east) { 50 } else { 49 })
  expect land(Sample { ..percents, decimal_scale: 2 }) == expected
  expect land(Order {}.sample((north, east) => if is_land(north, east) { 1 } else { none }))
    == expected
}

test "a mask is one field with both land and sea" {
  level = u64(each(0, 1))
  flat = Order {}.sample((_, _) => level)
  expect land(flat) fails :not_a_mask("it has no coastline")
  expect land(Sample { ..flat, width: 0 }) fails :not_a_mask("it has no coastline")
  expect memory.read_mask(Order {}.mask() + Order {}.mask()) fails :not_a_mask(_)
  expect land(Order { repeats_edge: true }.sample((_, east) => u64(east))) fails :edge_conflict(_)
}

test "a mask's bitmap can't be kept outside its file" {
  message = Order {}.mask().replace(section(6, [255]), section(6, [7]))
  expect memory.read_mask(message) fails :unsupported("a bitmap that's kept outside the file")
}

test "a compressed mask isn't expanded to billions of points that its data don't have" {
  header = Header {
    columns: 72_000,
    rows: 36_001,
    last: (-90_000, 359_995),
    first: (90_000, 0),
    spacing: 5,
    scale: 1000,
  }

  (huge, count) = (Sample { header, codes: [] }, u32(72_000 * 36_001))
  expect memory.read_mask(framed(huge, Rice { width: 0 }.encode([]), count)) fails :not_a_mask(
    "it has no coastline"
  )

  encoded = each(Rice { width: 32 }.encode([0, 1]), Grouping { order: 2 }.encode([0, 1]))
  expect memory.read_mask(framed(huge, encoded, count)) fails :damaged(
    "its compressed values are damaged"
  )
}

test "the points near an island wrap round the world, and stop only at the mask's own rows" {
  (north, east) = (each(90, 80, 0, -90), each(0, 10, 350))
  (top, rows) = each((0, 19), (1, 8), (10, 8))
  mask = memory.read_mask(Order {}.sample((y, x) => u64(Int(y == north and x == east))).message())
  expect points(mask.land.widened(top, rows)) == List.filled_by(rows * 36, i => {
    (y, x) = (90 - (top + i / 36) * 10, i % 36 * 10)
    u8(Int((y - north).abs() <= 10 and (x - east).abs() is 0 | 10 | 350))
  })
}
