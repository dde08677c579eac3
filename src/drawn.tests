// Draws masks and fields of many sizes, and compares what becomes of them with the plain version.
import random
import sim
import ./any
import ./encoders { any_compressed }
import ./layout { Layout, Scan }
import ./plain
import ./refusal { Refusal }
import ./region { Region }
import ./memory { Aligned }
import ./samples { Header, Sample }

// A mask whose rows are a degree apart from 90N, and whose first column is at Greenwich.
data World { rows: Int, columns: Int, land: List<Bool> }

// Returns a flag for each point, which is set inside any of some boxes.
fn any_boxes(rows: Int, columns: Int, count: Int, share: Int) -> List<Bool> {
  var inside = List.filled(rows * columns, false)
  for _ in 0..count {
    (top, left, width) = (Sim.below(rows), Sim.below(columns), 1 + Sim.below(columns / share + 1))
    for row in top..min(top + 1 + Sim.below(rows), rows) {
      for column in left..left + width { inside[row * columns + column % columns] = true }
    }
  }

  inside
}

// The sizes lie around those of a word and of a tile.
fn any_world() -> World {
  (rows, columns) =
    sim.one_of([(2, 4), (3, 250), (9, 64), (12, 150), (20, 128), (33, 40), (64, 12), (70, 72)])
  var land = any_boxes(rows, columns, 2 + Sim.below(10), 5)
  (land[0], land[1]) = (true, false)
  World { rows, columns, land }
}

fn World.header(self, top: Int, layout: Layout) -> Header {
  (north, south) = ((90 - top) * 1000, (91 - top - layout.rows) * 1000)
  (first, last) = if layout.scan.northward { (south, north) } else { (north, south) }
  steps = (layout.stored_columns() - 1) * if layout.scan.westward { -1 } else { 1 }
  longitude = (layout.first_column + steps).floor_mod(@columns) * 3_600_000 / @columns
  Header {
    columns: layout.stored_columns(),
    rows: layout.rows,
    first: (10 * first, layout.first_column * 3_600_000 / @columns),
    last: (10 * last, longitude),
    spacing: none,
    mode: layout.scan.mode(),
    scale: 100,
  }
}

// Returns a map's items in a file's order.
fn stored<T: Plain>(map: [T], layout: Layout) -> List<T> {
  line_size = if layout.scan.by_columns { layout.rows } else { layout.stored_columns() }
  List.filled_by(layout.stored_size(), i => {
    line = i / line_size
    step = if layout.is_backward(line) { line_size - 1 - i % line_size } else { i % line_size }
    (down, across) = if layout.scan.by_columns { (step, line) } else { (line, step) }
    column = layout.first_column + if layout.scan.westward { -across } else { across }
    map[layout.stored_row(down) * layout.columns + column.floor_mod(layout.columns)]
  })
}

fn World.mask(self) -> Sample {
  layout = Layout {
    rows: @rows,
    columns: @columns,
    repeats_edge: Sim.below(2) == 0,
    scan: any.scan(),
  }

  (land, sea, width) = sim.one_of([(1, 0, 1), (5, 4, 7), (0x3f00_0000, 0x7fc0_0000, 32)])
  gap: u64? = if Sim.below(3) == 0 { none } else { u64(sea) }
  Sample {
    header: @header(0, layout),
    codes: stored(@land, layout).map(is_land => if is_land { u64(land) } else { gap }),
    width: u8(width),
    is_float: width == 32,
    decimal_scale: u8(Int(width == 7)),
  }
}

type Cover = everywhere | land | ragged_land | crop | sea | ragged_sea | speckle

fn World.any_footprint(self, edit rng: random.Rng) -> List<Bool> {
  cover = sim.one_of(Cover.all)
  farms = any_boxes(@rows, @columns, 4, 2)
  List.filled_by(@land.size, i => {
    is_ragged = @land[i] != @land[(i + 1) % @land.size] and rng.below(3) == 0
    match cover {
      :everywhere => true
      :land => @land[i]
      :ragged_land => @land[i] != is_ragged
      :crop => farms[i] and (@land[i] or is_ragged)
      :sea => not @land[i]
      :ragged_sea => @land[i] == is_ragged
      :speckle => rng.below(if @land[i] { 2 } else { 5 }) == 0
    }
  })
}

fn World.any_field(self, edit rng: random.Rng) -> Sample {
  top = if Sim.below(2) == 0 { 0 } else { Sim.below(@rows - 1) }
  layout = Layout {
    rows: if Sim.below(2) == 0 { @rows - top } else { 2 + Sim.below(@rows - top - 1) },
    columns: @columns,
    first_column: Sim.below(@columns),
    repeats_edge: Sim.below(3) == 0,
    scan: any.scan(),
  }

  is_float = Sim.below(4) == 0
  width = if is_float { sim.one_of([32, 32, 64]) } else { Sim.below(sim.one_of([25, 33, 57])) }
  all_ones = if width == 0 { u64(0) } else { ~u64(0) >> (64 - width) }
  gap: u64? = sim.one_of([none, none, some(u64(0)), some(all_ones)])

  // Some fields have another kind of gap in some boxes.
  other_gap: u64? = sim.one_of([none, some(all_ones), some(all_ones - (all_ones >> 1))])
  left_out = any_boxes(@rows, @columns, sim.one_of([0, 0, 2, 6]), 1)
  has_value = @any_footprint(edit rng)
  map = List.filled_by(has_value.size, i => {
    code = (u64(rng.below(1 << 32)) << 32 | u64(rng.below(1 << 32))) & all_ones
    if left_out[i] { other_gap } else if has_value[i] { code >> (2 * Int(is_float)) } else { gap }
  })

  var codes = stored(map[top * @columns..], layout)
  if Sim.below(8) == 0 { codes[codes.size - 1] = sim.one_of([none, some(u64(0))]) }
  described = match Sim.below(7) {
    0 => Layout { ..layout, scan: any.scan(), first_column: Sim.below(@columns) }
    1 => Layout { ..layout, first_column: (layout.first_column + 1 + Sim.below(3)) % @columns }
    2 => Layout { ..layout, scan: Scan { ..layout.scan, northward: not layout.scan.northward } }
    else => layout
  }

  described_top = if Sim.below(3) == 0 { Sim.below(@rows - layout.rows + 1) } else { top }
  Sample {
    header: @header(described_top, described),
    codes,
    width: u8(width),
    is_float,
    discipline: u8(2 * Sim.below(2)),
  }
}

fn World.any_region(self) -> Region {
  if Sim.below(3) == 0 { return region.world }
  north = 90 - Sim.below(@rows / 2)
  Region.read("{north},{Sim.below(360)},{north - Sim.below(@rows)},{Sim.below(360)}")
    else panic("that's a region")
}

type Outcome = written(Aligned) | rejected(Refusal)

fn outcome(run: fn() -> Aligned fails Refusal) -> Outcome {
  :written(run() catch refusal { return :rejected(refusal) })
}

test "every output and every report is the plain version's" (seed: u32) {
  set_time_limit(120s)
  var rng = random.new(seed)
  world = any_world()
  (mask, field, area) =
    (world.mask().message(), world.any_field(edit rng).message(), world.any_region())
  expect outcome(() => memory.aligned(field, memory.read_mask(mask), area, sim.one_of([
    1, 50, 4096,
  ]))) == outcome(() => plain.align(field, plain.Mask.read(mask), area))
}

// Returns a message that's compressed, if the sample can be, and the same in simple packing.
fn both_packings(sample: Sample) -> (List<u8>, List<u8>) {
  if sample.is_float or sample.width > 32 { return (sample.message(), sample.message()) }
  (message, simple) = any_compressed(sample)
  (message, simple.message())
}

test "a compressed field or mask fares as it would simply packed in the plain version" (seed: u32) {
  set_time_limit(120s)
  var rng = random.new(seed)
  world = any_world()
  (mask, simple_mask) = both_packings(world.mask())
  (field, simple_field) = both_packings(world.any_field(edit rng))
  area = world.any_region()
  expect outcome(() => memory.aligned(field, memory.read_mask(mask), area))
    == outcome(() => plain.align(simple_field, plain.Mask.read(simple_mask), area))
}
