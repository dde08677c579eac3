// Builds GRIB2 for the tests, straight from the standard and with none of the program's code.
import sim

// A grid's description. By default it has points every 30 degrees, and counts in whole degrees.
pub data Header {
  columns: Int = 12,
  rows: Int = 7,
  first: (Int, Int) = (90, 0),  // A latitude and a longitude.
  last: (Int, Int) = (-90, 330),
  spacing: Int? = 30,
  mode: u8 = 0,
  template: u8 = 0,
  scale: Int = 1_000_000,  // What the angles above are multiplied by.
  unit: (u32, u32) = (0, 0xffff_ffff),
}

pub fn section(number: u8, body: [u8]) -> List<u8> {
  concat([u32(5 + body.size).be_bytes(), [number], body])
}

fn Header.angle(self, value: Int) -> [u8; 4] {
  u32(value.abs() * @scale + if value < 0 { 1 << 31 } else { 0 }).be_bytes()
}

pub fn Header.section(self) -> List<u8> {
  spacing = if @spacing is some(step) { @angle(step) } else { [u8(255); 4] }
  flags: u8 = if @spacing is none { 0 } else { 0x30 }
  section(3, concat([
    [0],
    u32(@columns * @rows).be_bytes(),
    [0, 0, 0, @template, 6],
    [u8(255); 15],
    u32(@columns).be_bytes(),
    u32(@rows).be_bytes(),
    @unit.0.be_bytes(),
    @unit.1.be_bytes(),
    @angle(@first.0),
    @angle(@first.1),
    [flags],
    @angle(@last.0),
    @angle(@last.1),
    spacing,
    spacing,
    [@mode],
  ]))
}

// A field whose codes are in the file's order. A gap is none.
pub data Sample {
  header: Header = Header {},
  codes: List<u64?>,
  width: u8 = 12,
  is_float: Bool = false,
  decimal_scale: u8 = 0,
  discipline: u8 = 0,
  forces_bitmap: Bool = false,
}

pub fn plain_pack(codes: [u64], width: Int) -> List<u8> {
  var packed = List.filled((codes.size * width + 7) / 8, u8(0))
  for i, code in codes {
    for bit in 0..width {
      at = i * width + bit
      packed[at / 8] |= u8((code >> (width - 1 - bit)) & 1) << (7 - at % 8)
    }
  }

  packed
}

pub fn Sample.message(self) -> List<u8> {
  present = @codes.filter_map(code => code)
  template: List<u8> = if @is_float {
    [0, 4, @width / 32]
  } else {
    [0, 0, 0, 0, 0, 0, 0, 0, 0, @decimal_scale, @width, 0]
  }

  @message_with(u32(present.size), template, plain_pack(present, @width))
}

// Takes section 5 from its template number on, and the data.
pub fn Sample.message_with(self, count: u32, template: [u8], packed: [u8]) -> List<u8> {
  flags = @codes.map(code => u64(Int(code is not none)))
  bitmap: List<u8> = if not @codes.has(none) and not @forces_bitmap {
    [255]
  } else {
    concat([[0], plain_pack(flags, 1)])
  }

  sections = section(1, "who made it when")
    + @header.section()
    + section(4, "what it measures")
    + section(5, concat([count.be_bytes(), template]))
    + section(6, bitmap)
    + section(7, packed)
  concat(["GRIB", [0, 0, @discipline, 2], u64(20 + sections.size).be_bytes(), sections, "7777"])
}

// A rough Earth, with a point every 10 degrees from 90N and 180W.
const earth = [
  "....................................",
  "........###.#####..#................",
  "..######..##.###....##..###########.",
  "..#######..#.#.....##############.#.",
  "......#######.....###############...",
  "......#####.......#.#.#########.#...",
  ".......####......##############.....",
  "........#........#####.#..#.#.......",
  "...........#.....#######..#.........",
  "...........###.....####.....#.#.....",
  "...........####.....###.............",
  "...........####.....##........###...",
  "...........##.......##........####..",
  "...........##......................#",
  "...........#........................",
  "....................................",
  "...........#...........##########...",
  "....########....###################.",
  "####################################",
]

pub fn is_land(latitude: Int, longitude: Int) -> Bool {
  earth[(90 - latitude) / 10][(longitude + 180).floor_mod(360) / 10] == '#'
}

// A different code for each point of that grid.
pub fn label(latitude: Int, longitude: Int) -> u64 {
  u64((90 - latitude) / 10 * 36 + longitude.floor_mod(360) / 10)
}

// One way to store that grid.
pub data Order {
  mode: u8 = 0,
  start: Int = 0,
  repeats_edge: Bool = false,
  north: Int = 90,
  south: Int = -90,
}

pub fn Order.header(self) -> Header {
  columns = 36 + Int(@repeats_edge)
  (first, last) = if (@mode & 0x40) == 0 { (@north, @south) } else { (@south, @north) }
  end = @start + (columns - 1) * if (@mode & 0x80) == 0 { 10 } else { -10 }
  Header {
    columns,
    rows: (@north - @south) / 10 + 1,
    first: (first, @start),
    last: (last, end),
    spacing: 10,
    mode: @mode,
  }
}

pub fn Order.upside_down(self) -> Order { Order { ..self, mode: @mode ^ 0x40 } }

// Every latitude that its northernmost row could have.
pub fn Order.norths(self) -> List<Int> { List.filled_by(20 - @header().rows, top => 90 - 10 * top) }

pub fn Order.with_north(self, north: Int) -> Order {
  Order { ..self, north, south: north - @north + @south }
}

// Walks over the grid in this order, and stores the code for each latitude and longitude.
pub fn Order.sample(self, code_at: fn(Int, Int) -> u64?) -> Sample {
  header = @header()
  var (latitude, longitude) = header.first
  var east = if (@mode & 0x80) == 0 { 10 } else { -10 }
  var north = if (@mode & 0x40) == 0 { -10 } else { 10 }
  by_rows = (@mode & 0x20) == 0
  turns_round = (@mode & 0x10) != 0

  var codes = List<u64?>()
  for done in 1..=header.rows * header.columns {
    codes.push(code_at(latitude, longitude))
    if by_rows and done % header.columns == 0 {
      latitude += north
      if turns_round { east = -east } else { longitude = header.first.1 }
    } else if by_rows {
      longitude += east
    } else if done % header.rows == 0 {
      longitude += east
      if turns_round { north = -north } else { latitude = header.first.0 }
    } else {
      latitude += north
    }
  }

  Sample { header, codes }
}

pub fn Order.mask(self) -> List<u8> {
  @sample((latitude, longitude) => u64(Int(is_land(latitude, longitude)))).message()
}

pub fn land_label(latitude: Int, longitude: Int) -> u64? {
  if is_land(latitude, longitude) { label(latitude, longitude) } else { none }
}

pub fn any_order() -> Order {
  Order {
    mode: u8(16 * Sim.below(16)),
    start: 10 * Sim.below(54) - 180,
    repeats_edge: Sim.below(2) == 1,
  }
}
