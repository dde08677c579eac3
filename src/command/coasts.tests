// What the command says of fields on maps that are drawn by hand, or kept in test/misjudged/.
import server/scenarios { CommandResult, read_file_bytes, run_command, write_file }
import ../main { with_samples, with_tool }
import ../samples { Header, Sample }
import ./inputs { misjudged_files, plainly_aligned }
import ./reports {
  by_columns, by_rows, confirmed, further_north, further_south, held_back, refused, rough_latitude,
  rough_longitude, wrong_side,
}

fn run_on(mask: Sample, field: Sample, options: Str = "") -> CommandResult {
  write_file("mask", mask.message())
  write_file("field", field.message())
  run_command("-m mask -o out {options} field")
}

fn expect_held_back(result: CommandResult, advice: Str) {
  expect result == CommandResult { exit_code: 1, stdout: held_back("field", advice) }
  expect read_file_bytes("out/field") is none
}

const from_greenwich = "-r 90,0,-90,360"

// Maps of 72 columns from Greenwich, by 8 rows from 70N to the equator.
const strip_land: List<Text> = [
  "........................................................................",
  "........................................................................",
  "..............................................................##########",
  "........#########..............................................#######..",
  "........#########..........#######..............................#####...",
  "........########............#####...............................#####...",
  ".............................###........................................",
  ".............................##.........................................",
]

// The east of each continent, and one point beyond its coast.
const strip_crop: List<Text> = [
  "........................................................................",
  "#...................................................................####",
  "#..........#######..................................................####",
  "#..........#######..........#######.................................####",
  "...........#######..........#######.................................###.",
  "...........#######..........#######.................................##..",
  "...........######...........######..................................##..",
  "............................#####.......................................",
]

fn strip_header(start: Int, mode: u8 = 0x20) -> Header {
  (first, last) = if (mode & 0x40) == 0 { (70, 0) } else { (0, 70) }
  Header {
    columns: 72,
    rows: 8,
    first: (first, start),
    last: (last, (start + 355) % 360),
    spacing: none,
    mode,
  }
}

fn map_code(map: [Text], row: Int, column: Int) -> u64? {
  if map[row][column] == '#' { u64(72 * row + column) } else { none }
}

// A land product that's stored column by column from 70N 0E, whatever its header says.
fn strip_field(map: [Text], header: Header) -> Sample {
  codes = List.filled_by(8 * 72, i => map_code(map, i % 8, i / 8))
  Sample { header, codes, discipline: 2 }
}

fn strip_mask() -> Sample {
  land = List.filled_by(8 * 72, i => some(u64(Int(strip_land[i % 8][i / 8] == '#'))))
  Sample { header: strip_header(0), codes: land }
}

// A map of 72 columns from Greenwich, by 12 rows from 55N to the equator.
const two_continents: List<Text> = [
  ".#######.#.............................................................#",
  ".#######.##...........................................................##",
  ".#######.##..........................................................###",
  ".#######.#.........................................................#####",
  ".#######.#.........................................................#####",
  ".#######.#..................................####.##.................####",
  ".###......................................######.####................###",
  "..........................................######.####...................",
  "...........................................#####.###....................",
  "............................................####.##.....................",
  ".............................................###.#......................",
  ".............................................###.#......................",
]

// A land product that has a map's rows in this order, and is said to start at this point.
fn five_degree_field(map: [Text], latitude: Int, longitude: Int, mode: u8 = 0) -> Sample {
  height = 5 * (map.size - 1)
  header = Header {
    columns: 72,
    rows: map.size,
    first: (latitude, longitude),
    last: (latitude + if mode == 0 { -height } else { height }, (longitude + 355) % 360),
    spacing: 5,
    mode,
  }

  codes = List.filled_by(map.size * 72, i => map_code(map, i / 72, i % 72))
  Sample { header, codes, discipline: 2 }
}

fn five_degree_mask(land: [Text]) -> Sample {
  field = five_degree_field(land, 55, 0)
  Sample { ..field, codes: field.codes.map(code => code.map(_ => 1)) }
}

test "a crop that reaches a point beyond the coast is written and confirmed" with scenarios {
  with_tool(() => {
    expect run_on(strip_mask(), strip_field(strip_crop, strip_header(0)))
      == CommandResult { stdout: confirmed("field") }

    // Only the values are compared, since a Header can't give two different spacings.
    codes = List.filled_by(8 * 72, i => map_code(strip_crop, i / 72, (i + 36) % 72))
    expected = Sample { header: strip_header(180, mode: 0), codes }.message()
    written = read_file_bytes("out/field") else panic("it was written")
    after_grid = expected.find_bytes("what it measures") else panic("that's section 4")
    expect written[after_grid..] == expected[after_grid..]
  })
}

test "a misplaced crop is sent to the start that leaves no value offshore" with scenarios {
  (start, mode, wrong_points) = each((180, 0x20, 120), (0, 0x60, 100), (15, 0x20, 128))
  with_tool(() => {
    expect_held_back(
      run_on(strip_mask(), strip_field(strip_crop, strip_header(start, u8(mode)))),
      "70N 0E and {by_columns} {wrong_side} {wrong_points} to 76. {rough_longitude}",
    )
  })
}

test "a start with no value offshore gives way to one with every value on land" with scenarios {
  inland_crop: List<Text> = [
    "........................................................................",
    "........................................................................",
    "....................................................................####",
    "...........######...................................................##..",
    "...........######...........######..................................#...",
    "...........#####............#####...................................#...",
    ".............................###........................................",
    ".............................##.........................................",
  ]

  with_tool(() => {
    expect_held_back(
      run_on(strip_mask(), strip_field(inland_crop, strip_header(355))),
      "70N 0E and {by_columns} {wrong_side} 35 to 29. {rough_longitude}",
    )
    expect_held_back(
      run_on(strip_mask(), strip_field(strip_land, strip_header(5))),
      "70N 0E and {by_columns} {wrong_side} 22 to 0.",
    )
  })
}

test "if every start leaves a value offshore, the one that fits best is named" with scenarios {
  var with_island = strip_land
  with_island[4] = "........#########..........#######...........#..................#####..."
  with_tool(() => {
    expect_held_back(
      run_on(strip_mask(), strip_field(with_island, strip_header(355))),
      "70N 0E and {by_columns} {wrong_side} 23 to 1. {rough_longitude}",
    )
  })
}

test "a field at sea is told when its fit isn't exact" with scenarios {
  var sea = strip_land.map(row => row.replace("#", " ").replace(".", "#"))
  sea[0] = " " + sea[0][1..]
  with_tool(() => {
    expect_held_back(
      run_on(strip_mask(), strip_field(sea, strip_header(5))),
      "70N 0E and {by_columns} {wrong_side} 23 to 1. {rough_longitude}",
    )
  })
}

// The land from 45N to 10N, with its corners so many 65,536ths of five degrees north and east.
fn shifted_soil(north: Int, east: Int) -> Sample {
  header = Header {
    columns: 72,
    rows: 8,
    first: (9 * 65536 + north, east),
    last: (2 * 65536 + north, 71 * 65536 + east),
    spacing: 65536,
    scale: 1,
    unit: (5, 65536),
  }

  Sample { ..five_degree_field(two_continents[2..10], 45, 0), header }
}

test "a grid and a border may be a thousandth of a degree out, but no more" with scenarios {
  with_tool(() => {
    expect run_on(five_degree_mask(two_continents), shifted_soil(0, 14)) == CommandResult {
      exit_code: 3,
      stdout: refused(
        "field",
        "it would need interpolation, since the mask has no column at 0.001068E",
      ),
    }

    expect run_on(five_degree_mask(two_continents), shifted_soil(13, 13), "-r 45,10.0009,10,12")
      == CommandResult { stdout: confirmed("field") }
    header = Header { columns: 1, rows: 8, first: (45, 10), last: (10, 10), spacing: 5 }
    codes = List.filled_by(8, row => map_code(two_continents[2..], row, 2))
    expect read_file_bytes("out/field") == Sample { header, codes, discipline: 2 }.message()
  })
}

test "a crop in rows that are mostly land isn't taken for a field at sea" with scenarios {
  land: List<Text> = [
    ".........................................................#######.#......",
    ".#######.................................................#######.##....#",
    ".#######.#...............................######..........#######.##..###",
    ".#######.##...........................##.#######.##....#.#######.#######",
    ".#######.##..........................###.#######.####.##.#######.#######",
    ".#######.###.........................###.#######.#######.#######.#######",
    ".#######.###.........................###.#######.#######.#######.#######",
    ".#######.###.........................###.#######.#######.#######.#######",
    ".#######.##..........................###.#######.#######.#######.##.####",
    ".#######.#............................##.#######.#######.#######.#...###",
    ".#######..............................##.#######.######..#######.......#",
    "...#...................................#.#######.#####.....###..........",
  ]

  belt: List<Text> = [
    "......................................##.#######.##....#.#####..........",
    ".....................................###.#######.####.##.#####..........",
    ".....................................###.#######.#######.#####..........",
    ".....................................###.#######.#######.#####..........",
    ".....................................###.#######.#######.#####..........",
  ]

  with_tool(() => {
    expect_held_back(
      run_on(five_degree_mask(land), five_degree_field(belt, 40, 180)),
      "40N 0E and {by_rows} {wrong_side} 217 to 93. {rough_longitude}",
    )

    expect run_on(five_degree_mask(land), five_degree_field(belt, 40, 0), from_greenwich)
      == CommandResult { stdout: confirmed("field") }
    expect read_file_bytes("out/field") == five_degree_field(belt, 40, 0).message()
  })
}

test "a field whose rows are misplaced is held back, even if it's turned too" with scenarios {
  (north, start, move) = each((50, 0, "{further_south} 13"), (40, 180, "{further_north} 92"))
  with_tool(() => {
    expect_held_back(
      run_on(
        five_degree_mask(two_continents),
        five_degree_field(two_continents[2..10], north, start),
      ),
      "45N 0E and {by_rows} {move} to 0.",
    )
  })
}

test "a crop that reaches beyond the coast is sent to its own rows, and stands there"
    with scenarios {
  // Its first row is the southernmost.
  crop: List<Text> = [
    "..........................................######.####...................",
    ".........................................#######.#####..................",
    ".####....................................#######.#####..................",
    ".#######.##..............................#######.#####..................",
    ".#######.##..............................#######.#####..................",
    ".#######.##................................#####.###....................",
    ".#######.###............................................................",
    ".#######.###............................................................",
  ]

  with_tool(() => {
    expect_held_back(
      run_on(five_degree_mask(two_continents), five_degree_field(crop, 0, 0, mode: 0x40)),
      "10N 0E and running west to east and south to north, row by row (scanning mode 64). "
        + "{further_north} 58 to 41. {rough_latitude}",
    )

    expect run_on(
      five_degree_mask(two_continents),
      five_degree_field(crop, 10, 0, mode: 0x40),
      from_greenwich,
    ) == CommandResult { stdout: confirmed("field") }
    codes = List.filled_by(8 * 72, i => map_code(crop, 7 - i / 72, i % 72))
    expect read_file_bytes("out/field")
      == Sample { ..five_degree_field(crop, 45, 0), codes }.message()
  })
}

test "a land product with values on just the water is judged at sea" with scenarios {
  land: List<Text> = [
    "........................................................................",
    "........................................................................",
    ".#######.##.#....#######.#######.#######.#######.#######.#######.#######",
    ".####.....#.#....#######.#######.#######.#######.#######.#######.#######",
    ".####.......#....#######.#######.#######.#######.#######.#######.#######",
    ".####.......#....#######.#######.#######.#..#..#.#######.#######.#######",
    ".####......#####.#######.#######.#######.#..#..#.#######.#######.#######",
    ".####......#####.#######.#######.#######....#....#######.#######.#######",
    ".####......#####.#######.#######.#######.#..#..#.#######.#######.#######",
    "........................................................................",
    "........................................................................",
    "........................................................................",
  ]

  // Its rows are from 40N to 20N, and it starts at 20E.
  water = land[3..8].map(row => (row[4..] + row[..4]).replace("#", " ").replace(".", "#"))
  with_tool(() => {
    expect_held_back(
      run_on(five_degree_mask(land), five_degree_field(water, 40, 200)),
      "40N 20E and {by_rows} {wrong_side} 138 to 0.",
    )
    expect run_on(five_degree_mask(land), five_degree_field(water, 40, 20))
      == CommandResult { stdout: confirmed("field") }
  })
}

test "a bitmap that's a band of rows doesn't confirm a crop that's half a turn out" with scenarios {
  with_samples(misjudged_files, () => {
    expect run_command("-m band-mask -o out band") == CommandResult {
      exit_code: 1,
      stdout: held_back(
        "band",
        "70N 0E and {by_columns} {wrong_side} 240 to 168. {rough_longitude}",
      ),
    }

    expect read_file_bytes("out/band") is none
  })
}

test "a correct field with a filler isn't turned to fit its bitmap, and keeps its zeros"
    with scenarios {
  (name, coasts) = each(("exact", 1), ("continent", 1), ("sparse", 0))
  with_samples(misjudged_files, () => {
    expect run_command("-m {name}-mask -o out {name}")
      == CommandResult { stdout: "{name}: written: 1 field, {coasts} confirmed by coastlines\n" }
    expect read_file_bytes("out/{name}") == plainly_aligned(name, "{name}-mask")
  })
}

test "misplaced rows are held back, even if they're like the sea or upside down" with scenarios {
  (name, north, at_sea) = each(("belt", 35, 22), ("swapped", 55, 91))
  move = "{further_north} {at_sea} to 0."
  with_samples(misjudged_files, () => {
    expect run_command("-m {name}-mask -o out {name}")
      == CommandResult { exit_code: 1, stdout: held_back(name, "{north}N 0E and {by_rows} {move}") }
    expect read_file_bytes("out/{name}") is none
  })
}

test "a filler that's exact as described outranks a bitmap that's exact in other rows"
    with scenarios {
  with_samples(misjudged_files, () => {
    expect run_command("--mask zeros-mask --out out zeros no-zeros") == CommandResult {
      exit_code: 1,
      stdout: confirmed("zeros")
        + held_back("no-zeros", "55N 0E and {by_rows} {further_north} 56 to 0."),
    }

    expect read_file_bytes("out/zeros") == plainly_aligned("zeros", "zeros-mask")
    expect read_file_bytes("out/no-zeros") is none
  })
}
