import random
import server/scenarios {
  CommandResult, check_all_or_nothing, check_concurrent, power_loss, read_file_bytes, run_command,
  write_file,
}
import ./command/reports {
  by_columns, by_rows, confirmed, further_north, further_south, held_back, refused, rough_latitude,
  rough_longitude, wrong_side,
}
import ./encoders { Encoded, Grouping, Rice, framed }
import ./memory
import ./packing { Packing }
import ./plain
import ./samples { Header, Order, Sample, label, land_label, plain_pack, section }

const twisted = Order { mode: 0xd0, start: 40, repeats_edge: true }

fn two_fields(order: Order) -> List<u8> {
  order.sample(label).message() + order.sample(land_label).message()
}

fn with_tool(scene: fn()) {
  scenarios.run(main, autostart: false, files: [("in/notes", "not a grid")], () => {
    write_file("mask", Order {}.mask())
    write_file("in/a", two_fields(twisted))
    scene()
  })
}

// test/README.md says what each of these files holds.
const compressed_files = embed "../test/compressed/"
const misjudged_files = embed "../test/misjudged/"
const only_files = embed "../test/only/"
const left_out_files = embed "../test/left-out/"

// Adds a folder's files to the machine, without their ".grib2".
fn with_samples(files: [(Str, [u8])], scene: fn()) {
  with_tool(() => {
    for (name, bytes) in files { write_file(name.trim_suffix(".grib2"), bytes) }
    scene()
  })
}

test "writes every field of a file" with scenarios {
  with_tool(() => {
    expect run_command("-m mask -o out -r 90,0,-90,360 in/a")
      == CommandResult { stdout: "in/a: written: 2 fields, 1 confirmed by coastlines\n" }
    expect read_file_bytes("out/a") == two_fields(Order {})
  })
}

test "the world starts at the date line unless a region is given" with scenarios {
  with_tool(() => {
    write_file("b", twisted.sample(label).message())
    expect run_command("-m mask -o out b").exit_code == 0
    expected = Order { start: 180 }.sample(label)
    expect read_file_bytes("out/b")
      == Sample { ..expected, header: Header { ..expected.header, last: (-90, 170) } }.message()

    expect run_command("-m mask -o out --region -25,165,-45,-165 b").exit_code == 0
    header = Header { columns: 3, rows: 2, first: (-30, 170), last: (-40, 190), spacing: 10 }
    expect read_file_bytes("out/b")
      == Sample { header, codes: [449, 450, 451, 485, 486, 487] }.message()
  })
}

test "one bad field keeps its file from being written, but not the others" with scenarios {
  with_tool(() => {
    coarse = Sample { codes: List.filled(84, some(u64(1))) }
    write_file("in/b", two_fields(twisted) + coarse.message())
    result = run_command("-m mask -o out in/b in/notes in/a")
    expect result.exit_code == 3
    expect result.stdout.lines()[..2] == [
      "in/b: refused: field 3: it would need interpolation, since it has 12 longitudes and the mask has 36",
      "in/notes: refused: field 1: it isn't valid GRIB2: a message doesn't begin with GRIB",
    ]
    expect read_file_bytes("out/b") is none and read_file_bytes("out/a") is not none
  })
}

test "a file is held back whole if one field's coastlines contradict it" with scenarios {
  with_tool(() => {
    soil = Order { mode: 0x50, start: -170, south: -60 }.sample(land_label)
    mislabeled = Sample { ..soil, header: Order { south: -60 }.header() }
    write_file("in/a", Order {}.sample(label).message() + mislabeled.message())
    write_file("out/a", "an earlier output")
    var wrong_points = 0
    for i, code in (Order { south: -60 }).sample(land_label).codes {
      wrong_points += Int((code is none) != (soil.codes[i] is none))
    }

    // The whole world is checked, even for a region that has no coast.
    advice = "60S 170W and running west to east and south to north, row by row, with every other "
      + "row reversed (scanning mode 80). {wrong_side} {wrong_points} to 0."
    expect run_command("-m mask -o out -r 0,-150,-20,-130 in/a")
      == CommandResult { exit_code: 1, stdout: held_back("in/a", advice, field: 2) }
    expect read_file_bytes("out/a") == "an earlier output".bytes
  })
}

test "many files and fields at once each keep their own order" with scenarios {
  set_time_limit(120s)
  with_tool(() => {
    // There are more files than are open at once, and one has enough fields for several jobs.
    counts = List.filled_by(18, i => if i == 0 { 33 } else { 1 + i % 3 })
    (given, wanted) = (two_fields(twisted), two_fields(Order {}))
    for i, count in counts { write_file("in/{i}", given.repeat(count)) }
    names = List.filled_by(counts.size, i => "in/{i}")
    lines = List.filled_by(counts.size, i => {
      "in/{i}: written: {2 * counts[i]} fields, {counts[i]} confirmed by coastlines\n"
    })

    expect run_command("-m mask -o out -r 90,0,-90,360 {names.join(" ")}")
      == CommandResult { stdout: lines.join("") }
    for i, count in counts { expect read_file_bytes("out/{i}") == wanted.repeat(count) }
  })
}

test "a file's first problem is the one reported, whichever is found first" with scenarios {
  with_tool(() => {
    mislabeled = Sample { ..Order { start: 90 }.sample(land_label), header: Order {}.header() }
    coarse = Sample { codes: List.filled(84, some(u64(1))) }.message()
    (good, held) = (two_fields(twisted), mislabeled.message())
    write_file("in/b", good + held + good + coarse)
    write_file("in/c", good + held + held[..100])
    write_file("in/e", good.repeat(20) + held + good.repeat(20) + coarse)
    write_file("in/d", good + good + held[..100] + held)
    lines =
      run_command("-m mask -o out in/b in/c in/d in/e in/a").stdout.lines().map(line => copy line)
    expect lines[0].starts_with("in/b: held back: field 3: ")
    expect lines[1].starts_with("in/c: held back: field 3: ")
    expect lines[2].starts_with("in/d: refused: field 5: it isn't valid GRIB2: ")
    expect lines[3].starts_with("in/e: held back: field 41: ")
    expect lines[4] == "in/a: written: 2 fields, 1 confirmed by coastlines"
    for name in ["b", "c", "d", "e"] { expect read_file_bytes("out/{name}") is none }
  })
}

test "each field of a message gets its own, with the sections that they shared" with scenarios {
  with_tool(() => {
    write_file("in/a", with_local_use([twisted.sample(land_label), twisted.sample(label)]))
    expect run_command("-m mask -o out -r 90,0,-90,360 in/a").exit_code == 0
    expect read_file_bytes("out/a")
      == with_local_use([Order {}.sample(land_label)]) + with_local_use([Order {}.sample(label)])
  })
}

// One message for fields on one grid, with a section 2.
fn with_local_use(fields: [Sample]) -> List<u8> {
  on_grid(fields[0].header, fields.flat_map(field => own_sections(field.message())))
}

// Returns a sample's sections 4 to 7.
fn own_sections(message: [u8], product: [u8] = "what it measures") -> List<u8> {
  (_, some(rest)) = message.cut_bytes(section(4, "what it measures")) else panic("it has one")
  concat([section(4, product), rest[..rest.size - 4]])
}

fn on_grid(header: Header, fields: [u8]) -> List<u8> {
  sections =
    concat([section(1, "who made it when"), section(2, "for the maker"), header.section(), fields])
  concat(["GRIB", [0, 0, 0, 2], u64(20 + sections.size).be_bytes(), sections, "7777"])
}

test "a file that's empty or cut short is refused" with scenarios {
  with_tool(() => {
    write_file("in/a", two_fields(twisted)[..each(0, 10, 500, 1300)])
    expect run_command("-m mask -o out in/a").exit_code == 3
    expect read_file_bytes("out/a") is none
  })
}

test "missing files and a bad mask" with scenarios {
  with_tool(() => {
    expect run_command("-m mask -o out x")
      == CommandResult { exit_code: 4, stdout: "x: failed: x: no such file or folder\n" }
    expect run_command("-m x -o out in/a")
      == CommandResult { exit_code: 2, stderr: "gridalign: x: no such file or folder\n" }
    of_folder = run_command("-m mask -o out in/")
    expect of_folder.exit_code == 4 and of_folder.stdout.contains("folder")
    expect run_command("-m in/notes -o out in/a").exit_code == 2
    expect run_command("-m mask -o out -r 1,2,3,4 in/a").exit_code == 2
  })
}

test "an output never replaces an input or another output" with scenarios {
  with_tool(() => {
    write_file("in/mask", two_fields(twisted))
    for (arguments, message) in [
      ("-o in in/a", "the output for a would replace an input"),
      ("-o . in/mask", "the output for mask would replace an input"),
      ("-o out mask in/mask", "two grids are named mask, so one would replace the other"),
    ] {
      expect run_command("-m mask {arguments}")
        == CommandResult { exit_code: 2, stderr: "gridalign: {message}\n" }
    }

    expect read_file_bytes("in/a") == two_fields(twisted)
      and read_file_bytes("mask") == Order {}.mask()
  })
}

test "whatever fails, an output is whole or isn't written" with scenarios {
  with_tool(() => check_all_or_nothing("-m mask -o out in/a"))
}

// A field with a point every 30 degrees, whose values show which one it is.
fn numbered_field(number: Int, is_northward: Bool) -> List<u8> {
  flipped = Header { first: (-90, 0), last: (90, 330), mode: 0x40 }
  codes =
    List.filled_by(84, i => some(u64(number + if is_northward { 6 - i / 12 } else { i / 12 })))
  Sample { header: if is_northward { flipped } else { Header {} }, codes, width: 9 }.message()
}

fn numbered_fields(file: Int, count: Int, is_northward: Bool) -> List<u8> {
  List.filled_by(count, i => numbered_field(10 * file + i, is_northward)).join([])
}

test "a count of over a thousand is written in plain digits" with scenarios {
  set_time_limit(120s)
  land = List.filled_by(84, i => if i % 12 < 5 { some(u64(1)) } else { none })
  with_tool(() => {
    write_file("mask", Sample { codes: land }.message())
    write_file("in/a", Sample { codes: land }.message().repeat(1200))
    expect run_command("-m mask -o out in/a")
      == CommandResult { stdout: "in/a: written: 1200 fields, 1200 confirmed by coastlines\n" }
  })
}

// Takes the number of fields in each file. The first file is refused at its end, once it's written.
fn check_whole_or_absent(counts: [Int]) {
  given = List.filled_by(
    counts.size,
    i => numbered_fields(i, counts[i], true) + "GRIB".repeat(Int(i == 0)).bytes,
  )
  earlier =
    List.filled_by(counts.size, i => if i % 2 == 0 { some(copy "earlier {i}".bytes) } else { none })
  scenarios.run(main, autostart: false, files: [("in/notes", ""), ("out/notes", "")], () => {
    write_file(
      "mask",
      Sample { codes: List.filled_by(84, i => some(u64(Int(i % 12 < 5)))) }.message(),
    )
    for i, bytes in given {
      write_file("in/{i}", bytes)
      if earlier[i] is some(output) { write_file("out/{i}", output) }
    }

    names = List.filled_by(counts.size, i => "in/{i}")
    command = "-m mask -o out -r 90,0,-90,360 {names.join(" ")}"
    report = simulate(() => run_command(command)).stdout
    power_loss()
    for i, count in counts {
      is_whole = i > 0 and read_file_bytes("out/{i}") == numbered_fields(i, count, false)
      expect is_whole
        or (read_file_bytes("out/{i}") == earlier[i] and not report.contains("in/{i}: written"))
      expect read_file_bytes("in/{i}") == given[i]
    }

    // Running it again finishes the work.
    expect run_command(command).exit_code == 3
    for i, count in counts {
      expect read_file_bytes("out/{i}")
        == if i == 0 { earlier[0] } else { some(numbered_fields(i, count, false)) }
    }
  })
}

test "whatever fails, files of several jobs are each whole or as they were" with scenarios {
  set_time_limit(120s)
  check_whole_or_absent([40, 70, 33])
}

test "so are more files than are open at once" with scenarios {
  set_time_limit(120s)
  check_whole_or_absent(List.filled_by(18, i => if i == 2 { 33 } else { 1 }))
}

test "two runs at once act as if one ran after the other" with scenarios {
  with_tool(() => check_concurrent("-m mask -o out in/a", "-m mask -o out -r 50,0,0,50 in/a"))
}

// Maps of 72 columns from Greenwich, by 8 rows from 70N to the equator.
const strip_land: List<Text> = [
  "........................................................................",
  "........................................................................",
  "..............................................................##########",
  "........#########..............................................#######..",
  "........#########..........#######..............................#####...",
  "........########............#####...............................#####...",
  ".............................###........................................",
  ".............................##.........................................",
]

// The east of each continent, and one point beyond its coast.
const strip_crop: List<Text> = [
  "........................................................................",
  "#...................................................................####",
  "#..........#######..................................................####",
  "#..........#######..........#######.................................####",
  "...........#######..........#######.................................###.",
  "...........#######..........#######.................................##..",
  "...........######...........######..................................##..",
  "............................#####.......................................",
]

fn strip_header(start: Int, mode: u8 = 0x20) -> Header {
  (first, last) = if (mode & 0x40) == 0 { (70, 0) } else { (0, 70) }
  Header {
    columns: 72,
    rows: 8,
    first: (first, start),
    last: (last, (start + 355) % 360),
    spacing: none,
    mode,
  }
}

fn strip_code(map: [Text], row: Int, column: Int) -> u64? {
  if map[row][column] == '#' { u64(72 * row + column) } else { none }
}

// A land product that's stored column by column from 70N 0E, whatever its header says.
fn strip_field(map: [Text], header: Header) -> Sample {
  codes = List.filled_by(8 * 72, i => strip_code(map, i % 8, i / 8))
  Sample { header, codes, discipline: 2 }
}

fn strip_mask() -> Sample {
  land = List.filled_by(8 * 72, i => some(u64(Int(strip_land[i % 8][i / 8] == '#'))))
  Sample { header: strip_header(0), codes: land }
}

fn run_on(mask: Sample, field: Sample, options: Str = "") -> CommandResult {
  write_file("mask", mask.message())
  write_file("field", field.message())
  run_command("-m mask -o out {options} field")
}

fn expect_held_back(result: CommandResult, advice: Str) {
  expect result == CommandResult { exit_code: 1, stdout: held_back("field", advice) }
  expect read_file_bytes("out/field") is none
}

const from_greenwich = "-r 90,0,-90,360"

test "a crop that reaches a point beyond the coast is written and confirmed" with scenarios {
  with_tool(() => {
    expect run_on(strip_mask(), strip_field(strip_crop, strip_header(0)))
      == CommandResult { stdout: confirmed("field") }

    // Only the values are compared, since a Header can't give two different spacings.
    codes = List.filled_by(8 * 72, i => strip_code(strip_crop, i / 72, (i + 36) % 72))
    expected = Sample { header: strip_header(180, mode: 0), codes }.message()
    written = read_file_bytes("out/field") else panic("it was written")
    after_grid = expected.find_bytes("what it measures") else panic("that's section 4")
    expect written[after_grid..] == expected[after_grid..]
  })
}

test "a misplaced crop is sent to the start that leaves no value offshore" with scenarios {
  (start, mode, wrong_points) = each((180, 0x20, 120), (0, 0x60, 100), (15, 0x20, 128))
  with_tool(() => {
    expect_held_back(
      run_on(strip_mask(), strip_field(strip_crop, strip_header(start, u8(mode)))),
      "70N 0E and {by_columns} {wrong_side} {wrong_points} to 76. {rough_longitude}",
    )
  })
}

test "a start with no value offshore gives way to one with every value on land" with scenarios {
  inland_crop: List<Text> = [
    "........................................................................",
    "........................................................................",
    "....................................................................####",
    "...........######...................................................##..",
    "...........######...........######..................................#...",
    "...........#####............#####...................................#...",
    ".............................###........................................",
    ".............................##.........................................",
  ]

  with_tool(() => {
    expect_held_back(
      run_on(strip_mask(), strip_field(inland_crop, strip_header(355))),
      "70N 0E and {by_columns} {wrong_side} 35 to 29. {rough_longitude}",
    )
    expect_held_back(
      run_on(strip_mask(), strip_field(strip_land, strip_header(5))),
      "70N 0E and {by_columns} {wrong_side} 22 to 0.",
    )
  })
}

test "if every start leaves a value offshore, the one that fits best is named" with scenarios {
  var with_island = strip_land
  with_island[4] = "........#########..........#######...........#..................#####..."
  with_tool(() => {
    expect_held_back(
      run_on(strip_mask(), strip_field(with_island, strip_header(355))),
      "70N 0E and {by_columns} {wrong_side} 23 to 1. {rough_longitude}",
    )
  })
}

test "a field at sea is also told when its fit isn't exact" with scenarios {
  var sea = strip_land.map(row => row.replace("#", " ").replace(".", "#"))
  sea[0] = " " + sea[0][1..]
  with_tool(() => {
    expect_held_back(
      run_on(strip_mask(), strip_field(sea, strip_header(5))),
      "70N 0E and {by_columns} {wrong_side} 23 to 1. {rough_longitude}",
    )
  })
}

// A map of 72 columns from Greenwich, by 12 rows from 55N to the equator.
const two_continents: List<Text> = [
  ".#######.#.............................................................#",
  ".#######.##...........................................................##",
  ".#######.##..........................................................###",
  ".#######.#.........................................................#####",
  ".#######.#.........................................................#####",
  ".#######.#..................................####.##.................####",
  ".###......................................######.####................###",
  "..........................................######.####...................",
  "...........................................#####.###....................",
  "............................................####.##.....................",
  ".............................................###.#......................",
  ".............................................###.#......................",
]

// A land product that has a map's rows in this order, and is said to start at this point.
fn five_degree_field(map: [Text], latitude: Int, longitude: Int, mode: u8 = 0) -> Sample {
  height = 5 * (map.size - 1)
  header = Header {
    columns: 72,
    rows: map.size,
    first: (latitude, longitude),
    last: (latitude + if mode == 0 { -height } else { height }, (longitude + 355) % 360),
    spacing: 5,
    mode,
  }

  codes = List.filled_by(map.size * 72, i => strip_code(map, i / 72, i % 72))
  Sample { header, codes, discipline: 2 }
}

fn five_degree_mask(land: [Text]) -> Sample {
  field = five_degree_field(land, 55, 0)
  Sample { ..field, codes: field.codes.map(code => code.map(_ => 1)) }
}

// The land from 45N to 10N, with its corners so many 65,536ths of five degrees north and east.
fn shifted_soil(north: Int, east: Int) -> Sample {
  header = Header {
    columns: 72,
    rows: 8,
    first: (9 * 65536 + north, east),
    last: (2 * 65536 + north, 71 * 65536 + east),
    spacing: 65536,
    scale: 1,
    unit: (5, 65536),
  }

  Sample { ..five_degree_field(two_continents[2..10], 45, 0), header }
}

test "a grid and a border may be a thousandth of a degree out, but no more" with scenarios {
  with_tool(() => {
    expect run_on(five_degree_mask(two_continents), shifted_soil(0, 14)) == CommandResult {
      exit_code: 3,
      stdout: refused(
        "field",
        "it would need interpolation, since the mask has no column at 0.001068E",
      ),
    }

    expect run_on(five_degree_mask(two_continents), shifted_soil(13, 13), "-r 45,10.0009,10,12")
      == CommandResult { stdout: confirmed("field") }
    header = Header { columns: 1, rows: 8, first: (45, 10), last: (10, 10), spacing: 5 }
    codes = List.filled_by(8, row => strip_code(two_continents[2..], row, 2))
    expect read_file_bytes("out/field") == Sample { header, codes, discipline: 2 }.message()
  })
}

test "a crop in rows that are mostly land isn't taken for a field at sea" with scenarios {
  land: List<Text> = [
    ".........................................................#######.#......",
    ".#######.................................................#######.##....#",
    ".#######.#...............................######..........#######.##..###",
    ".#######.##...........................##.#######.##....#.#######.#######",
    ".#######.##..........................###.#######.####.##.#######.#######",
    ".#######.###.........................###.#######.#######.#######.#######",
    ".#######.###.........................###.#######.#######.#######.#######",
    ".#######.###.........................###.#######.#######.#######.#######",
    ".#######.##..........................###.#######.#######.#######.##.####",
    ".#######.#............................##.#######.#######.#######.#...###",
    ".#######..............................##.#######.######..#######.......#",
    "...#...................................#.#######.#####.....###..........",
  ]

  belt: List<Text> = [
    "......................................##.#######.##....#.#####..........",
    ".....................................###.#######.####.##.#####..........",
    ".....................................###.#######.#######.#####..........",
    ".....................................###.#######.#######.#####..........",
    ".....................................###.#######.#######.#####..........",
  ]

  with_tool(() => {
    expect_held_back(
      run_on(five_degree_mask(land), five_degree_field(belt, 40, 180)),
      "40N 0E and {by_rows} {wrong_side} 217 to 93. {rough_longitude}",
    )

    expect run_on(five_degree_mask(land), five_degree_field(belt, 40, 0), from_greenwich)
      == CommandResult { stdout: confirmed("field") }
    expect read_file_bytes("out/field") == five_degree_field(belt, 40, 0).message()
  })
}

test "a field whose rows are misplaced is held back, even if it's turned too" with scenarios {
  (north, start, move) = each((50, 0, "{further_south} 13"), (40, 180, "{further_north} 92"))
  with_tool(() => {
    expect_held_back(
      run_on(
        five_degree_mask(two_continents),
        five_degree_field(two_continents[2..10], north, start),
      ),
      "45N 0E and {by_rows} {move} to 0.",
    )
  })
}

test "a crop that reaches beyond the coast is sent to its own rows, and stands there"
    with scenarios {
  // Its first row is the southernmost.
  crop: List<Text> = [
    "..........................................######.####...................",
    ".........................................#######.#####..................",
    ".####....................................#######.#####..................",
    ".#######.##..............................#######.#####..................",
    ".#######.##..............................#######.#####..................",
    ".#######.##................................#####.###....................",
    ".#######.###............................................................",
    ".#######.###............................................................",
  ]

  with_tool(() => {
    expect_held_back(
      run_on(five_degree_mask(two_continents), five_degree_field(crop, 0, 0, mode: 0x40)),
      "10N 0E and running west to east and south to north, row by row (scanning mode 64). "
        + "{further_north} 58 to 41. {rough_latitude}",
    )

    expect run_on(
      five_degree_mask(two_continents),
      five_degree_field(crop, 10, 0, mode: 0x40),
      from_greenwich,
    ) == CommandResult { stdout: confirmed("field") }
    codes = List.filled_by(8 * 72, i => strip_code(crop, 7 - i / 72, i % 72))
    expect read_file_bytes("out/field")
      == Sample { ..five_degree_field(crop, 45, 0), codes }.message()
  })
}

test "a land product with values on just the water is judged at sea" with scenarios {
  land: List<Text> = [
    "........................................................................",
    "........................................................................",
    ".#######.##.#....#######.#######.#######.#######.#######.#######.#######",
    ".####.....#.#....#######.#######.#######.#######.#######.#######.#######",
    ".####.......#....#######.#######.#######.#######.#######.#######.#######",
    ".####.......#....#######.#######.#######.#..#..#.#######.#######.#######",
    ".####......#####.#######.#######.#######.#..#..#.#######.#######.#######",
    ".####......#####.#######.#######.#######....#....#######.#######.#######",
    ".####......#####.#######.#######.#######.#..#..#.#######.#######.#######",
    "........................................................................",
    "........................................................................",
    "........................................................................",
  ]

  // Its rows are from 40N to 20N, and it starts at 20E.
  water = land[3..8].map(row => (row[4..] + row[..4]).replace("#", " ").replace(".", "#"))
  with_tool(() => {
    expect_held_back(
      run_on(five_degree_mask(land), five_degree_field(water, 40, 200)),
      "40N 20E and {by_rows} {wrong_side} 138 to 0.",
    )
    expect run_on(five_degree_mask(land), five_degree_field(water, 40, 20))
      == CommandResult { stdout: confirmed("field") }
  })
}

fn messages_in(path: Str) -> List<List<u8>> {
  file = read_file_bytes(path) else panic("it was written")
  var messages = List<List<u8>>(), at = 0
  while at < file.size {
    message = file[at..at + Int(file.load_be64(at + 8))]
    messages.push(copy message)
    at += message.size
  }

  messages
}

fn widths_in(path: Str) -> List<Int> {
  messages_in(path).map(message => {
    Int(Packing.read(memory.part(message, memory.fields(message)[0].representation)).width)
  })
}

test "complex packing's missing values are checked against the coasts" with scenarios {
  with_samples(compressed_files, () => {
    expect run_command("-m mask -o out groups first-order") == CommandResult {
      exit_code: 1,
      stdout: confirmed("groups")
        + held_back("first-order", "55N 160E and {by_rows} {wrong_side} 232 to 0."),
    }

    expect widths_in("out/groups") == [4] and read_file_bytes("out/first-order") is none
  })
}

test "second-order differences give back values that can serve as a mask" with scenarios {
  with_samples(compressed_files, () => {
    expect run_command("-m mask -o out second-order")
      == CommandResult { stdout: confirmed("second-order") }
    expect widths_in("out/second-order") == [9]
    expect run_command("-m out/second-order -o again wet") == CommandResult {
      exit_code: 1,
      stdout: held_back("wet", "55N 0E and {by_rows} {wrong_side} 136 to 0."),
    }
  })
}

test "CCSDS keeps its width in a cutout, and has its filler found" with scenarios {
  with_samples(compressed_files, () => {
    move = "{further_south} 17 to 0."
    expect run_command("-m mask -o out -r 45,170,10,-130 ccsds ccsds-one-north") == CommandResult {
      exit_code: 1,
      stdout: confirmed("ccsds") + held_back("ccsds-one-north", "35N 0E and {by_rows} {move}"),
    }

    expect widths_in("out/ccsds") == [12]
  })
}

test "the mask may be compressed, and a file may mix its packings" with scenarios {
  with_samples(compressed_files, () => {
    westward = "running east to west and north to south, row by row (scanning mode 128)."
    expect run_command("-m ccsds-mask -o out soil") == CommandResult {
      exit_code: 1,
      stdout: held_back("soil", "55N 120E and {westward} {wrong_side} 250 to 0."),
    }

    expect run_command("-m complex-mask -o out mixed first-order") == CommandResult {
      exit_code: 1,
      stdout: "mixed: written: 4 fields, 4 confirmed by coastlines\n" + held_back(
        "first-order",
        "55N 160E and {by_rows} {wrong_side} 233 to 1. {rough_longitude}",
      ),
    }

    expect widths_in("out/mixed") == [0, 0, 0, 4]
  })
}

const damage = "it isn't valid GRIB2: its compressed values are damaged"

test "damaged values are refused even outside the region, and so is JPEG 2000" with scenarios {
  with_samples(compressed_files, () => {
    command = "-m mask -o out -r 55,0,45,90 cut-short miscounted below-zero jpeg groups"
    expect run_command(command) == CommandResult {
      exit_code: 3,
      stdout: refused("cut-short", damage)
        + refused("miscounted", damage, field: 2)
        + refused("below-zero", damage)
        + refused("jpeg", "packing template 5.40 isn't supported")
        + confirmed("groups"),
    }

    expect widths_in("out/groups") == [4]
  })
}

// Returns fields in three packings by turns, and what they're written as. Their sizes all differ.
fn mixed_packings(count: Int) -> (List<u8>, List<u8>) {
  var given = List<u8>(), wanted = List<u8>()
  for i in 0..count {
    (shift, width) = (i % 7, u8(10 + i % 7))
    field = Sample { ..twisted.sample((y, x) => label(y, x) << shift), width }
    codes = field.codes.filter_map(code => code.map(number => Int(number)))
    given.extend(match i % 3 {
      0 => framed(field, Grouping { order: 2 }.encode(codes.map(code => some(code))))
      1 => framed(field, Rice { width }.encode(codes))
      else => field.message()
    })

    wanted.extend(Sample { ..Order {}.sample((y, x) => label(y, x) << shift), width }.message())
  }

  (given, wanted)
}

test "whatever fails, compressed fields keep their order, and damage holds up no other job"
    with scenarios {
  set_time_limit(120s)
  (given, wanted) = mixed_packings(5)
  cut = framed(twisted.sample(label), Encoded { ..Rice { width: 9 }.encode([]), packed: [1] })
  with_tool(() => {
    write_file("in/a", given + cut + given + cut)
    write_file("in/b", given)
    command = "-m mask -o out -r 90,0,-90,360 in/a in/b"
    report = simulate(() => run_command(command)).stdout
    expect read_file_bytes("out/b") == wanted
      or (read_file_bytes("out/b") is none and not report.contains("in/b: written"))

    expect run_command(command) == CommandResult {
      exit_code: 3,
      stdout: "in/a: refused: field 6: {damage}\nin/b: written: 5 fields, 0 confirmed by coastlines\n",
    }

    expect read_file_bytes("out/a") is none and read_file_bytes("out/b") == wanted
  })
}

test "a bitmap that's a band of rows doesn't confirm a crop that's half a turn out" with scenarios {
  with_samples(misjudged_files, () => {
    expect run_command("-m band-mask -o out band") == CommandResult {
      exit_code: 1,
      stdout: held_back(
        "band",
        "70N 0E and {by_columns} {wrong_side} 240 to 168. {rough_longitude}",
      ),
    }

    expect read_file_bytes("out/band") is none
  })
}

test "a correct field with a filler isn't turned to fit its bitmap, and keeps its zeros"
    with scenarios {
  (name, coasts) = each(("exact", 1), ("continent", 1), ("sparse", 0))
  with_samples(misjudged_files, () => {
    expect run_command("-m {name}-mask -o out {name}")
      == CommandResult { stdout: "{name}: written: 1 field, {coasts} confirmed by coastlines\n" }
    mask = plain.Mask.read(picked("{name}-mask", [1]))
    expect read_file_bytes("out/{name}") == plain.align(picked(name, [1]), mask, world).message
  })
}

test "misplaced rows are held back, even if they're like the sea or upside down" with scenarios {
  (name, north, at_sea) = each(("belt", 35, 22), ("swapped", 55, 91))
  move = "{further_north} {at_sea} to 0."
  with_samples(misjudged_files, () => {
    expect run_command("-m {name}-mask -o out {name}")
      == CommandResult { exit_code: 1, stdout: held_back(name, "{north}N 0E and {by_rows} {move}") }
    expect read_file_bytes("out/{name}") is none
  })
}

// Takes the numbers of the messages, from 1.
fn picked(path: Str, numbers: [Int]) -> List<u8> {
  messages = messages_in(path)
  numbers.flat_map(number => messages[number - 1])
}

test "only the listed parameters are written, just as they would be otherwise" with scenarios {
  with_samples(only_files, () => {
    expect run_command("-m mask -o all day air").exit_code == 0
    expect run_command("-m mask -o out --only 2.0.25 day")
      == CommandResult { stdout: "day: written: 2 fields, 2 confirmed by coastlines, 3 left out\n" }
    expect read_file_bytes("out/day") == picked("all/day", [2, 5])

    expect run_command("-m mask -o out --only 0.0.0 day air") == CommandResult {
      stdout: "day: written: 1 field, 0 confirmed by coastlines, 4 left out\n"
        + "air: written: 1 field, 0 confirmed by coastlines, 0 left out\n",
    }

    expect read_file_bytes("out/day") == picked("all/day", [1])
    expect read_file_bytes("out/air") == picked("all/air", [1])
  })
}

test "chosen fields are cut out once each, in the file's order" with scenarios {
  with_samples(only_files, () => {
    command = "-m mask --region 45,170,10,-130 day"
    expect run_command("{command} -o all").exit_code == 0
    expect run_command("{command} -o out --only 2.0.192,2.0.25,0.1.8,2.0.25")
      == CommandResult { stdout: "day: written: 3 fields, 2 confirmed by coastlines, 2 left out\n" }
    expect read_file_bytes("out/day") == picked("all/day", [2, 3, 5])
  })
}

test "a field is only refused if it's chosen, and is numbered among them all" with scenarios {
  with_samples(only_files, () => {
    expect run_command("-m mask -o out --only 0.2.2,2.0.25 odd turned") == CommandResult {
      exit_code: 3,
      stdout: refused(
        "odd",
        "it would need interpolation, since the mask has no column at 1.25E",
        field: 3,
      ) + held_back("turned", "55N 160E and {by_rows} {wrong_side} 232 to 0.", field: 3),
    }

    expect read_file_bytes("out/odd") is none and read_file_bytes("out/turned") is none
    expect run_command("-m mask -o out --only 0.1.8,2.0.25 odd")
      == CommandResult { stdout: "odd: written: 2 fields, 1 confirmed by coastlines, 3 left out\n" }
    expect run_command("-m mask -o out --only 0.1.8 turned").stdout
      .starts_with("turned: held back: field 3: ")
  })
}

test "a file is refused if nothing is chosen, or if what's left out is cut short" with scenarios {
  with_samples(only_files, () => {
    cut_short = "short: refused: field 2: it isn't valid GRIB2: a message is cut short\n"
    write_file("out/soil", "an earlier output")
    expect run_command("-m mask -o out --only 0.1.8 soil short day") == CommandResult {
      exit_code: 3,
      stdout: "soil: refused: it has none of the chosen parameters\n"
        + cut_short
        + "day: written: 1 field, 0 confirmed by coastlines, 4 left out\n",
    }

    expect read_file_bytes("out/soil") == "an earlier output".bytes
    expect read_file_bytes("out/short") is none
    expect run_command("-m mask -o out --only 9.9.9 short")
      == CommandResult { exit_code: 3, stdout: cut_short }
  })
}

test "a field that's left out still holds its file back, in any region" with scenarios {
  half_turn = "45N 0E and {by_rows} {wrong_side} 240 to 0."
  turned = held_back("turned", half_turn, field: 2)
  with_samples(left_out_files, () => {
    // The second field of day is in JPEG 2000, so it can't be checked.
    expect run_command("-m mask -o out --only 0.0.0 turned day") == CommandResult {
      exit_code: 1,
      stdout: turned + "day: written: 1 field, 0 confirmed by coastlines, 2 left out\n",
    }

    write_file("air", picked("day", [1]))
    expect run_command("-m mask -o out air").exit_code == 0
    expect read_file_bytes("out/day") == picked("out/air", [1])

    // No field of soil is chosen, and the chosen one of packed would be refused.
    expect run_command("-m mask -o out -r 5,0,0,90 --only 0.0.0 turned soil packed")
      == CommandResult {
        exit_code: 1,
        stdout: turned + held_back("soil", half_turn) + held_back("packed", half_turn),
      }

    for name in ["turned", "soil", "packed"] { expect read_file_bytes("out/{name}") is none }
  })
}

test "a wrong list is an argument error" with scenarios {
  with_samples(only_files, () => {
    result =
      run_command("-m mask -o out --only{each(" 0.1.8,2.0", " 2.0.256", " -1.0.0", "=")} day")
    expect result.exit_code == 2 and result.stdout == "" and result.stderr.contains("--only")
    expect read_file_bytes("out/day") is none
  })
}

// The shortest section 4 that names the parameter 0.1.NUMBER, after its header.
fn naming(number: u8) -> List<u8> { [0, 0, 0, 0, 1, number] }

// One message of land fields. Takes each one's parameter number and bitmap indicator.
fn with_bitmaps(order: Order, fields: [(u8, u8)]) -> List<u8> {
  soil = order.sample(land_label)
  bits = plain_pack(soil.codes.map(code => u64(Int(code is not none))), 1)
  on_grid(soil.header, fields.flat_map(((number, indicator)) => {
    own = own_sections(soil.message(), naming(number))
    if indicator == 0 {
      own
    } else {
      own.replace(section(6, concat([[0], bits])), section(6, [indicator]))
    }
  }))
}

const only_rain = "-m mask -o out -r 90,0,-90,360 --only 0.1.8 in/a"

fn refusal_of_a(field: Int, reason: Str) -> CommandResult {
  CommandResult { exit_code: 3, stdout: refused("in/a", reason, field) }
}

test "a chosen field keeps the sections that it shares with one that's left out" with scenarios {
  with_tool(() => {
    write_file("in/a", with_bitmaps(twisted, [(1, 0), (1, 255), (8, 254)]))
    expect run_command(only_rain)
      == CommandResult { stdout: "in/a: written: 1 field, 1 confirmed by coastlines, 2 left out\n" }
    expect read_file_bytes("out/a") == with_bitmaps(Order {}, [(8, 0)])
  })
}

test "a bitmap that's kept outside the file only matters if a chosen field needs it"
    with scenarios {
  outside = refusal_of_a(1, "a bitmap that's kept outside the file isn't supported")
  with_tool(() => {
    write_file("in/a", with_bitmaps(twisted, [(1, 7), (1, 254), (1, 0), (8, 254), (1, 253)]))
    expect run_command(only_rain).exit_code == 0
    expect read_file_bytes("out/a") == with_bitmaps(Order {}, [(8, 0)])
    expect run_command("-m mask -o out in/a") == outside

    write_file("in/a", with_bitmaps(twisted, [(8, 7)]))
    expect run_command(only_rain) == outside

    // It mustn't be given the first field's bitmap, though that would fit.
    write_file("in/a", with_bitmaps(twisted, [(1, 0), (1, 7), (1, 255), (8, 254)]))
    expect run_command(only_rain) == outside

    write_file("in/a", with_bitmaps(twisted, [(1, 254), (8, 0)]))
    expect run_command(only_rain)
      == refusal_of_a(1, "it isn't valid GRIB2: there's no bitmap to reuse")
  })
}

test "one that's left out isn't judged without that bitmap" with scenarios {
  // As it is, this field has no gaps in a bitmap, and its filler holds it back.
  filled = Order { start: 90 }.sample((y, x) => land_label(y, x) else 999)
  soil = Sample { ..filled, header: Order {}.header(), discipline: 2 }.message()
  rain = on_grid(twisted.header(), own_sections(twisted.sample(label).message(), naming(8)))
  with_tool(() => {
    write_file("in/a", rain + soil)
    expect run_command(only_rain).stdout.starts_with("in/a: held back: field 2: ")
    write_file("in/a", rain + soil.replace(section(6, [255]), section(6, [7])))
    expect run_command(only_rain).exit_code == 0
  })
}

test "a field that names no parameter is refused in its turn, but only with a list" with scenarios {
  air = twisted.sample(label).message()
  nameless = own_sections(air, naming(8)[..each(0, 5)])
  with_tool(() => {
    write_file("in/a", on_grid(twisted.header(), own_sections(air, naming(1)) + nameless))
    expect run_command(only_rain) == refusal_of_a(2, "it isn't valid GRIB2: section 4 is too short")
    expect run_command("-m mask -o out in/a")
      == CommandResult { stdout: "in/a: written: 2 fields, 0 confirmed by coastlines\n" }

    turned = own_sections(Order { ..twisted, start: 130 }.sample(land_label).message(), naming(8))
    write_file("in/a", on_grid(twisted.header(), turned + nameless))
    expect run_command(only_rain).stdout.starts_with("in/a: held back: field 1: ")
  })
}

// How many of the kinds below can be written. They come first.
const good_kinds = 3

fn kinds_of_field(number: u8) -> List<List<u8>> {
  (air, soil) = (twisted.sample(label), twisted.sample(land_label))
  (coarse, southern) =
    (Sample { codes: List.filled(84, some(u64(1))) }, Order { north: -40 }.sample(label))
  encoded = Rice { width: 10 }.encode(air.codes.filter_map(code => code.map(each => Int(each))))
  packed_soil =
    Rice { width: 10 }.encode(soil.codes.filter_map(code => code.map(each => Int(each))))
  southern_soil = Order { north: -40 }.sample(land_label)
  kinds: List<(Header, List<u8>)> = [
    (air.header, air.message()),
    (soil.header, soil.message()),
    (air.header, framed(air, encoded)),
    (air.header, framed(air, Encoded { ..encoded, packed: [1] })),  // Its values are damaged.
    (air.header, air.message_with(703, [0, 40], "JPEG 2000")),
    (Order { ..twisted, start: 130 }.header(), soil.message()),  // It's mislabeled.
    (Order { ..twisted, start: 130 }.header(), framed(soil, packed_soil)),
    (Header { ..soil.header, mode: 0x90 }, soil.message()),  // Its mode contradicts its corners.
    (Order { north: -40, start: 90 }.header(), southern_soil.message()),
    (air.header, twisted.sample((y, x) => u64(x.abs() + y.abs())).message()),  // Its edges differ.
    (Header { template: 30 }, air.message()),
    (coarse.header, coarse.message()),
    (southern.header, southern.message()),  // It has no point north of the equator.
  ]

  kinds.map(((header, message)) => on_grid(header, own_sections(message, naming(number))))
}

test "a file fares just as its fields would, each alone and with no list" (seed: u16)
    with scenarios {
  set_time_limit(120s)
  var rng = random.new(seed)
  numbers: List<u8> = [8, 9, 1]
  kinds = numbers.map(number => kinds_of_field(number))

  // Each is a field, and whether it's chosen. Most of the chosen ones are good.
  fields = List.filled_by(1 + rng.below(8), _ => {
    which = rng.below(3)
    choices = if which < 2 and rng.below(4) > 0 { good_kinds } else { kinds[which].size }
    (copy kinds[which][rng.below(choices)], which < 2)
  })

  with_tool(() => {
    command = "-m mask -o out -r 70,110,0,-120"
    write_file("in/a", fields.flat_map(field => field.0))
    result = run_command("{command} --only 0.1.9,2.1.1,0.0.1,0.1.8 in/a")

    // Choosing parameters never gets a file written that would otherwise be held back.
    if result.exit_code == 0 { expect run_command("-m mask -o all in/a").exit_code != 1 }

    var wanted = List<u8>(), count = 0, coasts = 0
    for at, (field, is_chosen) in fields {
      write_file("alone", field)
      alone = run_command(if is_chosen { "{command} alone" } else { "-m mask -o out alone" })
      if not is_chosen and not alone.stdout.contains("held back") { continue }
      if alone.exit_code != 0 {
        stdout = alone.stdout.replace("alone", "in/a").replace("field 1:", "field {at + 1}:")
        expect result == CommandResult { ..alone, stdout } and read_file_bytes("out/a") is none
        return
      }

      wanted.extend(picked("out/alone", [1]))
      count += 1
      coasts += Int(alone.stdout == confirmed("alone"))
    }

    line = if count == 0 {
      "refused: it has none of the chosen parameters"
    } else {
      "written: {count.with_noun("field", "fields")}, {coasts} confirmed by coastlines, "
        + "{fields.size - count} left out"
    }

    expect result
      == CommandResult { exit_code: if count == 0 { 3 } else { 0 }, stdout: "in/a: {line}\n" }
    expect read_file_bytes("out/a") == if count == 0 { none } else { some(wanted) }
  })
}

test "whatever fails, the chosen fields are all written or none is" with scenarios {
  with_samples(only_files, () => check_all_or_nothing("-m mask -o out --only 0.1.8,2.0.25 odd"))
}
