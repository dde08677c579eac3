// Runs the whole command on a simulated machine. These tests are about files and their fields in
// general, and those in command/ each take one subject.
import server/scenarios { CommandResult, read_file_bytes, run_command, write_file }
import ./command/inputs { on_grid, own_sections, twisted, two_fields }
import ./command/reports { held_back, wrong_side }
import ./samples { Header, Order, Sample, label, land_label }

pub fn with_machine(files: [(Str, [u8])], scene: fn()) {
  scenarios.run(main, autostart: false, files: files, () => scene())
}

// The machine has a ten-degree mask, a good file at in/a, and one that isn't GRIB at in/notes.
pub fn with_tool(scene: fn()) {
  with_machine([("in/notes", "not a grid")], () => {
    write_file("mask", Order {}.mask())
    write_file("in/a", two_fields(twisted))
    scene()
  })
}

// Adds a folder's files to the machine, without their ".grib2".
pub fn with_samples(files: [(Str, [u8])], scene: fn()) {
  with_tool(() => {
    for (name, bytes) in files { write_file(name.trim_suffix(".grib2"), bytes) }
    scene()
  })
}

test "writes every field of a file" with scenarios {
  with_tool(() => {
    expect run_command("-m mask -o out -r 90,0,-90,360 in/a")
      == CommandResult { stdout: "in/a: written: 2 fields, 1 confirmed by coastlines\n" }
    expect read_file_bytes("out/a") == two_fields(Order {})
  })
}

test "the world starts at the date line unless a region is given" with scenarios {
  with_tool(() => {
    write_file("b", twisted.sample(label).message())
    expect run_command("-m mask -o out b").exit_code == 0
    expected = Order { start: 180 }.sample(label)
    expect read_file_bytes("out/b")
      == Sample { ..expected, header: Header { ..expected.header, last: (-90, 170) } }.message()

    expect run_command("-m mask -o out --region -25,165,-45,-165 b").exit_code == 0
    header = Header { columns: 3, rows: 2, first: (-30, 170), last: (-40, 190), spacing: 10 }
    expect read_file_bytes("out/b")
      == Sample { header, codes: [449, 450, 451, 485, 486, 487] }.message()
  })
}

test "one bad field keeps its file from being written, but not the others" with scenarios {
  with_tool(() => {
    coarse = Sample { codes: List.filled(84, some(u64(1))) }
    write_file("in/b", two_fields(twisted) + coarse.message())
    result = run_command("-m mask -o out in/b in/notes in/a")
    expect result.exit_code == 3
    expect result.stdout.lines()[..2] == [
      "in/b: refused: field 3: it would need interpolation, since it has 12 longitudes and the mask has 36",
      "in/notes: refused: field 1: it isn't valid GRIB2: a message doesn't begin with GRIB",
    ]
    expect read_file_bytes("out/b") is none and read_file_bytes("out/a") is not none
  })
}

test "a file is held back whole if one field's coastlines contradict it" with scenarios {
  with_tool(() => {
    soil = Order { mode: 0x50, start: -170, south: -60 }.sample(land_label)
    mislabeled = Sample { ..soil, header: Order { south: -60 }.header() }
    write_file("in/a", Order {}.sample(label).message() + mislabeled.message())
    write_file("out/a", "an earlier output")
    var wrong_points = 0
    for i, code in (Order { south: -60 }).sample(land_label).codes {
      wrong_points += Int((code is none) != (soil.codes[i] is none))
    }

    // The whole world is checked, even for a region that has no coast.
    advice = "60S 170W and running west to east and south to north, row by row, with every other "
      + "row reversed (scanning mode 80). {wrong_side} {wrong_points} to 0."
    expect run_command("-m mask -o out -r 0,-150,-20,-130 in/a")
      == CommandResult { exit_code: 1, stdout: held_back("in/a", advice, field: 2) }
    expect read_file_bytes("out/a") == "an earlier output".bytes
  })
}

test "many files and fields at once each keep their own order" with scenarios {
  set_time_limit(120s)
  with_tool(() => {
    // There are more files than are open at once, and one has enough fields for several jobs.
    counts = List.filled_by(18, i => if i == 0 { 33 } else { 1 + i % 3 })
    (given, wanted) = (two_fields(twisted), two_fields(Order {}))
    for i, count in counts { write_file("in/{i}", given.repeat(count)) }
    names = List.filled_by(counts.size, i => "in/{i}")
    lines = List.filled_by(counts.size, i => {
      "in/{i}: written: {2 * counts[i]} fields, {counts[i]} confirmed by coastlines\n"
    })

    expect run_command("-m mask -o out -r 90,0,-90,360 {names.join(" ")}")
      == CommandResult { stdout: lines.join("") }
    for i, count in counts { expect read_file_bytes("out/{i}") == wanted.repeat(count) }
  })
}

test "a file's first problem is the one reported, whichever is found first" with scenarios {
  with_tool(() => {
    mislabeled = Sample { ..Order { start: 90 }.sample(land_label), header: Order {}.header() }
    coarse = Sample { codes: List.filled(84, some(u64(1))) }.message()
    (good, held) = (two_fields(twisted), mislabeled.message())
    write_file("in/b", good + held + good + coarse)
    write_file("in/c", good + held + held[..100])
    write_file("in/e", good.repeat(20) + held + good.repeat(20) + coarse)
    write_file("in/d", good + good + held[..100] + held)
    lines =
      run_command("-m mask -o out in/b in/c in/d in/e in/a").stdout.lines().map(line => copy line)
    expect lines[0].starts_with("in/b: held back: field 3: ")
    expect lines[1].starts_with("in/c: held back: field 3: ")
    expect lines[2].starts_with("in/d: refused: field 5: it isn't valid GRIB2: ")
    expect lines[3].starts_with("in/e: held back: field 41: ")
    expect lines[4] == "in/a: written: 2 fields, 1 confirmed by coastlines"
    for name in ["b", "c", "d", "e"] { expect read_file_bytes("out/{name}") is none }
  })
}

test "each field of a message gets its own, with the sections that they shared" with scenarios {
  with_tool(() => {
    write_file("in/a", with_local_use([twisted.sample(land_label), twisted.sample(label)]))
    expect run_command("-m mask -o out -r 90,0,-90,360 in/a").exit_code == 0
    expect read_file_bytes("out/a")
      == with_local_use([Order {}.sample(land_label)]) + with_local_use([Order {}.sample(label)])
  })
}

// One message for fields on one grid, with a section 2.
fn with_local_use(fields: [Sample]) -> List<u8> {
  on_grid(fields[0].header, fields.flat_map(field => own_sections(field.message())))
}

test "a file that's empty or cut short is refused" with scenarios {
  with_tool(() => {
    write_file("in/a", two_fields(twisted)[..each(0, 10, 500, 1300)])
    expect run_command("-m mask -o out in/a").exit_code == 3
    expect read_file_bytes("out/a") is none
  })
}

test "missing files and a bad mask" with scenarios {
  with_tool(() => {
    expect run_command("-m mask -o out x")
      == CommandResult { exit_code: 4, stdout: "x: failed: x: no such file or folder\n" }
    expect run_command("-m x -o out in/a")
      == CommandResult { exit_code: 2, stderr: "gridalign: x: no such file or folder\n" }
    of_folder = run_command("-m mask -o out in/")
    expect of_folder.exit_code == 4 and of_folder.stdout.contains("folder")
    expect run_command("-m in/notes -o out in/a").exit_code == 2
    expect run_command("-m mask -o out -r 1,2,3,4 in/a").exit_code == 2
  })
}

test "a count of over a thousand is written in plain digits" with scenarios {
  set_time_limit(120s)
  land = List.filled_by(84, i => if i % 12 < 5 { some(u64(1)) } else { none })
  with_tool(() => {
    write_file("mask", Sample { codes: land }.message())
    write_file("in/a", Sample { codes: land }.message().repeat(1200))
    expect run_command("-m mask -o out in/a")
      == CommandResult { stdout: "in/a: written: 1200 fields, 1200 confirmed by coastlines\n" }
  })
}
