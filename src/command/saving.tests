// What the command leaves on the disk, even if it fails or another run is at work.
import server/scenarios {
  CommandResult, check_all_or_nothing, check_concurrent, power_loss, read_file_bytes, run_command,
  write_file,
}
import ../main { with_machine, with_tool }
import ../samples { Header, Order, Sample }
import ./inputs { twisted, two_fields }

test "an output never replaces an input or another output" with scenarios {
  with_tool(() => {
    write_file("in/mask", two_fields(twisted))
    for (arguments, message) in [
      ("-o in in/a", "the output for a would replace an input"),
      ("-o . in/mask", "the output for mask would replace an input"),
      ("-o out mask in/mask", "two grids are named mask, so one would replace the other"),
    ] {
      expect run_command("-m mask {arguments}")
        == CommandResult { exit_code: 2, stderr: "gridalign: {message}\n" }
    }

    expect read_file_bytes("in/a") == two_fields(twisted)
      and read_file_bytes("mask") == Order {}.mask()
  })
}

test "whatever fails, an output is whole or isn't written" with scenarios {
  with_tool(() => check_all_or_nothing("-m mask -o out in/a"))
}

// A field with a point every 30 degrees, whose values show which one it is.
fn numbered_field(number: Int, is_northward: Bool) -> List<u8> {
  flipped = Header { first: (-90, 0), last: (90, 330), mode: 0x40 }
  codes =
    List.filled_by(84, i => some(u64(number + if is_northward { 6 - i / 12 } else { i / 12 })))
  Sample { header: if is_northward { flipped } else { Header {} }, codes, width: 9 }.message()
}

fn numbered_fields(file: Int, count: Int, is_northward: Bool) -> List<u8> {
  List.filled_by(count, i => numbered_field(10 * file + i, is_northward)).join([])
}

// Takes the number of fields in each file. The first file is refused at its end, once it's written.
fn check_whole_or_absent(counts: [Int]) {
  given = List.filled_by(
    counts.size,
    i => numbered_fields(i, counts[i], true) + "GRIB".repeat(Int(i == 0)).bytes,
  )
  earlier =
    List.filled_by(counts.size, i => if i % 2 == 0 { some(copy "earlier {i}".bytes) } else { none })
  with_machine([("in/notes", ""), ("out/notes", "")], () => {
    write_file(
      "mask",
      Sample { codes: List.filled_by(84, i => some(u64(Int(i % 12 < 5)))) }.message(),
    )
    for i, bytes in given {
      write_file("in/{i}", bytes)
      if earlier[i] is some(output) { write_file("out/{i}", output) }
    }

    names = List.filled_by(counts.size, i => "in/{i}")
    command = "-m mask -o out -r 90,0,-90,360 {names.join(" ")}"
    report = simulate(() => run_command(command)).stdout
    power_loss()
    for i, count in counts {
      is_whole = i > 0 and read_file_bytes("out/{i}") == numbered_fields(i, count, false)
      expect is_whole
        or (read_file_bytes("out/{i}") == earlier[i] and not report.contains("in/{i}: written"))
      expect read_file_bytes("in/{i}") == given[i]
    }

    // Running it again finishes the work.
    expect run_command(command).exit_code == 3
    for i, count in counts {
      expect read_file_bytes("out/{i}")
        == if i == 0 { earlier[0] } else { some(numbered_fields(i, count, false)) }
    }
  })
}

test "whatever fails, files of several jobs are each whole or as they were" with scenarios {
  set_time_limit(120s)
  check_whole_or_absent([40, 70, 33])
}

test "whatever fails, more files than are open at once are each whole or as they were"
    with scenarios {
  set_time_limit(120s)
  check_whole_or_absent(List.filled_by(18, i => if i == 2 { 33 } else { 1 }))
}

test "two runs at once act as if one ran after the other" with scenarios {
  with_tool(() => check_concurrent("-m mask -o out in/a", "-m mask -o out -r 50,0,0,50 in/a"))
}
