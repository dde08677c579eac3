// The command on compressed fields and masks.
import server/scenarios { CommandResult, read_file_bytes, run_command, write_file }
import ../encoders { Encoded, Grouping, Rice, framed }
import ../main { with_samples, with_tool }
import ../memory
import ../packing { Packing }
import ../samples { Order, Sample, label }
import ./inputs { compressed_files, messages_in, twisted }
import ./reports {
  by_rows, confirmed, further_south, held_back, refused, rough_longitude, wrong_side,
}

fn widths_in(path: Str) -> List<Int> {
  messages_in(path).map(message => {
    Int(Packing.read(memory.part(message, memory.fields(message)[0].representation)).width)
  })
}

test "complex packing's missing values are checked against the coasts" with scenarios {
  with_samples(compressed_files, () => {
    expect run_command("-m mask -o out groups first-order") == CommandResult {
      exit_code: 1,
      stdout: confirmed("groups")
        + held_back("first-order", "55N 160E and {by_rows} {wrong_side} 232 to 0."),
    }

    expect widths_in("out/groups") == [4] and read_file_bytes("out/first-order") is none
  })
}

test "second-order differences give back values that can serve as a mask" with scenarios {
  with_samples(compressed_files, () => {
    expect run_command("-m mask -o out second-order")
      == CommandResult { stdout: confirmed("second-order") }
    expect widths_in("out/second-order") == [9]
    expect run_command("-m out/second-order -o again wet") == CommandResult {
      exit_code: 1,
      stdout: held_back("wet", "55N 0E and {by_rows} {wrong_side} 136 to 0."),
    }
  })
}

test "CCSDS keeps its width in a cutout, and has its filler found" with scenarios {
  with_samples(compressed_files, () => {
    move = "{further_south} 17 to 0."
    expect run_command("-m mask -o out -r 45,170,10,-130 ccsds ccsds-one-north") == CommandResult {
      exit_code: 1,
      stdout: confirmed("ccsds") + held_back("ccsds-one-north", "35N 0E and {by_rows} {move}"),
    }

    expect widths_in("out/ccsds") == [12]
  })
}

test "the mask may be compressed, and a file may mix its packings" with scenarios {
  with_samples(compressed_files, () => {
    westward = "running east to west and north to south, row by row (scanning mode 128)."
    expect run_command("-m ccsds-mask -o out soil") == CommandResult {
      exit_code: 1,
      stdout: held_back("soil", "55N 120E and {westward} {wrong_side} 250 to 0."),
    }

    expect run_command("-m complex-mask -o out mixed first-order") == CommandResult {
      exit_code: 1,
      stdout: "mixed: written: 4 fields, 4 confirmed by coastlines\n" + held_back(
        "first-order",
        "55N 160E and {by_rows} {wrong_side} 233 to 1. {rough_longitude}",
      ),
    }

    expect widths_in("out/mixed") == [0, 0, 0, 4]
  })
}

const damage = "it isn't valid GRIB2: its compressed values are damaged"

test "damaged values are refused even outside the region, and so is JPEG 2000" with scenarios {
  with_samples(compressed_files, () => {
    command = "-m mask -o out -r 55,0,45,90 cut-short miscounted below-zero jpeg groups"
    expect run_command(command) == CommandResult {
      exit_code: 3,
      stdout: refused("cut-short", damage)
        + refused("miscounted", damage, field: 2)
        + refused("below-zero", damage)
        + refused("jpeg", "packing template 5.40 isn't supported")
        + confirmed("groups"),
    }

    expect widths_in("out/groups") == [4]
  })
}

// Returns fields in three packings by turns, and what they're written as. Their sizes all differ.
fn mixed_packings(count: Int) -> (List<u8>, List<u8>) {
  var given = List<u8>(), wanted = List<u8>()
  for i in 0..count {
    (shift, width) = (i % 7, u8(10 + i % 7))
    field = Sample { ..twisted.sample((y, x) => label(y, x) << shift), width }
    codes = field.codes.filter_map(code => code.map(number => Int(number)))
    given.extend(match i % 3 {
      0 => framed(field, Grouping { order: 2 }.encode(codes.map(code => some(code))))
      1 => framed(field, Rice { width }.encode(codes))
      else => field.message()
    })

    wanted.extend(Sample { ..Order {}.sample((y, x) => label(y, x) << shift), width }.message())
  }

  (given, wanted)
}

test "whatever fails, compressed fields keep their order, and damage holds up no other job"
    with scenarios {
  set_time_limit(120s)
  (given, wanted) = mixed_packings(5)
  cut = framed(twisted.sample(label), Encoded { ..Rice { width: 9 }.encode([]), packed: [1] })
  with_tool(() => {
    write_file("in/a", given + cut + given + cut)
    write_file("in/b", given)
    command = "-m mask -o out -r 90,0,-90,360 in/a in/b"
    report = simulate(() => run_command(command)).stdout
    expect read_file_bytes("out/b") == wanted
      or (read_file_bytes("out/b") is none and not report.contains("in/b: written"))

    expect run_command(command) == CommandResult {
      exit_code: 3,
      stdout: "in/a: refused: field 6: {damage}\nin/b: written: 5 fields, 0 confirmed by coastlines\n",
    }

    expect read_file_bytes("out/a") is none and read_file_bytes("out/b") == wanted
  })
}
