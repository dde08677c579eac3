// The command on small soil files that each have one thing odd or wrong.
import server/scenarios { CommandResult, read_file_bytes, run_command, write_file }
import ../main { with_samples }
import ../memory
import ./inputs { odd_files, picked, plainly_aligned }
import ./reports { by_columns, confirmed, held_back, refused, wrong_side }

test "a repeated edge is written once, unless its copies differ in a value or a gap"
    with scenarios {
  with_samples(odd_files, () => {
    expect run_command("--mask mask --out out ring torn holed") == CommandResult {
      exit_code: 3,
      stdout: confirmed("ring")
        + refused("torn", "the copies of its edge column differ at 40N")
        + refused("holed", "the copies of its edge column differ at 20N"),
    }

    expect read_file_bytes("out/torn") is none and read_file_bytes("out/holed") is none
    expect read_file_bytes("out/ring") == plainly_aligned("ring", "mask")

    // These are its columns and rows, and its first latitude and longitude.
    ring = picked("out/ring", [1])
    grid = memory.part(ring, memory.fields(ring)[0].grid)
    expect [30, 34, 46, 50].map(at => Int(grid.load_be32(at))) == [72, 8, 70_000_000, 180_000_000]
  })
}

test "a mode that contradicts the corners is held back if it's at fault, and otherwise refused"
    with scenarios {
  wrong_way = "it isn't valid GRIB2: the latitudes don't run the way the scanning mode says"
  with_samples(odd_files, () => {
    expect run_command("--mask mask --out out wrong-mode wrong-corners") == CommandResult {
      exit_code: 3,
      stdout: held_back("wrong-mode", "70N 0E and {by_columns} {wrong_side} 72 to 0.")
        + refused("wrong-corners", wrong_way),
    }

    for name in ["wrong-mode", "wrong-corners"] { expect read_file_bytes("out/{name}") is none }
  })
}

test "if --only is given twice, the last list counts" with scenarios {
  with_samples(odd_files, () => {
    expect run_command("--mask mask --out out --only 2.0.2 --only 2.0.25 pair")
      == CommandResult { stdout: "pair: written: 1 field, 1 confirmed by coastlines, 1 left out\n" }

    // Its second field is the 134 bytes before its "7777".
    pair = picked("pair", [1])
    size = pair.size - 134
    write_file("first", concat([pair[..8], u64(size).be_bytes(), pair[16..size - 4], "7777"]))
    expect read_file_bytes("out/pair") == plainly_aligned("first", "mask")
  })
}

test "a bitmap that's kept outside the file is reported at its message's first field"
    with scenarios {
  with_samples(odd_files, () => {
    expect run_command("--mask mask --out out --only 2.0.2 day") == CommandResult {
      exit_code: 3,
      stdout: refused("day", "a bitmap that's kept outside the file isn't supported", field: 2),
    }

    expect read_file_bytes("out/day") is none
  })
}

test "a file that's missing, or has a byte after its last message, stops no other" with scenarios {
  with_samples(odd_files, () => {
    expect run_command("--mask mask --out out absent trailing soil") == CommandResult {
      exit_code: 4,
      stdout: "absent: failed: absent: no such file or folder\n"
        + refused("trailing", "it isn't valid GRIB2: a message doesn't begin with GRIB", field: 2)
        + confirmed("soil"),
    }

    expect read_file_bytes("out/absent") is none and read_file_bytes("out/trailing") is none
    expect read_file_bytes("out/soil") == plainly_aligned("soil", "mask")
  })
}

test "a region between two rows has no point" with scenarios {
  with_samples(odd_files, () => {
    expect run_command("--mask mask --out out --region 39,0,31,90 soil")
      == CommandResult { exit_code: 3, stdout: refused("soil", "it has no point in the region") }
    expect read_file_bytes("out/soil") is none
  })
}

test "a file isn't aligned into its own folder" with scenarios {
  with_samples(odd_files, () => {
    write_file("in/soil", picked("soil", [1]))
    expect run_command("--mask mask --out in in/soil") == CommandResult {
      exit_code: 2,
      stderr: "gridalign: the output for soil would replace an input\n",
    }

    expect read_file_bytes("in/soil") == read_file_bytes("soil")
  })
}
