// The command with --only: which fields are written, and which still stop their file.
import random
import server/scenarios {
  CommandResult, check_all_or_nothing, read_file_bytes, run_command, write_file,
}
import ../encoders { Encoded, Rice, framed }
import ../main { with_samples, with_tool }
import ../samples { Header, Order, Sample, label, land_label, plain_pack, section }
import ./inputs { left_out_files, on_grid, only_files, own_sections, picked, twisted }
import ./reports { by_rows, confirmed, held_back, refused, wrong_side }

test "only the listed parameters are written, just as they would be otherwise" with scenarios {
  with_samples(only_files, () => {
    expect run_command("-m mask -o all day air").exit_code == 0
    expect run_command("-m mask -o out --only 2.0.25 day")
      == CommandResult { stdout: "day: written: 2 fields, 2 confirmed by coastlines, 3 left out\n" }
    expect read_file_bytes("out/day") == picked("all/day", [2, 5])

    expect run_command("-m mask -o out --only 0.0.0 day air") == CommandResult {
      stdout: "day: written: 1 field, 0 confirmed by coastlines, 4 left out\n"
        + "air: written: 1 field, 0 confirmed by coastlines, 0 left out\n",
    }

    expect read_file_bytes("out/day") == picked("all/day", [1])
    expect read_file_bytes("out/air") == picked("all/air", [1])
  })
}

test "chosen fields are cut out once each, in the file's order" with scenarios {
  with_samples(only_files, () => {
    command = "-m mask --region 45,170,10,-130 day"
    expect run_command("{command} -o all").exit_code == 0
    expect run_command("{command} -o out --only 2.0.192,2.0.25,0.1.8,2.0.25")
      == CommandResult { stdout: "day: written: 3 fields, 2 confirmed by coastlines, 2 left out\n" }
    expect read_file_bytes("out/day") == picked("all/day", [2, 3, 5])
  })
}

test "a field is only refused if it's chosen, and is numbered among them all" with scenarios {
  with_samples(only_files, () => {
    expect run_command("-m mask -o out --only 0.2.2,2.0.25 odd turned") == CommandResult {
      exit_code: 3,
      stdout: refused(
        "odd",
        "it would need interpolation, since the mask has no column at 1.25E",
        field: 3,
      ) + held_back("turned", "55N 160E and {by_rows} {wrong_side} 232 to 0.", field: 3),
    }

    expect read_file_bytes("out/odd") is none and read_file_bytes("out/turned") is none
    expect run_command("-m mask -o out --only 0.1.8,2.0.25 odd")
      == CommandResult { stdout: "odd: written: 2 fields, 1 confirmed by coastlines, 3 left out\n" }
    expect run_command("-m mask -o out --only 0.1.8 turned").stdout
      .starts_with("turned: held back: field 3: ")
  })
}

test "a file is refused if nothing is chosen, or if what's left out is cut short" with scenarios {
  with_samples(only_files, () => {
    cut_short = "short: refused: field 2: it isn't valid GRIB2: a message is cut short\n"
    write_file("out/soil", "an earlier output")
    expect run_command("-m mask -o out --only 0.1.8 soil short day") == CommandResult {
      exit_code: 3,
      stdout: "soil: refused: it has none of the chosen parameters\n"
        + cut_short
        + "day: written: 1 field, 0 confirmed by coastlines, 4 left out\n",
    }

    expect read_file_bytes("out/soil") == "an earlier output".bytes
    expect read_file_bytes("out/short") is none
    expect run_command("-m mask -o out --only 9.9.9 short")
      == CommandResult { exit_code: 3, stdout: cut_short }
  })
}

test "a field that's left out still holds its file back, in any region" with scenarios {
  half_turn = "45N 0E and {by_rows} {wrong_side} 240 to 0."
  turned = held_back("turned", half_turn, field: 2)
  with_samples(left_out_files, () => {
    // The second field of day is in JPEG 2000, so it can't be checked.
    expect run_command("-m mask -o out --only 0.0.0 turned day") == CommandResult {
      exit_code: 1,
      stdout: turned + "day: written: 1 field, 0 confirmed by coastlines, 2 left out\n",
    }

    write_file("air", picked("day", [1]))
    expect run_command("-m mask -o out air").exit_code == 0
    expect read_file_bytes("out/day") == picked("out/air", [1])

    // No field of soil is chosen, and the chosen one of packed would be refused.
    expect run_command("-m mask -o out -r 5,0,0,90 --only 0.0.0 turned soil packed")
      == CommandResult {
        exit_code: 1,
        stdout: turned + held_back("soil", half_turn) + held_back("packed", half_turn),
      }

    for name in ["turned", "soil", "packed"] { expect read_file_bytes("out/{name}") is none }
  })
}

test "a wrong list is an argument error" with scenarios {
  with_samples(only_files, () => {
    result =
      run_command("-m mask -o out --only{each(" 0.1.8,2.0", " 2.0.256", " -1.0.0", "=")} day")
    expect result.exit_code == 2 and result.stdout == "" and result.stderr.contains("--only")
    expect read_file_bytes("out/day") is none
  })
}

// The shortest section 4 that names the parameter 0.1.NUMBER, after its header.
fn naming(number: u8) -> List<u8> { [0, 0, 0, 0, 1, number] }

// One message of land fields. Takes each one's parameter number and bitmap indicator.
fn with_bitmaps(order: Order, fields: [(u8, u8)]) -> List<u8> {
  soil = order.sample(land_label)
  bits = plain_pack(soil.codes.map(code => u64(Int(code is not none))), 1)
  on_grid(soil.header, fields.flat_map(((number, indicator)) => {
    own = own_sections(soil.message(), naming(number))
    if indicator == 0 {
      own
    } else {
      own.replace(section(6, concat([[0], bits])), section(6, [indicator]))
    }
  }))
}

const only_rain = "-m mask -o out -r 90,0,-90,360 --only 0.1.8 in/a"

fn refusal_of_a(field: Int, reason: Str) -> CommandResult {
  CommandResult { exit_code: 3, stdout: refused("in/a", reason, field) }
}

test "a chosen field keeps the sections that it shares with one that's left out" with scenarios {
  with_tool(() => {
    write_file("in/a", with_bitmaps(twisted, [(1, 0), (1, 255), (8, 254)]))
    expect run_command(only_rain)
      == CommandResult { stdout: "in/a: written: 1 field, 1 confirmed by coastlines, 2 left out\n" }
    expect read_file_bytes("out/a") == with_bitmaps(Order {}, [(8, 0)])
  })
}

test "a bitmap that's kept outside the file only matters if a chosen field needs it"
    with scenarios {
  outside = refusal_of_a(1, "a bitmap that's kept outside the file isn't supported")
  with_tool(() => {
    write_file("in/a", with_bitmaps(twisted, [(1, 7), (1, 254), (1, 0), (8, 254), (1, 253)]))
    expect run_command(only_rain).exit_code == 0
    expect read_file_bytes("out/a") == with_bitmaps(Order {}, [(8, 0)])
    expect run_command("-m mask -o out in/a") == outside

    write_file("in/a", with_bitmaps(twisted, [(8, 7)]))
    expect run_command(only_rain) == outside

    // It mustn't be given the first field's bitmap, though that would fit.
    write_file("in/a", with_bitmaps(twisted, [(1, 0), (1, 7), (1, 255), (8, 254)]))
    expect run_command(only_rain) == outside

    write_file("in/a", with_bitmaps(twisted, [(1, 254), (8, 0)]))
    expect run_command(only_rain)
      == refusal_of_a(1, "it isn't valid GRIB2: there's no bitmap to reuse")
  })
}

test "a bitmap that's kept outside the file is reported before later damage to its message"
    with scenarios {
  (number, reason) = each(
    (8, "a bitmap that's kept outside the file isn't supported"),
    (1, "it isn't valid GRIB2: a field has no data section"),
  )

  // The message ends with that bitmap's section, or with the next field's section 4.
  broken = concat([
    section(4, naming(u8(number))),
    section(5, "how"),
    section(6, [7]),
    each(List<u8>(), section(7, "") + section(4, naming(8))),
  ])

  with_tool(() => {
    write_file("in/a", on_grid(twisted.header(), broken))
    expect run_command(only_rain) == refusal_of_a(1, reason)
  })
}

test "a left-out field isn't judged without a bitmap that's kept outside the file" with scenarios {
  // As it is, this field has no gaps in a bitmap, and its filler holds it back.
  filled = Order { start: 90 }.sample((y, x) => land_label(y, x) else 999)
  soil = Sample { ..filled, header: Order {}.header(), discipline: 2 }.message()
  rain = on_grid(twisted.header(), own_sections(twisted.sample(label).message(), naming(8)))
  with_tool(() => {
    write_file("in/a", rain + soil)
    expect run_command(only_rain).stdout.starts_with("in/a: held back: field 2: ")
    write_file("in/a", rain + soil.replace(section(6, [255]), section(6, [7])))
    expect run_command(only_rain).exit_code == 0
  })
}

test "a field that names no parameter is refused in its turn, but only with a list" with scenarios {
  air = twisted.sample(label).message()
  nameless = own_sections(air, naming(8)[..each(0, 5)])
  with_tool(() => {
    write_file("in/a", on_grid(twisted.header(), own_sections(air, naming(1)) + nameless))
    expect run_command(only_rain) == refusal_of_a(2, "it isn't valid GRIB2: section 4 is too short")
    expect run_command("-m mask -o out in/a")
      == CommandResult { stdout: "in/a: written: 2 fields, 0 confirmed by coastlines\n" }

    turned = own_sections(Order { ..twisted, start: 130 }.sample(land_label).message(), naming(8))
    write_file("in/a", on_grid(twisted.header(), turned + nameless))
    expect run_command(only_rain).stdout.starts_with("in/a: held back: field 1: ")
  })
}

// How many of the kinds below can be written. They come first.
const good_kinds = 3

fn kinds_of_field(number: u8) -> List<List<u8>> {
  (air, soil) = (twisted.sample(label), twisted.sample(land_label))
  (coarse, southern) =
    (Sample { codes: List.filled(84, some(u64(1))) }, Order { north: -40 }.sample(label))
  encoded = Rice { width: 10 }.encode(air.codes.filter_map(code => code.map(each => Int(each))))
  packed_soil =
    Rice { width: 10 }.encode(soil.codes.filter_map(code => code.map(each => Int(each))))
  southern_soil = Order { north: -40 }.sample(land_label)
  kinds: List<(Header, List<u8>)> = [
    (air.header, air.message()),
    (soil.header, soil.message()),
    (air.header, framed(air, encoded)),
    (air.header, framed(air, Encoded { ..encoded, packed: [1] })),  // Its values are damaged.
    (air.header, air.message_with(703, [0, 40], "JPEG 2000")),
    (Order { ..twisted, start: 130 }.header(), soil.message()),  // It's mislabeled.
    (Order { ..twisted, start: 130 }.header(), framed(soil, packed_soil)),
    (Header { ..soil.header, mode: 0x90 }, soil.message()),  // Its mode contradicts its corners.
    (Order { north: -40, start: 90 }.header(), southern_soil.message()),
    (air.header, twisted.sample((y, x) => u64(x.abs() + y.abs())).message()),  // Its edges differ.
    (Header { template: 30 }, air.message()),
    (coarse.header, coarse.message()),
    (southern.header, southern.message()),  // It has no point north of the equator.
  ]

  kinds.map(((header, message)) => on_grid(header, own_sections(message, naming(number))))
}

test "a file fares just as its fields would, each alone and with no list" (seed: u16)
    with scenarios {
  set_time_limit(120s)
  var rng = random.new(seed)
  numbers: List<u8> = [8, 9, 1]
  kinds = numbers.map(number => kinds_of_field(number))

  // Each is a field, and whether it's chosen. Most of the chosen ones are good.
  fields = List.filled_by(1 + rng.below(8), _ => {
    which = rng.below(3)
    choices = if which < 2 and rng.below(4) > 0 { good_kinds } else { kinds[which].size }
    (copy kinds[which][rng.below(choices)], which < 2)
  })

  with_tool(() => {
    command = "-m mask -o out -r 70,110,0,-120"
    write_file("in/a", fields.flat_map(field => field.0))
    result = run_command("{command} --only 0.1.9,2.1.1,0.0.1,0.1.8 in/a")

    // Choosing parameters never gets a file written that would otherwise be held back.
    if result.exit_code == 0 { expect run_command("-m mask -o all in/a").exit_code != 1 }

    var wanted = List<u8>(), count = 0, coasts = 0
    for at, (field, is_chosen) in fields {
      write_file("alone", field)
      alone = run_command(if is_chosen { "{command} alone" } else { "-m mask -o out alone" })
      if not is_chosen and not alone.stdout.contains("held back") { continue }
      if alone.exit_code != 0 {
        stdout = alone.stdout.replace("alone", "in/a").replace("field 1:", "field {at + 1}:")
        expect result == CommandResult { ..alone, stdout } and read_file_bytes("out/a") is none
        return
      }

      wanted.extend(picked("out/alone", [1]))
      count += 1
      coasts += Int(alone.stdout == confirmed("alone"))
    }

    line = if count == 0 {
      "refused: it has none of the chosen parameters"
    } else {
      "written: {count.with_noun("field", "fields")}, {coasts} confirmed by coastlines, "
        + "{fields.size - count} left out"
    }

    expect result
      == CommandResult { exit_code: if count == 0 { 3 } else { 0 }, stdout: "in/a: {line}\n" }
    expect read_file_bytes("out/a") == if count == 0 { none } else { some(wanted) }
  })
}

test "whatever fails, the chosen fields are all written or none is" with scenarios {
  with_samples(only_files, () => check_all_or_nothing("-m mask -o out --only 0.1.8,2.0.25 odd"))
}
