test "a list reads as just its entries, however often they come" (entries: List<Parameter>) {
  text = (entries + entries).map(each => "{each.discipline}.{each.category}.{each.number}")
  expect Parameters.read(text.join(","))?.listed
    == if entries.is_empty() { none } else { some(Set.of(entries)) }
}

test "a list reads back from its text" (list: Parameters) {
  expect Parameters.read("{list}") == if list.listed.is_empty() { none } else { some(list) }
}

test "a number may have leading zeros" {
  expect Parameters.read("00.010.{"0".repeat(30)}255")?.listed
    == Set.of([Parameter { discipline: 0, category: 10, number: 255 }])
}

test "one wrong entry spoils a list" {
  wrong = each(
    "",
    "2",
    "2.0",
    "2.0.25.1",
    "2..25",
    "2.0.",
    ".2.0.25",
    "256.0.0",
    "0.256.0",
    "2.0.256",
    "-0.1.8",
    "+0.1.8",
    " 0.1.8",
    "0.1.8 ",
    "0.1.x",
    "0.1.0x8",
    "0.1.1_0",
    "0.1.1e1",
    "0.1.٨",
    "0.1.8;2.0.25",
    "0.1.18446744073709551624",
  )

  expect Parameters.read(each("{wrong}", "0.0.0,{wrong}", "{wrong},0.0.0")) is none
}
