import ./samples { section }

fn framed(sections: [u8]) -> List<u8> {
  concat(["GRIB", [0, 0, 2, 2], u64(20 + sections.size).be_bytes(), sections, "7777"])
}

fn opening() -> List<u8> { section(1, "who") + section(2, "local") + section(3, "grid") }

fn field_sections(bitmap: [u8], packed: [u8]) -> List<u8> {
  section(4, "what") + section(5, "how") + section(6, bitmap) + section(7, packed)
}

test "a message of one field is written back as it was" (packed: List<u8>, has_bitmap: Bool) {
  bitmap: List<u8> = if has_bitmap { [0, 0xa5] } else { [255] }
  message = framed(opening() + field_sections(bitmap, packed))
  expect fields(message).map(field => field.message()) == [message]
}

test "later fields share the grid, and may reuse a bitmap" {
  message = framed(
    opening()
      + field_sections([0, 0xa5], "a")
      + field_sections([255], "b")
      + field_sections([254], "c")
  )
  expect fields(message).map(field => field.message()) == [
    framed(opening() + field_sections([0, 0xa5], "a")),
    framed(opening() + field_sections([255], "b")),
    framed(opening() + field_sections([0, 0xa5], "c")),
  ]
}

test "a broken message is refused" {
  expect fields("CDF") fails :damaged("a message doesn't begin with GRIB")
  expect fields(framed(opening())) fails :damaged("a field has no data section")
  expect fields(framed(opening() + section(7, ""))) fails :damaged("section 7 follows section 3")
  expect fields(framed([0, 0, 0, 0, 1])) fails :damaged("a section doesn't fit in its message")
  expect fields(framed(opening() + field_sections([254], ""))) fails :damaged(
    "there's no bitmap to reuse"
  )
  expect fields(framed(opening() + field_sections([7], ""))) fails :unsupported(_)

  var message = framed(opening() + field_sections([255], "a"))
  for size in 0..message.size { expect fields(message[..size]) fails :damaged(_) }
  message[7] = 1
  expect fields(message) fails :unsupported("GRIB edition 1")
}
