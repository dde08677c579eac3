import ./memory
import ./samples { section }

// Returns a message for each field, which has just that field.
fn split(message: [u8]) -> List<List<u8>> {
  memory.fields(message).map(field => {
    described = [
      field.identification,
      field.local_use,
      field.grid,
      field.product,
      field.representation,
    ].flat_map(extent => copy memory.part(message, extent))
    bitmap = field.bitmap?.extent()
    bitmap_size = bitmap?.size
    concat([
      header(field.discipline, size_with(described.size, bitmap_size, field.packed.size)),
      described,
      bitmap_header(bitmap_size),
      memory.part(message, bitmap else Extent {}),
      data_header(field.packed.size),
      memory.part(message, field.packed),
      end_mark,
    ])
  })
}

fn framed(sections: [u8]) -> List<u8> {
  concat(["GRIB", [0, 0, 2, 2], u64(20 + sections.size).be_bytes(), sections, "7777"])
}

fn opening() -> List<u8> { section(1, "who") + section(2, "local") + section(3, "grid") }

fn field_sections(bitmap: [u8], packed: [u8]) -> List<u8> {
  section(4, "what") + section(5, "how") + section(6, bitmap) + section(7, packed)
}

test "a message of one field is written back as it was" (packed: List<u8>, has_bitmap: Bool) {
  bitmap: List<u8> = if has_bitmap { [0, 0xa5] } else { [255] }
  message = framed(opening() + field_sections(bitmap, packed))
  expect split(message) == [message]
}

test "later fields share the grid, and may reuse a bitmap" {
  message = framed(
    opening()
      + field_sections([0, 0xa5], "a")
      + field_sections([255], "b")
      + field_sections([254], "c")
  )
  expect split(message) == [
    framed(opening() + field_sections([0, 0xa5], "a")),
    framed(opening() + field_sections([255], "b")),
    framed(opening() + field_sections([0, 0xa5], "c")),
  ]
}

test "each field has its own parameter, or none if its section 4 ends before that" {
  rest = section(5, "how") + section(6, [255]) + section(7, "")
  products: List<List<u8>> = [[0, 0, 0, 0, 3, 18], [0, 0, 0, 0, 3], [0, 0, 0, 8, 0, 25, 9], []]
  message = framed(opening() + products.flat_map(product => section(4, product) + rest))
  expect memory.fields(message).map(field => field.parameter) == [
    some(Parameter { discipline: 2, category: 3, number: 18 }),
    none,
    some(Parameter { discipline: 2, category: 0, number: 25 }),
    none,
  ]
}

test "a broken message is refused" {
  expect split("CDF") fails :damaged("a message doesn't begin with GRIB")
  expect split(framed(opening())) fails :damaged("a field has no data section")
  expect split(framed(opening() + section(7, ""))) fails :damaged("section 7 follows section 3")
  expect split(framed([0, 0, 0, 0, 1])) fails :damaged("a section doesn't fit in its message")
  expect split(framed(opening() + field_sections([254], ""))) fails :damaged(
    "there's no bitmap to reuse"
  )
  expect split(framed(opening() + field_sections([7], ""))) fails :unsupported(_)

  var message = framed(opening() + field_sections([255], "a"))
  for size in 0..message.size { expect split(message[..size]) fails :damaged(_) }
  message[7] = 1
  expect split(message) fails :unsupported("GRIB edition 1")
}
