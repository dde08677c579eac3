// Takes GRIB2 messages apart into sections, and puts them together again (WMO FM 92).
//
// A message is a header, some sections and "7777". Each section begins with its size and number.
// Sections 2 to 7, 3 to 7 or 4 to 7 may come again, and each section 7 completes a field.
import ./refusal { Refusal }

must not panic

pub const header_size = 16
const section_header_size = 5
const end_mark = "7777"

// The values of section 6's bitmap indicator.
const bitmap_follows = 0
const previous_bitmap = 254
const no_bitmap = 255

// One grid of values. All but the last two parts are whole sections.
pub data Field {
  discipline: u8,
  identification: [u8] = [],
  local_use: [u8] = [],
  grid: [u8] = [],
  product: [u8] = [],
  representation: [u8] = [],
  bitmap: [u8]? = none,  // A bit for each point, which is set if the point has a value.
  packed: [u8] = [],
}

// Returns the size of the message that begins with these bytes.
pub fn message_size(header: [u8]) -> Size {
  claim if succeeds { header.size >= header_size and result >= header_size + 4 }

  if not header.starts_with("GRIB") { fail Refusal.damaged("a message doesn't begin with GRIB") }
  if header.size < header_size { fail cut_short() }
  if header[7] != 2 { fail Refusal.unsupported("GRIB edition {header[7]}") }
  size = Size.of(header.load_be64(8)) else fail cut_short()
  if size < header_size + end_mark.size { fail cut_short() }
  size
}

pub fn cut_short() -> Refusal { :damaged("a message is cut short") }

pub fn fields(message: [u8]) -> List<Field> {
  if message_size(message) != message.size or not message.ends_with(end_mark) {
    fail Refusal.damaged("a message doesn't end where it says")
  }

  var found = List<Field>(), field = Field { discipline: message[6] }
  var rest = message[header_size..message.size - end_mark.size]
  var previous = u8(0), last_bitmap: [u8]? = none
  while previous != 7 or not rest.is_empty() {
    size = Int(rest.be32(0) else fail Refusal.damaged("a field has no data section"))
    if size < section_header_size or size > rest.size {
      fail Refusal.damaged("a section doesn't fit in its message")
    }

    section = rest[..size]
    number = section[4]
    if not may_follow(previous, number) {
      fail Refusal.damaged("section {number} follows section {previous}")
    }

    match number {
      1 => field.identification = section
      2 => field.local_use = section
      3 => field.grid = section
      4 => field.product = section
      5 => field.representation = section
      6 => {
        field.bitmap = bitmap_of(section, last_bitmap)
        last_bitmap = field.bitmap else last_bitmap
      }
      else => found.push(Field { ..field, packed: section[section_header_size..] })
    }

    (previous, rest) = (number, rest[size..])
  }

  found
}

fn may_follow(previous: u8, next: u8) -> Bool {
  match previous {
    1 => next is 2 | 3
    7 => next is 2 | 3 | 4
    else => next == Int(previous) + 1
  }
}

fn bitmap_of(section: [u8], last_bitmap: [u8]?) -> [u8]? {
  if section.size < 6 { fail Refusal.damaged("section 6 is too short") }
  match section[5] {
    grib.bitmap_follows => section[6..]
    grib.previous_bitmap if last_bitmap is none =>
      fail Refusal.damaged("there's no bitmap to reuse")
    grib.previous_bitmap => last_bitmap
    grib.no_bitmap => none
    else => fail Refusal.unsupported("a bitmap that's kept outside the file")
  }
}

// Returns a message that has just this field.
pub fn Field.message(self) -> List<u8> {
  (indicator, bitmap) = if @bitmap is some(bits) {
    (bitmap_follows, bits)
  } else {
    (no_bitmap, "".bytes)
  }

  var message = concat(["GRIB", [0, 0, @discipline, 2], [u8(0); 8]])
  for section in [@identification, @local_use, @grid, @product, @representation] {
    message.extend(section)
  }

  begin_section(6, 1 + bitmap.size, edit message)
  message.push(u8(indicator))
  message.extend(bitmap)

  begin_section(7, @packed.size, edit message)
  message.reserve(@packed.size + end_mark.size)
  message.extend(@packed)
  message.extend(end_mark)
  message.store_be64(8, u64(message.size))
  message
}

fn begin_section(number: u8, body_size: Int, edit message: List<u8>) {
  require 0 <= body_size <= 1 << 60

  message.put_be32(
    u32.of(section_header_size + body_size) else fail Refusal.unsupported("a section of 4 GB")
  )
  message.push(number)
}
