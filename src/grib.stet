// Takes GRIB2 messages apart into sections, and puts them together again (WMO FM 92).
//
// A message is a header, some sections and "7777". Each section begins with its size and number.
// Sections 2 to 7, 3 to 7 or 4 to 7 may come again, and each section 7 completes a field.
import ./input { Extent }
import ./parameters { Parameter }
import ./refusal { Refusal }

must not panic

pub const header_size = 16
const section_header_size = 5
const bitmap_header_size = 6
const category_at = 9
const parameter_number_at = 10
const packing_template_at = 9
pub const end_mark = "7777"

// The values of section 6's bitmap indicator.
const bitmap_follows = 0
const previous_bitmap = 254
const no_bitmap = 255

// Where one grid of values is in the input. All but the last two extents are whole sections.
pub data Field {
  discipline: u8,
  parameter: Parameter? = none,  // It's none if section 4 is too short to say.
  identification: Extent = Extent {},
  local_use: Extent = Extent {},
  grid: Extent = Extent {},
  product: Extent = Extent {},
  representation: Extent = Extent {},
  packing_template: u16? = none,  // It's none if section 5 is too short to say.
  bitmap: Bitmap? = none,
  packed: Extent = Extent {},
}

// A bit for each point, which is set if the point has a value. A field's maker may keep it outside
// the file, and then the values can't be placed.
pub type Bitmap = inside(Extent) | outside

pub fn Bitmap.extent(self) -> Extent {
  match self {
    :inside(extent) => extent
    :outside => fail kept_outside()
  }
}

fn kept_outside() -> Refusal { :unsupported("a bitmap that's kept outside the file") }

// A message's fields, as far as any fault in its structure. A field is found with its section 6, so
// the last one before a fault may have no data.
pub type Message { found: List<Field>, fault: Refusal? }

pub spec fn Message.all_found(self) -> List<Field> { @found }

// Fails with whichever comes first in the message: a fault, or a field that's needed and whose
// bitmap is kept outside the file.
pub fn Message.fields(self, is_needed: fn(Field) -> Bool) -> [Field] {
  if @found.any(field => field.bitmap is some(:outside) and is_needed(field)) {
    fail kept_outside()
  }

  if @fault is some(refusal) { fail refusal }
  @found
}

// The input's bytes from some offset on. Any that are beyond its end may be anything.
pub type Glimpse = [u8; header_size]

// Returns the size of the message that begins with these bytes.
pub fn message_size(header: [u8]) -> Size {
  claim if succeeds { header.size >= header_size and result >= header_size + 4 }

  if not header.starts_with("GRIB") { fail Refusal.damaged("a message doesn't begin with GRIB") }
  if header.size < header_size { fail cut_short() }
  if header[7] != 2 { fail Refusal.unsupported("GRIB edition {header[7]}") }
  size = Size.of(header.load_be64(8)) else fail cut_short()
  if size < header_size + end_mark.size { fail cut_short() }
  size
}

pub fn cut_short() -> Refusal { :damaged("a message is cut short") }

// `peek` is only asked for offsets inside the message.
pub fn Message.read<E>(message: Extent, peek: fn(Size) -> Glimpse fails E) -> Message fails E {
  var found = List<Field>()
  find_fields(message, edit found, at => peek(at)) catch Refusal(fault) {
    return Message { found, fault }
  }

  Message { found, fault: none }
}

fn find_fields<E>(message: Extent, edit found: List<Field>, peek: fn(Size) -> Glimpse fails E)
    fails E | Refusal {
  message_end = message.end()
  header = peek(message.at)
  if message_size(header.first_items(message.size)) != message.size
      or not peek(message_end - end_mark.size).starts_with(end_mark) {
    fail Refusal.damaged("a message doesn't end where it says")
  }

  var field = Field { discipline: header[6] }
  var at: Size = message.at + header_size, previous = u8(0), last_bitmap: Bitmap? = none
  end = message_end - end_mark.size
  while previous != 7 or at < end {
    if end - at < 4 { fail Refusal.damaged("a field has no data section") }
    start = peek(at)
    size = Int(start.load_be32(0))
    if size < section_header_size or size > end - at {
      fail Refusal.damaged("a section doesn't fit in its message")
    }

    section = Extent { at, size }
    number = start[4]
    if not may_follow(previous, number) {
      fail Refusal.damaged("section {number} follows section {previous}")
    }

    match number {
      1 => field.identification = section
      2 => field.local_use = section
      3 => field.grid = section
      4 => {
        field.product = section
        field.parameter = parameter_in(start.first_items(size), field.discipline)
      }
      5 => {
        field.representation = section
        field.packing_template = start.first_items(size).be16(packing_template_at)
      }
      6 => {
        if size < bitmap_header_size { fail Refusal.damaged("section 6 is too short") }
        body = Extent { at: at + bitmap_header_size, size: size - bitmap_header_size }
        bitmap = bitmap_of(start[5], body, last_bitmap)
        last_bitmap = bitmap else last_bitmap
        found.push(Field { ..field, bitmap })
      }
      // Section 7 always follows a section 6.
      else => if edit found.last() is some(latest) {
        latest.packed = Extent { at: at + section_header_size, size: size - section_header_size }
      }
    }

    (previous, at) = (number, at + size)
  }
}

fn may_follow(previous: u8, next: u8) -> Bool {
  match previous {
    1 => next is 2 | 3
    7 => next is 2 | 3 | 4
    else => next == Int(previous) + 1
  }
}

// Takes the start of section 4. Every product template begins with these two numbers.
fn parameter_in(section: [u8], discipline: u8) -> Parameter? {
  Parameter {
    discipline,
    category: try section.get(category_at),
    number: try section.get(parameter_number_at),
  }
}

fn bitmap_of(indicator: u8, body: Extent, last_bitmap: Bitmap?) -> Bitmap? {
  match indicator {
    grib.bitmap_follows => :inside(body)
    grib.previous_bitmap if last_bitmap is none =>
      fail Refusal.damaged("there's no bitmap to reuse")
    grib.previous_bitmap => last_bitmap
    grib.no_bitmap => none
    else => :outside
  }
}

// Returns the size of a message of one field, given those of sections 1 to 5, the bitmap and the
// data.
pub fn size_with(described: Size, bitmap: Size?, packed: Size) -> Int {
  header_size
    + described
    + bitmap_header_size
    + (bitmap else 0)
    + section_header_size
    + packed
    + end_mark.size
}

pub fn header(discipline: u8, size: Size) -> List<u8> {
  concat(["GRIB", [0, 0, discipline, 2], u64(size).be_bytes()])
}

// Returns what comes before a bitmap of this size, or stands for none.
pub fn bitmap_header(size: Size?) -> List<u8> {
  indicator: u8 = if size is none { no_bitmap } else { bitmap_follows }
  concat([section_size(bitmap_header_size + (size else 0)), [6, indicator]])
}

pub fn data_header(size: Size) -> List<u8> {
  concat([section_size(section_header_size + size), [7]])
}

fn section_size(size: Int) -> [u8; 4] {
  (u32.of(size) else fail Refusal.unsupported("a section of 4 GB")).be_bytes()
}
