// Expands a compressed field into simple packing in memory, with a bitmap for its missing values.
// The rest of the program then reads that, and so treats it just as any other field.
import cursor
import ./ccsds { Ccsds }
import ./code_list { CodeList }
import ./complex { Complex }
import ./flags { Flags }
import ./grib { Bitmap, Field }
import ./input { Extent, Source }
import ./layout { Index }
import ./packing
import ./refusal { Refusal, damaged_values }
import ./stored

type Method = complex(Complex) | ccsds(Ccsds)

pub fn is_compressed(field: Field) -> Bool { field.packing_template is some(2 | 3 | 42) }

fn Method.read(field: Field, section: [u8]) -> Method {
  require is_compressed(field)

  if field.packing_template == 42 {
    :ccsds(Ccsds.read(section))
  } else {
    :complex(Complex.read(section, has_differences: field.packing_template == 3))
  }
}

// It's 0 just for a constant field. Complex packing takes more if its codes need them.
fn Method.least_width(self) -> Int {
  match self {
    :complex(method) => Int(method.groups > 0)
    :ccsds(method) => method.width
  }
}

// Whether a field's codes have no bits, however it's packed.
pub fn is_constant(field: Field) -> Bool {
  section = field.representation.read()
  if is_compressed(field) {
    Method.read(field, section).least_width() == 0
  } else {
    packing.Packing.read(section).width == 0
  }
}

// A field that isn't compressed, and what its extents refer to.
pub data Uncompressed { field: Field, source: Source }

// Expands a field if it's compressed. Only then is `points` asked how many its grid has.
pub fn Uncompressed.of<E>(field: Field, points: fn() -> Index fails E) -> Uncompressed {
  if is_compressed(field) {
    expand(field, points())
  } else {
    Uncompressed { field, source: :in_place }
  }
}

fn expand(field: Field, points: Index) -> Uncompressed {
  section = field.representation.read()
  method = Method.read(field, section)
  var present: Flags? = none
  if field.bitmap?.extent() is some(bitmap) {
    stored.check_size("bitmap", bitmap, points.ceil_div(8))
    present = Flags.read(bitmap.at, points)
  }

  count = packing.count_in(section)
  Values { codes, flags } = decode(method, field.packed.read(), count, present?.total() else points)
  width = if method.least_width() == 0 { 0 } else { codes.width }
  is_complete = codes.size == flags.size or flags.size == 0
  kept = if is_complete { count } else { u32(codes.size) }
  var bytes = codes.into_bytes()
  packed = Extent { size: bytes.size }
  bitmap: Extent? = match take present {
    some(own) if is_complete => append(edit bytes, own.bitmap())
    some(own) => append(edit bytes, without_missing(own, flags.into_bytes()))
    none if is_complete => none
    none => append(edit bytes, flags.into_bytes())
  }

  simple = Field {
    discipline: field.discipline,
    parameter: field.parameter,
    identification: append(edit bytes, field.identification.read()),
    local_use: append(edit bytes, field.local_use.read()),
    grid: append(edit bytes, field.grid.read()),
    product: append(edit bytes, field.product.read()),
    representation: append(edit bytes, packing.simple(section, kept, width)),
    packing_template: 0,
    bitmap: bitmap.map(extent => Bitmap.inside(extent)),
    packed,
  }

  Uncompressed { field: simple, source: :expanded(bytes) }
}

fn append(edit bytes: List<u8>, part: [u8]) -> Extent {
  bytes.extend(part)
  Extent { at: bytes.size - part.size, size: part.size }
}

// A constant field has neither list.
data Values {
  codes: CodeList,
  flags: CodeList,  // If values may be missing, a bit for each, which is set if it has a code.
}

// Takes how many values the field says it has, and how many its points call for.
fn decode(method: Method, packed: [u8], count: u32, expected: Int) -> Values {
  var codes = CodeList.new(max(method.least_width(), 1)), flags = CodeList.new(1)

  // Damage is the better reason, so a wrong count only stops it once there are too many values.
  used = match method {
    :complex(complex) => complex.decode(packed, count, (batch, has_code) => {
      if max(codes.size, flags.size) > expected { fail stored.miscounted(count, expected) }
      codes.add(batch)
      if complex.missing_kinds > 0 { flags.add(has_code) }
    })
    :ccsds(ccsds) => ccsds.decode(packed, count, batch => {
      if codes.size > expected { fail stored.miscounted(count, expected) }
      codes.add(batch)
    })
  } catch cursor.Error(_) {
    fail damaged_values()
  }

  if packed.size - used > stored.max_padding { fail damaged_values() }
  if count != expected { fail stored.miscounted(count, expected) }
  Values { codes, flags }
}

// Returns a bitmap, given a bit for each of its values that's clear if the value is missing.
fn without_missing(present: Flags, has_code: [u8]) -> List<u8> {
  var bitmap = copy present.bitmap(), rank = 0
  for at in 0..present.size {
    if not present.has(at) { continue }
    if (has_code[rank / 8] & (0x80 >> (rank % 8))) == 0 { bitmap[at / 8] ^= 0x80 >> (at % 8) }
    rank += 1
  }

  bitmap
}
