// A field's values, unpacked so that each point has a slot that can be moved.
import ./arrange
import ./bits { Code }
import ./grib { Field }
import ./input { Extent }
import ./layout { Layout, Window }
import ./packing { Packing, with_count }
import ./refusal { Refusal }

// Some writers round a section up to a whole word.
const max_padding = 7

pub type Values<T> {
  pub readonly packing: Packing,
  pub readonly codes: List<T>,      // A gap has 0.
  pub readonly present: List<u8>?,  // If the field has a bitmap, 1 for a value and 0 for a gap.
}

pub fn read<T: Code>(field: Field, points: Size) -> Values<T> {
  packing = Packing.read(field.representation.read())
  check_size("data", field.packed, bits.packed_size(packing.count, packing.width))
  present = if field.bitmap is some(bitmap) {
    check_size("bitmap", bitmap, bits.packed_size(points, 1))
    some(bits.unpack_flags(bitmap.read(), points))
  } else {
    none
  }

  expected = if present is some(flags) { bits.count_flags(flags) } else { points }
  if packing.count != expected {
    fail Refusal.damaged("it has {packing.count} values for {expected} points")
  }

  codes = bits.unpack<T>(field.packed.read(), packing.count, packing.width)
  Values {
    packing,
    codes: if present is some(flags) { with_gaps(codes, flags) } else { codes },
    present,
  }
}

fn check_size(name: Str, bytes: Extent, needed: Int) {
  if not (needed <= bytes.size <= needed + max_padding) {
    fail Refusal.damaged("its {name} should take {needed} bytes, not {bytes.size}")
  }
}

fn with_gaps<T: Code>(codes: [T], present: [u8]) -> List<T> {
  var spread = List.filled(present.size, T.from_word(0)), used = 0
  bits.each_run(present, (start, end) => {
    spread[start..end].copy_from(codes[used..used + end - start])
    used += end - start
  })

  spread
}

fn without_gaps<T: Code>(codes: [T], present: [u8]) -> List<T> {
  var kept = List<T>()
  bits.each_run(present, (start, end) => kept.extend(codes[start..end]))
  kept
}

// Returns a row of the map in which the copies of a repeated edge differ, if only by a gap.
pub fn Values.edge_conflict<T: Code>(self, layout: Layout) -> Int? {
  layout.edge_conflict(@codes) else layout.edge_conflict(try @present)
}

// Returns a flag for each point, which is 1 unless it's a gap or a NaN. It's none if the field has
// no way to mark either.
pub simd fn Values.footprint<T: Code>(self) -> List<u8>? {
  if not @packing.is_float() { return @present }

  // Without its sign, a NaN is above infinity.
  shift = 65 - @packing.width
  infinity: u64 = if @packing.width == 32 { 0xff00_0000_0000_0000 } else { 0xffe0_0000_0000_0000 }
  @flags_where(code => (code.word() <<% shift) <= infinity)
}

// The same, for a field that fills the sea with one number, such as 0 or 9999.
pub simd fn Values.footprint_without_filler<T: Code>(self) -> List<u8> {
  filler = majority(@codes)
  @flags_where(code => code != filler)
}

// Returns a flag for each point, which is 1 if it has a value that passes the test.
pub inline fn Values.flags_where<T: Code>(self, passes: fn(T) -> Bool) -> List<u8> {
  var flags = @codes.map(code => u8(Int(passes(code))))
  if @present is some(present) {
    for i, flag in present { flags[i] &= flag }
  }

  flags
}

// Returns the code that over half of the points have, as the sea's does, or any code if none does.
// This is Boyer and Moore's vote.
fn majority<T: Code>(codes: [T]) -> T {
  var leader = codes[0], lead = 0
  for code in codes {
    if lead == 0 { leader = code }
    lead += if code == leader { 1 } else { -1 }
  }

  leader
}

pub fn Values.to_map<T: Code>(self, layout: Layout, window: Window) -> Values<T> {
  Values {
    packing: @packing,
    codes: arrange.to_map(@codes, layout, window),
    present: @present.map(flags => arrange.to_map(flags, layout, window)),
  }
}

// Returns a message for a field that has these values, and is otherwise like `field`.
pub fn Values.message<T: Code>(self, field: Field, grid: [u8]) -> List<u8> {
  kept = @present.map(flags => without_gaps(@codes, flags))
  codes = if kept is some(some_codes) { some_codes[..] } else { @codes[..] }
  representation = with_count(field.representation.read(), u32(codes.size))
  bitmap = @present.map(flags => bits.pack_flags(flags))
  packed = bits.pack(codes, @packing.width)
  described = concat([
    field.identification.read(),
    field.local_use.read(),
    grid,
    field.product.read(),
    representation,
  ])
  bitmap_size = bitmap.map(bytes => bytes.size)
  concat([
    grib.header(field.discipline, grib.size_with(described.size, bitmap_size, packed.size)),
    described,
    grib.bitmap_header(bitmap_size),
    bitmap else [],
    grib.data_header(packed.size),
    packed,
    grib.end_mark,
  ])
}
