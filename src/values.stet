// A field's values, unpacked so that each point has a slot that can be moved.
import ./arrange
import ./bits { Code }
import ./grib { Field }
import ./input { Extent }
import ./layout { Layout, Window }
import ./packing { Packing, with_count }
import ./refusal { Refusal }

// Some writers round a section up to a whole word.
const max_padding = 7

pub type Values<T> {
  pub readonly packing: Packing,
  pub readonly codes: List<T>,      // A gap has 0.
  pub readonly present: List<u8>?,  // If the field has a bitmap, 1 for a value and 0 for a gap.
}

pub fn read<T: Code>(field: Field, points: Size) -> Values<T> {
  packing = Packing.read(field.representation.read())
  check_size("data", field.packed, bits.packed_size(packing.count, packing.width))
  present = if field.bitmap is some(bitmap) {
    check_size("bitmap", bitmap, bits.packed_size(points, 1))
    some(bits.unpack_flags(bitmap.read(), points))
  } else {
    none
  }

  expected = if present is some(flags) { bits.count_flags(flags) } else { points }
  if packing.count != expected {
    fail Refusal.damaged("it has {packing.count} values for {expected} points")
  }

  codes = bits.unpack<T>(field.packed.read(), packing.count, packing.width)
  Values {
    packing,
    codes: if present is some(flags) { with_gaps(codes, flags) } else { codes },
    present,
  }
}

fn check_size(name: Str, bytes: Extent, needed: Int) {
  if not (needed <= bytes.size <= needed + max_padding) {
    fail Refusal.damaged("its {name} should take {needed} bytes, not {bytes.size}")
  }
}

fn with_gaps<T: Code>(codes: [T], present: [u8]) -> List<T> {
  var spread = List.filled(present.size, T.from_word(0)), used = 0
  bits.each_run(present, (start, end) => {
    spread[start..end].copy_from(codes[used..used + end - start])
    used += end - start
  })

  spread
}

fn without_gaps<T: Code>(codes: [T], present: [u8]) -> List<T> {
  var kept = List<T>()
  bits.each_run(present, (start, end) => kept.extend(codes[start..end]))
  kept
}

pub fn Values.to_map<T: Code>(self, layout: Layout, window: Window) -> Values<T> {
  Values {
    packing: @packing,
    codes: arrange.to_map(@codes, layout, window),
    present: @present.map(flags => arrange.to_map(flags, layout, window)),
  }
}

// Returns a message for a field that has these values, and is otherwise like `field`.
pub fn Values.message<T: Code>(self, field: Field, grid: [u8]) -> List<u8> {
  kept = @present.map(flags => without_gaps(@codes, flags))
  codes = if kept is some(some_codes) { some_codes[..] } else { @codes[..] }
  representation = with_count(field.representation.read(), u32(codes.size))
  bitmap = @present.map(flags => bits.pack_flags(flags))
  packed = bits.pack(codes, @packing.width)
  described = concat([
    field.identification.read(),
    field.local_use.read(),
    grid,
    field.product.read(),
    representation,
  ])
  bitmap_size = bitmap.map(bytes => bytes.size)
  concat([
    grib.header(field.discipline, grib.size_with(described.size, bitmap_size, packed.size)),
    described,
    grib.bitmap_header(bitmap_size),
    bitmap else [],
    grib.data_header(packed.size),
    packed,
    grib.end_mark,
  ])
}
