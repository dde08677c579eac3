// Why copying and reversing stretches of bits puts each value in its place.
part of arrange

// The `count` codes that end at bit `end`, starting with the last.
spec fn backward_bits(bytes: [u8], end: Int, width: Int, count: Int) -> List<Bool> {
  if count <= 0 { return [] }
  backward_bits(bytes, end, width, count - 1) + bits_of(bytes, end - count * width, width)
}

proof fn same_backward_bits(a: [u8], a_end: Int, b: [u8], b_end: Int, width: Int, count: Int) {
  require width >= 0, count >= 0
  require every at in a_end - count * width..a_end { bit(a, at) == bit(b, at - a_end + b_end) }
  decreases count
  claim backward_bits(a, a_end, width, count) == backward_bits(b, b_end, width, count)

  if count > 0 {
    same_backward_bits(a, a_end, b, b_end, width, count - 1)
    prove bits_of(a, a_end - count * width, width) == bits_of(b, b_end - count * width, width)
  }
}

proof fn packed_backward(packed: [u8], bytes: [u8], end: Int, width: Int, count: Int) {
  require width >= 0, count >= 0
  require every i in 0..count {
    bits_of(packed, i * width, width) == bits_of(bytes, end - (i + 1) * width, width)
  }

  decreases count
  claim bits_of(packed, 0, count * width) == backward_bits(bytes, end, width, count)

  if count > 0 {
    packed_backward(packed, bytes, end, width, count - 1)
    bits.joins(packed, 0, (count - 1) * width, width)
  }
}

// A stretch's values are next to each other in the file, whatever gaps it has.
proof fn stretch_bits(values: Stored, file: [u8], part: Stretch, steps: Int) {
  require 0 <= steps <= part.size()
  decreases steps

  spec width = values.packing.width
  claim values.bits_at(file, part.positions()[..steps])
    == if part.is_reversed {
      backward_bits(
        file,
        values.first_bit(part.end),
        width,
        values.values_before(part.end) - values.values_before(part.end - steps),
      )
    } else {
      bits_of(
        file,
        values.first_bit(part.start),
        (values.values_before(part.start + steps) - values.values_before(part.start)) * width,
      )
    }

  if steps > 0 {
    stretch_bits(values, file, part, steps - 1)
    spec position = part.position(steps - 1)
    prove part.positions()[..steps] == part.positions()[..steps - 1] + [position]
    prove values.bits_at(file, part.positions()[..steps])
      == values.bits_at(file, part.positions()[..steps - 1]) + values.value_bits(file, position)
    stored.ranks_rise(values, position, position + 1)
    if part.is_reversed {
      stored.ranks_rise(values, position + 1, part.end)
    } else {
      stored.ranks_rise(values, part.start, position)
      bits.joins(
        file,
        values.first_bit(part.start),
        (values.values_before(position) - values.values_before(part.start)) * width,
        width,
      )
    }
  }
}
