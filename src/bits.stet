// Words for claims about streams of bits, which GRIB counts from the top bit of the first byte.

pub spec fn byte_bit(byte: u8, at: Int) -> Bool { 0 <= at < 8 and (byte >> (7 - at)) & 1 == 1 }

// It's false beyond either end.
pub spec fn bit(bytes: [u8], at: Int) -> Bool {
  0 <= at < 8 * bytes.size and byte_bit(bytes[at / 8], at % 8)
}

pub spec fn bits_of(bytes: [u8], start: Int, count: Int) -> List<Bool> {
  opaque

  claim result.size == max(count, 0)
  claim every i in 0..count { result[i] == bit(bytes, start + i) }

  range_list(0, count).map(i => bit(bytes, start + i))
}
