// Why shifting eight bytes in one word shifts each of them.
part of output

spec fn shifted_byte(bytes: [u8], at: Int, shift: Int) -> u8 {
  require 0 <= shift < 8

  u8.wrap(u16(bytes.get(at) else 0) <<% shift)
    | u8.wrap(u16(bytes.get(at + 1) else 0) >> (8 - shift))
}

spec fn shifted_lane(bytes: [u8], lane: Int, shift: Int) -> u64 {
  require 0 <= shift < 8, 0 <= lane, 8 * lane + 9 <= bytes.size

  high = u64(u8(0xff) <<% shift) * 0x0101_0101_0101_0101
  ((bytes.load_le64(8 * lane) <<% shift) & high)
    | ((bytes.load_le64(8 * lane + 1) >> (8 - shift)) & ~high)
}

proof fn lane_has_bytes(bytes: [u8], lane: Int, shift: Int) {
  require 0 <= shift < 8, 0 <= lane, 8 * lane + 9 <= bytes.size
  claim every k in 0..8 {
    byte_of(shifted_lane(bytes, lane, shift), k) == shifted_byte(bytes, 8 * lane + k, shift)
  }
}

proof fn shifted_byte_has_bits(bytes: [u8], at: Int, shift: Int, k: Int) {
  require 0 <= shift < 8, 0 <= at, 0 <= k < 8
  claim byte_bit(shifted_byte(bytes, at, shift), k) == bit(bytes, 8 * at + shift + k)
}
