// Why the words that are loaded have the right flags.
part of flags

// Counting part of one more word brings the count that much further.
proof fn counts_flags(stored: Flags, bytes: [u8], first: Int, word: Int, count: Int) {
  require 0 <= first, first % 8 == 0, 0 <= word, 8 * word + 8 <= bytes.size, 0 <= count <= 64
  require lead + first / 8 + bytes.size <= stored.bytes.size
  require bytes == stored.bytes[lead + first / 8..lead + first / 8 + bytes.size]
  claim stored.ones(first, first + 64 * word + count)
    == stored.ones(first, first + 64 * word)
      + top_part(bytes.load_be64(8 * word), count).count_ones()

  bits.counts_bits(bytes.load_be64(8 * word), count, first + 64 * word, at => stored.is_set(at))
}

proof fn joined_bits(bytes: [u8], at: Int, shift: Int) {
  require 0 <= at <= bytes.size - 9, 0 <= shift < 8

  spec word = (bytes.load_be64(at) <<% shift) | (u64(bytes[at + 8]) >> (8 - shift))
  claim every k in 0..64 { top_bit(word, k) == bit(bytes, 8 * at + shift + k) }

  bits.loaded_bits(bytes, at)
  prove every k in 0..64 {
    top_bit(word, k)
      == if shift + k < 64 {
        top_bit(bytes.load_be64(at), shift + k)
      } else {
        bits.byte_bit(bytes[at + 8], shift + k - 64)
      }
  }
}

proof fn overlaid_bits(bytes: [u8], at: Int, shift: Int) {
  require 0 <= at <= bytes.size - 9, 0 <= shift < 8

  spec word = (bytes.load_be64(at) <<% shift) | (bytes.load_be64(at + 1) >> (8 - shift))
  claim every k in 0..64 { top_bit(word, k) == bit(bytes, 8 * at + shift + k) }

  bits.loaded_bits(bytes, at)
  bits.loaded_bits(bytes, at + 1)
}

proof fn reversed_start(word: u64, count: Int) {
  require 0 < count < 64
  claim every k in 0..64 {
    top_bit((word >> (64 - count)).reverse_bits(), k) == top_bit(word, count - 1 - k)
  }
}

spec fn half_word(bytes: [u8], at: Int, shift: Int) -> u32 {
  require 0 <= at <= bytes.size - 5, 0 <= shift < 8

  (bytes.load_be32(at) <<% shift) | (bytes.load_be32(at + 1) >> (8 - shift))
}

proof fn counts_half(stored: Flags, start: Int, bytes: [u8], at: Int, shift: Int, mask: u32) {
  spec first = (8 * lead + start) / 8

  require 0 <= at <= bytes.size - 5, start >= -32, shift == (8 * lead + start) % 8
  require every i in at..at + 5 { stored.bytes.get(first + i - at) == bytes[i] }

  spec half = half_word(bytes, at, shift)
  claim (half & mask).count_ones() == stored.ones_under(start, mask)

  bits.loaded_half(bytes, at)
  bits.loaded_half(bytes, at + 1)
  prove every k in 0..32 {
    top_bit32(half, k)
      == (top_bit32(bytes.load_be32(at), shift + k)
        or top_bit32(bytes.load_be32(at + 1), shift + k - 8))
  }

  prove every k in 0..32 {
    top_bit(u64(half & mask) << 32, k) == (has_bit32(mask, 31 - k) and top_bit32(half, k))
  }

  bits.counts_bits(
    u64(half & mask) << 32,
    32,
    0,
    k => has_bit32(mask, 31 - k) and stored.is_set(start + k),
  )
  prove top_part(u64(half & mask) << 32, 32).count_ones() == (half & mask).count_ones() by bits
}
