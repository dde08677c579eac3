// Streams of bits, and words for claims about them. The first bit is the top one of the first byte
// or word, as in GRIB.

pub spec fn byte_bit(byte: u8, at: Int) -> Bool { 0 <= at < 8 and (byte >> (7 - at)) & 1 == 1 }

// It's false beyond either end.
pub spec fn bit(bytes: [u8], at: Int) -> Bool {
  0 <= at < 8 * bytes.size and byte_bit(bytes[at / 8], at % 8)
}

pub spec fn bits_of(bytes: [u8], start: Int, count: Int) -> List<Bool> {
  opaque

  claim result.size == max(count, 0)
  claim every i in 0..count { result[i] == bit(bytes, start + i) }

  range_list(0, count).map(i => bit(bytes, start + i))
}

// Whether two streams have the same `count` bits, from a start in each.
pub spec fn agree(a: [u8], a_start: Int, b: [u8], b_start: Int, count: Int) -> Bool {
  every at in a_start..a_start + count { bit(a, at) == bit(b, at - a_start + b_start) }
}

pub proof fn joins(bytes: [u8], start: Int, first: Int, second: Int) {
  require first >= 0, second >= 0
  claim bits_of(bytes, start, first + second)
    == bits_of(bytes, start, first) + bits_of(bytes, start + first, second)
}

pub spec fn top_bit(word: u64, at: Int) -> Bool { has_bit(word, 63 - at) }

// It's false beyond either end.
pub spec fn word_bit(words: [u64], at: Int) -> Bool {
  0 <= at < 64 * words.size and top_bit(words[at / 64], at % 64)
}

// Returns the 64 bits that start `shift` bits into the first of two words.
pub inline fn shifted(word: u64, next: u64, shift: Int) -> u64 {
  require 0 <= shift < 64
  claim every k in 0..64 {
    top_bit(result, k)
      == if shift + k < 64 { top_bit(word, shift + k) } else { top_bit(next, shift + k - 64) }
  }

  (word <<% shift) | (next >> 1 >> (63 - shift))
}

// Returns where a word's first one is, or 64 if it has none.
pub inline fn first_one(word: u64) -> Int {
  claim 0 <= result <= 64 and (result == 64 or top_bit(word, result))
  claim every k in 0..result { not top_bit(word, k) }

  word.leading_zeros()
}

// Returns a word with ones wherever this one has the wanted bit.
pub inline fn matching(word: u64, wanted: Bool) -> u64 {
  claim every k in 0..64 { top_bit(result, k) == (top_bit(word, k) == wanted) }

  if wanted { word } else { ~word }
}

pub proof fn reversed_bits(word: u64) {
  claim every k in 0..64 { top_bit(word.reverse_bits(), k) == top_bit(word, 63 - k) }
}

pub proof fn loaded_bits(bytes: [u8], at: Int) {
  require 0 <= at <= bytes.size - 8
  claim every k in 0..64 { top_bit(bytes.load_be64(at), k) == bit(bytes, 8 * at + k) }
}

pub spec fn top_bit32(word: u32, at: Int) -> Bool { has_bit32(word, 31 - at) }

pub proof fn loaded_half(bytes: [u8], at: Int) {
  require 0 <= at <= bytes.size - 4
  claim every k in 0..32 { top_bit32(bytes.load_be32(at), k) == bit(bytes, 8 * at + k) }
}

pub proof fn byte_order_keeps_ones(bytes: [u8], at: Int) {
  require 0 <= at <= bytes.size - 8
  claim bytes.load_le64(at).count_ones() == bytes.load_be64(at).count_ones()
}

// The first `count` bits of a word, and zeros after them.
pub spec fn top_part(word: u64, count: Int) -> u64 {
  require 0 <= count <= 64

  if count == 64 { word } else { word & ~(~u64(0) >> count) }
}

proof fn one_more_bit(word: u64, count: Int) {
  require 0 <= count < 64
  claim top_part(word, count + 1).count_ones()
    == top_part(word, count).count_ones() + Int(top_bit(word, count))
}

// A word's ones count whatever its bits stand for.
pub proof fn counts_bits(word: u64, count: Int, start: Int, is_set: fn(Int) -> Bool) {
  require 0 <= count <= 64, every k in 0..count { top_bit(word, k) == is_set(start + k) }
  decreases count
  claim top_part(word, count).count_ones() == range_list(start, start + count).count(is_set)

  if count > 0 {
    counts_bits(word, count - 1, start, is_set)
    one_more_bit(word, count - 1)
  }
}

// Counting the ones of one more word brings a count 64 further.
pub proof fn counts_word(word: u64, index: Int, is_set: fn(Int) -> Bool) {
  require index >= 0, every k in 0..64 { top_bit(word, k) == is_set(64 * index + k) }
  claim range_list(0, 64 * (index + 1)).count(is_set)
    == range_list(0, 64 * index).count(is_set) + word.count_ones()

  counts_bits(word, 64, 64 * index, is_set)
}
