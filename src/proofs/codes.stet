// Why shifting and joining a vector's words moves each code's bits to their places.
part of codes

// The code at bit `at`, as a lane takes it from two words.
spec fn lane_code(bytes: [u8], at: Int, width: Int) -> u32 {
  opaque

  require 1 <= width <= 32, 0 <= at, at / 32 * 4 + 8 <= bytes.size

  ((bytes.load_be32(at / 32 * 4) <<% (at % 32))
      | (bytes.load_be32(at / 32 * 4 + 4) >> 1 >> (31 - at % 32)))
    >> (32 - width)
}

proof fn joined_bit(high: u32, low: u32, shift: Int, width: Int, k: Int) {
  require 0 <= shift < 32, 0 <= k < width <= 32
  claim code_bit(((high <<% shift) | (low >> 1 >> (31 - shift))) >> (32 - width), width, k)
    == if shift + k < 32 { top_bit32(high, shift + k) } else { top_bit32(low, shift + k - 32) }
}

proof fn lane_has_code(packed: [u8], first: Int, at: Int, width: Int) {
  require 1 <= width <= 32, 0 <= at < 256, 0 <= first <= packed.size - 36

  spec bytes = packed[first..first + 36]
  claim is_code(packed, 8 * first + at, width, lane_code(bytes, at, width))
  claim fits(lane_code(bytes, at, width), width)

  bits.loaded_half(bytes, at / 32 * 4)
  bits.loaded_half(bytes, at / 32 * 4 + 4)
  prove every k in 0..width {
    code_bit(lane_code(bytes, at, width), width, k) == bit(bytes, at + k)
  } by {
    joined_bit(bytes.load_be32(at / 32 * 4), bytes.load_be32(at / 32 * 4 + 4), at % 32, width, k)
  }
}

proof fn loaded_code(packed: [u8], at: Int, width: Width) {
  require width > 0, 0 <= at, at / 8 + 8 <= packed.size, at % 8 + width <= 64

  spec code = (packed.load_be64(at / 8) <<% (at % 8)) >> (64 - width)
  claim is_code(packed, at, width, code) and fits(code, width)

  bits.loaded_bits(packed, at / 8)
  prove every k in 0..width { code_bit(code, width, k) == bit(packed, at + k) } by {
    cut_bit(packed.load_be64(at / 8), at % 8, width, k)
  }
}

proof fn cut_bit(word: u64, shift: Int, width: Int, k: Int) {
  require 0 <= shift < 8, 0 <= k < width <= 64 - shift
  claim code_bit((word <<% shift) >> (64 - width), width, k) == top_bit(word, shift + k)
}

// The code that a term takes for a word, counted from the one that the word begins in.
spec fn term_code(width: Int, place: Int, word: Int) -> Int {
  require width > 0

  32 * word / width + place
}

spec fn term_shift(width: Int, place: Int, word: Int) -> Int {
  require width > 0

  distance = term_code(width, place, word) * width - 32 * word
  if place == 0 { -distance } else { min(distance - 1, 31) }
}

spec fn is_term(term: Term, width: Int, place: Int) -> Bool {
  require width > 0

  every word in 0..lanes {
    term.code[word] == term_code(width, place, word) % lanes
      and term.shift[word] == term_shift(width, place, word)
  }
}

// What one term adds to a word.
spec fn term_bits(codes: [u32], width: Int, place: Int, word: Int) -> u32 {
  opaque

  require 1 <= width <= 32, codes.size == lanes, 0 <= place, 0 <= word < lanes

  raised = codes[term_code(width, place, word) % lanes] <<% (32 - width)
  shift = term_shift(width, place, word)
  if place == 0 { raised <<% shift } else { raised >> 1 >> shift }
}

// A word once its first `count` terms are in it.
spec fn joined_terms(codes: [u32], width: Int, count: Int, word: Int) -> u32 {
  require 1 <= width <= 32, codes.size == lanes, 0 <= count, 0 <= word < lanes

  if count == 0 { return 0 }
  joined_terms(codes, width, count - 1, word) | term_bits(codes, width, count - 1, word)
}

proof fn raised_bit(code: u32, width: Int, shift: Int, at: Int) {
  require 1 <= width <= 32, 0 <= shift < 32, 0 <= at < 32
  claim top_bit32((code <<% (32 - width)) <<% shift, at)
    == (at + shift < width and code_bit(code, width, at + shift))
}

proof fn lowered_bit(code: u32, width: Int, shift: Int, at: Int) {
  require 1 <= width <= 32, 0 <= shift < 32, 0 <= at < 32
  claim top_bit32((code <<% (32 - width)) >> 1 >> shift, at)
    == (0 <= at - shift - 1 < width and code_bit(code, width, at - shift - 1))
}

// Bit `k` of a code is bit `at` of a word, and only the term for that code puts anything there.
proof fn term_has_bit(codes: [u32], width: Int, place: Int, code: Int, k: Int, word: Int, at: Int) {
  require 1 <= width <= 32, codes.size == lanes, 0 <= place, 0 <= code < lanes, 0 <= k < width
  require 0 <= word < lanes, 0 <= at < 32, code * width + k == 32 * word + at

  spec taken = term_code(width, place, word)
  claim top_bit32(term_bits(codes, width, place, word), at)
    == (taken == code and code_bit(codes[code], width, k))

  if place == 0 {
    raised_bit(codes[taken % lanes], width, term_shift(width, place, word), at)
  } else {
    lowered_bit(codes[taken % lanes], width, term_shift(width, place, word), at)
  }
}

proof fn terms_have_bit(
  codes: [u32],
  width: Int,
  count: Int,
  code: Int,
  k: Int,
  word: Int,
  at: Int,
) {
  require 1 <= width <= 32, codes.size == lanes, 0 <= count, 0 <= code < lanes, 0 <= k < width
  require 0 <= word < lanes, 0 <= at < 32, code * width + k == 32 * word + at
  decreases count
  claim top_bit32(joined_terms(codes, width, count, word), at)
    == (code < term_code(width, count, word) and code_bit(codes[code], width, k))

  if count > 0 {
    terms_have_bit(codes, width, count - 1, code, k, word, at)
    term_has_bit(codes, width, count - 1, code, k, word, at)
  }
}

spec fn are_enough(count: Int, width: Int) -> Bool { count >= lanes or (count - 1) * width >= 31 }

proof fn vector_has_code(codes: [u32], width: Int, count: Int, bytes: [u8], code: Int, k: Int) {
  require 1 <= width <= 32, codes.size == lanes, bytes.size == 4 * lanes, are_enough(count, width)
  require count >= 0, 0 <= code < lanes, 0 <= k < width
  require every word in 0..lanes {
    bytes.load_be32(4 * word) == joined_terms(codes, width, count, word)
  }

  claim code_bit(codes[code], width, k) == bit(bytes, code * width + k)

  spec word = (code * width + k) / 32
  terms_have_bit(codes, width, count, code, k, word, (code * width + k) % 32)
  bits.loaded_half(bytes, 4 * word)
}

// A vector's words hold its codes, and storing them leaves the earlier codes as they were.
proof fn adds_vector(
  codes: [u32],
  width: Int,
  count: Int,
  vector: Int,
  earlier: [u8],
  packed: [u8],
) {
  require 1 <= width <= 32, 0 <= vector, (vector + 1) * lanes <= codes.size, count >= 0
  require are_enough(count, width),
    vector * width + 4 * lanes <= packed.size,
    earlier.size == packed.size

  spec slots = codes[vector * lanes..vector * lanes + lanes]
  spec bytes = packed[vector * width..vector * width + 4 * lanes]

  require every word in 0..lanes {
    bytes.load_be32(4 * word) == joined_terms(slots, width, count, word)
  }

  require packed[..vector * width] == earlier[..vector * width]
  require every i in 0..vector * lanes { is_code(earlier, i * width, width, codes[i]) }

  claim every i in 0..(vector + 1) * lanes { is_code(packed, i * width, width, codes[i]) }

  prove every i in vector * lanes..(vector + 1) * lanes {
    is_code(packed, i * width, width, codes[i])
  } by {
    prove every k in 0..width { code_bit(codes[i], width, k) == bit(packed, i * width + k) } by {
      vector_has_code(slots, width, count, bytes, i - vector * lanes, k)
    }
  }
}

// Storing a word that begins with the bits before `at` in its byte, and then a code, adds the code.
proof fn stored_code(earlier: [u8], packed: [u8], at: Int, width: Int, before: u64, code: u64) {
  require 0 < width <= 64 - at % 8, 0 <= at, at / 8 + 8 <= packed.size, earlier.size == packed.size
  require is_code(earlier, at - at % 8, at % 8, before)
  require packed[..at / 8] == earlier[..at / 8]

  spec recent = (before <<% 1 <<% (width - 1)) | (code & (~u64(0) >> (64 - width)))

  require packed.load_be64(at / 8) == recent <<% (64 - width - at % 8)

  claim every k in 0..at { bit(packed, k) == bit(earlier, k) }
  claim is_code(packed, at, width, code)
  claim is_code(packed, at + width - (at + width) % 8, (at + width) % 8, recent)

  bits.loaded_bits(packed, at / 8)
  prove every k in 0..64 {
    has_bit(recent, k) == if k < width { has_bit(code, k) } else { has_bit(before, k - width) }
  }
}
