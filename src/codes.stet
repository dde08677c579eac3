// Streams of fixed-width numbers, most significant bit first. They're never turned into floats, so
// nothing can be rounded on the way through.
import masks
import ./bits { bit, bits_of, top_bit, top_bit32 }
import ./input { slack }

part proofs/codes

// Up to 56 bits, one 64-bit load or store covers a code wherever in a byte it starts.
pub type Width = Int where 0 <= it <= 56 or it == 64

// A vector holds this many codes, which take `width` whole bytes. Lists of codes need room for
// whole vectors, and packed bytes need slack after them.
pub const lanes = 8

pub fn packed_size(count: Size, width: Width) -> Int { (count * width).ceil_div(8) }

// A code's bits are counted from the top of its width.
pub spec fn code_bit(code: u64, width: Int, at: Int) -> Bool { has_bit(code, width - 1 - at) }

// Whether the stream has this code from bit `at` on.
pub spec fn is_code(packed: [u8], at: Int, width: Int, code: u64) -> Bool {
  every k in 0..width { code_bit(code, width, k) == bit(packed, at + k) }
}

// Two codes are equal just when their bits are.
pub proof fn equal_codes(packed: [u8], a_start: Int, a: u64, b_start: Int, b: u64, width: Width) {
  require is_code(packed, a_start, width, a),
    is_code(packed, b_start, width, b),
    fits(a, width),
    fits(b, width)
  claim (a == b) == (bits_of(packed, a_start, width) == bits_of(packed, b_start, width))

  if bits_of(packed, a_start, width) == bits_of(packed, b_start, width) {
    prove every k in 0..64 { has_bit(a, k) == has_bit(b, k) }
  }
}

// Whether a code has only zeros above its width.
pub spec fn fits(code: u64, width: Int) -> Bool {
  width >= 64 or (width >= 0 and code >> width == 0)
}

// The codes whose bits under `mask` lie from `low` to `span` above it, wrapping round to 0.
pub data Range { mask: u64 = ~u64(0), low: u64, span: u64 }

// An integer type that holds one packed value.
pub trait Code: Plain + Equal {
  // Keeps the low bits.
  from_word(word: u64) -> Self
  word(self) -> u64

  // The range's numbers are cut to this type's size.
  is_in(self, range: Range) -> Bool

  // Unpacks `count` codes from bit `start` on. It may change the rest of the last vector.
  unpack(packed: [u8], start: Size, count: Size, width: Width, edit codes: [Self])
    require (start + count * width).ceil_div(8) + slack <= packed.size
    require width < 64 or start % 8 == 0
    claim count <= codes.size
    claim every i in 0..count {
      is_code(packed, start + i * width, width, codes[i].word()) and fits(codes[i].word(), width)
    }

  // Packs whole vectors of codes. It may change the slack after them.
  pack(codes: [Self], packer: Packer, edit packed: [u8])
    require codes.size % lanes == 0
    claim every i in 0..codes.size {
      is_code(packed, i * packer.width, packer.width, codes[i].word())
    }
}

// For each 32-bit word of a packed vector, one of the codes in it and how far that's shifted.
data Term { code: [u32; lanes], shift: [u32; lanes] }

// The first code of a word is shifted left, and the rest right. Only widths below 11 have `others`.
pub type Packer { pub readonly width: Width, first: Term, next: [Term; 3], others: List<Term> }
  claim if 1 <= @width <= 32 {
    is_term(@first, @width, 0)
      and (every i in 0..3 { is_term(@next[i], @width, 1 + i) })
      and (every i in 0..@others.size { is_term(@others[i], @width, 4 + i) })
      and are_enough(4 + @others.size, @width)
  }

pub fn Packer.new(width: Width) -> Packer {
  claim result.width == width

  var terms = List.filled(1 + 31.ceil_div(max(width, 1)).clamp(3, lanes - 1), Term {
    code: [0; lanes],
    shift: [0; lanes],
  })

  for place, edit term in terms {
    invariant if 1 <= width <= 32 {
      every done in 0..place { is_term(terms[done], width, done) }
    }

    for word in 0..lanes {
      invariant if 1 <= width <= 32 {
        every done in 0..word {
          term.code[done] == term_code(width, place, done) % lanes
            and term.shift[done] == term_shift(width, place, done)
        }
      }

      code = 32 * word / max(width, 1) + place
      distance = code * width - 32 * word

      // The next vector overwrites whatever comes after the last code. One bit of each shift to the
      // right is made beforehand, so that a shift of 31 leaves nothing.
      term.code[word] = u32(code % lanes)
      term.shift[word] = u32((if place == 0 { -distance } else { distance - 1 }).clamp(0, 31))
    }
  }

  Packer { width, first: terms[0], next: [terms[1], terms[2], terms[3]], others: copy terms[4..] }
}

pub u32 is Code {
  fn from_word(word: u64) -> u32 { u32.wrap(word) }
  fn word(self) -> u64 { self }

  fn is_in(self, range: Range) -> Bool {
    (self & u32.wrap(range.mask)) -% u32.wrap(range.low) <= u32.wrap(range.span)
  }

  fn unpack(packed: [u8], start: Size, count: Size, width: Width, edit codes: [u32]) {
    if width == 0 {
      codes[..count].fill(0)
    } else {
      unpack_vectors(packed, start, count, width, edit codes)
    }
  }

  fn pack(codes: [u32], packer: Packer, edit packed: [u8]) {
    if packer.width > 0 { pack_vectors(codes, packer, edit packed) }
  }
}

pub simd fn unpack_vectors(packed: [u8], start: Size, count: Size, width: Int, edit codes: [u32]) {
  require 1 <= width <= 32, count <= codes.size / lanes * lanes
  require start + count * width <= 8 * (packed.size - slack)
  claim count <= codes.size
  claim every i in 0..count {
    is_code(packed, start + i * width, width, codes[i]) and fits(codes[i], width)
  }

  // Each code lies across two words, which are the same in every vector.
  var word = [u32(0); lanes], shift = [u32(0); lanes]
  for k in 0..lanes {
    offset = u32(start % 8) + u32(k) * u32(width)
    (word[k], shift[k]) = (offset >> 5, offset & 31)
  }

  for vector in 0..count.ceil_div(lanes) {
    at = start / 8 + vector * width
    bytes = packed[at..at + 4 * lanes + 4]
    var high = [u32(0); lanes], low = [u32(0); lanes], found = [u32(0); lanes]
    for k in 0..lanes { high[k] = bytes.load_be32(4 * k) }
    for k in 0..lanes { low[k] = bytes.load_be32(4 * k + 4) }
    for k in 0..lanes {
      found[k] = ((high[Int(word[k] & 7)] <<% Int(shift[k] & 31))
          | (low[Int(word[k] & 7)] >> 1 >> Int(~shift[k] & 31)))
        >> (32 - width)
    }

    prove every k in 0..lanes {
      is_code(packed, start + (vector * lanes + k) * width, width, found[k])
        and fits(found[k], width)
    } by {
      lane_has_code(packed, at, start % 8 + k * width, width)
    }

    edit slots = codes[vector * lanes..vector * lanes + lanes]
    for k in 0..lanes { slots[k] = found[k] }
  }
}

pub simd fn pack_vectors(codes: [u32], packer: Packer, edit packed: [u8]) {
  require 1 <= packer.width <= 32, codes.size / lanes * packer.width + 4 * lanes <= packed.size
  claim every i in 0..codes.size / lanes * lanes {
    is_code(packed, i * packer.width, packer.width, codes[i])
  }

  Packer { width, first, others, .. } = packer
  var next = copy packer.next
  for vector in 0..codes.size / lanes {
    slots = codes[vector * lanes..vector * lanes + lanes]
    words = pack_words(slots, width, first, next, others)
    spec earlier = packed
    edit bytes = packed[vector * width..vector * width + 4 * lanes]
    for k in 0..lanes { bytes.store_be32(4 * k, words[k]) }

    proof adds_vector(codes, width, 4 + others.size, vector, earlier, packed)
  }
}

inline fn pack_words(
  slots: [u32],
  width: Int,
  first: Term,
  next: [Term; 3],
  others: [Term],
) -> [u32; lanes] {
  require slots.size == lanes, 1 <= width <= 32
  proved require is_term(first, width, 0), every i in 0..3 { is_term(next[i], width, 1 + i) }
  proved require every i in 0..others.size { is_term(others[i], width, 4 + i) }
  claim every k in 0..lanes { result[k] == joined_terms(slots, width, 4 + others.size, k) }

  var raised = [u32(0); lanes], halved = [u32(0); lanes], words = [u32(0); lanes]
  for k in 0..lanes { raised[k] = slots[k] <<% (32 - width) }
  for k in 0..lanes { halved[k] = raised[k] >> 1 }
  for k in 0..lanes {
    invariant every j in 0..k { words[j] == joined_terms(slots, width, 1, j) }

    words[k] = raised[Int(first.code[k] & 7)] <<% Int(first.shift[k] & 31)
    prove words[k] == term_bits(slots, width, 0, k)
  }

  for i in 0..3 {
    for k in 0..lanes {
      invariant every j in 0..lanes {
        words[j] == joined_terms(slots, width, 1 + i + Int(j < k), j)
      }

      prove halved[Int(next[i].code[k] & 7)] >> Int(next[i].shift[k] & 31)
        == term_bits(slots, width, 1 + i, k)
      words[k] |= halved[Int(next[i].code[k] & 7)] >> Int(next[i].shift[k] & 31)
    }
  }

  for i, term in others {
    for k in 0..lanes {
      invariant every j in 0..lanes {
        words[j] == joined_terms(slots, width, 4 + i + Int(j < k), j)
      }

      prove halved[Int(term.code[k] & 7)] >> Int(term.shift[k] & 31)
        == term_bits(slots, width, 4 + i, k)
      words[k] |= halved[Int(term.code[k] & 7)] >> Int(term.shift[k] & 31)
    }
  }

  words
}

// For widths above 32 bits, which are rare.
pub u64 is Code {
  fn from_word(word: u64) -> u64 { word }
  fn word(self) -> u64 { self }
  fn is_in(self, range: Range) -> Bool { (self & range.mask) -% range.low <= range.span }

  fn unpack(packed: [u8], start: Size, count: Size, width: Width, edit codes: [u64]) {
    for i in 0..count {
      at = start + i * width
      codes[i] = (packed.load_be64(at / 8) <<% (at % 8)) >> (64 - width)
      proof loaded_code(packed, at, width)
    }
  }

  fn pack(codes: [u64], packer: Packer, edit packed: [u8]) {
    pack_wide(codes, packer.width, edit packed)
  }
}

fn pack_wide(codes: [u64], width: Width, edit packed: [u8]) {
  claim every i in 0..codes.size { is_code(packed, i * width, width, codes[i]) }

  var recent = u64(0)
  for i, code in codes {
    spec earlier = packed
    spec before = recent
    recent = (recent <<% 1 <<% (width - 1)) | (code & (~u64(0) >> (64 - width)))
    packed.store_be64(i * width / 8, recent <<% (64 - width - i * width % 8))
    proof stored_code(earlier, packed, i * width, width, before, code)
  }
}

pub simd fn copy_reversed<T: Code>(codes: [T], edit reversed: [T]) {
  require reversed.size == codes.size
  claim every i in 0..codes.size { identical(reversed[i], codes[codes.size - 1 - i]) }

  for i in 0..codes.size { reversed[i] = codes[codes.size - 1 - i] }
}

// Gives each 64 codes a word, with a bit for each that's in the range. The first has the top bit.
pub simd fn mark<T: Code>(codes: [T], range: Range, edit words: [u64]) {
  for i in 0..words.size {
    group = codes[64 * i..64 * i + 64]
    words[i] = masks.bitmask_x64(k => group[k].is_in(range)).reverse_bits()
  }
}
