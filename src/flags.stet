// A flag for each of a field's points, packed as a GRIB bitmap is, with the first in the top bit.
import cpu/simd512
import ./bits { bit, top_bit, top_bit32, top_part, word_bit }
import ./input { Input }
import ./layout { Index }

part proofs/flags

// How many half words are counted together.
pub const lanes = 16

// How many bytes come before the first flag's and after the last's, so that a load may run past
// them.
const lead = 8
const slack = 4 * lanes + 16

// The bits after the last flag may be anything.
pub type Flags { pub readonly size: Index, bytes: List<u8> }

pub spec fn Flags.is_set(self, at: Int) -> Bool { bit(@bytes, 8 * lead + at) }

// How many flags are set from `start` up to `end`.
pub spec fn Flags.ones(self, start: Int, end: Int) -> Int {
  range_list(start, end).count(at => @is_set(at))
}

pub proof fn ones_add_up(stored: Flags, start: Int, middle: Int, end: Int) {
  require start <= middle <= end
  claim stored.ones(start, end) == stored.ones(start, middle) + stored.ones(middle, end)
}

// Returns flags that are all clear.
pub fn Flags.new(size: Index) -> Flags {
  Flags { size, bytes: List.filled(lead + size.ceil_div(8) + slack, u8(0)) }
}

pub fn Flags.all_set(size: Index) -> Flags {
  claim result.size == size

  var flags = Flags.new(size)
  flags.bitmap().fill(0xff)
  flags
}

// Reads a bitmap from an offset in the input.
pub fn Flags.read(at: Size, size: Index) -> Flags {
  claim if succeeds { result.size == size }
  claim every file: List<u8> {
    if succeeds and input.holds(file) {
      every i in 0..size { result.is_set(i) == bit(file, 8 * at + i) }
    }
  }

  var found = Flags.new(size)
  Input.read(at, edit found.bitmap())
  found
}

pub fn Flags.bitmap(self) -> edit [u8] { @bytes[lead..lead + @size.ceil_div(8)] }

pub fn Flags.has(self, at: Index) -> Bool {
  claim result == @is_set(at)

  (@bytes[lead + at / 8] & (0x80 >> (at % 8))) != 0
}

// Returns a word whose first `count` bits are set.
pub fn first_bits(count: Int) -> u64 {
  claim every k in 0..64 { top_bit(result, k) == (k < count) }

  if count >= 64 { ~u64(0) } else { ~(~u64(0) >> count) }
}

// Clears all but a word's first `count` bits.
pub inline fn first_of(word: u64, count: Int) -> u64 {
  claim every k in 0..64 { top_bit(result, k) == (k < count and top_bit(word, k)) }

  word & first_bits(count)
}

// Returns the 64 flags from `at` on.
pub inline fn Flags.word(self, at: Index) -> u64 {
  claim every k in 0..64 { top_bit(result, k) == @is_set(at + k) }

  bytes = @bytes[lead + at / 8..lead + at / 8 + 9]
  proof joined_bits(@bytes, lead + at / 8, at % 8)
  (bytes.load_be64(0) <<% (at % 8)) | (u64(bytes[8]) >> (8 - at % 8))
}

// Sets the 64 flags from `at` on.
pub fn Flags.set_word(edit self, at: Index, word: u64) {
  require at % 8 == 0

  @bytes.store_be64(lead + at / 8, word)
}

// Returns the first flag from `start` on that's as wanted, or `end` if there's none before that.
pub inline fn Flags.find(self, wanted: Bool, start: Index, end: Index) -> Int {
  require start <= end
  claim start <= result <= end and (result == end or @is_set(result) == wanted)
  claim every at in start..result { @is_set(at) != wanted }

  var at = start
  while at < end {
    found = bits.first_one(bits.matching(@word(at), wanted))
    if found < 64 or at + 64 >= end { return min(at + found, end) }
    at += 64
  }

  end
}

// Returns how many flags are set from `start` up to `end`.
pub inline fn Flags.count(self, start: Index, end: Index) -> Int {
  require start <= end <= @size
  claim result == @ones(start, end)

  // Whole words are counted from the byte that `start` is in.
  first = start.round_down(8)
  words = (end - first) / 64
  bytes = @bytes[lead + first / 8..][..8 * words + 8]
  var ones = 0
  for i in 0..words {
    invariant ones == @ones(first, first + 64 * i)

    ones += bytes.load_le64(8 * i).count_ones()
    proof bits.byte_order_keeps_ones(bytes, 8 * i)
    proof counts_flags(self, bytes, first, i, 64)
  }

  proof counts_flags(self, bytes, first, words, (end - first) % 64)
  proof counts_flags(self, bytes, first, 0, start % 8)
  proof ones_add_up(self, first, start, end)
  last = bytes.load_be64(8 * words) & first_bits((end - first) % 64)
  ones + last.count_ones() - (bytes.load_be64(0) & first_bits(start % 8)).count_ones()
}

pub simd fn Flags.total(self) -> Int {
  claim result == @ones(0, @size)

  simd512.enable()
  @count(0, @size)
}

pub fn Flags.is_uniform(self) -> Bool {
  claim result
    == ((every at in 0..@size { @is_set(at) }) or (every at in 0..@size { not @is_set(at) }))

  ones = @total()
  ones == 0 or ones == @size
}

// How many of the 32 flags from `start` on are set, and are in the mask.
pub spec fn Flags.ones_under(self, start: Int, mask: u32) -> Int {
  opaque

  range_list(0, 32).count(k => has_bit32(mask, 31 - k) and @is_set(start + k))
}

// Counts the flags in each half word from `start` on, under that half word's mask, and adds that to
// its total. They may start up to a half word before the first flag.
pub inline fn Flags.add_counts(self, start: Int, masks: [u32], edit totals: [u32]) {
  require -32 <= start < 1 << 32, masks.size == totals.size
  claim every half in 0..masks.size {
    totals[half] == ((old totals)[half] + @ones_under(start + 32 * half, masks[half])) % (1 << 32)
  }

  (first, shift) = ((8 * lead + start) / 8, (8 * lead + start) % 8)
  for at in 0..masks.size by lanes {
    invariant every half in 0..masks.size {
      totals[half]
        == if half < at {
          ((old totals)[half] + @ones_under(start + 32 * half, masks[half])) % (1 << 32)
        } else {
          (old totals)[half]
        }
    }

    (bytes, kept) = (@bytes[first + 4 * at..][..4 * lanes + 1], masks[at..at + lanes])
    var halves = [u32(0); lanes]
    for k in 0..lanes {
      halves[k] = (bytes.load_be32(4 * k) <<% shift) | (bytes.load_be32(4 * k + 1) >> (8 - shift))
    }

    prove every k in 0..lanes {
      (halves[k] & kept[k]).count_ones() == @ones_under(start + 32 * (at + k), masks[at + k])
    } by {
      counts_half(self, start + 32 * (at + k), bytes, 4 * k, shift, kept[k])
    }

    edit sums = totals[at..at + lanes]
    for k in 0..lanes { sums[k] = sums[k] +% u32((halves[k] & kept[k]).count_ones()) }
  }
}

// Copies `size` flags to the start of `words`, and clears the rest of the last word.
pub inline fn Flags.copy_to(self, start: Index, size: Index, is_reversed: Bool, edit words: [u64]) {
  require start + size <= @size, words.size == size.ceil_div(64)
  claim every at in 0..64 * words.size {
    word_bit(words, at)
      == (at < size and @is_set(start + if is_reversed { size - 1 - at } else { at }))
  }

  (whole, rest) = (size / 64, size % 64)
  first = if is_reversed { start + rest } else { start }
  shift = first % 8
  bytes = @bytes[lead + first / 8..][..8 * whole + 8]
  if is_reversed {
    for i in 0..whole {
      invariant every at in 64 * (whole - i)..64 * whole {
        word_bit(words, at) == @is_set(start + size - 1 - at)
      }

      word = shifted_word(bytes, i, shift)
      words[whole - 1 - i] = word.reverse_bits()
      proof bits.reversed_bits(word)
      prove every k in 0..64 { top_bit(word, k) == @is_set(first + 64 * i + k) }
    }

    if rest > 0 {
      word = @word(start)
      words[whole] = (word >> (64 - rest)).reverse_bits()
      proof reversed_start(word, rest)
      prove every at in 64 * whole..64 * whole + 64 {
        word_bit(words, at) == top_bit(word, size - 1 - at)
      }
    }
  } else {
    for i in 0..whole { words[i] = shifted_word(bytes, i, shift) }

    if rest > 0 { words[whole] = first_of(@word(start + 64 * whole), rest) }
  }
}

// The second load repeats all but a byte of the first, but unlike a load of one byte, it
// vectorizes.
inline fn shifted_word(bytes: [u8], index: Size, shift: Int) -> u64 {
  proved require 0 <= shift < 8, 8 * index + 9 <= bytes.size
  claim every k in 0..64 { top_bit(result, k) == bit(bytes, 64 * index + shift + k) }

  proof overlaid_bits(bytes, 8 * index, shift)
  (bytes.load_be64(8 * index) <<% shift) | (bytes.load_be64(8 * index + 1) >> (8 - shift))
}
