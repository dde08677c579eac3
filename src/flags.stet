// A flag for each of a field's points, packed as a GRIB bitmap is, with the first in the top bit.
import cpu/simd512
import ./layout { Index }

// How many half words are counted together.
pub const lanes = 16

// How many bytes come before the first flag's and after the last's, so that a load may run past
// them.
const lead = 8
const slack = 4 * lanes + 16

// The bits after the last flag may be anything.
pub type Flags { pub readonly size: Index, bytes: List<u8> }

// Returns flags that are all clear.
pub fn Flags.new(size: Index) -> Flags {
  Flags { size, bytes: List.filled(lead + size.ceil_div(8) + slack, u8(0)) }
}

pub fn Flags.bitmap(self) -> edit [u8] { @bytes[lead..lead + @size.ceil_div(8)] }

pub fn Flags.has(self, at: Int) -> Bool { (@bytes[lead + at / 8] & (0x80 >> (at % 8))) != 0 }

// Returns a word whose first `count` bits are set.
pub fn first_bits(count: Int) -> u64 {
  if count >= 64 { ~u64(0) } else { ~(~u64(0) >> count) }
}

// Returns the 64 flags from `at` on.
pub inline fn Flags.word(self, at: Index) -> u64 {
  bytes = @bytes[lead + at / 8..lead + at / 8 + 9]
  (bytes.load_be64(0) <<% (at % 8)) | (u64(bytes[8]) >> (8 - at % 8))
}

// Sets the 64 flags from `at` on.
pub fn Flags.set_word(edit self, at: Index, word: u64) {
  require at % 8 == 0

  @bytes.store_be64(lead + at / 8, word)
}

// Calls `visit` with the start and end of each run of set flags in a stretch, counted from its
// start.
pub inline fn Flags.each_run(self, start: Index, end: Index, visit: fn(Int, Int)) {
  each_run_in(
    (end - start).ceil_div(64),
    i => @word(start + 64 * i) & first_bits(end - start - 64 * i),
    visit,
  )
}

// The same, for any `count` words.
pub inline fn each_run_in<E>(count: Int, word_at: fn(Int) -> u64, visit: fn(Int, Int) fails E) {
  var start = 0, before = u64(0)
  for i in 0..count {
    word = word_at(i)
    var changes = word ^ (word >> 1 | before <<% 63)
    while changes != 0 {
      bit = changes.leading_zeros()
      if (word <<% bit) >> 63 == 1 { start = 64 * i + bit } else { visit(start, 64 * i + bit) }
      changes ^= u64(1) << (63 - bit)
    }

    before = word
  }

  if (before & 1) == 1 { visit(start, 64 * count) }
}

// Returns how many flags are set from `start` up to `end`.
pub inline fn Flags.count(self, start: Index, end: Index) -> Int {
  require start <= end <= @size

  // Whole words are counted from the byte that `start` is in.
  first = start.round_down(8)
  words = (end - first) / 64
  bytes = @bytes[lead + first / 8..][..8 * words + 8]
  var ones = 0
  for i in 0..words { ones += bytes.load_le64(8 * i).count_ones() }
  last = bytes.load_be64(8 * words) & first_bits((end - first) % 64)
  ones + last.count_ones() - (bytes.load_be64(0) & first_bits(start % 8)).count_ones()
}

pub simd fn Flags.total(self) -> Int {
  simd512.enable()
  @count(0, @size)
}

pub fn Flags.is_uniform(self) -> Bool {
  ones = @total()
  ones == 0 or ones == @size
}

// Counts the flags in each half word from `start` on, under that half word's mask, and adds that to
// its total. They may start up to a half word before the first flag.
pub inline fn Flags.add_counts(self, start: Int, masks: [u32], edit totals: [u32]) {
  require -32 <= start < 1 << 32, masks.size == totals.size

  (first, shift) = ((8 * lead + start) / 8, (8 * lead + start) % 8)
  for at in 0..masks.size by lanes {
    (bytes, kept) = (@bytes[first + 4 * at..][..4 * lanes + 1], masks[at..at + lanes])
    var halves = [u32(0); lanes]
    for k in 0..lanes {
      halves[k] = (bytes.load_be32(4 * k) <<% shift) | (bytes.load_be32(4 * k + 1) >> (8 - shift))
    }

    edit sums = totals[at..at + lanes]
    for k in 0..lanes { sums[k] = sums[k] +% u32((halves[k] & kept[k]).count_ones()) }
  }
}

// Copies `size` flags to the start of `words`, and clears the rest of the last word.
pub inline fn Flags.copy_to(self, start: Index, size: Index, is_reversed: Bool, edit words: [u64]) {
  require start + size <= @size, words.size == size.ceil_div(64)

  (whole, rest) = (size / 64, size % 64)
  first = if is_reversed { start + rest } else { start }
  shift = first % 8
  bytes = @bytes[lead + first / 8..][..8 * whole + 8]
  if is_reversed {
    for i in 0..whole {
      words[whole - 1 - i] = shifted_word(bytes, i, shift).reverse_bits()
    }

    if rest > 0 { words[whole] = (@word(start) >> (64 - rest)).reverse_bits() }
  } else {
    for i in 0..whole { words[i] = shifted_word(bytes, i, shift) }
    if rest > 0 { words[whole] = @word(start + 64 * whole) & first_bits(rest) }
  }
}

// The second load repeats all but a byte of the first, but unlike a load of one byte, it
// vectorizes.
inline fn shifted_word(bytes: [u8], index: Int, shift: Int) -> u64 {
  (bytes.load_be64(8 * index) <<% shift) | (bytes.load_be64(8 * index + 1) >> (8 - shift))
}
