// Decodes CCSDS's adaptive Rice coding (CCSDS 121.0-B, and GRIB2's template 5.42).
//
// Samples come in blocks, each of which says how it's coded. With preprocessing, a sample stands
// for a code's difference from the one before, but each interval of blocks begins with a whole
// code.
import cursor
import cursor/bits { Reader }
import ./refusal { Refusal, damaged_values }

must not panic

// Offsets in section 5. The standard's octet numbers are one higher.
const width_at = 19
const options_at = 21
const block_size_at = 22
const interval_at = 23

const preprocessing: u8 = 8

// These only say how the writer kept its samples in memory.
const idle_options: u8 = 2 | 4

const max_block_size = 64

// A run of zeros may be said to fill the rest of a segment of this many blocks.
const segment_blocks = 64
const rest_of_segment = 4

// Codes are passed on once there are this many.
const batch_size = 1024

type CodeWidth = Int where 0 <= it <= 32
type BlockSize = Int where 8 <= it <= max_block_size
type Samples = [u64; max_block_size]

pub type Ccsds {
  pub readonly width: CodeWidth,
  is_preprocessed: Bool,
  block_size: BlockSize,
  interval: u16,  // In blocks.
} where interval > 0 or width == 0

pub fn Ccsds.read(section: [u8]) -> Ccsds {
  interval = section.be16(interval_at) else fail Refusal.damaged("section 5 is too short")
  (options, block_size) = (section[options_at], section[block_size_at])
  width = CodeWidth.of(section[width_at])
    else fail Refusal.unsupported("CCSDS in {section[width_at]} bits")
  if (options & ~(preprocessing | idle_options)) != 0 {
    fail Refusal.unsupported("CCSDS options mask {options}")
  }

  if block_size is not 8 | 16 | 32 | 64 {
    fail Refusal.unsupported("a CCSDS block size of {block_size}")
  }

  if interval == 0 and width > 0 { fail Refusal.unsupported("a CCSDS reference interval of 0") }
  Ccsds { width, is_preprocessed: (options & preprocessing) != 0, block_size, interval }
}

// Passes on `count` codes, a batch at a time, or nothing if they have no bits. Returns how many
// bytes they took.
pub fn Ccsds.decode<E>(self, packed: [u8], count: u32, add: fn([u32]) fails E) -> Int
    fails E | Refusal | cursor.Error {
  claim terminates

  if @width == 0 { return 0 }

  highest = u32((1 << @width) - 1)
  var reader = bits.reader(packed), samples: Samples = [0; max_block_size]
  var codes = [u32(0); batch_size + max_block_size], filled = 0, last = u32(0)
  var left = Int(count), block = 0, zero_blocks: Size = 0
  while left > 0 {
    has_reference = @is_preprocessed and block == 0
    if zero_blocks == 0 {
      zero_blocks = @read_block(edit reader, block, has_reference, edit samples)
    } else if block == 0 {
      fail damaged_values()  // A run can't go on into another interval.
    } else {
      samples[0] = 0  // The run may have begun with a whole code.
      zero_blocks -= 1
    }

    size = min(@block_size, left)
    for i in 0..size {
      if samples[i] > highest { fail damaged_values() }
      is_whole = not @is_preprocessed or (has_reference and i == 0)
      last = if is_whole { u32(samples[i]) } else { restore(u32(samples[i]), last, highest) }
      codes[filled + i] = last
    }

    (filled, left) = (filled + size, left - size)
    block = if block + 1 < @interval { block + 1 } else { 0 }
    if filled >= batch_size or left == 0 {
      add(codes[..filled])
      filled = 0
    }
  }

  reader.position.ceil_div(8)
}

// Takes the block's place in its interval. If it begins a run of zeros, returns how many more
// blocks that has.
inline fn Ccsds.read_block(
  self,
  edit reader: Reader,
  block: Int,
  has_reference: Bool,
  edit samples: Samples,
) -> Size {
  require 0 <= block < @interval

  option_bits = if @width <= 8 { 3 } else if @width <= 16 { 4 } else { 5 }
  option = reader.unsigned(option_bits)
  if option == (1 << option_bits) - 1 {
    for i in 0..@block_size { samples[i] = u64(reader.unsigned(@width)) }
    return 0
  }

  is_paired = option == 0 and reader.unsigned(1) == 1
  reference = if has_reference { reader.unsigned(@width) } else { 0 }
  var more_blocks: Size = 0
  if option > 0 {
    read_split(edit reader, option - 1, edit samples[Int(has_reference)..@block_size])
  } else if is_paired {
    read_pairs(edit reader, edit samples[..@block_size])
  } else {
    samples.fill(0)
    more_blocks = @read_run(edit reader, block)
  }

  if has_reference { samples[0] = u64(reference) }
  more_blocks
}

// The high part of every sample comes first, and then the low bits of each.
inline fn read_split(edit reader: Reader, low_bits: Int, edit samples: [u64]) {
  require 0 <= low_bits < 32

  // A high part is a count of zeros before a one, and one word usually has many of them.
  var done = 0
  while done < samples.size {
    samples[done] = u64(read_unary(edit reader)) << low_bits
    done += 1
    var word = reader.peek() & ~u64(0xff), used = 0
    while word != 0 and done < samples.size {
      zeros = word.leading_zeros()
      samples[done] = u64(zeros) << low_bits
      (word, used, done) = (word <<% zeros <<% 1, used + zeros + 1, done + 1)
    }

    reader.skip(used)
  }

  for edit sample in samples { sample |= u64(reader.unsigned(low_bits)) }
}

// The standard's "second extension" numbers the pairs by their sum, and then by their second part.
inline fn read_pairs(edit reader: Reader, edit samples: [u64]) {
  for pair in 0..samples.size / 2 {
    var sum = u32(0), second = read_unary(edit reader)
    while second > sum {
      sum += 1
      second -= sum
    }

    (samples[2 * pair], samples[2 * pair + 1]) = (sum - second, second)
  }
}

// Returns how many blocks of zeros follow this one.
inline fn Ccsds.read_run(self, edit reader: Reader, block: Int) -> Size {
  require 0 <= block < @interval

  stored = read_unary(edit reader)
  if stored == rest_of_segment {
    min(@interval - block, segment_blocks - block % segment_blocks) - 1
  } else {
    stored - u32(Int(stored > rest_of_segment))
  }
}

inline fn read_unary(edit reader: Reader) -> u32 {
  u32.of(reader.unary()) else fail damaged_values()
}

// Returns the code that a preprocessed sample stands for.
inline fn restore(sample: u32, predicted: u32, highest: u32) -> u32 {
  require sample <= highest, predicted <= highest

  // No sample within the width leads out of it, and no other code has the same sample.
  claim every code: Int {
    (0 <= code <= highest and mapped(code, predicted, highest) == sample) == (code == result)
  }

  (below, above) = (Int(predicted), Int(highest - predicted))
  if sample > 2 * min(below, above) {
    return if below <= above { sample } else { highest - sample }
  }

  // An odd sample is a step down. That's too hard to predict for a branch.
  u32(below + Int(sample / 2) - Int(sample % 2) * sample)
}

// The standard's prediction error mapper.
spec fn mapped(code: Int, predicted: Int, highest: Int) -> Int {
  (error, room) = (code - predicted, min(predicted, highest - predicted))
  if 0 <= error <= room {
    2 * error
  } else if -room <= error < 0 {
    2 * error.abs() - 1
  } else {
    room + error.abs()
  }
}
