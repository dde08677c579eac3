// Finds where a field has values, by looking at its codes.
import ./codes { Code, Range, lanes }
import ./flags { Flags }
import ./output { BlockSize }
import ./stored { Stored }

// Returns a flag for each point, which is set if it has a code in the range.
pub fn where_in(values: Stored, range: Range, block_size: BlockSize) -> Flags {
  if values.packing.width <= 32 {
    mark_as<u32>(values, range, block_size)
  } else {
    mark_as<u64>(values, range, block_size)
  }
}

// How many points are unpacked together. It's few enough to stay in the nearest cache.
fn batch_size(block_size: BlockSize) -> Size { block_size.ceil_div(64).round_up(64) }

fn mark_as<T: Code>(values: Stored, range: Range, block_size: BlockSize) -> Flags {
  batch = min(batch_size(block_size), values.points.round_up(64))
  var marked = Flags.new(values.points), reader = values.reader(block_size)
  var slots = List.filled(batch + lanes, T.from_word(0)), words = List.filled(batch / 64, u64(0))
  for start in 0..values.points by batch {
    end = min(start + batch, values.points)
    values.unpack(edit reader, start, end, edit slots)
    codes.mark(slots, range, edit words)
    for i in 0..(end - start).ceil_div(64) {
      at = start + 64 * i
      marked.set_word(at, words[i] & (values.present?.word(at) else ~u64(0)))
    }
  }

  marked
}

// The same, for a field that fills the sea with one number, such as 0 or 9999. That's the code that
// over half of the points have, counting a gap as 0, or the vote's leader if none does.
pub fn without_filler(values: Stored, block_size: BlockSize) -> Flags {
  // A sample nearly always finds a majority, and that's quicker to confirm than to vote for.
  if values.points > batch_size(block_size) and commonest_sample(values) is some(guess) {
    others = where_in(values, all_but(guess), block_size)
    voters = if guess == 0 { values.points } else { Int(values.packing.count) }
    if 2 * (voters - others.total()) > values.points { return others }
  }

  leader = if values.packing.width <= 32 {
    vote<u32>(values, block_size)
  } else {
    vote<u64>(values, block_size)
  }

  where_in(values, all_but(leader), block_size)
}

fn all_but(code: u64) -> Range { Range { low: code +% 1, span: ~u64(1) } }

const sample_size = 32

// Returns none if no code is common enough to be worth trying.
fn commonest_sample(values: Stored) -> u64? {
  var reader = values.reader(0)
  sample = List.filled_by(sample_size, i => {
    // These are spread by the golden ratio, so that they don't fall in one column.
    position = (u64(i) *% 0x9e37_79b9_7f4a_7c15).mul_high(u64(values.points))
    values.code_at(edit reader, Int(position)) else 0
  })

  commonest = try sample.max_by(code => sample.count(other => other == code))
  if 4 * sample.count(code => code == commonest) > sample_size { commonest } else { none }
}

// This is Boyer and Moore's vote.
fn vote<T: Code>(values: Stored, block_size: BlockSize) -> u64 {
  batch = min(batch_size(block_size), values.points.round_up(64))
  var reader = values.reader(block_size), slots = List.filled(batch + lanes, T.from_word(0))
  var leader = u64(0), lead = 0
  for start in 0..values.points by batch {
    end = min(start + batch, values.points)
    values.unpack(edit reader, start, end, edit slots)
    for i, slot in slots[..end - start] {
      code = if values.has(start + i) { slot.word() } else { 0 }
      if lead == 0 { leader = code }
      lead += if code == leader { 1 } else { -1 }
    }
  }

  leader
}
