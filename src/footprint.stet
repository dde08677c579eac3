// Finds where a field has values, by looking at its codes.
import ./codes { Code, Range, lanes }
import ./flags { Flags }
import ./output { BlockSize }
import ./stored { Stored }

// Returns a flag for each point, which is set if it has a code in the range.
pub fn where_in(values: Stored, range: Range, block_size: BlockSize) -> Flags {
  if values.packing.width <= 32 {
    mark_as<u32>(values, range, block_size)
  } else {
    mark_as<u64>(values, range, block_size)
  }
}

// How many points are unpacked together. It's few enough to stay in the nearest cache.
fn batch_size(block_size: BlockSize) -> Size { block_size.ceil_div(64).round_up(64) }

fn mark_as<T: Code>(values: Stored, range: Range, block_size: BlockSize) -> Flags {
  batch = min(batch_size(block_size), values.points.round_up(64))
  var marked = Flags.new(values.points), reader = values.reader(block_size)
  var slots = List.filled(batch + lanes, T.from_word(0)), words = List.filled(batch / 64, u64(0))
  for start in 0..values.points by batch {
    end = min(start + batch, values.points)
    values.unpack(edit reader, start, end, edit slots)
    codes.mark(slots, range, edit words)
    for i in 0..(end - start).ceil_div(64) {
      at = start + 64 * i
      marked.set_word(at, words[i] & (values.present?.word(at) else ~u64(0)))
    }
  }

  marked
}

// Returns those of the points that have any other number than this code's.
pub fn without(code: u64, values: Stored, points: Flags, block_size: BlockSize) -> Flags {
  var others = where_in(values, values.packing.all_but(code), block_size)
  for at in 0..others.size by 64 { others.set_word(at, others.word(at) & points.word(at)) }
  others
}

// A number that an eighth of the points have is expected 32 times in the sample. The odds of its
// coming up fewer than 8 times are under one in ten million.
const sample_size = 256
const min_sampled = 8

// Returns a code for each number that's common at these points, going by a sample, in order.
pub fn common_codes(values: Stored, points: Flags) -> List<u64> {
  var reader = values.reader(0), sample = List<u64>()
  for position in spread_over(points) {
    code = values.code_at(edit reader, position) else panic("the point has a number")
    sample.push(values.packing.usual_code(code))
  }

  sample.sort()
  sample
    .chunks_by(code => code)
    .filter(same => same.size * sample_size >= min_sampled * sample.size)
    .map(same => same[0])
}

// Divides the points into equal shares, and returns the position of one from each.
fn spread_over(points: Flags) -> List<Int> {
  total = points.total()
  shares = min(total, sample_size)
  var positions = List<Int>(), at = 0, passed = 0
  for share in 0..shares {
    // They're scattered by the golden ratio, so that they don't fall in one column.
    (first, end) = (share * total / shares, (share + 1) * total / shares)
    wanted = first + Int((u64(share) *% 0x9e37_79b9_7f4a_7c15).mul_high(u64(end - first)))
    while passed + points.word(at).count_ones() <= wanted {
      (at, passed) = (at + 64, passed + points.word(at).count_ones())
    }

    while passed < wanted or not points.has(at) {
      (at, passed) = (at + 1, passed + Int(points.has(at)))
    }

    positions.push(at)
  }

  positions
}
