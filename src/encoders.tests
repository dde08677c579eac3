// Compresses codes for the tests, straight from the standards and with none of the program's code.
import random
import sim
import ./samples { Sample }

// Section 5 from its template number on, and the data.
pub data Encoded { template: List<u8>, packed: List<u8> }

type BitList { bits: List<Bool> = [] }

fn BitList.put(edit self, number: Int, width: Int) {
  for k in reverse 0..width { @bits.push(k < 63 and (number >> k) & 1 == 1) }
}

fn BitList.put_list(edit self, numbers: [Int], width: Int) {
  for number in numbers { @put(number, width) }
  @bits.grow_to(@bits.size.round_up(8), false)
}

fn BitList.bytes(self) -> List<u8> {
  var bytes = List.filled(@bits.size.ceil_div(8), u8(0))
  for i, bit in @bits { bytes[i / 8] |= u8(Int(bit)) << (7 - i % 8) }
  bytes
}

pub fn bits_for(number: Int) -> Int { u64(number).bit_width() }

// The choices that complex packing leaves to its writer.
pub data Grouping {
  order: Int = 0,
  missing_kinds: Int = 0,
  least_length: Int = 3,
  length_step: Int = 1,
  most_steps: Int = 5,
  spare_bits: Int = 0,  // Numbers are stored in this many more bits than they need.
  seed: Int = 0,
}

pub fn any_grouping(has_missing: Bool) -> Grouping {
  Grouping {
    order: Sim.below(3),
    missing_kinds: if has_missing { 1 + Sim.below(2) } else { Sim.below(3) },
    least_length: sim.one_of([0, 1, 4, 30]),
    length_step: sim.one_of([1, 1, 7]),
    most_steps: sim.one_of([1, 6, 300]),
    spare_bits: sim.one_of([0, 0, 1, 9]),
    seed: Sim.below(1000),
  }
}

// Returns what the groups hold, the first codes and the least difference.
fn differences(codes: [Int?], order: Int) -> (List<Int?>, List<Int>, Int) {
  present = codes.filter_map(code => code)
  if order == 0 { return (copy codes, [], 0) }
  steps = List.filled_by(max(present.size - order, 0), i => {
    if order == 1 {
      present[i + 1] - present[i]
    } else {
      present[i + 2] - 2 * present[i + 1] + present[i]
    }
  })

  least = steps.min() else 0
  var numbers = List<Int?>(), seen = 0
  for code in codes {
    numbers.push(code.map(_ => if seen < order { 1 } else { steps[seen - order] - least }))
    seen += Int(code is not none)
  }

  (numbers, List.filled_by(order, i => present.get(i) else 0), least)
}

// A missing value is none. The codes may be out of range, as no good writer's are.
pub fn Grouping.encode(self, codes: [Int?]) -> Encoded {
  var rng = random.new(@seed)
  (numbers, firsts, least) = differences(codes, @order)
  highest = numbers.filter_map(number => number).max() else 0
  reference_bits = bits_for(highest + @missing_kinds) + @spare_bits

  var references = List<Int>(), widths = List<Int>(), steps = List<Int>()
  var values = BitList {}, at = 0, length = 0
  while at < numbers.size or steps.is_empty() {
    steps.push(rng.below(@most_steps + 1))
    length = min(@least_length + @length_step * steps[steps.size - 1], numbers.size - at)
    group = numbers[at..at + length]
    at += length

    present = group.filter_map(number => number)
    (low, high) = (present.min() else 0, present.max() else 0)
    if present.is_empty() and length > 0 {
      references.push((1 << reference_bits) - 1 - rng.below(@missing_kinds))
      widths.push(0)
      continue
    }

    is_flat = low == high and present.size == length
    width = if is_flat { 0 } else { bits_for(high - low + @missing_kinds) + @spare_bits }
    for number in group {
      values.put(
        number.map(n => n - low) else ((1 << width) - 1 - rng.below(@missing_kinds)),
        width,
      )
    }

    references.push(low)
    widths.push(width)
  }

  least_width = widths.min() else 0
  width_bits = bits_for((widths.max() else 0) - least_width) + @spare_bits
  length_bits = bits_for(@most_steps) + @spare_bits
  descriptor_bytes = (bits_for(max(firsts.max() else 0, 2 * least.abs())) + @spare_bits).ceil_div(8)

  var out = BitList {}
  if @order > 0 and descriptor_bytes > 0 {
    out.put_list(firsts, 8 * descriptor_bytes)
    out.put(Int(least < 0), 1)
    out.put(least.abs(), 8 * descriptor_bytes - 1)
  }

  out.put_list(references, reference_bits)
  out.put_list(widths.map(width => width - least_width), width_bits)
  out.put_list(steps, length_bits)
  template = concat([
    [0, if @order == 0 { u8(2) } else { 3 }],
    [u8(0); 8],
    [u8(reference_bits), 0, 1, u8(@missing_kinds)],
    [u8(255); 8],
    u32(steps.size).be_bytes(),
    [u8(least_width), u8(width_bits)],
    u32(@least_length).be_bytes(),
    [u8(@length_step)],
    u32(length).be_bytes(),
    [u8(length_bits)],
    [u8(@order), u8(descriptor_bytes)][..if @order == 0 { 0 } else { 2 }],
  ])

  Encoded { template, packed: out.bytes() + values.bytes() }
}

// The choices that CCSDS leaves to its writer. Each block takes any option that isn't far too long.
pub data Rice {
  width: Int,
  options: u8 = 14,
  block_size: Int = 8,
  interval: Int = 4,
  seed: Int = 0,
}

pub fn any_rice(width: Int) -> Rice {
  Rice {
    width,
    options: u8(2 * Sim.below(8)),
    block_size: 8 << Sim.below(4),
    interval: sim.one_of([1, 3, 7, 64, 70, 128, 65535]),
    seed: Sim.below(1000),
  }
}

fn BitList.put_unary(edit self, zeros: Int) { @put(1, zeros + 1) }

fn Rice.is_reference(self, index: Int) -> Bool {
  (@options & 8) != 0 and index % (@interval * @block_size) == 0
}

fn Rice.sample(self, codes: [Int], index: Int) -> Int {
  if (@options & 8) == 0 or @is_reference(index) { return codes[index] }
  (error, predicted) = (codes[index] - codes[index - 1], codes[index - 1])
  room = min(predicted, (1 << @width) - 1 - predicted)
  if error.abs() > room { room + error.abs() } else { 2 * error.abs() - Int(error < 0) }
}

// Returns a block's samples, with a zero in place of a reference.
fn Rice.block(self, codes: [Int], block: Int) -> List<Int> {
  List.filled_by(@block_size, i => {
    index = block * @block_size + i
    if index >= codes.size or @is_reference(index) { 0 } else { @sample(codes, index) }
  })
}

pub fn Rice.encode(self, codes: [Int]) -> Encoded {
  var rng = random.new(@seed), out = BitList {}, block = 0
  option_bits = bits_for(max(@width, 8) - 1)
  while block * @block_size < codes.size and @width > 0 {
    samples = @block(codes, block)
    skipped = Int(@is_reference(block * @block_size))
    reference = codes[block * @block_size]
    highest = samples.max() else 0
    low_bits = max(bits_for(highest) - rng.below(7), 0)
    if highest == 0 and rng.below(20) > 0 {
      // Past the last code, a run goes on to the end of its segment.
      place = block % @interval
      most = min(@interval - place, 64 - place % 64)
      var run = 1
      while run < most and @block(codes, block + run).all(sample => sample == 0) { run += 1 }
      out.put(0, option_bits + 1)
      out.put(reference, @width * skipped)
      out.put_unary(if run == most and rng.below(3) > 0 { 4 } else { run - Int(run <= 4) })
      block += run
      continue
    }

    if highest < 9 and rng.below(2) == 0 {
      out.put(1, option_bits + 1)
      out.put(reference, @width * skipped)
      for pair in samples.chunks(2) { out.put_unary(pair.sum() * (pair.sum() + 1) / 2 + pair[1]) }
    } else if low_bits + 2 < 1 << option_bits and (highest >> @width > 0 or rng.below(5) > 0) {
      out.put(low_bits + 1, option_bits)
      out.put(reference, @width * skipped)
      for sample in samples[skipped..] { out.put_unary(sample >> low_bits) }
      for sample in samples[skipped..] { out.put(sample, low_bits) }
    } else {
      out.put((1 << option_bits) - 1, option_bits)
      out.put(reference, @width * skipped)
      for sample in samples[skipped..] { out.put(sample, @width) }
    }

    block += 1
  }

  template = concat([
    [0, 42],
    [u8(0); 8],
    [u8(@width), 0, @options, u8(@block_size)],
    u16(@interval).be_bytes(),
  ])

  Encoded { template, packed: out.bytes() }
}

// Returns a message with a sample's grid and bitmap, but these values.
pub fn framed(sample: Sample, encoded: Encoded, count: u32? = none) -> List<u8> {
  values = count else u32(sample.codes.count(code => code is not none))
  template = concat([
    encoded.template[..9],
    [encoded.template[9] | sample.decimal_scale],
    encoded.template[10..],
  ])
  sample.message_with(values, template, encoded.packed)
}

// Compresses a sample of up to 32 bits in any way, and also returns it in the simple packing that
// NOTES.md gives for its output. In complex packing its gaps may be the bitmap's, missing values or
// some of each.
pub fn any_compressed(sample: Sample) -> (List<u8>, Sample) {
  present = sample.codes.filter_map(code => code.map(number => Int(number)))
  if Sim.below(3) == 0 {
    return (framed(sample, any_rice(sample.width).encode(present)), sample)
  }

  every_nth = sim.one_of([1, 1, 3, 1 << 30])
  is_stored =
    List.filled_by(sample.codes.size, i => sample.codes[i] is not none or (i + 1) % every_nth == 0)
  var values = List<Int?>()
  for i, code in sample.codes {
    if is_stored[i] { values.push(code.map(number => Int(number))) }
  }

  outline = Sample {
    ..sample,
    codes: is_stored.map(flag => if flag { some(u64(0)) } else { none }),
  }

  width = max(bits_for(present.max() else 0), 1)
  (
    framed(outline, any_grouping(values.has(none)).encode(values)),
    Sample { ..sample, width: u8(width) },
  )
}

// Returns codes of up to so many bits, in runs that are flat, smooth, noisy or at the extremes.
pub fn any_codes(count: Int, width: Int) -> List<Int> {
  var rng = random.new(Sim.below(1 << 16)), codes = List<Int>()
  (highest, most_run) = ((1 << width) - 1, sim.one_of([3, 40, 900]))
  while codes.size < count {
    (kind, start) = (rng.below(6), rng.below(highest + 1))
    for _ in 0..=rng.below(most_run) {
      codes.push(match kind {
        0 => 0
        1 => start
        2 => ((codes.last() else start) + rng.below(5) - 2).clamp(0, highest)
        3 => min(rng.below(3), highest)
        4 => highest * rng.below(2)
        else => rng.below(highest + 1)
      })
    }
  }

  copy codes[..count]
}
