// Decodes complex packing, with or without spatial differencing (templates 5.2 and 5.3).
//
// The values are split into groups, and each is stored as its distance above its group's reference.
// The data have all the groups' references, then their widths, then their lengths, and then the
// values. With differencing, what's stored is each code's difference from those before it.
import cursor
import cursor/bits { Reader }
import ./refusal { Refusal, damaged_values }

must not panic

// Offsets in section 5. The standard's octet numbers are one higher.
const reference_bits_at = 19
const splitting_at = 21
const missing_kinds_at = 22
const groups_at = 31
const least_width_at = 35
const width_bits_at = 36
const least_length_at = 37
const length_step_at = 41
const last_length_at = 42
const length_bits_at = 46
const order_at = 47
const descriptor_bytes_at = 48

const general_splitting = 1

// How many values are passed on together.
const batch_size = 1024

// A difference between codes of 32 bits needs far fewer than this.
const max_bits = 56

type Number = Int where 0 <= it < 1 << max_bits
type UpToTwo = Int where 0 <= it <= 2

pub type Complex {
  pub readonly groups: u32,
  pub readonly missing_kinds: UpToTwo,  // None, just primary ones, or secondary ones too.
  reference_bits: u8,
  least_width: u8,
  width_bits: u8,
  least_length: u32,
  length_step: u8,
  last_length: u32,
  length_bits: u8,
  order: UpToTwo,        // It's 0 without differencing.
  descriptor_bytes: u8,  // The size of each first value, and of the least difference.
}

pub fn Complex.read(section: [u8], has_differences: Bool) -> Complex {
  if section.size <= length_bits_at or (has_differences and section.size <= descriptor_bytes_at) {
    fail Refusal.damaged("section 5 is too short")
  }

  if section[splitting_at] != general_splitting {
    fail Refusal.unsupported("group splitting method {section[splitting_at]}")
  }

  if has_differences and section[order_at] is not 1 | 2 {
    fail Refusal.unsupported("spatial differencing of order {section[order_at]}")
  }

  Complex {
    groups: section.load_be32(groups_at),
    missing_kinds: UpToTwo.of(section[missing_kinds_at])
      else fail Refusal.unsupported("missing value management {section[missing_kinds_at]}"),
    reference_bits: section[reference_bits_at],
    least_width: section[least_width_at],
    width_bits: section[width_bits_at],
    least_length: section.load_be32(least_length_at),
    length_step: section[length_step_at],
    last_length: section.load_be32(last_length_at),
    length_bits: section[length_bits_at],
    order: if has_differences { section[order_at] } else { 0 },
    descriptor_bytes: if has_differences { section[descriptor_bytes_at] } else { 0 },
  }
}

// Passes on `count` values, a batch at a time: the codes of those that aren't missing, and for each
// value a 1, or a 0 if it's missing. A field with no groups passes on nothing. Returns how many
// bytes the values can account for.
pub fn Complex.decode<E>(self, packed: [u8], count: u32, add: fn([u32], [u32]) fails E) -> Int
    fails E | Refusal | cursor.Error {
  claim terminates

  if @groups == 0 { return (@order + 1) * @descriptor_bytes }

  var values = bits.reader(packed)
  var history = History.read(edit values, @order, @descriptor_bytes)
  var lists = GroupLists {
    references: skip_list(edit values, @groups, @reference_bits),
    widths: skip_list(edit values, @groups, @width_bits),
    lengths: skip_list(edit values, @groups, @length_bits),
  }

  var codes = [u32(0); batch_size], flags = [u32(0); batch_size]
  var kept = 0, filled = 0, left = count
  for index in @first_group()..@groups {
    invariant 0 <= kept <= filled < batch_size

    Group { reference, width, length, missing_from } = @next_group(edit lists, index)
    if length > left { fail damaged_values() }
    left -= length
    for _ in 0..length {
      invariant 0 <= kept <= filled < batch_size

      distance = read_number(edit values, width)
      if distance < missing_from {
        codes[kept] = history.next_code(reference, distance)
        kept += 1
      }

      flags[filled] = u32(Int(distance < missing_from))
      filled += 1
      if filled == batch_size {
        add(codes[..kept], flags)
        (kept, filled) = (0, 0)
      }
    }
  }

  if left > 0 { fail damaged_values() }
  add(codes[..kept], flags[..filled])
  values.position.ceil_div(8)
}

// Billions of groups can be described without a bit of data. If they're empty they're skipped, and
// otherwise they soon use up the count.
fn Complex.first_group(self) -> Int {
  are_free = @reference_bits == 0 and @width_bits == 0 and @length_bits == 0
  if are_free and @least_length == 0 { Int(@groups) - 1 } else { 0 }
}

// Each is at the next group's entry.
data GroupLists { references: Reader, widths: Reader, lengths: Reader }

// Returns a reader at the start of a list, which is padded to a whole byte.
fn skip_list(edit reader: Reader, size: u32, width: u8) -> Reader {
  start = copy reader
  reader.skip(Int(size) * width)
  _ = reader.align()
  start
}

// A value is missing if it's at least `missing_from` above the reference.
data Group { reference: Number, width: Size, length: u32, missing_from: Int }

inline fn Complex.next_group(self, edit lists: GroupLists, index: Int) -> Group {
  reference = read_number(edit lists.references, @reference_bits)
  width =
    Size.of(@least_width + read_number(edit lists.widths, @width_bits)) else fail damaged_values()
  steps = read_number(edit lists.lengths, @length_bits)
  length = if index == Int(@groups) - 1 {
    @last_length
  } else {
    u32.of(u64(@least_length) + u64(steps) * @length_step) else fail damaged_values()
  }

  // A group with no bits of its own is missing as a whole, if its reference is.
  missing_from = if width > 0 {
    @first_missing(width)
  } else {
    Int(reference < @first_missing(@reference_bits))
  }

  Group { reference, width, length, missing_from }
}

// The highest number of a width marks a primary missing value, and the one below a secondary.
inline fn Complex.first_missing(self, width: Size) -> Int {
  if width > max_bits { 1 << max_bits } else { (1 << width) - @missing_kinds }
}

// Nothing stops a writer from using far more bits than a number needs.
inline fn read_number(edit reader: Reader, width: Size) -> Number {
  if width <= max_bits { return reader.unsigned(width) }
  for _ in max_bits..width {
    if reader.unsigned(1) != 0 { fail damaged_values() }
  }

  reader.unsigned(max_bits)
}

// What it takes to turn differences back into codes. Missing values have no part in it.
type History {
  order: UpToTwo,
  first_codes: [Number; 2] = [0, 0],
  least_difference: Int = 0,
  seen: UpToTwo = 0,  // How many of the first codes have been used.
  last: u32 = 0,
  before_last: u32 = 0,
} where -(1 << max_bits) < least_difference < 1 << max_bits

fn History.read(edit reader: Reader, order: UpToTwo, descriptor_bytes: u8) -> History {
  var history = History { order }
  if descriptor_bytes == 0 { return history }

  width = 8 * Int(descriptor_bytes)
  for i in 0..order { history.first_codes[i] = read_number(edit reader, width) }
  is_negative = reader.unsigned(1) == 1
  size = read_number(edit reader, width - 1)
  History { ..history, least_difference: if is_negative { -size } else { size } }
}

inline fn History.next_code(edit self, reference: Number, distance: Number) -> u32 {
  var code = @least_difference + reference + distance
  if @seen < @order {
    // What the groups have for these is only a placeholder.
    code = @first_codes[@seen]
    @seen += 1
  } else if @order == 1 {
    code += @last
  } else if @order == 2 {
    code += 2 * Int(@last) - @before_last
  }

  (@before_last, @last) = (@last, u32.of(code) else fail damaged_values())
  @last
}
