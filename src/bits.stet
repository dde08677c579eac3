// Streams of fixed-width numbers, most significant bit first. They're never turned into floats, so
// nothing can be rounded on the way through.

// Up to 56 bits, one 64-bit load or store covers a code wherever in a byte it starts.
type ShortWidth = Int where 1 <= it <= 56
pub type Width = Int where 0 <= it <= 56 or it == 64

// How many codes share one such load or store.
type Group = Int where 1 <= it <= 4

// An integer type that holds one packed value. The narrower it is, the more fit in a vector.
pub trait Code: Plain + Equal {
  // Keeps the low bits.
  from_word(word: u64) -> Self
  word(self) -> u64
}

u16 is Code {
  fn from_word(word: u64) -> u16 { u16.wrap(word) }
  fn word(self) -> u64 { self }
}

u32 is Code {
  fn from_word(word: u64) -> u32 { u32.wrap(word) }
  fn word(self) -> u64 { self }
}

u64 is Code {
  fn from_word(word: u64) -> u64 { word }
  fn word(self) -> u64 { self }
}

pub fn packed_size(count: Size, width: Width) -> Int { (count * width).ceil_div(8) }

// T has to have at least `width` bits.
pub simd fn unpack<T: Code>(packed: [u8], count: Size, width: Width) -> List<T> {
  require packed.size >= packed_size(count, width)

  var codes = List<T>()
  codes.reserve(count)
  match width {
    0 => codes.grow_to(count, T.from_word(0))
    8 => for i in 0..count { codes.push(T.from_word(packed[i])) }
    16 => for i in 0..count { codes.push(T.from_word(packed.load_be16(2 * i))) }
    32 => for i in 0..count { codes.push(T.from_word(packed.load_be32(4 * i))) }
    64 => for i in 0..count { codes.push(T.from_word(packed.load_be64(8 * i))) }
    _ if width <= 14 => unpack_groups(packed, count, width, 4, edit codes)
    _ if width <= 28 => unpack_groups(packed, count, width, 2, edit codes)
    else => unpack_groups(packed, count, width, 1, edit codes)
  }

  codes
}

// Takes `group` codes from each load.
inline fn unpack_groups<T: Code>(
  packed: [u8],
  count: Size,
  width: ShortWidth,
  group: Group,
  edit codes: List<T>,
) {
  require group * width <= 56

  codes.grow_to(count.round_up(group), T.from_word(0))
  for i in 0..count by group {
    at = i * width / 8
    word = packed.be64(at) else packed[at..].load_le64_padded().swap_bytes()
    var unread = word <<% (i * width % 8)
    edit slots = codes[i..i + group]
    for k in 0..group {
      slots[k] = T.from_word(unread >> (64 - width))
      unread = unread <<% width
    }
  }

  codes.truncate(count)
}

// Each code has to fit in `width` bits.
pub simd fn pack<T: Code>(codes: [T], width: Width) -> List<u8> {
  size = packed_size(codes.size, width)
  var packed = List.filled(size + 8, u8(0))  // The spare bytes are for the last 64-bit store.
  match width {
    0 => {}
    8 => for i, code in codes { packed[i] = u8.wrap(code.word()) }
    16 => for i, code in codes { packed.store_be16(2 * i, u16.wrap(code.word())) }
    32 => for i, code in codes { packed.store_be32(4 * i, u32.wrap(code.word())) }
    64 => for i, code in codes { packed.store_be64(8 * i, code.word()) }
    _ if width <= 14 => pack_groups(codes, width, 4, edit packed)
    _ if width <= 28 => pack_groups(codes, width, 2, edit packed)
    else => pack_groups(codes, width, 1, edit packed)
  }

  packed.truncate(size)
  packed
}

// Stores a whole word for every `group` codes, which is quicker than a branch on whether one is
// full.
inline fn pack_groups<T: Code>(codes: [T], width: ShortWidth, group: Group, edit packed: [u8]) {
  require group * width <= 56

  var recent = u64(0)
  grouped = codes.size.round_down(group)
  for i in 0..grouped by group {
    members = codes[i..i + group]
    var joined = u64(0)
    for k in 0..group { joined = (joined <<% width) | members[k].word() }
    recent = (recent <<% (group * width)) | joined
    packed.store_be64(i * width / 8, recent <<% (64 - group * width - i * width % 8))
  }

  for i in grouped..codes.size {
    recent = (recent <<% width) | codes[i].word()
    packed.store_be64(i * width / 8, recent <<% (64 - width - i * width % 8))
  }
}

// Returns a 0 or a 1 for each of the first `count` bits.
pub fn unpack_flags(bitmap: [u8], count: Size) -> List<u8> {
  bytes = bitmap[..packed_size(count, 1)]
  var flags = List.filled(8 * bytes.size, u8(0))
  for i, byte in bytes { flags.store_le64(8 * i, spread(byte)) }
  flags.truncate(count)
  flags
}

// Each flag has to be 0 or 1.
pub fn pack_flags(flags: [u8]) -> List<u8> {
  List.filled_by(
    packed_size(flags.size, 1),
    i => gather(flags.le64(8 * i) else flags[8 * i..].load_le64_padded()),
  )
}

// A product with this has copies of a number at every ninth bit.
const diagonal: u64 = 0x8040_2010_0804_0201

// Gives each bit a byte of its own, with the top bit in the lowest byte.
fn spread(byte: u8) -> u64 {
  claim gather(result) == byte by bits

  ((u64(byte) *% diagonal) >> 7) & 0x0101_0101_0101_0101
}

fn gather(flags: u64) -> u8 { u8((flags *% diagonal) >> 56) }

pub simd fn count_flags(flags: [u8]) -> Int { flags.count(flag => flag != 0) }

// Calls `visit` with the start and end of each run of ones. Each flag has to be 0 or 1.
pub inline fn each_run(flags: [u8], visit: fn(Int, Int)) {
  var start = flags.find_or_end(1)
  while start < flags.size {
    end = start + flags[start..].find_or_end(0)
    visit(start, end)
    start = end + flags[end..].find_or_end(1)
  }
}
