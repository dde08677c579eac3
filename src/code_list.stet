// Packs codes as they arrive, in the fewest bits that hold them all.
import ./codes { Code, Packer, lanes, packed_size }
import ./input { slack }
import ./refusal { Refusal }

// How many codes are widened together.
const batch_size = 2048

type NarrowWidth = Int where 0 <= it <= 32

pub type CodeList {
  pub readonly size: Size,
  pub readonly width: NarrowWidth,
  packer: Packer,
  packed: List<u8>,
  // The codes of a vector that isn't full, which is packed again as it fills.
  last_vector: List<u32>,
}

pub fn CodeList.new(least_width: NarrowWidth) -> CodeList {
  CodeList {
    size: 0,
    width: least_width,
    packer: Packer.new(least_width),
    packed: [],
    last_vector: [],
  }
}

pub fn CodeList.add(edit self, added: [u32]) {
  width = max(@width, bits_needed(added))

  // Simple packing has no room for more, so a few compressed bytes can't take all the memory.
  if packed_size(@size + added.size, width) >= 1 << 32 {
    fail Refusal.unsupported("a section of 4 GB")
  }

  if width > @width { self = @widened(width) }
  @append(added)
}

simd fn bits_needed(added: [u32]) -> NarrowWidth {
  var highest = u32(0)
  for code in added { highest = max(highest, code) }
  u64(highest).bit_width()
}

fn CodeList.widened(self, width: NarrowWidth) -> CodeList {
  var wider = CodeList.new(width), slots = [u32(0); batch_size]
  for start in 0..@size by batch_size {
    count = min(batch_size, @size - start)
    u32.unpack(@packed, start * @width, count, @width, edit slots)
    wider.append(slots[..count])
  }

  wider
}

fn CodeList.append(edit self, added: [u32]) {
  at = @size / lanes * @width
  @last_vector.extend(added)
  count = @last_vector.size
  @last_vector.grow_to(count.round_up(lanes), 0)
  @packed.grow_to(at + packed_size(@last_vector.size, @width) + slack, 0)
  u32.pack(@last_vector, @packer, edit @packed[at..])
  @last_vector.truncate(count)
  @last_vector.remove_range(0, count.round_down(lanes))
  @size += added.size
}

pub fn CodeList.into_bytes(take self) -> List<u8> {
  size = packed_size(@size, @width)
  var packed = take @packed
  packed.truncate(size)
  packed
}
