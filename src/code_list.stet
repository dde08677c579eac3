// Packs codes as they arrive, in the fewest bits that hold them all.
import ./bits { bit }
import ./codes { Packer, fits, is_code, lanes, packed_size }
import ./input { slack }
import ./refusal { Refusal }

// How many codes are widened together.
const batch_size = 2048

type NarrowWidth = Int where 1 <= it <= 32

// A section of simple packing has room for no more, so a few compressed bytes can't take all the
// memory.
const max_bits = 8 << 32

pub type CodeList {
  pub readonly size: Size,
  pub readonly width: NarrowWidth,
  packer: Packer,
  packed: List<u8>,
  // The codes of a vector that isn't full, which is packed again as it fills.
  last_vector: List<u32>,
  pub readonly given: ProofOnly<List<u32>>,
}
  claim @packer.width == @width and @size * @width <= max_bits and @size == @given.size
  claim 8 * (@packed.size - slack) >= @size * @width
  claim @last_vector == @given[@size / lanes * lanes..]
  claim has_codes(@packed, @width, @given)

// Whether the bytes begin with these codes, none of which has lost a bit.
spec fn has_codes(packed: [u8], width: Int, given: [u32]) -> Bool {
  every i in 0..given.size {
    is_code(packed, i * width, width, given[i]) and fits(given[i], width)
  }
}

pub fn CodeList.new(least_width: NarrowWidth) -> CodeList {
  claim result.width == least_width and result.given == []

  CodeList {
    size: 0,
    width: least_width,
    packer: Packer.new(least_width),
    packed: List.filled(slack, u8(0)),
    last_vector: [],
    given: proof_only([]),
  }
}

pub fn CodeList.add(edit self, added: [u32]) {
  claim if succeeds { @given == old @given + added }

  // It only gets wider for a code that needs all of the new width.
  claim @width == old @width
    or (@width > old @width and any code in added { not fits(code, @width - 1) })

  width = max(@width, bits_needed(added))
  if (@size + added.size) * width > max_bits { fail Refusal.unsupported("a section of 4 GB") }
  if width > @width { self = @widened(width) }
  @append(added)
}

simd fn bits_needed(added: [u32]) -> Int {
  claim 0 <= result <= 32 and every code in added { fits(code, result) }
  claim result == 0 or any code in added { not fits(code, result - 1) }

  var highest = u32(0)
  for code in added { highest = max(highest, code) }
  u64(highest).bit_width()
}

fn CodeList.widened(self, width: NarrowWidth) -> CodeList {
  proved require width >= @width, @size * width <= max_bits
  claim result.width == width and result.given == @given

  var wider = CodeList.new(width), slots = [u32(0); batch_size], done = 0
  while done < @size {
    invariant 0 <= done <= @size and wider.width == width and wider.given == @given[..done]

    count = min(batch_size, @size - done)
    codes.unpack_vectors(@packed, done * @width, count, @width, edit slots)
    prove every i in 0..count { slots[i] == @given[done + i] } by {
      same_bits(@packed, (done + i) * @width, @width, slots[i], @given[done + i])
    }

    wider.append(slots[..count])
    done += count
  }

  wider
}

proof fn same_bits(packed: [u8], at: Int, width: NarrowWidth, a: u32, b: u32) {
  require is_code(packed, at, width, a),
    is_code(packed, at, width, b),
    fits(a, width),
    fits(b, width)
  claim a == b

  codes.equal_codes(packed, at, a, at, b, width)
}

fn CodeList.append(edit self, added: [u32]) {
  proved require (@size + added.size) * @width <= max_bits,
    every code in added { fits(code, @width) }
  claim @given == old @given + added and @width == old @width

  first = @size / lanes
  @last_vector.extend(added)
  count = @last_vector.size
  spec earlier = @packed
  spec all = @given + added
  prove @last_vector == all[first * lanes..]
  @last_vector.grow_to(count.ceil_div(lanes) * lanes, 0)
  pack_from(first, @last_vector, @packer, edit @packed)
  prove every i in 0..all.size { is_code(@packed, i * @width, @width, all[i]) } by {
    if i < first * lanes {
      keeps_code(earlier, @packed, first * lanes, i, @width, all[i])
    }
  }

  @last_vector.truncate(count)
  @last_vector.remove_range(0, count / lanes * lanes)
  @size += added.size
  @given = proof_only(@given + added)
}

// Packs whole vectors after the first so many.
fn pack_from(first: Size, vectors: [u32], packer: Packer, edit packed: List<u8>) {
  proved require 1 <= packer.width <= 32, vectors.size % lanes == 0
  proved require first * packer.width <= packed.size
  proved require (first * lanes + vectors.size) * packer.width <= 2 * max_bits
  spec width = packer.width
  claim 8 * (packed.size - slack) >= (first * lanes + vectors.size) * width
  claim every at in 0..first * lanes * width { bit(packed, at) == bit(old packed, at) }
  claim every i in first * lanes..first * lanes + vectors.size {
    is_code(packed, i * width, width, vectors[i - first * lanes])
  }

  start = first * packer.width
  packed.grow_to(start + vectors.size / lanes * packer.width + slack, 0)
  codes.pack_vectors(vectors, packer, edit packed[start..])
}

proof fn keeps_code(earlier: [u8], packed: [u8], kept: Int, i: Int, width: Int, code: u32) {
  require 0 <= i < kept, 0 < width, is_code(earlier, i * width, width, code)
  require every at in 0..kept * width { bit(packed, at) == bit(earlier, at) }
  claim is_code(packed, i * width, width, code)
}

pub fn CodeList.into_bytes(take self) -> List<u8> {
  claim result.size == packed_size(old @size, old @width)
    and has_codes(result, old @width, old @given)

  size = packed_size(@size, @width)
  var packed = take @packed
  packed.truncate(size)
  packed
}
