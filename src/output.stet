// Writes a stream of bits to a file, a block at a time.
import io
import system { Disk, FileId }
import cpu/simd512
import ./bits { bit, bits_of, byte_bit }
import ./input { slack }

part proofs/output

pub port Output {
  write(at: Size, bytes: [u8]) fails io.Error
}

// Any core can use one, for as long as the file is open.
pub data OpenOutput { id: FileId, name: Text }

pub OpenOutput is Output {
  fn write(self, at: Size, bytes: [u8]) fails io.Error {
    claim before Disk.write_at(_, to, written) { to == at and written == bytes }
    claim if succeeds {
      Disk.write_at called and Disk.write_at never returned :failed(_)
    }

    if Disk.write_at(@id, at, bytes) is :failed(reason) { fail io.Error { path: @name, reason } }
  }
}

pub type BlockSize = Size where it > 0

// How many bytes are read or written at a time. A block of each stays in a core's own cache.
pub const block_size: BlockSize = 128 << 10

// Its writes end at multiples of the block size, which lets the system cache them in large pages.
pub type Writer {
  pub readonly block_size: BlockSize,
  pub readonly at: Size,  // Where the buffer goes in the file.
  filled: Size,           // How many of the buffer's bits are in use. The rest may be anything.
  buffer: List<u8>,

  // The file's bits as far as the last that was added, with zeros for any before the writer's part.
  pub readonly stream: ProofOnly<List<Bool>>,
}
  claim @stream.size == 8 * @at + @filled and @filled <= 8 * @buffer.size
  claim every i in 0..@filled { bit(@buffer, i) == @stream[8 * @at + i] }
  // Each write begins where the one before it ended, so they leave no hole and never overlap.
  claim every method {
    before Output.write(at, _) { at == old @at + bytes_written() }
  }
  claim every method {
    if succeeds { @at == old @at + bytes_written() }
  }

spec fn bytes_written() -> Int { Output.write.calls.sum(call => call.args.bytes.size) }

// Returns the bits, and as many zeros as fill their last byte.
pub spec fn padded(stream: [Bool]) -> List<Bool> {
  stream + bits_of([], 0, (8 - stream.size % 8) % 8)
}

pub fn Writer.new(at: Size, size: BlockSize) -> Writer {
  claim result.at == at and result.end() == at

  Writer { block_size: size, at, filled: 0, buffer: [], stream: proof_only(bits_of([], 0, 8 * at)) }
}

// Returns the offset in the file that follows all that's been added.
pub fn Writer.end(self) -> Int { @at + @filled.ceil_div(8) }

// Adds whole bytes, after filling the last one with zeros.
pub fn Writer.add(edit self, bytes: [u8]) {
  claim @stream == padded(old @stream) + bits_of(bytes, 0, 8 * bytes.size)

  if @filled % 8 > 0 { @buffer[@filled / 8] &= ~(u8(0xff) >> (@filled % 8)) }
  size = @filled.ceil_div(8)
  prove every i in 0..8 * size { bit(@buffer, i) == (i < @filled and bit(old @buffer, i)) }
  @buffer.grow_to(size + bytes.size + 1, 0)
  @buffer[size..size + bytes.size].copy_from(bytes)
  prove every i in 0..8 * size { bit(@buffer, i) == (i < @filled and bit(old @buffer, i)) }
  @filled = 8 * (size + bytes.size)
  @stream = proof_only(padded(@stream) + bits_of(bytes, 0, 8 * bytes.size))
  @write_blocks()
}

// Adds `count` bits from bit `start` on. The bytes need slack after them.
pub fn Writer.add_bits(edit self, bytes: [u8], start: Size, count: Size) {
  claim @stream == old @stream + bits_of(bytes, start, count)

  @buffer.grow_to((@filled + count) / 8 + 1 + slack, 0)
  copy_bits(bytes, start, count, edit @buffer, @filled)
  @filled += count
  @stream = proof_only(@stream + bits_of(bytes, start, count))
  @write_blocks()
}

// Copies `count` bits to bit `at` of the target, and may change those after them.
inline fn copy_bits(source: [u8], start: Size, count: Size, edit target: [u8], at: Size) {
  claim every i in 0..at { bit(target, i) == bit(old target, i) }
  claim every i in at..at + count { bit(target, i) == bit(source, start + i - at) }

  used = at % 8
  if used > 0 {
    target[at / 8] = topped_up(target[at / 8], used, source, start)
  }

  head = (8 - used) % 8
  if count > head {
    (from, size) = (start + head, (count - head).ceil_div(8))
    copy_shifted(source[from / 8..], from % 8, size, edit target[at.ceil_div(8)..])
    prove every i in at + head..at + count { bit(target, i) == bit(source, start + i - at) } by {
      prove bit(target[at.ceil_div(8)..], i - at - head)
        == bit(source[from / 8..], from % 8 + i - at - head)
    }
  }
}

// Keeps a byte's first `used` bits, and takes the rest from bit `start` on.
inline fn topped_up(byte: u8, used: Int, source: [u8], start: Size) -> u8 {
  require 0 < used < 8, start / 8 + 2 <= source.size
  claim every k in 0..8 {
    byte_bit(result, k) == if k < used { byte_bit(byte, k) } else { bit(source, start + k - used) }
  }

  first = u8.wrap((source.load_be16(start / 8) <<% (start % 8)) >> (8 + used))
  (byte & ~(u8(0xff) >> used)) | first
}

// Copies `size` bytes that start `shift` bits into the first, and may copy up to a vector more.
simd fn copy_shifted(source: [u8], shift: Int, size: Size, edit target: [u8]) {
  require 0 <= shift < 8
  claim every i in 0..8 * size { bit(target, i) == bit(source, shift + i) }

  simd512.enable()

  // Each byte takes its high bits from one byte and the rest from the next, eight bytes to a lane.
  high = u64(u8(0xff) <<% shift) * 0x0101_0101_0101_0101
  for at in 0..size by 64 {
    invariant every i in 0..at { target[i] == shifted_byte(source, i, shift) }

    bytes = source[at..at + 65]
    var words = [u64(0); 8]
    for k in 0..8 {
      invariant every j in 0..k { words[j] == shifted_lane(bytes, j, shift) }

      words[k] = ((bytes.load_le64(8 * k) <<% shift) & high)
        | ((bytes.load_le64(8 * k + 1) >> (8 - shift)) & ~high)
    }

    edit slots = target[at..at + 64]
    for k in 0..8 {
      invariant every i in 0..8 * k { slots[i] == shifted_byte(bytes, i, shift) }

      slots.store_le64(8 * k, words[k])
      proof lane_has_bytes(bytes, k, shift)
    }
  }

  prove every i in 0..8 * size { bit(target, i) == bit(source, shift + i) } by {
    shifted_byte_has_bits(source, i / 8, shift, i % 8)
  }
}

fn Writer.write_blocks(edit self) {
  claim @stream == old @stream

  ready = (@at + @filled / 8).round_down(@block_size) - @at
  if ready > 0 { @write(ready) }
}

// Writes the start of the buffer. Nothing else writes to an output.
fn Writer.write(edit self, size: Size) {
  require 8 * size <= @filled
  claim @stream == old @stream
  claim before Output.write(at, bytes) {
    every i in 0..8 * bytes.size { (old @stream).get(8 * at + i) == bit(bytes, i) }
  }

  Output.write(@at, @buffer[..size])
  @at += size
  @filled -= 8 * size
  @buffer.copy_items(size, 0, @filled.ceil_div(8))
  prove every i in 0..@filled { bit(@buffer, i) == bit(old @buffer, 8 * size + i) }
}

// Writes what's left.
pub fn Writer.finish(edit self) {
  claim @stream == padded(old @stream)
  claim if succeeds { @at == (old self).end() and @end() == @at }

  @add([])
  if @filled > 0 { @write(@filled / 8) }
}
