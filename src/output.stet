// Writes a stream of bits to a file, a block at a time.
import io
import system { Disk, FileId }
import cpu/simd512
import ./input { slack }

pub port Output {
  write(at: Size, bytes: [u8]) fails io.Error
}

// Any core can use one, for as long as the file is open.
pub data OpenOutput { id: FileId, name: Text }

pub OpenOutput is Output {
  fn write(self, at: Size, bytes: [u8]) fails io.Error {
    if Disk.write_at(@id, at, bytes) is :failed(reason) { fail io.Error { path: @name, reason } }
  }
}

pub type BlockSize = Size where it > 0

// How many bytes are read or written at a time. A block of each stays in a core's own cache.
pub const block_size: BlockSize = 128 << 10

// Its writes end at multiples of the block size, which lets the system cache them in large pages.
pub type Writer {
  pub readonly block_size: BlockSize,
  pub readonly at: Size,  // Where the buffer goes in the file.
  bits: Size,             // How much of the buffer is filled. The bits after those may be anything.
  buffer: List<u8>,
}
  // Each write begins where the one before it ended, so they leave no hole and never overlap.
  claim every method {
    before Output.write(at, _) { at == old @at + bytes_written() }
  }
  claim every method {
    if succeeds { @at == old @at + bytes_written() }
  }

spec fn bytes_written() -> Int { Output.write.calls.sum(call => call.args.bytes.size) }

pub fn Writer.new(at: Size, size: BlockSize) -> Writer {
  claim result.at == at and result.end() == at

  Writer { block_size: size, at, bits: 0, buffer: [] }
}

// Returns the offset in the file that follows all that's been added.
pub fn Writer.end(self) -> Int { @at + @bits.ceil_div(8) }

// Adds whole bytes, after filling the last one with zeros.
pub fn Writer.add(edit self, bytes: [u8]) {
  if @bits % 8 > 0 { @buffer[@bits / 8] &= ~(u8(0xff) >> (@bits % 8)) }
  filled = @bits.ceil_div(8)
  @buffer.grow_to(filled + bytes.size + 1, 0)
  @buffer[filled..filled + bytes.size].copy_from(bytes)
  @bits = 8 * (filled + bytes.size)
  @write_blocks()
}

// Adds `count` bits from bit `start` on. The bytes need slack after them.
pub fn Writer.add_bits(edit self, bytes: [u8], start: Size, count: Size) {
  @buffer.grow_to((@bits + count) / 8 + 1 + slack, 0)
  used = @bits % 8
  if used > 0 {
    first = u8.wrap((bytes.load_be16(start / 8) <<% (start % 8)) >> (8 + used))
    @buffer[@bits / 8] = (@buffer[@bits / 8] & ~(u8(0xff) >> used)) | first
  }

  head = (8 - used) % 8
  if count > head {
    (from, size) = (start + head, (count - head).ceil_div(8))
    copy_shifted(bytes[from / 8..], from % 8, size, edit @buffer[@bits.ceil_div(8)..])
  }

  @bits += count
  @write_blocks()
}

// Copies `size` bytes that start `shift` bits into the first, and may copy up to a vector more.
simd fn copy_shifted(source: [u8], shift: Int, size: Size, edit target: [u8]) {
  require 0 <= shift < 8

  simd512.enable()

  // Each byte takes its high bits from one byte and the rest from the next, eight bytes to a lane.
  high = u64(u8(0xff) <<% shift) * 0x0101_0101_0101_0101
  for at in 0..size by 64 {
    bytes = source[at..at + 65]
    var words = [u64(0); 8]
    for k in 0..8 {
      words[k] = ((bytes.load_le64(8 * k) <<% shift) & high)
        | ((bytes.load_le64(8 * k + 1) >> (8 - shift)) & ~high)
    }

    edit slots = target[at..at + 64]
    for k in 0..8 { slots.store_le64(8 * k, words[k]) }
  }
}

fn Writer.write_blocks(edit self) {
  ready = (@at + @bits / 8).round_down(@block_size) - @at
  if ready <= 0 { return }
  Output.write(@at, @buffer[..ready])
  @at += ready
  @bits -= 8 * ready
  @buffer.copy_items(ready, 0, @bits.ceil_div(8))
}

// Writes what's left.
pub fn Writer.finish(edit self) {
  claim if succeeds { @at == (old self).end() and @end() == @at }

  @add([])
  if @bits > 0 { Output.write(@at, @buffer[..@bits / 8]) }
  @at += @bits / 8
  @bits = 0
}
