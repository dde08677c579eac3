// Reads a file a piece at a time, so that not even one field has to fit in memory.
import io
import system { Disk, FileId }

pub port Input {
  // Fills `into` with the bytes from offset `at` on, which the file has to have.
  read(at: Size, edit into: [u8]) fails io.Error
}

// Whether every read so far has agreed with these contents. A claim that's about every such file
// holds for the real one, if nothing changes that meanwhile.
pub spec fn holds(file: [u8]) -> Bool {
  every Input.read(at, into) returned _ { is_part(into, file, at) }
}

pub spec fn is_part(bytes: [u8], file: [u8], at: Int) -> Bool {
  every i in 0..bytes.size { file.get(at + i) == bytes[i] }
}

// Some bytes of the input.
pub data Extent { at: Size = 0, size: Size = 0 } where at + size <= Size.largest()

pub fn Extent.end(self) -> Int { @at + @size }

pub fn Extent.read(self) -> List<u8> {
  claim if succeeds { result.size == @size }
  claim every file: List<u8> {
    if succeeds and holds(file) { is_part(result, file, @at) }
  }

  var bytes = List.filled(@size, u8(0))
  Input.read(@at, edit bytes)
  bytes
}

// Any core can use one, for as long as the file is open.
pub data OpenInput { id: FileId, name: Text }

pub fn OpenInput.of(file: io.File) -> OpenInput {
  OpenInput { id: file.handle.id(), name: file.name }
}

pub OpenInput is Input {
  fn read(self, at: Size, edit into: [u8]) {
    claim if succeeds {
      last Disk.read_at(_, from, filled) returned :ok(size)
        and from == at
        and size >= into.size
        and filled == into
    }

    match Disk.read_at(@id, at, edit into) {
      :ok(size) => if size < into.size { fail io.Error { path: @name, reason: :changed } }
      :failed(reason) => fail io.Error { path: @name, reason }
    }
  }
}

// An expanded field, or what came from a pipe, which can't be read out of order.
pub data InMemory { bytes: [u8] }

pub InMemory is Input {
  fn read(self, at: Size, edit into: [u8]) fails io.Error {
    if into.size > @bytes.size - at { fail io.Error { path: "memory", reason: :invalid } }
    into.copy_from(@bytes[at..at + into.size])
  }
}

// Where a field's bytes are: in the input that's already being read, or in memory once the field
// has been expanded.
pub type Source = in_place | expanded(List<u8>)

pub Source is Input {
  fn read(self, at: Size, edit into: [u8]) {
    match self {
      :in_place => Input.read(at, edit into)
      :expanded(bytes) => InMemory { bytes }.read(at, edit into)
    }
  }
}

// How many bytes of any value follow those asked for, so that a vector load may run past them.
pub const slack = 80

// Reads a block at a time within some bounds, in whichever direction its caller is going.
pub type Reader {
  pub readonly bounds: Extent,
  block_size: Size,
  held: Extent,  // What's in the buffer.
  buffer: List<u8>,
} where held.size + slack <= buffer.size

// Whether what it has read is from this file.
pub spec fn Reader.mirrors(self, file: [u8]) -> Bool {
  is_part(@buffer[..@held.size], file, @held.at)
}

pub fn Reader.new(bounds: Extent, block_size: Size) -> Reader {
  claim result.bounds == bounds
  claim every file: List<u8> { result.mirrors(file) }

  Reader { bounds, block_size, held: Extent { at: bounds.at }, buffer: List.filled(slack, u8(0)) }
}

// Reads `size` bytes from an offset within the bounds, unless it has them already.
pub fn Reader.load(edit self, offset: Size, size: Size) fails io.Error {
  require offset + size <= @bounds.size
  claim @bounds == old @bounds
  claim every file: List<u8> {
    if succeeds and holds(file) and (old self).mirrors(file) { @mirrors(file) }
  }

  at = @bounds.at + offset
  if at < @held.at or at + size > @held.end() { @fill(at, size) }
}

// Returns bytes that were just loaded, and then the slack.
pub fn Reader.bytes(self, offset: Size, size: Size) -> [u8] {
  require @held.at <= @bounds.at + offset, @bounds.at + offset + size <= @held.end()
  claim result.size == size + slack
  claim every file: List<u8> {
    if @mirrors(file) { is_part(result[..size], file, @bounds.at + offset) }
  }

  start = @bounds.at + offset - @held.at
  @buffer[start..start + size + slack]
}

fn Reader.fill(edit self, at: Size, size: Size) fails io.Error {
  require @bounds.at <= at, at + size <= @bounds.end()
  claim if succeeds { @held.at <= at and at + size <= @held.at + @held.size }
  claim every file: List<u8> {
    if succeeds and holds(file) { @mirrors(file) }
  }

  span = max(size, @block_size)
  start = if at < @held.at { max(at + size - span, @bounds.at) } else { at }
  end = if at < @held.at { at + size } else { min(at + span, @bounds.end()) }
  @held.size = 0
  @buffer.grow_to(end - start + slack, 0)
  Input.read(start, edit @buffer[..end - start])
  @held = Extent { at: start, size: end - start }
}
