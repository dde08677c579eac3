import sim
import system { FakeDisk }

test "a reader gives the right bytes in any order, and stays in its bounds" (block_size: u8) {
  file = List.filled_by(250, i => u8(i))
  with Input = InMemory { bytes: file } {
    var reader = Reader.new(Extent { at: 20, size: 200 }, block_size)
    for _ in 0..20 {
      offset = Sim.below(201)
      size = Sim.below(min(201 - offset, 30))
      reader.load(offset, size)
      bytes = reader.bytes(offset, size)
      expect bytes.size == size + slack and bytes[..size] == file[20 + offset..20 + offset + size]
      expect bytes.all(byte => byte == 0 or 20 <= byte < 220)
    }
  }
}

test "a file that's cut short once it's open can't be read"
    with Fs, Disk, FileInfo, FileControl = FakeDisk.new() {
  Fs.files["a"] = [1, 2, 3, 4]
  file = io.open("a")
  with Input = OpenInput.of(file) {
    expect Extent { at: 1, size: 3 }.read() == [2, 3, 4]
    io.open_to_write("a").resize(3)
    expect Extent { at: 1, size: 3 }.read() fails io.Error { reason: :changed, .. }
  }
}
