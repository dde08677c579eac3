import sim
import ./memory { Collected }
import ./samples { plain_pack }

test "bits and bytes come out in order, whatever the block size" (size: u8, at: u8) {
  source = List.filled_by(80 + slack, i => u8.wrap(i * i * 37 + 201))
  var expected = List.filled(8 * Int(at), u64(0)), file = Collected {}
  with Output = edit file {
    var writer = Writer.new(at, 1 + Int(size))
    for _ in 0..1 + Sim.below(8) {
      (start, count) = (Sim.below(40), Sim.below(sim.one_of([10, 600])))
      if Sim.below(4) == 0 {
        writer.add(source[..3])
        expected.grow_to(expected.size.round_up(8), 0)
        for i in 0..24 { expected.push(u64(source[i / 8] >> (7 - i % 8)) & 1) }
      }

      writer.add_bits(source, start, count)
      for i in start..start + count { expected.push(u64(source[i / 8] >> (7 - i % 8)) & 1) }
    }

    writer.finish()
  }

  file.bytes.grow_to(at, 0)
  expect file.bytes == plain_pack(expected, 1)
}
