import sim
import ./encoders { any_codes, bits_for }
import ./samples { plain_pack }

test "codes are packed in the fewest bits, whenever the highest arrives" (_run: u16) {
  least_width = sim.one_of([1, 1, 12])
  var list = CodeList.new(least_width), given = List<Int>()
  for _ in 0..Sim.below(6) {
    batch = any_codes(Sim.below(sim.one_of([10, 1500])), Sim.below(33))
    list.add(batch.map(code => u32(code)))
    given.extend(batch)
  }

  width = max(bits_for(given.max() else 0), least_width)
  expect (list.size, list.width) == (given.size, width)
  expect list.into_bytes() == plain_pack(given.map(code => u64(code)), width)
}
