import ./samples { plain_pack }

// The codes are unpacked from each of their first nine, so from every place in a byte.
fn check_width<T: Code>(words: [u64], width: Width) {
  wanted = words.map(word => if width == 0 { u64(0) } else { word >> (64 - width) })
  packed = plain_pack(wanted, width)
  for skipped in reverse 0..=min(wanted.size, 8) {
    count = wanted.size - skipped
    var found = List.filled(count.round_up(lanes), T.from_word(~u64(0)))
    T.unpack(packed + List.filled(slack, u8(255)), skipped * width, count, width, edit found)
    expect found[..count].map(code => code.word()) == wanted[skipped..]
  }

  codes = List.filled_by(wanted.size.round_up(lanes), i => T.from_word(wanted.get(i) else 0))
  var repacked = List.filled(packed.size + 2 * slack, u8(255))
  T.pack(codes, Packer.new(width), edit repacked)
  expect repacked[..packed.size] == packed
}

test "twelve bits, worked by hand" {
  var found = [u32(0); lanes]
  unpack_vectors(concat([[0xab, 0xc1, 0x23, 0xff, 0xf0], [u8(0); slack]]), 0, 3, 12, edit found)
  expect found[..3] == [0xabc, 0x123, 0xfff]
}

test "every width agrees with packing a bit at a time" {
  words = List.filled_by(each(0, 1, 7, 67), i => ~(u64(i) *% 0x9e37_79b9_7f4a_7c15))
  for width in 0..=32 { check_width<u32>(words, width) }
  for width in 33..=56 { check_width<u64>(words, width) }
  check_width<u64>(words, 64)
}

test "codes are marked if they're in a range, which may wrap round" {
  found = List.filled_by(64, i => u32(i))
  var words = [u64(0)]
  mark(found, Range { mask: 31, low: 1, span: 2 }, edit words)
  expect words == [0x7000_0000_7000_0000]
  mark(found, Range { low: 5, span: ~u64(1) }, edit words)
  expect words == [0xf7ff_ffff_ffff_ffff]
}
