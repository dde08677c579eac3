import ./samples { plain_pack }

fn check_width<T: Code>(words: [u64], width: Width) {
  codes = words.map(word => if width == 0 { u64(0) } else { word >> (64 - width) })
  packed = plain_pack(codes, width)
  unpacked = unpack<T>(packed, codes.size, width)
  expect unpacked.map(code => code.word()) == codes
  expect pack(unpacked, width) == packed
}

test "twelve bits, worked by hand" {
  expect unpack<u16>([0xab, 0xc1, 0x23, 0xff, 0xf0], 3, 12) == [0xabc, 0x123, 0xfff]
}

test "every width agrees with packing a bit at a time" {
  words = List.filled_by(each(0, 1, 7, 67), i => ~(u64(i) *% 0x9e37_79b9_7f4a_7c15))
  for width in 0..=16 { check_width<u16>(words, width) }
  for width in 17..=32 { check_width<u32>(words, width) }
  for width in 33..=56 { check_width<u64>(words, width) }
  check_width<u64>(words, 64)
}

test "flags are packed as codes of one bit, and their runs cover them" (choices: List<Bool>) {
  flags = choices.map(is_set => u8(Int(is_set)))
  bitmap = plain_pack(flags.map(flag => u64(flag)), 1)
  expect pack_flags(flags) == bitmap
  expect unpack_flags(bitmap, flags.size) == flags

  var visits = List.filled(flags.size, u8(0))
  each_run(flags, (start, end) => {
    for i in start..end { visits[i] += 1 }
  })

  expect visits == flags
}
