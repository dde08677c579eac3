import ./codes { Code }
import ./samples { section }

fn packing(template: [u8]) -> Packing { Packing.read(section(5, concat([[0, 0, 0, 9], template]))) }

test "codes stand for the numbers that the standard says" {
  // The reference is 1.5, the binary scale -1 and the decimal scale 1.
  expect packing([0, 0, 0x3f, 0xc0, 0, 0, 0x80, 1, 0, 1, 12, 0]).number(7) == 0.5
  expect packing([0, 4, 1]).number(0xc020_0000) == -2.5
  expect packing([0, 4, 2]).number(0x3ff8 << 48) == 1.5
}

test "unsupported packings are refused" {
  expect packing([0, 40]) fails :unsupported("packing template 5.40")
  expect packing([0, 4, 3]) fails :unsupported(_)
  expect packing([0, 0, 0, 0, 0, 0, 0, 0, 0, 0, 60, 0]) fails :unsupported("packing in 60 bits")
  expect packing([0, 0, 0]) fails :damaged(_)
}

test "the codes of at least a half are a range, whatever the scale" (scale: [u8; 8], code: u32) {
  is_float = scale[7] % 4 == 0
  tail: List<u8> = if is_float { [4, 1] } else { concat([[0], scale, [32]]) }
  packing = Packing.read(concat([[u8(0); 10], tail]))
  expect (packing.at_least(0.5) is some(range) and code.is_in(range))
    == (packing.number(code) >= 0.5)
}

test "infinity is a number, and the code after it is a gap" {
  (precision, infinity, sign) =
    each((1, u64(0x7f80_0000), u64(1) << 31), (2, u64(0x7ff) << 52, u64(1) << 63))
  numbers = packing([0, 4, u8(precision)]).numbers() else panic("they're floats")
  for code in [infinity, infinity | sign] {
    expect code.is_in(numbers) and not (code + 1).is_in(numbers)
  }
}
