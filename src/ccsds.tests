import sim
import ./encoders { Encoded, Rice, any_codes, any_rice }
import ./samples { plain_pack }

fn method(template: [u8]) -> Ccsds { Ccsds.read(concat([[u8(0); 9], template])) }

// It has to use all of the data.
fn decoded(encoded: Encoded, count: Int) -> List<Int> {
  var found = List<Int>()
  used = method(encoded.template).decode(encoded.packed, u32(count), codes => {
    for code in codes { found.push(code) }
  }) catch cursor.Error(_) {
    fail damaged_values()
  }

  expect used == encoded.packed.size
  found
}

// Takes the data as ones and zeros, with any spaces between them.
fn by_hand(rice: Rice, digits: Str) -> Encoded {
  packed = plain_pack(digits.replace(" ", "").bytes.map(digit => u64(digit - '0')), 1)
  Encoded { ..rice.encode([]), packed }
}

const plain = Rice { width: 4, options: 0 }
const preprocessed = Rice { width: 4 }

test "each kind of block, packed by hand" {
  expect decoded(by_hand(plain, "010 1 01 001 1 1 1 1 0001 1 0 1 0 0 0 1 1"), 8)
    == [1, 2, 5, 0, 0, 0, 1, 7]
  expect decoded(by_hand(plain, "000 1 1 01 001 00001"), 8) == [0, 0, 1, 0, 0, 1, 1, 1]

  // From 2, these go up 1, down 1, up past the room that's below, and down past that above.
  expect decoded(by_hand(preprocessed, "111 0010 0010 0001 1110 1100 0000 1111 1111"), 8)
    == [2, 3, 2, 14, 3, 3, 15, 0]

  // The reference takes the place of the first pair's first sample.
  expect decoded(by_hand(preprocessed, "000 1 1001 001 1 1 1"), 8) == [9, 8, 8, 8, 8, 8, 8, 8]
  expect decoded(by_hand(preprocessed, "000 0 1001 01"), 16) == List.filled(16, 9)
}

test "a run of zeros may fill the rest of its segment or its interval" {
  (interval, run, blocks) =
    each((100, "00001", 63), (9, "00001", 8), (9, "0001", 4), (9, "000001", 5))
  ones = "001 {"01".repeat(8)}"
  codes = List.filled(8, 1) + List.filled(8 * blocks, 0) + List.filled(8, 1)
  expect decoded(by_hand(Rice { ..plain, interval }, "{ones} 000 0 {run} {ones}"), codes.size)
    == codes
}

test "any codes come back, at every width and with any options" (_run: u16) {
  width = 1 + Sim.below(32)
  codes = any_codes(Sim.below(sim.one_of([20, 300, 2500])), width)
  expect decoded(any_rice(width).encode(codes), codes.size) == codes
}

test "what's past the count is ignored, even if it would be damage before it" {
  too_wide = by_hand(plain, "001 01 01 {"0".repeat(16)}1 1 1 1 1 1")
  expect decoded(too_wide, 2) == [1, 1]
  expect decoded(too_wide, 3) fails Refusal.damaged("its compressed values are damaged")

  // Five blocks of zeros don't fit in an interval of four.
  too_long = by_hand(each(plain, Rice { ..preprocessed, width: 1 }), "000 0 0000001")
  expect decoded(too_long, 32) == List.filled(32, 0)
  expect decoded(too_long, 33) fails Refusal.damaged("its compressed values are damaged")
}

test "a difference that leads out of the width is damage" {
  (from, to) = each((2, 16), (13, -1))
  expect decoded(preprocessed.encode([3, from, to]), 3) fails Refusal.damaged(_)
}

test "data that are cut anywhere are damage" (_run: u16) {
  codes = any_codes(1 + Sim.below(60), 9)
  encoded = any_rice(9).encode(codes)
  for size in 0..encoded.packed.size {
    expect decoded(
      Encoded { ..encoded, packed: copy encoded.packed[..size] },
      codes.size,
    ) fails Refusal.damaged("its compressed values are damaged")
  }
}

test "unsupported widths, options and block sizes are refused" {
  (rice, feature) = each(
    (Rice { width: 33 }, "CCSDS in 33 bits"),
    (Rice { ..plain, options: 1 }, "CCSDS options mask 1"),
    (Rice { ..plain, options: 30 }, "CCSDS options mask 30"),
    (Rice { width: 0, options: 32 }, "CCSDS options mask 32"),
    (Rice { ..plain, block_size: 24 }, "a CCSDS block size of 24"),
    (Rice { ..plain, block_size: 128 }, "a CCSDS block size of 128"),
    (Rice { ..plain, interval: 0 }, "a CCSDS reference interval of 0"),
  )
  template = rice.encode([]).template
  expect method(template) fails Refusal.unsupported(found) and found == feature
  expect method(template[..15]) fails Refusal.damaged("section 5 is too short")
}
