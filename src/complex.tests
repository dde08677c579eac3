import sim
import ./any
import ./encoders { Encoded, Grouping, any_codes, any_grouping }

fn method(template: [u8]) -> Complex {
  Complex.read(concat([[u8(0); 9], template]), template[1] == 3)
}

// It has to use all of the data.
fn decoded(encoded: Encoded, count: Int) -> List<Int?> {
  var found = List<Int?>()
  used = method(encoded.template).decode(encoded.packed, u32(count), (codes, flags) => {
    var next = 0
    for flag in flags {
      found.push(if flag == 1 { Int(codes[next]) } else { none })
      next += flag
    }

    expect next == codes.size
  }) catch cursor.Error(_) {
    fail damaged_values()
  }

  expect used == encoded.packed.size
  found
}

// Takes the bits of each reference, width and length, and lengths that go up in twos from `least`.
fn template(bits: [u8; 3], missing_kinds: u8, groups: u32, least: u32, last: u32) -> List<u8> {
  concat([
    [0, 2],
    [u8(0); 8],
    [bits[0], 0, 1, missing_kinds],
    [u8(0); 8],
    groups.be_bytes(),
    [0, bits[1]],
    least.be_bytes(),
    [2],
    last.be_bytes(),
    [bits[2]],
  ])
}

test "groups that were packed by hand, with both kinds of missing value" {
  // The references are 5, 15, 14 and 9, the widths 2, 0, 0 and 0, and the lengths 1 + 2 * 2, 1
  // and 1.
  packed: List<u8> = [0x5f, 0xe9, 0b10_00_00_00, 0b10_00_00_11, 0b00_01_10_11, 0b01_000000]
  wanted: [List<Int?>; 3] = [
    [5, 6, 7, 8, 6, 15, 14, 9, 9],
    [5, 6, 7, none, 6, none, 14, 9, 9],
    [5, 6, none, none, 6, none, none, 9, 9],
  ]

  for kinds, codes in wanted {
    expect decoded(Encoded { template: template([4, 2, 2], u8(kinds), 4, 1, 2), packed }, 9)
      == codes
  }
}

test "any codes come back, however they're grouped and differenced" (has_missing: Bool) {
  count = Sim.below(sim.one_of([4, 100, 2500]))
  (drawn, present) = (any_codes(count, sim.one_of([0, 1, 7, 12, 31, 32])), any.choices(count))
  codes =
    List.filled_by(count, i => if present[i] or not has_missing { some(drawn[i]) } else { none })
  expect decoded(any_grouping(has_missing).encode(codes), count) == codes
}

test "numbers may be stored in far more bits than they need" {
  codes: List<Int?> = [7, 0, 0xffff_ffff, 0, 3, 3, 3, 3, 3, 3, 3, 3, 9]
  grouping = Grouping { order: each(0..3), spare_bits: each(22, 23, 30, 200) }
  expect decoded(grouping.encode(codes), codes.size) == codes
}

test "data that are cut anywhere, or a count that isn't the groups', are damage" (_run: u16) {
  codes = any_codes(1 + Sim.below(60), 9).map(code => some(code))
  encoded = any_grouping(false).encode(codes)
  for size in 0..encoded.packed.size {
    expect decoded(
      Encoded { ..encoded, packed: copy encoded.packed[..size] },
      codes.size,
    ) fails Refusal.damaged("its compressed values are damaged")
  }

  for count in [codes.size - 1, codes.size + 1] {
    expect decoded(encoded, count) fails Refusal.damaged("its compressed values are damaged")
  }
}

test "a code below zero or beyond 32 bits is damage, even if the next is in range again" {
  (order, code) = each((0, 1 << 32), (1, 1 << 32), (2, 1 << 32), (1, -1), (2, -1))
  expect decoded(Grouping { order }.encode([3, 2, 1, code, 1]), 5) fails Refusal.damaged(_)
  expect decoded(Grouping { order }.encode([1 << 32, 2, 1]), 3) fails Refusal.damaged(_)
}

test "billions of groups that take no data take no time" {
  empty = Encoded { template: template([0, 0, 0], 0, 0xffff_ffff, 0, 2), packed: [] }
  expect decoded(empty, 2) == [0, 0]
  expect decoded(
    Encoded { ..empty, template: template([0, 0, 0], 0, 0xffff_ffff, 1, 2) },
    2,
  ) fails Refusal.damaged(_)
}

test "unsupported splittings, kinds of missing value and orders are refused" {
  (at, byte, feature) = each(
    (12, 0, "group splitting method 0"),
    (13, 3, "missing value management 3"),
    (38, 0, "spatial differencing of order 0"),
    (38, 3, "spatial differencing of order 3"),
  )
  var changed = Grouping { order: 1 }.encode([1, 2]).template
  expect method(changed[..39]) fails Refusal.damaged("section 5 is too short")
  changed[at] = u8(byte)
  expect method(changed) fails Refusal.unsupported(found) and found == feature
}
