import sim
import ./any
import ./encoders { Encoded, Grouping, Rice, any_codes, any_grouping, any_rice, bits_for }
import ./input { InMemory, Input }
import ./memory
import ./samples { Sample }

// Returns sections 1 to 5, the bitmap and the data, once they're in simple packing.
fn simple_parts(message: [u8], points: Index) -> List<List<u8>?> {
  Uncompressed { field, source } = with Input = InMemory { bytes: message } {
    Uncompressed.of(memory.fields(message)[0], () => points)
  }

  extents: List<Extent?> = [
    field.identification,
    field.grid,
    field.product,
    field.representation,
    field.bitmap?.extent(),
    field.packed,
  ]
  with Input = InMemory { bytes: message }, Input = source { extents.map(extent => extent?.read()) }
}

test "a compressed field has the bytes that it would in simple packing" (_run: u16) {
  (points, width) = (1 + Sim.below(sim.one_of([20, 2500])), 1 + Sim.below(32))
  (drawn, present) = (any_codes(points, width), any.choices(points))
  has_gaps = Sim.below(3) > 0
  codes =
    List.filled_by(points, i => if present[i] or not has_gaps { some(u64(drawn[i])) } else { none })
  (message, simple) = encoders.any_compressed(Sample { codes, width: u8(width) })
  expect simple_parts(message, points) == simple_parts(simple.message(), points)
}

fn with_bytes(take encoded: Encoded, at: Int, bytes: [u8]) -> Encoded {
  encoded.template[at..at + bytes.size].copy_from(bytes)
  encoded
}

fn without_groups(order: Int) -> Encoded {
  Encoded {
    ..with_bytes(Grouping { order, missing_kinds: 1 }.encode([9, 9]), 22, [0; 4]),
    packed: [],
  }
}

const three = Sample { codes: [1, 2, 3], width: 2 }

test "the reference value, the scale factors and the type of values are kept" {
  encoded = each(Grouping { order: 2 }.encode([1, 2, 3]), Rice { width: 2 }.encode([1, 2, 3]))
  message = encoders.framed(three, with_bytes(with_bytes(encoded, 2, "refeEEDD"), 11, [1]))
  expect simple_parts(message, 3)[3]
    == concat([[0, 0, 0, 21, 5, 0, 0, 0, 3, 0, 0], "refeEEDD", [2, 1]])
}

test "a field with no groups, or with CCSDS in 0 bits, is constant" {
  encoded = each(without_groups(0), without_groups(2), Rice { width: 0 }.encode([]))
  constant = Sample { codes: [0, each(none, some(u64(0))), 0], width: 0 }
  expect simple_parts(encoders.framed(constant, encoded), 3) == simple_parts(constant.message(), 3)
}

test "data may have seven spare bytes, but no more" {
  encoded = each(
    Grouping { order: 1 }.encode([1, 2, 3]),
    Rice { width: 2 }.encode([1, 2, 3]),
    without_groups(0),
    Rice { width: 0 }.encode([]),
  )
  for spare in 0..10 {
    message = encoders.framed(three, Encoded {
      ..encoded,
      packed: encoded.packed + List.filled(spare, u8(255)),
    })

    if spare <= 7 {
      expect simple_parts(message, 3) == simple_parts(encoders.framed(three, encoded), 3)
    } else {
      expect simple_parts(message, 3) fails Refusal.damaged("its compressed values are damaged")
    }
  }
}

test "a count that isn't the points' is refused, as damage if it isn't the data's either" {
  message = encoders.framed(three, Grouping {}.encode([1, 2, 3]))
  expect simple_parts(message, 2) fails Refusal.damaged("it has 3 values for 2 points")
  expect simple_parts(message, 4) fails Refusal.damaged("it has 3 values for 4 points")

  encoded = each(Grouping {}.encode([1, 2, 3]), Rice { width: 2 }.encode([1, 2, 3]))
  expect simple_parts(encoders.framed(three, encoded, count: 0xffff_ffff), 3) fails Refusal.damaged(
    "its compressed values are damaged"
  )
}

test "a few bytes that hold billions of values aren't expanded far beyond the points" {
  one_group = with_bytes(Grouping { missing_kinds: 1 }.encode([each(none, some(5))]), 33, [255; 4])
  expect simple_parts(
    encoders.framed(three, one_group, count: 0xffff_ffff),
    3,
  ) fails Refusal.damaged("it has 4294967295 values for 3 points")
}
