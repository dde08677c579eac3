import ./input { InMemory, Input }
import ./memory
import ./samples { Sample }

test "each value is found at its position" (drawn: List<u8?>) {
  wanted = (List.filled(1000, some(u8(1))) + drawn).map(code => code.map(byte => u64(byte)))
  message = Sample { codes: wanted, width: 9 }.message()
  with Input = InMemory { bytes: message } {
    values = Stored.read(memory.fields(message)[0], wanted.size)
    var reader = values.reader(7), slots = List.filled(wanted.size, u32(0))
    values.unpack(edit reader, 990, wanted.size, edit slots)
    for i, code in wanted[990..] {
      expect values.code_at(edit reader, 990 + i) == code
      expect code is none or code == u64(slots[i])
    }
  }
}

test "a gap differs from a zero on the repeated edge" {
  message = Sample { codes: [0, 5, none] }.message()
  with Input = InMemory { bytes: message } {
    values = Stored.read(memory.fields(message)[0], 3)
    expect values.edge_conflict(Layout { rows: 1, columns: 2, repeats_edge: true }) == 0
  }
}

test "a gap opposite a zero is only named if the edge has no other difference" {
  (last, row) = each((some(u64(7)), 0), (some(u64(8)), 1), (none, 1))
  message = Sample { codes: [0, 5, none, 7, 5, last] }.message()
  with Input = InMemory { bytes: message } {
    values = Stored.read(memory.fields(message)[0], 6)
    expect values.edge_conflict(Layout { rows: 2, columns: 2, repeats_edge: true }) == row
  }
}

test "sizes that don't agree are refused" {
  message = Sample { codes: [1, none, 3] }.message()
  field = memory.fields(message)[0]
  with Input = InMemory { bytes: message } {
    expect Stored.read(field, 2) fails Refusal.damaged("it has 2 values for 1 points")
    expect Stored.read(field, 9) fails Refusal.damaged("its bitmap should take 2 bytes, not 1")
    expect Stored.read(Field { ..field, packed: Extent { size: 2 } }, 3) fails Refusal.damaged(
      "its data should take 3 bytes, not 2"
    )
  }
}

test "a section may be padded to a whole word, but no further" {
  message = Sample { codes: [1, 2, 3], width: 8 }.message()
  field = memory.fields(message)[0]
  with Input = InMemory { bytes: message } {
    expect Stored.read(Field { ..field, packed: Extent { size: 10 } }, 3) succeeds
    expect Stored.read(Field { ..field, packed: Extent { size: 11 } }, 3) fails Refusal.damaged(_)
  }
}
