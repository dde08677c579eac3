import ./input { InMemory, Input }
import ./memory
import ./samples { Sample }

test "values are written back as they were read" (codes: List<u8?>) {
  message = Sample { codes: codes.map(code => code.map(byte => u64(byte))), width: 9 }.message()
  field = memory.fields(message)[0]
  with Input = InMemory { bytes: message } {
    values = read<u16>(field, codes.size)
    expect values.codes == codes.map(code => u16(code else 0))
    expect values.message(field, field.grid.read()) == message
  }
}

test "a gap differs from a zero on the repeated edge" {
  message = Sample { codes: [0, 5, none] }.message()
  with Input = InMemory { bytes: message } {
    values = read<u16>(memory.fields(message)[0], 3)
    expect values.edge_conflict(Layout { rows: 1, columns: 2, repeats_edge: true }) == 0
  }
}

test "sizes that don't agree are refused" {
  message = Sample { codes: [1, none, 3] }.message()
  field = memory.fields(message)[0]
  with Input = InMemory { bytes: message } {
    expect read<u16>(field, 2) fails Refusal.damaged("it has 2 values for 1 points")
    expect read<u16>(field, 9) fails Refusal.damaged("its bitmap should take 2 bytes, not 1")
    expect read<u16>(Field { ..field, packed: Extent { size: 2 } }, 3) fails Refusal.damaged(
      "its data should take 3 bytes, not 2"
    )
  }
}
