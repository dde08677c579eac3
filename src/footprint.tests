import sim
import ./input { InMemory, Input }
import ./memory
import ./samples { Sample }

test "the filler is the leader of a plain vote, with or without a majority" (size: u8) {
  choices: List<u64?> = [none, none, 0, 1, 5, 5, 5, 511, 511]
  favorite = sim.one_of(choices)
  drawn = List.filled_by(1 + Int(size), _ => if Sim.below(3) == 0 {
    favorite
  } else {
    sim.one_of(choices)
  })

  var leader = u64(0), lead = 0
  for code in drawn {
    if lead == 0 { leader = code else 0 }
    lead += if (code else 0) == leader { 1 } else { -1 }
  }

  message = Sample { codes: drawn, width: u8(sim.one_of([9, 40])) }.message()
  with Input = InMemory { bytes: message } {
    found = without_filler(Stored.read(memory.fields(message)[0], drawn.size), 16)
    for i, code in drawn {
      expect found.has(i) == (code is some(value) and value != leader)
    }
  }
}
