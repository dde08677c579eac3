import random
import sim
import ./input { InMemory, Input }
import ./memory
import ./samples { Sample }

test "each number that over an eighth of the points have is found, wherever they are" (seed: u16) {
  var rng = random.new(seed)
  (zero, nan) = (u64(0x8000_0000), u64(0x7fc0_0000))
  choices: List<u64?> = [none, none, nan, 0, zero, 1, 5, 5, 511, 0x8000_0005]
  (size, run) = (1 + Sim.below(sim.one_of([300, 5000])), sim.one_of([1, 20, 400]))
  runs = List.filled_by(size / run + 1, _ => choices[rng.below(choices.size)])
  drawn = List.filled_by(size, i => runs[i / run])
  numbers =
    drawn.map(code => if code == nan { none } else if code == zero { some(u64(0)) } else { code })

  message = Sample { codes: drawn, width: 32, is_float: true }.message()
  with Input = InMemory { bytes: message } {
    values = Stored.read(memory.fields(message)[0], size)
    points = where_in(values, values.packing.numbers() else panic("they're floats"), 16)
    common = common_codes(values, points)
    for code in [u64(0), 1, 5, 511, 0x8000_0005] {
      expect common.has(code) or 8 * numbers.count(number => number == code) <= points.total()
      others = without(code, values, points, 16)
      expect List.filled_by(size, i => others.has(i))
        == numbers.map(number => number is not none and number != code)
    }

    expect common.all(code => numbers.has(code))
  }
}
