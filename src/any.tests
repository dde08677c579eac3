// Draws flags, layouts and windows for the tests.
import random
import sim
import ./flags { Flags }
import ./layout { Layout, Scan, Window }

pub fn choices(count: Int) -> List<Bool> {
  var rng = random.new(Sim.below(1 << 16))
  (odds, run) = (sim.one_of([2, 2, 9]), sim.one_of([1, 1, 70]))
  drawn = List.filled_by(count / run + 1, _ => rng.below(odds) > 0)
  List.filled_by(count, i => drawn[i / run])
}

// The spare bits of the last byte are set, as a file's may be.
pub fn flags_of(wanted: [Bool]) -> Flags {
  var packed = Flags.new(wanted.size)
  for at in 0..wanted.size.round_up(8) {
    if wanted.get(at) else true { packed.bitmap()[at / 8] |= 0x80 >> (at % 8) }
  }

  packed
}

pub fn scan() -> Scan { Scan.from_mode(u8(16 * Sim.below(16))) }

// Its sides are often within one of a whole number of words.
pub fn grid_layout() -> Layout {
  [rows, columns] = List.filled_by(2, _ => sim.one_of([
    1 + Sim.below(40),
    63 + Sim.below(3),
    1 + Sim.below(150),
  ])) else panic("there are two")
  repeats_edge = Sim.below(2) == 0
  Layout { rows, columns, first_column: Sim.below(columns), repeats_edge, scan: scan() }
}

pub fn window(on: Layout) -> Window {
  top = Sim.below(on.rows)
  Window {
    top,
    rows: on.rows - top - Sim.below(on.rows - top),
    left: Sim.below(on.columns),
    columns: on.columns - Sim.below(on.columns),
  }
}
