import sim
import ./any
import ./plain

fn flag_at(words: [u64], at: Int) -> Bool { ((words[at / 64] >> (63 - at % 64)) & 1) == 1 }

test "a plane has each flag at its own place, and zeros after each row" (_run: u16) {
  stored_as = any.grid_layout()
  choices = any.choices(stored_as.stored_size())
  map = Plane.of(any.flags_of(choices), stored_as)
  for row in 0..map.rows {
    for at in 0..64 * map.row(row).size {
      column = (stored_as.west_column() + at) % map.columns
      expect flag_at(map.row(row), at)
        == (at < map.columns and choices[stored_as.position(row, column)])
    }
  }
}

test "a window's plane has just its flags" (_run: u16) {
  stored_as = any.grid_layout()
  (choices, window) = (any.choices(stored_as.stored_size()), any.window(stored_as))
  wanted = any.flags_of(plain.to_map(choices, stored_as, window))
  expect Plane.of_window(any.flags_of(choices), stored_as, window)
    == Plane.of(wanted, Layout { rows: window.rows, columns: window.columns })
}

test "a row's words go round the world, and its runs cover its flags" (size: u8) {
  choices = any.choices(1 + Int(size))
  map = Plane.of(any.flags_of(choices), Layout { rows: 1, columns: choices.size })
  (column, count) = (Sim.below(choices.size), 1 + Sim.below(64))
  word = ring_word(map.row(0), map.columns, column, count)
  for at in 0..64 {
    expect flag_at([word], at) == (at < count and choices[(column + at) % choices.size])
  }

  var visits = List.filled(choices.size, 0)
  var runs = List<Run>()
  find_runs(map.row(0), map.columns, edit runs)
  for run in runs {
    for at in run.start..run.end { visits[at] += 1 }
  }

  expect visits == choices.map(flag => Int(flag))
}
