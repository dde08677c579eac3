import sim
import ./layout { Scan, all_scans }

fn matches_plain<T: Plain + Equal>(layout: Layout, window: Window, value: fn(Int) -> T) -> Bool {
  stored = List.filled_by(layout.stored_size(), i => value(i))
  to_map(stored, layout, window) == plain_to_map(stored, layout, window)
}

test "rolls, flips and unwinds a grid, and drops its repeated edge" {
  scan = Scan { northward: true, alternating: true }
  layout = Layout { rows: 2, columns: 4, first_column: 2, repeats_edge: true, scan }
  stored = [7, 8, 5, 6, 7, 3, 2, 1, 4, 3]
  expect to_map(stored, layout, layout.whole_map()) == [1, 2, 3, 4, 5, 6, 7, 8]
  expect to_map(stored, layout, Window { top: 1, rows: 1, left: 3, columns: 2 }) == [8, 5]
}

test "every layout and window of a tiny map" {
  for scan in all_scans {
    for choice in 0..6 {
      layout = Layout {
        rows: 3,
        columns: 3,
        first_column: choice / 2,
        repeats_edge: choice % 2 == 1,
        scan,
      }

      for left in 0..3 {
        for columns in 1..=3 {
          for (top, rows) in [(0, 1), (0, 2), (0, 3), (1, 1), (1, 2), (2, 1)] {
            expect matches_plain(layout, Window { top, rows, left, columns }, i => u8(i))
          }
        }
      }
    }
  }
}

test "sizes around a tile and a strip, at every width of value" {
  (rows, columns) = each((15, 16), (16, 15), (16, 16), (17, 64), (33, 65), (32, 83))
  layout = Layout { rows, columns, first_column: 7, scan: Scan.from_mode(each(0x90, 0x20, 0xf0)) }
  expect matches_plain(layout, layout.whole_map(), i => u8(i % 251))
  expect matches_plain(layout, layout.whole_map(), i => u16(i))
  expect matches_plain(layout, layout.whole_map(), i => u32(i * 0x10001))
  expect matches_plain(layout, layout.whole_map(), i => u64(i * 0x1_0000_0001))
}

test "any window of any layout" (scan: Scan, repeats_edge: Bool) {
  rows = 1 + Sim.below(40)
  columns = 1 + Sim.below(150)
  layout = Layout { rows, columns, first_column: Sim.below(columns), repeats_edge, scan }
  top = Sim.below(rows)
  window = Window {
    top,
    rows: rows - top - Sim.below(rows - top),
    left: Sim.below(columns),
    columns: columns - Sim.below(columns),
  }

  expect matches_plain(layout, window, i => u16(i))
}
