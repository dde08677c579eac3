import sim
import ./any
import ./input { InMemory, Input }
import ./layout { Scan, all_scans }
import ./memory { Collected }
import ./output { BlockSize, Output }
import ./plain
import ./samples { Sample, plain_pack }

// Returns a window's packed values, after its bitmap if the field has gaps.
fn moved(
  slots: [u64?],
  width: Int,
  stored_as: Layout,
  window: Window,
  block_size: BlockSize,
) -> List<u8> {
  message = Sample { codes: copy slots, width: u8(width) }.message()
  var file = Collected {}
  with Input = InMemory { bytes: message }, Output = edit file {
    values = Stored.read(memory.fields(message)[0], slots.size)
    expect count_values(values, stored_as, window)
      == plain.to_map(slots, stored_as, window).count(slot => slot is not none)

    var out = Writer.new(0, block_size)
    if values.present is some(present) { add_bitmap(present, stored_as, window, edit out) }
    out.add([])
    add_values(values, stored_as, window, edit out)
    out.finish()
  }

  file.bytes
}

fn matches_plain(stored_as: Layout, window: Window, width: Int, value: fn(Int) -> u64?) -> Bool {
  slots = List.filled_by(stored_as.stored_size(), i => value(i))
  map = plain.to_map(slots, stored_as, window)
  bitmap = if slots.has(none) { map.map(slot => u64(Int(slot is not none))) } else { [] }
  moved(slots, width, stored_as, window, 40)
    == plain_pack(bitmap, 1) + plain_pack(map.filter_map(slot => slot), width)
}

// Returns a code that differs from its neighbors in all parts of its width.
fn mixed(i: Int, width: Int) -> u64 { (u64(i + 1) *% 0x9e37_79b9_7f4a_7c15) >> (64 - width) }

test "rolls, flips and unwinds a grid, and drops its repeated edge" {
  scan = Scan { northward: true, alternating: true }
  layout = Layout { rows: 2, columns: 4, first_column: 2, repeats_edge: true, scan }
  slots: List<u64?> = [7, 8, 5, 6, 7, 3, 2, 1, 4, 3]
  expect moved(slots, 8, layout, layout.whole_map(), 40) == [1, 2, 3, 4, 5, 6, 7, 8]
  expect moved(slots, 8, layout, Window { top: 1, rows: 1, left: 3, columns: 2 }, 40) == [8, 5]
}

test "every layout and window of a tiny map" {
  for scan in all_scans {
    for choice in 0..6 {
      layout = Layout {
        rows: 3,
        columns: 3,
        first_column: choice / 2,
        repeats_edge: choice % 2 == 1,
        scan,
      }

      for left in 0..3 {
        for columns in 1..=3 {
          for (top, rows) in [(0, 1), (0, 2), (0, 3), (1, 1), (1, 2), (2, 1)] {
            expect matches_plain(layout, Window { top, rows, left, columns }, 5, i => u64(i))
          }
        }
      }
    }
  }
}

test "sizes around a tile and a strip, at every width of value" {
  (rows, columns) =
    each((15, 16), (16, 15), (16, 16), (17, 64), (33, 65), (32, 83), (17, 128), (3, 129))
  layout = Layout { rows, columns, first_column: 7, scan: Scan.from_mode(each(0x90, 0x20, 0xf0)) }
  for width in [8, 16, 21, 32, 64] {
    expect matches_plain(layout, layout.whole_map(), width, i => mixed(i, width))
  }
}

test "any window of any layout, with or without gaps" (has_gaps: Bool) {
  layout = any.grid_layout()
  (present, width) = (any.choices(layout.stored_size()), 1 + Sim.below(sim.one_of([24, 56])))
  expect matches_plain(layout, any.window(layout), width, i => {
    if present[i] or not has_gaps { mixed(i, width) } else { none }
  })
}

test "lines that are long enough to be read in part" {
  (rows, columns, mode) = each((2, 700, 0x50), (700, 2, 0x70))
  layout = Layout { rows, columns, first_column: 1, scan: Scan.from_mode(u8(mode)) }
  window = Window { top: 0, rows: min(rows, 9), left: columns - 1, columns: min(columns, 9) }
  expect matches_plain(layout, window, 56, i => mixed(i, 56))
}
