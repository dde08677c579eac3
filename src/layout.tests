// The positions of a map of two rows and three columns, read from its northwest corner.
fn positions(mode: u8, first_column: Index, repeats_edge: Bool) -> List<Int> {
  layout = Layout { rows: 2, columns: 3, first_column, repeats_edge, scan: Scan.from_mode(mode) }
  List.filled_by(6, i => layout.position(i / 3, i % 3))
}

test positions {
  0x00, 0, false => [0, 1, 2, 3, 4, 5]
  0x00, 1, false => [2, 0, 1, 5, 3, 4]
  0x80, 2, false => [2, 1, 0, 5, 4, 3]
  0x40, 0, false => [3, 4, 5, 0, 1, 2]
  0x20, 0, false => [0, 2, 4, 1, 3, 5]
  0x10, 0, false => [0, 1, 2, 5, 4, 3]
  0x50, 0, false => [5, 4, 3, 0, 1, 2]
  0x30, 0, false => [0, 3, 4, 1, 2, 5]
  0x00, 0, true  => [0, 1, 2, 4, 5, 6]
  0x10, 0, true  => [0, 1, 2, 7, 6, 5]
}

test "a scan gives back its mode" {
  expect all_scans.map(scan => Int(scan.mode())) == List.filled_by(16, i => 16 * i)
}

test "a repeated edge has to match in every row" {
  layout = Layout { rows: 2, columns: 2, repeats_edge: true, scan: Scan { northward: true } }
  expect layout.edge_conflict(i => [1, 2, 1, 3, 4, 3][i]) is none
  expect layout.edge_conflict(i => [1, 2, 9, 3, 4, 3][i]) == 1

  by_columns = Layout { ..layout, scan: Scan { by_columns: true } }
  expect by_columns.edge_conflict(i => [1, 2, 3, 4, 1, 2][i]) is none
  expect by_columns.edge_conflict(i => [1, 2, 3, 4, 9, 2][i]) == 0
}
