import ./angles { degree, pole }

const ten_degrees = Lattice { rows: 19, columns: 36, north: pole, south: -pole, origin: 0 }

fn cut(text: Str) -> Window? {
  ten_degrees.window(Region.read(text) else panic("that's a region"))
}

test cut {
  "90,-180,-90,180"                     => Window { top: 0, rows: 19, left: 18, columns: 36 }
  "90,0,-90,360"                        => Window { top: 0, rows: 19, left: 0, columns: 36 }
  "-10,160,-50,-170"                    => Window { top: 10, rows: 5, left: 16, columns: 4 }
  "65,-15,35,25"                        => Window { top: 3, rows: 3, left: 35, columns: 4 }
  "-90,-5,-90,0"                        => Window { top: 18, rows: 1, left: 0, columns: 1 }
  "9,0,1,90"                            => none
  "90,0.000003,0,9.999997"              => none
  "9.999997,0,0.000003,90"              => none
  "9.999998,0.000002,0.000002,9.999998" => Window { top: 8, rows: 2, left: 0, columns: 2 }
}

test "a twelfth of a degree doesn't drift" {
  twelfths = Lattice {
    rows: 2160,
    columns: 4320,
    north: 89_958_333,
    south: -89_958_333,
    origin: 41_667,
  }

  expect twelfths.column_at(359_958_333) == 4319
  expect twelfths.column_at(180_041_666) == 2160
  expect twelfths.column_at(180 * degree) is none
  expect twelfths.row_at(-41_667) == 1080
  expect twelfths.row_at(0) is none
}

test "only rounding is forgiven, on either side of Greenwich" {
  expect ten_degrees.column_at(each(0, 2, full_turn - 2)) == 0
  expect ten_degrees.column_at(each(3, full_turn - 3)) is none
}

test "every point is found where it is" (extra_rows: u8, extra_columns: u8, origin: Longitude) {
  lattice = Lattice {
    ..ten_degrees,
    rows: 2 + Int(extra_rows),
    columns: 2 + Int(extra_columns),
    origin,
  }

  for row in 0..lattice.rows { expect lattice.row_at(lattice.latitude(row)) == row }
  for column in 0..lattice.columns {
    expect lattice.column_at(lattice.longitude(column)) == column
  }
}
