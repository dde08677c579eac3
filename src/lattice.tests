import sim
import ./angles { degree, pole }

const ten_degrees = Lattice { rows: 19, columns: 36, north: pole, south: -pole, origin: 0 }

fn cut(text: Str) -> Window? {
  ten_degrees.window(Region.read(text) else panic("that's a region"))
}

test cut {
  "90,-180,-90,180"                     => Window { top: 0, rows: 19, left: 18, columns: 36 }
  "90,0,-90,360"                        => Window { top: 0, rows: 19, left: 0, columns: 36 }
  "-10,160,-50,-170"                    => Window { top: 10, rows: 5, left: 16, columns: 4 }
  "65,-15,35,25"                        => Window { top: 3, rows: 3, left: 35, columns: 4 }
  "-90,-5,-90,0"                        => Window { top: 18, rows: 1, left: 0, columns: 1 }
  "9,0,1,90"                            => none
  "90,0.001001,0,9.998999"              => none
  "9.998999,0,0.001001,90"              => none
  "9.999998,0.000002,0.000002,9.999998" => Window { top: 8, rows: 2, left: 0, columns: 2 }
  "9.999,0.001,0.001,9.999"             => Window { top: 8, rows: 2, left: 0, columns: 2 }
}

test "a twelfth of a degree doesn't drift" {
  twelfths = Lattice {
    rows: 2160,
    columns: 4320,
    north: 89_958_333,
    south: -89_958_333,
    origin: 41_667,
  }

  expect twelfths.column_at(359_958_333) == 4319
  expect twelfths.column_at(180_041_666) == 2160
  expect twelfths.column_at(180 * degree) is none
  expect twelfths.row_at(-41_667) == 1080
  expect twelfths.row_at(0) is none
}

test "only rounding is forgiven, on either side of Greenwich" {
  expect ten_degrees.column_at(each(0, 2, 1000, full_turn - 2, full_turn - 1000)) == 0
  expect ten_degrees.column_at(each(1001, full_turn - 1001)) is none
}

test "every point is found where it is" (extra_rows: u8, extra_columns: u8, origin: Longitude) {
  lattice = Lattice {
    ..ten_degrees,
    rows: 2 + Int(extra_rows),
    columns: 2 + Int(extra_columns),
    origin,
  }

  for row in 0..lattice.rows { expect lattice.row_at(lattice.latitude(row)) == row }
  for column in 0..lattice.columns {
    expect lattice.column_at(lattice.longitude(column)) == column
  }
}

test "a border takes in just the points within the allowance in its direction" (_run: u16) {
  // Each is a spacing and its allowance.
  spacings = [(150, 2), (500, 5), (12_500, 125), (100_000, 1000), (5 * degree, 1000)]
  ((down, north_most), (across, east_most)) = (sim.one_of(spacings), sim.one_of(spacings))
  lattice = Lattice {
    rows: 9,
    columns: full_turn / across,
    north: 8 * down,
    south: 0,
    origin: sim.one_of([0, full_turn - 3 * across]),
  }

  // Each border of a square of five points by five is drawn in by the allowance, or by one more.
  [north, west, south, east] = List.filled_by(4, _ => Sim.below(2)) else panic("there are four")
  region = Region {
    north: 7 * down - north_most - north,
    south: 3 * down + north_most + south,
    west: lattice.longitude(1) + east_most + west,
    width: 4 * across - 2 * east_most - west - east,
  }

  expect lattice.window(region)
    == Window { top: 1 + north, rows: 5 - north - south, left: 1 + west, columns: 5 - west - east }
}
