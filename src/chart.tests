import sim
import ./any
import ./layout { Layout }

test "a chart counts each row's land and crossings" (_run: u16) {
  Layout { rows, columns, .. } = any.grid_layout()
  land = any.choices(rows * columns)
  map = Chart.of(Plane.of(any.flags_of(land), Layout { rows, columns }))
  for row in 0..rows {
    points = land.chunk(row, columns)
    expect map.land[row] == points.count(is_land => is_land)
    expect map.crossings[row]
      == List.filled_by(columns, i => Int(points[i] != points[(i + 1) % columns])).sum()
  }
}

test "a widened chart has the points at or next to land" (_run: u16) {
  Layout { rows, columns, .. } = any.grid_layout()
  islands =
    List.filled_by(4, _ => (Sim.below(rows), sim.one_of([0, columns - 1, Sim.below(columns)])))
  land = List.filled_by(rows * columns, i => islands.has((i / columns, i % columns)))
  part = any.window(Layout { rows, columns })
  near = List.filled_by(part.rows * columns, i => islands.any(((row, column)) => {
    (part.top + i / columns - row).abs() <= 1 and (i - column + 1).floor_mod(columns) <= 2
  }))

  expect Chart.of(Plane.of(any.flags_of(land), Layout { rows, columns }))
      .widened(part.top, part.rows)
    == Chart.of(Plane.of(any.flags_of(near), Layout { rows: part.rows, columns }))
}
