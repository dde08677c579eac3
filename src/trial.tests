import sim
import ./any
import ./layout { Count, Layout }

fn plane_of(choices: [Bool], columns: Count) -> Plane {
  Plane.of(any.flags_of(choices), Layout { rows: choices.size / columns, columns })
}

test "one island, worked by hand" {
  footprint = plane_of([false, true, true, false, false], 5)
  land = Chart.of(plane_of([true, false, false, false, true], 5))
  expect Trial.new(footprint, land, 0, :land).sweep() == [4, 4, 2, 0, 2]
  expect land.crossings == [2]
}

test "both ways of counting agree with trying each point" (size: u8, surface: Surface) {
  (columns, top, rows) = (1 + Int(size) % 140, Sim.below(2), 1 + Sim.below(4))
  (values, points) = (any.choices(rows * columns), any.choices((top + rows) * columns))
  (footprint, land) = (plane_of(values, columns), Chart.of(plane_of(points, columns)))
  counted = Trial.new(footprint, land, top, surface)
  for offset, swept in counted.sweep() {
    var wrong = 0, work = 0
    for i, has_value in values {
      is_land = points[(top + i / columns) * columns + (i + offset) % columns]
      wrong += Int(has_value != (is_land == (surface is :land)))
    }

    expect swept == wrong
    expect counted.mismatches(offset, wrong, edit work) == wrong
    expect counted.mismatches(offset, wrong - 1, edit work) is none
  }
}

test "scattering leaves out no number" (count: u8) {
  expect scattered(count).sorted() == List.filled_by(count, i => i)
}
