import sim

fn plain_mismatches(moving: [u8], fixed: [u8], columns: Int, roll: Int) -> Int {
  var count = 0
  for i, flag in moving {
    if flag != fixed[i / columns * columns + (i + roll) % columns] { count += 1 }
  }

  count
}

test "one island, worked by hand" {
  expect compare([0, 1, 1, 0, 0], [1, 0, 0, 0, 1], 5)
    == Comparison { mismatches: [4, 4, 2, 0, 2], crossings: 2 }
}

test "agrees with trying each roll" (size: u8) {
  columns = 1 + Int(size) % 40
  points = columns * Sim.below(5)
  moving = List.filled_by(points, _ => u8(Sim.below(2)))
  fixed = List.filled_by(points, _ => u8(Sim.below(2)))
  expect compare(moving, fixed, columns) == Comparison {
    mismatches: List.filled_by(columns, roll => plain_mismatches(moving, fixed, columns, roll)),
    crossings: plain_mismatches(fixed, fixed, columns, 1),
  }
}
