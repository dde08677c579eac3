import ./any
import ./memory
import ./samples { Order }

// Moves two rows from the South Pole. Each is given from Greenwich, as are the mask's from 90N.
fn best_top(rows: [Str], land: [Str]) -> Int? {
  mask = Order {}.sample((y, x) => u64(Int(land.get((90 - y) / 10)?.get(x / 10) == '#')))
  footprint = any.flags_of(List.filled_by(72, i => rows[i / 36].get(i % 36) == '#'))
  unmoved = Placement { top: 17, layout: Layout { rows: 2, columns: 36 } }
  clear_gain(footprint, unmoved, memory.read_mask(mask.message()).land)?.top
}

test "a move is chosen by values offshore, then at sea, then wrong points, then from the north" {
  rows = ["#####", "#####"]
  expect best_top(rows, ["###", "###", "", "", "", ".#.#"]) == 4
  expect best_top(rows, ["####", "####", "", "", "#########", "#########"]) == 4
  expect best_top(rows, ["#######", "#######", "", "", "######", "######"]) == 4
  expect best_top(rows, ["######", "######", "", "", "######", "######"]) == 0
}

test "a move has to leave under an eighth as many values offshore" {
  expect best_top(["#########", ""], ["#######"]) == 0
  expect best_top(["########", ""], ["######"]) is none
}
