import ./any
import ./plane { Plane }
import ./trial { Trial }

fn check_groups(stored_as: Layout, top: Index, surface: Surface) {
  Layout { rows, columns, scan, .. } = stored_as
  map = Layout { rows: top + rows + 1, columns }
  land = Chart.of(Plane.of(any.flags_of(any.choices(map.stored_size())), map))
  choices = any.choices(stored_as.stored_size())
  footprint = Plane.of(any.flags_of(choices), stored_as)
  mismatches = Trial.new(footprint, land, top, surface).sweep()

  counted = ValueBlocks.of(any.flags_of(choices), stored_as)
  values = List.filled_by(rows, row => plane.count_ones(footprint.row(row))).sum()
  expect counted.values(scan) == values

  points = surface.share(land.land[top..top + rows].sum(count => Int(count)), rows * columns)
  var visits = List.filled(columns, 0)
  for group in counted.groups(scan, LandBlocks.of(land).reach(top, rows, surface)) {
    for offset in group.first..group.first + group.size {
      visits[offset % columns] += 1
      expect values + points - mismatches[offset % columns] <= 2 * group.most
    }
  }

  expect visits.all(count => count == 1)
}

test "every offset is in one group, and beats no bound" (top: u8, surface: Surface) {
  check_groups(any.grid_layout(), top % 40, surface)
}

test "with blocks of more than a word, every offset is in one group and beats no bound" (
  repeats_edge: Bool,
  surface: Surface,
) {
  check_groups(Layout { rows: 3, columns: 4100, repeats_edge, scan: any.scan() }, 1, surface)
}
