test "a job is placed just when all before it have their sizes" (drawn: List<(u8, u16)>) {
  sizes = drawn.map(((_, size)) => Int(size))
  var parts = Parts.new(), is_known = sizes.map(_ => false), taken = 0
  for number in List.filled_by(drawn.size, i => i).sorted_by(i => drawn[i].0) {
    is_known[number] = true
    end = is_known.find(false) else sizes.size
    expect parts.add(number, sizes[number]) == end - taken
    for job in 0..sizes.size {
      part = Extent { at: sizes[..job].sum(), size: sizes[job] }
      expect parts.take_part(job) == if taken <= job < end { some(part) } else { none }
    }

    taken = end
  }

  expect parts.end == sizes.sum()
}
