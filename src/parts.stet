// Divides an output among its jobs, whose sizes become known in any order.
import ./input { Extent }

pub type Parts {
  pub readonly end: Size,  // Of the jobs that have been placed.
  placed: Size,
  early: Map<Int, Size>,  // The sizes of jobs that follow one whose size isn't known yet.
  ready: Map<Int, Extent>,  // The parts that are still to be taken.
  pub readonly sizes: ProofOnly<List<Size>>,  // Of the jobs that have been placed.
}
  claim @sizes.size == @placed and @sizes.sum() == @end
  claim every number, part in @ready { is_part(part, number, @sizes) }

// The first job is at the start of the output, and each of the others where the one before ends.
spec fn is_part(part: Extent, number: Int, sizes: [Size]) -> Bool {
  0 <= number < sizes.size and part.at == sizes[..number].sum() and part.size == sizes[number]
}

pub fn Parts.new() -> Parts {
  Parts { end: 0, placed: 0, early: Map(), ready: Map(), sizes: proof_only([]) }
}

// Returns how many jobs that lets it place.
pub fn Parts.add(edit self, number: Int, size: Size) -> Int {
  // No job's part moves once it has one.
  claim @sizes.size == (old @sizes).size + result and @sizes[..(old @sizes).size] == old @sizes

  earlier = @placed
  @early[number] = size
  while @early.swap_remove(@placed) is some(next) {
    // Each pass keeps the type's claims, and only adds to the sizes.
    invariant @sizes.size == @placed and @sizes.sum() == @end
    invariant every job, part in @ready { is_part(part, job, @sizes) }
    invariant earlier <= @placed and @sizes[..earlier] == old @sizes

    @ready[@placed] = Extent { at: @end, size: next }
    @sizes = proof_only(@sizes + [next])
    @end += next
    @placed += 1
  }

  @placed - earlier
}

// Returns a job's part, once it and all the jobs before it have their sizes. That's only told once.
pub fn Parts.take_part(edit self, number: Int) -> Extent? {
  claim @sizes == old @sizes
  claim if result is some(part) { is_part(part, number, @sizes) }

  @ready.swap_remove(number)
}
