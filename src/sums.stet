// Lemmas about sums over a range, for the proofs about counting mismatches.

pub spec fn total(start: Int, end: Int, term: fn(Int) -> Int) -> Int {
  range_list(start, end).sum(term)
}

pub proof fn splits(start: Int, middle: Int, end: Int, term: fn(Int) -> Int) {
  require start <= middle <= end
  claim total(start, end, term) == total(start, middle, term) + total(middle, end, term)
}

pub proof fn adds(
  start: Int,
  end: Int,
  a: fn(Int) -> Int,
  b: fn(Int) -> Int,
  both: fn(Int) -> Int,
) {
  require every i in start..end { both(i) == a(i) + b(i) }
  claim total(start, end, both) == total(start, end, a) + total(start, end, b)
}

// The terms outside `from..to` are zeros.
pub proof fn restricts(
  start: Int,
  from: Int,
  to: Int,
  end: Int,
  term: fn(Int) -> Int,
  padded: fn(Int) -> Int,
) {
  require start <= from <= to <= end
  require every i in start..end {
    padded(i) == if from <= i < to { term(i) } else { 0 }
  }

  claim total(start, end, padded) == total(from, to, term)

  splits(start, from, end, padded)
  splits(from, to, end, padded)
}

pub proof fn shifts(
  start: Int,
  end: Int,
  distance: Int,
  term: fn(Int) -> Int,
  moved: fn(Int) -> Int,
) {
  require start <= end, every i in start..end { term(i) == moved(i + distance) }
  decreases end - start
  claim total(start, end, term) == total(start + distance, end + distance, moved)

  if start < end { shifts(start, end - 1, distance, term, moved) }
}

// The terms are taken backward, about a point.
pub proof fn flips(
  start: Int,
  end: Int,
  pivot: Int,
  term: fn(Int) -> Int,
  flipped: fn(Int) -> Int,
) {
  require start <= end, every i in start..end { term(i) == flipped(pivot - 1 - i) }
  decreases end - start
  claim total(start, end, term) == total(pivot - end, pivot - start, flipped)

  if start < end {
    flips(start, end - 1, pivot, term, flipped)
    splits(pivot - end, pivot - end + 1, pivot - start, flipped)
  }
}

pub proof fn rolls(size: Int, offset: Int, term: fn(Int) -> Int, rolled: fn(Int) -> Int) {
  require 0 <= offset < size, every i in 0..size { term(i) == rolled((offset + i) % size) }
  claim total(0, size, term) == total(0, size, rolled)

  shifts(0, size - offset, offset, term, rolled)
  shifts(size - offset, size, offset - size, term, rolled)
  splits(0, size - offset, size, term)
  splits(0, offset, size, rolled)
}

// Each of some numbers, which are all different, is a term of the range's sum.
pub proof fn reorders(order: [Int], size: Int, term: fn(Int) -> Int) {
  require order.size == size, order.all_distinct(i => i), every i in order { 0 <= i < size }
  decreases size
  claim order.sum(term) == total(0, size, term)

  if size > 0 {
    pigeonhole_in_range(order, i => i, 0, size)
    prove any i in order { i == size - 1 }
    if order.find(size - 1) is some(at) {
      distinct_without(order, at, i => i)
      sum_without(order, at, term)
      reorders(order.without(at), size - 1, term)
    }
  }
}
