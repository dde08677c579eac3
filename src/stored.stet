// A field's values, which stay packed in the input until some of them are needed.
import cpu/simd512
import ./codes { Code, packed_size }
import ./flags { Flags }
import ./grib { Field }
import ./input { Extent, Input, Reader }
import ./layout { Index, Layout }
import ./packing { Packing }
import ./refusal { Refusal }

// Some writers round a section up to a whole word.
const max_padding = 7

// How many points share an entry of `ranks`.
const rank_step = 1024

// A position counts the points in the file's order, gaps and all.
pub type Stored {
  pub readonly packing: Packing,
  pub readonly points: Index,
  pub readonly present: Flags?,  // The bitmap, if there is one.
  ranks: List<Index>,            // How many values the bitmap has before each step.
  pub readonly packed: Extent,
}
  claim if @present is some(present) { present.size == @points and are_ranks(@ranks, present) }

spec fn are_ranks(ranks: [Index], present: Flags) -> Bool {
  ranks.size == present.size / rank_step + 1
    and every step in 0..ranks.size { ranks[step] == present.ones(0, step * rank_step) }
}

pub spec fn Stored.is_present(self, position: Int) -> Bool {
  if @present is some(present) { present.is_set(position) } else { true }
}

pub spec fn Stored.values_before(self, position: Int) -> Int {
  if @present is some(present) { present.ones(0, position) } else { position }
}

pub fn Stored.read(field: Field, points: Index) -> Stored {
  claim if succeeds {
    result.points == points
      and result.packed == field.packed
      and result.packing.count == result.values_before(points)
      and (result.present is none) == (field.bitmap is none)
  }

  packing = Packing.read(field.representation.read())
  check_size("data", field.packed, packed_size(packing.count, packing.width))
  var stored = Stored { packing, points, present: none, ranks: [], packed: field.packed }
  if field.bitmap is some(bitmap) {
    check_size("bitmap", bitmap, packed_size(points, 1))
    var present = Flags.new(points)
    Input.read(bitmap.at, edit present.bitmap())
    stored.ranks = ranks_of(present)
    stored.present = present
  }

  expected = stored.rank(points)
  if packing.count != expected {
    fail Refusal.damaged("it has {packing.count} values for {expected} points")
  }

  stored
}

simd fn ranks_of(present: Flags) -> List<Index> {
  claim are_ranks(result, present)

  simd512.enable()
  var ranks = List.filled(present.size / rank_step + 1, Index(0))
  for step in 1..ranks.size {
    invariant every done in 0..step { ranks[done] == present.ones(0, done * rank_step) }

    ranks[step] = ranks[step - 1] + present.count((step - 1) * rank_step, step * rank_step)
    proof flags.ones_add_up(present, 0, (step - 1) * rank_step, step * rank_step)
  }

  ranks
}

fn check_size(name: Str, bytes: Extent, needed: Int) {
  if not (needed <= bytes.size <= needed + max_padding) {
    fail Refusal.damaged("its {name} should take {needed} bytes, not {bytes.size}")
  }
}

// Returns how many values come before a position.
pub simd fn Stored.rank(self, position: Index) -> Index {
  claim result == @values_before(position)

  simd512.enable()
  if @present is some(present) {
    @ranks[position / rank_step] + present.count(position.round_down(rank_step), position)
  } else {
    position
  }
}

pub fn Stored.has(self, position: Index) -> Bool { @present?.has(position) else true }

pub fn Stored.reader(self, block_size: Size) -> Reader { Reader.new(@packed, block_size) }

// Calls `use` with the packed values from rank `first` up to `end`, and the bit that they start at.
pub inline fn Stored.with_values<E>(
  self,
  edit reader: Reader,
  first: Index,
  end: Index,
  use: fn([u8], Size) fails E,
) {
  start = first * @packing.width
  use(reader.bytes(start / 8, packed_size(end, @packing.width) - start / 8), start % 8)
}

// Unpacks the codes from one position up to another, a slot for each. The slots of gaps, and of the
// vector after the last, may then hold anything.
pub fn Stored.unpack<T: Code>(
  self,
  edit reader: Reader,
  start: Index,
  end: Index,
  edit slots: [T],
) {
  width = @packing.width
  @with_values(edit reader, @rank(start), @rank(end), (bytes, first_bit) => {
    if @present is some(present) {
      var bit = first_bit
      present.each_run(start, end, (from, to) => {
        T.unpack(bytes, bit, to - from, width, edit slots[from..])
        bit += (to - from) * width
      })
    } else {
      T.unpack(bytes, first_bit, end - start, width, edit slots)
    }
  })
}

// Returns none for a gap.
pub fn Stored.code_at(self, edit reader: Reader, position: Index) -> u64? {
  if not @has(position) { return none }
  (rank, width) = (@rank(position), @packing.width)
  var code = [u64(0)]
  if width > 0 {
    @with_values(
      edit reader,
      rank,
      rank + 1,
      (bytes, bit) => u64.unpack(bytes, bit, 1, width, edit code),
    )
  }

  code[0]
}

// Returns a row of the map in which the copies of a repeated edge differ, if only by a gap.
pub fn Stored.edge_conflict(self, stored_as: Layout) -> Int? {
  if not stored_as.repeats_edge { return none }

  // The end of a row is next to the start of the next, but the first and last columns are far
  // apart.
  var readers = List.filled_by(1 + Int(stored_as.scan.by_columns), _ => @reader(512))
  var copies = List<(u64?, u64?)>()
  for line in 0..stored_as.rows {
    (first, repeat) = stored_as.edge_positions(line)
    earlier = @code_at(edit readers[0], min(first, repeat))
    last = readers.size - 1
    copies.push((earlier, @code_at(edit readers[last], max(first, repeat))))
  }

  if stored_as.scan.northward { copies.reverse() }
  copies.find_where(((a, b)) => (a else 0) != (b else 0)) else copies.find_where(((a, b)) => a != b)
}
