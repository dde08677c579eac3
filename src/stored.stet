// A field's values, which stay packed in the input until some of them are needed.
import cpu/simd512
import ./bits { bit, bits_of }
import ./codes { Code, is_code, packed_size }
import ./flags { Flags }
import ./grib { Field }
import ./input { Extent, Reader }
import ./layout { Index, Layout }
import ./packing { Packing }
import ./refusal { Refusal }

part proofs/stored

// Some writers round a section up to a whole word.
pub const max_padding = 7

// How many points share an entry of `ranks`.
const rank_step = 1024

// A position counts the points in the file's order, gaps and all.
pub type Stored {
  pub readonly packing: Packing,
  pub readonly points: Index,
  pub readonly present: Flags?,  // The bitmap, if there is one.
  ranks: List<Index>,            // How many values the bitmap has before each step.
  pub readonly packed: Extent,
}
  claim if @present is some(present) { present.size == @points and are_ranks(@ranks, present) }
  claim @packing.count == if @present is some(present) { present.ones(0, @points) } else { @points }

spec fn are_ranks(ranks: [Index], present: Flags) -> Bool {
  ranks.size == present.size / rank_step + 1
    and every step in 0..ranks.size { ranks[step] == present.ones(0, step * rank_step) }
}

pub spec fn Stored.is_present(self, position: Int) -> Bool {
  if @present is some(present) { present.is_set(position) } else { true }
}

pub spec fn Stored.values_before(self, position: Int) -> Int {
  if @present is some(present) { present.ones(0, position) } else { position }
}

pub proof fn ranks_rise(values: Stored, start: Int, end: Int) {
  require 0 <= start <= end
  claim 0 <= values.values_before(start) <= values.values_before(end)
  claim if end == start + 1 {
    values.values_before(end) == values.values_before(start) + Int(values.is_present(start))
  }
}

// Where in the file the value at a position begins, or the next one if that's a gap.
pub spec fn Stored.first_bit(self, position: Int) -> Int {
  8 * @packed.at + @values_before(position) * @packing.width
}

// A gap has none.
pub spec fn Stored.value_bits(self, file: [u8], position: Int) -> List<Bool> {
  if @is_present(position) { bits_of(file, @first_bit(position), @packing.width) } else { [] }
}

pub spec fn Stored.bits_at(self, file: [u8], positions: [Int]) -> List<Bool> {
  positions.flat_map(position => @value_bits(file, position))
}

// Whether the code is the value at a position, or that's a gap.
pub spec fn Stored.has_code(self, file: [u8], position: Int, code: u64) -> Bool {
  opaque

  not @is_present(position) or is_code(file, @first_bit(position), @packing.width, code)
}

// Whether it's a reader of these values, in this file.
pub spec fn Stored.is_read_by(self, reader: Reader, file: [u8]) -> Bool {
  reader.bounds == @packed and reader.mirrors(file)
}

pub fn Stored.read(field: Field, points: Index) -> Stored {
  claim if succeeds {
    result.points == points
      and result.packed == field.packed
      and (result.present is none) == (field.bitmap is none)
      and field.bitmap is not some(:outside)
  }

  claim every file: List<u8> {
    if succeeds and input.holds(file) and field.bitmap is some(:inside(bitmap)) {
      every position in 0..points {
        result.is_present(position) == bit(file, 8 * bitmap.at + position)
      }
    }
  }

  packing = Packing.read(field.representation.read())
  check_size("data", field.packed, packed_size(packing.count, packing.width))
  var present: Flags? = none, ranks = List<Index>(), expected = Int(points)
  if field.bitmap?.extent() is some(bitmap) {
    check_size("bitmap", bitmap, packed_size(points, 1))
    found = Flags.read(bitmap.at, points)
    ranks = ranks_of(found)
    expected = ranks[points / rank_step] + found.count(points.round_down(rank_step), points)
    present = found
  }

  if packing.count != expected { fail miscounted(packing.count, expected) }
  Stored { packing, points, present, ranks, packed: field.packed }
}

simd fn ranks_of(present: Flags) -> List<Index> {
  claim are_ranks(result, present)

  simd512.enable()
  var ranks = List.filled(present.size / rank_step + 1, Index(0))
  for step in 1..ranks.size {
    ranks[step] = ranks[step - 1] + present.count((step - 1) * rank_step, step * rank_step)
  }

  ranks
}

pub fn miscounted(count: u32, expected: Int) -> Refusal {
  :damaged("it has {count} values for {expected} points")
}

pub fn check_size(name: Str, bytes: Extent, needed: Int) {
  if not (needed <= bytes.size <= needed + max_padding) {
    fail Refusal.damaged("its {name} should take {needed} bytes, not {bytes.size}")
  }
}

// Returns how many values come before a position.
pub simd fn Stored.rank(self, position: Index) -> Index {
  claim result == @values_before(position)

  simd512.enable()
  if @present is some(present) {
    @ranks[position / rank_step] + present.count(position.round_down(rank_step), position)
  } else {
    position
  }
}

pub fn Stored.has(self, position: Index) -> Bool { @present?.has(position) else true }

pub fn Stored.reader(self, block_size: Size) -> Reader {
  claim every file: List<u8> { @is_read_by(result, file) }

  Reader.new(@packed, block_size)
}

// Has the reader load the values from rank `first` up to `end`.
pub inline fn Stored.load(self, edit reader: Reader, first: Index, end: Index) {
  claim every file: List<u8> {
    if succeeds and input.holds(file) and @is_read_by(old reader, file) {
      @is_read_by(reader, file)
    }
  }

  start = first * @packing.width / 8
  reader.load(start, packed_size(end, @packing.width) - start)
}

// Returns values that were just loaded, and the bit that they start at.
pub inline fn Stored.loaded(self, reader: Reader, first: Index, end: Index) -> ([u8], Size) {
  spec width = @packing.width
  claim every file: List<u8> {
    if @is_read_by(reader, file) {
      bits.agree(result.0, result.1, file, 8 * @packed.at + first * width, (end - first) * width)
    }
  }

  start = first * @packing.width
  (reader.bytes(start / 8, packed_size(end, @packing.width) - start / 8), start % 8)
}

// Unpacks the codes from one position up to another, a slot for each. The slots of gaps, and of the
// vector after the last, may then hold anything.
pub fn Stored.unpack<T: Code>(
  self,
  edit reader: Reader,
  start: Index,
  end: Index,
  edit slots: [T],
) {
  require start <= end, end - start <= slots.size
  claim every file: List<u8> {
    if succeeds and input.holds(file) and @is_read_by(old reader, file) {
      @is_read_by(reader, file)
        and every i in 0..end - start { @has_code(file, start + i, slots[i].word()) }
    }
  }

  (first_rank, end_rank) = (@rank(start), @rank(end))
  @load(edit reader, first_rank, end_rank)
  (bytes, first_bit) = @loaded(reader, first_rank, end_rank)
  @spread(bytes, first_bit, start, end, edit slots)
  prove every file: List<u8> {
    every i in 0..end - start {
      if bits.agree(
        bytes,
        first_bit,
        file,
        @first_bit(start),
        (end_rank - first_rank) * @packing.width,
      ) {
        @has_code(file, start + i, slots[i].word())
      }
    }
  } by {
    is_in_file(self, file, bytes, first_bit, start, end, start + i, slots[i].word())
  }
}

// Takes the values of those positions, packed from `first_bit` on.
inline fn Stored.spread<T: Code>(
  self,
  bytes: [u8],
  first_bit: Size,
  start: Index,
  end: Index,
  edit slots: [T],
) {
  proved require start <= end, end - start <= slots.size
  claim every i in 0..end - start {
    is_slot(self, bytes, first_bit, start, start + i, slots[i].word())
  }

  width = @packing.width
  present = @present else return T.unpack(bytes, first_bit, end - start, width, edit slots)
  var done = start, at = first_bit
  while done < end {
    invariant start <= done <= end
    invariant at == first_bit + (@values_before(done) - @values_before(start)) * width
    invariant every i in 0..done - start {
      is_slot(self, bytes, first_bit, start, start + i, slots[i].word())
    }

    from = present.find(true, done, end)
    to = present.find(false, from, end)
    if from < to {
      T.unpack(bytes, at, to - from, width, edit slots[from - start..])
    }

    proof ranks_in_run(self, done, from, to)
    prove every i in from - start..to - start {
      is_code(bytes, at + (i - (from - start)) * width, width, slots[i].word())
    }

    prove every i in from - start..to - start {
      is_slot(self, bytes, first_bit, start, start + i, slots[i].word())
    }

    (done, at) = (to, at + (to - from) * width)
  }
}

// Whether that's the code at a position, or none for a gap.
spec fn Stored.is_found(self, file: [u8], position: Int, found: u64?) -> Bool {
  opaque

  match found {
    some(code) => @is_present(position)
      and is_code(file, @first_bit(position), @packing.width, code)
      and codes.fits(code, @packing.width)
    none => not @is_present(position)
  }
}

// Returns none for a gap.
pub fn Stored.code_at(self, edit reader: Reader, position: Index) -> u64? {
  claim every file: List<u8> {
    if succeeds and input.holds(file) and @is_read_by(old reader, file) {
      @is_read_by(reader, file) and @is_found(file, position, result)
    }
  }

  if not @has(position) { return none }
  (rank, width) = (@rank(position), @packing.width)
  var code = [u64(0)]
  if width > 0 {
    @load(edit reader, rank, rank + 1)
    (bytes, start) = @loaded(reader, rank, rank + 1)
    u64.unpack(bytes, start, 1, width, edit code)
  }

  code[0]
}

// Whether both copies of the edge are gaps, or both have the same bits, in one of the file's rows.
pub spec fn Stored.edges_match(self, file: [u8], stored_as: Layout, line: Int) -> Bool {
  opaque

  if not (stored_as.repeats_edge and 0 <= line < stored_as.rows) { return true }
  (first, repeat) = stored_as.edge_positions(line)
  @is_present(first) == @is_present(repeat)
    and @value_bits(file, first) == @value_bits(file, repeat)
}

// Returns a row of the map in which the copies of a repeated edge differ, if only by a gap.
pub fn Stored.edge_conflict(self, stored_as: Layout) -> Int? {
  claim every file: List<u8> {
    if succeeds and input.holds(file) {
      match result {
        some(row) =>
          0 <= row < stored_as.rows and not @edges_match(file, stored_as, stored_as.stored_row(row))
        none => every line in 0..stored_as.rows { @edges_match(file, stored_as, line) }
      }
    }
  }

  if not stored_as.repeats_edge { return none }

  // The end of a row is next to the start of the next, but the first and last columns are far
  // apart.
  var reader = @reader(512), far_reader = @reader(512), copies = List<(u64?, u64?)>()
  for line in 0..stored_as.rows {
    invariant copies.size == line
    invariant every file: List<u8> {
      if input.holds(file) {
        @is_read_by(reader, file) and @is_read_by(far_reader, file) and every done in 0..line {
          (copies[done].0 == copies[done].1) == @edges_match(file, stored_as, done)
        }
      }
    }

    (first, repeat) = stored_as.edge_positions(line)
    earlier = @code_at(edit reader, min(first, repeat))
    later = if stored_as.scan.by_columns {
      @code_at(edit far_reader, max(first, repeat))
    } else {
      @code_at(edit reader, max(first, repeat))
    }

    prove every file: List<u8> {
      if @is_found(file, min(first, repeat), earlier)
          and @is_found(file, max(first, repeat), later) {
        (earlier == later) == @edges_match(file, stored_as, line)
      }
    } by {
      same_values(self, file, min(first, repeat), earlier, max(first, repeat), later)
    }

    copies.push((earlier, later))
  }

  spec by_line = copies
  if stored_as.scan.northward { copies.reverse() }
  prove every row in 0..stored_as.rows { copies[row] == by_line[stored_as.stored_row(row)] }

  // Reports name the row where the codes differ, counting a gap as 0. That would miss a gap
  // opposite a real 0, so the second search finds those if there's nothing else.
  by_code = copies.find_where(((a, b)) => (a else 0) != (b else 0))
  by_code else copies.find_where(((a, b)) => a != b)
}
