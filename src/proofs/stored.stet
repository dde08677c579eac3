// Why unpacking a run at a time gives each position its own value.
part of stored

// Whether the code is a position's, in bytes that have those from `start` on at `first_bit`.
spec fn is_slot(
  values: Stored,
  bytes: [u8],
  first_bit: Int,
  start: Int,
  position: Int,
  code: u64,
) -> Bool {
  not values.is_present(position)
    or is_code(
      bytes,
      first_bit
        + (values.values_before(position) - values.values_before(start)) * values.packing.width,
      values.packing.width,
      code,
    )
}

proof fn ranks_in_run(values: Stored, done: Int, from: Int, to: Int) {
  require 0 <= done <= from <= to, every at in done..to { values.is_present(at) == (at >= from) }
  decreases to - done
  claim every at in from..to + 1 {
    values.values_before(at) == values.values_before(done) + at - from
  }

  if to > done {
    ranks_in_run(values, done, min(from, to - 1), to - 1)
    ranks_rise(values, to - 1, to)
  }
}

proof fn is_in_file(
  values: Stored,
  file: [u8],
  bytes: [u8],
  first_bit: Int,
  start: Int,
  end: Int,
  position: Int,
  code: u64,
) {
  require 0 <= start <= position < end, is_slot(values, bytes, first_bit, start, position, code)

  spec width = values.packing.width
  spec count = values.values_before(end) - values.values_before(start)
  claim if bits.agree(bytes, first_bit, file, values.first_bit(start), count * width) {
    values.has_code(file, position, code)
  }

  ranks_rise(values, position, position + 1)
  ranks_rise(values, position + 1, end)
}

proof fn same_values(values: Stored, file: [u8], first: Int, a: u64?, second: Int, b: u64?) {
  require values.is_found(file, first, a), values.is_found(file, second, b)
  claim (a == b)
    == (values.is_present(first) == values.is_present(second)
      and values.value_bits(file, first) == values.value_bits(file, second))

  if a is some(x) and b is some(y) {
    codes.equal_codes(
      file,
      values.first_bit(first),
      x,
      values.first_bit(second),
      y,
      values.packing.width,
    )
  }
}
