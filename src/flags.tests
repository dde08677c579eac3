import sim
import ./any

test "any stretch of flags is counted, and copied either way" (size: u8, is_reversed: Bool) {
  choices = any.choices(2 * Int(size) + 1)
  stored = any.flags_of(choices)
  start = Sim.below(choices.size)
  wanted = choices[start..choices.size - Sim.below(choices.size - start + 1)]
  expect stored.has(start) == choices[start]
  expect stored.count(start, start + wanted.size) == wanted.count(flag => flag)

  var words = List.filled(wanted.size.ceil_div(64), ~u64(0))
  stored.copy_to(start, wanted.size, is_reversed, edit words)
  for at in 0..64 * words.size {
    flag = at < wanted.size and wanted[if is_reversed { wanted.size - 1 - at } else { at }]
    expect (((words[at / 64] >> (63 - at % 64)) & 1) == 1) == flag
  }
}
