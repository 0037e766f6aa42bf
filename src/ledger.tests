test "a ledger can be read as text" {
  expect encode([:sound(0xbeef), :silence]) == "sound  0000beef\nsilence        \n"
}

test "a ledger reads back" (entries: List<Entry>) {
  bytes = encode(entries)
  expect bytes.size == entries.size * line_size and decode(bytes) == entries
}

test "a line that's wiped is unknown, and one that's cut short is left out" {
  var bytes = encode([:sound(1), :sound(2), :silence, :sound(4)])
  bytes[each(16..32)] = 0
  bytes.truncate(each(49..64))
  expect decode(bytes) == [:sound(1), :unknown, :silence]
}
