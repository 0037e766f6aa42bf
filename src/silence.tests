test "touching gaps are joined, and any stretch has its silent samples counted" (
  is_silent: [Bool; 9],
) {
  var silence = Silence.new()
  for at in 0..9 {
    if is_silent[at] { silence.add(Gap { start: at, end: at + 1 }) }
  }

  runs = is_silent.split_where(each => not each).count(run => not run.is_empty())
  expect silence.gaps.size == runs
  for start in 0..9 {
    for end in (start + 1)..10 {
      expect silence.count(start, end) == is_silent[start..end].count(each => each)
    }
  }
}
