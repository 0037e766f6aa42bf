fn entry_for(block: u64, samples: Str) -> Entry { :sound(packets.checksum(block, samples)) }

test "only the samples that an entry vouches for are sound, and only in their own place" {
  expect judge(entry_for(3, "abcd"), 3, "abcd", 4) is :sound(_)
  expect judge(entry_for(3, "abcd"), 3, "abXd", 4) == :unverified
  expect judge(entry_for(3, "abcd"), 3, "ab", 4) == :unverified
  expect judge(entry_for(3, "abcd"), 4, "abcd", 4) == :unverified
  expect judge(each(Entry.silence, Entry.unknown), 3, "abcd", 4) == :unverified
}

test "zeros are sound only if a feed sent them" {
  zeros = "\0\0\0\0"
  expect judge(entry_for(3, zeros), 3, zeros, 4) is :sound(_)
  expect judge(entry_for(3, zeros), 3, "", 4) == :empty
  expect judge(each(entry_for(3, "abcd"), Entry.silence, Entry.unknown), 3, zeros, 4) == :empty
}

test "runs cover exactly the blocks that pass, and never touch" (passes: List<Bool>) {
  runs = runs_where(passes.size, block => passes[block])
  for block, passed in passes {
    expect passed == runs.any(run => run.first <= block <= run.last)
  }

  for at in 1..runs.size { expect runs[at - 1].last + 1 < runs[at].first }
}
