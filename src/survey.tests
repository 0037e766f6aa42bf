import system { FakeDisk }
import ./helpers { new_match, packet }
import ./track

with Fs, Disk, FileInfo, FileControl = FakeDisk.new()

fn match_with_a_gap() -> Folder {
  folder = new_match()
  var english = track.open(folder, "en")
  _ = english.store([packet(0, "aaaa"), packet(2, "cccc"), packet(3, "dddd")])
  folder
}

fn marks(found: Survey) -> Text {
  found.findings
    .map(finding => match finding {
      :sound(_) => "#"
      :empty => "."
      :unverified => "?"
    })
    .join("")
}

test "a header that's wiped hides no sound" {
  folder = match_with_a_gap()
  Fs.files["m/en.wav"][..4096].fill(0)
  found = survey(folder, "en", each(Depth.all))
  expect marks(found) == "#.##" and found.lost().is_empty()
}

test "a damaged block costs none of the sound after it" {
  folder = match_with_a_gap()
  Fs.files["m/en.wav"][4096] = 'X'
  found = survey(folder, "en", each(Depth.sound, Depth.full))
  expect marks(found) == "?.##" and found.lost() == [repair.Run { first: 0, last: 0 }]
}

test "a file may end before its ledger does, or after it" {
  folder = match_with_a_gap()
  Fs.files["m/en.wav"].extend("eeeeff")
  expect marks(survey(folder, "en", each(Depth.all))) == "#.##??"

  Fs.files["m/en.wav"].truncate(4096 + 10)
  found = survey(folder, "en", each(Depth.all))
  expect marks(found) == "#.?." and found.lost() == [repair.Run { first: 2, last: 3 }]

  Fs.files["m/en.wav"].truncate(100)
  expect marks(survey(folder, "en", each(Depth.all))) == "...."
}

test "only a full survey reads declared silence" {
  folder = match_with_a_gap()
  Fs.files["m/en.wav"][4096 + 4] = 'X'
  expect marks(survey(folder, "en", :full)) == "#?##"
  expect marks(survey(folder, "en", each(Depth.quick, Depth.sound))) == "#.##"
}

test "a quick survey reads no samples of a track that's in good repair" {
  folder = match_with_a_gap()
  reads = Disk.read_at_yielding.calls.size
  _ = survey(folder, "en", :quick)
  expect Disk.read_at_yielding.calls[reads..].all(call => call.args.at < 4096)
}

test "a block that can't be read is a failure, and isn't taken for damage" {
  folder = match_with_a_gap()
  Disk.read_at_yielding.answer_next(:failed(:other))
  expect survey(folder, "en", each(Depth.sound, Depth.full)) fails io.Error { path: "m/en.wav", .. }
}
