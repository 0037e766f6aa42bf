import system { FakeDisk }
import ./helpers { new_match, packet, shown }
import ./markers { Marker }
import ./picks { Pick }
import ./reel { lay_out }
import ./track

with Fs, Disk, FileInfo, FileControl = FakeDisk.new()

// Samples 2 and 3 are declared silence, and the feed sent zeros for 6 and 7.
fn match_with_a_gap() -> Folder {
  folder = new_match()
  var english = track.open(folder, "en")
  _ = english.store([packet(0, "aabb"), packet(2, "eeff"), packet(3, "\0\0\0\0")])
  folder
}

// Returns the samples of a reel of these clips, and then its gaps.
fn spliced(folder: Folder, clips: [(Size, Size)]) -> Text {
  rows = clips.map(((start, end)) => Marker { ball: "0.1", start, end })
  reel = lay_out(rows, List.filled_by(rows.size, row => Pick { first: row, last: row }))
  silence = write(folder, "en", reel, io.create_new("reel.wav", none))
  shown(Fs.files["reel.wav"]) + silence.gaps.map(gap => " {gap.start}-{gap.end}").join("")
}

test "clips are cut to the sample, and only inserted zeros are silence" {
  expect spliced(match_with_a_gap(), [(1, 5), (5, 7), (0, 1)]) == "bb....eeff..aa 1-3"
}

test "silence runs on from one clip into the next, and past the ledger's end" {
  expect spliced(match_with_a_gap(), [(1, 3), (3, 4), (1 << 55, (1 << 55) + 1), (7, 11)])
    == "bb.............. 1-4 5-8"
}

test "damage outside a clip still silences the part of that block that's in it" {
  folder = match_with_a_gap()
  if each(true, false) {
    Fs.files["m/en.wav"][4096] = 'X'
  } else {
    Fs.files["m/en.ledger"][0] = 'X'
  }

  expect spliced(folder, [(1, 2), (4, 5)]) == "..ee 0-1"
}

test "stray bytes in declared silence aren't exported" {
  folder = match_with_a_gap()
  Fs.files["m/en.wav"][4096 + 4] = 'X'
  expect spliced(folder, [(0, 4)]) == "aabb.... 2-4"
}

test "a block that's cut short isn't sound, even if the buffer still has the rest of it" {
  folder = match_with_a_gap()
  if each(true, false) {
    Fs.files["m/en.wav"].truncate(4096 + 14)
  } else {
    Fs.files["m/en.ledger"].truncate(63)
  }

  expect spliced(folder, [(6, 8), (5, 7)]) == "....ff.. 0-2 3-4"
}

test "only the sound that the reel needs is read" {
  folder = match_with_a_gap()
  reads = Disk.read_at_yielding.calls.size
  _ = spliced(folder, [(2, 6)])
  offsets = Disk.read_at_yielding.calls[reads..].map(call => Int(call.args.at))
  expect offsets.filter(at => at >= 4096) == [4096 + 8]
}
