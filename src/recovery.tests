import system { FakeDisk, FakeLog }
import ./folder { open_to_edit }
import ./helpers { new_match, packet, shown, shown_ledger, tiny }
import ./track

with Fs, Disk, FileInfo, FileControl = FakeDisk.new(), Log = FakeLog.new()

fn store(folder: Folder, language: Str, blocks: [(u64, Str)]) {
  var opened = track.open(folder, language)
  _ = opened.store(blocks.map(((number, samples)) => packet(number, samples)))
}

fn expect_track(language: Str, samples: Str, marks: Str) {
  bytes = io.read("m/{language}.wav")
  expect shown(bytes) == samples and shown_ledger(io.read("m/{language}.ledger")) == marks
  expect bytes[..4096] == wav.header(tiny, marks.size)
}

fn unequal_match() -> Folder {
  folder = new_match()
  store(folder, "en", [(0, "aaaa"), (1, "bbbb"), (2, "cccc")])
  store(folder, "hi", [(0, "AAAA")])
  folder
}

test "the shorter track is padded, and the longer one keeps all its sound" {
  expect recover(unequal_match(), :at_least(0), :full).restart == 3
  Disk.restart(each(0..5))
  expect_track("en", "aaaabbbbcccc", "###")
  expect_track("hi", "AAAA........", "#..")
  expect not io.exists("m/unverified")
}

test "the restart point can be moved later, and never moves back" {
  folder = unequal_match()
  expect recover(folder, :at_least(4), :full).restart == 4
  expect recover(folder, :at_least(each(0, 1)), :full).restart == 4
  expect_track("en", "aaaabbbbcccc....", "###.")
  expect recover(folder, :at_least(1801), :full) fails error.Error { .. }
}

test "samples that don't verify are set aside, and become silence" {
  folder = unequal_match()
  Fs.files["m/en.wav"][4096 + 5] = 'X'
  Fs.files["m/hi.wav"].extend("BBBBCCCCDD")
  _ = recover(folder, :at_least(0), :full)
  expect_track("en", "aaaa....cccc", "#.#")
  expect_track("hi", "AAAA........", "#..")
  expect io.read("m/unverified/en.1.raw") == "bXbb"
  expect io.read("m/unverified/hi.1.raw") == "BBBBCCCCDD"
  expect Log.lines.has(`"en": block 1 no longer verified`)
}

test "a second crash at the same block doesn't replace what the first set aside" {
  folder = unequal_match()
  for samples in ["xx", "yy"] {
    Fs.files["m/en.wav"].extend(samples)
    _ = recover(folder, :at_least(0), :full)
  }

  expect io.read("m/unverified/en.3.raw") == "xx" and io.read("m/unverified/en.3~2.raw") == "yy"
}

test "a marker that points past the end is kept, and the tracks grow to reach it" {
  folder = unequal_match()
  kept = markers.encode([Marker { ball: "0.1", start: 4, end: 9 }])
  io.save("m/markers.txt", kept + "0.2 12 1")
  expect recover(folder, :at_least(0), each(Depth.quick, Depth.full)).restart == 5
  expect_track("en", "aaaabbbbcccc........", "###..")
  expect io.read_text("m/markers.txt") == kept
  expect io.read_text("m/unverified/markers.raw") == "0.2 12 1\n"
}

test "a missing file stops recovery before it changes anything" {
  folder = unequal_match()
  Fs.files["m/en.wav"].extend("xx")
  io.remove(if each(true, false) { "m/hi.ledger" } else { "m/hi.wav" })
  before = copy Fs.files
  expect recover(folder, :at_least(9), :full) fails io.Error { reason: :missing, .. }
  expect Fs.files == before
}

test "an exact end takes back silence, or adds it, and the next repair keeps it" {
  folder = unequal_match()
  _ = recover(folder, :at_least(5), :full)
  silent = each(0..=4)
  expect recover(folder, :exactly(3 + silent), :full).restart == 3 + silent
  Disk.restart(each(0..5))
  expect_track("en", "aaaabbbbcccc" + "....".repeat(silent), "###" + ".".repeat(silent))
  expect_track("hi", "AAAA........" + "....".repeat(silent), "#.." + ".".repeat(silent))
  expect recover(open_to_edit("m"), :at_least(0), each(Depth.quick, Depth.full)).restart
    == 3 + silent
}

test "a match with no sound can go back to nothing" {
  folder = new_match()
  _ = recover(folder, :exactly(1800), :full)
  expect recover(folder, :exactly(0), :full).restart == 0
  expect_track(each("en", "hi"), "", "")
}

test "zeros that a feed sent are sound, so an exact end can't cut them off" {
  folder = unequal_match()
  store(folder, "hi", [(4, "\0\0\0\0")])
  before = copy Fs.files
  expect recover(folder, :exactly(4), :full) fails error.Error { .. }
  expect Fs.files == before
}

test "what doesn't verify is set aside from past an exact end too" {
  folder = unequal_match()
  _ = recover(folder, :at_least(6), :full)
  Fs.files["m/en.wav"][4096 + 9] = 'X'
  Fs.files["m/hi.wav"][4096 + 16] = 'Y'
  Fs.files["m/hi.wav"].extend("ZZ")
  io.save("m/markers.txt", "0.2 12 14")
  expect recover(folder, :exactly(2), :full).restart == 2
  expect_track("en", "aaaabbbb", "##")
  expect_track("hi", "AAAA....", "#.")
  expect io.read("m/unverified/en.2.raw") == "cXcc"
  expect io.read("m/unverified/hi.4.raw") == "Y\0\0\0" and io.read("m/unverified/hi.6.raw") == "ZZ"
  expect io.read("m/unverified/markers.raw") == "0.2 12 14\n"
}

type Place = Int where 0 <= it < 6

// Something that happens to one track. Damage is at a byte of the given block.
type Event =
  | stored(Place)
  | samples_damaged(Place)
  | entry_damaged(Place)
  | file_cut(Place)
  | ledger_cut(Place)

// Stores the blocks, does the damage, and returns the blocks that are still intact.
fn play(folder: Folder, events: [(Bool, Event)]) -> Set<(Text, Int)> {
  var intact = Set<(Text, Int)>()
  for (is_english, event) in events {
    language = if is_english { "en" } else { "hi" }
    if event is :stored(block) {
      store(folder, language, [(u64(block), "{language}:{block}")])
      intact.add((language, block))
    }
  }

  for (is_english, event) in events {
    language = if is_english { "en" } else { "hi" }
    (path, at, first, last) = match event {
      :stored(_) => continue
      :samples_damaged(block) => ("m/{language}.wav", 4096 + block * 4 + 1, block, block)
      :entry_damaged(block) => ("m/{language}.ledger", block * 16 + 9, block, block)
      :file_cut(block) => ("m/{language}.wav", 4096 + block * 4 + 3, block, 5)
      :ledger_cut(block) => ("m/{language}.ledger", block * 16 + 15, block, 5)
    }

    if event is :file_cut(_) | :ledger_cut(_) {
      Fs.files[path].truncate(at)
    } else if at < Fs.files[path].size {
      Fs.files[path][at] = '!'
    }

    for block in first..=last { intact.swap_remove((language, block)) }
  }

  intact
}

// Checks that each track is this long, with just these blocks as its sound.
fn expect_only(intact: Set<(Text, Int)>, length: Size) {
  expect intact.all(((_, block)) => block < length)
  for language in ["en", "hi"] {
    var samples = "", marks = ""
    for block in 0..length {
      samples.add(if intact.has((language, block)) { "{language}:{block}" } else { "...." })
      marks.add(if intact.has((language, block)) { "#" } else { "." })
    }

    expect_track(language, samples, marks)
  }
}

test "whatever was damaged, exactly the intact blocks are left, each in its place" (
  events: List<(Bool, Event)>,
) {
  folder = new_match()
  intact = play(folder, events)

  // What the recorder's quick repair leaves is still put right by a full one.
  if each(false, true) { _ = recover(folder, :at_least(0), :quick) }

  restart = recover(folder, :at_least(0), :full).restart
  expect_only(intact, restart)
}

test "an exact end keeps every intact block and every ball, or is refused and changes nothing" (
  events: List<(Bool, Event)>,
  last_samples: List<Place>,
) {
  folder = new_match()
  intact = play(folder, events)
  balls = last_samples.map(last => Marker { ball: "b", start: 0, end: last + 1 })
  io.save("m/markers.txt", markers.encode(balls))
  before = copy Fs.files

  end = each(0..=7)
  if intact.any(((_, block)) => block >= end) or last_samples.any(last => last / 2 >= end) {
    expect recover(folder, :exactly(end), :full) fails error.Error { .. }
    expect Fs.files == before
    return
  }

  recovered = recover(folder, :exactly(end), :full)
  expect recovered.restart == end and recovered.markers == balls
  expect_only(intact, end)
  expect_nothing_destroyed(before)
}

test "a quick repair believes each entry that's readable, and zeros every other block" (
  events: List<(Bool, Event)>,
) {
  folder = new_match()
  _ = play(folder, events)
  before = copy Fs.files
  restart = max(before["m/en.ledger"].size, before["m/hi.ledger"].size) / 16
  expect recover(folder, :at_least(0), :quick).restart == restart

  for language in ["en", "hi"] {
    var samples = "", marks = ""
    for block in reverse 0..restart {
      line = before["m/{language}.ledger"].slice(block * 16, block * 16 + 16) else "!".bytes
      held = shown(before["m/{language}.wav"]).slice(block * 4, block * 4 + 4)

      // Silence after the last sound is cut off and made again.
      is_believed = not line.has('!') and (line.starts_with("sound") or marks.has('#'))
      if is_believed and held is some(kept) {
        (samples, marks) = (kept + samples, shown_ledger(line) + marks)
      } else {
        (samples, marks) = ("...." + samples, "." + marks)
      }
    }

    expect_track(language, samples, marks)
  }
}

test "a full repair destroys nothing: what it takes out can be put back from unverified/" (
  events: List<(Bool, Event)>,
) {
  folder = new_match()
  _ = play(folder, events)
  before = copy Fs.files
  _ = recover(folder, :at_least(0), :full)
  expect_nothing_destroyed(before)
}

fn expect_nothing_destroyed(before: Map<Text, List<u8>>) {
  for language in ["en", "hi"] {
    original = before["m/{language}.wav"]
    var rebuilt = io.read("m/{language}.wav")
    rebuilt.grow_to(original.size, 0)
    for block in 0..6 {
      if Fs.files.get("m/unverified/{language}.{block}.raw") is some(bytes) {
        for at, byte in bytes { rebuilt[4096 + block * 4 + at] = byte }
      }
    }

    expect shown(rebuilt[..original.size]) == shown(original)
  }
}

test "whichever bit of the settings is flipped, a repair leaves good tracks as they are" {
  _ = recover(unequal_match(), :at_least(0), :full)
  at = each(0..io.read("m/match.json").size)
  bit = each(0..8)
  Fs.files["m/match.json"][at] ^= u8(1 << bit)
  before = copy Fs.files

  // Most changes are refused. One to the match's last hour does no harm.
  opened = open_to_edit("m") catch _ { return }
  _ = recover(
    opened,
    :at_least(0),
    each(Depth.quick, Depth.full),
  ) catch io.Error { reason: :missing, .. } {}
  expect Fs.files == before
}
