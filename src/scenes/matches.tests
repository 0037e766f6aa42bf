// Helpers that set up a match in the folder m, feed it and show what it holds.
import server/scenarios { CommandResult, read_file_bytes, run_command, write_file }
import ../helpers { shown, shown_ledger }
import ../main { on_empty_disk }
import ../packets
import ./machine { remove_file }

// Two languages, with blocks of 2 samples, which are 4 bytes.
pub fn with_match(scene: fn()) {
  on_empty_disk(() => {
    expect run_command("init m en hi --block-samples 2 --max-hours 1") == CommandResult {}
    for name in ["en", "hi", "markers"] { set_feed(name, "") }
    scene()
  })
}

pub fn write_settings(languages: Str, format: Str) {
  write_file("m/match.json", `{"languages": [` + languages + `], "format": {` + format + "}}")
}

// English and Hindi, in which a sample is two letters and a block is four samples.
pub fn write_lettered_settings() {
  write_settings(
    `"en", "hi"`,
    `"rate": 6, "channels": 1, "bits": 16, "block_samples": 4, "max_hours": 1`,
  )
}

// Saves a track whose header is stale, and a ledger that has each checksum as a block of sound.
pub fn write_track(language: Str, samples: Str, checksums: Str) {
  write_file("m/{language}.wav", ".".repeat(4096) + samples)
  write_file("m/{language}.ledger", checksums.words().map(sum => "sound  {sum}\n").join(""))
}

// The simulated disk can't carry bytes through a named pipe, so a file stands in for it. The
// scripts in test/ use real pipes.
pub fn set_feed(name: Str, bytes: [u8]) {
  remove_file("m/pipes/{name}")
  write_file("m/pipes/{name}", bytes)
}

// What `record` says of the files that stand in for the pipes.
pub const read_once_lines = """
  markers: not a pipe, so it's read once
  en: not a pipe, so it's read once
  hi: not a pipe, so it's read once

  """

pub fn stream(blocks: [(u64, Str)]) -> List<u8> {
  blocks.flat_map(((number, samples)) => packets.encode(number, samples))
}

// Has each feed send these blocks, whose samples name their language and their place.
pub fn feed_blocks(english: [u64], hindi: [u64]) {
  set_feed("en", english.flat_map(block => packets.encode(block, "en:{block}")))
  set_feed("hi", hindi.flat_map(block => packets.encode(block, "hi:{block}")))
}

pub fn samples_of(language: Str) -> Text {
  shown(read_file_bytes("m/{language}.wav") else panic("init makes every track"))
}

pub fn ledger_of(language: Str) -> Text {
  shown_ledger(read_file_bytes("m/{language}.ledger") else panic("init makes every ledger"))
}

// Checks that the tracks are level, and that each block is its own sound or declared silence.
pub fn expect_in_step() {
  for language in ["en", "hi"] {
    marks = ledger_of(language)
    var expected = ""
    for block, mark in marks.bytes {
      expected.add(if mark == '#' { "{language}:{block}" } else { "...." })
    }

    expect samples_of(language) == expected and not marks.has('?')
    expect marks.size == ledger_of("en").size
    expect read_file_bytes("m/{language}.wav")?.le32(4092) == u32(marks.size * 4)
  }
}
