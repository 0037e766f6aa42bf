import system { FakeDisk }
import ./helpers { new_match, packet, shown, shown_ledger, tiny }

with Fs, Disk, FileInfo, FileControl = FakeDisk.new()

fn expect_track(samples: Str, marks: Str) {
  track = io.read("m/en.wav")
  expect shown(track) == samples and shown_ledger(io.read("m/en.ledger")) == marks
  expect track[..4096] == wav.header(tiny, marks.size)
}

test "a block goes where its number says, and skipped blocks are declared silence" {
  var track = open(new_match(), "en")
  expect track.store([packet(1, "bbbb")]) == Refused {}
  expect track.store([packet(5, "ffff"), packet(3, "dddd")]) == Refused {}
  Disk.restart(each(0..5))
  expect_track("....bbbb....dddd....ffff", ".#.#.#")
}

test "a late block replaces silence, but never sound" {
  var track = open(new_match(), "en")
  _ = track.store([packet(2, "cccc")])
  expect track.store([packet(2, "XXXX"), packet(0, "aaaa"), packet(0, "YYYY")])
    == Refused { repeated: [2, 0] }
  expect_track("aaaa....cccc", "#.#")
}

test "a quiet moment from the feed is sound" {
  var track = open(new_match(), "en")
  _ = track.store([packet(0, "\0\0\0\0")])
  expect track.store([packet(0, "XXXX")]) == Refused { repeated: [0] }
  expect_track("....", "#")
}

test "the match's last block is stored, and none after it" {
  var track = open(new_match(), "en")
  expect track.store([packet(1800, "XXXX"), packet(u64.max_value(), "YYYY")])
    == Refused { past_the_end: [1800, u64.max_value()] }
  expect_track("", "")

  expect track.store([packet(1799, "zzzz")]) == Refused {}
  expect_track(".".repeat(1799 * 4) + "zzzz", ".".repeat(1799) + "#")
}

test "samples that couldn't be synced aren't entered as sound" {
  var track = open(new_match(), "en")
  Disk.failing_syncs = 1
  expect track.store([packet(0, "aaaa")]) fails io.Error { .. }
  expect io.read("m/en.ledger").is_empty()
}

test "a failed sync only costs a copy of the track if it was filling a gap" {
  var track = open(new_match(), "en")
  _ = track.store([packet(1, "bbbb")])
  (number, fills_a_gap) = each((u64(0), true), (u64(2), false))

  // A gap's entry is withdrawn and synced first.
  Disk.syncs_before_failure = if fills_a_gap { 1 } else { 0 }
  if fills_a_gap {
    expect track.store([packet(number, "late")]) fails CopyOwed { .. }
  } else {
    expect track.store([packet(number, "late")]) fails io.Error { .. }
  }

  expect io.read("m/en.wav")[4100..4104] == "bbbb"
}

test "a block that can't be written doesn't cost those that arrived just before it" {
  var track = open(new_match(), "en")
  Disk.max_file_size = 4096 + 100 * 4
  expect track.store([
    packet(0, "aaaa"),
    packet(1, "bbbb"),
    packet(500, "XXXX"),
    packet(2, "cccc"),
  ]) fails io.Error { reason: :too_large, .. }
  Disk.restart(each(0..5))
  expect_track("aaaabbbb", "##")
}

type Place = Int where 0 <= it < 8
type Room = Int where 0 <= it <= 8 * 4

fn packets_for(places: [Place]) -> List<Packet> {
  places.map(place => packet(u64(place), "en:{place}"))
}

test "wherever a track runs out of room, it keeps every block that came before" (
  places: List<Place>,
  room: Room,
) {
  var track = open(new_match(), "en")
  Disk.max_file_size = 4096 + room
  _ = track.store(packets_for(places)) catch _ {}

  fitted = places[..places.find_where(place => place * 4 + 4 > room) else places.size]
  marks = shown_ledger(io.read("m/en.ledger"))
  for place in 0..8 { expect (marks.get(place) == '#') == fitted.has(place) }
}

test "whichever write stops halfway, the ledger only says what's true" (
  earlier: List<Place>,
  places: List<Place>,
  changes_that_work: Place,
) {
  var track = open(new_match(), "en")
  _ = track.store(packets_for(earlier))
  Disk.failing_changes = [changes_that_work]
  _ = track.store(packets_for(places)) catch _ {}

  samples = shown(io.read("m/en.wav"))
  for place, mark in shown_ledger(io.read("m/en.ledger")).bytes {
    if mark == '?' { continue }
    expect samples[place * 4..][..4] == if mark == '#' { "en:{place}" } else { "...." }
  }
}

test "blocks that were written out of order before a failure aren't declared silence" {
  var track = open(new_match(), "en")
  Disk.failing_changes = [4]
  expect track.store(packets_for([2, 0, 4, 1, 3])) fails io.Error { .. }
  expect shown_ledger(io.read("m/en.ledger")) == "###"
  expect shown(io.read("m/en.wav")).starts_with("en:0en:1en:2")
}
