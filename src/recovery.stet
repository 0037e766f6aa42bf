// Brings every track of a match to the same length, with only verified sound and declared silence.
// A crash at any point leaves files that the next recovery repairs to the same result.
import error
import io
import system
import ./folder { Folder }
import ./ledger { Entry }
import ./log_queue
import ./markers { Marker }
import ./repair { Finding, Run }
import ./survey { Depth, Survey }
import ./timeline { Format }
import ./track_copy
import ./wav

// Where a repair leaves the end of the match.
pub type End =
  | at_least(Size)  // at this block, or as far as any ledger or marker reaches
  | exactly(Size)   // at this block, unless that would cut off verified sound or a ball

fn End.block(self) -> Size {
  match self {
    :at_least(block) | :exactly(block) => block
  }
}

// Every track now ends at the block `restart`. The surveys are from before the repairs.
pub data Recovered { restart: Size, surveys: List<Survey>, markers: List<Marker> }

spec fn has_mended(found: Survey, restart: Int) -> Bool {
  any mend(_, mended, end) returned _ { mended == found and end == restart }
}

pub spec fn is_every_marker(folder: Folder, listed: [Marker]) -> Bool {
  any io.Folder.read(_, name) returned bytes {
    name == folder.markers() and listed == markers.decode(bytes).markers
  }
}

// Repairs the match, and brings every track to one end. The caller has to hold the folder's lock.
pub fn recover(folder: Folder, end: End, depth: Depth) -> Recovered {
  // The restart point is past the sound of every track, and past every marker.
  claim if succeeds {
    holds_all(folder.format, result.surveys, result.markers, result.restart)
  }

  // It's the exact end that was asked for. Otherwise it's also past every ledger.
  claim if succeeds and end is :exactly(block) { result.restart == block }
  claim if succeeds and end is :at_least(block) {
    result.restart >= block
      and every found in result.surveys { found.entries.size <= result.restart }
  }

  // It goes no further than one of those asks.
  claim if succeeds and end is :at_least(block) {
    result.restart == block
      or (any found in result.surveys { found.entries.size == result.restart })
      or any marker in result.markers {
        marker.end > (result.restart - 1) * folder.format.block_samples
      }
  }

  // Only an exact end shortens a ledger, even in a repair that fails.
  claim before mend(_, found, restart) { end is :exactly(_) or found.entries.size <= restart }

  // No file changes for an end that's past the match's last hour, or would cut anything off.
  claim before set_aside_unverified(_, _) { mend_markers returned _ }
  claim before mend_markers(_, _) { end.block() <= folder.format.max_blocks() }
  claim before mend_markers(_, saved) {
    if end is :exactly(block) {
      any survey.of_all(_, _) returned surveys {
        survey.covers(surveys, folder, depth)
          and holds_all(folder.format, surveys, saved.markers, block)
      }
    }
  }

  // Every language is surveyed to this depth, and mended up to that one point.
  claim if succeeds { survey.covers(result.surveys, folder, depth) }
  claim if succeeds {
    every found in result.surveys { has_mended(found, result.restart) }
  }

  // The markers are all the good ones in the file, and those are what's saved in its place.
  claim if succeeds { is_every_marker(folder, result.markers) }
  claim if succeeds { mend_markers returned _ }
  claim before mend_markers(_, saved) { is_every_marker(folder, saved.markers) }

  // A track is only mended once its unverified blocks have been set aside, which is only tested.
  claim before mend(_, found, _) { set_aside_unverified(found: found) returned _ }
  claim never uses files except [files.read, mend_markers, set_aside_unverified, mend]

  if end.block() > folder.format.max_blocks() {
    fail error.other("the match ends at block {folder.format.max_blocks()}")
  }

  // Nothing changes until every file has been read.
  saved = markers.decode(folder.top.read(folder.markers()))
  surveys = survey.of_all(folder, depth)
  restart = match end {
    :at_least(block) => {
      marked = markers.blocks_reached(saved.markers, folder.format.block_samples)
      repair.restart_point(surveys.map(found => found.entries.size), max(block, marked))
    }
    :exactly(block) => {
      check_end(folder.format, surveys, saved.markers, block)
      block
    }
  }

  mend_markers(folder, saved)
  for found in surveys {
    for run in found.lost() {
      log_queue.one_of_many("{found.language}: {run} no longer verified")
    }

    set_aside_unverified(folder, found)
    mend(folder, found, restart)
  }

  Recovered { restart, surveys, markers: saved.markers }
}

// Whether a match of this many blocks has all the sound that was found, and all of every ball.
spec fn holds_all(format: Format, surveys: [Survey], listed: [Marker], length: Int) -> Bool {
  (every found in surveys {
    every block, finding in found.findings {
      if finding is :sound(_) { block < length }
    }
  }) and every marker in listed { marker.end <= length * format.block_samples }
}

// Refuses an end that would cut off verified sound or a ball, and names whichever reaches furthest.
fn check_end(format: Format, surveys: [Survey], listed: [Marker], end: Size) {
  claim succeeds == holds_all(format, surveys, listed, end)

  var earliest = end, reason: LogLine? = none
  for done, found in surveys {
    // The earliest end so far keeps the sound of every track that has been looked at.
    invariant holds_all(format, surveys[..done], [], earliest)
    invariant if reason is none { earliest == end } else { not holds_all(format, surveys, [], end) }

    heard = repair.sound_end(found.findings)
    if heard > earliest {
      earliest = heard
      reason = "{system.unquoted_line(found.language)} has verified sound in block {heard - 1}"
    }
  }

  for marker in listed {
    invariant if reason is none {
      earliest == end
    } else {
      not holds_all(format, surveys, listed, end)
    }

    marked = marker.end.ceil_div(format.block_samples)
    if marked > earliest {
      earliest = marked
      reason = "ball {marker.ball} ends at sample {marker.end}"
    }
  }

  if reason is some(why) {
    fail error.other("the earliest end is block {earliest}: {why}")
  }
}

spec fn is_spare(name: Str) -> Bool {
  any Folder.new_unverified_file(_, _) returned spare { spare == name }
}

// The file is always a new copy, for the same reason as a ledger is.
fn mend_markers(folder: Folder, saved: markers.Saved) {
  // Wherever it stops, the file has every good marker, and no other file has been replaced.
  claim never uses files except [Folder.new_unverified_file, io.Folder.save]
  claim before io.Folder.save(_, name, bytes, _, durable) {
    is_spare(name)
      or (durable and name == folder.markers() and bytes == markers.encode(saved.markers).bytes)
  }

  claim if succeeds {
    last io.Folder.save(_, name, bytes, _, durable) returned _
      and durable
      and name == folder.markers()
      and bytes == markers.encode(saved.markers).bytes
  }

  if not saved.damaged.is_empty() {
    name = folder.new_unverified_file("markers")
    folder.top.save(name, saved.damaged)
    Log.line("markers: set aside damaged lines in {folder.top.name_of(name)}")
  }

  folder.top.save(folder.markers(), markers.encode(saved.markers))
}

// Samples that can't be verified may still be worth hearing, so they're copied before they're
// silenced.
fn set_aside_unverified(folder: Folder, found: Survey) {
  claim never uses files except [files.read, Folder.new_unverified_file, io.Folder.save_with]
  claim before io.Folder.save_with(_, name) { is_spare(name) }

  file = folder.top.open(folder.track(found.language))
  for run in repair.runs_where(found.findings.size, block => found.findings[block] is :unverified) {
    start = wav.offset(folder.format, run.first)
    size = wav.offset(folder.format, run.last + 1) - start
    name = folder.new_unverified_file("{found.language}.{run.first}")
    folder.top.save_with(
      name,
      add => file.read_with(at: start, max_bytes: size, piece => add(piece)),
    )
    Log.line("{found.language}: set aside {run} in {folder.top.name_of(name)}")
  }
}

// Whether the bytes from `start` to `end` of a track's file are clear of all the sound found there.
spec fn spares_found_sound(format: Format, findings: [Finding], start: Int, end: Int) -> Bool {
  size = format.block_bytes()
  every block, finding in findings {
    if finding is :sound(_) {
      end <= 4096 + block * size or 4096 + block * size + size <= start
    }
  }
}

spec fn has_zeroed(format: Format, block: Int) -> Bool {
  any io.File.write_at(_, at, bytes) returned _ {
    at == 4096 + block * format.block_bytes() and bytes == repeated_byte(0, format.block_bytes())
  }
}

// Whether each write and each cut so far has been followed by a sync.
spec fn has_synced_track() -> Bool {
  (after io.File.write_at(_, _, _) returned _ { io.File.sync returned _ })
    and after io.File.resize(_, _) returned _ { io.File.sync returned _ }
}

fn mend(folder: Folder, found: Survey, restart: Size) {
  proved require repair.sound_end(found.findings) <= restart

  // No cut and no write reaches a byte of verified sound.
  claim before io.File.resize(_, size) {
    spares_found_sound(folder.format, found.findings, size, 1 << 63)
  }

  claim before io.File.write_at(_, at, bytes) {
    spares_found_sound(folder.format, found.findings, at, at + bytes.size)
  }

  // It changes this language's track and ledger, and nothing else.
  claim never uses files except [
    io.Folder.open_to_write,
    io.File.write_at,
    io.File.resize,
    io.File.sync,
    io.Folder.save,
    track_copy.replace_with_copy,
  ]
  claim before io.Folder.open_to_write(_, name) { name == folder.track(found.language) }

  claim before io.Folder.save(_, name) { name == folder.ledger(found.language) }

  // Wherever it stops, the ledger still has all of the sound, and is between its old length and its
  // new one.
  claim before io.Folder.save(_, _, bytes) {
    min(found.entries.size, restart) * 16 <= bytes.size <= max(found.entries.size, restart) * 16
      and every block, finding in found.findings {
        if finding is :sound(checksum) { ledger.entry_in(bytes, block) == :sound(checksum) }
      }
  }

  // What isn't sound is zeroed or cut off, and only zeros are written among the samples.
  claim before io.File.write_at(_, at, bytes) {
    at + bytes.size <= 4096 or every byte in bytes { byte == 0 }
  }

  claim if succeeds {
    (every block in repair.blocks_to_zero(found.entries, found.findings) {
      has_zeroed(folder.format, block)
    })
      and any io.File.resize(_, size) returned _ {
        size == wav.offset(folder.format, repair.sound_end(found.findings))
      }
  }

  // The track ends at the restart point, with that header and that ledger, all on the disk.
  claim if succeeds {
    last io.File.resize(_, size) returned _ and size == 4096 + restart * folder.format.block_bytes()
  }

  claim if succeeds {
    last io.File.write_at(_, at, bytes) returned _
      and at == 0
      and bytes == wav.header(folder.format, restart)
  }

  claim if succeeds {
    last io.Folder.save(_, _, bytes, _, durable) returned _
      and durable
      and ledger.spells(bytes, repair.repaired_entries(found.findings, restart))
  }

  claim if succeeds { has_synced_track() }

  // A block is entered as unknown before it's zeroed, and no ledger is saved ahead of the track.
  claim before write_zeros(_, _, blocks) {
    blocks.is_empty()
      or (last io.Folder.save(_, _, bytes) returned _
        and every block in blocks { ledger.entry_in(bytes, block) == :unknown })
  }

  claim before io.Folder.save(_, _, _) { has_synced_track() }

  // Inserted zeros never sit under a lost block's entry, where they could pass for a quiet feed's.
  claim before io.File.resize(_, size) {
    size == wav.offset(folder.format, repair.sound_end(found.findings))
      or (last io.Folder.save(_, _, bytes, _, durable) returned _
        and durable
        and ledger.spells(bytes, repair.repaired_entries(found.findings, restart)))
  }

  format = folder.format
  file = folder.top.open_to_write(folder.track(found.language), create: false)
  to_zero = repair.blocks_to_zero(found.entries, found.findings)
  if not to_zero.is_empty() { withdraw_entries(folder, found, to_zero) }
  write_zeros(file, format, to_zero)

  // The tail is cut and not zeroed, since only that frees what a failed sync left there.
  file.resize(wav.offset(format, repair.sound_end(found.findings)))
  file.sync() catch e {
    if not to_zero.is_empty() { track_copy.replace_with_copy(folder, found.language) }
    fail e
  }

  // The ledger is a new copy, because after a failed sync the old one may only be in memory. It's
  // saved before the file grows, so no inserted silence ever sits under a lost block's entry.
  save_ledger(folder, found.language, repair.repaired_entries(found.findings, restart))
  file.resize(wav.offset(format, restart))
  file.write_at(0, wav.header(format, restart))
  file.sync()
}

// If the repair is cut short, the next one finds these blocks unknown, and so zeros them again.
fn withdraw_entries(folder: Folder, found: Survey, blocks: [Size]) {
  var entries = copy found.entries
  for block in blocks { entries[block] = :unknown }
  save_ledger(folder, found.language, entries)
}

fn write_zeros(file: io.File, format: Format, blocks: [Size]) {
  claim if succeeds {
    every block in blocks { has_zeroed(format, block) }
  }

  zeros = List.filled(format.block_bytes(), u8(0))
  for block in blocks { file.write_at(wav.offset(format, block), zeros) }
}

fn save_ledger(folder: Folder, language: Str, entries: [Entry]) {
  folder.top.save(folder.ledger(language), ledger.encode(entries))
}
