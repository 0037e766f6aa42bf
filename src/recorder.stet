// Records every feed of a match at once. The feeds share no state, so one that stalls or ends has
// no effect on the others.
import io
import tasks
import ./feed
import ./folder { Folder, Language }
import ./markers { Marker }
import ./packets
import ./track { Track }

// Records until the task is canceled. If a file fails, every feed stores what it has and stops. The
// caller has to hold the folder's lock, and to have run a recovery.
pub fn record(folder: Folder) {
  _ = tasks.all(
    () => record_markers(folder),
    () => tasks.map(folder.languages, language => record_language(folder, language)),
  )
}

fn record_markers(folder: Folder) {
  file = tasks.uncanceled(forever, () => io.open_to_write(folder.markers(), create: false))
  var known = Set.of(markers.decode(tasks.uncanceled(forever, () => file.read_all())).markers)
  var decoder = markers.Decoder.new()
  feed.follow(folder.marker_pipe(), (bytes, has_hung_up) => {
    decoded = decoder.add(bytes, has_hung_up)
    for line in decoded.bad_lines {
      Log.line("markers: refused {line}: not a whole `BALL START END` line")
    }

    var fresh = List<Marker>()
    for marker in decoded.markers {
      if marker.end > folder.format.max_blocks() * folder.format.block_samples {
        Log.line("markers: refused ball {marker.ball}: past the end of the match")
      } else if known.add(marker) {
        fresh.push(marker)
      }
    }

    if not fresh.is_empty() {
      file.add(markers.encode(fresh))
      file.sync()
    }
  })
}

// One language's way from its pipe to its track.
type Intake { language: Language, decoder: packets.Decoder, track: Track }
  claim @decoder.block_bytes == @track.format.block_bytes()

fn Intake.open(folder: Folder, language: Language) -> Intake {
  decoder = packets.Decoder.new(folder.format.block_bytes())
  Intake { language, decoder, track: track.open(folder, language) }
}

fn Intake.add(edit self, bytes: [u8]) {
  decoded = @decoder.add(bytes)
  if decoded.skipped_bytes > 0 {
    Log.line("{@language}: skipped {decoded.skipped_bytes} bytes that aren't a packet")
  }

  refused = @track.store(take decoded.packets)
  log_refused(@language, refused.repeated, "already recorded")
  log_refused(@language, refused.past_the_end, "past the end of the match")
}

fn record_language(folder: Folder, language: Language) {
  var intake = tasks.uncanceled(forever, () => Intake.open(folder, language))

  // The checksums show where a writer broke off, so a hang-up needs no attention.
  feed.follow(folder.pipe(language), (bytes, _) => intake.add(bytes))

  left_over = intake.decoder.pending_bytes()
  if left_over > 0 {
    Log.line("{language}: skipped the last {left_over} bytes, which aren't a packet")
  }
}

fn log_refused(language: Str, numbers: [u64], why: LogLine) {
  match numbers {
    [] => {}
    [only] => Log.line("{language}: refused block {only}: {why}")
    [first, ..] => Log.line("{language}: refused block {first} and {numbers.size - 1} more: {why}")
  }
}
