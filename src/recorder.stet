// Records every feed of a match at once. One that stalls, ends or fails has no effect on the
// others.
import cores
import io
import system
import tasks
import ./feed { Follower }
import ./folder { Folder, Language }
import ./inbox { Arrival, Inbox, Unreadable }
import ./log_queue
import ./markers { Marker }
import ./packets
import ./pipe_path { PipePath }
import ./spent_file { SpentFile }
import ./timeline { Format }
import ./track { CopyOwed, Track }

// The feeds that a failure stopped, and the files that were read in place of pipes.
pub data Outcome { stopped: List<Text>, files: List<SpentFile> }

// Records until the task is canceled, every feed has ended or every language has stopped. The
// caller has to hold the folder's lock, and to have run a recovery.
pub fn record(folder: Folder) -> Outcome {
  with Feeds = Progress { languages: folder.languages } {
    files = tasks.cancel_when(
      () => tasks.map(folder.feeds(), name => record_feed(folder, name)),
      () => { _ = progressed.wait_until(forever, () => Feeds.is_over()) },
    )
    Outcome { stopped: Feeds.stopped_names(), files: files.filter_map(file => file) }
  }
}

// Returns the feeds that have stopped by now, since a file can go on changing after the recording.
pub fn Outcome.failed_feeds(self, folder: Folder) -> List<Text> {
  claim result.size >= @stopped.size

  var failed = copy @stopped
  for file in @files {
    if failed.has(file.feed) { continue }
    file.check(folder) catch e {
      log_stop(file.feed, "{e}")
      failed.push(file.feed)
    }
  }

  failed
}

shared port Feeds = Progress { stop, end_task, is_over, stopped_names }

const progressed = tasks.Notify.new()

// A feed stops when it can store no more, and ends when both its reading and its storing have.
type Progress { languages: List<Language>, stopped: List<Text> = [], ended_tasks: Int = 0 }

fn Progress.stop(edit self, name: Str) {
  if not @stopped.has(name) { @stopped.push(name) }
  progressed.wake_all()
}

fn Progress.end_task(edit self) {
  @ended_tasks += 1
  progressed.wake_all()
}

fn Progress.is_over(self) -> Bool {
  feed_count = @languages.size + 1  // with the markers
  @ended_tasks == 2 * feed_count or @languages.all(language => @stopped.has(language))
}

fn Progress.stopped_names(self) -> List<Text> { @stopped }

// One task reads and another stores, so a slow disk doesn't hold up the feed's writer.
fn record_feed(folder: Folder, name: Str) -> SpentFile? {
  with Inbox = inbox.Waiting.new() {
    (file, _) = tasks.all(
      () => read_feed(folder, name),
      // What has left the pipe can't be put back, so it's stored even after a cancel.
      () => tasks.uncanceled(forever, () => store_or_stop(folder, name)),
    )
    file
  }
}

fn read_feed(folder: Folder, name: Str) -> SpentFile? {
  var follower = Follower.new(PipePath { folder, feed: name })
  spent = follower.read_all()
  Feeds.end_task()
  if spent is some(file) {
    file.watch(folder) catch e {
      if not Feeds.stopped_names().has(name) { log_stop(name, "{e}") }
      Feeds.stop(name)
    }
  }

  // A stopped feed's pipe is still read, since its writer may be writing to the other pipes too.
  follower.discard()
  spent
}

// All the feeds share a core, so other threads make the calls on this one's files.
fn store_or_stop(folder: Folder, name: Str) {
  cores.without_blocking(() => store(folder, name)) catch failure {
    Inbox.abandon()
    match failure {
      Unreadable(pipe) => log_stop(name, pipe.reason)
      io.Error(cause) => log_stop(name, "{cause}")
      cores.Interrupted(_) => panic("storing is never canceled")
      CopyOwed(owed) => {
        log_stop(name, "{owed.cause}")
        track.replace_with_copy(folder, name)
      }
    }

    // This may end the recording, so it comes last, and the markers go on during a copy.
    Feeds.stop(name)
  }

  Feeds.end_task()
}

fn store(folder: Folder, name: Str) {
  if name == "markers" { store_markers(folder) } else { store_blocks(folder, name) }
}

// The match's file of markers, and the ones that it has.
type MarkerFile { file: io.File, known: Set<Marker> }

fn MarkerFile.open(folder: Folder) -> MarkerFile {
  claim never uses files except [files.read, io.Folder.open_to_write]
  claim if succeeds {
    result.file.name == folder.top.name_of(folder.markers())
      and any io.File.read_all(opened, _) returned bytes {
        opened.name == result.file.name
          and every marker in result.known { markers.decode(bytes).markers.has(marker) }
      }
  }

  file = folder.top.open_to_write(folder.markers(), create: false)
  known = Set.of(markers.decode(file.read_all()).markers)
  MarkerFile { file, known }
}

// Saves the markers that are new, unless they end after the match does.
fn MarkerFile.add(edit self, arrived: [Marker], format: Format) {
  claim every marker in arrived {
    if succeeds
        and marker.end <= format.max_blocks() * format.block_samples
        and not (old @known).has(marker) {
      any append_markers(_, saved) returned _ { saved.has(marker) }
    }
  }

  // A marker only comes to count as a repeat by being saved.
  claim every marker in @known {
    if succeeds and not (old @known).has(marker) {
      any append_markers(_, saved) returned _ { saved.has(marker) }
    }
  }

  claim before append_markers(file, _) { file.name == old @file.name }

  match_end = format.max_blocks() * format.block_samples
  var fresh = List<Marker>()
  for done, marker in arrived {
    invariant every seen in @known { (old @known).has(seen) or fresh.has(seen) }
    invariant every earlier in arrived[..done] { earlier.end > match_end or @known.has(earlier) }

    if marker.end > match_end {
      log_queue.one_of_many("markers: refused ball {marker.ball}: past the end of the match")
    } else if @known.add(marker) {
      fresh.push(marker)
    }
  }

  if not fresh.is_empty() { append_markers(@file, fresh) }
}

fn append_markers(file: io.File, fresh: [Marker]) {
  // It only adds to the end, so the markers that were saved before stay as they are.
  claim never uses files except [io.File.add, io.File.sync]
  claim if succeeds {
    (any io.File.add(_, bytes) returned _ { bytes == markers.encode(fresh).bytes })
      and after io.File.add(_, _) returned _ { io.File.sync returned _ }
  }

  file.add(markers.encode(fresh))
  file.sync()
}

fn store_markers(folder: Folder) {
  var saved = MarkerFile.open(folder), decoders = List<markers.Decoder>()
  while inbox.next() is some(arrivals) {
    var arrived = List<Marker>()
    for arrival in arrivals {
      decoders.grow_to(arrival.lane + 1, markers.Decoder.new())
      decoded = decoders[arrival.lane].add(arrival.bytes, arrival.has_hung_up)
      for line in decoded.bad_lines {
        log_queue.one_of_many("markers: refused {line}: not a whole `BALL START END` line")
      }

      arrived.append(decoded.markers)
    }

    saved.add(arrived, folder.format)
  }
}

// One language's way from its pipes to its track. There's a decoder for each lane.
type Intake { language: Text, track: Track, decoders: List<packets.Decoder> = [] }
  claim every decoder in @decoders { decoder.block_bytes == @track.format.block_bytes() }

fn Intake.open(folder: Folder, language: Str) -> Intake {
  Intake { language, track: track.open(folder, language) }
}

fn Intake.add(edit self, arrivals: [Arrival]) {
  // The checksums show where a writer broke off, so a hang-up needs no attention.
  var arrived = List<packets.Packet>(), skipped_bytes = 0
  for arrival in arrivals {
    @decoders.grow_to(arrival.lane + 1, packets.Decoder.new(@track.format.block_bytes()))
    decoded = @decoders[arrival.lane].add(arrival.bytes)
    skipped_bytes += decoded.skipped_bytes
    arrived.append(take decoded.packets)
  }

  if skipped_bytes > 0 {
    Log.line("{@language}: skipped {skipped_bytes} bytes that aren't a packet")
  }

  refused = @track.store(arrived)
  log_refused(@language, refused.repeated, "already recorded")
  log_refused(@language, refused.past_the_end, "past the end of the match")
}

fn store_blocks(folder: Folder, language: Str) {
  var intake = Intake.open(folder, language)
  while inbox.next() is some(arrivals) { intake.add(arrivals) }

  left_over = intake.decoders.sum(decoder => decoder.pending_bytes())
  if left_over > 0 {
    Log.line("{language}: skipped the last {left_over} bytes, which aren't a packet")
  }
}

fn log_refused(language: Str, numbers: [u64], why: LogLine) {
  match numbers {
    [] => {}
    [only] => Log.line("{language}: refused block {only}: {why}")
    [first, ..] => Log.line("{language}: refused block {first} and {numbers.size - 1} more: {why}")
  }
}

fn log_stop(name: Str, reason: LogLine) {
  log_queue.vital("{system.unquoted_line(name)}: stopped: {reason}")
}
