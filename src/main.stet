// instep: records commentary in several languages, and keeps the tracks in step through a crash.
import cli
import error
import exec
import io
import sockets
import unix
import ./export
import ./folder { Folder }
import ./log_queue
import ./marker_file
import ./markers { Marker }
import ./packets
import ./picks
import ./pipe
import ./progress { Feeds, Progress }
import ./recorder
import ./recovery
import ./reel
import ./report
import ./settings { Language, Settings }
import ./survey
import ./timeline { Format }
import ./track
import ./track_copy

// Records commentary in several languages, and keeps the tracks in step through a crash.
type Command =
  | init(dir: cli.File, languages: List<Language>, InitOptions)  // set up a match's folder
  | number(dir: cli.File, NumberOptions)  // turn raw samples into packets for a pipe
  | record(dir: cli.File)  // record from the pipes, until a signal
  | recover(dir: cli.File, RecoverOptions)  // repair the tracks after a crash
  | clips(dir: cli.File)  // list which languages have each ball complete
  // join balls into a reel
  | export(dir: cli.File, out: cli.File, picks: List<Text>, ExportOptions)

Command is cli.Cli

data InitOptions {
  rate: timeline.Rate = 48_000,                 // samples a second
  channels: timeline.Channels = 1,              // channels in each language
  bits: timeline.Bits = 16,                     // 16, 24 or 32, signed and little-endian
  block_samples: timeline.BlockSamples = 4800,  // samples in each block
  max_hours: timeline.Hours = 168,              // refuse anything later than this in the match
}

data NumberOptions {
  first_block: Size,  // the number of the block that the input starts with
}

data RecoverOptions {
  restart_at: Size?,  // insert silence up to this block, at least
  end_at: Size?,  // make the match exactly this many blocks long, if that cuts off no sound or ball
} where restart_at is none or end_at is none, "--restart-at and --end-at can't both be given"

fn RecoverOptions.end(self) -> recovery.End {
  if @end_at is some(block) { :exactly(block) } else { :at_least(@restart_at else 0) }
}

data ExportOptions {
  languages: Text?,  // export only these, as in hi,en
}

// Only these change any file, so new code can't get round their claims.
claim never uses files except [
  files.read,
  folder.create,
  folder.open_to_edit,
  Folder.lock,
  Folder.make_pipes,
  pipe.knock,
  recovery.recover,
  track.open,
  track.Track.store,
  track_copy.replace_with_copy,
  marker_file.MarkerFile.open,
  marker_file.append_markers,
  export.save,
]

// A name can pass to another match at any time. So a command opens at most one folder to change it,
// and makes every change through that.
claim before io.Folder.open_to_edit(_) { not has_opened_to_change() }
claim before io.Folder.open_or_create(_) { not has_opened_to_change() }

claim never uses files except [
  files.read,
  io.Folder.open_to_edit,
  io.Folder.open_or_create,
  io.Folder.lock,
  io.Folder.make_folders,
  io.Folder.open_to_write,
  io.Folder.create_new,
  io.Folder.save,
  io.Folder.save_new,
  io.Folder.save_with,
  io.Folder.copy_file,
  io.Folder.rename_new,
  io.Folder.remove,
  io.Folder.sync,
  io.File.add,
  io.File.write_at,
  io.File.resize,
  io.File.sync,
  FileControl.make_pipe_in,
  pipe.knock,  // This goes by a path, but writes nothing.
]

spec fn has_opened_to_change() -> Bool {
  io.Folder.open_to_edit called or io.Folder.open_or_create called
}

// Nothing is repaired until the lock has been taken, or recorded until the match has been repaired.
claim before recovery.recover(_, _, _) { Folder.lock returned _ }
claim before track_copy.replace_with_copy(_) { Folder.lock returned _ }
claim before recorder.record(_) { recovery.recover returned _ }
claim before track.open(_, _) { recovery.recover returned _ }
claim before marker_file.MarkerFile.open(_) { recovery.recover returned _ }

// How long the recorder has, after a signal, to store what it has read.
const grace = 60s

fn record(folder: Folder) {
  // It only succeeds if no feed has stopped, by the end of the recording and of the last check.
  claim if succeeds { progress.fail_if_any_stopped returned _ }
  claim before progress.fail_if_any_stopped() {
    recorder.record returned _ and recorder.check_files returned _
  }

  // Those all share one list of the stopped feeds.
  claim Progress.new.calls.size <= 1

  _lock = folder.lock()
  folder.make_pipes()
  restart = recovery.recover(folder, :at_least(0), :quick).restart
  with Feeds = Progress.new(folder) {
    (spent_files, _) = sockets.until_signal([:int, :term, :hup], grace, () => {
      log_queue.vital("recording from block {restart}")
      recorder.record(folder)
    })

    level(folder) catch e {
      if Feeds.stopped_names().is_empty() { fail e }

      // What stopped a feed may well stop the repair too.
      log_queue.vital("instep: {e}")
    }

    recorder.check_files(folder, spent_files)
    progress.fail_if_any_stopped()
  }
}

// The feeds seldom stop at the same block.
fn level(folder: Folder) {
  end = recovery.recover(folder, :at_least(0), :quick).restart
  log_queue.vital("stopped at block {end}")
}

fn recover(folder: Folder, end: recovery.End) {
  claim before report.balls(format, listed, surveys) {
    format == folder.format
      and recovery.is_every_marker(folder, listed)
      and survey.covers(surveys, folder, :full)
  }

  _lock = folder.lock()
  recovered = recovery.recover(folder, end, :full)
  repairs = report.repairs(folder.format, recovered.restart, recovered.surveys)
  balls = report.balls(folder.format, recovered.markers, recovered.surveys)
  io.write_stdout("{repairs}\n{balls}")
}

// This needs no lock, since it only reads, and verifies all that it calls complete.
fn list_clips(folder: Folder) {
  claim never uses files except [files.read]
  claim before report.balls(format, listed, surveys) {
    format == folder.format
      and recovery.is_every_marker(folder, listed)
      and survey.covers(surveys, folder, :sound)
  }

  listed = read_markers(folder)
  surveys = survey.of_all(folder, :sound)
  io.write_stdout(report.balls(folder.format, listed, surveys))
}

fn read_markers(folder: Folder) -> List<Marker> {
  saved = markers.decode(folder.top.read(folder.markers()))
  if not saved.damaged.is_empty() {
    Log.line("markers: left out lines that are damaged or unfinished")
  }

  saved.markers
}

// Like `clips`, this only reads the match, and so doesn't take its lock.
fn export_reel(folder: Folder, out: Path, picked: [Text], options: ExportOptions) {
  if picked.is_empty() { fail error.other("a reel needs at least one pick") }
  languages = export.languages(folder, options.languages)
  rows = markers.in_match_order(read_markers(folder))
  export.save(
    folder,
    languages,
    reel.lay_out(rows, picked.map(pick => picks.find(rows, pick))),
    out,
  )
}

// Copies raw samples from standard input to standard output, as numbered blocks.
fn number_blocks(format: Format, first_block: Size) {
  size = format.block_bytes()
  var input = io.stdin(), number = u64(first_block)
  while input.fill(size) >= size {
    io.write_stdout(packets.encode(number, input.buffered()[..size]))
    input.skip(size)
    number += 1
  }

  // Padding these to a block would pass silence off as sound.
  left_over = input.buffered().size
  if left_over > 0 {
    Log.line("left out the last {left_over} bytes, which don't fill a block")
  }
}

fn run(command: Command) {
  match command {
    :init(dir, languages, InitOptions { rate, channels, bits, block_samples, max_hours }) => {
      format = Format { rate, channels, bits, block_samples, max_hours }
      folder.create(dir.path(), Settings { languages, format })
    }
    :number(dir, options) => number_blocks(settings.read_format(dir.path()), options.first_block)
    :record(dir) => record(folder.open_to_edit(dir.path()))
    :clips(dir) => list_clips(folder.open_to_read(dir.path()))
    :recover(dir, options) => recover(folder.open_to_edit(dir.path()), options.end())
    :export(dir, out, picked, options) =>
      export_reel(folder.open_to_read(dir.path()), out.path(), picked, options)
  }
}

fn run_and_report(command: Command) -> u8 {
  run(command) catch e {
    log_queue.vital("instep: {e}")
    return 1
  }

  0
}

fn main() -> u8 {
  command = cli.read<Command>("instep") catch e { return cli.report(e) }

  // Only a recording can't wait for its log. A simulated machine has no such stream.
  if command is :record(_) and Exec.standard_stream(:error) is :ok(stream) {
    with Log = log_queue.Queued {} {
      log_queue.write_during(stream, () => run_and_report(command))
    }
  } else {
    run_and_report(command)
  }
}
