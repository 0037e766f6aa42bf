// Records every feed of a match at once. One that stalls, ends or fails has no effect on the
// others.
import cores
import io
import system
import tasks
import ./feed { Follower }
import ./folder { Folder }
import ./inbox { Inbox, Unreadable }
import ./intake
import ./log_queue
import ./marker_file
import ./pipe_path { PipePath }
import ./progress { Feeds }
import ./settings { Feed }
import ./spent_file { SpentFile }
import ./track { CopyOwed }
import ./track_copy

// Records until the task is canceled, every feed has ended or every language has stopped. Returns
// the files that were read in place of pipes. The caller has to hold the folder's lock, and to have
// run a recovery.
pub fn record(folder: Folder) -> List<SpentFile> {
  files = tasks.cancel_when(
    () => tasks.map(folder.feeds(), feed => record_feed(folder, feed)),
    () => progress.wait_until_over(),
  )
  files.filter_map(file => file)
}

// Stops each feed whose file has changed, since that can still happen after the recording.
pub fn check_files(folder: Folder, files: [SpentFile]) {
  for file in files {
    if Feeds.has_stopped(file.feed) { continue }
    file.check(folder) catch e { stop_feed(folder, file.feed, Failure { reason: "{e}" }) }
  }
}

// One task reads and another stores, so a slow disk doesn't hold up the feed's writer.
fn record_feed(folder: Folder, feed: Feed) -> SpentFile? {
  with Inbox = inbox.Waiting.new() {
    (file, _) = tasks.all(
      () => read_feed(folder, feed.name()),
      // What has left the pipe can't be put back, so it's stored even after a cancel.
      () => tasks.uncanceled(forever, () => store_feed(folder, feed)),
    )
    file
  }
}

// A pipe's failure goes through the inbox, so that the feed only stops once all that came before it
// has been stored.
fn read_feed(folder: Folder, name: Str) -> SpentFile? {
  var follower = Follower.new(PipePath { folder, feed: name })
  spent = follower.read_all()
  Feeds.end_reading(name)
  if spent is some(file) {
    file.watch(folder) catch e {
      if not Feeds.has_stopped(name) { stop_feed(folder, name, Failure { reason: "{e}" }) }
    }
  }

  // A stopped feed's pipe is still read, since its writer may be writing to the other pipes too.
  follower.discard()
  spent
}

// All the feeds share a core, so other threads make the calls on this one's files.
fn store_feed(folder: Folder, feed: Feed) {
  cores.without_blocking(() => store_all(folder, feed)) catch e {
    Inbox.abandon()
    failure = match e {
      Unreadable(pipe) => Failure { reason: pipe.reason }
      io.Error(cause) => Failure { reason: "{cause}" }
      CopyOwed(owed) => Failure { reason: "{owed.cause}", is_copy_owed: true }
      cores.Interrupted(_) => panic("storing is never canceled")
    }

    stop_feed(folder, feed.name(), failure)
  }

  Feeds.end_storing(feed.name())
}

fn store_all(folder: Folder, feed: Feed) {
  match feed {
    :markers => marker_file.store_all(folder)
    :language(language) => intake.store_all(folder, language)
  }
}

type Failure { reason: LogLine, is_copy_owed: Bool = false }

// This is the only way that a feed stops.
fn stop_feed(folder: Folder, name: Str, failure: Failure) {
  claim Feeds.note_stop(name) called

  log_queue.vital("{system.unquoted_line(name)}: stopped: {failure.reason}")
  if failure.is_copy_owed { track_copy.replace_with_copy(folder, name) }

  // This may end the recording, so it comes last, and the markers go on during a copy.
  Feeds.note_stop(name)
}
