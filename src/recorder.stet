// Records every feed of a match at once. One that stalls, ends or fails has no effect on the
// others.
import cores
import io
import system
import tasks
import ./feed { Follower }
import ./folder { Feed, Folder, Language }
import ./inbox { Inbox, Unreadable }
import ./intake
import ./log_queue
import ./marker_file
import ./pipe_path { PipePath }
import ./spent_file { SpentFile }
import ./track { CopyOwed }

// The feeds that a failure stopped, and the files that were read in place of pipes.
pub data Outcome { stopped: List<Text>, files: List<SpentFile> }

// Records until the task is canceled, every feed has ended or every language has stopped. The
// caller has to hold the folder's lock, and to have run a recovery.
pub fn record(folder: Folder) -> Outcome {
  with Feeds = Progress { languages: folder.languages } {
    files = tasks.cancel_when(
      () => tasks.map(folder.feeds(), feed => record_feed(folder, feed)),
      () => { _ = progressed.wait_until(forever, () => Feeds.is_over()) },
    )
    Outcome { stopped: Feeds.stopped_names(), files: files.filter_map(file => file) }
  }
}

// Returns the feeds that have stopped by now, since a file can go on changing after the recording.
pub fn Outcome.failed_feeds(self, folder: Folder) -> List<Text> {
  claim result.size >= @stopped.size

  var failed = copy @stopped
  for file in @files {
    if failed.has(file.feed) { continue }
    file.check(folder) catch e {
      log_stop(file.feed, "{e}")
      failed.push(file.feed)
    }
  }

  failed
}

shared port Feeds = Progress { stop, end_task, is_over, stopped_names }

const progressed = tasks.Notify.new()

// A feed stops when it can store no more, and ends when both its reading and its storing have.
type Progress { languages: List<Language>, stopped: List<Text> = [], ended_tasks: Int = 0 }

fn Progress.stop(edit self, name: Str) {
  if not @stopped.has(name) { @stopped.push(name) }
  progressed.wake_all()
}

fn Progress.end_task(edit self) {
  @ended_tasks += 1
  progressed.wake_all()
}

fn Progress.is_over(self) -> Bool {
  feed_count = @languages.size + 1  // with the markers
  @ended_tasks == 2 * feed_count or @languages.all(language => @stopped.has(language))
}

fn Progress.stopped_names(self) -> List<Text> { @stopped }

// One task reads and another stores, so a slow disk doesn't hold up the feed's writer.
fn record_feed(folder: Folder, feed: Feed) -> SpentFile? {
  with Inbox = inbox.Waiting.new() {
    (file, _) = tasks.all(
      () => read_feed(folder, feed.name()),
      // What has left the pipe can't be put back, so it's stored even after a cancel.
      () => tasks.uncanceled(forever, () => store_or_stop(folder, feed)),
    )
    file
  }
}

fn read_feed(folder: Folder, name: Str) -> SpentFile? {
  var follower = Follower.new(PipePath { folder, feed: name })
  spent = follower.read_all()
  Feeds.end_task()
  if spent is some(file) {
    file.watch(folder) catch e {
      if not Feeds.stopped_names().has(name) { log_stop(name, "{e}") }
      Feeds.stop(name)
    }
  }

  // A stopped feed's pipe is still read, since its writer may be writing to the other pipes too.
  follower.discard()
  spent
}

// All the feeds share a core, so other threads make the calls on this one's files.
fn store_or_stop(folder: Folder, feed: Feed) {
  name = feed.name()
  cores.without_blocking(() => store(folder, feed)) catch failure {
    Inbox.abandon()
    match failure {
      Unreadable(pipe) => log_stop(name, pipe.reason)
      io.Error(cause) => log_stop(name, "{cause}")
      cores.Interrupted(_) => panic("storing is never canceled")
      CopyOwed(owed) => {
        log_stop(name, "{owed.cause}")
        track.replace_with_copy(folder, name)
      }
    }

    // This may end the recording, so it comes last, and the markers go on during a copy.
    Feeds.stop(name)
  }

  Feeds.end_task()
}

fn store(folder: Folder, feed: Feed) {
  match feed {
    :markers => marker_file.store_all(folder)
    :language(language) => intake.store_all(folder, language)
  }
}

fn log_stop(name: Str, reason: LogLine) {
  log_queue.vital("{system.unquoted_line(name)}: stopped: {reason}")
}
