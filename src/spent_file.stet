// A regular file in place of a feed's pipe is read once. What's sent to it after that is never
// recorded, so it's watched for changes.
import error
import io
import system
import tasks
import ./folder { Folder }
import ./log_queue
import ./pipe_path { Opened, PipePath }
import ./tap { Tap }

// A file that has been read, and what it was like then.
pub type SpentFile { pub readonly feed: Text, stat: io.Stat }

// Reads the file into the feed's inbox.
pub fn read_once(feed: Str, take opened: Opened) -> SpentFile {
  log_queue.vital("{system.unquoted_line(feed)}: not a pipe, so it's read once")
  var tap = Tap.new(take opened.file, lane: 0)
  if tap.drain(:steady) == :interrupted and tap.make_last_call() == :interrupted { tap.hang_up() }
  SpentFile { feed, stat: opened.stat }
}

// Fails if the file has changed.
pub fn SpentFile.check(self, folder: Folder) {
  path = PipePath { folder, feed: @feed }
  if path.stat() != @stat { fail error.other("its file has changed since it was read") }
}

// Checks the file until the task is canceled.
pub fn SpentFile.watch(self, folder: Folder) {
  while tasks.sleep(pipe_path.look_again) is :woke { @check(folder) }
}
