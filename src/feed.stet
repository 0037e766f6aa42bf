// Reads a feed's named pipe into its inbox, along with any pipe that takes that one's place.
import error
import io
import system
import tasks
import ./folder { Folder }
import ./inbox { Inbox, Unreadable }
import ./log_queue
import ./pipe { Pipe }
import ./pipe_path { Opened, PipePath }
import ./tap { Pace, Tap }

// How often to look at what has the pipe's name.
const look_again = 250ms

// The pipes of one feed that are open. There's only more than one while a writer holds an old one.
pub type Source { pipes: List<Pipe> = [] }

pub fn Source.new() -> Source { Source {} }

// Reads until the task is canceled or the feed fails, and then closes the inbox. A regular file in
// place of the pipe is read once, to its end, and is returned.
pub fn Source.read_all(edit self, path: PipePath) -> SpentFile? {
  var failure: Unreadable? = none
  spent = {
    if take @follow_pipes(path) is some(opened) { read_once(path.feed, opened) } else { none }
  } catch e {
    failure = Unreadable { reason: "{e}" }
    none
  }

  for pipe in @pipes { pipe.hang_up() }
  Inbox.close(failure)
  spent
}

// Throws away all that arrives through the feed's pipes, until the task is canceled. The inbox has
// to be closed.
pub fn Source.discard(edit self, path: PipePath) {
  while not tasks.is_canceled() {
    // The feed has stopped already, so another failure is no news.
    _ = @look(path) catch _ { none }
    has_failed = {
      @read_pipes(path, :steady)
      false
    } catch _ {
      true
    }

    if has_failed or @pipes.is_empty() { _ = tasks.sleep(look_again) }
  }
}

// Reads the pipes until the task is canceled, or until something else is all that's left to read.
fn Source.follow_pipes(edit self, path: PipePath) -> Opened? {
  while not tasks.is_canceled() {
    if take @look(path) is some(opened) { return opened }
    @read_pipes(path, :steady)
  }

  // As far as the feed knows, what's still in a pipe has been delivered.
  if take @look(path) is some(opened) { return opened }
  tasks.uncanceled(forever, () => @read_pipes(path, :last_call))
  @look(path)
}

// Reads until it's time for another look.
fn Source.read_pipes(edit self, path: PipePath, pace: Pace) {
  tasks.limit_waits(if pace == :last_call { tap.last_call_time } else { look_again }, () => {
    tasks.each(edit @pipes, (_, pipe) => pipe.read(path, pace))
  })
}

// Brings the pipes up to date with what has the feed's name. If that isn't a pipe, it's opened and
// returned once no pipe is left.
fn Source.look(edit self, path: PipePath) -> Opened? {
  // A name that can't be looked up fails when it's opened, after any writer that's left has hung
  // up.
  found = path.stat() catch io.Error(_) { none }
  var was_idle = false
  for edit pipe in @pipes {
    pipe.check_name(path.feed, found)
    if pipe.is_over() and found?.kind == :file and pipe.drain_spare() == :interrupted {
      was_idle = true
    }
  }

  @pipes.retain(pipe => not pipe.is_over())
  is_new_pipe = found?.kind == :pipe and not @pipes.any(pipe => pipe.is_same_file(found))
  if not is_new_pipe and not @pipes.is_empty() { return none }
  if was_idle {
    fail error.other("a regular file has taken its pipe's place")
  }

  opened = path.open()
  if opened.stat.kind != :pipe {
    return if @pipes.is_empty() { opened } else { none }
  }

  var lane = 0
  while @pipes.any(pipe => pipe.lane == lane) { lane += 1 }
  @pipes.push(pipe.start(path, opened, lane))
  none
}

// A file that has been read in place of a feed's pipe, and what it was like then.
pub data SpentFile { name: Text, stat: io.Stat }

fn read_once(name: Str, take opened: Opened) -> SpentFile {
  log_queue.vital("{system.unquoted_line(name)}: not a pipe, so it's read once")
  var tap = Tap.new(take opened.file, lane: 0)
  if tap.drain(:steady) == :interrupted and tap.make_last_call() == :interrupted { tap.hang_up() }
  SpentFile { name, stat: opened.stat }
}

// Fails if the file has changed, since what its feed has sent meanwhile is never recorded.
pub fn SpentFile.check(self, folder: Folder) {
  if PipePath { folder, feed: @name }.stat() != @stat {
    fail error.other("its file has changed since it was read")
  }
}

// Checks the file until the task is canceled.
pub fn SpentFile.watch(self, folder: Folder) {
  while tasks.sleep(look_again) is :woke { @check(folder) }
}
