// Reads a feed's named pipe into its inbox, along with any pipe that takes that one's place.
import error
import io
import system
import tasks
import ./folder { Folder }
import ./inbox { Arrival, Inbox, Unreadable }
import ./log_queue
import ./pipe_path { Opened, PipePath }

// Linux's default limit on the size of a pipe.
const max_pipe_bytes = 1 << 20

// How long a recorder that's stopping goes on reading, to empty the pipe.
const last_call = 200ms

// How often to look at what has the pipe's name.
const look_again = 250ms

// A pipe or a file, opened once.
type Tap { file: io.File, position: Size = 0 }

// Passes on what arrives, up to a hang-up or the file's end, and returns whether it got that far.
// It gives up if the task is canceled or out of time.
fn Tap.drain(edit self, lane: Size, is_last_call: Bool) -> Bool {
  start = @position
  while if is_last_call { @position - start < max_pipe_bytes } else { inbox.wait_for_room() } {
    chunk = @file.next_at(edit @position) catch e {
      if tasks.is_canceled() and e.reason is :canceled | :busy { return false }
      fail e
    }

    has_hung_up = chunk is none
    Inbox.put(Arrival { lane, bytes: chunk else [], has_hung_up })
    if has_hung_up { return true }
  }

  false
}

type State =
  | named    // it has the feed's name, so writers may come and go
  | unnamed  // it has lost that name, but a writer may still hold it
  | over

// A new tap waits for a writer. One that has seen a hang-up doesn't: it ends whenever there's none.
// So the last of those is kept as a spare, since nothing else can tell if a pipe is still held.
type Pipe { lane: Size, stat: io.Stat, tap: Tap, spare: Tap? = none, state: State = :named }

fn Pipe.is_file(self, found: io.Stat?) -> Bool { found?.is_same_file(@stat) == true }

// Reads until the pipe is over, or the task is canceled or out of time.
fn Pipe.read(edit self, path: PipePath, is_last_call: Bool) {
  while @state != :over and @tap.drain(@lane, is_last_call) {
    if @state == :unnamed {
      @state = :over
    } else if take reopen(path, @stat) is some(file) {
      @spare = replace(edit @tap, Tap { file })
    } else {
      @lose_name(path.feed)
    }
  }
}

// Returns none if the name no longer leads to this pipe. `Source.look` then finds out why.
fn reopen(path: PipePath, pipe: io.Stat) -> io.File? {
  path.reopen(pipe) catch _ { none }
}

fn Pipe.lose_name(edit self, name: Str) {
  log_queue.vital("{system.unquoted_line(name)}: its pipe was removed or replaced")
  @state = :unnamed
}

// Whether a pipe that's over had no writer when it lost its name, so that its newest tap still
// waits.
fn Pipe.was_idle(edit self) -> Bool {
  edit spare = @spare else return false
  not tasks.uncanceled(last_call, () => spare.drain(@lane, true))
}

// The pipes of one feed that are open. There's only more than one while a writer holds an old one.
pub type Source { pipes: List<Pipe> = [] }

pub fn Source.new() -> Source { Source {} }

// Reads until the task is canceled or the feed fails, and then closes the inbox. A regular file in
// place of the pipe is read once, to its end, and is returned.
pub fn Source.read_all(edit self, path: PipePath) -> SpentFile? {
  var failure: Unreadable? = none
  spent = {
    if take @follow_pipes(path) is some(opened) { read_once(path.feed, opened) } else { none }
  } catch e {
    failure = Unreadable { reason: "{e}" }
    none
  }

  for pipe in @pipes {
    Inbox.put(Arrival { lane: pipe.lane, bytes: [], has_hung_up: true })
  }

  Inbox.close(failure)
  spent
}

// Throws away all that arrives through the feed's pipes, until the task is canceled. The inbox has
// to be closed.
pub fn Source.discard(edit self, path: PipePath) {
  while not tasks.is_canceled() {
    // The feed has stopped already, so another failure is no news.
    _ = @look(path) catch _ { none }
    has_failed = {
      @read_pipes(path, false)
      false
    } catch _ {
      true
    }

    if has_failed or @pipes.is_empty() { _ = tasks.sleep(look_again) }
  }
}

// Reads the pipes until the task is canceled, or until something else is all that's left to read.
fn Source.follow_pipes(edit self, path: PipePath) -> Opened? {
  while not tasks.is_canceled() {
    if take @look(path) is some(opened) { return opened }
    @read_pipes(path, false)
  }

  // As far as the feed knows, what's still in a pipe has been delivered.
  if take @look(path) is some(opened) { return opened }
  tasks.uncanceled(forever, () => @read_pipes(path, true))
  @look(path)
}

// Reads until it's time for another look.
fn Source.read_pipes(edit self, path: PipePath, is_last_call: Bool) {
  tasks.limit_waits(if is_last_call { last_call } else { look_again }, () => {
    tasks.each(edit @pipes, (_, pipe) => pipe.read(path, is_last_call))
  })
}

// Brings the pipes up to date with what has the feed's name. If that isn't a pipe, it's opened and
// returned once no pipe is left.
fn Source.look(edit self, path: PipePath) -> Opened? {
  // A name that can't be looked up fails when it's opened, after any writer that's left has hung
  // up.
  found = path.stat() catch io.Error(_) { none }
  var was_idle = false
  for edit pipe in @pipes {
    if pipe.state == :named and not pipe.is_file(found) {
      pipe.lose_name(path.feed)
      if edit pipe.spare is some(spare) { swap(edit pipe.tap, edit spare) }
    } else if pipe.state == :over and found?.kind == :file and pipe.was_idle() {
      was_idle = true
    }
  }

  @pipes.retain(pipe => pipe.state != :over)
  is_new_pipe = found?.kind == :pipe and not @pipes.any(pipe => pipe.is_file(found))
  if not is_new_pipe and not @pipes.is_empty() { return none }
  if was_idle {
    fail error.other("a regular file has taken its pipe's place")
  }

  opened = path.open()
  if opened.stat.kind != :pipe {
    return if @pipes.is_empty() { opened } else { none }
  }

  // This gives the first tap a hang-up to see, even if no feed ever comes.
  path.knock()
  var lane = 0
  while @pipes.any(pipe => pipe.lane == lane) { lane += 1 }
  @pipes.push(Pipe { lane, stat: opened.stat, tap: Tap { file: take opened.file } })
  none
}

// A file that has been read in place of a feed's pipe, and what it was like then.
pub data SpentFile { name: Text, stat: io.Stat }

fn read_once(name: Str, take opened: Opened) -> SpentFile {
  log_queue.vital("{system.unquoted_line(name)}: not a pipe, so it's read once")
  var tap = Tap { file: take opened.file }
  if not tap.drain(0, false) and not tasks.uncanceled(last_call, () => tap.drain(0, true)) {
    Inbox.put(Arrival { lane: 0, bytes: [], has_hung_up: true })
  }

  SpentFile { name, stat: opened.stat }
}

// Fails if the file has changed, since what its feed has sent meanwhile is never recorded.
pub fn SpentFile.check(self, folder: Folder) {
  if PipePath { folder, feed: @name }.stat() != @stat {
    fail error.other("its file has changed since it was read")
  }
}

// Checks the file until the task is canceled.
pub fn SpentFile.watch(self, folder: Folder) {
  while tasks.sleep(look_again) is :woke { @check(folder) }
}
