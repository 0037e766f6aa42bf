// Follows a feed's name from one pipe to the next, and reads them all into its inbox. It takes
// turns at looking at what has the name, and reading until it's time for another look.
import error
import io
import tasks
import ./inbox { Inbox, Unreadable }
import ./pipe { Pipe }
import ./pipe_path { Opened, PipePath, look_again }
import ./spent_file { SpentFile }
import ./tap { Pace }

// There's only more than one pipe while a writer holds an old one.
pub type Follower { path: PipePath, pipes: List<Pipe> = [] }

pub fn Follower.new(path: PipePath) -> Follower { Follower { path } }

// Reads until the task is canceled or the feed fails, and then closes the inbox. A regular file in
// place of the pipe is read once, to its end, and is returned.
pub fn Follower.read_all(edit self) -> SpentFile? {
  var failure: Unreadable? = none
  spent = {
    if take @follow_pipes() is some(file) { spent_file.read_once(@path.feed, file) } else { none }
  } catch e {
    failure = Unreadable { reason: "{e}" }
    none
  }

  for pipe in @pipes { pipe.hang_up() }
  Inbox.close(failure)
  spent
}

// Throws away all that arrives through the feed's pipes, until the task is canceled. The inbox has
// to be closed.
pub fn Follower.discard(edit self) {
  while not tasks.is_canceled() {
    // The feed has stopped already, so another failure is no news.
    _ = @look() catch _ { none }
    has_failed = {
      @read_pipes(:steady)
      false
    } catch _ {
      true
    }

    if has_failed or @pipes.is_empty() { _ = tasks.sleep(look_again) }
  }
}

// Reads the pipes until the task is canceled, or until something else is all that's left to read.
fn Follower.follow_pipes(edit self) -> Opened? {
  while not tasks.is_canceled() {
    if take @look() is some(file) { return file }
    @read_pipes(:steady)
  }

  // As far as the feed knows, what's still in a pipe has been delivered.
  if take @look() is some(file) { return file }
  tasks.uncanceled(forever, () => @read_pipes(:last_call))
  @look()
}

// Reads until it's time for another look.
fn Follower.read_pipes(edit self, pace: Pace) {
  time = match pace {
    :steady => look_again
    :last_call => tap.last_call_time
  }

  tasks.limit_waits(time, () => tasks.each(edit @pipes, (_, pipe) => pipe.read(@path, pace)))
}

// Brings the pipes up to date with what has the feed's name. If that isn't a pipe, it's opened and
// returned once no pipe is left.
fn Follower.look(edit self) -> Opened? {
  // These close as this returns, once what has the name has been opened for good.
  _held_open = @take_successors()

  // A name that can't be looked up fails when it's opened, after any writer that's left has hung
  // up.
  found = @path.stat() catch io.Error(_) { none }
  succession = @close_finished_pipes(found)
  for edit pipe in @pipes { pipe.check_name(@path.feed, found) }

  if not @should_open(found) { return none }
  if succession == :refused {
    fail error.other("a regular file has taken its pipe's place")
  }

  @open()
}

fn Follower.take_successors(edit self) -> List<io.File> {
  var files = List<io.File>()
  for edit pipe in @pipes {
    if take pipe.take_successor() is some(file) { files.push(file) }
  }

  files
}

// Whether what has the feed's name may take over from the pipes that have just been closed.
type Succession = allowed | refused

// A regular file only takes over from a pipe whose writer hung up. If the pipe was idle, the file
// is most likely one that a feed's `>` has made, and is still writing.
fn Follower.close_finished_pipes(edit self, found: io.Stat?) -> Succession {
  var succession = Succession.allowed
  for edit pipe in @pipes {
    if pipe.is_over() and found?.kind == :file and pipe.drain_spare() == :interrupted {
      succession = :refused
    }
  }

  @pipes.retain(pipe => not pipe.is_over())
  succession
}

// A new pipe is opened at once. Anything else waits until the old pipes' writers have gone.
fn Follower.should_open(self, found: io.Stat?) -> Bool {
  is_new_pipe = found?.kind == :pipe and not @pipes.any(pipe => pipe.is_same_file(found))
  is_new_pipe or @pipes.is_empty()
}

// Opens what has the feed's name. A pipe joins the others, and anything else is returned if it's
// all that there is to read.
fn Follower.open(edit self) -> Opened? {
  opened = @path.open()
  if opened.stat.kind == :pipe {
    @pipes.push(pipe.start(@path, opened, @free_lane()))
    return none
  }

  if @pipes.is_empty() { opened } else { none }
}

fn Follower.free_lane(self) -> Size {
  var lane = 0
  while @pipes.any(pipe => pipe.lane == lane) { lane += 1 }
  lane
}
