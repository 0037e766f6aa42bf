// Reads one named pipe, while its writers come and go, and until the last of them has gone if it
// loses its name.
//
// Nothing says outright whether a pipe has a writer, and one without a name can't be opened again.
// So that has to be told from how its taps behave:
// - A new tap waits for a writer. So after each hang-up, the pipe is opened again.
// - A tap that has seen a hang-up doesn't wait: it ends whenever there's no writer. So the latest
//   of those is kept as the spare, and takes over if the pipe loses its name.
// - A pipe that no feed ever opened would have no spare. So the recorder knocks: it opens the pipe
//   as a writer and writes nothing, which gives the first tap a hang-up to see.
import exec
import io
import system
import ./log_queue
import ./pipe_path { Opened, PipePath }
import ./tap { Ending, Pace, Tap }

type State =
  | named    // it has the feed's name, so writers may come and go
  | unnamed  // it has lost that name, but a writer may still hold it
  | over     // it has lost that name, and no writer holds it

pub type Pipe {
  pub readonly lane: Size,
  stat: io.Stat,
  tap: Tap,
  spare: Tap? = none,
  state: State = :named,
  successor: io.File? = none,  // what took its name, if that was opened by mistake
}

// Begins on the pipe that has just been opened at `path`.
pub fn start(path: PipePath, take opened: Opened, lane: Size) -> Pipe {
  knock(path)
  Pipe { lane, stat: opened.stat, tap: Tap.new(take opened.file, lane) }
}

// If the recorder may not write to the pipe, there's no spare until a feed has hung up.
fn knock(path: PipePath) { _ = Exec.open_stream(path.path(), :writes) }

pub fn Pipe.is_same_file(self, found: io.Stat?) -> Bool { found?.is_same_file(@stat) == true }

pub fn Pipe.is_over(self) -> Bool { @state == :over }

// Reads until the pipe is over, or the task is canceled or out of time.
pub fn Pipe.read(edit self, path: PipePath, pace: Pace) {
  while @state != :over and @tap.drain(pace) == :hung_up {
    if @state == :unnamed {
      @state = :over
    } else if take @reopen(path) is some(file) {
      @spare = replace(edit @tap, Tap.new(file, @lane))
    } else {
      // This tap has just seen a hang-up, so the spare needn't take over.
      @lose_name(path.feed)
    }
  }
}

// Returns none if the name no longer leads to this pipe. The feed's next look finds out why.
fn Pipe.reopen(edit self, path: PipePath) -> io.File? {
  opened = try (path.reopen(@stat) catch _ { none })
  if @is_same_file(opened.stat) { return take opened.file }
  @successor = take opened.file
  none
}

// A pipe that was opened by mistake may have let a writer in. So the caller has to keep this open
// until it has opened that pipe itself, or what the writer sends would be lost.
pub fn Pipe.take_successor(edit self) -> io.File? { @successor.take() }

// Notices if the name has gone from this pipe, given what `found` has it now.
pub fn Pipe.check_name(edit self, feed: Str, found: io.Stat?) {
  if @state != :named or @is_same_file(found) { return }
  @lose_name(feed)

  // The newest tap might wait for ever, so it changes places with the spare.
  if edit @spare is some(spare) { swap(edit @tap, edit spare) }
}

fn Pipe.lose_name(edit self, feed: Str) {
  log_queue.vital("{system.unquoted_line(feed)}: its pipe was removed or replaced")
  @state = :unnamed
}

// Reads the other tap of a pipe that's over into the inbox, and returns how that ended, or none if
// there's no other. It's only interrupted if it's still waiting for its first writer, which means
// that the pipe had none when it lost its name.
pub fn Pipe.drain_spare(edit self) -> Ending? {
  edit spare = @spare else return none
  spare.make_last_call()
}

pub fn Pipe.hang_up(self) { @tap.hang_up() }
