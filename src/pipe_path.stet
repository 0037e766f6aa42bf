// Finds and opens whatever has a feed's name in pipes/. Unlike the match's other files, a pipe can
// only be opened by its path, which may have come to lead to another match. So that's checked here.
import cores
import error
import file_details
import io
import system
import tasks
import ./folder { Folder }

// How often to look at what has a feed's name.
pub const look_again = 250ms

pub data PipePath { folder: read Folder, feed: Str }

// By default, a name that comes from data can't open a pipe. The program's limits still keep this
// one inside the folder.
pub fn PipePath.path(self) -> Path {
  path: Path = "{@folder.path}/pipes/{@feed}"
  path.any_links()
}

// Describes the pipe, or whatever is in its place. Fails if the match has left its path.
pub fn PipePath.stat(self) -> io.Stat? {
  on_other_threads(() => {
    fail_if_moved(@folder)
    io.stat(@path())
  })
}

pub data Opened { file: io.File, stat: io.Stat }

// Opens the pipe, or whatever is in its place, as long as that's this match's.
pub fn PipePath.open(self) -> Opened {
  on_other_threads(() => {
    // Even to open another match's pipe would let its writer in.
    fail_if_moved(@folder)
    name = file_details.resolve_inside_text(@folder.path, "pipes/{@feed}", :follow) catch e {
      fail io.error(@path(), e.reason)
    }

    ours = @folder.top.stat(name)
    file = io.open(@path())

    // The path may have led elsewhere for just that moment. But a pipe that has only just taken the
    // name is ours too, and may have let a writer in.
    stat = file.stat()
    if not is_same_file(ours, stat) and not is_same_file(@folder.top.stat(name), stat) {
      fail file.error(:changed)
    }

    Opened { file, stat }
  })
}

// Opens the pipe that `opened` describes once more. Returns none if its name has gone to another.
// If that happens at this very moment, it's the other that's opened and returned.
pub fn PipePath.reopen(self, opened: io.Stat) -> Opened? {
  if not is_same_file(io.stat(@path()), opened) { return none }
  file = io.open(@path())
  stat = file.stat()
  if not stat.is_same_file(opened) { fail_if_moved(@folder) }
  Opened { file, stat }
}

fn fail_if_moved(folder: Folder) {
  if not is_same_file(io.stat(folder.path), folder.top.stat()) {
    fail error.other(
      "{system.unquoted_line(folder.path.display())} is no longer the match that was locked"
    )
  }
}

fn is_same_file(one: io.Stat?, other: io.Stat?) -> Bool {
  one is some(first) and other is some(second) and first.is_same_file(second)
}

// All the feeds share a core. This way, a call that hangs holds up only its own feed.
fn on_other_threads<R: Owned, E>(calls: concurrent fn() -> R fails E) -> R {
  tasks.uncanceled(forever, () => cores.without_blocking(calls))
}
