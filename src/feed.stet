// Reads a feed's named pipe into its inbox.
import io
import tasks
import ./folder { Folder }
import ./inbox { Arrival, Inbox, Unreadable }

// Linux's default limit on the size of a pipe.
const max_pipe_bytes = 1 << 20

// How long a recorder that's stopping goes on reading, to empty the pipe.
const last_call = 200ms

// How often to look for a pipe that has gone.
const look_again = 100ms

type Source { is_pipe: Bool, reader: io.Reader }

fn Source.open(folder: Folder, name: Str) -> Source {
  file = folder.open_pipe(name)
  Source { is_pipe: file.stat().kind == :pipe, reader: file.into_reader() }
}

// Reads until the task is canceled or the pipe fails, and then closes the inbox. Writers may come
// and go. A regular file in place of the pipe is read once, to its end.
pub fn read_all(folder: Folder, name: Str) {
  failure: Unreadable? = {
    var source = Source.open(folder, name), size = 0
    while not tasks.is_canceled() and source.next(folder, name) is some(arrival) {
      Inbox.put(arrival)
      inbox.wait_for_room()
    }

    // As far as the feed knows, what's still in the pipe has been delivered.
    tasks.uncanceled(last_call, () => {
      while size < max_pipe_bytes and source.next(folder, name) is some(arrival) {
        size += arrival.bytes.size
        Inbox.put(arrival)
      }
    })

    none
  } catch e {
    Unreadable { reason: "{e}" }
  }

  Inbox.put(Arrival { bytes: [], has_hung_up: true })
  Inbox.close(failure)
}

// Throws away all that arrives through any pipe that's put in this one's place, until the task is
// canceled. The inbox has to be closed.
pub fn discard(folder: Folder, name: Str) {
  while tasks.sleep(look_again) is :woke {
    // The feed has stopped already, so another failure is no news.
    if (folder.stat_pipe(name)?.kind == :pipe) catch _ { false } { read_all(folder, name) }
  }
}

// Waits for the next arrival. Returns none at a file's end, or if the task is canceled or out of
// time.
fn Source.next(edit self, folder: Folder, name: Str) -> Arrival? {
  chunk = @reader.next() catch e {
    if tasks.is_canceled() and e.reason is :canceled | :busy { return none }
    fail e
  }

  if take chunk is some(bytes) { return Arrival { bytes } }
  if not @is_pipe { return none }

  // The new reader opens before the old one closes, so the next writer never finds the pipe closed.
  self = Source.open(folder, name)
  Arrival { bytes: [], has_hung_up: true }
}
