// Reads a feed's named pipe. One task reads and another stores, so a slow sync doesn't hold up the
// feed, and all that arrives during one sync shares the next.
import io
import queue
import tasks
import ./folder { Folder }

// A read is at most 64 KB. When this many are waiting for the disk, the feed has to wait too.
const max_waiting_reads = 256

// Linux's default limit on the size of a pipe.
const max_pipe_bytes = 1 << 20

// How long a recorder that's stopping goes on reading, to empty the pipe.
const last_call = 200ms

// How often to look for a pipe that has gone.
const look_again = 100ms

type Piece = bytes(List<u8>) | hang_up | failure(Unreadable)

// Bytes from one writer, and whether it hung up after them.
pub data Arrival { bytes: List<u8>, has_hung_up: Bool = false }

// Why no more can be taken from a feed's pipe.
pub data Unreadable { reason: LogLine }

type Source { is_pipe: Bool, reader: io.Reader }

fn Source.open(folder: Folder, name: Str) -> Source {
  file = folder.open_pipe(name)
  Source { is_pipe: file.stat().kind == :pipe, reader: file.into_reader() }
}

// Calls `store` with a function that waits for what arrives next in the pipe. That returns none
// once the task has been canceled, and if the pipe fails, it fails after returning all that came
// before. Writers may come and go. A regular file in place of the pipe is read once, to its end.
//
// If `store` fails, `stop` is told why, and from then on what arrives is read and thrown away.
pub fn follow<E>(
  folder: Folder,
  name: Str,
  store: fn(fn() -> Arrival? fails Unreadable) fails E,
  stop: fn(E),
) {
  queue.Queue<Piece>.new(max_waiting_reads).with_handle(pieces => {
    _ = tasks.all(
      // What has left the pipe can't be put back, so it's stored even after a cancel.
      () => tasks.uncanceled(forever, () => {
        store(() => next_arrival(pieces)) catch e {
          queue.close(pieces)
          stop(e)
        }
      }),
      () => {
        // A closed queue drops what's put in it, without waiting.
        read_all(folder, name, piece => {
          _ = tasks.uncanceled(forever, () => queue.put(pieces, piece))
        })

        queue.close(pieces)
      },
    )
  })
}

// Throws away all that arrives through any pipe that's put in this one's place, until the task is
// canceled.
pub fn discard(folder: Folder, name: Str) {
  while tasks.sleep(look_again) is :woke {
    // The feed has stopped already, so another failure is no news.
    if (folder.stat_pipe(name)?.kind == :pipe) catch _ { false } {
      read_all(folder, name, _ => {})
    }
  }
}

// Waits for a piece, and joins it to those that are waiting behind it.
fn next_arrival(pieces: fn(take queue.Request<Piece>) -> queue.Response<Piece>) -> Arrival? {
  if not queue.wait_for_item(pieces) { return none }

  var bytes = List<u8>()
  for _ in 0..max_waiting_reads {
    match queue.try_pop(pieces) {
      :ok(:bytes(more)) => bytes.extend(more)
      :ok(:hang_up) => return Arrival { bytes, has_hung_up: true }
      :ok(:failure(e)) => fail e  // This follows a hang-up, so no bytes are left behind.
      :not_yet | :done => break
    }
  }

  Arrival { bytes }
}

fn read_all(folder: Folder, name: Str, put: fn(take Piece)) {
  var leftovers = List<Piece>(), size = 0
  {
    var source = Source.open(folder, name)
    while not tasks.is_canceled() and source.next(folder, name) is some(piece) { put(piece) }

    // As far as the feed knows, what's still in the pipe has been delivered.
    tasks.uncanceled(last_call, () => {
      while size < max_pipe_bytes and source.next(folder, name) is some(piece) {
        if piece is :bytes(bytes) { size += bytes.size }
        leftovers.push(piece)
      }
    })

    leftovers.push(:hang_up)
  } catch e {
    leftovers.append([:hang_up, :failure(Unreadable { reason: "{e}" })])
  }

  for piece in take leftovers { put(piece) }
}

// Waits for the next piece. Returns none at a file's end, or if the task is canceled or out of
// time.
fn Source.next(edit self, folder: Folder, name: Str) -> Piece? {
  chunk = @reader.next() catch e {
    if tasks.is_canceled() and e.reason is :canceled | :busy { return none }
    fail e
  }

  if take chunk is some(bytes) { return :bytes(bytes) }
  if not @is_pipe { return none }

  // The new reader opens before the old one closes, so the next writer never finds the pipe closed.
  self = Source.open(folder, name)
  :hang_up
}
