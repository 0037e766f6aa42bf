// Reads a feed's named pipe. One task reads and another stores, so a slow sync doesn't hold up the
// feed, and all that arrives during one sync shares the next.
import io
import queue
import tasks

// A read is at most 64 KB. When this many are waiting for the disk, the feed has to wait too.
const max_waiting_reads = 256

// Linux's default limit on the size of a pipe.
const max_pipe_bytes = 1 << 20

// How long a recorder that's stopping goes on reading, to empty the pipe.
const last_call = 200ms

type Piece = bytes(List<u8>) | hang_up

type Source { path: Path, is_pipe: Bool, reader: io.Reader }

fn Source.open(path: Path) -> Source {
  Source { path, is_pipe: io.stat(path)?.kind == :pipe, reader: io.reader(path) }
}

// Passes all that arrives at `path` to `store`, until the task is canceled. Writers may come and
// go, and `store` is told when one has hung up after the bytes that it's given. A regular file in
// place of the pipe is read once, to its end.
pub fn follow<E>(path: Path, store: fn([u8], Bool) fails E | io.Error) {
  queue.Queue<Piece>.new(max_waiting_reads).with_handle(pieces => {
    _ = tasks.all(
      () => {
        // What has left the pipe can't be put back, so it's stored even after a cancel.
        tasks.uncanceled(forever, () => {
          while queue.pop_many(pieces, max_waiting_reads) is :ok(batch) { pass_on(batch, store) }
        }) catch e {
          queue.close(pieces)
          fail e
        }
      },
      () => {
        read_all(path, piece => tasks.uncanceled(forever, () => queue.put(pieces, piece))) catch e {
          queue.close(pieces)
          fail e
        }

        queue.close(pieces)
      },
    )
  })
}

fn pass_on<E>(batch: [Piece], store: fn([u8], Bool) fails E) {
  var joined = List<u8>()
  for piece in batch {
    match piece {
      :bytes(bytes) => joined.extend(bytes)
      :hang_up => {
        store(joined, true)
        joined.clear()
      }
    }
  }

  if not joined.is_empty() { store(joined, false) }
}

// `put` returns false once storing has failed.
fn read_all(path: Path, put: fn(take Piece) -> Bool) {
  var source = Source.open(path)
  while not tasks.is_canceled() and source.next() is some(piece) {
    if not put(piece) { return }
  }

  // As far as the feed knows, what's still in the pipe has been delivered.
  var leftovers = List<Piece>(), size = 0
  tasks.uncanceled(last_call, () => {
    while size < max_pipe_bytes and source.next() is some(piece) {
      if piece is :bytes(bytes) { size += bytes.size }
      leftovers.push(piece)
    }
  })

  leftovers.push(:hang_up)
  for piece in take leftovers {
    if not put(piece) { return }
  }
}

// Waits for the next piece. Returns none at a file's end, or if the task is canceled or out of
// time.
fn Source.next(edit self) -> Piece? {
  chunk = @reader.next() catch e {
    if tasks.is_canceled() and e.reason is :canceled | :busy { return none }
    fail e
  }

  if take chunk is some(bytes) { return :bytes(bytes) }
  if not @is_pipe { return none }

  // The new reader opens before the old one closes, so the next writer never finds the pipe closed.
  self = Source.open(@path)
  :hang_up
}
