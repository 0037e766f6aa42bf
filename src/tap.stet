// Reads one opening of a pipe or a file into its feed's inbox.
import io
import tasks
import ./inbox { Arrival, Inbox }

// Linux's default limit on the size of a pipe.
const max_pipe_bytes = 1 << 20

// How long a last call goes on reading.
pub const last_call_time = 200ms

pub type Pace =
  | steady     // read while the inbox has room, and wait for room when it has none
  | last_call  // read as much as a pipe can hold, room or not, since there's no later chance

pub type Ending =
  | hung_up      // the writer hung up, or the file ended
  | interrupted  // the task was canceled or out of time, or a last call had read its fill

// A pipe or a file, opened once. What it reads goes into this lane of the inbox.
pub type Tap { file: io.File, lane: Size, position: Size = 0 }

pub fn Tap.new(take file: io.File, lane: Size) -> Tap { Tap { file, lane } }

// Passes on what arrives, up to a hang-up or the file's end.
pub fn Tap.drain(edit self, pace: Pace) -> Ending {
  start = @position
  while may_read_on(pace, @position - start) {
    chunk = @file.next_at(edit @position) catch e {
      if tasks.is_canceled() and e.reason is :canceled | :busy { return :interrupted }
      fail e
    }

    has_hung_up = chunk is none
    Inbox.put(Arrival { lane: @lane, bytes: chunk else [], has_hung_up })
    if has_hung_up { return :hung_up }
  }

  :interrupted
}

fn may_read_on(pace: Pace, bytes_read: Int) -> Bool {
  match pace {
    :steady => inbox.wait_for_room()
    :last_call => bytes_read < max_pipe_bytes
  }
}

// Passes on what's left, even if the task has been canceled.
pub fn Tap.make_last_call(edit self) -> Ending {
  tasks.uncanceled(last_call_time, () => @drain(:last_call))
}

// Tells the inbox that this lane's writer has gone, when the tap is given up before it saw that.
pub fn Tap.hang_up(self) {
  Inbox.put(Arrival { lane: @lane, bytes: [], has_hung_up: true })
}
