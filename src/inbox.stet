// Holds what has been read from one feed, until it's stored. The reader doesn't wait for the disk,
// and all that arrives during one sync shares the next, however many writers it came from.
import tasks

// When this much is waiting for the disk, the feed has to wait too.
const max_waiting_bytes = 16 << 20

// Bytes from one writer, and whether it hung up after them. Pipes that a feed has open at the same
// time have different lanes, counted from 0, so that their bytes aren't mixed.
pub data Arrival { lane: Size, bytes: List<u8>, has_hung_up: Bool = false }

// Why no more can be taken from a feed's pipe.
pub data Unreadable { reason: LogLine }

// Waits until there's room for more. Returns false if the task is canceled or out of time.
pub fn wait_for_room() -> Bool {
  Inbox.changed().wait_until(forever, () => Inbox.has_room()) and not tasks.is_canceled()
}

// Waits for an arrival, and returns all that are waiting. After the last of them it returns none,
// or fails if the pipe did.
pub fn next() -> List<Arrival>? {
  _ = Inbox.changed().wait_until(forever, () => Inbox.has_news())
  arrivals = Inbox.remove_all()
  if not arrivals.is_empty() { return arrivals }
  if Inbox.failure() is some(failure) { fail failure }
  none
}

pub locked port Inbox = Waiting {
  put,
  close,
  abandon,
  remove_all,
  has_room,
  has_news,
  failure,
  changed,
}

pub type Waiting {
  arrivals: List<Arrival> = [],
  size: Int = 0,
  is_closed: Bool = false,
  unreadable: Unreadable? = none,
  notify: tasks.Notify,
}

pub fn Waiting.new() -> Waiting { Waiting { notify: tasks.Notify.new() } }

// This never waits. Once the inbox is closed, it throws the arrival away.
fn Waiting.put(edit self, take arrival: Arrival) {
  if @is_closed { return }
  @size += arrival.bytes.size
  if edit @arrivals.last() is some(last)
      and last.lane == arrival.lane
      and (not last.has_hung_up or arrival.bytes.is_empty()) {
    last.bytes.extend(arrival.bytes)
    last.has_hung_up = last.has_hung_up or arrival.has_hung_up
  } else {
    @arrivals.push(arrival)
  }

  @notify.wake_all()
}

// Says that no more will come, and why if that's a failure. What's waiting is still stored.
fn Waiting.close(edit self, take failure: Unreadable?) {
  if @is_closed { return }
  (@is_closed, @unreadable) = (true, failure)
  @notify.wake_all()
}

// Says that no more can be stored.
fn Waiting.abandon(edit self) {
  @close(none)
  _ = @remove_all()
}

fn Waiting.remove_all(edit self) -> List<Arrival> {
  @size = 0
  @notify.wake_all()
  replace(edit @arrivals, [])
}

fn Waiting.has_room(self) -> Bool { @is_closed or @size < max_waiting_bytes }
fn Waiting.has_news(self) -> Bool { @is_closed or not @arrivals.is_empty() }
fn Waiting.failure(self) -> Unreadable? { @unreadable }
fn Waiting.changed(self) -> tasks.Notify { @notify }
