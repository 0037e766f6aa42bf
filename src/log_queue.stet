// Keeps the recorder from waiting for its log. Lines go into a queue, and a task of its own writes
// them as fast as they're read.
import logging
import net
import system
import tasks

// The room for lines that can't be written yet.
const max_waiting_bytes = 1 << 20

// How long `flush` waits for the log's reader.
const patience = 1500ms

// Logs a line that's never dropped for lack of room. Nothing that a feed sends may cause more than
// a few of these.
pub fn vital(line: LogLine) { logging.line(:error, line) }

// Logs a line and gives the writer a turn, so that a long loop can't overflow a log that keeps up.
pub fn one_of_many(line: LogLine) {
  Log.line(line)
  _ = tasks.sleep(0s)
}

// Waits a little for the queue to be written, and returns whether it was.
pub fn flush() -> Bool { changed.wait_until(patience, () => Backlog.is_empty()) }

// Sends the log to the queue. It has to be provided around `write_during`.
pub data Queued {}

pub Queued is Log {
  forward is_enabled

  fn line(self, line: LogLine) { Backlog.add(Line { text: "{line}\n", is_vital: false }) }

  fn record(self, record: system.LogRecord) {
    Backlog.add(Line { text: "{record}\n", is_vital: record.level == :error })
  }
}

// Writes the queue to `stream` while `work` runs, and for a short time after it.
pub fn write_during(stream: net.ConnId, work: fn() -> u8) -> u8 {
  tasks.cancel_when(
    () => {
      exit_code = work()

      // A slow reader still gets the vital lines, and the count of the others.
      if not flush() {
        Backlog.drop_all_but_vital()
        _ = flush()
      }

      exit_code
    },
    () => write_lines(stream),
  )
}

fn write_lines(stream: net.ConnId) {
  while changed.wait_for_item(() => Backlog.first()) is :ok(text) {
    if Net.write(stream, text) is :sent {
      Backlog.remove_first()
    } else {
      // A full disk may get room, and a named pipe a new reader.
      _ = tasks.sleep(100ms)
    }
  }
}

locked port Backlog = Lines { add, first, remove_first, drop_all_but_vital, is_empty }

default Backlog = Lines { room: max_waiting_bytes }

const changed = tasks.Notify.new()

type Line { text: Text, is_vital: Bool }

fn Line.cost(self) -> Size {
  if @is_vital { 0 } else { @text.size }
}

// The first line is the one that's being written.
type Lines { room: Int, waiting: Deque<Line> = Deque(), dropped: Int = 0 }

// Once a line is dropped, so are the next, until the reader has caught up. That leaves one gap.
fn Lines.add(edit self, take line: Line) {
  if line.is_vital or (@dropped == 0 and @room > 0) {
    @room -= line.cost()
    @waiting.push_back(line)
    changed.wake_all()
  } else {
    @dropped += 1
  }
}

fn Lines.first(self) -> Text? { @waiting.first()?.text }

fn Lines.is_empty(self) -> Bool { @waiting.is_empty() }

fn Lines.remove_first(edit self) {
  written = @waiting.pop_front() else panic("a line waits until it has been written")
  @room += written.cost()
  if @waiting.is_empty() and @dropped > 0 {
    noun = if @dropped == 1 { "line" } else { "lines" }
    text = "log: dropped {@dropped} {noun} that couldn't be written in time\n"
    @waiting.push_back(Line { text, is_vital: true })
    @dropped = 0
  }

  changed.wake_all()
}

fn Lines.drop_all_but_vital(edit self) {
  for index, line in replace(edit @waiting, Deque()) {
    if index == 0 or line.is_vital {
      @waiting.push_back(line)
    } else {
      @room += line.cost()
      @dropped += 1
    }
  }
}
