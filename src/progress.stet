// Keeps track of each feed through one run of `record`. A feed *stops* when a failure means that no
// more of it can be stored. It *ends* when its reading and its storing are both done.
import error
import system
import tasks
import ./folder { Folder }
import ./settings { Language }

// Waits until every feed has ended or every language has stopped, or until the task is canceled.
pub fn wait_until_over() { _ = changed.wait_until(forever, () => Feeds.is_over()) }

// Names the feeds in the order in which they stopped.
pub fn fail_if_any_stopped() {
  claim if succeeds {
    last Feeds.stopped_names() returned names and names.is_empty()
  }

  stopped = Feeds.stopped_names()
  if not stopped.is_empty() {
    fail error.other("feeds that failed: {system.unquoted_line(stopped.join(", "))}")
  }
}

pub shared port Feeds = Progress {
  note_stop,
  end_reading,
  end_storing,
  is_over,
  has_stopped,
  stopped_names,
}

const changed = tasks.Notify.new()

pub type Progress {
  languages: List<Language>,
  reading: Set<Text>,
  storing: Set<Text>,
  stopped: List<Text> = [],
}
  // A stop is never forgotten.
  claim every method {
    every name in old @stopped { @stopped.has(name) }
  }

pub fn Progress.new(folder: Folder) -> Progress {
  names = Set.of(folder.feeds().map(feed => copy feed.name()))
  Progress { languages: folder.languages, reading: names, storing: names }
}

fn Progress.note_stop(edit self, name: Str) {
  claim @stopped.has(name)

  if not @stopped.has(name) { @stopped.push(name) }
  changed.wake_all()
}

fn Progress.end_reading(edit self, name: Str) {
  _ = @reading.swap_remove(name)
  changed.wake_all()
}

fn Progress.end_storing(edit self, name: Str) {
  _ = @storing.swap_remove(name)
  changed.wake_all()
}

fn Progress.is_over(self) -> Bool {
  have_all_ended = @reading.is_empty() and @storing.is_empty()
  have_all_ended or @languages.all(language => @has_stopped(language))
}

fn Progress.has_stopped(self, name: Str) -> Bool { @stopped.has(name) }

fn Progress.stopped_names(self) -> List<Text> {
  claim result == @stopped

  @stopped
}
