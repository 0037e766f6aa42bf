// A match's folder: setting it up, opening and locking it, and the names of its files.
import error
import io
import unix
import ./links { Links }
import ./settings { Feed, Language, Settings }
import ./size_limit
import ./timeline { Format }
import ./wav

// The folder is held open, and its files are reached through `top`. So they're still this match's
// after `path` has come to lead elsewhere.
pub type Folder {
  pub readonly path: Path,
  pub readonly top: io.Folder,
  links: Links,
  pub readonly languages: List<Language>,
  pub readonly format: Format,
}

// Sets up a new match in a folder that's missing or empty.
pub fn create(path: Path, wanted: Settings) {
  // Nothing is made for a match that's too large to repair.
  claim before io.Folder.open_or_create(_) {
    wanted.languages.size * wanted.format.max_blocks() <= 200_000_000
  }

  claim before io.Folder.save_new(_, _, _) { io.Folder.open_or_create returned _ }

  if wanted.problem() is some(problem) { fail error.other(problem) }
  if size_limit.problem(wanted) is some(problem) { fail error.other(problem) }
  top = io.Folder.open_or_create(path)
  folder = Folder {
    path,
    top,
    links: Links.new(),
    languages: wanted.languages,
    format: wanted.format,
  }

  _lock = folder.lock()
  if not folder.top.list_names().is_empty() { fail io.error(path, :not_empty) }

  for language in folder.languages {
    folder.top.save_new(folder.track(language), wav.header(folder.format, 0))
    folder.top.save_new(folder.ledger(language), [])
  }

  folder.top.save_new(folder.markers(), [])
  folder.make_pipes()

  // This comes last, so a folder that has settings has all its other files.
  folder.top.save_new(settings.name_in(path), wanted.encode())
}

pub fn open_to_read(path: Path) -> Folder {
  load(path, io.Folder.open_to_read(path) catch e { fail settings_error(path, e) })
}

pub fn open_to_edit(path: Path) -> Folder {
  load(path, io.Folder.open_to_edit(path) catch e { fail settings_error(path, e) })
}

// A folder that can't be opened is reported by its settings, which are what makes it a match.
fn settings_error(path: Path, cause: io.Error) -> io.Error {
  io.error(settings.path_in(path), cause.reason)
}

fn load(path: Path, take top: io.Folder) -> Folder {
  links = Links.find(path, top)
  saved = settings.decode(path, top.read(links.follow(settings.name_in(path))))
  Folder { path, top, links, languages: saved.languages, format: saved.format }
}

// Keeps other writers out. The system releases the lock however this process ends.
pub fn Folder.lock(self) -> io.Lock {
  claim never uses files except [io.Folder.lock]
  claim before io.Folder.lock(locked, _, is_shared) { locked.name == @top.name and not is_shared }

  @top.lock(0s) catch io.Error { reason: :busy, .. } {
    fail error.other("another recorder or recovery is using {@path.display()}")
  }
}

// These are names in `top`.
pub fn Folder.track(self, language: Str) -> Text { @links.follow("{language}.wav") }
pub fn Folder.ledger(self, language: Str) -> Text { @links.follow("{language}.ledger") }
pub fn Folder.markers(self) -> Text { @links.follow("markers.txt") }

pub fn Folder.feeds(self) -> List<Feed> {
  var feeds: List<Feed> = [:markers]
  for language in @languages { feeds.push(:language(language)) }
  feeds
}

// Makes the named pipes that are missing.
pub fn Folder.make_pipes(self) {
  @top.make_folders(@links.follow("pipes"))
  pipes = @top.subfolder(@links.follow("pipes"))
  for feed in @feeds() { make_pipe(pipes, feed.name()) }
}

fn make_pipe(pipes: io.Folder, feed: Str) {
  if FileControl.make_pipe_in(pipes.handle, feed, 0o666) is :failed(reason) and reason != :exists {
    fail pipes.error(feed, reason)
  }
}

// Returns a name that's still free, for bytes that recovery is about to take out of the match.
pub fn Folder.new_unverified_file(self, stem: Str) -> Text {
  claim never uses files except [files.read, io.Folder.make_folders]
  claim if succeeds {
    last io.Folder.exists(_, name) returned false and name == result
  }

  unverified = @links.follow("unverified")
  @top.make_folders(unverified)
  var name = "{unverified}/{stem}.raw", attempt = 1
  while @top.exists(name) {
    attempt += 1
    name = "{unverified}/{stem}~{attempt}.raw"
  }

  name
}
