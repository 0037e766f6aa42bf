// A match's folder: its settings, and where each of its files is.
import crc
import error
import file_details
import io
import json { Json }
import system
import unix
import ./timeline { Format }
import ./wav

// A language names its files and its pipe.
pub type Language = Text
  where is_language(it), "has to be lower-case letters, digits and dashes, and not `markers`"

fn is_language(name: Str) -> Bool {
  name != markers_feed
    and not name.is_empty()
    and name.bytes.all(byte => byte is 'a'..='z' | '0'..='9' | '-')
}

// What comes through one of the match's pipes.
pub type Feed = markers | language(Language)

const markers_feed = "markers"

// This names its pipe, and its lines in the log.
pub fn Feed.name(self) -> Str {
  match self {
    :markers => markers_feed
    :language(language) => language
  }
}

pub data Settings {
  languages: List<Language>,
  format: Format,
  format_checksum: u32? = none,  // `create` adds this, but older matches have none
}

pub Settings is Json { is_saved = true }

// Under another format no block would verify, and a recovery would silence the whole match. The
// match's length is left out, since changing that moves no sample.
fn checksum(format: Format) -> u32 {
  crc.crc32(0, "{format.rate} {format.channels} {format.bits} {format.block_samples}")
}

// Returns why a match can't be recorded with these settings, if it can't.
fn Settings.problem(self) -> LogLine? {
  if @languages.is_empty() { return "a match needs at least one language" }
  if Set.of(@languages).size < @languages.size { return "a language is named twice" }
  if @format_checksum is some(saved) and saved != checksum(@format) {
    return "the sample format has changed since init"
  }

  // WAV would want a byte of padding after an odd number of bytes.
  if @format.block_bytes() % 2 != 0 { return "a block has to be an even number of bytes" }
  none
}

// A repair holds every block of every language in memory, and one marker can reach the last of
// them.
const max_total_blocks = 200_000_000

// Returns the most hours that a new match can have, which may be 0.
fn hours_that_fit(language_count: Size, format: Format) -> Int {
  require language_count > 0
  claim every hours: Size {
    (hours <= result)
      == (language_count * (hours * 3600 * format.rate / format.block_samples) <= 200_000_000)
  }

  // A last block that isn't whole doesn't count.
  most_samples = (max_total_blocks / language_count + 1) * format.block_samples - 1
  most_samples / (3600 * format.rate)
}

// Returns why a new match would be too large, if it would. One that already exists still opens.
fn Settings.size_problem(self) -> LogLine? {
  require not @languages.is_empty()
  claim (result is none) == (@languages.size * @format.max_blocks() <= 200_000_000)

  hours = hours_that_fit(@languages.size, @format)
  if @format.max_hours <= hours { return none }

  advice: LogLine = if hours > 0 {
    "the largest --max-hours that fits is {hours}"
  } else {
    "not even an hour fits, so raise --block-samples"
  }

  "a match of over {max_total_blocks} blocks in all its languages is too large to repair: {advice}"
}

// The folder is held open, and its files are reached through `top`. So they're still this match's
// after `path` has come to lead elsewhere.
pub type Folder {
  pub readonly path: Path,
  pub readonly top: io.Folder,
  links: Links,
  pub readonly languages: List<Language>,
  pub readonly format: Format,
}

const settings_name = "match.json"

// Sets up a new match in a folder that's missing or empty.
pub fn create(path: Path, settings: Settings) {
  // Nothing is made for a match that's too large to repair.
  claim before io.Folder.open_or_create(_) {
    settings.languages.size * settings.format.max_blocks() <= 200_000_000
  }

  claim before io.Folder.save_new(_, _, _) { io.Folder.open_or_create returned _ }

  if settings.problem() is some(problem) { fail error.other(problem) }
  if settings.size_problem() is some(problem) { fail error.other(problem) }
  top = io.Folder.open_or_create(path)
  folder = Folder {
    path,
    top,
    links: Links {},
    languages: settings.languages,
    format: settings.format,
  }

  _lock = folder.lock()
  if not folder.top.list_names().is_empty() { fail io.error(path, :not_empty) }

  for language in folder.languages {
    folder.top.save_new(folder.track(language), wav.header(folder.format, 0))
    folder.top.save_new(folder.ledger(language), [])
  }

  folder.top.save_new(folder.markers(), [])
  folder.make_pipes()

  // This comes last, so a folder that has settings has all its other files.
  saved = Settings { ..settings, format_checksum: checksum(settings.format) }
  folder.top.save_new(settings_name, json.pretty(json.encode(saved)) + "\n")
}

pub fn open_to_read(path: Path) -> Folder {
  load(path, io.Folder.open_to_read(path) catch e { fail io.error(settings_path(path), e.reason) })
}

pub fn open_to_edit(path: Path) -> Folder {
  load(path, io.Folder.open_to_edit(path) catch e { fail io.error(settings_path(path), e.reason) })
}

fn settings_path(path: Path) -> Path { "{path}/match.json" }

fn load(path: Path, take top: io.Folder) -> Folder {
  links = Links.find(path, top)
  settings = decode_settings(path, top.read(links.follow(settings_name)))
  Folder { path, top, links, languages: settings.languages, format: settings.format }
}

// This needs no permission to list the folder, which a feed may not have.
pub fn read_format(path: Path) -> Format {
  decode_settings(path, io.read(settings_path(path))).format
}

fn decode_settings(path: Path, bytes: [u8]) -> Settings {
  shown = settings_path(path).display()
  settings = json.decode_saved<Settings>(bytes) catch json.Error(e) {
    fail error.other("{shown}: {e}")
  }

  if settings.problem() is some(problem) { fail error.other("{shown}: {problem}") }
  settings
}

// An open folder follows no links, so those that stay inside it are looked up beforehand.
type Links { targets: Map<Text, Text> = Map() }

fn Links.find(path: Path, top: io.Folder) -> Links {
  var links = Links {}
  for entry in top.list() {
    if entry.stat.kind != :link { continue }

    // A link that leads out, or nowhere, only fails a command that uses it.
    target = file_details.resolve_inside_text(path, entry.name, :follow) catch _ { continue }
    links.targets[entry.name] = target
  }

  links
}

fn Links.follow(self, name: Str) -> Text { @targets.get(name) else name }

// Keeps other writers out. The system releases the lock however this process ends.
pub fn Folder.lock(self) -> io.Lock {
  claim never uses files except [io.Folder.lock]
  claim before io.Folder.lock(locked, _, is_shared) { locked.name == @top.name and not is_shared }

  @top.lock(0s) catch io.Error { reason: :busy, .. } {
    fail error.other("another recorder or recovery is using {@path.display()}")
  }
}

// These are names in `top`.
pub fn Folder.track(self, language: Str) -> Text { @links.follow("{language}.wav") }
pub fn Folder.ledger(self, language: Str) -> Text { @links.follow("{language}.ledger") }
pub fn Folder.markers(self) -> Text { @links.follow("markers.txt") }

pub fn Folder.feeds(self) -> List<Feed> {
  var feeds: List<Feed> = [:markers]
  for language in @languages { feeds.push(:language(language)) }
  feeds
}

// Makes the named pipes that are missing.
pub fn Folder.make_pipes(self) {
  @top.make_folders(@links.follow("pipes"))
  pipes = @top.subfolder(@links.follow("pipes"))
  for feed in @feeds() { make_pipe(pipes, feed.name()) }
}

fn make_pipe(pipes: io.Folder, feed: Str) {
  if FileControl.make_pipe_in(pipes.handle, feed, 0o666) is :failed(reason) and reason != :exists {
    fail pipes.error(feed, reason)
  }
}

// Returns a name that's still free, for bytes that recovery is about to take out of the match.
pub fn Folder.new_unverified_file(self, stem: Str) -> Text {
  claim never uses files except [files.read, io.Folder.make_folders]
  claim if succeeds {
    last io.Folder.exists(_, name) returned false and name == result
  }

  unverified = @links.follow("unverified")
  @top.make_folders(unverified)
  var name = "{unverified}/{stem}.raw", attempt = 1
  while @top.exists(name) {
    attempt += 1
    name = "{unverified}/{stem}~{attempt}.raw"
  }

  name
}
