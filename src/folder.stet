// A match's folder: its settings, and where each of its files is.
import crc
import error
import file_details
import io
import json { Json }
import ./timeline { Format }
import ./wav

// A language names its files and its pipe.
pub type Language = Text
  where is_language(it), "has to be lower-case letters, digits and dashes, and not `markers`"

fn is_language(name: Str) -> Bool {
  name != "markers"
    and not name.is_empty()
    and name.bytes.all(byte => byte is 'a'..='z' | '0'..='9' | '-')
}

pub data Settings {
  languages: List<Language>,
  format: Format,
  format_checksum: u32? = none,  // `create` adds this, but older matches have none
}

pub Settings is Json { is_saved = true }

// Under another format no block would verify, and a recovery would silence the whole match. The
// match's length is left out, since changing that moves no sample.
fn checksum(format: Format) -> u32 {
  crc.crc32(0, "{format.rate} {format.channels} {format.bits} {format.block_samples}")
}

// Returns why a match can't be recorded with these settings, if it can't.
fn Settings.problem(self) -> LogLine? {
  if @languages.is_empty() { return "a match needs at least one language" }
  if Set.of(@languages).size < @languages.size { return "a language is named twice" }
  if @format_checksum is some(saved) and saved != checksum(@format) {
    return "the sample format has changed since init"
  }

  // WAV would want a byte of padding after an odd number of bytes.
  if @format.block_bytes() % 2 != 0 { return "a block has to be an even number of bytes" }
  none
}

// A repair holds every block of every language in memory, and one marker can reach the last of
// them.
const max_total_blocks = 200_000_000

// Returns the most hours that a new match can have, which may be 0.
fn hours_that_fit(language_count: Size, format: Format) -> Int {
  require language_count > 0
  claim every hours: Size {
    (hours <= result)
      == (language_count * (hours * 3600 * format.rate / format.block_samples) <= 200_000_000)
  }

  // A last block that isn't whole doesn't count.
  most_samples = (max_total_blocks / language_count + 1) * format.block_samples - 1
  most_samples / (3600 * format.rate)
}

// Returns why a new match would be too large, if it would. One that already exists still opens.
fn Settings.size_problem(self) -> LogLine? {
  require not @languages.is_empty()
  claim (result is none) == (@languages.size * @format.max_blocks() <= 200_000_000)

  hours = hours_that_fit(@languages.size, @format)
  if @format.max_hours <= hours { return none }

  advice: LogLine = if hours > 0 {
    "the largest --max-hours that fits is {hours}"
  } else {
    "not even an hour fits, so raise --block-samples"
  }

  "a match of over {max_total_blocks} blocks in all its languages is too large to repair: {advice}"
}

pub type Folder { top: Path, pub readonly languages: List<Language>, pub readonly format: Format }

// Sets up a new match in a folder that's missing or empty.
pub fn create(top: Path, settings: Settings) {
  // Nothing is made for a match that's too large to repair.
  claim before io.make_folders(_, _) {
    settings.languages.size * settings.format.max_blocks() <= 200_000_000
  }

  claim before io.save_new(_, _) { io.make_folders returned _ }

  if settings.problem() is some(problem) { fail error.other(problem) }
  if settings.size_problem() is some(problem) { fail error.other(problem) }
  folder = Folder { top, languages: settings.languages, format: settings.format }
  io.make_folders(top)
  _lock = folder.lock()
  if not io.list_names(top).is_empty() { fail io.error(top, :not_empty) }

  for language in folder.languages {
    io.save_new(folder.track(language), wav.header(folder.format, 0))
    io.save_new(folder.ledger(language), [])
  }

  io.save_new(folder.markers(), [])
  folder.make_pipes()

  // This comes last, so a folder that has settings has all its other files.
  saved = Settings { ..settings, format_checksum: checksum(settings.format) }
  io.save_new("{top}/match.json", json.pretty(json.encode(saved)) + "\n")
}

pub fn open(top: Path) -> Folder {
  path: Path = "{top}/match.json"
  settings = json.decode_saved<Settings>(io.read(path)) catch json.Error(e) {
    fail error.other("{path.display()}: {e}")
  }

  if settings.problem() is some(problem) { fail error.other("{path.display()}: {problem}") }
  Folder { top, languages: settings.languages, format: settings.format }
}

// Keeps other writers out. The system releases the lock however this process ends.
pub fn Folder.lock(self) -> io.Lock {
  claim never uses files except [io.lock]
  claim before io.lock(_, _, is_shared) { not is_shared }

  io.lock("{@top}/", 0s) catch io.Error { reason: :busy, .. } {
    fail error.other("another recorder or recovery is using {@top.display()}")
  }
}

pub fn Folder.track(self, language: Str) -> Path { "{@top}/{language}.wav" }
pub fn Folder.ledger(self, language: Str) -> Path { "{@top}/{language}.ledger" }
pub fn Folder.markers(self) -> Path { "{@top}/markers.txt" }
pub fn Folder.marker_pipe(self) -> Path { "{@top}/pipes/markers" }

// By default, a name that comes from data can't open a pipe. The program's limits still keep this
// one inside the folder.
pub fn Folder.pipe(self, language: Language) -> Path {
  path: Path = "{@top}/pipes/{language}"
  path.any_links()
}

// Makes the named pipes that are missing.
pub fn Folder.make_pipes(self) {
  io.make_folders("{@top}/pipes")
  for language in @languages { make_pipe(@pipe(language)) }
  make_pipe(@marker_pipe())
}

fn make_pipe(path: Path) {
  file_details.make_pipe(path, 0o666) catch io.Error { reason: :exists, .. } {}
}

// Returns a name that's still free, for bytes that recovery is about to take out of the match.
pub fn Folder.new_unverified_file(self, stem: Str) -> Path {
  claim never uses files except [files.read, io.make_folders]
  claim if succeeds {
    last io.exists(path) returned false and path.display() == result.display()
  }

  io.make_folders("{@top}/unverified")
  var name = "{stem}.raw", attempt = 1
  while io.exists("{@top}/unverified/{name}") {
    attempt += 1
    name = "{stem}~{attempt}.raw"
  }

  "{@top}/unverified/{name}"
}
