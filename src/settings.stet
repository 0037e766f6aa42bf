// A match's languages and sample format, and the file that they're saved in.
import crc
import error
import io
import json { Json }
import ./timeline { Format }

// The name has to be spelled out here. A constant would count as data, and a path that's made from
// data refuses some links that stay in the match.
pub fn path_in(folder: Path) -> Path { "{folder}/match.json" }

// The same file, as it's named once the folder is open.
pub fn name_in(folder: Path) -> Text {
  name = path_in(folder).name() else panic("a folder that opened has a valid path")
  name.bytes.utf8_lossy()
}

// A language names its files and its pipe.
pub type Language = Text
  where is_language(it), "has to be lower-case letters, digits and dashes, and not `markers`"

fn is_language(name: Str) -> Bool {
  name != markers_feed
    and not name.is_empty()
    and name.bytes.all(byte => byte is 'a'..='z' | '0'..='9' | '-')
}

// What comes through one of the match's pipes.
pub type Feed = markers | language(Language)

const markers_feed = "markers"

// This names its pipe, and its lines in the log.
pub fn Feed.name(self) -> Str {
  match self {
    :markers => markers_feed
    :language(language) => language
  }
}

pub data Settings {
  languages: List<Language>,
  format: Format,
  format_checksum: u32? = none,  // `encode` adds this, but older matches have none
}

pub Settings is Json { is_saved = true }

// Under another format no block would verify, and a recovery would silence the whole match. The
// match's length is left out, since changing that moves no sample.
fn checksum(format: Format) -> u32 {
  crc.crc32(0, "{format.rate} {format.channels} {format.bits} {format.block_samples}")
}

// Returns why a match can't be recorded with these settings, if it can't.
pub fn Settings.problem(self) -> LogLine? {
  if @languages.is_empty() { return "a match needs at least one language" }
  if Set.of(@languages).size < @languages.size { return "a language is named twice" }
  if @format_checksum is some(saved) and saved != checksum(@format) {
    return "the sample format has changed since init"
  }

  // WAV would want a byte of padding after an odd number of bytes.
  if @format.block_bytes() % 2 != 0 { return "a block has to be an even number of bytes" }
  none
}

pub fn Settings.encode(self) -> Text {
  saved = Settings { ..self, format_checksum: checksum(@format) }
  json.pretty(json.encode(saved)) + "\n"
}

// The match's folder is only needed for the message of a failure.
pub fn decode(folder: Path, bytes: [u8]) -> Settings {
  shown = path_in(folder).display()
  settings = json.decode_saved<Settings>(bytes) catch json.Error(e) {
    fail error.other("{shown}: {e}")
  }

  if settings.problem() is some(problem) { fail error.other("{shown}: {problem}") }
  settings
}

// Unlike opening the match, this needs no permission to list its folder, which a feed may not have.
pub fn read_format(folder: Path) -> Format { decode(folder, io.read(path_in(folder))).format }
