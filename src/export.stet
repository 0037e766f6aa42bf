// Saves a reel in a folder of its own: a file for each language, and then the cue sheet.
import cores
import error
import io
import ./cue_sheet { Dub }
import ./folder { Folder }
import ./reel { Reel }
import ./settings { Language }
import ./splice
import ./timeline { Format }
import ./wav

const sheet_name = "cues.txt"
const sheet_draft = "cues.txt.part"
const page_size = 4096

// Returns the languages in a list such as `hi,en`, in the match's order. With no list, it's all.
pub fn languages(folder: Folder, list: Str?) -> List<Language> {
  listed = list else return folder.languages
  var named = Set<Text>()
  for name in listed.split(',') {
    if not folder.languages.any(language => language == name) {
      fail error.other("the match has no language {name}")
    }

    if not named.add(name) { fail error.other("the language {name} is named twice") }
  }

  folder.languages.filter(language => named.has(language))
}

// Saves the reel in the folder at `path`, which has to be missing or empty, and prints its cue
// sheet. If that fails, it removes what it wrote.
pub fn save(folder: Folder, languages: [Language], reel: Reel, path: Path) {
  // This comes before the lock too, since locking a match's folder could keep its recorder out.
  if io.exists(path) { fail_if_in_use(io.Folder.open_to_read(path)) }
  fail_if_no_room(path, room_needed(folder.format, languages.size, reel.length))
  out = io.Folder.open_or_create(path)
  _lock = out.lock(0s) catch io.Error { reason: :busy, .. } {
    fail error.other("another export is using {path.display()}")
  }

  fail_if_in_use(out)

  var published = List<Text>()
  write_files(folder, languages, reel, out, edit published) catch e {
    remove_files(out, languages.map(language => draft_name(language)) + [sheet_draft] + published)
    fail e
  }
}

fn fail_if_in_use(out: io.Folder) {
  if not out.list_names().is_empty() { fail out.error("", :not_empty) }
}

// The disk gives out whole pages. The sheet gets one, since its size isn't known until the end.
fn room_needed(format: Format, language_count: Size, length: Size) -> Size {
  if Size.of(i128(length) * format.sample_bytes()) is none { fail reel.too_long() }
  file_size = wav.file_size(format, length).round_up(page_size)
  Size.of(i128(file_size) * language_count + page_size) else fail reel.too_long()
}

// Filling the disk would stop the feeds of a match that's being recorded on it.
fn fail_if_no_room(out: Path, needed: Size) {
  if free_space(out) is some(room) and room < needed {
    fail error.other(
      "no room in {out.display()}: the reel needs {needed} bytes, and the disk has {room}"
    )
  }
}

// Asks the deepest folder that exists on the way to `out`. Returns none if the disk doesn't say.
fn free_space(out: Path) -> Int? {
  for end in reverse 0..=out.encoded().size {
    match Disk.open_above(:path(out), end) {
      :ok(above) => return if Disk.free_space(above) is :ok(room) { room } else { none }
      :failed(:missing | :invalid) => {}  // No folder's name ends there.
      :failed(_) => return none
    }
  }

  none
}

// No file gets its name until all of them are finished and synced.
fn write_files(
  folder: Folder,
  languages: [Language],
  reel: Reel,
  out: io.Folder,
  edit published: List<Text>,
) {
  // A language's draft gets the plain name exactly when it was written with no gap.
  claim before publish(_, draft, name, _) {
    (draft == sheet_draft and name == sheet_name) or any write_draft(_, _, _, _) returned dub {
      draft == draft_name(dub.language) and name == file_name(dub)
    }
  }

  dubs = cores.map(languages, language => write_draft(folder, language, reel, out))
  sheet = cue_sheet.text(folder.format.rate, reel, dubs)
  file = out.create_new(sheet_draft, none)
  file.add(sheet)
  file.sync()

  // The sheet says that the export is whole, so the other names have to be on the disk first.
  for dub in dubs {
    publish(out, draft_name(dub.language), file_name(dub), edit published)
  }

  out.sync()
  publish(out, sheet_draft, sheet_name, edit published)
  out.sync()
  io.write_stdout(sheet)
}

fn write_draft(folder: Folder, language: Str, reel: Reel, out: io.Folder) -> Dub {
  claim if succeeds {
    result.language == language and any splice.write(_, spliced, played, _) returned silence {
      spliced == language and played == reel and silence == result.silence
    }
  }

  file = out.create_new(draft_name(language), none)
  Dub { language, silence: splice.write(folder, language, reel, file) }
}

fn draft_name(language: Str) -> Text { "{language}.wav.part" }

fn file_name(dub: Dub) -> Text {
  claim (result == "{dub.language}.wav") == dub.silence.gaps.is_empty()

  if dub.silence.gaps.is_empty() { "{dub.language}.wav" } else { "{dub.language}.incomplete.wav" }
}

fn publish(out: io.Folder, draft: Str, name: Str, edit published: List<Text>) {
  out.rename_new(draft, name, durable: false) catch e {
    // A rename that fails may have been made all the same. A name that was taken isn't ours.
    if e.reason is not :exists { published.push(name) }
    fail e
  }

  published.push(name)
}

// Removes the last file first, so that the sheet is never left without its reels.
fn remove_files(out: io.Folder, names: [Text]) {
  for _, name in reverse names {
    out.remove(name) catch e {
      Log.line("a file may be left behind: {e}")
      if name == sheet_name and (out.exists(name) catch _ { true }) {
        Log.line("the reels are left with their sheet")
        return
      }
    }
  }
}
