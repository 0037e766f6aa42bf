// Saves a reel in a folder of its own: a file for each language, and then the cue sheet.
import cores
import error
import io
import ./cue_sheet { Dub }
import ./folder { Folder, Language }
import ./reel { Reel }
import ./splice

const sheet_name = "cues.txt"

// Returns the languages in a list such as `hi,en`, in the match's order. With no list, it's all.
pub fn languages(folder: Folder, list: Str?) -> List<Language> {
  listed = list else return folder.languages
  var named = Set<Text>()
  for name in listed.split(',') {
    if not folder.languages.any(language => language == name) {
      fail error.other("the match has no language {name}")
    }

    if not named.add(name) { fail error.other("the language {name} is named twice") }
  }

  folder.languages.filter(language => named.has(language))
}

// Saves the reel in `out`, which has to be missing or empty, and prints its cue sheet.
pub fn save(folder: Folder, languages: [Language], reel: Reel, out: Path) {
  // This comes before the lock too, since locking a match's folder could keep its recorder out.
  fail_if_in_use(out)
  io.make_folders(out)
  _lock = io.lock("{out}/", 0s) catch io.Error { reason: :busy, .. } {
    fail error.other("another export is using {out.display()}")
  }

  fail_if_in_use(out)

  dubs = cores.map(languages, language => {
    file = io.create_new(draft(out, "{language}.wav"), none)
    Dub { language, silence: splice.write(folder, language, reel, file) }
  })

  sheet = cue_sheet.text(folder.format.rate, reel, dubs)
  file = io.create_new(draft(out, sheet_name), none)
  file.add(sheet)
  file.sync()

  // The sheet says that the export is whole, so the other names have to be on the disk first.
  for dub in dubs { publish(out, "{dub.language}.wav", file_name(dub)) }
  io.sync(out)
  publish(out, sheet_name, sheet_name)
  io.sync(out)
  io.write_stdout(sheet)
}

fn fail_if_in_use(out: Path) {
  if io.exists(out) and not io.list_names(out).is_empty() { fail io.error(out, :not_empty) }
}

fn file_name(dub: Dub) -> Text {
  if dub.silence.gaps.is_empty() { "{dub.language}.wav" } else { "{dub.language}.incomplete.wav" }
}

// Where a file is until it's finished and synced.
fn draft(out: Path, stem: Str) -> Path { "{out}/{stem}.part" }

fn publish(out: Path, stem: Str, name: Str) {
  io.rename_new(draft(out, stem), "{out}/{name}", durable: false)
}
