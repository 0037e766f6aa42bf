// Checks a track's file against its ledger, and changes neither.
import cores
import io
import ./folder { Folder }
import ./ledger { Entry }
import ./repair { Finding }
import ./wav

// There's a finding for each block that the ledger or the file has, whole or in part.
pub type Survey {
  pub readonly language: Text,
  pub readonly entries: List<Entry>,
  pub readonly findings: List<Finding>,
}
  claim @findings.size >= @entries.size
  claim every block, finding in @findings {
    if finding is :sound(checksum) {
      block < @entries.size and @entries[block] == :sound(checksum)
    }
  }

// Which entries are checked against the samples. The others are trusted, since they're only ever
// written when they're true, so a crash can't make them false. A bad disk or another program can.
pub table Depth | checks_sound: Bool | checks_silence: Bool {
  quick         | false              | false  // a live recorder can't wait for days of sound to be read
  sound         | true               | false
  full          | true               | true
}

// Surveys every track, on several cores.
pub fn of_all(folder: Folder, depth: Depth) -> List<Survey> {
  cores.map(folder.languages, language => survey(folder, language, depth))
}

// The header may be stale or torn, so it isn't read.
fn survey(folder: Folder, language: Str, depth: Depth) -> Survey {
  entries = ledger.decode(io.read(folder.ledger(language)))
  file = io.open(folder.track(language))
  block_bytes = folder.format.block_bytes()
  sample_bytes = max(file.size() - wav.header_size, 0)

  var findings = List<Finding>(), buffer = List.filled(block_bytes, u8(0))
  for block in 0..max(entries.size, sample_bytes.ceil_div(block_bytes)) {
    entry = entries.get(block) else :unknown
    is_whole = block < sample_bytes / block_bytes
    findings.push(match entry {
      :sound(checksum) if is_whole and not depth.checks_sound => :sound(checksum)
      :silence if not depth.checks_silence => :empty
      else => {
        size = file.read_at(wav.offset(folder.format, block), edit buffer)
        repair.judge(entry, block, buffer[..size], block_bytes)
      }
    })
  }

  Survey { language, entries, findings }
}

// Returns the blocks that were stored as sound, and no longer verify.
pub fn Survey.lost(self) -> List<repair.Run> {
  repair.runs_where(@entries.size, block => {
    @entries[block] is :sound(_) and @findings[block] is not :sound(_)
  })
}
