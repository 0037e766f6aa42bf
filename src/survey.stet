// Checks a track's file against its ledger, and changes neither.
import io
import ./folder { Folder }
import ./ledger { Entry }
import ./repair { Finding }
import ./wav

// There's a finding for each block that the ledger or the file has, whole or in part.
pub type Survey {
  pub readonly language: Text,
  pub readonly entries: List<Entry>,
  pub readonly findings: List<Finding>,
}
  claim @findings.size >= @entries.size
  claim every block, finding in @findings {
    if finding is :sound(checksum) {
      block < @entries.size and @entries[block] == :sound(checksum)
    }
  }

// The header may be stale or torn, so it isn't read.
pub fn survey(folder: Folder, language: Str) -> Survey {
  entries = ledger.decode(io.read(folder.ledger(language)))
  file = io.open(folder.track(language))
  block_bytes = folder.format.block_bytes()
  blocks_in_file = max(file.size() - wav.header_size, 0).ceil_div(block_bytes)

  var findings = List<Finding>(), buffer = List.filled(block_bytes, u8(0))
  for block in 0..max(entries.size, blocks_in_file) {
    size = file.read_at(wav.offset(folder.format, block), edit buffer)
    entry = entries.get(block) else :unknown
    findings.push(repair.judge(entry, block, buffer[..size], block_bytes))
  }

  Survey { language, entries, findings }
}

// Returns the blocks that were stored as sound, and no longer verify.
pub fn Survey.lost(self) -> List<repair.Run> {
  repair.runs_where(@entries.size, block => {
    @entries[block] is :sound(_) and @findings[block] is not :sound(_)
  })
}
