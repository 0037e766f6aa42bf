// Checks a track's file against its ledger, and changes neither.
import cores
import io
import ./folder { Folder }
import ./ledger { Entry }
import ./repair { Finding }
import ./packets
import ./timeline { Format }
import ./wav

// There's a finding for each block that the ledger or the file has, whole or in part.
pub type Survey {
  pub readonly language: Text,
  pub readonly depth: Depth,
  pub readonly entries: List<Entry>,
  pub readonly findings: List<Finding>,
}
  claim @findings.size >= @entries.size
  claim every block, finding in @findings {
    if finding is :sound(checksum) {
      block < @entries.size and @entries[block] == :sound(checksum)
    }
  }

// Which entries are checked against the samples. The others are trusted, since they're only ever
// written when they're true, so a crash can't make them false. A bad disk or another program can.
pub table Depth | checks_sound: Bool | checks_silence: Bool {
  quick         | false              | false  // a live recorder can't wait for days of sound to be read
  sound         | true               | false
  full          | true               | true
}

// As much of a block as a track's file has.
spec fn bytes_of(format: Format, contents: [u8], block: Size) -> [u8] {
  start = 4096 + block * format.block_bytes()
  contents[min(start, contents.size)..min(start + format.block_bytes(), contents.size)]
}

// What a survey has to find in a block, if the track's file has these contents.
spec fn true_finding(
  format: Format,
  contents: [u8],
  depth: Depth,
  entry: Entry,
  block: Size,
) -> Finding {
  bytes = bytes_of(format, contents, block)
  if entry is :sound(checksum)
      and bytes.size == format.block_bytes()
      and (depth == :quick or checksum == packets.checksum(u64(block), bytes)) {
    return :sound(checksum)
  }

  if entry == :silence and depth != :full { return :empty }
  if every byte in bytes { byte == 0 } { :empty } else { :unverified }
}

spec fn Survey.describes(self, format: Format, contents: [u8]) -> Bool {
  contents.size <= 4096 + @findings.size * format.block_bytes()
    and every block, finding in @findings {
      finding == true_finding(format, contents, @depth, @entries.get(block) else :unknown, block)
    }
}

// Whether there's one survey to this depth for each language, in the match's order.
pub spec fn covers(surveys: [Survey], folder: Folder, depth: Depth) -> Bool {
  surveys.size == folder.languages.size and every at, found in surveys {
    found.language == folder.languages[at] and found.depth == depth
  }
}

// Surveys every track, on several cores.
pub fn of_all(folder: Folder, depth: Depth) -> List<Survey> {
  claim never uses files except [files.read]
  claim if succeeds { covers(result, folder, depth) }
  claim every contents: List<u8> {
    if succeeds {
      every found in result {
        if io.holds(folder.top.name_of(folder.track(found.language)), contents) {
          found.describes(folder.format, contents)
        }
      }
    }
  }

  claim every contents: List<u8> {
    if succeeds {
      every found in result {
        if io.holds(folder.top.name_of(folder.ledger(found.language)), contents) {
          found.entries == ledger.decode(contents)
        }
      }
    }
  }

  cores.map(folder.languages, language => survey(folder, language, depth))
}

// The header may be stale or torn, so it isn't read.
fn survey(folder: Folder, language: Str, depth: Depth) -> Survey {
  claim never uses files except [files.read]
  claim if succeeds { result.language == language and result.depth == depth }

  // The entries are those of this language's ledger.
  claim every contents: List<u8> {
    if succeeds and io.holds(folder.top.name_of(folder.ledger(language)), contents) {
      result.entries == ledger.decode(contents)
    }
  }

  // The findings cover all of this language's track, and each comes from its own block's bytes.
  claim every contents: List<u8> {
    if succeeds and io.holds(folder.top.name_of(folder.track(language)), contents) {
      result.describes(folder.format, contents)
    }
  }

  entries = ledger.decode(read_without_retry(folder.top.open(folder.ledger(language))))
  file = folder.top.open(folder.track(language))
  block_bytes = folder.format.block_bytes()
  sample_bytes = max(file.size() - wav.header_size, 0)

  var findings = List<Finding>(), buffer = List.filled(block_bytes, u8(0))
  for block in 0..max(entries.size, sample_bytes.ceil_div(block_bytes)) {
    invariant findings.size == block and buffer.size == block_bytes
    invariant every contents: List<u8> {
      if io.holds(file.name, contents) {
        sample_bytes == max(contents.size - 4096, 0) and every done, finding in findings {
          finding
            == true_finding(folder.format, contents, depth, entries.get(done) else :unknown, done)
        }
      }
    }

    entry = entries.get(block) else :unknown
    is_whole = block < sample_bytes / block_bytes
    findings.push(match entry {
      :sound(checksum) if is_whole and not depth.checks_sound => :sound(checksum)
      :silence if not depth.checks_silence => :empty
      else => {
        size = file.read_at(wav.offset(folder.format, block), edit buffer)
        repair.judge(entry, block, buffer[..size], block_bytes)
      }
    })
  }

  Survey { language, depth, entries, findings }
}

// `read_all` gives up on a file that keeps changing in place, as a ledger does while a gap is being
// filled. A mix of its old and new lines will do, since each stands alone.
fn read_without_retry(file: io.File) -> List<u8> {
  claim every contents: List<u8> {
    if succeeds and io.holds(file.name, contents) { result == contents }
  }

  file.read_exact(0, file.size()) else fail file.error(:changed)
}

// Returns the blocks that were stored as sound, and no longer verify.
pub fn Survey.lost(self) -> List<repair.Run> {
  repair.runs_where(@entries.size, block => {
    @entries[block] is :sound(_) and @findings[block] is not :sound(_)
  })
}
