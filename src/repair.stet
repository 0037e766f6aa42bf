// Decides what recovery keeps and what it silences. It touches no file.
import ./ledger { Entry }
import ./packets

// What a block of a track's file turned out to hold.
pub type Finding =
  | sound(checksum: u32)  // all the samples that its ledger entry vouches for
  | empty                 // only zeros, or nothing because the file ends first
  | unverified            // something else, such as a torn write

// Judges a block by its entry and by `bytes`, which is as much of it as the file has.
pub fn judge(entry: Entry, block: Size, bytes: [u8], block_bytes: Int) -> Finding {
  claim (result is :sound(_))
    == (bytes.size == block_bytes and entry == :sound(packets.checksum(u64(block), bytes)))
  claim if result is :sound(checksum) { entry == :sound(checksum) }
  claim result is :sound(_) or (result is :empty) == every byte in bytes { byte == 0 }

  if entry is :sound(checksum)
      and bytes.size == block_bytes
      and checksum == packets.checksum(u64(block), bytes) {
    return :sound(checksum)
  }

  // Counting is several times faster than a search that stops early, and a night's silence is long.
  if bytes.count(byte => byte != 0) == 0 { :empty } else { :unverified }
}

// Returns the block that recording resumes at, given the length of each ledger.
pub fn restart_point(lengths: [Size], at_least: Size) -> Size {
  claim result >= at_least and every length in lengths { length <= result }
  claim result == at_least or lengths.has(result)

  max(lengths.max() else 0, at_least)
}

// Returns the ledger of a track once it has been repaired.
pub fn repaired_entries(findings: [Finding], restart: Size) -> List<Entry> {
  claim result.size == restart
  claim every block, entry in result {
    if findings.get(block) is some(:sound(checksum)) {
      entry == :sound(checksum)
    } else {
      entry == :silence
    }
  }

  List.filled_by(restart, block => {
    if findings.get(block) is some(:sound(checksum)) { :sound(checksum) } else { :silence }
  })
}

// Returns the number of blocks up to the end of a track's last sound.
pub fn sound_end(findings: [Finding]) -> Size {
  claim every block, finding in findings {
    if finding is :sound(_) { block < result }
  }

  claim result == 0 or findings[result - 1] is :sound(_)

  last = findings.find_last_where(finding => finding is :sound(_)) else return 0
  last + 1
}

// Returns the blocks before the last sound that have to be filled with zeros. Only declared silence
// is left as it is, since other zeros may be from a repair whose sync failed, and only in memory.
pub fn blocks_to_zero(entries: [Entry], findings: [Finding]) -> List<Size> {
  claim every block in result {
    block < sound_end(findings) and findings[block] is not :sound(_)
  }

  claim every block in 0..sound_end(findings) {
    findings[block] is :sound(_)
      or (findings[block] is :empty and entries.get(block) == :silence)
      or result.has(block)
  }

  var blocks = List<Size>()
  for block in 0..sound_end(findings) {
    needs_zeros = match findings[block] {
      :sound(_) => false
      :empty => entries.get(block) is not some(:silence)
      :unverified => true
    }

    if needs_zeros { blocks.push(block) }
  }

  blocks
}

// Consecutive blocks, including both ends.
pub data Run { first: Size, last: Size }

pub Run is Shown {
  fn text(self) -> LogLine {
    if @first == @last { "block {@first}" } else { "blocks {@first}-{@last}" }
  }
}

// Returns the runs of blocks below `count` that pass the test.
pub fn runs_where(count: Size, is_included: fn(Size) -> Bool) -> List<Run> {
  var runs = List<Run>()
  for block in 0..count {
    if not is_included(block) { continue }
    if edit runs.last() is some(run) and run.last + 1 == block {
      run.last = block
    } else {
      runs.push(Run { first: block, last: block })
    }
  }

  runs
}
