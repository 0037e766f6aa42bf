// A match with tiny blocks, for the tests.
import ./folder { Folder }
import ./packets { Packet }
import ./settings { Settings }
import ./timeline { Format }

// A block is 2 samples, which are 4 bytes, and the match has room for 1,800 blocks.
pub const tiny = Format { rate: 1, channels: 1, bits: 16, block_samples: 2, max_hours: 1 }

pub fn new_match() -> Folder {
  folder.create("m", Settings { languages: ["en", "hi"], format: tiny })
  folder.open_to_edit("m")
}

pub fn packet(number: u64, samples: Str) -> Packet {
  Packet { number, samples: copy samples.bytes }
}

// Shows a track's samples, with a dot for each zero byte.
pub fn shown(track: [u8]) -> Text { track[4096..].replace("\0", ".").utf8_lossy() }

// Shows a ledger, with a character for each block: # for sound, . for silence and ? for neither.
pub fn shown_ledger(bytes: [u8]) -> Text {
  var marks = ""
  for line in bytes.chunks(16) {
    marks.add(
      if line.starts_with("sound") { "#" } else if line.starts_with("silence") { "." } else { "?" }
    )
  }

  marks
}
