// A track's ledger says what each of its blocks is. Its file has a line of 16 bytes for each block,
// so an entry can be changed in place, and damage to one costs no other.

pub type Entry =
  | sound(checksum: u32)  // a feed's samples, which were on the disk before this entry was written
  | silence               // inserted zeros
  | unknown               // about to be written, or a line that's damaged

pub const line_size = 16

const sound_prefix = "sound  "
const silence_line = "silence        \n"
const unknown_line = "unknown        \n"

pub fn has_sound(entries: [Entry], block: Int) -> Bool {
  claim result == (0 <= block < entries.size and entries[block] is :sound(_))

  entries.get(block) is some(:sound(_))
}

pub fn encode(entries: [Entry]) -> List<u8> {
  var out = List<u8>()
  for entry in entries {
    match entry {
      :sound(checksum) => out.extend("{sound_prefix}{checksum.hex(8)}\n")
      :silence => out.extend(silence_line)
      :unknown => out.extend(unknown_line)
    }
  }

  out
}

// Reads whatever a crash has left. A last line that's cut short isn't an entry.
pub fn decode(bytes: [u8]) -> List<Entry> {
  List.filled_by(bytes.size / line_size, block => {
    decode_line(bytes[block * line_size..][..line_size]) else :unknown
  })
}

fn decode_line(line: [u8]) -> Entry? {
  if line == silence_line { return :silence }
  digits = try (try line.strip_prefix(sound_prefix)).strip_suffix("\n")
  :sound(try u32.of(try digits.parse_digits(16)))
}
