// A track's ledger says what each of its blocks is. Its file has a line of 16 bytes for each block,
// so an entry can be changed in place, and damage to one costs no other.

pub type Entry =
  | sound(checksum: u32)  // a feed's samples, which were on the disk before this entry was written
  | silence               // inserted zeros
  | unknown               // about to be written, or a line that's damaged

pub const line_size = 16

const sound_prefix = "sound  "
const silence_line = "silence        \n"
const unknown_line = "unknown        \n"

pub fn has_sound(entries: [Entry], block: Int) -> Bool {
  claim result == (0 <= block < entries.size and entries[block] is :sound(_))

  entries.get(block) is some(:sound(_))
}

// What a ledger's file says about a block.
pub spec fn entry_in(bytes: [u8], block: Int) -> Entry? {
  if block < 0 or block * 16 + 16 > bytes.size { return none }
  decode_line(bytes[block * 16..block * 16 + 16]) else :unknown
}

// Whether these bytes are a line for each of these entries, and nothing else.
pub spec fn spells(bytes: [u8], entries: [Entry]) -> Bool {
  bytes.size == entries.size * 16
    and every block, entry in entries { entry_in(bytes, block) == entry }
}

pub fn encode(entries: [Entry]) -> List<u8> {
  claim spells(result, entries)

  var out = List<u8>()
  for done, entry in entries {
    invariant spells(out, entries[..done])

    match entry {
      :sound(checksum) => out.extend("{sound_prefix}{checksum.hex(8)}\n")
      :silence => out.extend(silence_line)
      :unknown => out.extend(unknown_line)
    }
  }

  out
}

// Reads whatever a crash has left. A last line that's cut short isn't an entry.
pub fn decode(bytes: [u8]) -> List<Entry> {
  claim result.size == bytes.size / 16
  claim every block, entry in result { entry_in(bytes, block) == entry }

  List.filled_by(bytes.size / line_size, block => {
    decode_line(bytes[block * line_size..][..line_size]) else :unknown
  })
}

fn decode_line(line: [u8]) -> Entry? {
  if line == silence_line { return :silence }
  digits = try (try line.strip_prefix(sound_prefix)).strip_suffix("\n")
  :sound(try u32.of(try digits.parse_digits(16)))
}

pub proof fn reads_back(entries: [Entry]) { claim decode(encode(entries)) == entries }
