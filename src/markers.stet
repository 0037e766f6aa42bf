// A marker names a ball, and gives the sample positions of its clip, as in `14.3 960000 1920000`.
// The saved form of that line ends with a checksum.
import crc

// The clip includes `start`, and stops just before `end`.
pub data Marker { ball: Text, start: Size, end: Size } where start < end

// The most that Linux writes to a pipe in one piece, with the newline.
const max_line_bytes = 4096

pub fn parse(line: [u8]) -> Marker? {
  if line.size >= max_line_bytes { return none }
  [ball, start_digits, end_digits] = (try line.utf8()).words().list() else return none
  if ball.chars.any(char => char.is_unsafe_to_print()) { return none }
  start = try Size.of(try start_digits.parse_digits(10))
  end = try Size.of(try end_digits.parse_digits(10))
  if start < end { Marker { ball, start, end } } else { none }
}

pub fn encode(markers: [Marker]) -> Text {
  var out = ""
  for marker in markers {
    line = "{marker.ball} {marker.start} {marker.end}"
    out.add("{line} {checksum(line)}\n")
  }

  out
}

fn checksum(line: [u8]) -> Text { crc.crc32(0, line).hex(8) }

// What a file of markers holds: the good ones, and the lines that aren't.
pub data Saved { markers: List<Marker> = [], damaged: List<u8> = [] }

pub fn decode(bytes: [u8]) -> Saved {
  // Every good line counts, whatever damage is around it.
  claim result.markers == bytes.parts('\n').filter_map(line => decode_line(line))

  var saved = Saved {}
  for line in bytes.split('\n') {
    if decode_line(line) is some(marker) {
      saved.markers.push(marker)
    } else if not line.is_empty() {
      saved.damaged.extend(concat([line, "\n"]))
    }
  }

  saved
}

fn decode_line(line: [u8]) -> Marker? {
  (body, some(digits)) = line.cut_last(' ') else return none
  if digits == checksum(body).bytes { parse(body) } else { none }
}

// Returns the rows of the table of balls. Those with the same start stay in the order given.
pub fn in_match_order(markers: [Marker]) -> List<Marker> {
  markers.sorted_by(marker => marker.start)
}

// Returns the number of blocks that a track needs, for no marker to point past its end.
pub fn blocks_reached(markers: [Marker], block_samples: Int) -> Size {
  require block_samples > 0
  claim every marker in markers { marker.end <= result * block_samples }
  claim result == 0 or any marker in markers { marker.end > (result - 1) * block_samples }

  furthest = markers.max_by(marker => marker.end) else return 0
  furthest.end.ceil_div(block_samples)
}

// Finds the markers in what arrives through a pipe.
pub type Decoder { pending: List<u8> = [] }

pub data Decoded { markers: List<Marker> = [], bad_lines: List<Text> = [] }

pub fn Decoder.new() -> Decoder { Decoder {} }

// A line that its writer left unfinished is bad, since its last number may have been cut short.
pub fn Decoder.add(edit self, bytes: [u8], has_hung_up: Bool) -> Decoded {
  var decoded = Decoded {}
  for byte in bytes {
    if byte != '\n' {
      if @pending.size < max_line_bytes { @pending.push(byte) }
      continue
    }

    if parse(@pending) is some(marker) {
      decoded.markers.push(marker)
    } else if not @pending.trim().is_empty() {
      decoded.bad_lines.push(@pending.utf8_lossy())
    }

    @pending.clear()
  }

  if has_hung_up and not @pending.is_empty() {
    decoded.bad_lines.push(@pending.utf8_lossy())
    @pending.clear()
  }

  decoded
}
