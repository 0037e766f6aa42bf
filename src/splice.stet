// Copies one language's verified sound into its reel.
import io
import ./folder { Folder }
import ./ledger
import ./reel { Reel, Span }
import ./repair
import ./silence { Gap, Silence }
import ./timeline { Format }
import ./wav

type Source { format: Format, track: io.File, ledger: io.File }

// Makes an empty file into this language's reel, and syncs it. Returns where it has no sound.
// Nothing is written there, so those samples are zeros.
pub fn write(folder: Folder, language: Str, reel: Reel, file: io.File) -> Silence {
  source = Source {
    format: folder.format,
    track: io.open(folder.track(language)),
    ledger: io.open(folder.ledger(language)),
  }

  var silence = Silence.new(), buffer = List.filled(folder.format.block_bytes(), u8(0))
  for span in reel.spans {
    reached = source.copy_span(span, file, edit buffer, edit silence)
    if reached < span.end { silence.add(gap_in(span, reached, span.end)) }
  }

  file.resize(wav.file_size(folder.format, reel.length))
  file.write_at(0, wav.header_for_samples(folder.format, reel.length))
  file.sync()
  silence
}

fn gap_in(span: Span, from: Size, to: Size) -> Gap {
  Gap { start: span.position_of(from), end: span.position_of(to) }
}

// Copies as much of the span as the ledger has lines for, and returns the sample that it got to.
fn Source.copy_span(
  self,
  span: Span,
  file: io.File,
  edit buffer: [u8],
  edit silence: Silence,
) -> Size {
  (block_samples, sample_bytes) = (@format.block_samples, @format.sample_bytes())
  var block = span.start / block_samples, from = span.start
  first_line = Size.of(block * ledger.line_size) else return from  // No ledger is that long.
  var lines = @ledger.reader(at: first_line)
  while from < span.end and lines.fill(ledger.line_size) >= ledger.line_size {
    entry = ledger.decode(lines.buffered()[..ledger.line_size])[0]
    lines.skip(ledger.line_size)

    to = min((block + 1) * block_samples, span.end)
    if @read_verified(block, entry, edit buffer) {
      skipped = from - block * block_samples
      samples = buffer[skipped * sample_bytes..][..(to - from) * sample_bytes]
      file.write_at(wav.header_size + span.position_of(from) * sample_bytes, samples)
    } else {
      silence.add(gap_in(span, from, to))
    }

    (block, from) = (block + 1, to)
  }

  from
}

// Reads a block that's entered as sound, and returns whether the buffer now matches that entry. The
// caller has to use these very bytes, since the track may change before another read.
fn Source.read_verified(self, block: Size, entry: ledger.Entry, edit buffer: [u8]) -> Bool {
  if entry is not :sound(_) { return false }
  size = @track.read_at(wav.offset(@format, block), edit buffer)
  repair.judge(entry, block, buffer[..size], @format.block_bytes()) is :sound(_)
}
