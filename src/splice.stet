// Copies one language's verified sound into its reel.
import io
import ./folder { Folder }
import ./ledger
import ./packets
import ./reel { Reel, Span, length_of }
import ./repair
import ./silence { Gap, Silence }
import ./timeline { Format }
import ./wav

type Source { format: Format, track: io.File, ledger: io.File }

// Whether the last block that was judged matched its entry, and this write is just its share of the
// span, at the place in the reel that the span gives it.
spec fn places_sound(format: Format, span: Span, at: Int, bytes: [u8]) -> Bool {
  last repair.judge(entry, block, samples, _) returned _
    and samples.size == format.block_bytes()
    and entry == :sound(packets.checksum(u64(block), samples))
    and is_share(format, span, block, samples, at, bytes)
}

spec fn is_share(
  format: Format,
  span: Span,
  block: Int,
  samples: [u8],
  at: Int,
  bytes: [u8],
) -> Bool {
  (first, size) = (block * format.block_samples, format.sample_bytes())
  from = max(span.start, first)
  to = min(span.end, first + format.block_samples)
  from < to
    and at == 4096 + (span.at + from - span.start) * size
    and samples.slice((from - first) * size, (to - first) * size) == bytes
}

spec fn is_entered(ledger_name: Str, block: Int, entry: ledger.Entry) -> Bool {
  every contents: List<u8> {
    if io.holds(ledger_name, contents) { ledger.entry_in(contents, block) == entry }
  }
}

// Whether any write has reached the sample at this position of the reel.
spec fn is_written(format: Format, position: Int) -> Bool {
  any io.File.write_at(_, at, bytes) returned _ {
    at <= 4096 + position * format.sample_bytes() < at + bytes.size
  }
}

// Whether each of these positions is either written or declared, and no later one is declared.
spec fn is_settled(format: Format, silence: Silence, start: Int, end: Int) -> Bool {
  silence.ends_by(end)
    and every position in start..end { silence.has(position) != is_written(format, position) }
}

spec fn only_wrote(format: Format, start: Int, end: Int) -> Bool {
  size = format.sample_bytes()
  every io.File.write_at(_, at, bytes) returned _ {
    4096 + start * size <= at and at + bytes.size <= 4096 + end * size
  }
}

// Makes an empty file into this language's reel, and syncs it. Returns where it has no sound.
// Nothing is written there, so those samples are zeros.
pub fn write(folder: Folder, language: Str, reel: Reel, file: io.File) -> Silence {
  spec format = folder.format

  // It changes only the file that it's given, which gets a header and verified sound.
  claim never uses files except [files.read, io.File.write_at, io.File.resize, io.File.sync]
  claim before io.File.write_at(written, at, bytes) {
    written.name == file.name
      and ((at == 0 and bytes.size == 4096)
        or any span in reel.spans { places_sound(format, span, at, bytes) })
  }

  // What's judged is that block of this language's track, against that line of its ledger.
  claim before repair.judge(_, block, samples, _) {
    last io.File.read_at(track, at, into) returned size
      and track.name == folder.top.name_of(folder.track(language))
      and at == 4096 + block * format.block_bytes()
      and into.slice(0, size) == samples
  }

  claim before repair.judge(entry, block, _, _) {
    is_entered(folder.top.name_of(folder.ledger(language)), block, entry)
  }

  // Exactly the samples that aren't written are declared.
  claim if succeeds { is_settled(format, result, 0, reel.length) }

  // The file's length and its header depend on the reel alone, and not on the language.
  claim before io.File.resize(resized, size) {
    resized.name == file.name and size == wav.file_size(format, reel.length)
  }

  claim if succeeds {
    io.File.resize returned _
      and last io.File.write_at(_, at, bytes) returned _
      and at == 0
      and bytes == wav.header_for_samples(format, reel.length)
  }

  source = Source {
    format: folder.format,
    track: folder.top.open(folder.track(language)),
    ledger: folder.top.open(folder.ledger(language)),
  }

  var silence = Silence.new(), buffer = List.filled(folder.format.block_bytes(), u8(0))
  for done, span in reel.spans {
    invariant is_settled(format, silence, 0, length_of(reel.spans[..done]))
    invariant only_wrote(format, 0, length_of(reel.spans[..done]))

    reached = source.copy_span(span, file, edit buffer, edit silence)
    if reached < span.end { silence.add(gap_in(span, reached, span.end)) }
  }

  file.resize(wav.file_size(folder.format, reel.length))
  file.write_at(0, wav.header_for_samples(folder.format, reel.length))
  file.sync()
  silence
}

fn gap_in(span: Span, from: Size, to: Size) -> Gap {
  Gap { start: span.position_of(from), end: span.position_of(to) }
}

// Copies as much of the span as the ledger has lines for, and returns the sample that it got to.
fn Source.copy_span(
  self,
  span: Span,
  file: io.File,
  edit buffer: [u8],
  edit silence: Silence,
) -> Size {
  proved require buffer.size == @format.block_bytes() and silence.ends_by(span.at)
  claim before io.File.write_at(written, at, bytes) {
    written.name == file.name and places_sound(@format, span, at, bytes)
  }

  claim if succeeds {
    span.start <= result <= span.end
      and is_settled(@format, silence, span.at, span.at + result - span.start)
      and only_wrote(@format, span.at, span.at + result - span.start)
  }

  claim every position in 0..span.at { silence.has(position) == (old silence).has(position) }

  (block_samples, sample_bytes) = (@format.block_samples, @format.sample_bytes())
  var block = span.start / block_samples, from = span.start
  first_line = Size.of(block * ledger.line_size) else return from  // No ledger is that long.
  var lines = @ledger.reader(at: first_line)
  while from < span.end and lines.fill(ledger.line_size) >= ledger.line_size {
    invariant lines.name == @ledger.name and lines.position() == block * 16
    invariant span.start <= from <= span.end
    invariant from == span.end
      or (from == max(span.start, block * block_samples) and from < (block + 1) * block_samples)
    invariant is_settled(@format, silence, span.at, span.at + from - span.start)
    invariant only_wrote(@format, span.at, span.at + from - span.start)
    invariant every position in 0..span.at { silence.has(position) == (old silence).has(position) }

    entry = ledger.decode(lines.buffered()[..ledger.line_size])[0]
    lines.skip(ledger.line_size)

    to = min((block + 1) * block_samples, span.end)
    if @read_verified(block, entry, edit buffer) {
      skipped = from - block * block_samples
      samples = buffer[skipped * sample_bytes..][..(to - from) * sample_bytes]
      file.write_at(wav.header_size + span.position_of(from) * sample_bytes, samples)
    } else {
      silence.add(gap_in(span, from, to))
    }

    (block, from) = (block + 1, to)
  }

  from
}

// Reads a block that's entered as sound, and returns whether the buffer now matches that entry. The
// caller has to use these very bytes, since the track may change before another read.
fn Source.read_verified(self, block: Size, entry: ledger.Entry, edit buffer: [u8]) -> Bool {
  if entry is not :sound(_) { return false }
  size = @track.read_at(wav.offset(@format, block), edit buffer)
  repair.judge(entry, block, buffer[..size], @format.block_bytes()) is :sound(_)
}
