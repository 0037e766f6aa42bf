// Stores the blocks that arrive in an inbox, in one language's track.
import ./folder { Folder }
import ./inbox { Arrival }
import ./packets
import ./track { Track }

// One language's way from its pipes to its track. There's a decoder for each lane.
type Intake { language: Text, track: Track, decoders: List<packets.Decoder> = [] }
  claim every decoder in @decoders { decoder.block_bytes == @track.format.block_bytes() }

fn Intake.open(folder: Folder, language: Str) -> Intake {
  Intake { language, track: track.open(folder, language) }
}

fn Intake.add(edit self, arrivals: [Arrival]) {
  // The checksums show where a writer broke off, so a hang-up needs no attention.
  var arrived = List<packets.Packet>(), skipped_bytes = 0
  for arrival in arrivals {
    @decoders.grow_to(arrival.lane + 1, packets.Decoder.new(@track.format.block_bytes()))
    decoded = @decoders[arrival.lane].add(arrival.bytes)
    skipped_bytes += decoded.skipped_bytes
    arrived.append(take decoded.packets)
  }

  if skipped_bytes > 0 {
    Log.line("{@language}: skipped {skipped_bytes} bytes that aren't a packet")
  }

  refused = @track.store(arrived)
  log_refused(@language, refused.repeated, "already recorded")
  log_refused(@language, refused.past_the_end, "past the end of the match")
}

// Returns after the inbox's last arrival.
pub fn store_all(folder: Folder, language: Str) {
  var intake = Intake.open(folder, language)
  while inbox.next() is some(arrivals) { intake.add(arrivals) }

  left_over = intake.decoders.sum(decoder => decoder.pending_bytes())
  if left_over > 0 {
    Log.line("{language}: skipped the last {left_over} bytes, which aren't a packet")
  }
}

fn log_refused(language: Str, numbers: [u64], why: LogLine) {
  match numbers {
    [] => {}
    [only] => Log.line("{language}: refused block {only}: {why}")
    [first, ..] => Log.line("{language}: refused block {first} and {numbers.size - 1} more: {why}")
  }
}
