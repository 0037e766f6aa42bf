// Adds blocks to one language's track.
import io
import ./folder { Folder }
import ./ledger { Entry }
import ./packets { Packet }
import ./timeline { Format }
import ./wav

pub type Track {
  pub readonly format: Format,
  file: io.File,
  ledger_file: io.File,
  entries: List<Entry>,
}

pub data Block { number: Size, samples: List<u8> }

fn Block.entry(self) -> Entry { :sound(packets.checksum(u64(@number), @samples)) }

// The numbers of the packets that weren't stored.
pub data Refused { repeated: List<u64> = [], past_the_end: List<u64> = [] }

// A sync failed while a gap was being filled, so the caller has to replace the track with a copy.
// track_copy.stet says why.
pub data CopyOwed { cause: io.Error }

// The track has to be in good repair, so that its file ends where its ledger does.
pub fn open(folder: Folder, language: Str) -> Track {
  claim never uses files except [files.read, io.Folder.open_to_write]
  claim if succeeds {
    result.format == folder.format
      and result.file.name == folder.top.name_of(folder.track(language))
      and result.ledger_file.name == folder.top.name_of(folder.ledger(language))
      and any io.File.read_all(opened, _) returned bytes {
        opened.name == result.ledger_file.name and result.entries == ledger.decode(bytes)
      }
  }

  file = folder.top.open_to_write(folder.track(language), create: false)
  ledger_file = folder.top.open_to_write(folder.ledger(language), create: false)
  entries = ledger.decode(ledger_file.read_all())
  Track { format: folder.format, file, ledger_file, entries }
}

// Whether the packet at this index is the first for a block of the match that has no sound yet.
spec fn is_due(entries: [Entry], max_blocks: Int, arrived: [Packet], index: Int) -> Bool {
  arrived.get(index) is some(packet)
    and packet.number < max_blocks
    and entries.get(Int(packet.number)) is not some(:sound(_))
    and every earlier in 0..index { arrived[earlier].number != packet.number }
}

spec fn is_each_once(blocks: [Block]) -> Bool {
  every index, block in blocks {
    every earlier in 0..index { blocks[earlier].number != block.number }
  }
}

// Picks the packets to store, which is the first one for each block that has no sound yet.
fn admit(entries: [Entry], max_blocks: Size, take arrived: List<Packet>) -> (List<Block>, Refused) {
  // Nothing is admitted in the place of sound, or past the end.
  claim every block in result.0 {
    block.number < max_blocks and not ledger.has_sound(entries, block.number)
  }

  // The blocks are exactly the packets that are due, each under its own number, and each once.
  claim every block in result.0 {
    any index, packet in old arrived {
      is_due(entries, max_blocks, old arrived, index)
        and packet.number == block.number
        and packet.samples == block.samples
    }
  }

  claim every index, packet in old arrived {
    if is_due(entries, max_blocks, old arrived, index) {
      any block in result.0 {
        packet.number == block.number and packet.samples == block.samples
      }
    }
  }

  claim is_each_once(result.0)

  // Every other packet is reported.
  claim result.0.size + result.1.repeated.size + result.1.past_the_end.size == (old arrived).size

  var admitted = List<Block>(), taken = Set<Int>(), refused = Refused {}
  for index, packet in take arrived {
    invariant every block in admitted { taken.has(block.number) }
    invariant every number in taken {
      any earlier in 0..index { (old arrived)[earlier].number == number }
    }

    invariant every earlier in 0..index {
      number = (old arrived)[earlier].number
      number >= max_blocks or ledger.has_sound(entries, Int(number)) or taken.has(Int(number))
    }

    if packet.number >= u64(max_blocks) {
      refused.past_the_end.push(packet.number)
      continue
    }

    number = Int(packet.number)
    if ledger.has_sound(entries, number) or not taken.add(number) {
      refused.repeated.push(packet.number)
    } else {
      admitted.push(Block { number, samples: take packet.samples })
    }
  }

  (admitted, refused)
}

// Whether a write misses every block that's entered as sound, in a file that has `size` bytes for
// each block from `start` on.
spec fn spares_entered_sound(
  entries: [Entry],
  start: Int,
  size: Int,
  at: Int,
  bytes: [u8],
) -> Bool {
  every block, entry in entries {
    if entry is :sound(_) {
      at + bytes.size <= start + block * size or start + block * size + size <= at
    }
  }
}

// Whether each write so far has been followed by a sync of its file.
spec fn has_synced_each_file() -> Bool {
  after io.File.write_at(written, _, _) returned _ {
    any io.File.sync(synced) returned _ { synced.name == written.name }
  }
}

// Stores each packet at the place that its number gives, in any order. Blocks that are skipped
// become declared silence. When this returns, all of that survives a power cut. If a block can't be
// written, this fails once it has stored those that came before it.
pub fn Track.store(edit self, take arrived: List<Packet>) -> Refused {
  proved require every packet in arrived { packet.samples.size == @format.block_bytes() }
  spec format = old @format
  spec entries = old @entries
  spec sent = old arrived

  // It only writes and syncs, and only within these four steps. So the claims below, which are
  // about those calls and those steps, cover every change that it makes.
  claim never uses files except [io.File.write_at, io.File.sync]
  claim never uses files except [
    Track.withdraw_silence,
    Track.write_blocks,
    Track.sync_samples,
    Track.declare,
  ]

  // Apart from its header, the track only gets packets that are due, each at its own moment.
  claim before Track.write_run(track, run) {
    track.format == format and every block in run {
      any index, packet in sent {
        is_due(entries, format.max_blocks(), sent, index)
          and packet.number == block.number
          and packet.samples == block.samples
      }
    }
  }

  // No write reaches the samples or the ledger's line of a block that already has sound.
  claim before io.File.write_at(file, at, bytes) {
    (file.name == old @file.name
        and spares_entered_sound(entries, 4096, format.block_bytes(), at, bytes))
      or (file.name == old @ledger_file.name and spares_entered_sound(entries, 0, 16, at, bytes))
  }

  claim every block, entry in old @entries {
    if entry is :sound(_) { @entries.get(block) == entry }
  }

  // Every packet that's due is written and entered as sound, and nothing else is entered as sound.
  claim every index, packet in sent {
    if succeeds and is_due(entries, format.max_blocks(), sent, index) {
      @has_written(packet.number, packet.samples)
        and @entries.get(Int(packet.number))
          == :sound(packets.checksum(packet.number, packet.samples))
    }
  }

  claim every block, entry in @entries {
    entry == (entries.get(block) else :silence) or any index, packet in sent {
      packet.number == block and is_due(entries, format.max_blocks(), sent, index)
    }
  }

  claim every block, entry in @entries {
    if succeeds and entries.get(block) != entry { has_entered(@ledger_file, block, entry) }
  }

  // The header follows the ledger's length.
  claim if succeeds and @entries.size != entries.size {
    any io.File.write_at(file, at, bytes) returned _ {
      file.name == @file.name and at == 0 and bytes == wav.header(format, @entries.size)
    }
  }

  // Each step is on the disk before the next begins: silence is withdrawn, the samples are written,
  // and they're entered as sound. That's why a restart can believe the ledger.
  claim before Track.write_blocks(_, blocks) {
    has_synced_each_file() and every block in blocks {
      block.number >= entries.size or has_entered(old @ledger_file, block.number, :unknown)
    }
  }

  claim before Track.declare(_, blocks) {
    every block in blocks { (old self).has_written(block.number, block.samples) }
  }

  claim before Track.declare(_, _) { has_synced_each_file() }
  claim if succeeds { has_synced_each_file() }

  // Nothing is written after the last step.
  claim before Track.withdraw_silence(_, _) { Track.declare never called }
  claim before Track.write_blocks(_, _) { Track.declare never called }
  claim before Track.sync_samples(_, _, _) { Track.declare never called }
  claim Track.declare.calls.size <= 1

  // No header hides a block from a player, even when a late block is the only one stored.
  claim Track.sync_samples.calls.size <= 1
  claim before Track.sync_samples(_, _, length) { length >= entries.size }
  claim before Track.declare(_, blocks) {
    any Track.sync_samples(_, _, length) returned _ {
      every block in blocks { block.number < length }
    }
  }

  (admitted, refused) = admit(@entries, @format.max_blocks(), arrived)
  first = admitted.map(block => block.number).min() else return refused

  @withdraw_silence(admitted)
  failed = @write_blocks(admitted)
  blocks = if failed is some(write) { @salvage(admitted, write.index) } else { take admitted }

  // This only speeds up the proof that every write is synced.
  prove failed is not none or not blocks.is_empty()
  if blocks.map(block => block.number).max() is some(last) {
    @sync_samples(first, max(@entries.size, last + 1))
    prove has_synced_each_file()  // This too only speeds up that proof.
    @declare(blocks)
  }

  if failed is some(write) { fail write.error }
  refused
}

// A restart trusts the ledger's silence, so a block stops being silence before samples go into it.
fn Track.withdraw_silence(self, blocks: [Block]) {
  claim before io.File.write_at(file, _, bytes) {
    file.name == @ledger_file.name and ledger.spells(bytes, [:unknown])
  }

  claim if succeeds { has_synced_each_file() }
  claim every block in blocks {
    if succeeds and block.number < @entries.size {
      has_entered(@ledger_file, block.number, :unknown)
    }
  }

  late = blocks.filter_map(block => if block.number < @entries.size { block.number } else { none })
  for done, number in late {
    invariant every earlier in late[..done] { has_entered(@ledger_file, earlier, :unknown) }
    invariant every io.File.write_at(file, _, _) returned _ {
      done > 0 and file.name == @ledger_file.name
    }

    @ledger_file.write_at(number * ledger.line_size, ledger.encode([:unknown]))
  }

  if not late.is_empty() { @ledger_file.sync() }
}

// Whether these samples have been written to the track, at the moment that the number gives.
spec fn Track.has_written(self, number: Int, samples: [u8]) -> Bool {
  any Track.write_run(track, run) returned _ {
    track.file.name == @file.name
      and track.format == @format
      and any block in run { block.number == number and block.samples == samples }
  }
}

type FailedWrite { index: Size, error: io.Error }

// Writes the samples of each block in turn, up to the first that fails. Blocks that follow on from
// each other share a write, since handing one to another thread takes longer than making it.
fn Track.write_blocks(self, blocks: [Block]) -> FailedWrite? {
  proved require every block in blocks {
    block.samples.size == @format.block_bytes() and not ledger.has_sound(@entries, block.number)
  }

  // All its writes go through `write_run`, so what `store` claims of the runs covers every sample.
  claim never uses files except [Track.write_run]

  claim before io.File.write_at(file, at, _) { file.name == @file.name and at >= 4096 }
  claim every index, block in blocks {
    if index < (result?.index else blocks.size) { @has_written(block.number, block.samples) }
  }

  var start = 0
  while start < blocks.size {
    invariant every earlier in blocks[..start] { @has_written(earlier.number, earlier.samples) }
    invariant every io.File.write_at(file, _, _) returned _ { file.name == @file.name }

    end = run_end(blocks, start)
    @write_run(blocks[start..end]) catch error {
      // It doesn't say how far it got. If no other block fails on its own, the last is blamed.
      while start < end - 1 {
        invariant every earlier in blocks[..start] { @has_written(earlier.number, earlier.samples) }
        invariant every io.File.write_at(file, _, _) returned _ { file.name == @file.name }

        @write_run(blocks[start..start + 1]) catch _ { break }
        start += 1
      }

      return FailedWrite { index: start, error }
    }

    start = end
  }

  none
}

// Returns the index after the last block that follows on from the one at `start`.
fn run_end(blocks: [Block], start: Size) -> Size {
  require start < blocks.size
  claim start < result <= blocks.size
  claim every index in start..result {
    blocks[index].number == blocks[start].number + index - start
  }

  var end = start + 1
  while end < blocks.size and blocks[end].number == blocks[start].number + end - start { end += 1 }
  end
}

// Whether this write has just these blocks' samples, each at the moment that its number gives.
spec fn places(format: Format, run: [Block], at: Int, bytes: [u8]) -> Bool {
  size = format.block_bytes()
  bytes.size == run.size * size and every index, block in run {
    at + index * size == 4096 + block.number * size
      and bytes.slice(index * size, index * size + size) == block.samples
  }
}

fn Track.write_run(self, run: [Block]) {
  proved require every block in run { not ledger.has_sound(@entries, block.number) }
  proved require not run.is_empty() and every index, block in run {
    block.number == run[0].number + index and block.samples.size == @format.block_bytes()
  }

  claim before io.File.write_at(file, at, bytes) {
    file.name == @file.name and places(@format, run, at, bytes)
  }

  claim before io.File.write_at(_, at, bytes) {
    spares_entered_sound(@entries, 4096, @format.block_bytes(), at, bytes)
  }

  claim if succeeds { io.File.write_at returned _ }

  size = @format.block_bytes()
  var samples = List<u8>()
  samples.reserve(run.size * size)
  for done, block in run {
    invariant samples.size == done * size
    invariant every index, earlier in run[..done] {
      samples.slice(index * size, index * size + size) == earlier.samples
    }

    samples.extend(block.samples)
  }

  first = run[0].number
  prove every number in first..(first + run.size) {
    run[number - first].number == number and not ledger.has_sound(@entries, number)
  }

  @file.write_at(wav.offset(@format, first), samples)
}

// Returns the written blocks that can still be entered. The one at `failed` may be partly written,
// so the ledger can't grow past it, which would declare it silence.
fn Track.salvage(self, blocks: [Block], failed: Size) -> List<Block> {
  claim if is_each_once(blocks) { is_each_once(result) }

  end = max(@entries.size, blocks[failed].number)
  blocks[..failed].filter(block => block.number < end)
}

// Syncs what's been written from the block `first` on, with a header for `length` blocks.
fn Track.sync_samples(self, first: Size, length: Size) {
  claim before io.File.write_at(file, at, bytes) {
    file.name == @file.name and at == 0 and bytes == wav.header(@format, length)
  }

  @file.write_at(0, wav.header(@format, length))
  @file.sync() catch e {
    if @entries.find_last_where(entry => entry is :sound(_)) is some(last_sound)
        and first < last_sound {
      fail CopyOwed { cause: e }
    }

    fail e
  }
}

// Whether this entry has been written to this block's line of the ledger.
spec fn has_entered(ledger_file: io.File, block: Int, entry: Entry) -> Bool {
  any io.File.write_at(file, at, bytes) returned _ {
    file.name == ledger_file.name
      and at % 16 == 0
      and ledger.entry_in(bytes, block - at / 16) == entry
  }
}

spec fn is_true_entry(blocks: [Block], number: Int, entry: Entry?) -> Bool {
  (any block in blocks { block.number == number and entry == block.entry() })
    or (entry == :silence and every block in blocks { block.number != number })
}

// Enters these blocks in the ledger as sound, and any that they skip as silence.
fn Track.declare(edit self, blocks: [Block]) {
  proved require is_each_once(blocks)
  proved require every block in blocks { not ledger.has_sound(@entries, block.number) }

  claim if succeeds {
    every block in blocks { @entries.get(block.number) == block.entry() }
  }

  claim @entries.size == old @entries.size
    or any block in blocks { @entries.size == block.number + 1 }
  claim @entries.size >= old @entries.size and every number, entry in @entries {
    entry == ((old @entries).get(number) else :silence)
      or any block in blocks { block.number == number }
  }

  // Each entry that's new has been written to its own line of the file.
  claim every number, entry in @entries {
    if succeeds and (old @entries).get(number) != entry { has_entered(@ledger_file, number, entry) }
  }

  claim if succeeds { has_synced_each_file() }

  claim before io.File.write_at(file, at, bytes) {
    file.name == old @ledger_file.name and spares_entered_sound(old @entries, 0, 16, at, bytes)
  }

  // No line is written that isn't true.
  claim before io.File.write_at(_, at, bytes) {
    at % 16 == 0 and bytes.size % 16 == 0 and every line in 0..(bytes.size / 16) {
      is_true_entry(blocks, at / 16 + line, ledger.entry_in(bytes, line))
    }
  }

  old_size = @entries.size
  for done, block in blocks {
    invariant every earlier in blocks[..done] { @entries.get(earlier.number) == earlier.entry() }
    invariant every number in old_size..@entries.size {
      @entries[number] == :silence or any earlier in blocks { earlier.number == number }
    }

    invariant every io.File.write_at(file, _, _) returned _ { file.name == @ledger_file.name }
    invariant every number in 0..old_size {
      @entries[number] == (old @entries)[number]
        or has_entered(@ledger_file, number, @entries[number])
    }

    @entries.grow_to(block.number + 1, :silence)
    @entries[block.number] = block.entry()
    if block.number < old_size { @write_entries(block.number, block.number + 1) }
  }

  @write_entries(old_size, @entries.size)
  @ledger_file.sync()
}

fn Track.write_entries(self, from: Size, to: Size) {
  claim if succeeds {
    every block in from..to { has_entered(@ledger_file, block, @entries[block]) }
  }

  @ledger_file.write_at(from * ledger.line_size, ledger.encode(@entries[from..to]))
}
