// The match's timeline, which every track shares. A sample position counts from the start of the
// match, and has a value for each channel.
import json { Json }

// These ranges keep every field of a WAV header, and every file offset, within its type.
pub type Rate = Int where 1 <= it <= 768_000
pub type Channels = Int where 1 <= it <= 64
pub type Bits = Int where it == 16 or it == 24 or it == 32, "has to be 16, 24 or 32"
pub type BlockSamples = Int where 1 <= it <= 1 << 20
pub type Hours = Int where 1 <= it <= 8760

pub data Format {
  rate: Rate,
  channels: Channels,
  bits: Bits,
  block_samples: BlockSamples,
  // Without an end, one wild block number would stretch every track by years of silence.
  max_hours: Hours,
}

pub Format is Json

pub fn Format.sample_bytes(self) -> Int { @channels * (@bits / 8) }

pub fn Format.block_bytes(self) -> Int { @block_samples * @sample_bytes() }

// The number of blocks that the match has room for.
pub fn Format.max_blocks(self) -> Int {
  claim result * @block_samples <= @max_hours * 3600 * @rate < (result + 1) * @block_samples

  @max_hours * 3600 * @rate / @block_samples
}
