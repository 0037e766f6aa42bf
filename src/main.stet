// instep: records commentary in several languages, and keeps the tracks in step through a crash.
import cli
import io
import ./folder { Language, Settings }
import ./timeline { Format }

// Records commentary in several languages, and keeps the tracks in step through a crash.
type Command =
  | init(dir: cli.File, languages: List<Language>, InitOptions)  // set up a match's folder

Command is cli.Cli

data InitOptions {
  rate: timeline.Rate = 48_000,                 // samples a second
  channels: timeline.Channels = 1,              // channels in each language
  bits: timeline.Bits = 16,                     // 16, 24 or 32, signed and little-endian
  block_samples: timeline.BlockSamples = 4800,  // samples in each block
  max_hours: timeline.Hours = 168,              // refuse anything later than this in the match
}

fn run(command: Command) {
  match command {
    :init(dir, languages, InitOptions { rate, channels, bits, block_samples, max_hours }) => {
      format = Format { rate, channels, bits, block_samples, max_hours }
      folder.create(dir.path(), Settings { languages, format })
    }
  }
}

fn main() -> u8 {
  command = cli.read<Command>("instep") catch e { return cli.report(e) }
  run(command) catch e { return io.report(1, "instep: {e}") }
  0
}
