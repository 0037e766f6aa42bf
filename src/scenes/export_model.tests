// Compares `export` with a slow, plain model, on generated matches and picks.
import server/scenarios { run_command, write_file }
import ../main { on_empty_disk }
import ../markers
import ../packets
import ./matches { write_settings }
import ./reels { exported }

with scenarios

type BlockFate = sound | silent | damaged
type Fates = List<BlockFate> where it.size <= 8
type Small = Int where 0 <= it <= 11
type Balls = List<(Small, Small)> where 1 <= it.size <= 6
type Ranges = List<(Small, Small)> where 1 <= it.size <= 3

fn model_sample(position: Int) -> Text { "{Char(u8('a' + position))}12345" }

fn numbers(from: Int, to: Int) -> List<Int> { List.filled_by(to - from, at => from + at) }

// The model builds the reel a sample at a time. A block is 2 stereo samples of 24 bits, and the
// track has a letter for each sample.
test "an export agrees with a plain list of samples" (fates: Fates, balls: Balls, ranges: Ranges) {
  set_time_limit(120s)
  on_empty_disk(() => {
    write_settings(
      `"en"`,
      `"rate": 1000, "channels": 2, "bits": 24, "block_samples": 2, "max_hours": 1`,
    )

    var track = ".".repeat(4096), entries = ""
    for block, fate in fates {
      samples = model_sample(2 * block) + model_sample(2 * block + 1)
      track.add(if fate == :damaged { "?{samples[1..]}" } else { samples })
      checksum = packets.checksum(u64(block), samples).hex(8)
      entries.add(if fate == :silent { "silence        \n" } else { "sound  {checksum}\n" })
    }

    write_file("m/en.wav", track)
    write_file("m/en.ledger", entries)
    saved = balls.map(((start, more)) => markers.Marker { ball: "b", start, end: start + more + 1 })
    write_file("m/markers.txt", markers.encode(saved))

    rows = numbers(0, 12).flat_map(start => saved.filter(marker => marker.start == start))
    var arguments = "", played = List<Int>(), table = ""
    for (one, other) in ranges {
      first = min(one % rows.size, other % rows.size)
      last = max(one % rows.size, other % rows.size)
      arguments.add(" b@{first + 1}..b@{last + 1}")
      picked = rows[first..last + 1]
      wanted = numbers(0, 24).filter(at => picked.any(row => row.start <= at < row.end))
      for row in picked {
        at = played.size + wanted.count(sample => sample < row.start)
        lacking = numbers(row.start, row.end).count(sample => fates.get(sample / 2) != :sound)
        verdict = if lacking == 0 { "complete" } else { "lacks {lacking}" }
        table.add(" b {row.start} {row.end} {at} 0:00:00.{at.zero_pad(3)} {verdict}")
      }

      played.extend(wanted)
    }

    is_silent = played.map(sample => fates.get(sample / 2) != :sound)
    var reel = "", silence = ""
    for at, sample in played {
      reel.add(if is_silent[at] { "......" } else { model_sample(sample) })
      if not is_silent[at] { continue }
      if is_silent.get(at - 1) != true { silence.add(" en: silence from {at}") }
      if is_silent.get(at + 1) != true { silence.add(" to {at + 1}") }
    }

    outcome = run_command("export m out{arguments}")
    name = if silence == "" { "en.wav" } else { "en.incomplete.wav" }
    expect outcome.exit_code == 0 and exported() == [("cues.txt", outcome.stdout), (name, reel)]
    expect outcome.stdout.words().list().join(" ")
      == "reel of {played.size} samples (0:00:00.{played.size.zero_pad(3)})"
        + (if silence == "" { " en: no silence" } else { silence })
        + " ball start end at time en{table}"
  })
}
