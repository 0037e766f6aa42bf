// Keeps a new match small enough to be repaired.
import ./settings { Settings }
import ./timeline { Format }

// A repair holds every block of every language in memory, and one marker can reach the last of
// them.
const max_total_blocks = 200_000_000

// Returns the most hours that a new match can have, which may be 0.
fn hours_that_fit(language_count: Size, format: Format) -> Int {
  require language_count > 0
  claim every hours: Size {
    (hours <= result)
      == (language_count * (hours * 3600 * format.rate / format.block_samples) <= 200_000_000)
  }

  // A last block that isn't whole doesn't count.
  most_samples = (max_total_blocks / language_count + 1) * format.block_samples - 1
  most_samples / (3600 * format.rate)
}

// Returns why a new match would be too large, if it would. One that already exists still opens.
pub fn problem(wanted: Settings) -> LogLine? {
  require not wanted.languages.is_empty()
  claim (result is none) == (wanted.languages.size * wanted.format.max_blocks() <= 200_000_000)

  hours = hours_that_fit(wanted.languages.size, wanted.format)
  if wanted.format.max_hours <= hours { return none }

  advice: LogLine = if hours > 0 {
    "the largest --max-hours that fits is {hours}"
  } else {
    "not even an hour fits, so raise --block-samples"
  }

  "a match of over {max_total_blocks} blocks in all its languages is too large to repair: {advice}"
}
