// Words what was found in a match.
import unicode
import ./clips
import ./markers { Marker }
import ./repair
import ./survey { Survey }
import ./timeline { Format }

// Gives the restart point, and declares the silence in each repaired track.
pub fn repairs(format: Format, restart: Size, surveys: [Survey]) -> Text {
  var out = "restart at block {restart} (sample {restart * format.block_samples})\n"
  for found in surveys {
    entries = repair.repaired_entries(found.findings, restart)
    silent = repair.runs_where(restart, block => entries[block] is :silence)
    if silent.is_empty() { out.add("{found.language}: no silence\n") }
    for run in silent { out.add("{found.language}: silence in {run}\n") }
  }

  out
}

// Returns a table with a row for each ball, and a column for each language.
pub fn balls(format: Format, markers: [Marker], surveys: [Survey]) -> Text {
  heading: List<Text> = ["ball", "start", "end"]
  var rows: List<List<Text>> = [heading + surveys.map(found => found.language)]
  for clip in clips.clips(markers, surveys, format.block_samples) {
    marker: List<Text> = [clip.marker.ball, "{clip.marker.start}", "{clip.marker.end}"]
    rows.push(marker + clip.is_complete.map(is_complete => verdict(is_complete)))
  }

  unicode.format_table(rows, [])
}

fn verdict(is_complete: Bool) -> Text {
  if is_complete { "complete" } else { "-" }
}
