// Words what was found in a match.
import unicode
import ./clips
import ./markers { Marker }
import ./repair
import ./survey { Survey }
import ./timeline { Format }

// Gives the restart point, and declares the silence in each repaired track.
pub fn repairs(format: Format, restart: Size, surveys: [Survey]) -> Text {
  var out = "restart at block {restart} (sample {restart * format.block_samples})\n"
  for found in surveys {
    entries = repair.repaired_entries(found.findings, restart)
    silent = repair.runs_where(restart, block => entries[block] is :silence)
    if silent.is_empty() { out.add("{found.language}: no silence\n") }
    for run in silent { out.add("{found.language}: silence in {run}\n") }
  }

  out
}

// Returns a table with a row for each ball, and a column for each language.
pub fn balls(format: Format, markers: [Marker], surveys: [Survey]) -> Text {
  proved require every found in surveys { found.depth != :quick }
  claim any unicode.format_table(rows, _) returned text {
    text == result and rows.size > 0 and tells_all(rows[1..], format, markers, surveys)
  }

  heading: List<Text> = ["ball", "start", "end"]
  var rows: List<List<Text>> = [heading + surveys.map(found => found.language)]
  rows.append(ball_rows(format, markers, surveys))
  unicode.format_table(rows, [])
}

// Whether a row names this ball, and says `complete` for just the languages that have all of it.
spec fn tells(row: [Text], format: Format, marker: Marker, surveys: [Survey]) -> Bool {
  row.size == 3 + surveys.size
    and row[0] == marker.ball
    and row[1] == "{marker.start}"
    and row[2] == "{marker.end}"
    and every at, found in surveys {
      (row[3 + at] == "complete")
        == clips.is_all_heard(found.findings, format.block_samples, marker)
    }
}

// Whether there's a true row for each ball, and no other row.
spec fn tells_all(
  rows: [List<Text>],
  format: Format,
  markers: [Marker],
  surveys: [Survey],
) -> Bool {
  (every marker in markers {
    any row in rows { tells(row, format, marker, surveys) }
  })
    and every row in rows {
      any marker in markers { tells(row, format, marker, surveys) }
    }
}

fn ball_rows(format: Format, markers: [Marker], surveys: [Survey]) -> List<List<Text>> {
  proved require every found in surveys { found.depth != :quick }
  claim tells_all(result, format, markers, surveys)

  clips.clips(markers, surveys, format.block_samples).map(clip => {
    marker: List<Text> = [clip.marker.ball, "{clip.marker.start}", "{clip.marker.end}"]
    marker + clip.is_complete.map(is_complete => verdict(is_complete))
  })
}

fn verdict(is_complete: Bool) -> Text {
  if is_complete { "complete" } else { "-" }
}
