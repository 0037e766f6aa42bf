// Words what recovery found.
import ./repair
import ./survey { Survey }
import ./timeline { Format }

// Gives the restart point, and declares the silence in each repaired track.
pub fn repairs(format: Format, restart: Size, surveys: [Survey]) -> Text {
  var out = "restart at block {restart} (sample {restart * format.block_samples})\n"
  for found in surveys {
    entries = repair.repaired_entries(found.findings, restart)
    silent = repair.runs_where(restart, block => entries[block] is :silence)
    if silent.is_empty() { out.add("{found.language}: no silence\n") }
    for run in silent { out.add("{found.language}: silence in {run}\n") }
  }

  out
}
