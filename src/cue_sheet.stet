// Words what's in a reel: its length, each language's silence, and where each ball plays.
import unicode
import ./reel { Cue, Reel }
import ./silence { Silence }
import ./timeline { Rate }

// One language's reel, and where it has inserted zeros.
pub data Dub { language: Text, silence: Silence }

pub fn text(rate: Rate, reel: Reel, dubs: [Dub]) -> Text {
  var out = "reel of {reel.length} samples ({time(rate, reel.length)})\n"
  for dub in dubs {
    if dub.silence.gaps.is_empty() { out.add("{dub.language}: no silence\n") }
    for gap in dub.silence.gaps {
      out.add("{dub.language}: silence from {gap.start} to {gap.end}\n")
    }
  }

  heading: List<Text> = ["ball", "start", "end", "at", "time"]
  var rows: List<List<Text>> = [heading + dubs.map(dub => dub.language)]
  for cue in reel.cues { rows.push(row(rate, cue, dubs)) }
  out.add("\n{unicode.format_table(rows, [])}")
  out
}

fn row(rate: Rate, cue: Cue, dubs: [Dub]) -> List<Text> {
  marker = cue.marker
  cells: List<Text> = [
    marker.ball,
    "{marker.start}",
    "{marker.end}",
    "{cue.at}",
    time(rate, cue.at),
  ]
  cells + dubs.map(dub => verdict(cue, dub.silence))
}

fn verdict(cue: Cue, silence: Silence) -> Text {
  spec past = cue.at + cue.marker.end - cue.marker.start
  claim (result == "complete")
    == every gap in silence.gaps { gap.end <= cue.at or past <= gap.start }

  lacking = silence.count(cue.at, cue.at + (cue.marker.end - cue.marker.start))
  if lacking == 0 { "complete" } else { "lacks {lacking}" }
}

// Gives a position as H:MM:SS.mmm, rounded down.
fn time(rate: Rate, position: Size) -> Text {
  seconds = position / rate
  ms = position % rate * 1000 / rate
  "{seconds / 3600}:{(seconds / 60 % 60).zero_pad(2)}:{(seconds % 60).zero_pad(2)}.{ms.zero_pad(3)}"
}
