// Lays picked balls end to end. Every language gets this one layout, which keeps them in step.
import error
import ./markers { Marker }
import ./picks { Pick }

// The match's samples from `start` to just before `end` play from the reel's position `at`.
pub data Span { start: Size, end: Size, at: Size } where start < end

// Returns where a sample of the match is in the reel.
pub fn Span.position_of(self, sample: Size) -> Size { @at + (sample - @start) }

// Where the span ends in the reel.
pub spec fn Span.past(self) -> Int { @at + @end - @start }

// A ball, and where its clip starts in the reel.
pub data Cue { marker: Marker, at: Size }

pub type Reel {
  pub readonly length: Size = 0,
  pub readonly spans: List<Span> = [],
  pub readonly cues: List<Cue> = [],
}
  // The spans fill the reel, with nothing between them.
  claim every index, span in @spans { span.at == length_of(@spans[..index]) }
  claim @length == length_of(@spans)

  // All of each ball's clip plays, from where its cue says.
  claim every cue in @cues {
    any span in @spans { plays(span, cue) }
  }

pub spec fn length_of(spans: [Span]) -> Int {
  if spans.size == 0 { 0 } else { spans[spans.size - 1].past() }
}

spec fn plays(span: Span, cue: Cue) -> Bool {
  span.start <= cue.marker.start
    and cue.marker.end <= span.end
    and cue.at - span.at == cue.marker.start - span.start
}

// The rows have to be in the order of their starts.
pub fn lay_out(rows: [Marker], picks: [Pick]) -> Reel {
  var reel = Reel {}
  for pick in picks {
    for row in pick.first..(pick.last + 1) { reel.add(rows[row], may_share: row > pick.first) }
  }

  reel
}

fn Reel.add(edit self, marker: Marker, may_share: Bool) {
  if may_share and edit @spans.last() is some(span) and span.start <= marker.start < span.end {
    end = max(span.end, marker.end)
    @length = lengthened(@length, end - span.end)
    span.end = end
    @cues.push(Cue { marker, at: span.position_of(marker.start) })
  } else {
    at = @length
    @length = lengthened(at, marker.end - marker.start)
    @spans.push(Span { start: marker.start, end: marker.end, at })
    @cues.push(Cue { marker, at })
  }
}

fn lengthened(length: Size, samples: Size) -> Size {
  Size.of(length + samples) else fail too_long()
}

pub fn too_long() -> error.Error { error.other("no disk has room for a reel so long") }
