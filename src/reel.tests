fn rows_of(clips: [(Size, Size)]) -> List<Marker> {
  clips.map(((start, end)) => Marker { ball: "0.1", start, end })
}

// The match's sample at each position of the reel.
fn played(reel: Reel) -> List<Int> {
  var samples = List<Int>()
  for span in reel.spans {
    expect span.at == samples.size
    for sample in span.start..span.end { samples.push(sample) }
  }

  expect reel.length == samples.size
  samples
}

test "a range plays each sample once, whether its clips overlap, nest, tie, touch or are apart" {
  rows = rows_of([(0, 5), (1, 2), (3, 6), (3, 4), (6, 7), (9, 11)])
  reel = lay_out(rows, [Pick { first: 0, last: 5 }])
  expect played(reel) == [0, 1, 2, 3, 4, 5, 6, 9, 10]
  expect reel.cues.map(cue => Int(cue.at)) == [0, 1, 3, 3, 6, 7]
}

test "separate picks never share" {
  rows = rows_of([(0, 3), (2, 4)])
  (first, second) = (Pick { first: 0, last: 0 }, Pick { first: 1, last: 1 })
  reel = lay_out(rows, [first, second, second, first])
  expect played(reel) == [0, 1, 2, 2, 3, 2, 3, 0, 1, 2]
  expect reel.cues.map(cue => Int(cue.at)) == [0, 3, 5, 7]
}

test "a reel that's too long to count is refused" {
  whole = Pick { first: 0, last: 0 }
  expect lay_out(rows_of([(0, 1 << 56)]), [whole, whole]) fails error.Error { .. }
}
