import ./markers { Marker }
import ./picks { Pick }
import ./reel { lay_out }
import ./silence { Gap }

test time {
  6, 0                => "0:00:00.000"
  6, 22               => "0:00:03.666"
  48_000, 47          => "0:00:00.000"
  48_000, 172_799_999 => "0:59:59.999"
  48_000, 172_800_000 => "1:00:00.000"
  1, 604_861          => "168:01:01.000"
  768_000, 1 << 56    => "26062497:50:36.885"
}

test "a gap that two clips share is declared once, and counts against both" {
  rows = [Marker { ball: "0.1", start: 10, end: 16 }, Marker { ball: "0.2", start: 14, end: 19 }]
  var silence = Silence.new()
  silence.add(Gap { start: 3, end: 5 })
  silence.add(Gap { start: 8, end: 9 })
  dubs = [Dub { language: "en", silence: Silence.new() }, Dub { language: "hi", silence }]
  expect text(2, lay_out(rows, [Pick { first: 0, last: 1 }]), dubs) == """
    reel of 9 samples (0:00:04.500)
    en: no silence
    hi: silence from 3 to 5
    hi: silence from 8 to 9

    ball  start  end  at  time         en        hi
    0.1   10     16   0   0:00:00.000  complete  lacks 2
    0.2   14     19   4   0:00:02.000  complete  lacks 2

    """
}
