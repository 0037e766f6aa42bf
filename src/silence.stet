// Where one language's reel has inserted zeros.

// The reel's positions from `start` to just before `end`.
pub data Gap { start: Size, end: Size } where start < end

pub type Silence { pub readonly gaps: List<Gap> = [] }
  // The gaps are in order, and no two touch, so each is one unbroken run.
  claim every index, gap in @gaps {
    every earlier in 0..index { @gaps[earlier].end < gap.start }
  }

pub spec fn Silence.has(self, position: Int) -> Bool {
  any gap in @gaps { gap.start <= position < gap.end }
}

pub spec fn Silence.ends_by(self, position: Int) -> Bool {
  every gap in @gaps { gap.end <= position }
}

pub fn Silence.new() -> Silence { Silence {} }

// Adds a gap that's past all the others. If it touches the last one, they're joined.
pub fn Silence.add(edit self, gap: Gap) {
  proved require @ends_by(gap.start)
  claim @ends_by(gap.end)
  claim every position: Int {
    @has(position) == ((old self).has(position) or gap.start <= position < gap.end)
  }

  if edit @gaps.last() is some(last) and last.end == gap.start {
    last.end = gap.end
  } else {
    @gaps.push(gap)
  }
}

// Counts the silent samples from `start` to just before `end`.
pub fn Silence.count(self, start: Int, end: Int) -> Int {
  require start < end
  claim (result == 0) == every gap in @gaps { gap.end <= start or end <= gap.start }

  first = @gaps.partition_point(gap => gap.end <= start)
  past = @gaps.partition_point(gap => gap.start < end)
  @gaps[first..past].sum(gap => min(gap.end, end) - max(gap.start, start))
}
