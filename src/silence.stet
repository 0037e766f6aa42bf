// Where one language's reel has inserted zeros.

// The reel's positions from `start` to just before `end`.
pub data Gap { start: Size, end: Size } where start < end

pub type Silence { pub readonly gaps: List<Gap> = [] }

pub fn Silence.new() -> Silence { Silence {} }

// Adds a gap that's past all the others. If it touches the last one, they're joined.
pub fn Silence.add(edit self, gap: Gap) {
  if edit @gaps.last() is some(last) and last.end == gap.start {
    last.end = gap.end
  } else {
    @gaps.push(gap)
  }
}

// Counts the silent samples from `start` to just before `end`.
pub fn Silence.count(self, start: Int, end: Int) -> Int {
  first = @gaps.partition_point(gap => gap.end <= start)
  past = @gaps.partition_point(gap => gap.start < end)
  @gaps[first..past].sum(gap => min(gap.end, end) - max(gap.start, start))
}
