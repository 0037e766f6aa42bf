// Returns the rows that a pick names, or why it's refused. Row n starts at sample 10 × n.
fn picked(names: Str, pick: Str) -> Text {
  var rows = List<Marker>()
  for row, ball in names.words().list() {
    rows.push(Marker { ball, start: row * 10, end: row * 10 + 5 })
  }

  found = find(rows, pick) catch e { return "{e}" }
  "{found.first}-{found.last}"
}

test picked {
  "a b c", "b"        => "1-1"
  "a b c", "b@1"      => "1-1"
  "a b a", "a@2"      => "2-2"
  "a b c", "a..c"     => "0-2"
  "a b c", "b..b"     => "1-1"
  "a b a", "a@1..a@2" => "0-2"
  "a b c", "d"        => "no row is named d"
  "", ""              => `no row is named ""`
  "a b a", "a@0"      => `no row is named "a@0"`
  "a b a", "a@3"      => `no row is named "a@3"`
  "a b a", "a@+1"     => `no row is named "a@+1"`
  "a b a", "a@"       => `no row is named "a@"`
  "a b c", "d..a"     => "no row is named d, in the range d..a"
  "a b c", "a.."      => `no row is named "", in the range a..`
  "a b c", "a..b..c"  => "no row is named b..c, in the range a..b..c"
  "a b c", "c..a"     => "the range c..a runs backward"
}

test "a name that several rows have is refused with each one's start, even as an end" {
  expect picked("a b a", each("a", "a..b", "b..a"))
    == "several rows are named a: a@1 starts at 0, a@2 starts at 20"
  expect picked("wide ".repeat(2000), "wide").ends_with(", wide@2000 starts at 19990")
}

test "a pick or an end that's exactly a ball's name means that name" {
  expect picked("a a..b b", "a..b") == "1-1"
  expect picked("a b b..c c", "a..b..c") == "0-2"
  expect picked("x x x@1", "x@1") == "2-2" and picked("x x x@1", "x@01..x@1") == "0-2"
  expect picked("x x@1 x@1", "x@1").starts_with("several rows")
  expect picked("x x@1 x@1", "x@1@2") == "2-2"
}

test "each row of a name that looks like a range can be picked, and so can the range" {
  names = "a a..b a..b b b b"
  expect picked(names, "a..b").ends_with("a..b@1 starts at 10, a..b@2 starts at 20")
  expect picked(names, "a..b@2") == "2-2"
  expect picked(names, "a@1..b@2") == "0-4" and picked(names, "a..b@3") == "0-5"
}

test "a number too large for any table names no row" {
  expect picked("a", "a@" + each("18446744073709551615", "9".repeat(40))).starts_with("no row")
}
