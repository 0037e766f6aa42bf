// Finds the rows of the table of balls that a pick names: `NAME`, `NAME@N` or `FIRST..LAST`.
import error
import system
import ./markers { Marker }

// Consecutive rows, including both ends.
pub data Pick { first: Size, last: Size } where first <= last

// A ball's name can be any word, even `a..b` or `a@1`, so a range is the last reading that's tried.
pub fn find(rows: [Marker], pick: Str) -> Pick {
  if find_row(rows, pick) is some(row) { return Pick { first: row, last: row } }
  (from, some(to)) = pick.cut_text("..") else fail error.other("no row is named {pick}")

  first = find_row(rows, from) else fail error.other("no row is named {from}, in the range {pick}")
  last = find_row(rows, to) else fail error.other("no row is named {to}, in the range {pick}")
  if first > last { fail error.other("the range {pick} runs backward") }
  Pick { first, last }
}

// Returns the row for `NAME` or `NAME@N`, if there is one. Fails if there are several.
fn find_row(rows: [Marker], word: Str) -> Size? {
  match rows_named(rows, word) {
    [] => {}
    [only] => return only
    else => fail error.other(choices(rows, word))
  }

  (name, some(digits)) = word.cut_last('@') else return none
  number = try Size.of(try digits.parse_digits(10))
  rows_named(rows, name).get(number - 1)
}

fn rows_named(rows: [Marker], name: Str) -> List<Size> {
  var found = List<Size>()
  for row, marker in rows {
    if marker.ball == name { found.push(row) }
  }

  found
}

fn choices(rows: [Marker], name: Str) -> LogLine {
  var listed = List<Text>()
  for index, row in rows_named(rows, name) {
    listed.push("{name}@{index + 1} starts at {rows[row].start}")
  }

  "several rows are named {name}: {system.unquoted_line(listed.join(", "))}"
}
