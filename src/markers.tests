const first = Marker { ball: "0.1", start: 10, end: 250 }
const second = Marker { ball: "0.2", start: 300, end: 400 }

test "a marker is a ball and two positions, in order" {
  expect parse(each("0.1 10 250", " 0.1\t10  250\r")) == first
  for line in ["", "0.1 10", "0.1 10 250 9", "0.1 10 10", "0.1 11 10", "0.1 -1 10", "0.1 1 2.5"] {
    expect parse(line) is none
  }

  expect parse("0.1 0 99999999999999999999") is none and parse("\u{1b}[2J 1 2") is none
}

test "any marker that's accepted reads back once it's saved" (ball: Text, start: u32, size: u32) {
  marker = parse("{ball} {start} {Int(start) + size}") else return
  expect decode(encode([marker, first])) == Saved { markers: [marker, first] }
}

test "a saved line that's cut short or changed is never taken for a marker" {
  whole = encode([first, second])
  start = encode([first]).size
  at = each((start + 1)..(whole.size - 1))
  expect decode(whole[..at])
    == Saved { markers: [first], damaged: concat([whole[start..at], "\n"]) }

  var changed = copy whole.bytes
  changed[at] ^= 1
  expect decode(changed).markers == [first]
}

test "a line may arrive in pieces, but not from two writers" {
  var decoder = Decoder.new()
  expect decoder.add("0.1 10 2", false) == Decoded {}
  expect decoder.add("50\n\n0.2 300 4000", true)
    == Decoded { markers: [first], bad_lines: ["0.2 300 4000"] }
  expect decoder.add("0.2 300 400\n", true) == Decoded { markers: [second] }
}

test "a line that's too long is refused whole" {
  var decoder = Decoder.new()
  longest = "b".repeat(4091) + " 1 2"
  decoded = decoder.add("{longest}\n{longest}345\n0.1 10 250\n", false)
  expect decoded.markers.map(marker => marker.end) == [2, 250] and decoded.bad_lines.size == 1
}
