with Inbox = Waiting.new()

// Shows a lane's bytes, with -1 for each hang-up that follows some.
fn shown(arrivals: [Arrival], lane: Size) -> List<Int> {
  var marks = List<Int>()
  for arrival in arrivals {
    if arrival.lane != lane { continue }
    for byte in arrival.bytes { marks.push(Int(byte)) }
    if arrival.has_hung_up and marks.last() != -1 { marks.push(-1) }
  }

  marks
}

test "all that's waiting comes at once, with each hang-up in its place, and a failure last" (
  drawn: List<Arrival>,
) {
  sent = drawn.map(arrival => Arrival { ..arrival, lane: arrival.lane % 2 })
  lane = each(0..2)
  for arrival in sent { Inbox.put(arrival) }
  Inbox.close(Unreadable { reason: "gone" })
  Inbox.put(Arrival { lane: 0, bytes: [1] })
  if not sent.is_empty() {
    expect next() is some(arrivals) and shown(arrivals, lane) == shown(sent, lane)
  }

  expect next() fails Unreadable { .. }
}

test "only bytes take up room, and not the writers that they came from" {
  for _ in 0..10_000 {
    Inbox.put(Arrival { lane: 0, bytes: [1], has_hung_up: true })
  }

  expect Inbox.has_room()

  Inbox.put(Arrival { lane: 0, bytes: List.filled(max_waiting_bytes, u8(0)) })
  expect not Inbox.has_room()

  if each(false, true) { Inbox.abandon() } else { _ = next() }
  expect Inbox.has_room()
}
