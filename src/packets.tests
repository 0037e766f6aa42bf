test "a packet has the documented layout" {
  // The checksum is zlib's crc32 of the last 12 bytes.
  expect encode(258, "abcd")
    == concat(["BLOK", u32(0x9aa6953d).le_bytes(), "\u{2}\u{1}\0\0\0\0\0\0abcd"])
}

test "a change to any byte of a packet loses that packet alone" {
  var stream = concat([encode(0, "aaaa"), encode(1, "bbbb"), encode(2, "cccc")])
  stream[each(20..40)] ^= each(1, 0x80)
  var decoder = Decoder.new(4)
  decoded = decoder.add(stream)
  expect decoded.packets.map(packet => packet.number) == [0, 2] and decoded.skipped_bytes == 20
}

test "samples that look like a packet are only samples" {
  inner = concat([encode(7, "x".repeat(4)), "tail"])
  var decoder = Decoder.new(inner.size)
  expect decoder.add(encode(1, inner)).packets == [Packet { number: 1, samples: inner }]
}

// What a feed sends: a whole packet, or the start of one before it dies.
type Sent = whole(number: u64, samples: [u8; 4]) | cut_short(number: u8, size: CutSize)
type CutSize = Int where 1 <= it < 20
type ReadSize = Int where 1 <= it <= 50

test "every whole packet is found, however the stream is split" (
  sent: List<Sent>,
  read_size: ReadSize,
) {
  var stream = List<u8>(), expected = List<Packet>()
  for item in sent {
    match item {
      :whole(number, samples) => {
        stream.extend(encode(number, samples))
        expected.push(Packet { number, samples: copy samples[..] })
      }
      :cut_short(number, size) => stream.extend(encode(number, "lost")[..size])
    }
  }

  var decoder = Decoder.new(4), found = List<Packet>(), skipped_bytes = 0
  for piece in stream.chunks(read_size) {
    decoded = decoder.add(piece)
    found.extend(decoded.packets)
    skipped_bytes += decoded.skipped_bytes
  }

  expect found == expected
  expect found.size * 20 + skipped_bytes + decoder.pending_bytes() == stream.size
}

test "a packet that lacks only a last B doesn't swallow the next one" {
  var decoder = Decoder.new(4)
  _ = decoder.add(encode(0, "aaaB")[..19])
  expect decoder.add(encode(1, "bbbb")).packets.map(packet => packet.number) == [0, 1]
}

type Few = Int where 0 <= it <= 4

// Each packet ends with `echo` bytes that look like the start of the next, and lacks its last few.
test "a packet is found wherever the stream has one, even if it overlaps another" (
  sent: List<(Few, Few)>,
  read_size: ReadSize,
) {
  var stream = List<u8>()
  for number, (echo, missing) in sent {
    stream.extend(encode(u64(number), "....BLOK"[echo..echo + 4])[..20 - missing])
  }

  var expected = List<Packet>(), in_packets = Set<Int>()
  for at in 0..stream.size {
    bytes = stream.slice(at, at + 20) else break
    if bytes.le64(8) is some(number) and bytes == encode(number, bytes[16..]) {
      expected.push(Packet { number, samples: bytes[16..] })
      for covered in at..(at + 20) { _ = in_packets.add(covered) }
    }
  }

  var decoder = Decoder.new(4), found = List<Packet>(), skipped_bytes = 0
  for piece in stream.chunks(read_size) {
    decoded = decoder.add(piece)
    found.extend(decoded.packets)
    skipped_bytes += decoded.skipped_bytes
  }

  expect found == expected
  expect in_packets.size + skipped_bytes + decoder.pending_bytes() == stream.size
}
