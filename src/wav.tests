const studio = Format { rate: 48_000, channels: 2, bits: 24, block_samples: 4800, max_hours: 168 }

// Walks the chunks as a player does, and returns each one's name, size and place.
fn chunks(bytes: [u8]) -> List<(Text, Int, Int)> {
  var found = List<(Text, Int, Int)>(), at = 12
  while bytes.le32(at + 4) is some(size) {
    found.push((bytes[at..at + 4].utf8_lossy(), Int(size), at + 8))
    at += 8 + size
  }

  found
}

test "a short track is a plain WAV file" {
  bytes = header(studio, 10)
  expect bytes.starts_with("RIFF") and bytes.le32(4) == 4088 + 288_000 and bytes[8..12] == "WAVE"
  expect chunks(bytes)
    == [("JUNK", 28, 20), ("fmt ", 16, 56), ("JUNK", 4008, 80), ("data", 288_000, 4096)]
  expect bytes[56..72] == [1, 0, 2, 0, 0x80, 0xbb, 0, 0, 0, 0x65, 4, 0, 6, 0, 24, 0]
}

test "a track becomes RF64 with the first block that takes it past 4 GiB" {
  expect header(studio, 149_130).starts_with("RIFF")

  bytes = header(studio, 149_131)
  expect bytes.starts_with("RF64") and bytes.le32(4) == 0xffff_ffff
  expect chunks(bytes)
    == [("ds64", 28, 20), ("fmt ", 16, 56), ("JUNK", 4008, 80), ("data", 0xffff_ffff, 4096)]
  expect bytes.le64(20) == 4_294_976_888 and bytes.le64(28) == 4_294_972_800
  expect bytes.le64(36) == 715_828_800 and bytes.le32(44) == 0
}

test "the longest match of any format has a header" (format: Format) {
  expect header(format, format.max_blocks()).size == 4096
}

test "an odd number of bytes is padded, which counts in the file's size but not the samples'" {
  mono = Format { ..studio, channels: 1 }
  bytes = header_for_samples(mono, 3)
  expect file_size(mono, 3) == 4106 and bytes.le32(4) == 4098 and bytes.le32(4092) == 9

  // These are the longest plain file and the shortest RF64 one.
  expect header_for_samples(mono, 1_431_654_402).le32(4) == 0xffff_fffe
  large = header_for_samples(mono, 1_431_654_403)
  expect large.starts_with("RF64") and large.le64(20) == 4_294_967_298
  expect large.le64(28) == 4_294_963_209 and large.le64(36) == 1_431_654_403
}
