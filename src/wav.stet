// The layout of a track's file: a WAV header, and then the blocks in order.
import ./timeline { Format }

// The header is padded to a whole page, so rewriting it never puts a sample at risk.
pub const header_size = 4096

const ds64_size = 28

// Returns where a block starts in the file.
pub fn offset(format: Format, block: Size) -> Int {
  claim result - 4096 == (block * format.block_samples) * format.channels * (format.bits / 8)

  header_size + block * format.block_bytes()
}

// Returns the header of a track with this many blocks. Past 4 GiB it's RF64 (EBU Tech 3306), whose
// sizes go in a chunk that until then is only padding, so no sample has to move.
pub fn header(format: Format, blocks: Size) -> List<u8> {
  claim result.size == header_size

  // A player finds the length of exactly this many blocks.
  spec length = blocks * format.block_bytes()
  claim if 4088 + length < 0xffff_ffff {
    result.starts_with("RIFF") and result.le32(4) == 4088 + length and result.le32(4092) == length
  }

  claim if 4088 + length >= 0xffff_ffff {
    result.starts_with("RF64")
      and result.le64(20) == 4088 + length
      and result.le64(28) == length
      and result.le64(36) == blocks * format.block_samples
  }

  data_size = blocks * format.block_bytes()
  riff_size = header_size - 8 + data_size
  is_large = riff_size >= 0xffff_ffff

  var out = List<u8>()
  put_chunk_start(edit out, if is_large { "RF64" } else { "RIFF" }, riff_size, is_large)
  out.extend("WAVE")
  put_chunk_start(edit out, if is_large { "ds64" } else { "JUNK" }, ds64_size)
  if is_large {
    out.put_le64(u64(riff_size))
    out.put_le64(u64(data_size))
    out.put_le64(u64(blocks * format.block_samples))
  }

  out.grow_to(20 + ds64_size, 0)

  put_chunk_start(edit out, "fmt ", 16)
  out.put_le16(1)  // integer samples
  out.put_le16(u16(format.channels))
  out.put_le32(u32(format.rate))
  out.put_le32(u32(format.rate * format.sample_bytes()))
  out.put_le16(u16(format.sample_bytes()))
  out.put_le16(u16(format.bits))

  put_chunk_start(edit out, "JUNK", header_size - out.size - 16)
  out.grow_to(header_size - 8, 0)
  put_chunk_start(edit out, "data", data_size, is_large)
  out
}

fn put_chunk_start(edit out: List<u8>, name: Str, size: Int, is_size_in_ds64: Bool = false) {
  out.extend(name)
  out.put_le32(if is_size_in_ds64 { 0xffff_ffff } else { u32(size) })
}
