// The layout of a track's file: a WAV header, and then the blocks in order.
import ./timeline { Format }

// The header is padded to a whole page, so rewriting it never puts a sample at risk.
pub const header_size = 4096

const ds64_size = 28

// Returns where a block starts in the file.
pub fn offset(format: Format, block: Size) -> Int {
  claim result - 4096 == (block * format.block_samples) * format.channels * (format.bits / 8)

  header_size + block * format.block_bytes()
}

// Returns the size of a file with this many samples. WAV pads them to an even number of bytes.
pub fn file_size(format: Format, samples: Int) -> Int {
  spec length = samples * format.channels * (format.bits / 8)
  claim if samples >= 0 { result % 2 == 0 and 4096 + length <= result <= 4097 + length }

  data_size = samples * format.sample_bytes()
  header_size + data_size + data_size % 2
}

// Whether a player finds exactly this many samples, in this many bytes, and then any padding.
spec fn gives_length(bytes: [u8], samples: Int, length: Int) -> Bool {
  riff_size = 4088 + length + length % 2
  if riff_size < 0xffff_ffff {
    bytes.starts_with("RIFF") and bytes.le32(4) == riff_size and bytes.le32(4092) == length
  } else {
    bytes.starts_with("RF64")
      and bytes.le64(20) == riff_size
      and bytes.le64(28) == length
      and bytes.le64(36) == samples
  }
}

// Returns the header of a track with this many blocks.
pub fn header(format: Format, blocks: Size) -> List<u8> {
  claim result.size == header_size
  claim gives_length(result, blocks * format.block_samples, blocks * format.block_bytes())

  header_for_samples(format, blocks * format.block_samples)
}

// Past 4 GiB the header is RF64 (EBU Tech 3306), whose sizes go in a chunk that until then is only
// padding, so no sample has to move.
pub fn header_for_samples(format: Format, samples: Int) -> List<u8> {
  require samples >= 0
  claim result.size == header_size
  claim gives_length(result, samples, samples * format.sample_bytes())

  data_size = samples * format.sample_bytes()
  riff_size = file_size(format, samples) - 8
  is_large = riff_size >= 0xffff_ffff

  var out = List<u8>()
  put_chunk_start(edit out, if is_large { "RF64" } else { "RIFF" }, riff_size, is_large)
  out.extend("WAVE")
  put_chunk_start(edit out, if is_large { "ds64" } else { "JUNK" }, ds64_size)
  if is_large {
    out.put_le64(u64(riff_size))
    out.put_le64(u64(data_size))
    out.put_le64(u64(samples))
  }

  out.grow_to(20 + ds64_size, 0)

  put_chunk_start(edit out, "fmt ", 16)
  out.put_le16(1)  // integer samples
  out.put_le16(u16(format.channels))
  out.put_le32(u32(format.rate))
  out.put_le32(u32(format.rate * format.sample_bytes()))
  out.put_le16(u16(format.sample_bytes()))
  out.put_le16(u16(format.bits))

  put_chunk_start(edit out, "JUNK", header_size - out.size - 16)
  out.grow_to(header_size - 8, 0)
  put_chunk_start(edit out, "data", data_size, is_large)
  out
}

fn put_chunk_start(edit out: List<u8>, name: Str, size: Int, is_size_in_ds64: Bool = false) {
  out.extend(name)
  out.put_le32(if is_size_in_ds64 { 0xffff_ffff } else { u32(size) })
}
