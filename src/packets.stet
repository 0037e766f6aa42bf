// How numbered blocks travel through a pipe. A packet is "BLOK", the block's checksum in 4 bytes,
// its number in 8 bytes, and then its samples. Numbers are little-endian.
import crc

const magic = "BLOK"
const header_size = 16

pub data Packet { number: u64, samples: List<u8> }

// The checksum covers the number too, so samples only pass at the moment that they belong to.
pub fn checksum(number: u64, samples: [u8]) -> u32 {
  crc.crc32(crc.crc32(0, number.le_bytes()), samples)
}

pub fn encode(number: u64, samples: [u8]) -> List<u8> {
  concat([magic, checksum(number, samples).le_bytes(), number.le_bytes(), samples])
}

// Finds the packets in a stream that may start, stop or be damaged anywhere.
pub type Decoder {
  pub readonly block_bytes: Size,
  pending: List<u8> = [],
  used: Size = 0,  // how many of the pending bytes are the end of the last packet
}

pub data Decoded { packets: List<Packet> = [], skipped_bytes: Int = 0 }

pub fn Decoder.new(block_bytes: Size) -> Decoder { Decoder { block_bytes } }

// The number of bytes that are waiting for the rest of their packet.
pub fn Decoder.pending_bytes(self) -> Int { @pending.size - @used }

// Takes the stream's next bytes, and returns the packets that they complete.
pub fn Decoder.add(edit self, bytes: [u8]) -> Decoded {
  claim every packet in result.packets { packet.samples.size == @block_bytes }

  @pending.extend(bytes)
  packet_size = header_size + @block_bytes
  var decoded = Decoded {}, at = 0
  while @pending.slice(at, at + packet_size) is some(candidate) {
    if parse(candidate) is some(packet) {
      decoded.packets.push(packet)

      // If its feed died just short of the end, the next packet's start may have completed it.
      @used = magic.size
      at += packet_size - @used
    } else {
      // A feed may have died partway through a packet, so the next one can start at any byte.
      if @used > 0 { @used -= 1 } else { decoded.skipped_bytes += 1 }
      at += 1
    }
  }

  @pending.remove_range(0, at)
  decoded
}

fn parse(candidate: [u8]) -> Packet? {
  if not candidate.starts_with(magic) { return none }
  number = try candidate.le64(8)
  samples = candidate[header_size..]
  if candidate.le32(4) == checksum(number, samples) { Packet { number, samples } } else { none }
}
