// The chunks that a device receives. Each is the size of its payload in 16 bits, the payload, and
// a CRC-32. A pass's first payloads hold a header, and the others whole operations. If there are
// several passes, an opening chunk comes before them. Numbers are little-endian.
import crc
import sha256
import ./format
import ./update { Update }

// The bytes of a chunk that aren't its payload.
pub const overhead = 6

// The most bytes that a chunk may have.
pub type ChunkSize = Int where 32 <= it <= 0xffff

pub type PassCount = Int where 1 <= it <= 32

// Tells a device how many passes follow, and how much flash they need.
pub fn opening(update: Update, pass_count: PassCount) -> List<u8> {
  claim if pass_count > 1 { format.is_opening(result, update, pass_count) }

  var out = copy "WBPM".bytes
  out.push(u8(pass_count))
  out.put_le32(u32(update.larger_size()))
  out
}

// Tells a device all that it needs to refuse a patch before it has overwritten anything.
pub fn header(update: Update, chunk_size: ChunkSize) -> List<u8> {
  claim format.is_header(result, update.old_image, update.new_image, update.window, chunk_size)

  var out = copy "WBP2".bytes
  out.put_le16(u16(chunk_size))
  out.put_le32(u32(update.window))
  put_size_and_digest(edit out, update.old_image)
  put_size_and_digest(edit out, update.new_image)
  out
}

fn put_size_and_digest(edit out: List<u8>, image: [u8]) {
  out.put_le32(u32(image.size))
  out.extend(sha256.sha256(image))
}

// Each chunk's checksum carries on from the one before, so that a device notices a chunk that's
// lost, repeated or out of order.
pub type Framer { pub readonly checksum: u32 }

pub fn Framer.new() -> Framer { Framer { checksum: 0 } }

pub fn Framer.frame(edit self, payload: [u8]) -> List<u8> {
  require payload.size <= 0xffff

  claim result.size == payload.size + overhead
  claim format.first_chunk(result, old @checksum) == (payload, @checksum)

  var chunk = List<u8>()
  chunk.put_le16(u16(payload.size))
  chunk.extend(payload)
  @checksum = crc.crc32(@checksum, chunk)
  chunk.put_le32(@checksum)
  chunk
}
