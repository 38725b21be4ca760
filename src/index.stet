// Finds the places in the window where the old image may have a given four bytes. It's a hash table
// with chains, whose memory goes by the window and not by the image. Its answers are only hints.

pub const key_size = 4

// An entry is a position in the old image plus one, or 0 for none.
pub type Index {
  old_image: [u8],
  latest: List<u32>,   // by hash
  earlier: List<u32>,  // by position, as a ring: the entry before it that has the same hash
  end: Size,           // the next position to add
}

pub fn Index.new(old_image: [u8], window: Size) -> Index {
  ring_size = 1 << min(window, old_image.size).bit_width()
  Index {
    old_image,
    latest: List.filled(2 * ring_size, u32(0)),
    earlier: List.filled(ring_size, u32(0)),
    end: 0,
  }
}

fn Index.bucket(self, bytes: [u8]) -> Size {
  hash = (u64(bytes.load_le32(0)) *% 0x9e37_79b9_7f4a_7c15) >> 31
  Int(hash) & (@latest.size - 1)
}

// Adds the positions in `start..end`. Neither number may be lower than in the call before.
pub fn Index.slide_to(edit self, start: Size, end: Size) {
  for position in max(start, @end)..min(end, @old_image.size - key_size + 1) {
    bucket = @bucket(@old_image[position..])
    @earlier[position & (@earlier.size - 1)] = @latest[bucket]
    @latest[bucket] = u32(position + 1)
  }

  @end = end
}

// Returns the last position that may start with the same four bytes.
pub fn Index.last_like(self, bytes: [u8]) -> Size? {
  if bytes.size < key_size { return none }
  Size.of(Int(@latest[@bucket(bytes)]) - 1)
}

// Returns the next position back that may start with the same bytes as this one, which has to be in
// the window.
pub fn Index.previous(self, position: Size) -> Size? {
  Size.of(Int(@earlier[position & (@earlier.size - 1)]) - 1)
}
