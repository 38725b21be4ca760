// Finds the places in the window where the old image may have a given key, of `key_size` bytes.
// It's a hash table with chains, whose memory goes by the window and not by the image. Its answers
// are only hints.

// An entry is a position in the old image plus one, or 0 for none.
pub type Index<key_size> {
  old_image: [u8],
  pub readonly window: Size,
  latest: List<u32>,   // by hash
  earlier: List<u32>,  // by position, as a ring: the entry before it that has the same hash
  end: Size,           // the next position to add
}

pub fn Index.new<key_size>(old_image: [u8], window: Size) -> Index<key_size> {
  // The least power of two that holds the window. Filling an index mostly waits for memory.
  ring_size = 1 << max(min(window, old_image.size) - 1, 0).bit_width()
  Index {
    old_image,
    window,
    latest: List.filled(2 * ring_size, u32(0)),
    earlier: List.filled(ring_size, u32(0)),
    end: 0,
  }
}

// A key is a whole number of 32-bit words.
fn Index.bucket(self, bytes: [u8]) -> Size {
  var sum = u64(0)
  key = bytes[..key_size]
  for at in 0..key_size / 4 { sum = sum *% 5 +% u64(key.load_le32(4 * at)) }
  Int((sum *% 0x9e37_79b9_7f4a_7c15) >> 31) & (@latest.size - 1)
}

// Adds the positions in `start..end`. Neither number may be lower than in the call before.
pub fn Index.slide_to(edit self, start: Size, end: Size) {
  for position in max(start, @end)..min(end, @old_image.size - key_size + 1) {
    bucket = @bucket(@old_image[position..])
    @earlier[position & (@earlier.size - 1)] = @latest[bucket]
    @latest[bucket] = u32(position + 1)
  }

  @end = end
}

// Returns the last position that may start with the same key.
pub fn Index.last_like(self, bytes: [u8]) -> Size? {
  if bytes.size < key_size { return none }
  Size.of(Int(@latest[@bucket(bytes)]) - 1)
}

// Returns the next position back that may start with the same key as this one, which has to be in
// the window.
pub fn Index.previous(self, position: Size) -> Size? {
  Size.of(Int(@earlier[position & (@earlier.size - 1)]) - 1)
}
