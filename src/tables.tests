// Draws repetitive images, and edits to them, for tests of how small a patch is.
import random

// A table or a picture of two values. Each entry has `width` bytes, and they come in runs of up to
// 2 ^ `run_bits` entries.
pub data Table { seed: u64, width: Width, run_bits: RunBits, is_flags: Bool }
pub type Width = Int where 1 <= it <= 8
pub type RunBits = Int where 0 <= it <= 11

pub fn Table.image(self, size: Size) -> List<u8> {
  var rng = random.new(@seed), image = List<u8>()
  while image.size < size {
    value = if @is_flags {
      u64(rng.below(2))
    } else {
      [u64(0x1f30_4a5b_6c7d_8e9f), ~u64(0)][rng.below(2)]
    }

    for _ in 0..=rng.below(1 << @run_bits) { image.extend(value.le_bytes()[..@width]) }
  }

  image.truncate(size)
  image
}

pub type Change = add(List<u8>) | repeat(u8) | remove(u8) | flip

// Makes the changes at random places, in order. It leaves out any that would take the bytes after
// it out of the reach of a window of 1024.
pub fn edited(image: [u8], changes: [Change], edit rng: random.Rng) -> List<u8> {
  places = List.filled_by(changes.size, _ => rng.below(image.size)).sorted()
  var out = List<u8>(), at = 0
  for number, change in changes {
    place = max(places[number], at)
    out.extend(image[at..place])
    at = place

    rest = image[at..]
    (added, removed) = match change {
      :add(bytes) => (bytes, 0)
      :repeat(size) => (copy rest.first_items(size), 0)
      :remove(size) => (List<u8>(), min(size, rest.size))
      :flip => (rest.first_items(1).map(byte => byte ^ 1), min(1, rest.size))
    }

    if -512 <= (at + removed) - (out.size + added.size) < 512 {
      out.extend(added)
      at += removed
    }
  }

  out + image[at..]
}
