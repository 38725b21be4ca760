// Makes builds that a checksum can't tell apart, for tests that a device still can.
import crc
import random

// Returns another image of the same size that a CRC-32 can't tell from this one. Any such image
// differs by CRC-32's polynomial, added in one or more places.
pub fn with_same_crc(image: [u8], edit rng: random.Rng) -> List<u8> {
  require image.size >= 5

  var other = copy image
  for _ in 0..2 * rng.below(4) + 1 {  // An odd number of them can't cancel out.
    start = rng.below(image.size - 4)
    polynomial = u64(0x1_db71_0641) << rng.below(8)
    for at in 0..5 { other[start + at] ^= polynomial.le_bytes()[at] }
  }

  expect other != image and crc.crc32(0, other) == crc.crc32(0, image)
  other
}
