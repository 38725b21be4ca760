// Makes builds that a checksum can't tell apart, for tests that a device still can.
import crc
import random
import ./samples { noise }

// A layout is a list of these. A checksum is a CRC-32 of the image so far, from the start of the
// part with that number.
pub type Part =
  | bytes(List<u8>)
  | code(CodeSize)
  | padding(u8)
  | checksum(first_part: u8, seed: u32, is_inverted: Bool)

pub type CodeSize = Int where 0 <= it <= 2000

// Every image with these parts has the same layout, and code of its own.
pub fn image(parts: [Part], edit rng: random.Rng) -> List<u8> {
  var out = List<u8>(), starts = List<Size>()
  for piece in parts {
    starts.push(out.size)
    match piece {
      :bytes(bytes) => out.extend(bytes)
      :code(size) => out.extend(rng.bytes(size))
      :padding(size) => out.grow_by(size, 0xff)
      :checksum(first_part, seed, is_inverted) => {
        sum = crc.crc32(seed, out[starts[first_part % starts.size]..])
        out.put_le32(if is_inverted { ~sum } else { sum })
      }
    }
  }

  out
}

pub fn checksum_from(first_part: u8, seed: u32 = 0, is_inverted: Bool = false) -> Part {
  :checksum(first_part, seed, is_inverted)
}

// Returns one build in each of the layouts that firmware commonly has.
pub fn in_common_layouts(version: Str, code: [u8]) -> List<List<u8>> {
  (header, body) = (Part.bytes(copy version.bytes), Part.bytes(copy code))
  layouts: List<List<Part>> = [
    [body],
    [body, checksum_from(0)],
    [body, checksum_from(0, is_inverted: true)],  // as in a DFU file
    [header, body, checksum_from(1)],
    [header, body, checksum_from(1, seed: 0x1234_5678)],
    [header, body, checksum_from(1), :padding(250), :padding(250)],
    [header, body, checksum_from(1), :bytes(noise(8000, seed: 99)), checksum_from(3)],
    [header, body, checksum_from(1), checksum_from(0)],
  ]

  var rng = random.new(1)
  layouts.map(parts => image(parts, edit rng))
}

pub fn with_own_checksum(text: Str) -> List<u8> { text.bytes + crc.crc32(0, text).le_bytes() }

// Returns another image of the same size that a CRC-32 can't tell from this one. Any such image
// differs by CRC-32's polynomial, added in one or more places.
pub fn with_same_crc(original: [u8], edit rng: random.Rng) -> List<u8> {
  require original.size >= 5

  var other = copy original
  for _ in 0..2 * rng.below(4) + 1 {  // An odd number of them can't cancel out.
    start = rng.below(original.size - 4)
    polynomial = u64(0x1_db71_0641) << rng.below(8)
    for at in 0..5 { other[start + at] ^= polynomial.le_bytes()[at] }
  }

  expect other != original and crc.crc32(0, other) == crc.crc32(0, original)
  other
}
