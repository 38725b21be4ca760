import codec
import crc
import random

fn with_ending(text: Str, hex: Str) -> List<u8> {
  text.bytes + (codec.from_hex(hex) else panic("that isn't hex"))
}

// The endings come from zlib. The first two are the check values of CRC-32 and of JAMCRC.
test "a CRC-32 is found with or without each inversion, and with or without a header" {
  ending = each("2639f4cb", "d9c60b34", "77d202d2", "882dfd2d")
  header = each("", "v1")
  expect is_checksum(with_ending("{header}123456789", ending))
  expect not is_checksum(with_ending("{header}123456780", ending))
}

test "padding isn't a checksum, and nor is an image of four bytes or fewer" {
  expect not is_checksum("code".bytes + List.filled(each(4, 5, 8, 100), u8(each(0, 0xff))))
  expect not is_checksum("1234".bytes[..each(0..=4)])
}

// Tries every beginning in turn, with std's CRC-32.
fn has_section_with(checksum: u32, body: [u8]) -> Bool {
  for start in 0..body.size {
    for seed in [u32(0), 0xffff_ffff] {
      sum = crc.crc32(seed, body[start..])
      if checksum == sum or checksum == ~sum { return true }
    }
  }

  false
}

test "it agrees with a slow search, on a true checksum and on one that's a bit off" (
  seed: u64,
  header_size: u8,
  section_size: u8,
) {
  var rng = random.new(seed)
  body = rng.bytes(Int(header_size) + section_size)
  sum = crc.crc32(0, body[header_size..])
  for stored in [sum, ~sum, sum ^ (u32(1) << rng.below(32))] {
    expected = 0 < stored < 0xffff_ffff and has_section_with(stored, body)
    expect is_checksum(body + stored.le_bytes()) == expected
  }
}
