// Recognizes an image whose last four bytes are a CRC-32 of its own.

pub const size = 4

// CRC-32's polynomial, lowest bit first.
const polynomial: u32 = 0xedb8_8320

// Whether the last four bytes are the CRC-32 of the bytes before them, from any point on. Tools
// differ in whether they invert its register at the start and at the end, so all four ways count.
pub fn is_checksum(image: [u8]) -> Bool {
  claim if result { image.size > size }

  if image.size <= size { return false }
  body = image[..image.size - size]
  stored = image.load_le32(body.size)

  // This is padding, which would pass for the CRC-32 of the padding before it.
  if is_blank(stored) { return false }
  unwinds_to_start(stored, body) or unwinds_to_start(~stored, body)
}

fn is_blank(word: u32) -> Bool { word is 0 | 0xffff_ffff }

// Whether a CRC that begins with a blank register, somewhere in the body, ends with this one.
// Running it backward tries every beginning in one pass.
fn unwinds_to_start(last: u32, body: [u8]) -> Bool {
  var register = last
  for byte in reverse body {
    for _ in 0..8 { register = register_before(register) }
    register ^= byte
    if is_blank(register) { return true }
  }

  false
}

// A CRC's step shifts the register down, and adds the polynomial if a one fell out. Only that can
// set the top bit, so the step can be undone.
fn register_before(register: u32) -> u32 {
  fell_out = register >> 31
  ((register ^ (fell_out * polynomial)) <<% 1) | fell_out
}
