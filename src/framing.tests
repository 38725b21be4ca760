import codec

// 0xcbf43926 is the standard check value of CRC-32.
test "a header, worked by hand" {
  update = Update { old_image: "123456789".bytes, new_image: [], window: 4096 }
  expect codec.hex(header(update, 512))
    == "57425031" + "0002" + "00100000" + "09000000" + "2639f4cb" + "00000000" + "00000000"
}

// The checksums come from zlib.
test "a chunk's checksum carries on from the one before" {
  var framer = Framer.new()
  expect codec.hex(framer.frame("ab")) == "02006162054d1754"
  expect codec.hex(framer.frame("c")) == "010063f7f5f7ea"
}

test "only an image's own CRC-32 is left out of what a patch names" {
  checksum: List<u8> = [0x26, 0x39, 0xf4, 0xcb]
  expect size_to_name("123456789".bytes + checksum) == 9
  expect size_to_name("123456780".bytes + checksum) == 13
  for size in 0..=4 { expect size_to_name(List.filled(size, u8(0))) == size }
}
