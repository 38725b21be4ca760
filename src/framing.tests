import codec

// The digests come from sha256sum.
test "a header, worked by hand" {
  update = Update { old_image: "abc".bytes, new_image: [], window: 4096 }
  old_digest = "ba7816bf8f01cfea414140de5dae2223b00361a396177a9cb410ff61f20015ad"
  new_digest = "e3b0c44298fc1c149afbf4c8996fb92427ae41e4649b934ca495991b7852b855"
  expect codec.hex(header(update, 512))
    == "57425032" + "0002" + "00100000" + "03000000" + old_digest + "00000000" + new_digest
}

test "an opening chunk's payload, worked by hand" {
  (old_size, new_size) = each((0x102, 3), (3, 0x102))
  old_image = List.filled(old_size, u8(0))
  update = Update { old_image, new_image: List.filled(new_size, u8(0)), window: 4096 }
  expect codec.hex(opening(update, 32)) == "5742504d" + "20" + "02010000"
}

// The checksums come from zlib.
test "a chunk's checksum carries on from the one before" {
  var framer = Framer.new()
  expect codec.hex(framer.frame("ab")) == "02006162054d1754"
  expect codec.hex(framer.frame("c")) == "010063f7f5f7ea"
}
