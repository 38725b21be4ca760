test "the format, worked by hand" {
  expect encode(:insert([7, 8, 9])) == [6, 7, 8, 9]
  expect encode(:copy_old(3, 0)) == [7, 0]
  expect encode(:copy_old(3, -1)) == [7, 1]
  expect encode(:copy_old(64, 64)) == [0x81, 0x01, 0x80, 0x01]
  expect encode(:copy_old(0xffff_ffff, -0xffff_ffff))
    == [0xff, 0xff, 0xff, 0xff, 0x1f, 0xfd, 0xff, 0xff, 0xff, 0x1f]
}

test "an operation reads back, whatever follows it" (op: Op, later: List<u8>) {
  bytes = encode(op)
  expect decode(concat([bytes, later])) == (op, bytes.size)
}

test "an operation that's cut short is refused" (op: Op) {
  bytes = encode(op)
  for size in 0..bytes.size { expect decode(bytes[..size]) is none }
}

test "a length of zero, or a number that a device can't hold, is refused" {
  expect decode([0]) is none
  expect decode([1, 0]) is none
  expect decode([0x81, 0x80, 0x80, 0x80, 0x20, 0]) is none
  expect decode([3, 0x80, 0x80, 0x80, 0x80, 0x20]) is none
}

test "a varint may be padded to five bytes, and no further" {
  expect decode([0x83, 0x80, 0x80, 0x80, 0, 0x81, 0x80, 0x80, 0x80, 0]) == (:copy_old(1, -1), 10)
  expect decode([0x83, 0x80, 0x80, 0x80, 0x80, 0, 1]) is none
  expect decode([3, 0x81, 0x80, 0x80, 0x80, 0x80, 0]) is none
}
