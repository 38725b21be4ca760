import ./samples { Images, noise, repeated }

fn scan_between(old_image: [u8], new_image: [u8], passes: Size, key_size: Size = 8) -> List<Match> {
  scan(Update { old_image, new_image, window: 64 }, Reach.of(64, passes), key_size)
}

test "a move is found from its first byte, up to the reach and no further" {
  image = noise(2000)
  key_size = each(8, 32, 512)
  expect scan_between(image, image[93..], 3, key_size) == [Match { at: 0, length: 1907, shift: 93 }]
  expect scan_between(image, image[94..], 3, key_size) == []
  expect scan_between(image, noise(96, seed: 2) + image, 3, key_size)
    == [Match { at: 96, length: 2000, shift: -96 }]
  expect scan_between(image, noise(97, seed: 2) + image, 3, key_size) == []
}

test "bytes that are in two places get a match for each, starting with the nearer to the last" {
  (first, twice) = (noise(100), noise(80, seed: 2))
  old_image = concat([twice, first, "removed", twice])
  expect scan_between(old_image, first + twice, 32) == [
    Match { at: 0, length: 100, shift: 80 },
    Match { at: 100, length: 80, shift: 87 },
    Match { at: 100, length: 80, shift: -100 },
  ]
}

test "a table of equal records after an added block is found from its first record" {
  (code, record) = (noise(100), noise(20, seed: 2))
  records = repeated(record, 100 * record.size)
  expect scan_between(code + records, concat([code, noise(900, seed: 3), records]), 32)
    == [Match { at: 0, length: 100, shift: 0 }, Match { at: 1000, length: 2000, shift: -900 }]
}

type KeySize = Int where 1 <= it <= 40

test "the matches are true ones, in order, long enough and in reach" (
  images: Images,
  passes: u8,
  key_size: KeySize,
) {
  (old_image, new_image) = (images.old_image(), images.new_image())
  var start = 0, end = 0
  for found in scan_between(old_image, new_image, passes, key_size) {
    expect found.at >= end or (found.at, found.at + found.length) == (start, end)
    expect found.length >= key_size and Reach.of(64, passes).has(found.shift)
    (start, end) = (found.at, found.at + found.length)
    expect new_image[found.at..end] == old_image[found.at + found.shift..end + found.shift]
  }
}
