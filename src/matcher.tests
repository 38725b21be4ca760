import ./samples { noise }
import ./tables { Table }

fn matches(old_image: [u8], new_image: [u8], window: update.Window) -> List<Match> {
  job = Update { old_image, new_image, window }
  var matcher = Matcher.new(job), all = List<Match>(), start = 0
  while matcher.next(job, start) is some(found) {
    all.push(found)
    start = found.at + found.length
  }

  all
}

test "an unchanged image is one match, even in the smallest window" {
  expect matches(noise(5000), noise(5000), 1) == [Match { at: 0, length: 5000, shift: 0 }]
}

test "empty images have no matches" {
  expect matches("", each("", "abcdefgh"), 16) == []
  expect matches("abcdefgh", "", 16) == []
}

test "bytes that moved later are found up to half a window behind, and no further" {
  window = each(64, 65)
  image = noise(300)
  expect matches(image, concat([List.filled(32, u8(0)), image]), window)
    == [Match { at: 32, length: 300, shift: -32 }]
  expect matches(image, concat([List.filled(33, u8(0)), image]), window) == []
}

test "bytes that moved earlier are found up to the window's last byte, and no further" {
  (window, ahead) = each((64, 31), (65, 32))
  image = noise(300)
  expect matches(image, image[ahead..], window)
    == [Match { at: 0, length: 300 - ahead, shift: ahead }]
  expect matches(image, image[ahead + 1..], window) == []
}

test "a match that would cost as much as its bytes is left out" {
  expect matches("abc1", "abc2", 16) == []
  expect matches("abcd1", "abcd2", 16) == [Match { at: 0, length: 4, shift: 0 }]
}

test "a short match gives way to a longer one that starts a byte later" {
  expect matches("abcd-bcdefghijk", "abcdefghijk", 64) == [Match { at: 1, length: 10, shift: 4 }]
}

test "the longest of several candidates is chosen" {
  expect matches("-abcde-abcdefgh-abcdef-", "abcdefgh", 64)
    == [Match { at: 0, length: 8, shift: 7 }]
}

test "a hint is followed only as far as it's true and in the window" (shift: i8) {
  image = noise(300)
  job = Update {
    old_image: image,
    new_image: image[40..],
    window: 64,
    hints: [update.Hint { at: 0, shift }],
  }

  var matcher = Matcher.new(job)
  expect matcher.next(job, 0) is none
}

type NearShift = Int where 0 <= it < 512

test "any table that has moved a little earlier is one match, in any window that reaches" (
  pattern: Table,
  shift: NearShift,
  spare_window: u16,
) {
  image = pattern.image(40_000)
  found = matches(image, image[shift..], 2 * shift + 1 + spare_window)
  expect found.map(it => (it.at, it.length)) == [(0, image.size - shift)]
}

test "a table of long runs is found at both ends of a window of 1024, in any larger one" {
  image = Table { seed: 1, width: 2, run_bits: 11, is_flags: false }.image(100_000)
  window = each(1024, 1025, 65536, 0xffff_ffff)
  expect matches(image, concat([List.filled(512, u8(0)), image]), window)
    == [Match { at: 512, length: 100_000, shift: -512 }]
  expect matches(image, image[511..], window) == [Match { at: 0, length: 99_489, shift: 511 }]
}

type FarShift = Int where 512 <= it < 32768
type NarrowWidth = Int where 1 <= it <= 4

test "random flags that have moved far are one match, in any window that reaches" (
  seed: u64,
  width: NarrowWidth,
  is_flags: Bool,
  shift: FarShift,
) {
  image = Table { seed, width, run_bits: 0, is_flags }.image(100_000)
  moved_later = List.filled(shift, u8(7)) + image
  for window in [2 * shift + 1, min(4 * shift, 65536), 65536] {
    expect matches(image, image[shift..], window)
      == [Match { at: 0, length: image.size - shift, shift }]
    expect matches(image, moved_later, window)
      == [Match { at: shift, length: image.size, shift: -shift }]
  }
}
