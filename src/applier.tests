// These tests call the real C code.
import crc
import random
import ./builds
import ./framing { Framer }
import ./ops { Op }
import ./update { Update }

const device = Device { flash_size: 16, window_size: 4, chunk_size: 64 }

// A window of 4 reaches two bytes back and one ahead.
fn update_to(new_image: Str) -> Update {
  Update { old_image: "abcdefgh".bytes, new_image: new_image.bytes, window: 4 }
}

// A device, and the checksum of the chunks that it has taken.
type Link { session: Session, framer: Framer }

fn Link.new(old_image: [u8] = "abcdefgh", to: Device = device) -> Link {
  Link { session: Session.open(to, old_image), framer: Framer.new() }
}

// Returns a device that has taken the header.
fn connect(update: Update, to: Device = device) -> Link {
  var link = Link.new(update.old_image, to)
  for piece in framing.header(update, 64).chunks(58) { expect link.send_payload(piece) == [] }
  link
}

fn Link.send_payload(edit self, payload: [u8]) -> List<u8> {
  var framer = copy @framer
  output = @session.feed(framer.frame(payload))
  @framer = framer
  output
}

fn Link.send(edit self, operations: [Op]) -> List<u8> {
  @send_payload(operations.flat_map(op => ops.encode(op)))
}

test "one session takes chunk after chunk, and copies bytes that it has overwritten" {
  var link = connect(update_to("XYabcghZZZ"))
  expect link.send([:insert("XY".bytes)]) == "XY".bytes
  expect link.send([:copy_old(3, -2), :copy_old(2, 1)]) == "abcgh".bytes
  expect link.send([:insert("ZZZ".bytes)]) == "ZZZ".bytes
  expect (take link.session).finish() == "XYabcghZZZ".bytes
}

test "a copy can't leave the window or the old image" {
  var link = connect(update_to("123456789"))
  expect link.send([:copy_old(1, -1)]) fails :outside_window
  expect link.send([:copy_old(9, 0)]) fails :outside_window
  _ = link.send([:insert("123".bytes)])
  expect link.send([:copy_old(1, each(-3, 2))]) fails :outside_window
}

test "a device with more RAM still keeps copies to the window that the patch names" {
  var link = connect(update_to("123456789"), Device { ..device, window_size: each(5, 6, 4096) })
  _ = link.send([:insert("123".bytes)])
  expect link.send([:copy_old(1, each(-3, 2))]) fails :outside_window
  expect link.send([:copy_old(1, -2), :copy_old(1, 1)]) == "bf".bytes
}

test "a chunk with a bad operation writes nothing, even for the good ones before it" {
  var link = connect(update_to("ab"))
  bad: List<u8> =
    each([0], [1, 0], [3], [2], [0x80], [4, 'x', 'y'], [0x83, 0x80, 0x80, 0x80, 0x80, 0, 0])
  expect link.send_payload(concat([[2, 'x'], bad])) fails :bad_operation
  expect link.send([:copy_old(2, 0)]) == "ab".bytes
}

test "a chunk that's damaged, early or repeated is refused, and the right one still works" {
  var link = connect(update_to("xy"))
  first = link.framer.frame([2, 'x'])
  second = link.framer.frame([2, 'y'])
  for at in 0..first.size {
    var damaged = copy first
    damaged[at] ^= 1
    expect link.session.feed(damaged) fails :damaged_chunk
    expect link.session.feed(first[..at]) fails :damaged_chunk
  }

  expect link.session.feed(second) fails :damaged_chunk
  expect link.session.feed(first) == "x".bytes
  expect link.session.feed(first) fails :damaged_chunk
  expect link.session.feed(second) == "y".bytes
}

test "a chunk that's larger than the device can receive is refused" {
  var link = connect(update_to("x"))
  expect link.send_payload(List.filled(58, u8(0))) fails :bad_operation
  expect link.send_payload(List.filled(59, u8(0))) fails :device_too_small
}

fn send_header(header: [u8], piece_size: Int = 58) {
  var link = Link.new()
  for piece in header.chunks(piece_size) { _ = link.send_payload(piece) }
}

test "a patch for another device is refused at its header" {
  update = update_to("x")
  other_image = each("abcdefgX", "abcdefgh, and more than the flash holds")
  expect send_header(
    framing.header(Update { ..update, old_image: other_image.bytes }, 64)
  ) fails :wrong_old_image
  expect send_header(framing.header(Update { ..update, window: 5 }, 64)) fails :device_too_small
  expect send_header(framing.header(update, 65), 59) fails :device_too_small
  expect send_header(framing.header(update_to("x".repeat(17)), 64)) fails :device_too_small
}

test "a header that's short, of another format or without a window is refused" {
  var header = framing.header(update_to("x"), 64)
  for size in [1, 5, 25, 57, 59, 81] { expect send_header(header[..size]) fails :bad_header }
  header[each(0, 1, 2, 3, 6)] = 0
  expect send_header(header) fails :bad_header
}

test "a header that's cut in the wrong places, or shares a chunk with an operation, is refused" {
  var header = framing.header(update_to("x"), 40)
  send_header(header, 34)
  for piece_size in [33, 35] { expect send_header(header, piece_size) fails :bad_header }
  expect send_header(header + [2, 'x'], 34) fails :bad_header

  header[4] = 31  // No chunk size is this small.
  expect send_header(header, 25) fails :bad_header
}

test "a chunk size that the device can't receive is refused, even if the header fits" {
  var link = Link.new(to: Device { ..device, chunk_size: 100 })
  expect link.send_payload(framing.header(update_to("x"), 101)) fails :device_too_small
  expect link.send_payload(framing.header(update_to("x"), 100)) == []
}

test "a WBP1 patch is refused, even if it was made for this device" {
  var header = copy "WBP1".bytes
  header.put_le16(u16(each(32, 64)))
  for number in [4, 8, crc.crc32(0, "abcdefgh"), 1, crc.crc32(0, "x")] { header.put_le32(number) }
  expect send_header(header) fails :bad_header
}

test "every byte of both digests counts" {
  for at in 0..32 {
    var header = framing.header(update_to(""), 64), link = Link.new()
    header[50 + at] ^= 1
    for piece in header.chunks(58) { _ = link.send_payload(piece) }
    expect (take link.session).finish() fails :wrong_new_image

    header[14 + at] ^= 1
    expect send_header(header) fails :wrong_old_image
  }
}

test "a refused chunk of the header changes nothing, and the right one still works" {
  update = update_to("abc")
  header = framing.header(update, 32)
  other_header = framing.header(update_to("xyz"), 32)
  var link = Link.new()
  for at in 0..82 by 26 {
    expect link.send_payload(other_header[at..].first_items(26) + [0]) fails :bad_header

    chunk = link.framer.frame(header[at..].first_items(26))
    var damaged = copy chunk
    damaged[3] ^= 1
    expect link.session.feed(damaged) fails :damaged_chunk
    expect link.session.feed(chunk) == []
    expect link.session.feed(chunk) fails :damaged_chunk
  }

  expect link.send([:copy_old(3, 0)]) == "abc".bytes
  expect (take link.session).finish() == "abc".bytes
}

test "a device that has refused the end of a header takes no operation" {
  header = framing.header(update_to("x"), 64)
  var link = Link.new("abcdefgX")
  _ = link.send_payload(header[..58])
  for _ in 0..2 {
    expect link.send_payload(header[58..]) fails :wrong_old_image
    expect link.send([:insert("x".bytes)]) fails :bad_header
  }

  expect (take link.session).finish() fails :incomplete
}

test "an update that stops early or writes other bytes doesn't finish" {
  expect Session.open(device, "").finish() fails :incomplete
  expect connect(update_to("x")).session.finish() fails :incomplete

  var link = connect(update_to("x"))
  _ = link.send([:insert("y".bytes)])
  expect (take link.session).finish() fails :wrong_new_image
}

type ImageSize = Int where 5 <= it <= 200

test "a device doesn't pass any other image that has the new one's CRC-32" (
  size: ImageSize,
  seed: u64,
) {
  var rng = random.new(seed)
  update = Update { old_image: [], new_image: rng.bytes(size), window: 4 }
  var link = connect(update, Device { ..device, flash_size: u32(size) })
  other = builds.with_same_crc(update.new_image, edit rng)
  for piece in other.chunks(50) { _ = link.send([:insert(piece)]) }
  expect (take link.session).finish() fails :wrong_new_image
}

fn opening(pass_count: u8, max_image_size: u32) -> List<u8> {
  concat(["WBPM", [pass_count], max_image_size.le_bytes()])
}

fn pass_between(old_image: Str, new_image: Str) -> Update {
  Update { old_image: old_image.bytes, new_image: new_image.bytes, window: 4 }
}

fn Link.start_pass(edit self, pass: Update, chunk_size: framing.ChunkSize = 64) {
  for piece in framing.header(pass, chunk_size).chunks(chunk_size - 6) {
    output = @send_payload(piece)
    expect output == []
  }
}

// Returns a device that has taken the first of its passes, and holds "bcdefgh".
fn after_first_pass(pass_count: u8) -> Link {
  var link = Link.new()
  expect link.send_payload(opening(pass_count, 8)) == []
  link.start_pass(update_to("bcdefgh"))
  expect link.send([:copy_old(7, 1)]) == "bcdefgh".bytes
  link
}

const second_pass = pass_between("bcdefgh", "cdefgh")

fn Link.finish_second_pass(edit self) {
  @start_pass(second_pass)
  expect @send([:copy_old(6, 1)]) == "cdefgh".bytes
}

test "each pass copies from the image that the one before wrote" {
  var link = after_first_pass(3)
  link.finish_second_pass()
  link.start_pass(pass_between("cdefgh", "XYcdefgh"))
  expect link.send([:insert("XY".bytes)]) == "XY".bytes
  expect link.send([:copy_old(6, -2)]) == "cdefgh".bytes
  expect (take link.session).finish() == "XYcdefgh".bytes
}

test "a later pass can't copy from outside the window, or what's left of an earlier image" {
  var link = after_first_pass(2)
  link.start_pass(pass_between("bcdefgh", "12345678"))
  expect link.send([each(Op.copy_old(1, 2), Op.copy_old(8, 0))]) fails :outside_window
}

test "a device makes from 2 to 32 passes, even if their images are empty" {
  for count in 2..=32 {
    var link = Link.new("")
    _ = link.send_payload(opening(u8(count), 0))
    for _ in 0..count { link.start_pass(pass_between("", "")) }
    expect (take link.session).finish() == []
  }
}

test "an opening chunk that's refused changes nothing" {
  var link = Link.new()
  for count in [0, 1, 33, 255] {
    expect link.send_payload(opening(u8(count), 8)) fails :bad_header
  }

  expect link.send_payload(opening(2, 8)[..8]) fails :bad_header
  expect link.send_payload(opening(2, 8) + [0]) fails :bad_header
  expect link.send_payload(opening(2, 17)) fails :device_too_small

  link.start_pass(update_to("abc"))
  _ = link.send([:copy_old(3, 0)])
  expect (take link.session).finish() == "abc".bytes
}

test "only the first chunk can be an opening one" {
  var opened = Link.new(), in_header = Link.new(), between_passes = after_first_pass(2)
  _ = opened.send_payload(opening(2, 16))
  _ = in_header.send_payload(framing.header(update_to("x"), 64)[..58])
  expect opened.send_payload(opening(2, 8)) fails :bad_header
  expect in_header.send_payload(opening(2, 8)) fails :bad_header
  expect between_passes.send_payload(opening(2, 8)) fails :bad_header
}

test "a first pass can't name a larger image than the opening chunk does" {
  (max_image_size, new_size) = each((7, 1), (8, 9), (16, 17))
  var link = Link.new()
  _ = link.send_payload(opening(2, u32(max_image_size)))
  expect link.start_pass(update_to("x".repeat(new_size))) fails :bad_header
}

test "a later pass can't name a larger image, or another window or chunk size" {
  (pass, chunk_size) = each(
    (pass_between("bcdefgh", "123456789"), 64),
    (pass_between("123456789", "x"), 64),
    (Update { ..second_pass, window: 3 }, 64),
    (Update { ..second_pass, window: 5 }, 64),
    (second_pass, 63),
  )

  var link = after_first_pass(2)
  expect link.start_pass(pass, chunk_size) fails :bad_header
  expect (take link.session).finish() fails :incomplete
}

test "a later pass is refused unless the flash holds the image that it starts from" {
  var link = after_first_pass(2)
  expect link.start_pass(update_to("x")) fails :wrong_old_image
}

test "a chunk that's refused between passes changes nothing" {
  var link = after_first_pass(2)
  expect link.send([:copy_old(6, 1)]) fails :bad_header
  expect link.send_payload([]) fails :bad_header
  link.finish_second_pass()
  expect (take link.session).finish() == "cdefgh".bytes
}

test "an update is incomplete until its last pass is whole" {
  var opened = Link.new()
  _ = opened.send_payload(opening(2, 8))
  expect (take opened.session).finish() fails :incomplete
  expect after_first_pass(2).session.finish() fails :incomplete

  var in_last_pass = after_first_pass(2)
  in_last_pass.start_pass(second_pass)
  _ = in_last_pass.send([:copy_old(5, 1)])
  expect (take in_last_pass.session).finish() fails :incomplete

  var one_short = after_first_pass(3)
  one_short.finish_second_pass()
  expect (take one_short.session).finish() fails :incomplete
}

test "a pass after the last is refused, and the update stays whole" {
  var link = after_first_pass(2)
  link.finish_second_pass()
  expect link.start_pass(pass_between("cdefgh", "")) fails :bad_operation
  expect link.send_payload(opening(2, 8)) fails :bad_operation
  expect link.send_payload([]) == []
  expect (take link.session).finish() == "cdefgh".bytes
}
