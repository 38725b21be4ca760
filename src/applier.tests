// These tests call the real C code.
import random
import ./framing { Framer }
import ./model
import ./ops { Op }
import ./update { Update }

const device = Device { flash_size: 16, window_size: 4, chunk_size: 64 }

// A window of 4 reaches two bytes back and one ahead.
fn update_to(new_image: Str) -> Update {
  Update { old_image: "abcdefgh".bytes, new_image: new_image.bytes, window: 4 }
}

// A device that has taken the header.
type Link { session: Session, framer: Framer }

fn connect(update: Update, to: Device = device) -> Link {
  var link = Link { session: Session.open(to, update.old_image), framer: Framer.new() }
  expect link.send_payload(framing.header(update, 64)) == []
  link
}

fn Link.send_payload(edit self, payload: [u8]) -> List<u8> {
  var framer = copy @framer
  output = @session.feed(framer.frame(payload))
  @framer = framer
  output
}

fn Link.send(edit self, operations: [Op]) -> List<u8> {
  @send_payload(operations.flat_map(op => ops.encode(op)))
}

test "one session takes chunk after chunk, and copies bytes that it has overwritten" {
  var link = connect(update_to("XYabcghZZZ"))
  expect link.send([:insert("XY".bytes)]) == "XY".bytes
  expect link.send([:copy_old(3, -2), :copy_old(2, 1)]) == "abcgh".bytes
  expect link.send([:insert("ZZZ".bytes)]) == "ZZZ".bytes
  expect (take link.session).finish() == "XYabcghZZZ".bytes
}

test "a copy can't leave the window or the old image" {
  var link = connect(update_to("123456789"))
  expect link.send([:copy_old(1, -1)]) fails :outside_window
  expect link.send([:copy_old(9, 0)]) fails :outside_window
  _ = link.send([:insert("123".bytes)])
  expect link.send([:copy_old(1, each(-3, 2))]) fails :outside_window
}

test "a device with more RAM still keeps copies to the window that the patch names" {
  var link = connect(update_to("123456789"), Device { ..device, window_size: each(5, 6, 4096) })
  _ = link.send([:insert("123".bytes)])
  expect link.send([:copy_old(1, each(-3, 2))]) fails :outside_window
  expect link.send([:copy_old(1, -2), :copy_old(1, 1)]) == "bf".bytes
}

test "a chunk with a bad operation writes nothing, even for the good ones before it" {
  var link = connect(update_to("ab"))
  bad: List<u8> =
    each([0], [1, 0], [3], [2], [0x80], [4, 'x', 'y'], [0x83, 0x80, 0x80, 0x80, 0x80, 0, 0])
  expect link.send_payload(concat([[2, 'x'], bad])) fails :bad_operation
  expect link.send([:copy_old(2, 0)]) == "ab".bytes
}

test "a chunk that's damaged, early or repeated is refused, and the right one still works" {
  var link = connect(update_to("xy"))
  first = link.framer.frame([2, 'x'])
  second = link.framer.frame([2, 'y'])
  for at in 0..first.size {
    var damaged = copy first
    damaged[at] ^= 1
    expect link.session.feed(damaged) fails :damaged_chunk
    expect link.session.feed(first[..at]) fails :damaged_chunk
  }

  expect link.session.feed(second) fails :damaged_chunk
  expect link.session.feed(first) == "x".bytes
  expect link.session.feed(first) fails :damaged_chunk
  expect link.session.feed(second) == "y".bytes
}

test "a chunk that's larger than the device can receive is refused" {
  var link = connect(update_to("x"))
  expect link.send_payload(List.filled(58, u8(0))) fails :bad_operation
  expect link.send_payload(List.filled(59, u8(0))) fails :device_too_small
}

fn send_header(header: [u8]) {
  var session = Session.open(device, "abcdefgh"), framer = Framer.new()
  _ = session.feed(framer.frame(header))
}

test "a patch for another device is refused at its header" {
  update = update_to("x")
  other_image = each("abcdefgX", "abcdefgh, and more than the flash holds")
  expect send_header(
    framing.header(Update { ..update, old_image: other_image.bytes }, 64)
  ) fails :wrong_old_image
  expect send_header(framing.header(Update { ..update, window: 5 }, 64)) fails :device_too_small
  expect send_header(framing.header(update, 65)) fails :device_too_small
  expect send_header(framing.header(update_to("x".repeat(17)), 64)) fails :device_too_small
}

test "a header that's short, of another format or without a window is refused" {
  var header = framing.header(update_to("x"), 64)
  expect send_header(header[..25]) fails :bad_header
  header[each(0, 1, 2, 3, 6)] = 0
  expect send_header(header) fails :bad_header
}

test "an update that stops early or writes other bytes doesn't finish" {
  expect Session.open(device, "").finish() fails :incomplete
  expect connect(update_to("x")).session.finish() fails :incomplete

  var link = connect(update_to("x"))
  _ = link.send([:insert("y".bytes)])
  expect (take link.session).finish() fails :wrong_new_image
}

type ImageSize = Int where 5 <= it <= 200

test "a device doesn't pass any other image that has the new one's CRC-32" (
  size: ImageSize,
  seed: u64,
) {
  var rng = random.new(seed)
  update = Update { old_image: [], new_image: rng.bytes(size), window: 4 }
  var link = connect(update, Device { ..device, flash_size: u32(size) })
  other = model.with_same_crc(update.new_image, edit rng)
  for piece in other.chunks(50) { _ = link.send([:insert(piece)]) }
  expect (take link.session).finish() fails :wrong_new_image
}
