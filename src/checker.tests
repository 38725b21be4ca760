import system { FakeDisk }
import ./framing { Framer }

with Fs, Disk, FileInfo, FileControl = FakeDisk.new()

const small_update = Update { old_image: "abc".bytes, new_image: "abX".bytes, window: 4 }

// Returns the header's four chunks, and then one for each payload.
fn chunks_for(payloads: [List<u8>]) -> List<List<u8>> {
  var framer = Framer.new(), chunks = List<List<u8>>()
  for piece in framing.header(small_update, 32).chunks(26) { chunks.push(framer.frame(piece)) }
  for payload in payloads { chunks.push(framer.frame(payload)) }
  chunks
}

fn check_and_save(chunks: [List<u8>]) {
  save("patch", write => {
    var checker = Checker.open(small_update, 32)
    for chunk in chunks { write(checker.confirm(chunk, small_update.new_image)) }
    checker.finish(small_update.new_image)
  })
}

const good_chunks = chunks_for([[5, 0], [2, 'X']])

test "confirmed chunks are saved as they were fed" {
  check_and_save(good_chunks)
  expect io.read("patch") == good_chunks.flat_map(chunk => copy chunk)
}

test "a chunk that the applier takes is rejected if its output is wrong" {
  expect check_and_save(chunks_for([[5, 0], [2, 'Y']])) fails :wrong_output
  expect Session.finish never called
  expect not io.exists("patch")
}

test "a chunk that the applier refuses is rejected" {
  expect check_and_save(chunks_for([[3, 4]])) fails :refused(:outside_window)
  expect not io.exists("patch")
}

test "a patch that stops early doesn't replace the file" {
  io.save("patch", "earlier")
  expect check_and_save(good_chunks[..each(1..good_chunks.size)]) fails :refused(:incomplete)
  expect io.read_text("patch") == "earlier"
}

test "an applier that writes past the end of the new image is caught" {
  Session.feed.answer_next("abX!".bytes)
  expect check_and_save(good_chunks) fails :wrong_output
}

test "an applier that spoils the flash at the end is caught" {
  Session.finish.answer_next(each("abY", "ab", "abX!").bytes)
  expect check_and_save(good_chunks) fails :wrong_output
}

test "a pass can't end before the applier has written all of its image" {
  var checker = Checker.open(small_update, 32)
  for chunk in good_chunks[..5] { _ = checker.confirm(chunk, small_update.new_image) }
  expect checker.end_pass(small_update.new_image) fails :wrong_output
}
