import ./model { Replay }
import ./samples { Images }

fn payloads(old_image: Str, new_image: Str, room: Room) -> List<List<u8>> {
  job = Update { old_image: old_image.bytes, new_image: new_image.bytes, window: 64 }
  var packer = Packer.new(job), all = List<List<u8>>()
  while packer.next_payload(room) is some(payload) { all.push(payload) }
  all
}

test "an empty image needs no payload" { expect payloads("abc", "", 10).is_empty() }

test "a small edit becomes a copy, an insert and a copy" {
  expect payloads("abcdefghijkl", "abcdefXghijkl", 100) == [[13, 0, 2, 'X', 13, 1]]
}

test "a long insert is split between payloads" {
  expect payloads("", "0123456789", 10) == [concat([[14], "0123456"]), concat([[6], "789"])]
}

type SmallRoom = Int where 10 <= it <= 300

test "the payloads fit, and a plain model rebuilds the new image from them" (
  images: Images,
  window: update.Window,
  room: SmallRoom,
) {
  job = images.update(window)
  var packer = Packer.new(job), replay = Replay {}
  while packer.next_payload(room) is some(payload) {
    expect 1 <= payload.size <= room
    replay.run(job.old_image, window, payload)
  }

  expect replay == Replay { image: job.new_image, inserted: packer.inserted }
}
