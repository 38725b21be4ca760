// Slow and obvious models of a device and of the fill, written from README.md. They call none of
// the program's code.

pub data Replay { image: List<u8> = [], inserted: Int = 0 }

fn read_varint(payload: [u8], edit at: Int) -> Int {
  var number = 0, scale = 1
  loop {
    byte = Int(payload[at])
    at += 1
    number += byte % 128 * scale
    scale *= 128
    if byte < 128 { return number }
  }
}

pub fn Replay.run(edit self, old_image: [u8], window: Int, payload: [u8]) {
  var at = 0
  while at < payload.size {
    tag = read_varint(payload, edit at)
    length = tag / 2
    if tag % 2 == 0 {
      @image.extend(payload[at..at + length])
      @inserted += length
      at += length
      continue
    }

    zigzag = read_varint(payload, edit at)
    shift = if zigzag % 2 == 0 { zigzag / 2 } else { -(zigzag + 1) / 2 }
    expect -window <= 2 * shift < window
    for _ in 0..length { @image.push(old_image[@image.size + shift]) }
  }
}

pub data Pass { header: List<u8> = [], replay: Replay = Replay {} }
pub data Applied { passes: List<Pass>, chunk_sizes: List<Int> }

pub fn Applied.image(self) -> List<u8> { @passes[@passes.size - 1].replay.image }

pub fn apply_patch(old_image: [u8], window: Int, patch: [u8]) -> Applied {
  var passes = List<Pass>(), pass = Pass {}, flash = copy old_image
  var opening: List<u8>? = none, chunk_sizes = List<Int>(), at = 0
  while at < patch.size {
    size = Int(patch[at]) + 256 * Int(patch[at + 1])
    payload = patch[at + 2..at + 2 + size]
    if at == 0 and payload.starts_with("WBPM") {
      opening = payload
    } else if pass.header.size < 82 {
      pass.header.extend(payload)
      is_full = pass.header.le16(4) == u16(size + 6)
      expect pass.header.size == 82 or (pass.header.size < 82 and is_full)
    } else {
      pass.replay.run(flash, window, payload)
    }

    if pass.header.size == 82 and pass.header.le32(46) == u32(pass.replay.image.size) {
      flash = pass.replay.image
      passes.push(replace(edit pass, Pass {}))
    }

    chunk_sizes.push(size + 6)
    at += size + 6
  }

  expect at == patch.size and pass == Pass {}
  larger_size = max(old_image.size, flash.size)
  expect passes.all(it => it.replay.image.size <= larger_size)
  if opening is some(payload) {
    expect payload == concat(["WBPM", [u8(passes.size)], u32(larger_size).le_bytes()])
    expect 2 <= passes.size <= 32
  } else {
    expect passes.size == 1
  }

  Applied { passes, chunk_sizes }
}

// The new image and then its fill, which ends where a page does. Unless the new image takes more
// pages than the old one, it also ends where that does.
pub fn with_fill(new_image: [u8], old_size: Int, page_size: Int) -> List<u8> {
  var image = copy new_image
  takes_more_pages = new_image.size.ceil_div(page_size) > old_size.ceil_div(page_size)
  while image.size % page_size != 0 and (takes_more_pages or image.size < old_size) {
    image.push(0xff)
  }

  image
}
