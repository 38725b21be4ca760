// These tests run the real main on a simulated machine.
import crc
import random
import server/scenarios {
  CommandResult, check_all_or_nothing, check_concurrent, read_file, read_file_bytes, run_command,
  write_file,
}
import ./applier { Device, Session }
import ./model

const old_text = "The quick brown fox jumps over the lazy dog"
const new_text = "The quick red fox jumps over the lazy dog!"

fn with_tool(scene: fn()) {
  files = [("old", old_text), ("new", new_text), ("empty", ""), ("patch", "an earlier patch")]
  scenarios.run(main, autostart: false, files: files.map(x => (x.0, x.1.bytes)), scene)
}

test "it saves a patch, and reports its size and the literal bytes" with scenarios {
  with_tool(() => {
    expect run_command("old new --window 64 --out patch") == CommandResult {
      stdout: "patch size: 104 bytes in 2 chunks\ninserted literally: 4 of 42 bytes\n",
    }

    patch = read_file_bytes("patch") else panic("the patch is missing")
    expect patch.size == 104
    expect model.apply_patch(old_text, 64, patch).replay.image == new_text.bytes
  })
}

test "a window that can't reach the moved bytes makes them literal" with scenarios {
  with_tool(() => {
    expect run_command("old new -w 4 -o patch --chunk-size 32").stdout
      == "patch size: 154 bytes in 6 chunks\ninserted literally: 32 of 42 bytes\n"
  })
}

test "either image may be empty" with scenarios {
  with_tool(() => {
    expect run_command("old empty -w 64 -o patch").stdout
      == "patch size: 88 bytes in 1 chunk\ninserted literally: 0 of 0 bytes\n"
    expect run_command("empty new -w 64 -o patch").stdout
      == "patch size: 137 bytes in 2 chunks\ninserted literally: 42 of 42 bytes\n"
  })
}

// Returns the report on a patch between these images.
fn report_on(old_image: [u8], new_image: [u8], options: Str) -> Text {
  var report = ""
  with_tool(() => {
    write_file("old", old_image)
    write_file("new", new_image)
    outcome = run_command("old new -o patch {options}")
    expect outcome.exit_code == 0
    report = outcome.stdout
  })

  report
}

test "the report counts the header's chunks" with scenarios {
  (chunk_size, size, chunks) = each((32, 114, 5), (87, 102, 3))
  expect report_on(old_text, old_text, "-w 64 --chunk-size {chunk_size}")
    == "patch size: {size} bytes in {chunks} chunks\ninserted literally: 0 of 43 bytes\n"
}

test "the header fits one chunk of 88 bytes" with scenarios {
  expect report_on(old_text, "v2 {old_text}", "-w 64 --chunk-size 88")
    == "patch size: 100 bytes in 2 chunks\ninserted literally: 3 of 46 bytes\n"
}

test "an image's own CRC-32 is copied with the rest of it" with scenarios {
  image = with_own_checksum("firmware build 44, which ends in its own CRC-32: ")
  expect image.ends_with("v5M8")
  expect report_on(image, image, "-w 64")
    == "patch size: 96 bytes in 2 chunks\ninserted literally: 0 of 53 bytes\n"
}

// Makes a patch from `meant` to `new_image`. It has to update a device that holds `meant`, and one
// that holds `other` has to refuse its header.
fn expect_told_apart(meant: [u8], other: [u8], new_image: [u8]) {
  with_tool(() => {
    write_file("old", meant)
    write_file("new", new_image)
    expect run_command("old new -w 64 -o patch --chunk-size 65535").exit_code == 0
    patch = read_file_bytes("patch") else panic("the patch is missing")

    flash_size = u32(max(meant.size, new_image.size))
    device = Device { flash_size, window_size: 64, chunk_size: 0xffff }
    var wrong_device = Session.open(device, other)
    expect wrong_device.feed(patch[..88]) fails :wrong_old_image

    var right_device = Session.open(device, meant)
    for chunk in [patch[..88], patch[88..]] { _ = right_device.feed(chunk) }
    expect right_device.finish() == new_image
  })
}

fn with_own_checksum(text: Str) -> List<u8> { text.bytes + crc.crc32(0, text).le_bytes() }

const other_text = "The quick brown fox jumps over the busy dog"

test "images that end in their own CRC-32 are still told apart" with scenarios {
  meant = with_own_checksum(old_text)
  other = with_own_checksum(other_text)
  expect crc.crc32(0, meant) == crc.crc32(0, other)
  expect_told_apart(meant, other, with_own_checksum(new_text))
}

test "images are told apart if their CRC-32 leaves out a header" with scenarios {
  expect_told_apart(
    "v1".bytes + with_own_checksum(old_text),
    "v1".bytes + with_own_checksum(other_text),
    "v2".bytes + with_own_checksum(old_text),
  )
}

test "images are told apart if their CRC-32 isn't inverted, as in a DFU file" with scenarios {
  expect_told_apart(
    old_text.bytes + (~crc.crc32(0, old_text)).le_bytes(),
    other_text.bytes + (~crc.crc32(0, other_text)).le_bytes(),
    new_text.bytes + (~crc.crc32(0, new_text)).le_bytes(),
  )
}

// A build of 8000 bytes, and then its CRC-32.
fn section(build: u64, seed: u32 = 0) -> List<u8> {
  var rng = random.new(build)
  body = rng.bytes(8000)
  body + crc.crc32(seed, body).le_bytes()
}

type Layout = padded | two_sections | outer_checksum | custom_seed

fn Layout.image(self, version: Str, build: u64) -> List<u8> {
  start = version.bytes + section(build)
  match self {
    :padded => start + List.filled(500, u8(0xff))
    :two_sections => start + section(99)
    :outer_checksum => start + crc.crc32(0, start).le_bytes()
    :custom_seed => version.bytes + section(build, seed: 0x1234_5678)
  }
}

test "builds are told apart if more follows their CRC-32, or it has its own seed" with scenarios {
  layout = each(Layout.all)
  expect_told_apart(layout.image("v1", 1), layout.image("v1", 2), layout.image("v2", 1))
}

test "the last bytes of an image tell it apart, even if they're its own CRC-32" with scenarios {
  padded = old_text.bytes + List.filled(each(0, 100), u8(each(0, 0xff)))
  meant = each(padded, with_own_checksum(old_text))
  var other = copy meant
  other[other.size - each(1..=4)] ^= 1
  expect_told_apart(meant, other, new_text)
}

// What a build may put in the last four bytes of an image. A CRC-32 covers the body alone.
type Ending = padding(u8) | checksum(starts_inverted: Bool, ends_inverted: Bool)

fn Ending.after(self, body: [u8]) -> [u8; 4] {
  match self {
    :padding(byte) => [byte; 4]
    :checksum(starts_inverted, ends_inverted) => {
      sum = crc.crc32(if starts_inverted { 0 } else { 0xffff_ffff }, body)
      (if ends_inverted { sum } else { ~sum }).le_bytes()
    }
  }
}

type BodySize = Int where 5 <= it <= 2000

test "whatever an image ends in, a device with another build refuses its patch" (
  header: List<u8>,
  body_size: BodySize,
  ending: Ending,
  seed: u64,
) with scenarios {
  var rng = random.new(seed)
  [meant, other, next] = List.filled_by(3, _ => {
    body = rng.bytes(body_size)
    concat([header, body, ending.after(body)])
  }) else panic("there are three builds")

  expect_told_apart(meant, other, next)
}

// A checksum covers the image so far, from the start of one of the earlier parts.
type Part = code(u8) | padding(u8) | checksum(first_part: u8, seed: u32, is_inverted: Bool)

// Every build with these parts has the same layout, and code of its own.
fn build_image(parts: [Part], edit rng: random.Rng) -> List<u8> {
  var image = rng.bytes(8), starts: List<Size> = [0]
  for piece in parts {
    starts.push(image.size)
    match piece {
      :code(size) => image.extend(rng.bytes(size))
      :padding(size) => image.grow_by(size, 0xff)
      :checksum(first_part, seed, is_inverted) => {
        sum = crc.crc32(seed, image[starts[first_part % starts.size]..])
        image.put_le32(if is_inverted { ~sum } else { sum })
      }
    }
  }

  image
}

test "whatever checksums an image has inside it, another build refuses its patch" (
  parts: List<Part>,
  seed: u64,
) with scenarios {
  var rng = random.new(seed)
  [meant, other, next] =
    List.filled_by(3, _ => build_image(parts, edit rng)) else panic("there are three builds")

  expect_told_apart(meant, other, next)
}

test "a device refuses a patch for any other image that has the same CRC-32" (
  size: BodySize,
  seed: u64,
) with scenarios {
  var rng = random.new(seed)
  meant = rng.bytes(size)
  expect_told_apart(meant, model.with_same_crc(meant, edit rng), new_text)
}

test "a wrong command line changes no file" with scenarios {
  arguments = each(
    "old new -o patch",
    "old new -w 64",
    "old new -w 0 -o patch",
    "old new -w 4294967296 -o patch",
    "old new -w 64 -o patch --chunk-size 31",
    "old new -w 64 -o patch --chunk-size 65536",
    "old new -w 64 -o old",
    "old new -w 64 -o ./new",
  )

  with_tool(() => {
    expect run_command(arguments).exit_code == 2
    expect read_file("old") == old_text and read_file("new") == new_text
    expect read_file("patch") == "an earlier patch"
  })
}

test "a missing image is reported" with scenarios {
  with_tool(() => {
    expect run_command("old gone -w 64 -o patch")
      == CommandResult { exit_code: 1, stderr: "patchmaker: \"gone\": no such file or folder\n" }
  })
}

test "if the applier's output is wrong, the earlier patch stays" with scenarios {
  with_tool(() => {
    Session.feed.answer_next("?".bytes)
    expect run_command("old new -w 64 -o patch") == CommandResult {
      exit_code: 3,
      stderr: "patchmaker: no patch was saved, because the applier's output doesn't match the new image\n",
    }

    expect read_file("patch") == "an earlier patch"
  })
}

test "whatever fails, the file holds the earlier patch or all of the new one" with scenarios {
  with_tool(() => check_all_or_nothing("old new -w 64 -o patch"))
}

test "two runs that save to one file act as if one ran after the other" with scenarios {
  with_tool(() => check_concurrent("old new -w 64 -o patch", "new old -w 4 -o patch"))
}
