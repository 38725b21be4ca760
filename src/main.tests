// These tests run the real main on a simulated machine.
import crc
import random
import sim
import server/scenarios {
  CommandResult, check_all_or_nothing, check_concurrent, main_host, read_file, read_file_bytes,
  run_command,
}
import ./applier { Applier, Device, Session }
import ./builds { Part, checksum_from, with_own_checksum }
import ./model
import ./samples { Images, noise }
import ./sessions { apply_on }
import ./texts { binary, flag_bits, letters, random_bits }

const old_text = "The quick brown fox jumps over the lazy dog"
const new_text = "The quick red fox jumps over the lazy dog!"
const other_text = "The quick brown fox jumps over the busy dog"

// The machine has the files "old" and "new", and an earlier patch.
fn with_images(old_image: [u8], new_image: [u8], scene: fn()) {
  files = [("old", old_image), ("new", new_image), ("patch", "an earlier patch".bytes)]
  scenarios.run(main, autostart: false, files: files, scene)
}

fn with_tool(scene: fn()) { with_images(old_text, new_text, scene) }

data Made { report: Text = "", patch: List<u8> = [] }

// Runs the command on these images. It has to succeed, and print nothing but its report.
fn make(old_image: [u8], new_image: [u8], options: Str) -> Made {
  var made = Made {}
  with_images(old_image, new_image, () => {
    outcome = run_command("old new -o patch {options}")
    expect outcome == CommandResult { stdout: outcome.stdout }
    patch = read_file_bytes("patch") else panic("the patch is missing")
    made = Made { report: outcome.stdout, patch }
  })

  made
}

// ---- One pass, and the report ----

test "it saves a patch, and reports its size and the literal bytes" with scenarios {
  out = each("patch", "fresh")
  with_tool(() => {
    expect run_command("old new --window 64 --out {out}") == CommandResult {
      stdout: "patch size: 104 bytes in 2 chunks\ninserted literally: 4 of 42 bytes\n",
    }

    patch = read_file_bytes("{out}") else panic("the patch is missing")
    expect patch.size == 104
    expect model.apply_patch(old_text, 64, patch).image() == new_text.bytes
  })
}

test "either image may be empty" with scenarios {
  expect make(old_text, "", "-w 64").report
    == "patch size: 88 bytes in 1 chunk\ninserted literally: 0 of 0 bytes\n"
  expect make("", new_text, "-w 64").report
    == "patch size: 137 bytes in 2 chunks\ninserted literally: 42 of 42 bytes\n"
}

test "a window that can't reach the moved bytes makes them literal" with scenarios {
  expect make(old_text, new_text, "-w 4 --chunk-size 32").report
    == "patch size: 154 bytes in 6 chunks\ninserted literally: 32 of 42 bytes\n"
}

test "code is copied if it has moved later by up to half the window" with scenarios {
  (added, size, inserted) = each((32, 130, 32), (33, 229, 133))
  expect make(letters[..100], "*".repeat(added) + letters[..100], "-w 64").report
    == "patch size: {size} bytes in 2 chunks\ninserted literally: {inserted} of {100 + added} bytes\n"
}

test "a table of flags that has moved later is one copy" with scenarios {
  image = binary(flag_bits).flat_map(bit => concat([[bit], "000"]))
  expect make(image, concat(["abc", image]), "-w 4096").report
    == "patch size: 101 bytes in 2 chunks\ninserted literally: 3 of 4003 bytes\n"
}

test "0s and 1s that have moved earlier are one copy" with scenarios {
  image = binary(random_bits)
  expect make(image, image[40..], "-w 16384").report
    == "patch size: 97 bytes in 2 chunks\ninserted literally: 0 of 5960 bytes\n"
}

test "an image's own CRC-32 is copied with the rest of it" with scenarios {
  image = with_own_checksum("firmware build 44, which ends in its own CRC-32: ")
  expect image.ends_with("v5M8")
  expect make(image, image, "-w 64").report
    == "patch size: 96 bytes in 2 chunks\ninserted literally: 0 of 53 bytes\n"
}

test "the report counts the header's chunks" with scenarios {
  (chunk_size, size, chunks) = each((32, 114, 5), (87, 102, 3))
  expect make(old_text, old_text, "-w 64 --chunk-size {chunk_size}").report
    == "patch size: {size} bytes in {chunks} chunks\ninserted literally: 0 of 43 bytes\n"
}

test "the header fits one chunk of 88 bytes" with scenarios {
  expect make(old_text, "v2 {old_text}", "-w 64 --chunk-size 88").report
    == "patch size: 100 bytes in 2 chunks\ninserted literally: 3 of 46 bytes\n"
}

// ---- --passes ----

test "a block that's removed takes the fewest passes that reach, and each is one copy"
    with scenarios {
  (removed, options, size, chunks, passes) = each(
    (48, "--passes 8", 209, 5, 2),
    (62, "--passes 2", 209, 5, 2),
    (63, "--chunk-size 32 --passes 32", 360, 16, 3),
  )

  expect make(letters, letters[removed..], "-w 64 {options}").report
    == "patch size: {size} bytes in {chunks} chunks\n"
      + "inserted literally: 0 of {600 - removed} bytes\npasses: {passes}\n"
}

test "a block that's added takes the fewest passes that reach, even before equal records"
    with scenarios {
  records = letters[200..400].repeat(4)
  (start, added, end, patch, inserted, passes) = each(
    ("", 60, letters, "273 bytes in 5 chunks", "60 of 660", 2),
    (letters[..200], 90, records, "408 bytes in 7 chunks", "90 of 1090", 3),
  )

  var rng = random.new(1)
  block = List.filled_by(added, _ => u8(128 + rng.below(128)))
  expect make(concat([start, end]), concat([start, block, end]), "-w 64 --passes 8").report
    == "patch size: {patch}\ninserted literally: {inserted} bytes\npasses: {passes}\n"
}

test "padding that replaces code is made from seeds, which grow if there's a lot of it"
    with scenarios {
  (size, max_passes, patch, inserted, passes) = each(
    (3000, 2, "439 bytes in 5 chunks", "128 of 3600", 2),
    (8000, 8, "586 bytes in 9 chunks", "24 of 8600", 4),
  )

  var rng = random.new(1)
  (start, end) = (letters[..300], letters[300..])
  old_image = concat([start, List.filled_by(size, _ => u8(128 + rng.below(128))), end])
  new_image = concat([start, ".".repeat(size), end])
  expect make(old_image, new_image, "-w 4096 --passes {max_passes}").report
    == "patch size: {patch}\ninserted literally: {inserted} bytes\npasses: {passes}\n"
}

test "if more passes don't reach or don't pay, the patch is the one without the option"
    with scenarios {
  (old_image, new_image, passes, size, inserted) = each(
    (letters, letters[63..], 2, 633, 537),
    (letters, letters[48..], 1, 648, 552),
    (letters, "v2 {letters}", 8, 101, 3),
    (letters[..140], letters[48..140], 8, 188, 92),
  )

  plain = make(old_image, new_image, "-w 64")
  expect plain.report
    == "patch size: {size} bytes in 2 chunks\n"
      + "inserted literally: {inserted} of {new_image.size} bytes\n"
  expect make(old_image, new_image, "-w 64 --passes {passes}")
    == Made { report: "{plain.report}passes: 1\n", patch: plain.patch }
}

// ---- --page-size ----

test "the report counts the fill" with scenarios {
  (new_image, page_size, patch, inserted) = each(
    (letters[..500], 64, "110 bytes in 2 chunks", "12 of 512"),
    (letters[..501], 100, "198 bytes in 2 chunks", "99 of 600"),
  )

  expect make(letters, new_image, "-w 64 --page-size {page_size}").report
    == "patch size: {patch}\ninserted literally: {inserted} bytes\n"
}

test "a new image that takes more pages is filled to the end of its last" with scenarios {
  longer = letters + "0123456789".repeat(5)
  (old_size, new_size, patch_size, inserted) = each(
    (600, 650, 203, "104 of 704"),
    (600, 640, 138, "40 of 640"),
    (512, 513, 163, "64 of 576"),
    (0, 10, 160, "64 of 64"),
  )

  expect make(longer[..old_size], longer[..new_size], "-w 64 --page-size 64").report
    == "patch size: {patch_size} bytes in 2 chunks\ninserted literally: {inserted} bytes\n"
}

test "a patch that has no fill is the one without the option" with scenarios {
  (new_image, page_size, patch, new_bytes) = each(
    (letters[..512], 64, "97 bytes in 2 chunks", "0 of 512"),
    ("v2 {letters}", 64, "101 bytes in 2 chunks", "3 of 603"),
    (letters, 64, "97 bytes in 2 chunks", "0 of 600"),
    (letters, 1_048_576, "97 bytes in 2 chunks", "0 of 600"),
    ("", 64, "88 bytes in 1 chunk", "0 of 0"),
    (letters[..500], 1, "97 bytes in 2 chunks", "0 of 500"),
  )

  plain = make(letters, new_image, "-w 64")
  expect plain.report == "patch size: {patch}\ninserted literally: {new_bytes} bytes\n"
  expect make(letters, new_image, "-w 64 --page-size {page_size}") == plain
}

test "a patch of several passes has the fill too" with scenarios {
  expect make(letters, letters[48..], "-w 64 --page-size 64 --passes 8").report
    == "patch size: 234 bytes in 5 chunks\ninserted literally: 24 of 576 bytes\npasses: 2\n"
}

test "a short fill after a new page doesn't get a pass of its own" with scenarios {
  expect make(letters, "{letters}X", "-w 64 --page-size 10 --passes 8").report
    == "patch size: 108 bytes in 2 chunks\ninserted literally: 10 of 610 bytes\npasses: 1\n"
}

test "a device needs the flash for the fill of a release that grows" with scenarios {
  (old_image, new_image) = (letters[..512], letters[..513])
  made = make(old_image, new_image, "-w 64 --page-size 64")
  expect made.report.contains(" in 2 chunks\n")

  device = Device { flash_size: 575, window_size: 64, chunk_size: 1024 }
  var too_small = Session.open(device, old_image)
  expect too_small.feed(made.patch[..88]) fails :device_too_small
  expect apply_on(Device { ..device, flash_size: 576 }, old_image, 64, made.patch)
    == new_image.bytes + List.filled(63, u8(0xff))
}

test "a release that shrinks needs no more flash than the old image" with scenarios {
  (old_image, new_image) = (letters[..510], letters[..500])
  made = make(old_image, new_image, "-w 64 --page-size 64")
  expect made.report == "patch size: 108 bytes in 2 chunks\ninserted literally: 10 of 510 bytes\n"

  device = Device { flash_size: 510, window_size: 64, chunk_size: 1024 }
  expect apply_on(device, old_image, 64, made.patch) == new_image.bytes + List.filled(10, u8(0xff))
}

// Updates a unit that holds the first release to each of the others in turn. It has to start after
// each, so the rest of the image's last page has to be clear. Later pages begin with junk in them.
fn expect_unit_starts(releases: [List<u8>], page_size: PageSize, options: Str) {
  var flash = copy releases[0]
  flash.grow_to(flash.size.round_up(page_size), 0xff)
  flash.grow_to(releases.sum(release => release.size) + page_size, 0)
  for number in 1..releases.size {
    (old_image, new_image) = (releases[number - 1], releases[number])
    patch = make(old_image, new_image, "-w 64 --page-size {page_size} {options}").patch
    filled = model.with_fill(new_image, old_image.size, page_size)
    for pass in model.apply_patch(flash[..old_image.size], 64, patch).passes {
      expect pass.replay.image.size <= max(old_image.size, filled.size)
      for at, byte in pass.replay.image { flash[at] = byte }
    }

    expect flash.starts_with(new_image)
    expect flash[new_image.size..new_image.size.round_up(page_size)].all(byte => byte == 0xff)
  }
}

type SmallPage = Int where 1 <= it <= 1200

test "the patch is the one for a file with the fill, and leaves no old code in the last page" (
  images: Images,
  page_size: SmallPage,
  passes: PassCount,
) with scenarios {
  (old_image, new_image) = (images.old_image(), images.new_image())
  filled = model.with_fill(new_image, old_image.size, page_size)
  expect make(old_image, new_image, "-w 64 --passes {passes} --page-size {page_size}")
    == make(old_image, filled, "-w 64 --passes {passes}")
  expect_unit_starts([old_image, new_image], page_size, "--passes {passes}")
}

test "a unit starts after a release that shrinks and then one that grows" with scenarios {
  var rng = random.new(1)
  expect_unit_starts([rng.bytes(10_000), rng.bytes(5000), rng.bytes(9000)], 4096, "")
}

test "a unit starts after any series of updates that are made with its page size" (
  cuts: List<(u8, u8)>,
  page_size: SmallPage,
  passes: PassCount,
) with scenarios {
  // Each release is a part of the same code, so that code moves and passes are used.
  releases = [copy letters.bytes]
    + cuts.map(((start, size)) => copy letters.bytes[start..].first_items(2 * Int(size)))
  expect_unit_starts(releases, page_size, "--passes {passes}")
}

// ---- A device that holds another build ----

// Makes a patch from `meant` to `new_image`. It has to update a device that holds `meant`, and one
// that holds `other` has to refuse its header.
fn expect_told_apart(meant: [u8], other: [u8], new_image: [u8]) {
  patch = make(meant, new_image, "-w 64 --chunk-size 65535").patch
  flash_size = u32(max(meant.size, new_image.size))
  device = Device { flash_size, window_size: 64, chunk_size: 0xffff }
  var wrong_device = Session.open(device, other)
  expect wrong_device.feed(patch[..88]) fails :wrong_old_image
  expect apply_on(device, meant, 64, patch) == new_image
}

test "a device with another build refuses the patch, in each common layout" with scenarios {
  expect crc.crc32(0, with_own_checksum(old_text)) == crc.crc32(0, with_own_checksum(other_text))

  (meant, other, next) = each(
    (copy old_text.bytes, copy other_text.bytes, copy new_text.bytes),
    (copy old_text.bytes, copy other_text.bytes, copy old_text.bytes),
    (noise(8000), noise(8000, seed: 2), noise(8000)),
    // Its operations need two chunks.
    (noise(65527), noise(65527, seed: 2), noise(65527, seed: 3)),
  )

  others = builds.in_common_layouts("v1", other)
  nexts = builds.in_common_layouts("v2", next)
  for layout, image in builds.in_common_layouts("v1", meant) {
    expect_told_apart(image, others[layout], nexts[layout])
  }
}

fn expect_layout_told_apart(parts: [Part], seed: u64) {
  var rng = random.new(seed)
  [meant, other, next] =
    List.filled_by(3, _ => builds.image(parts, edit rng)) else panic("there are three builds")

  expect_told_apart(meant, other, next)
}

type BodySize = Int where 5 <= it <= 2000

test "whatever an image ends in, a device with another build refuses its patch" (
  header: List<u8>,
  body_size: BodySize,
  padding: u8,
  seed: u64,
) with scenarios {
  ending = each(
    Part.bytes(List.filled(4, padding)),
    checksum_from(1, seed: 0),
    checksum_from(1, seed: 0, is_inverted: true),
    checksum_from(1, seed: 0xffff_ffff),
    checksum_from(1, seed: 0xffff_ffff, is_inverted: true),
  )

  expect_layout_told_apart([:bytes(header), :code(body_size), ending], seed)
}

test "whatever checksums an image has inside it, another build refuses its patch" (
  parts: List<Part>,
  seed: u64,
) with scenarios {
  expect_layout_told_apart([Part.code(8)] + parts, seed)
}

test "the last bytes of an image tell it apart, even if they're its own CRC-32" with scenarios {
  padded = old_text.bytes + List.filled(each(0, 100), u8(each(0, 0xff)))
  meant = each(padded, with_own_checksum(old_text))
  var other = copy meant
  other[other.size - each(1..=4)] ^= 1
  expect_told_apart(meant, other, new_text)
}

test "a device refuses a patch for any other image that has the same CRC-32" (
  size: BodySize,
  seed: u64,
) with scenarios {
  var rng = random.new(seed)
  meant = rng.bytes(size)
  expect_told_apart(meant, builds.with_same_crc(meant, edit rng), new_text)
}

// ---- Runs that are refused ----

test "a wrong command line changes no file" with scenarios {
  arguments = each(
    "old new -o patch",
    "old new -w 64",
    "old new -w 0 -o patch",
    "old new -w 4294967296 -o patch",
    "old new -w 64 -o patch --chunk-size 31",
    "old new -w 64 -o patch --chunk-size 65536",
    "old new -w 64 -o patch --passes 0",
    "old new -w 64 -o patch --passes 33",
    "old new -w 64 -o patch --passes -1",
    "old new -w 64 -o patch --passes two",
    "old new -w 64 -o patch --passes",
    "old new -w 64 -o patch --page-size",
    "old new -w 64 -o old",
    "old new -w 64 -o ./new",
  )

  with_tool(() => {
    expect run_command(arguments).exit_code == 2
    expect read_file("old") == old_text and read_file("new") == new_text
    expect read_file("patch") == "an earlier patch"
  })
}

test "a wrong number of passes is named in the error" with scenarios {
  with_tool(() => {
    outcome = run_command("old old -w 64 -o patch --passes 33")
    expect outcome.exit_code == 2 and outcome.stdout == "" and outcome.stderr.contains("passes")
  })
}

test "a wrong page size is named in the error, and changes no file" with scenarios {
  page_size = each("0", "1048577", "-64", "1.5", "4K")
  with_tool(() => {
    outcome = run_command("old new -w 64 -o patch --page-size {page_size}")
    expect outcome.exit_code == 2 and outcome.stdout == "" and outcome.stderr.contains("page-size")
    expect read_file("patch") == "an earlier patch"
  })
}

test "an image as --out is named in the error" with scenarios {
  with_tool(() => {
    outcome = run_command("old new -w 64 -o ./new")
    expect outcome.exit_code == 2 and outcome.stdout == "" and outcome.stderr.contains("images")
    expect read_file("old") == old_text and read_file("new") == new_text
  })
}

test "a missing image is reported, and changes no file" with scenarios {
  with_tool(() => {
    expect run_command("old gone -w 64 -o patch")
      == CommandResult { exit_code: 1, stderr: "patchmaker: \"gone\": no such file or folder\n" }
    expect read_file("old") == old_text and read_file("patch") == "an earlier patch"
  })
}

// ---- Runs that fail or overlap ----

test "if the applier's output is wrong, the earlier patch stays" with scenarios {
  with_tool(() => {
    Session.feed.answer_next("?".bytes)
    expect run_command("old new -w 64 -o patch") == CommandResult {
      exit_code: 3,
      stderr: "patchmaker: no patch was saved, because the applier's output doesn't match the new image\n",
    }

    expect read_file("patch") == "an earlier patch"
  })
}

// The real applier, until it has answered this many calls. A call to one that has died is a panic.
type DyingApplier { lifetime: Int }

fn DyingApplier.die_if_due(self) {
  if Session.open.calls.size + Session.feed.calls.size >= @lifetime { panic("the applier died") }
}

DyingApplier is Applier {
  fn open(self, device: Device, old_image: [u8]) -> Session {
    @die_if_due()
    Session.open(device, old_image)
  }

  fn feed(self, edit session: Session, chunk: [u8]) -> List<u8> {
    @die_if_due()
    session.feed(chunk)
  }

  fn finish(self, take session: Session) -> List<u8> {
    @die_if_due()
    session.finish()
  }
}

// The patch has five chunks, so the applier gets seven calls.
test "whenever the applier dies, the exit code is 3 and the earlier patch stays"
    with scenarios, Applier = DyingApplier { lifetime: each(0..7) } {
  sim.allow_panics(1)
  with_images(letters, letters[48..], () => {
    outcome = run_command("old new -w 64 -o patch --passes 2")
    expect outcome.exit_code == 3 and outcome.stdout == ""
    expect outcome.stderr.contains("no patch was saved, because the applier died")
    expect read_file("patch") == "an earlier patch"
    expect main_host().edit_disk(disk => disk.files.keys().sorted()) == ["new", "old", "patch"]
  })
}

test "whatever fails, the file holds the earlier patch or all of the new one" with scenarios {
  with_tool(() => check_all_or_nothing("old new -w 64 -o patch"))
}

test "whatever fails, the file holds the earlier patch or all of the passes" with scenarios {
  with_images(letters, letters[48..], () => {
    check_all_or_nothing("old new -w 64 -o patch --passes 2")
  })
}

test "two runs that save to one file act as if one ran after the other" with scenarios {
  with_tool(() => check_concurrent("old new -w 64 -o patch", "new old -w 4 -o patch"))
}
