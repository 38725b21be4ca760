import io
import random
import system { FakeDisk }
import ./aligner
import ./applier { Device }
import ./model
import ./padding
import ./reach { Reach }
import ./samples { Images, MediumWindow, SmallChunk, TinyWindow }
import ./seeds { SeedKind, Seeds }
import ./sessions { apply_on }
import ./tables { Change, Table }

with Fs, Disk, FileInfo, FileControl = FakeDisk.new()

fn make_and_replay(job: Update, chunk_size: ChunkSize, plan: Plan = Plan {}) -> Summary {
  var summary = Summary {}
  checker.save("patch", write => summary = make(job, chunk_size, plan, write))

  patch = io.read("patch")
  applied = model.apply_patch(job.old_image, job.window, patch)
  var flash = copy job.old_image
  for pass in applied.passes {
    made = Update { old_image: flash, new_image: pass.replay.image, window: job.window }
    expect pass.header == framing.header(made, chunk_size)
    flash = pass.replay.image
  }

  expect flash == job.new_image
  expect summary.inserted == applied.passes.sum(pass => pass.replay.inserted)
  expect summary.pass_count == applied.passes.size == plan.pass_count
  expect applied.chunk_sizes.all(size => size <= chunk_size)
  expect (summary.patch_size, summary.chunk_count) == (patch.size, applied.chunk_sizes.size)
  summary
}

test "the C applier and a plain model both rebuild the new image" (
  images: Images,
  window: MediumWindow,
  chunk_size: SmallChunk,
) {
  job = images.update(window)
  _ = make_and_replay(job, chunk_size)
}

test "a device may have more window, chunk or flash than the patch names" (
  images: Images,
  window: MediumWindow,
  chunk_size: SmallChunk,
  spare_window: u16,
  spare_chunk: u8,
  spare_flash: u8,
) {
  job = images.update(window)
  _ = make_and_replay(job, chunk_size)
  device = Device {
    flash_size: u32(max(job.old_image.size, job.new_image.size) + spare_flash),
    window_size: u32(window + spare_window),
    chunk_size: u16(chunk_size + spare_chunk),
  }

  expect apply_on(device, job.old_image, window, io.read("patch")) == job.new_image
}

test "copies from both ends of the window work on a device with a larger one" {
  var rng = random.new(1)
  image = rng.bytes(1000)

  // The first part moves 32 bytes later, and the second 31 earlier.
  job = Update {
    old_image: image,
    new_image: rng.bytes(32) + image[..400] + image[463..],
    window: 64,
  }

  expect make_and_replay(job, 32).inserted == 32
  window_size = u32(each(64, 65, 66, 127, 128, 2000))
  device = Device { flash_size: 1000, window_size, chunk_size: 32 }
  expect apply_on(device, image, 64, io.read("patch")) == job.new_image
}

test "images with nothing in common, at the smallest and largest chunk sizes" {
  var rng = random.new(1)
  old_image = rng.bytes(each(0, 1000))
  new_image = rng.bytes(each(0, 1, 70_000))
  summary = make_and_replay(Update { old_image, new_image, window: 4096 }, each(32, 0xffff))
  expect summary.inserted == new_image.size
}

test "the header takes as few chunks as hold it, at every size that needs more than one" {
  for chunk_size in 32..=89 {
    summary = make_and_replay(Update { old_image: [], new_image: [7], window: 1 }, chunk_size)
    expect summary.chunk_count == 82.ceil_div(chunk_size - 6) + 1
  }
}

// The header's digests come from std, and the applier works out its own.
test "the applier's SHA-256 agrees at every size up to three blocks" {
  var rng = random.new(1)
  for size in 0..=192 {
    job = Update { old_image: rng.bytes(size), new_image: rng.bytes(192 - size), window: 1 }
    _ = make_and_replay(job, 1024)
  }
}

test "each chunk is fed before it's written, and none is written after a wrong one" {
  job = Update { old_image: [], new_image: List.filled(100, u8(7)), window: 16 }
  last_good = each(1..=5)  // The header has four chunks.
  var written = 0
  expect make(job, 32, Plan {}, _ => {
    written += 1
    expect Session.feed.calls.size == written
    if written == last_good { Session.feed.answer_next([8]) }
  }) fails :wrong_output

  expect written == last_good and Session.open.calls.size == 1
}

fn plan_for(
  job: Update,
  pass_count: framing.PassCount,
  has_seeds: Bool = false,
  kind: SeedKind = :full_size,
) -> Plan {
  pieces = aligner.align(job, Reach.of(job.window, pass_count))
  runs = if has_seeds { padding.long_runs(job.new_image, job.window) } else { [] }
  Plan { pass_count, pieces, seeds: Seeds { runs: aligner.new_padding(job, pieces, runs), kind } }
}

test "any number of passes rebuilds the new image, on a device with just enough flash or more" (
  images: Images,
  window: TinyWindow,
  chunk_size: SmallChunk,
  pass_count: framing.PassCount,
  has_seeds: Bool,
  seed_kind: SeedKind,
  spare: u8,
) {
  job = images.update(window)
  _ = make_and_replay(job, chunk_size, plan_for(job, pass_count, has_seeds, seed_kind))
  device = Device {
    flash_size: u32(job.larger_size() + spare),
    window_size: u32(window + spare),
    chunk_size: u16(chunk_size + spare),
  }

  expect apply_on(device, job.old_image, window, io.read("patch")) == job.new_image
}

test "a device with too little flash for either image refuses the opening chunk" {
  (old_size, new_size) = each((100, 200), (200, 100))
  var rng = random.new(1)
  job = Update { old_image: rng.bytes(old_size), new_image: rng.bytes(new_size), window: 16 }
  _ = make_and_replay(job, 32, plan_for(job, 2))
  var session = Session.open(Device { flash_size: 199, window_size: 16, chunk_size: 32 }, "")
  expect session.feed(io.read("patch")[..15]) fails :device_too_small
}

test "one applier takes every pass, and no chunk is written after a wrong one in any of them" {
  var rng = random.new(1)
  image = rng.bytes(200)
  job = Update { old_image: image, new_image: image[90..], window: 64 }
  last_good = each(1..=6)  // After the opening chunk, each pass has two.
  var written = 0
  expect make(job, 1024, plan_for(job, 3), _ => {
    written += 1
    expect Session.feed.calls.size == written
    if written == last_good { Session.feed.answer_next("wrong".bytes) }
  }) fails :wrong_output

  expect written == last_good and Session.open.calls.size == 1
}

fn patch_size(old_image: [u8], new_image: [u8], window: update.Window) -> Int {
  make(Update { old_image, new_image, window }, 1024, Plan {}, _ => {}).patch_size
}

test "a larger window doesn't swell the patch for 256 KiB of flags" {
  var rng = random.new(1), flags = List<u8>()
  for _ in 0..65536 { flags.put_le32(u32(rng.below(2))) }

  var with_additions = List<u8>()
  for piece in flags.chunks(flags.size.ceil_div(20)) {
    with_additions.append(rng.bytes(12) + piece)
  }

  for edited in ["abc".bytes + flags, with_additions] {
    limit = 2 * patch_size(flags, edited, 1024)
    for window in [2048, 4096, 16384, 65536] { expect patch_size(flags, edited, window) <= limit }
  }
}

type LargerWindow = Int where 1024 < it <= 65536

test "on any edited table, a larger window's patch is at most twice the size of 1024's" (
  pattern: Table,
  changes: List<Change>,
  code_size: u8,
  window: LargerWindow,
) {
  var rng = random.new(pattern.seed)
  image = concat([rng.bytes(Int(code_size) * 8), pattern.image(40_000), rng.bytes(code_size)])
  edited = tables.edited(image, changes, edit rng)
  limit = 2 * patch_size(image, edited, 1024)
  for larger in [window, 65536] { expect patch_size(image, edited, larger) <= limit }
}

test "flags that have moved out of the reach of 1024 cost no more at 16384 than at 4096" {
  flags = Table { seed: 1, width: 4, run_bits: 0, is_flags: true }.image(256 * 1024)
  expect patch_size(flags, flags[2000..], 16384) <= patch_size(flags, flags[2000..], 4096)
}
