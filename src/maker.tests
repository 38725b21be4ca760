import io
import random
import system { FakeDisk }
import ./model { Images, Replay }

with Fs, Disk, FileInfo, FileControl = FakeDisk.new()

fn make_and_replay(job: Update, chunk_size: ChunkSize) -> Summary {
  var summary = Summary {}
  checker.save("patch", write => summary = make(job, chunk_size, write))

  patch = io.read("patch")
  applied = model.apply_patch(job.old_image, job.window, patch)
  expect applied.replay == Replay { image: job.new_image, inserted: summary.inserted }
  expect applied.chunk_sizes.all(size => size <= chunk_size)
  expect (summary.patch_size, summary.chunk_count) == (patch.size, applied.chunk_sizes.size)
  summary
}

type SmallWindow = Int where 1 <= it <= 600
type SmallChunk = Int where 32 <= it <= 200

test "the C applier and a plain model both rebuild the new image" (
  images: Images,
  window: SmallWindow,
  chunk_size: SmallChunk,
) {
  job = Update { old_image: images.old_image(), new_image: images.new_image(), window }
  _ = make_and_replay(job, chunk_size)
}

test "images with nothing in common, at the smallest and largest chunk sizes" {
  var rng = random.new(1)
  old_image = rng.bytes(each(0, 1000))
  new_image = rng.bytes(each(0, 1, 70_000))
  summary = make_and_replay(Update { old_image, new_image, window: 4096 }, each(32, 0xffff))
  expect summary.inserted == new_image.size
}

test "each chunk is fed before it's written, and none is written after a wrong one" {
  job = Update { old_image: [], new_image: List.filled(100, u8(7)), window: 16 }
  var written = 0
  expect make(job, 32, _ => {
    written += 1
    expect Session.feed.calls.size == written
    if written == 2 { Session.feed.answer_next([8]) }
  }) fails :wrong_output

  expect written == 2 and Session.open.calls.size == 1
}
