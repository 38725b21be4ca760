import random
import ./maker { Summary }
import ./samples { Images, SmallChunk, TinyWindow, repeated }
import ./tables { Table }

fn summary_of(job: Update, max_passes: PassCount, chunk_size: ChunkSize = 1024) -> Summary {
  maker.make(job, chunk_size, plan(job, chunk_size, max_passes), _ => {})
}

// Expects README.md's limit on a patch's size. The passes that count are the patch's own, or those
// that it takes to reach if a test gives more.
fn expect_within_limit(
  job: Update,
  max_passes: PassCount = 32,
  passes_to_reach: Int = 1,
) -> Summary {
  summary = summary_of(job, max_passes)
  far = summary_of(Update { ..job, window: 1 << 20 }, 1)
  allowance = far.patch_size / 10 + 500 * max(passes_to_reach, summary.pass_count)
  expect summary.patch_size <= far.patch_size + allowance
  summary
}

test "a plan's size is worked out exactly" (
  images: Images,
  window: TinyWindow,
  chunk_size: SmallChunk,
  pass_count: PassCount,
) {
  job = images.update(window)
  chosen = Plan { pass_count, pieces: aligner.align(job, Reach.of(window, pass_count)) }
  size = if pass_count == 1 {
    pass_size(job, chunk_size)
  } else {
    patch_size(job, chunk_size, chosen)
  }

  expect size == maker.make(job, chunk_size, chosen, _ => {}).patch_size
}

test "several passes are used only if the patch is then smaller" (
  images: Images,
  window: TinyWindow,
  chunk_size: SmallChunk,
  max_passes: PassCount,
) {
  job = images.update(window)
  (one, allowed) = (summary_of(job, 1, chunk_size), summary_of(job, max_passes, chunk_size))
  expect allowed.pass_count <= max_passes
  expect if allowed.pass_count == 1 { allowed == one } else { allowed.patch_size < one.patch_size }
}

test "two passes are used from the first size at which they save a byte" {
  var rng = random.new(1)
  image = rng.bytes(200)
  (kept, passes, size) = each((113, 1, 209), (114, 2, 209))
  job = Update { old_image: image[..48 + kept], new_image: image[48..48 + kept], window: 64 }
  summary = summary_of(job, 8)
  expect (summary.pass_count, summary.patch_size) == (passes, size)
}

test "6,000 bytes before 500 KB take three passes at a window of 4096" {
  var rng = random.new(1)
  image = rng.bytes(500_000)
  summary =
    summary_of(Update { old_image: image, new_image: rng.bytes(6000) + image, window: 4096 }, 8)
  expect summary.pass_count == 3 and summary.patch_size < 7000 and summary.inserted == 6000
}

type BlockWindow = Int where 3 <= it <= 1000

test "one block that's added or removed takes the fewest passes that reach" (
  seed: u64,
  window: BlockWindow,
  passes: PassCount,
  is_added: Bool,
  is_at_limit: Bool,
  place: u8,
) {
  var rng = random.new(seed)
  step = if is_added { window / 2 } else { (window - 1) / 2 }
  block = rng.bytes(if is_at_limit { passes * step } else { (passes - 1) * step + 1 })
  short = rng.bytes(6000)
  long = concat([short[..place], block, short[place..]])
  (old_image, new_image) = if is_added { (short, long) } else { (long, short) }
  job = Update { old_image, new_image, window }
  for max_passes in [passes, 32] { expect summary_of(job, max_passes).pass_count == passes }
  if passes > 1 { expect summary_of(job, passes - 1).pass_count == 1 }
}

test "what's out of reach is inserted, and the rest is still moved" {
  var rng = random.new(1)
  image = rng.bytes(9000)
  job = Update { old_image: image, new_image: image[60..3000] + image[8000..], window: 64 }
  summary = summary_of(job, 32)
  expect (summary.pass_count, summary.inserted) == (2, 1000)
}

test "a few bytes that have moved far don't get passes of their own" {
  var rng = random.new(1)
  image = rng.bytes(3800)
  job = Update { old_image: image, new_image: image[60..3000] + image[3700..], window: 64 }
  summary = summary_of(job, 32)
  expect (summary.pass_count, summary.inserted) == (2, 100)
}

test "a little padding that has grown a lot gets the passes that spread it" {
  var rng = random.new(1)
  (code, dropped, trailer) = (rng.bytes(20_000), rng.bytes(9000), rng.bytes(100))
  old_image = concat([code, dropped, List.filled(200, u8(0xff)), trailer])
  new_image = concat([code[3000..], List.filled(12_200, u8(0xff)), trailer])
  summary = summary_of(Update { old_image, new_image, window: 4096 }, 32)
  expect summary.pass_count == 6 and summary.patch_size < 1000
}

test "a table is one copy in each pass, even where the search alone would lose it" (
  pattern: Table,
) {
  var rng = random.new(1)
  image = concat([pattern.image(300_000), rng.bytes(1000)])
  job = Update { old_image: image, new_image: image[120_000..], window: 100_000 }
  chosen = Plan {
    pass_count: 3,
    pieces: [Piece { at: 0, length: 181_000, shift: 120_000, matched: 0 }],
  }

  expect patch_size(job, 1024, chosen) == 15 + 3 * (88 + 6 + 6)
}

test "an image that's padded to a larger size gets the passes that spread its padding" {
  var rng = random.new(1)
  code = rng.bytes(30_000)
  var old_image = copy code, new_image = rng.bytes(3000) + code
  old_image.grow_to(32_768, 0xff)
  new_image.grow_to(65_536, 0xff)
  summary = summary_of(Update { old_image, new_image, window: 4096 }, 32)
  expect (summary.pass_count, summary.inserted) == (16, 3000)
}

test "new padding is nearly as cheap as it is to copy from padding far away" {
  var rng = random.new(1)
  word = u32(each(0xffff_ffff, 0xdead_beef)).be_bytes()
  (code, padding) = (rng.bytes(100_000), repeated(word, 30_000))
  (window, size, passes) =
    each((256, 3000, 24), (4096, 4000, 2), (4096, 6000, 3), (16_384, 20_000, 3))
  place = each(0, 50_000)
  block = rng.bytes(each(0, size / 2))
  old_image = code + padding
  new_image =
    concat([code[..place], block, padding[..size - block.size], code[place..], padding[size..]])
  summary = expect_within_limit(Update { old_image, new_image, window })
  expect summary.pass_count == passes
}

test "padding that's pushed out of reach gets a second pass, even if no code has moved far" {
  var rng = random.new(1)
  (first, second) = (rng.bytes(5000), rng.bytes(20_000))
  old_image = concat([first, List.filled(1000, u8(0)), second, List.filled(4000, u8(0))])
  new_image = concat([first, rng.bytes(3500), List.filled(3500, u8(0)), old_image[12_000..]])
  summary = summary_of(Update { old_image, new_image, window: 4096 }, 32)
  expect summary.pass_count == 2 and summary.patch_size < 3500 + 1000
}

test "padding that's left where a block was removed is made from seeds, if nothing lines it up" {
  var rng = random.new(1)
  (code, padding) = (rng.bytes(5000), List.filled(4618, u8(0xff)))
  old_image = concat([code, padding[..45], rng.bytes(6208), padding])
  new_image = concat([code[..772], "7 bytes", code[772..], padding[..45], padding])
  summary = summary_of(Update { old_image, new_image, window: 4096 }, 32)
  expect summary.pass_count == 2 and summary.patch_size < 600
}

test "seeds grow if that pays for its passes, and there are passes to spare" {
  var rng = random.new(1)
  (window, size, max_passes, passes, limit) = each(
    (4096, 4000, 32, 2, 600),
    (4096, 8000, 32, 4, 700),
    (4096, 60_000, 32, 4, 2000),
    (4096, 60_000, 3, 2, 4100),
    (65_536, 600_000, 32, 4, 3500),
  )

  word = u32(each(0xffff_ffff, 0xdead_beef)).be_bytes()
  (start, end) = (rng.bytes(5000), rng.bytes(5000))
  old_image = concat([start, rng.bytes(size), end])
  job = Update { old_image, new_image: concat([start, repeated(word, size), end]), window }
  summary = summary_of(job, max_passes)
  expect summary.pass_count == passes and summary.patch_size < limit
}

test "one block of padding takes the fewest passes that reach, and no more to grow its seeds" {
  var rng = random.new(1)
  code = rng.bytes(20_000)
  job = Update { old_image: code, new_image: code + List.filled(50_000, u8(0xff)), window: 4096 }
  expect summary_of(job, 32).pass_count == 25
}

test "one block of padding takes one pass if that reaches" {
  var rng = random.new(1)
  (code, padding) = (rng.bytes(20_000), List.filled(4000, u8(0)))
  new_image = concat([code[..5000], padding[..2000], code[5000..], padding[each(0, 2000)..]])
  job = Update { old_image: code + padding, new_image, window: 4096 }
  expect summary_of(job, 32).pass_count == 1
}

test "one block of padding that's longer than a pass reaches is made from seeds" {
  var rng = random.new(1)
  (size, passes) = each((2048, 1), (2049, 2))
  old_image = List.filled(1000, u8(0xff)) + rng.bytes(30_000)
  job = Update {
    old_image,
    new_image: old_image[..20_000] + List.filled(size, u8(0xff)),
    window: 4096,
  }

  expect summary_of(job, 32).pass_count == passes
}

// Code whose edits keep its order. Most add or remove a few bytes, and some a large block.
data Release {
  seed: u64,
  edit_count: u8,
  has_new_addresses: Bool,
  padding: u16?,
  window: ReleaseWindow,
}

type ReleaseWindow = Int where 64 <= it <= 4096

// Nothing moves further than `passes` reach.
fn Release.update(self, passes: Int) -> Update {
  var rng = random.new(@seed), new_image = List<u8>(), at = 0
  var old_image = rng.bytes(60_000)
  reach = passes * ((@window - 1) / 2)
  for place in List.filled_by(@edit_count, _ => rng.below(old_image.size)).sorted() {
    new_image.extend(old_image[at..max(place, at)])
    at = max(place, at)
    most = if rng.below(@edit_count) < 4 { reach } else { 40 }
    (added, removed) = (rng.below(most) * rng.below(2), rng.below(most) * rng.below(2))
    if at + removed <= old_image.size and (at + removed - new_image.size - added).abs() <= reach {
      new_image.append(rng.bytes(added))
      at += removed
    }
  }

  new_image.extend(old_image[at..])
  if @has_new_addresses {
    for _ in 0..new_image.size / 50 { new_image[rng.below(new_image.size)] ^= 1 }
  }

  if @padding is some(spare) {
    size = max(old_image.size, new_image.size) + spare
    old_image.grow_to(size, 0xff)
    new_image.grow_to(size, 0xff)
  }

  Update { old_image, new_image, window: @window }
}

type PassesNeeded = Int where 1 <= it <= 31

test "with a pass to spare, a patch is within 10% and 500 bytes a pass of the largest window's" (
  release: Release,
  passes: PassesNeeded,
) {
  set_time_limit(120s)
  _ = expect_within_limit(release.update(passes), max_passes: passes + 1)
}

test "hundreds of small edits are each paid for once" {
  var rng = random.new(1), short = List<u8>(), long = List<u8>()
  for _ in 0..2000 {
    kept = rng.bytes(100)
    short.extend(kept)
    long.append(kept + rng.bytes(5))
  }

  (old_image, new_image) = each((short, long), (long, short))
  summary = summary_of(Update { old_image, new_image, window: 4096 }, 6)
  far = summary_of(Update { old_image, new_image, window: 1 << 20 }, 1)
  expect summary.pass_count == 5 and summary.patch_size <= far.patch_size + 500
}

// What follows an image's last padding or table.
type Trailer = absent | kept(u8) | changed(u8)

// Returns the old image's and the new one's.
fn Trailer.versions(self, edit rng: random.Rng) -> (List<u8>, List<u8>) {
  match self {
    :absent => ([], [])
    :kept(size) => {
      both = rng.bytes(size)
      (both, both)
    }
    :changed(size) => (rng.bytes(size), rng.bytes(size))
  }
}

type PaddingWindow = Int where 512 <= it <= 4096
type WordSize = Int where 1 <= it <= 16
type SeveralPasses = Int where 2 <= it <= 24

test "a release whose padding grows is within the limit, whatever it's made of or is next to" (
  seed: u64,
  window: PaddingWindow,
  passes: SeveralPasses,
  word_size: WordSize,
  old_padding: u8,
  added_code: u8,
  lost_end: u16?,
  trailer: Trailer,
) {
  set_time_limit(120s)
  var rng = random.new(seed)
  (word, code) = (rng.bytes(word_size), rng.bytes(20_000))
  boot = rng.bytes(3000) + repeated(word, 1096)
  (old_size, growth) = (Int(old_padding) * 16, passes * (window / 2) - added_code)
  (old_trailer, new_trailer) = trailer.versions(edit rng)
  old_image = concat([boot, code, repeated(word, old_size), rng.bytes(lost_end else 0)])
  new_image = concat([boot, rng.bytes(added_code), code, repeated(word, old_size + growth)])
  _ = expect_within_limit(
    Update { old_image: old_image + old_trailer, new_image: new_image + new_trailer, window },
    passes_to_reach: passes,
  )
}

type RecordSize = Int where 1 <= it <= 1500

// A record of one byte or a word makes padding, and a longer one a table.
test "one block beside padding or equal records takes the fewest passes that reach" (
  seed: u64,
  window: PaddingWindow,
  passes: SeveralPasses,
  record_size: RecordSize,
  size_before: u8,
  is_added: Bool,
) {
  set_time_limit(120s)
  var rng = random.new(seed)
  record = rng.bytes(record_size)
  start = rng.bytes(10_000) + repeated(record, Int(size_before) * 16)
  end = repeated(record, 60_000)
  (short, long) = (start + end, concat([start, rng.bytes(passes * ((window - 1) / 2)), end]))
  (old_image, new_image) = if is_added { (short, long) } else { (long, short) }
  summary = expect_within_limit(Update { old_image, new_image, window }, passes_to_reach: passes)

  // In one pass, a short gap can be filled from the records on each side of it.
  expect summary.pass_count == passes or (summary.pass_count == 1 and not is_added)
}

test "a block before a closing table is within the limit, even if more has changed" (
  seed: u64,
  window: PaddingWindow,
  passes: SeveralPasses,
  record_size: RecordSize,
  trailer: Trailer,
) {
  set_time_limit(120s)
  var rng = random.new(seed)
  (code, records) = (rng.bytes(10_000), repeated(rng.bytes(record_size), 30_000))
  (old_trailer, new_trailer) = trailer.versions(edit rng)
  old_image = concat(["v1", code, records, old_trailer])
  new_image = concat(["v2", code, rng.bytes(passes * (window / 2)), records, new_trailer])
  _ = expect_within_limit(Update { old_image, new_image, window }, passes_to_reach: passes)
}

test "a padded image that drops a section is within the limit" (
  seed: u64,
  window: PaddingWindow,
  passes: SeveralPasses,
  word_size: WordSize,
  padding_before: u8,
  padding_after: u16,
  trailer: Trailer,
) {
  set_time_limit(120s)
  var rng = random.new(seed)
  (word, section) = (rng.bytes(word_size), rng.bytes(passes * ((window - 1) / 2)))
  start = rng.bytes(10_000) + repeated(word, Int(padding_before) * 16)
  (old_trailer, new_trailer) = trailer.versions(edit rng)
  old_image = concat([start, section, repeated(word, padding_after), old_trailer])
  new_image = concat([start, repeated(word, section.size + padding_after), new_trailer])
  _ = expect_within_limit(Update { old_image, new_image, window }, passes_to_reach: passes)
}
