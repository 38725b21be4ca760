// Tries each chunk on the applier. Nothing is proved about the C, so its output is compared with
// the image that its pass is to write here, and only a chunk that passes is sealed and can be
// saved.
import io
import ./applier { Device, Refusal, Session }
import ./framing { ChunkSize }
import ./update { Update }

// The applier has taken what's inside, and its output then still matched its pass's image.
pub sealed Confirmed

pub type ConfirmedChunk = Confirmed<List<u8>>

// Whether this is the last chunk that the applier was fed, and it wasn't refused.
pub spec fn was_last_taken(chunk: ConfirmedChunk) -> Bool {
  last Session.feed(_, fed) returned _ and fed == contents(chunk)
}

// After one of these, the Checker is of no more use.
pub type Rejection = refused(Refusal) | wrong_output

pub Rejection is Shown {
  fn text(self) -> LogLine {
    match self {
      :refused(refusal) => "the applier refused it: {refusal.message}"
      :wrong_output => "the applier's output doesn't match the new image"
    }
  }
}

// One applier, which stays open for the whole patch. Its output so far in this pass is the first
// `matched` bytes of the pass's image.
pub type Checker { session: Session, pub readonly matched: Size }

// The device has no more RAM or flash than the patch is meant to need.
pub fn Checker.open(update: Update, chunk_size: ChunkSize) -> Checker {
  claim result.matched == 0

  device = Device {
    flash_size: u32(update.larger_size()),
    window_size: u32(update.window),
    chunk_size: u16(chunk_size),
  }

  Checker { session: Session.open(device, update.old_image), matched: 0 }
}

pub fn Checker.confirm(edit self, chunk: [u8], image: [u8]) -> ConfirmedChunk {
  require @matched <= image.size

  claim Session.feed.calls.size == 1

  // What's sealed is what was fed, and it made the applier write the next part of the image.
  claim if succeeds { was_last_taken(result) and applier.fed() == chunk }
  claim if succeeds { applier.output() == image[old @matched..@matched] }

  written = @session.feed(chunk) catch refusal { fail Rejection.refused(refusal) }
  if not image[@matched..].starts_with(written) { fail Rejection.wrong_output }
  @matched += written.size
  Confirmed(copy chunk)
}

// Succeeds only if the applier has written all of the pass's image.
pub fn Checker.end_pass(edit self, image: [u8]) {
  if @matched != image.size { fail Rejection.wrong_output }
  @matched = 0
}

// Succeeds only if the applier is done, and its flash holds exactly the new image.
pub fn Checker.finish(take self, new_image: [u8]) {
  claim if succeeds {
    any Session.finish(_) returned image { image == new_image }
  }

  image = (take @session).finish() catch refusal { fail Rejection.refused(refusal) }
  if image != new_image { fail Rejection.wrong_output }
}

// Writes the chunks that `fill` passes to its argument. The file is replaced only if `fill`
// succeeds.
pub fn save<E>(path: Path, fill: fn(fn(ConfirmedChunk) fails io.Error) fails E | io.Error) {
  io.save_with(path, add => fill(chunk => append(contents(chunk), add)))
}

// Claims can't name the calls of `add`, so they name these. Don't call `add` anywhere else.
fn append(bytes: [u8], add: fn([u8]) fails io.Error) { add(bytes) }

fn contents(chunk: ConfirmedChunk) -> [u8] { reveal chunk }
