// Makes a whole patch, and has each chunk confirmed as soon as it's made.
import ./applier { Session }
import ./checker { Checker, ConfirmedChunk }
import ./format { Pass, Patch }
import ./framing { ChunkSize, Framer, PassCount }
import ./meaning
import ./mover { Mover, Plan }
import ./packer { Packer }
import ./update { Update }

pub data Summary {
  patch_size: Size = 0,
  chunk_count: Size = 0,
  inserted: Size = 0,
  pass_count: Size = 0,
}

// Whether the file is a patch that performs the update, and the summary is true of it.
pub spec fn Summary.describes(self, file: [u8], update: Update, chunk_size: Int) -> Bool {
  format.patch_in(file) is some(patch)
    and patch.performs(update, chunk_size)
    and @patch_size == file.size
    and @chunk_count == patch.chunk_count
    and @inserted == patch.literal_size()
    and @pass_count == patch.passes.size
}

// Passes each chunk to `write`, in order. The patch is whole only if this succeeds.
pub fn make<E>(
  update: Update,
  chunk_size: ChunkSize,
  plan: Plan,
  write: fn(ConfirmedChunk) fails E,
) -> Summary {
  claim if succeeds { result.describes(applier.fed(), update, chunk_size) }
  claim if succeeds { result.chunk_count == Session.feed.calls.size }
  claim if succeeds { result.pass_count == plan.pass_count }
  claim if succeeds { Sender.send never failed } except [write]

  // One applier gets all of the chunks, and ends with the new image.
  claim Session.open.calls.size <= 1 except [write]
  claim before Checker.confirm(_, chunk, image) {
    chunk.size <= chunk_size and (plan.pass_count > 1 or image == update.new_image)
  } except [write]

  claim if succeeds {
    any Session.finish(_) returned image { image == update.new_image }
  } except [write]

  var sender = Sender { framer: Framer.new(), checker: Checker.open(update, chunk_size) }
  if plan.pass_count == 1 {
    sender.send_pass(update, chunk_size, write)
  } else {
    sender.send_opening(update, chunk_size, plan.pass_count, write)
    var mover = Mover.new(update, plan)
    while mover.next_pass() is some(pass) {
      // What has been sent reads as the opening chunk and the passes so far.
      invariant sender.sent == applier.fed() and sender.is_between_passes(chunk_size)
      invariant sender.summary.chunk_count == Session.feed.calls.size
      invariant format.is_opening(sender.patch.opening, update, plan.pass_count)
      invariant sender.patch.passes.size + mover.passes_left == plan.pass_count
      invariant format.image_after(sender.patch.passes, update, chunk_size) == mover.image

      sender.send_pass(pass, chunk_size, write)
    }
  }

  Sender { checker, summary, .. } = take sender
  checker.finish(update.new_image)
  summary
}

type Sender {
  framer: Framer,
  checker: Checker,
  summary: Summary = Summary {},
  sent: ProofOnly<List<u8>> = proof_only([]),      // all the chunks so far, end to end
  patch: ProofOnly<Patch> = proof_only(Patch {}),  // what a device reads in them
}

spec fn Sender.is_in_step(self) -> Bool {
  format.patch_in(@sent) == @patch
    and @framer.checksum == @patch.checksum
    and @summary.patch_size == @sent.size
    and @summary.chunk_count == @patch.chunk_count
}

spec fn Sender.is_between_passes(self, chunk_size: Int) -> Bool {
  @is_in_step()
    and @patch.current == Pass {}
    and @patch.largest_chunk <= chunk_size
    and @checker.matched == 0
    and @summary.inserted == @patch.literal_size()
    and @summary.pass_count == @patch.passes.size
}

fn Sender.send_opening<E>(
  edit self,
  update: Update,
  chunk_size: ChunkSize,
  pass_count: PassCount,
  write: fn(ConfirmedChunk) fails E,
) {
  proved require @is_between_passes(chunk_size) and @sent == [] and pass_count > 1

  claim before Checker.confirm(_, chunk, image) {
    chunk.size <= chunk_size and image == []
  } except [write]

  claim if succeeds { @sent == applier.fed() and @is_between_passes(chunk_size) }
  claim if succeeds { @summary.chunk_count == Session.feed.calls.size }
  claim if succeeds {
    format.is_opening(@patch.opening, update, pass_count) and @patch.passes == []
  }

  @send(framing.opening(update, pass_count), [], write)
}

fn Sender.send_pass<E>(
  edit self,
  pass: Update,
  chunk_size: ChunkSize,
  write: fn(ConfirmedChunk) fails E,
) {
  proved require @is_between_passes(chunk_size)

  claim if succeeds { Sender.send never failed } except [write]
  claim before Checker.confirm(_, chunk, image) {
    chunk.size <= chunk_size and image == pass.new_image
  } except [write]

  claim if succeeds {
    @sent == old @sent + applier.fed() and @is_between_passes(chunk_size)
  }

  claim if succeeds {
    @summary.chunk_count == old @summary.chunk_count + Session.feed.calls.size
  }

  // A device reads one more pass, which turns this pass's old image into its new one.
  claim if succeeds {
    @patch.passes.last() is some(added)
      and @patch.passes == old @patch.passes + [added]
      and @patch.opening == old @patch.opening
      and format.is_header(added.header, pass.old_image, pass.new_image, pass.window, chunk_size)
      and meaning.applied(pass.old_image, pass.window, added.operations) == pass.new_image
  }

  header = framing.header(pass, chunk_size)
  room = chunk_size - framing.overhead
  var header_sent = 0
  while header_sent < header.size {
    // What has been sent reads as the start of the header.
    invariant @is_within_pass(old self, pass.new_image, chunk_size)
    invariant @has_added(old @patch, Pass { header: header[..header_sent] })
    invariant header_sent == 0 or @patch.chunk_count > 0

    piece = header[header_sent..].first_items(room)
    @send(piece, pass.new_image, write)
    header_sent += piece.size
  }

  var packer = Packer.new(pass)
  while packer.next_payload(room) is some(payload) {
    // What has been sent reads as the header and the operations packed so far.
    invariant @is_within_pass(old self, pass.new_image, chunk_size)
    invariant @has_added(old @patch, Pass { header, operations: packer.packed })
    invariant packer.update == pass and @patch.chunk_count > 0

    @send(payload, pass.new_image, write)
  }

  @checker.end_pass(pass.new_image)
  @summary.inserted += packer.inserted
  @summary.pass_count += 1
}

// What holds after each chunk of a pass that began at `start`, and is to write `image`. Every chunk
// has been taken and counted, and the applier has written the start of the image.
spec fn Sender.is_within_pass(self, start: Sender, image: [u8], chunk_size: Int) -> Bool {
  Sender.send never failed
    and @sent == start.sent + applier.fed()
    and @is_in_step()
    and @patch.largest_chunk <= chunk_size
    and @summary.chunk_count == start.summary.chunk_count + Session.feed.calls.size
    and @summary.inserted == start.summary.inserted
    and @summary.pass_count == start.summary.pass_count
    and @checker.matched <= image.size
    and applier.output() == image[..@checker.matched]
}

// Whether a device has read this much of one more pass since it had read `start`.
spec fn Sender.has_added(self, start: Patch, pass: Pass) -> Bool {
  @patch.opening == start.opening
    and if pass.is_whole() {
      @patch.passes == start.passes + [pass] and @patch.current == Pass {}
    } else {
      @patch.passes == start.passes and @patch.current == pass
    }
}

// `image` is the one that the payload's pass is to write.
fn Sender.send<E>(edit self, payload: [u8], image: [u8], write: fn(ConfirmedChunk) fails E) {
  proved require @is_in_step()
  proved require @patch.with_chunk(payload, 0) is not none

  claim before Checker.confirm(_, chunk, _) {
    chunk.size == payload.size + framing.overhead
  } except [write]

  claim before Checker.confirm(_, _, expected) { expected == image } except [write]
  claim Session.feed.calls.size == 1 except [write]
  claim if succeeds {
    Summary.count called and old @checker.matched <= @checker.matched <= image.size
  }

  claim @summary.inserted == old @summary.inserted
    and @summary.pass_count == old @summary.pass_count
  claim if succeeds {
    @sent == old @sent + applier.fed()
      and applier.output() == image[old @checker.matched..@checker.matched]
  }

  claim if succeeds {
    @is_in_step() and (old @patch).with_chunk(payload, @framer.checksum) == @patch
  }

  chunk = @framer.frame(payload)
  confirmed = @checker.confirm(chunk, image)
  write(confirmed)
  @summary.count(chunk)
  proof format.reads_one_more_chunk(@sent, chunk)
  @sent = proof_only(@sent + chunk)
  @patch = proof_only(format.patch_in(@sent) else @patch)
}

fn Summary.count(edit self, chunk: [u8]) {
  @patch_size += chunk.size
  @chunk_count += 1
}
