// Makes a whole patch, and has each chunk confirmed as soon as it's made.
import ./applier { Session }
import ./checker { Checker, ConfirmedChunk }
import ./format { Pass, Patch }
import ./framing { ChunkSize, Framer }
import ./meaning
import ./mover { Mover, Plan }
import ./packer { Packer }
import ./update { Update }

pub data Summary {
  patch_size: Size = 0,
  chunk_count: Size = 0,
  inserted: Size = 0,
  pass_count: Size = 0,
}

// Whether the file is a patch that performs the update, and the summary is true of it.
pub spec fn Summary.describes(self, file: [u8], update: Update, chunk_size: Int) -> Bool {
  format.patch_in(file) is some(patch)
    and patch.performs(update, chunk_size)
    and @patch_size == file.size
    and @chunk_count == patch.chunk_count
    and @inserted == patch.literal_size()
    and @pass_count == patch.passes.size
}

// Passes each chunk to `write`, in order. The patch is whole only if this succeeds.
pub fn make<E>(
  update: Update,
  chunk_size: ChunkSize,
  plan: Plan,
  write: fn(ConfirmedChunk) fails E,
) -> Summary {
  claim if succeeds { result.describes(applier.fed(), update, chunk_size) }
  claim if succeeds { result.chunk_count == Session.feed.calls.size }
  claim if succeeds { result.pass_count == plan.pass_count }

  // One applier gets all of the chunks, and ends with the new image.
  claim Session.open.calls.size <= 1 except [write]
  claim before Checker.confirm(_, chunk, _) { chunk.size <= chunk_size } except [write]
  claim if succeeds {
    any Session.finish(_) returned image { image == update.new_image }
  } except [write]

  var sender = Sender { framer: Framer.new(), checker: Checker.open(update, chunk_size) }
  if plan.pass_count == 1 {
    sender.send_pass(update, chunk_size, write)
  } else {
    write(sender.send(framing.opening(update, plan.pass_count), []))
    var mover = Mover.new(update, plan)
    while mover.next_pass() is some(pass) { sender.send_pass(pass, chunk_size, write) }
  }

  Sender { checker, summary, .. } = take sender
  checker.finish(update.new_image)
  summary
}

type Sender {
  framer: Framer,
  checker: Checker,
  summary: Summary = Summary {},
  sent: ProofOnly<List<u8>> = proof_only([]),      // all the chunks so far, end to end
  patch: ProofOnly<Patch> = proof_only(Patch {}),  // what a device reads in them
}

spec fn Sender.is_in_step(self) -> Bool {
  format.patch_in(@sent) == @patch
    and @framer.checksum == @patch.checksum
    and @summary.patch_size == @sent.size
    and @summary.chunk_count == @patch.chunk_count
}

fn Sender.send_pass<E>(
  edit self,
  pass: Update,
  chunk_size: ChunkSize,
  write: fn(ConfirmedChunk) fails E,
) {
  header = framing.header(pass, chunk_size)
  room = chunk_size - framing.overhead
  var header_sent = 0
  while header_sent < header.size {
    // What has been sent reads as the start of the header.
    invariant @sent == old @sent + applier.fed() and @is_in_step()
    invariant @has_added(old @patch, Pass { header: header[..header_sent] })
    invariant @patch.largest_chunk <= chunk_size
    invariant @summary.chunk_count == old @summary.chunk_count + Session.feed.calls.size
    invariant applier.output() == pass.new_image[..@checker.matched]

    piece = header[header_sent..].first_items(room)
    chunk = @send(piece, pass.new_image)
    header_sent += piece.size

    // save_patch in main.stet claims this of each chunk that's written.
    prove applier.output() == pass.new_image[..@checker.matched]
    write(chunk)
  }

  var packer = Packer.new(pass)
  while packer.next_payload(room) is some(payload) {
    // What has been sent reads as the header and the operations packed so far.
    invariant @sent == old @sent + applier.fed() and @is_in_step()
    invariant @has_added(old @patch, Pass { header, operations: packer.packed })
    invariant @patch.largest_chunk <= chunk_size
    invariant @summary.chunk_count == old @summary.chunk_count + Session.feed.calls.size
    invariant applier.output() == pass.new_image[..@checker.matched]

    chunk = @send(payload, pass.new_image)

    // save_patch in main.stet claims this of each chunk that's written.
    prove applier.output() == pass.new_image[..@checker.matched]
    write(chunk)
  }

  @checker.end_pass(pass.new_image)
  @summary.inserted += packer.inserted
  @summary.pass_count += 1
}

// Whether a device has read this much of one more pass since it had read `start`.
spec fn Sender.has_added(self, start: Patch, pass: Pass) -> Bool {
  @patch.opening == start.opening
    and if pass.is_whole() {
      @patch.passes == start.passes + [pass] and @patch.current == Pass {}
    } else {
      @patch.passes == start.passes and @patch.current == pass
    }
}

// `image` is the one that the payload's pass is to write.
fn Sender.send(edit self, payload: [u8], image: [u8]) -> ConfirmedChunk {
  proved require @is_in_step()
  proved require @patch.with_chunk(payload, 0) is not none

  claim before Checker.confirm(_, chunk, _) { chunk.size == payload.size + framing.overhead }
  claim Session.feed.calls.size == 1
  claim if succeeds {
    checker.was_last_taken(result)
      and @sent == old @sent + applier.fed()
      and applier.output() == image[old @checker.matched..@checker.matched]
  }

  claim if succeeds {
    @is_in_step() and (old @patch).with_chunk(payload, @framer.checksum) == @patch
  }

  chunk = @framer.frame(payload)
  confirmed = @checker.confirm(chunk, image)
  @summary.patch_size += chunk.size
  @summary.chunk_count += 1
  proof format.reads_one_more_chunk(@sent, chunk)
  @sent = proof_only(@sent + chunk)
  @patch = proof_only(format.patch_in(@sent) else @patch)
  confirmed
}
