// Makes a whole patch, and has each chunk confirmed as soon as it's made.
import ./applier { Session }
import ./checker { Checker, ConfirmedChunk }
import ./format { Patch }
import ./framing { ChunkSize, Framer }
import ./meaning
import ./packer { Packer }
import ./update { Update }

pub data Summary { patch_size: Size = 0, chunk_count: Size = 0, inserted: Size = 0 }

// Whether the file is a patch that performs the update, and the summary is true of it.
pub spec fn Summary.describes(self, file: [u8], update: Update, chunk_size: Int) -> Bool {
  format.patch_in(file) is some(patch)
    and patch.performs(update, chunk_size)
    and @patch_size == file.size
    and @chunk_count == patch.chunk_count
    and @inserted == patch.operations.sum(meaning.literal_size)
}

// Passes each chunk to `write`, in order. The patch is whole only if this succeeds.
pub fn make<E>(
  update: Update,
  chunk_size: ChunkSize,
  write: fn(ConfirmedChunk) fails E,
) -> Summary {
  claim if succeeds { result.describes(applier.fed(), update, chunk_size) }
  claim if succeeds { result.chunk_count == Session.feed.calls.size }

  // One applier gets all of the chunks, and ends with the new image.
  claim Session.open.calls.size <= 1 except [write]
  claim before Checker.confirm(_, chunk) { chunk.size <= chunk_size } except [write]
  claim if succeeds {
    any Session.finish(_) returned image { image == update.new_image }
  } except [write]

  var sender = Sender { framer: Framer.new(), checker: Checker.open(update, chunk_size) }
  header = framing.header(update, chunk_size)
  room = chunk_size - framing.overhead
  var header_sent = 0
  while header_sent < header.size {
    // What has been sent reads as the start of the header.
    invariant sender.sent == applier.fed() and sender.is_in_step()
    invariant sender.patch.header == header[..header_sent] and sender.patch.operations == []
    invariant sender.patch.largest_chunk <= chunk_size
    invariant sender.summary.chunk_count == Session.feed.calls.size
    invariant sender.checker.new_image == update.new_image
    invariant applier.output() == update.new_image[..sender.checker.matched]

    piece = header[header_sent..].first_items(room)
    chunk = sender.send(piece)
    header_sent += piece.size

    // save_patch in main.stet claims this of each chunk that's written.
    prove applier.output() == update.new_image[..sender.checker.matched]
    write(chunk)
  }

  var packer = Packer.new(update)
  while packer.next_payload(room) is some(payload) {
    // What has been sent reads as the header and the operations packed so far.
    invariant sender.sent == applier.fed() and sender.is_in_step()
    invariant sender.patch.header == header and sender.patch.operations == packer.packed
    invariant sender.patch.largest_chunk <= chunk_size
    invariant sender.summary.chunk_count == Session.feed.calls.size > 0
    invariant sender.checker.new_image == update.new_image
    invariant applier.output() == update.new_image[..sender.checker.matched]

    chunk = sender.send(payload)

    // save_patch in main.stet claims this of each chunk that's written.
    prove applier.output() == update.new_image[..sender.checker.matched]
    write(chunk)
  }

  Sender { checker, summary, .. } = take sender
  checker.finish()
  Summary { ..summary, inserted: packer.inserted }
}

type Sender {
  framer: Framer,
  checker: Checker,
  summary: Summary = Summary {},
  sent: ProofOnly<List<u8>> = proof_only([]),      // all the chunks so far, end to end
  patch: ProofOnly<Patch> = proof_only(Patch {}),  // what a device reads in them
}

spec fn Sender.is_in_step(self) -> Bool {
  format.patch_in(@sent) == @patch
    and @framer.checksum == @patch.checksum
    and @summary.patch_size == @sent.size
    and @summary.chunk_count == @patch.chunk_count
}

fn Sender.send(edit self, payload: [u8]) -> ConfirmedChunk {
  proved require @is_in_step()
  proved require @patch.with_chunk(payload, 0) is not none

  claim before Checker.confirm(_, chunk) { chunk.size == payload.size + framing.overhead }
  claim Session.feed.calls.size == 1
  claim @checker.new_image == old @checker.new_image
  claim if succeeds {
    checker.was_last_taken(result)
      and @sent == old @sent + applier.fed()
      and applier.output() == @checker.new_image[old @checker.matched..@checker.matched]
  }

  claim if succeeds {
    @is_in_step() and (old @patch).with_chunk(payload, @framer.checksum) == @patch
  }

  chunk = @framer.frame(payload)
  confirmed = @checker.confirm(chunk)
  @summary.patch_size += chunk.size
  @summary.chunk_count += 1
  proof format.reads_one_more_chunk(@sent, chunk)
  @sent = proof_only(@sent + chunk)
  @patch = proof_only(format.patch_in(@sent) else @patch)
  confirmed
}
