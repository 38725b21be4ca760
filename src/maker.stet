// Makes a whole patch, and has each chunk confirmed as soon as it's made.
import ./applier { Session }
import ./checker { Checker, ConfirmedChunk }
import ./framing { ChunkSize, Framer }
import ./meaning
import ./ops { Op }
import ./packer { Packer }
import ./update { Update }

pub data Summary {
  patch_size: Size = 0,
  chunk_count: Size = 0,
  inserted: Size = 0,
  payloads: ProofOnly<List<u8>> = proof_only([]),  // those of all the chunks, end to end
  operations: ProofOnly<List<Op>> = proof_only([]),
}

// Passes each chunk to `write`, in order. The patch is whole only if this succeeds.
pub fn make<E>(
  update: Update,
  chunk_size: ChunkSize,
  write: fn(ConfirmedChunk) fails E,
) -> Summary {
  // The patch is the header and then operations that stay in the window and write the new image.
  claim if succeeds {
    result.payloads == framing.header(update, chunk_size) + result.operations.flat_map(ops.encoding)
      and meaning.applied(update, result.operations) == update.new_image
  }

  claim if succeeds {
    result.inserted == result.operations.sum(meaning.literal_size)
  }

  // The summary counts what the applier was fed.
  claim if succeeds {
    result.patch_size == applier.fed().size and result.chunk_count == Session.feed.calls.size
  }

  // One applier gets all of the chunks, and ends with the new image.
  claim Session.open.calls.size <= 1 except [write]
  claim before Checker.confirm(_, chunk) { chunk.size <= chunk_size } except [write]
  claim if succeeds {
    any Session.finish(_) returned image { image == update.new_image }
  } except [write]

  var sender = Sender { framer: Framer.new(), checker: Checker.open(update, chunk_size) }
  header = framing.header(update, chunk_size)
  write(sender.send(header))

  var packer = Packer.new(update)
  while packer.next_payload(chunk_size - framing.overhead) is some(payload) {
    // What has been sent is the header and the operations packed so far.
    invariant sender.summary.payloads == header + packer.packed.flat_map(ops.encoding)
    invariant sender.summary.patch_size == applier.fed().size
    invariant sender.summary.chunk_count == Session.feed.calls.size
    invariant sender.checker.new_image == update.new_image
    invariant applier.output() == update.new_image[..sender.checker.matched]

    chunk = sender.send(payload)
    prove applier.output() == update.new_image[..sender.checker.matched]
    write(chunk)
  }

  Sender { checker, summary, .. } = take sender
  checker.finish()
  Summary { ..summary, inserted: packer.inserted, operations: packer.packed }
}

type Sender { framer: Framer, checker: Checker, summary: Summary = Summary {} }

fn Sender.send(edit self, payload: [u8]) -> ConfirmedChunk {
  claim before Checker.confirm(_, chunk) {
    chunk.size == payload.size + framing.overhead and chunk[2..2 + payload.size] == payload
  }

  claim if succeeds { @summary.payloads == old @summary.payloads + payload }

  claim Session.feed.calls.size == 1
  claim if succeeds { checker.was_last_taken(result) }
  claim @checker.new_image == old @checker.new_image
  claim if succeeds {
    @summary.patch_size == old @summary.patch_size + applier.fed().size
      and @summary.chunk_count == old @summary.chunk_count + 1
      and applier.output() == @checker.new_image[old @checker.matched..@checker.matched]
  }

  chunk = @framer.frame(payload)
  confirmed = @checker.confirm(chunk)
  @summary.patch_size += chunk.size
  @summary.chunk_count += 1
  @summary.payloads = proof_only(@summary.payloads + payload)
  confirmed
}
