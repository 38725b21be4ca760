// Turns an update into operations, and packs them into payloads, one payload at a time.
import ./format
import ./matcher { Match, Matcher }
import ./meaning
import ./ops { Op }
import ./update { Update }

// The most bytes that a payload may have.
pub type Room = Int where ops.max_copy_size <= it <= 0xffff

pub type Packer {
  pub readonly update: read Update,
  pub readonly position: Size,               // how much of the new image the payloads so far write
  pub readonly inserted: Size,               // how much of that is literal
  pub readonly packed: ProofOnly<List<Op>>,  // the operations in those payloads
  matcher: Matcher,
  upcoming: Match?,
}
  claim @inserted <= @position <= @update.new_image.size

  // The operations so far stay in the window, and write the start of the new image.
  claim meaning.applied(@update.old_image, @update.window, @packed)
    == @update.new_image[..@position]
  claim @inserted == @packed.sum(meaning.literal_size)
  claim if @upcoming is some(found) { @position <= found.at and found.is_sound(@update) }

pub fn Packer.new(update: Update) -> Packer {
  claim result.update == update and result.packed.is_empty()

  var matcher = Matcher.new(update)
  upcoming = matcher.next(update, 0)
  Packer { update, position: 0, inserted: 0, packed: proof_only([]), matcher, upcoming }
}

// Returns none once the payloads so far write all of the new image.
pub fn Packer.next_payload(edit self, room: Room) -> List<u8>? {
  claim @update == old @update
  claim (result is none)
    == (meaning.applied(@update.old_image, @update.window, old @packed) == @update.new_image)
  claim if result is none { @packed == old @packed }
  claim if result is some(payload) { payload.size <= room and @position > old @position }

  // No operation is split between payloads.
  claim if result is some(payload) {
    format.operations_in(payload) is some(added) and @packed == old @packed + added
  }

  if @position == @update.new_image.size { return none }
  var payload = List<u8>()
  spec var added = List<Op>()
  while @position < @update.new_image.size and room - payload.size >= ops.max_copy_size {
    invariant @packed == old @packed + added and payload == added.flat_map(ops.encoding)

    op = @next_op(room - payload.size)
    payload.append(ops.encode(op))
    spec added = added + [op]
  }

  proof format.operations_read_back(added)
  payload
}

// An insert that doesn't fit is cut short, and the rest of it becomes the next operation.
fn Packer.next_op(edit self, room: Room) -> Op {
  require @position < @update.new_image.size

  claim @update == old @update and @position > old @position
  claim @packed == old @packed + [result]
  claim ops.encoding(result).size <= room

  if @upcoming is some(found) and found.at == @position {
    op = Op.copy_old(found.length, found.shift)
    @packed = proof_only(@packed + [op])
    @position += found.length
    @upcoming = @matcher.next(@update, @position)
    return op
  }

  gap_end = @upcoming?.at else @update.new_image.size
  length = min(gap_end - @position, room - ops.max_insert_overhead)
  op = Op.insert(@update.new_image[@position..@position + length])
  @packed = proof_only(@packed + [op])
  @position += length
  @inserted += length
  op
}
