// How a device reads a patch's bytes, as README.md describes them. This is only for claims, and
// calls none of the code that writes a patch.
import crc
import leb128
import sha256
import ./meaning
import ./ops { Op, max_image_size }
import ./update { Update }

part proofs/format

pub const header_size = 82
pub const opening_size = 9

pub spec data Pass { header: List<u8> = [], operations: List<Op> = [] }

// A pass ends when it has written as many bytes as its header names.
pub spec fn Pass.is_whole(self) -> Bool {
  @header.size == header_size and number_at(@header, 46, 4) == @operations.sum(meaning.written_size)
}

// What a device has found in the chunks so far.
pub spec data Patch {
  opening: List<u8> = [],
  passes: List<Pass> = [],  // the whole ones
  current: Pass = Pass {},
  chunk_count: Int = 0,
  largest_chunk: Int = 0,
  checksum: u32 = 0,
}

// Whether a device with this window and chunk size takes the patch, and ends with the new image.
pub spec fn Patch.performs(self, update: Update, chunk_size: Int) -> Bool {
  @current == Pass {}
    and (if @passes.size == 1 {
      @opening == []
    } else {
      is_opening(@opening, update, @passes.size)
    })
    and @largest_chunk <= chunk_size
    and image_after(@passes, update, chunk_size) == update.new_image
}

// What the flash holds after these passes. It's none if one of them has a wrong header, copies a
// byte that the device doesn't have, or writes beyond the larger of the update's two images.
pub spec fn image_after(passes: [Pass], update: Update, chunk_size: Int) -> [u8]? {
  last = passes.last() else return update.old_image
  old_image = try image_after(passes[..passes.size - 1], update, chunk_size)
  new_image = try meaning.applied(old_image, update.window, last.operations)
  if new_image.size > max(update.old_image.size, update.new_image.size) { return none }
  if is_header(last.header, old_image, new_image, update.window, chunk_size) {
    new_image
  } else {
    none
  }
}

pub spec fn Patch.literal_size(self) -> Int {
  @passes.sum(pass => pass.operations.sum(meaning.literal_size))
}

// It's none unless the file is all whole chunks, whose checksums and operations are valid.
pub spec fn patch_in(file: [u8]) -> Patch? {
  opaque

  claim if file.is_empty() { result == Patch {} }

  Patch {}.followed_by(file)
}

spec fn Patch.followed_by(self, input: [u8]) -> Patch? {
  decreases input.size

  if input.is_empty() { return self }
  (payload, checksum) = try first_chunk(input, @checksum)
  (try @with_chunk(payload, checksum)).followed_by(input[payload.size + 6..])
}

pub spec fn Patch.with_chunk(self, payload: [u8], checksum: u32) -> Patch? {
  next = Patch {
    ..self,
    chunk_count: @chunk_count + 1,
    largest_chunk: max(@largest_chunk, payload.size + 6),
    checksum,
  }

  if @chunk_count == 0 and payload.size == opening_size {
    return Patch { ..next, opening: payload }
  }

  current = try @current.with_payload(payload)
  if not current.is_whole() { return Patch { ..next, current } }
  Patch { ..next, passes: @passes + [current], current: Pass {} }
}

pub spec fn Pass.with_payload(self, payload: [u8]) -> Pass? {
  if @header.size == header_size {
    return Pass { ..self, operations: @operations + try operations_in(payload) }
  }

  if @is_next_in_header(payload) { Pass { ..self, header: @header + payload } } else { none }
}

// Each of the header's chunks is full, by the size that it names, but for the last, which ends
// where the header does.
pub spec fn Pass.is_next_in_header(self, payload: [u8]) -> Bool {
  number_at(@header + payload, 4, 2) is some(chunk_size)
    and payload.size == min(chunk_size - 6, header_size - @header.size)
}

// The number at the start of the input, and its size.
spec fn first_varint(input: [u8]) -> (Int, Int)? {
  size = leb128.end(input, 0)
  if 1 <= size <= 5 { (Int(leb128.first(input)), size) } else { none }
}

spec fn from_zigzag(number: Int) -> Int {
  if number % 2 == 0 { number / 2 } else { -(number + 1) / 2 }
}

// The operation at the start of the input, and its size.
pub spec fn first_operation(input: [u8]) -> (Op, Int)? {
  claim if result is some((_, size)) { 1 <= size <= input.size }

  (tag, tag_size) = try first_varint(input)
  length = tag / 2
  if not (1 <= length <= max_image_size) { return none }
  if tag % 2 == 0 {
    if tag_size + length > input.size { return none }
    return (:insert(input[tag_size..tag_size + length]), tag_size + length)
  }

  (zigzag, zigzag_size) = try first_varint(input[tag_size..])
  shift = from_zigzag(zigzag)
  if not (-max_image_size <= shift <= max_image_size) { return none }
  (:copy_old(length, shift), tag_size + zigzag_size)
}

// It's none unless the payload is all whole operations.
pub spec fn operations_in(payload: [u8]) -> [Op]? {
  decreases payload.size

  if payload.is_empty() { return some([]) }
  (op, size) = try first_operation(payload)
  [op] + try operations_in(payload[size..])
}

pub spec fn is_opening(opening: [u8], update: Update, pass_count: Int) -> Bool {
  opening.size == opening_size
    and opening[..4] == "WBPM".bytes
    and 2 <= pass_count <= 32
    and opening[4] == pass_count
    and number_at(opening, 5, 4) == max(update.old_image.size, update.new_image.size)
}

pub spec fn is_header(
  header: [u8],
  old_image: [u8],
  new_image: [u8],
  window: Int,
  chunk_size: Int,
) -> Bool {
  opaque

  claim if result {
    header.size == header_size
      and number_at(header, 4, 2) == chunk_size
      and number_at(header, 46, 4) == new_image.size
  }

  header.size == header_size
    and header[..4] == "WBP2".bytes
    and number_at(header, 4, 2) == chunk_size
    and number_at(header, 6, 4) == window
    and number_at(header, 10, 4) == old_image.size
    and header[14..46] == sha256.sha256_of(old_image)
    and number_at(header, 46, 4) == new_image.size
    and header[50..] == sha256.sha256_of(new_image)
}

// The payload of the chunk at the start of the input, and its checksum, which has to carry on from
// the previous one.
pub spec fn first_chunk(input: [u8], previous: u32) -> ([u8], u32)? {
  opaque

  claim if result is some((payload, _)) { payload.size + 6 <= input.size }

  end = 2 + try number_at(input, 0, 2)
  stored = try number_at(input, end, 4)
  checksum = crc.crc32_of(previous, input[..end])
  if stored == checksum { (input[2..end], checksum) } else { none }
}

spec fn number_at(input: [u8], at: Int, size: Int) -> Int? {
  if 0 <= at <= at + size <= input.size { little_endian(input[at..at + size]) } else { none }
}
