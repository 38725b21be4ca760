// How a device reads a patch's bytes, as README.md describes them. This is only for claims, and
// calls none of the code that writes a patch.
import leb128
import ./ops { Op, max_image_size }

part proofs/format

// The number at the start of the input, and its size.
spec fn first_varint(input: [u8]) -> (Int, Int)? {
  size = leb128.end(input, 0)
  if 1 <= size <= 5 { (Int(leb128.first(input)), size) } else { none }
}

spec fn from_zigzag(number: Int) -> Int {
  if number % 2 == 0 { number / 2 } else { -(number + 1) / 2 }
}

// The operation at the start of the input, and its size.
pub spec fn first_operation(input: [u8]) -> (Op, Int)? {
  claim if result is some((_, size)) { 1 <= size <= input.size }

  (tag, tag_size) = try first_varint(input)
  length = tag / 2
  if not (1 <= length <= max_image_size) { return none }
  if tag % 2 == 0 {
    if tag_size + length > input.size { return none }
    return (:insert(input[tag_size..tag_size + length]), tag_size + length)
  }

  (zigzag, zigzag_size) = try first_varint(input[tag_size..])
  shift = from_zigzag(zigzag)
  if not (-max_image_size <= shift <= max_image_size) { return none }
  (:copy_old(length, shift), tag_size + zigzag_size)
}

// It's none unless the payload is all whole operations.
pub spec fn operations_in(payload: [u8]) -> [Op]? {
  decreases payload.size

  if payload.is_empty() { return some([]) }
  (op, size) = try first_operation(payload)
  [op] + try operations_in(payload[size..])
}
