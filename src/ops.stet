// The two operations that a patch is made of, and their bytes.
//
// An operation starts with a varint, which is twice its length, plus one if it's a copy. A copy
// goes on with its shift, as a zigzag varint, and an insert with its bytes.
import leb128
import ./format

// A device counts bytes in 32 bits.
pub const max_image_size = 0xffff_ffff

pub type Length = Int where 1 <= it <= max_image_size

// Where a copy reads, relative to where it writes. It's negative if the source is behind.
pub type Shift = Int where -max_image_size <= it <= max_image_size

pub type Literal = List<u8> where 1 <= it.size <= max_image_size

pub type Op = copy_old(length: Length, shift: Shift) | insert(Literal)

pub const max_copy_size = 10

// The most bytes that come before an insert's own, if it's short enough for a chunk.
pub const max_insert_overhead = 3

pub spec fn encoding(op: Op) -> List<u8> {
  match op {
    :copy_old(length, shift) =>
      leb128.encoding(2 * length + 1) + leb128.encoding(Int(leb128.zigzag(shift)))
    :insert(bytes) => leb128.encoding(2 * bytes.size) + bytes
  }
}

pub fn encode(op: Op) -> List<u8> {
  claim result == encoding(op)

  var out = List<u8>()
  match op {
    :copy_old(length, shift) => {
      leb128.put(edit out, u64(2 * length + 1))
      leb128.put_zigzag(edit out, shift)
    }
    :insert(bytes) => {
      leb128.put(edit out, u64(2 * bytes.size))
      out.extend(bytes)
    }
  }

  out
}

// Returns the operation at the start of the input and how many bytes it takes up, or none if there
// isn't a whole one. The command doesn't call this. It's how tests compare the C decoder with the
// one that the claims are about.
pub fn decode(input: [u8]) -> (Op, Size)? {
  claim result == format.first_operation(input)
  claim every op: Op {
    if input.starts_with(encoding(op)) {
      result is some((decoded, size)) and decoded == op and size == encoding(op).size
    }
  } by {
    format.operation_reads_back(op, input[encoding(op).size..])
  }

  var at = 0
  tag = try read_varint(input, edit at)
  length = try Length.of(Int(tag / 2))
  if tag % 2 == 1 {
    zigzag = try read_varint(input, edit at)
    proof format.zigzag_agrees(zigzag)
    shift = try Shift.of(leb128.from_zigzag(zigzag))
    return (:copy_old(length, shift), at)
  }

  bytes = try input.slice(at, at + length)
  (:insert(copy bytes), at + length)
}

// A device reads at most five bytes of a varint, even if the rest are only padding.
fn read_varint(input: [u8], edit at: Int) -> u64? {
  start = at
  number = try leb128.read(input, edit at)
  if at - start <= 5 { number } else { none }
}

// Encoding an operation and decoding it again gives back the same operation.
pub proof fn decoding_undoes_encoding(op: Op) {
  claim decode(encode(op)) is some((decoded, size)) and decoded == op and size == encode(op).size
}
