// The reader in format.stet reads back what this program writes.
part of format

pub proof fn zigzag_agrees(number: u64) { claim from_zigzag(number) == leb128.from_zigzag(number) }

proof fn zigzag_reads_back(shift: ops.Shift) {
  claim leb128.zigzag(shift) < 1 << 35 and from_zigzag(leb128.zigzag(shift)) == shift
}

proof fn varint_reads_back(number: Int, rest: [u8]) {
  require 0 <= number < 1 << 35
  claim first_varint(leb128.encoding(number) + rest) == (number, leb128.encoding(number).size)

  prove leb128.encoding(number).size <= 5
}

pub proof fn operation_reads_back(op: Op, rest: [u8]) {
  claim first_operation(ops.encoding(op) + rest) is some((found, size))
    and found == op
    and size == ops.encoding(op).size

  if op is :copy_old(length, shift) {
    zigzag = Int(leb128.zigzag(shift))
    zigzag_reads_back(shift)
    varint_reads_back(2 * length + 1, leb128.encoding(zigzag) + rest)
    varint_reads_back(zigzag, rest)
  }

  // An insert has only the one varint.
  if op is :insert(bytes) { varint_reads_back(2 * bytes.size, bytes + rest) }
}

pub proof fn operations_read_back(operations: [Op]) {
  claim operations_in(operations.flat_map(ops.encoding)) == operations

  if operations.first() is some(op) {
    operation_reads_back(op, operations[1..].flat_map(ops.encoding))
    operations_read_back(operations[1..])
  }
}

proof fn le16_agrees(input: [u8], at: Int) {
  about number_at(input, at, 2)
  claim if 0 <= at and at + 2 <= input.size {
    number_at(input, at, 2) == input[at] + 256 * input[at + 1]
  }
}

proof fn le32_agrees(input: [u8], at: Int) {
  about number_at(input, at, 4)
  claim if 0 <= at and at + 4 <= input.size {
    number_at(input, at, 4)
      == input[at] + 256 * (input[at + 1] + 256 * (input[at + 2] + 256 * input[at + 3]))
  }
}

// More bytes don't change how the whole chunks before them are read.
proof fn reading_resumes(start: Patch, input: [u8], rest: [u8]) {
  decreases input.size
  claim if start.followed_by(input) is some(patch) {
    start.followed_by(input + rest) == patch.followed_by(rest)
  }

  if first_chunk(input, start.checksum) is some((payload, checksum)) {
    if start.with_chunk(payload, checksum) is some(next) {
      reading_resumes(next, input[payload.size + 6..], rest)
    }
  }
}

pub proof fn reads_one_more_chunk(file: [u8], chunk: [u8]) {
  claim if patch_in(file) is some(patch)
      and first_chunk(chunk, patch.checksum) is some((payload, checksum))
      and chunk.size == payload.size + 6 {
    patch_in(file + chunk) == patch.with_chunk(payload, checksum)
  }

  reading_resumes(Patch {}, file, chunk)
}
