// What a list of operations does on a device. This is only for claims, and shares nothing with the
// code that makes a patch.
import ./ops { Op }
import ./update { Update }

// The image that the operations write, or none if a copy reads a byte that the device doesn't have.
pub spec fn applied(update: Update, operations: [Op]) -> [u8]? {
  last = operations.last() else return some([])
  written = try applied(update, operations[..operations.size - 1])
  match last {
    :insert(bytes) => written + bytes
    :copy_old(length, shift) => {
      if not update.can_copy(written.size, length, shift) { return none }
      written + update.old_image[written.size + shift..written.size + shift + length]
    }
  }
}

pub spec fn literal_size(op: Op) -> Int {
  match op {
    :insert(bytes) => bytes.size
    :copy_old(_, _) => 0
  }
}
