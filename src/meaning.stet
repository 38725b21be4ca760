// What a list of operations does on a device. This is only for claims, and shares nothing with the
// code that makes a patch.
import ./ops { Op }
import ./update { can_copy }

// The image that the operations write, or none if a copy reads a byte that the device doesn't have.
pub spec fn applied(old_image: [u8], window: Int, operations: [Op]) -> [u8]? {
  claim if result is some(image) { image.size == operations.sum(written_size) }

  last = operations.last() else return some([])
  written = try applied(old_image, window, operations[..operations.size - 1])
  match last {
    :insert(bytes) => written + bytes
    :copy_old(length, shift) => {
      if not can_copy(old_image.size, window, written.size, length, shift) { return none }
      written + old_image[written.size + shift..written.size + shift + length]
    }
  }
}

pub spec fn written_size(op: Op) -> Int {
  match op {
    :insert(bytes) => bytes.size
    :copy_old(length, _) => length
  }
}

pub spec fn literal_size(op: Op) -> Int {
  match op {
    :insert(bytes) => bytes.size
    :copy_old(_, _) => 0
  }
}
