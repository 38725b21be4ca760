// Only for tests: the C applier's decoder on its own. Going through a session, the longest varints
// would need images of gigabytes.

// Where a device is in an update, and the sizes from its header.
pub data Place { position: u32, window: u32, old_size: u32, new_size: u32 }
  where position <= new_size

pub type Decoded =
  | copy_old(length: Int, shift: Int, size: Int)
  | insert(bytes: List<u8>, size: Int)
  | bad_operation
  | outside_window

pub port CDecoder {
  // Reads the operation at the start of the input. `size` is how many bytes that took.
  decode(place: Place, input: [u8]) readonly -> Decoded
}
