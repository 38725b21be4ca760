// The C applier that runs on devices, from device/. applier.c answers the port, and stands in for
// the device's flash and RAM.

// A device in the middle of an update.
pub foreign type Session

// Why the applier refused. device/patch_applier.h has the same list.
pub table Refusal  | message: LogLine {
  damaged_chunk    | "the chunk is damaged or out of order"
  bad_header       | "the header isn't valid"
  device_too_small | "the patch needs more RAM or flash than the device has"
  wrong_old_image  | "the device holds a different old image"
  bad_operation    | "an operation isn't valid"
  outside_window   | "a copy reads outside the window or the old image"
  incomplete       | "the patch ends too soon"
  wrong_new_image  | "the flash doesn't hold the new image"
  flash_failed     | "the flash couldn't be read or written"
}

// What a device has room for, in bytes.
pub data Device { flash_size: u32, window_size: u32, chunk_size: u16 }

pub port Applier {
  // Starts a device whose flash begins with this image.
  Session.open(device: Device, old_image: [u8]) -> Session
    require old_image.size <= device.flash_size

  // Returns the bytes that the chunk wrote, which follow those of the chunk before in its pass.
  Session.feed(edit self, chunk: [u8]) -> List<u8> fails Refusal

  // Returns all of the new image, as it's found in the flash.
  Session.finish(take self) -> List<u8> fails Refusal
}

// For claims: all the chunks that the applier has been fed so far, end to end.
pub spec fn fed() -> [u8] { Session.feed.calls.flat_map(call => call.args.chunk) }

// For claims: all that those chunks have made it write.
pub spec fn output() -> [u8] { Session.feed.calls.flat_map(call => call.result else []) }
