// Sends a saved patch to the real applier.
import ./applier { Device, Session }
import ./model

// Returns what the device holds after it has been sent a patch that was made for this window.
pub fn apply_on(device: Device, old_image: [u8], window: Int, patch: [u8]) -> List<u8> {
  var session = Session.open(device, old_image), at = 0
  for size in model.apply_patch(old_image, window, patch).chunk_sizes {
    _ = session.feed(patch[at..at + size])
    at += size
  }

  session.finish()
}
