// What a patch, or one of its passes, is asked to do.
import ./ops { max_image_size }

pub type Image = List<u8> where it.size <= max_image_size

// How many bytes of the old image the device holds in RAM.
pub type Window = Int where 1 <= it <= max_image_size

// From `at` on, the new image is likely to be the old one from `at + shift` on.
pub data Hint { at: Size, shift: Int }

// The new image includes its fill, if it has one.
// The hints are in order. They only help the search, and nothing relies on them.
pub data Update { old_image: Image, new_image: Image, window: Window, hints: List<Hint> = [] }

// The flash that a device needs. No image between passes may be larger.
pub fn Update.larger_size(self) -> Int { max(@old_image.size, @new_image.size) }

// The window has `window` bytes, and half of them (rounded down) are behind the write position.
pub spec fn is_in_window(window: Int, write_position: Int, source: Int) -> Bool {
  first = write_position - window / 2
  first <= source < first + window
}

// Whether a copy that starts writing at `at` finds each of its bytes in the old image, and in the
// window as it is when that byte is written.
pub spec fn can_copy(old_size: Int, window: Int, at: Int, length: Int, shift: Int) -> Bool {
  0 <= at + shift
    and at + shift + length <= old_size
    and every position in at..at + length { is_in_window(window, position, position + shift) }
}
