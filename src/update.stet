// What a patch is asked to do.
import ./ops { max_image_size }

pub type Image = List<u8> where it.size <= max_image_size

// How many bytes of the old image the device holds in RAM.
pub type Window = Int where 1 <= it <= max_image_size

pub data Update { old_image: Image, new_image: Image, window: Window }
