// Clears the rest of the last flash page when a release shrinks, since the bootloader expects 0xFF
// after an image's end.
import ./update { Image }

pub type PageSize = Int where 1 <= it <= 1_048_576

// Returns the new image and then its fill. The fill never goes beyond the old image's end, since
// there's no old code there to clear, and a device may have no more flash.
pub fn with_fill(take new_image: Image, old_image: Image, page_size: PageSize) -> Image {
  claim is_with_fill(result, new_image, old_image.size, page_size)

  // It needs no more flash than the two images do, and touches no further page.
  claim result.size <= max(old_image.size, new_image.size)
  claim result.size.ceil_div(page_size) == new_image.size.ceil_div(page_size)

  // If the old image's last page was clear after it, so is the new one's. Each byte there is either
  // written as 0xFF, or is one of those clear bytes and lies beyond all that a pass may write.
  claim every at in new_image.size..new_image.size.round_up(page_size) {
    result.get(at) == 0xff
      or max(old_image.size, result.size) <= at < old_image.size.round_up(page_size)
  }

  // With pages of one byte, which is the default, there's never a fill.
  claim if page_size == 1 { result == new_image }

  var image: List<u8> = new_image
  image.grow_to(min(image.size.round_up(page_size), old_image.size), 0xff)
  image
}

// Whether `image` is the new image, and then just the fill that README.md gives it.
pub spec fn is_with_fill(image: [u8], new_image: [u8], old_size: Int, page_size: PageSize) -> Bool {
  used = new_image.size % page_size
  fill_size = if new_image.size >= old_size or used == 0 {
    0
  } else {
    min(page_size - used, old_size - new_image.size)
  }

  image.size == new_image.size + fill_size
    and image[..new_image.size] == new_image
    and every at in new_image.size..image.size { image[at] == 0xff }
}
