// Keeps the rest of the last flash page clear, since the bootloader expects 0xFF after an image's
// end.
import ./ops { max_image_size }
import ./update { Image }

pub type PageSize = Int where 1 <= it <= 1_048_576

// The size of the largest new image that's still an Image with its fill.
pub fn max_new_size(old_image: Image, page_size: PageSize) -> Size {
  claim every size: Size {
    (size <= result) == (size + fill_size(size, old_image.size, page_size) <= max_image_size)
  }

  whole_pages = max_image_size - max_image_size % page_size
  if old_image.size > whole_pages { max_image_size } else { whole_pages }
}

// Returns the new image and then its fill. The old image's last page is taken to be clear after it,
// but any later page may still hold an earlier release.
pub fn with_fill(take new_image: Image, old_image: Image, page_size: PageSize) -> Image {
  require new_image.size <= max_new_size(old_image, page_size)

  claim is_with_fill(result, new_image, old_image.size, page_size)

  // It touches no further page, and needs more flash than the two files only if it takes more
  // pages than the old one.
  claim result.size.ceil_div(page_size) == new_image.size.ceil_div(page_size)
  claim result.size <= max(old_image.size, new_image.size)
    or new_image.size.ceil_div(page_size) > old_image.size.ceil_div(page_size)

  // If the old image's last page was clear after it, so is the new one's. Each byte there is either
  // written as 0xFF, or is one of those clear bytes and lies beyond all that a pass may write.
  claim every at in new_image.size..new_image.size.round_up(page_size) {
    result.get(at) == 0xff
      or max(old_image.size, result.size) <= at < old_image.size.round_up(page_size)
  }

  // With pages of one byte, which is the default, there's never a fill.
  claim if page_size == 1 { result == new_image }

  var image: List<u8> = new_image
  page_end = image.size.round_up(page_size)
  is_same_page = page_end == old_image.size.round_up(page_size)
  image.grow_to(if is_same_page { old_image.size } else { page_end }, 0xff)
  image
}

// Whether `image` is the new image, and then just the fill that README.md gives it.
pub spec fn is_with_fill(image: [u8], new_image: [u8], old_size: Int, page_size: PageSize) -> Bool {
  image.size == new_image.size + fill_size(new_image.size, old_size, page_size)
    and image[..new_image.size] == new_image
    and every at in new_image.size..image.size { image[at] == 0xff }
}

spec fn fill_size(new_size: Int, old_size: Int, page_size: PageSize) -> Int {
  used = new_size % page_size
  if used == 0 { return 0 }
  if new_size.ceil_div(page_size) > old_size.ceil_div(page_size) { return page_size - used }
  if new_size >= old_size { 0 } else { min(page_size - used, old_size - new_size) }
}
