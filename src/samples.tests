// Images and sizes for tests to draw from.
import random
import ./update { Update, Window }

pub fn noise(size: Size, seed: u64 = 1) -> List<u8> {
  var rng = random.new(seed)
  rng.bytes(size)
}

pub fn repeated(word: [u8], size: Size) -> List<u8> {
  List.filled_by(size, at => word[at % word.size])
}

// Most edits move code out of a tiny window, so that passes have work to do. A medium one reaches
// most of them, and a small one is between the two.
pub type TinyWindow = Int where 1 <= it <= 100
pub type SmallWindow = Int where 1 <= it <= 300
pub type MediumWindow = Int where 1 <= it <= 600

pub type SmallChunk = Int where 32 <= it <= 200

// Images that are generated apart have little in common, so a new one is built from the old one.
pub type Edit = keep(u8) | skip(u8) | go_back(u8) | add(List<u8>) | pad(u8)

pub data Images { seed: u64, old_size: OldSize, alphabet: Alphabet, edits: List<Edit> }
pub type OldSize = Int where 0 <= it <= 1000
pub type Alphabet = Int where 1 <= it <= 256

pub fn Images.old_image(self) -> List<u8> {
  var rng = random.new(@seed)
  List.filled_by(@old_size, _ => u8(rng.below(@alphabet)))
}

pub fn Images.new_image(self) -> List<u8> {
  old_image = @old_image()
  var image = List<u8>(), at = 0
  for change in @edits {
    match change {
      :keep(size) => {
        kept = old_image[at..].first_items(size)
        image.extend(kept)
        at += kept.size
      }
      :skip(size) => at = min(at + size, old_image.size)
      :go_back(size) => at = max(at - size, 0)
      :add(bytes) => image.extend(bytes)
      :pad(size) => image.grow_by(size, 0)
    }
  }

  image + old_image[at..].first_items(100)
}

pub fn Images.update(self, window: Window) -> Update {
  Update { old_image: @old_image(), new_image: @new_image(), window }
}
