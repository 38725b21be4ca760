// Makes new padding from a few bytes of it. A copy can't read what its own pass has written, so
// padding with none near it would be inserted whole. Instead, the earlier passes only make room for
// it, and the last of them plants seeds, which the last pass copies over and over.
import ./aligner { Piece }
import ./update { Update, Window }

// Some bytes that are all the same.
pub data Run { at: Size, length: Size }

// This balances a seed's own cost with that of its copies, at about four bytes each. The search
// wouldn't find the start of a longer seed than 128 bytes.
fn seed_size(window: Window) -> Size { min((4 * window).isqrt(), 128) }

// Returns the runs in the range that are long enough to be worth a seed.
fn long_runs(image: [u8], start: Size, end: Size, window: Window) -> List<Run> {
  var runs = List<Run>(), at = start, min_length = 4 * seed_size(window)
  while at < end {
    length = image[at..end].find_where(byte => byte != image[at]) else end - at
    if length >= min_length { runs.push(Run { at, length }) }
    at += length
  }

  runs
}

// Returns the new image's padding that none of the pieces has.
pub fn added(update: Update, pieces: [Piece]) -> List<Run> {
  var runs = List<Run>(), start = 0
  for piece in pieces {
    runs.append(long_runs(update.new_image, start, piece.at, update.window))
    start = piece.end()
  }

  runs + long_runs(update.new_image, start, update.new_image.size, update.window)
}

// Replaces the padding in `next`, from `start` on, with whatever is cheap to copy from the flash.
pub fn leave_out(edit next: [u8], start: Size, flash: [u8], window: Window) {
  for run in long_runs(next, start, next.size, window) {
    for at in run.at..run.at + run.length {
      if (flash.get(at) else flash.get(at - window / 2)) is some(byte) { next[at] = byte }
    }
  }
}

// Puts a seed within reach of every part of these runs. The last pass restores what they cover.
pub fn plant_seeds(edit image: [u8], runs: [Run], update: Update) {
  size = min(seed_size(update.window), image.size)
  for run in runs {
    for part in 0..run.length.ceil_div(update.window) {
      start = part * update.window
      middle = run.at + start + min(run.length - start, update.window) / 2
      at = min(middle, image.size - size)
      image[at..at + size].fill(update.new_image[run.at])
    }
  }
}
