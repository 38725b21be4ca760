// Makes new padding from a few bytes of it. A copy can't read what its own pass has written, so
// padding with none near it would be inserted whole. Instead, the earlier passes only make room for
// it, and the last of them plants seeds, which the last pass copies over and over.
import ./aligner { Piece }
import ./update { Update, Window }

// Some bytes that are all the same.
pub data Run { at: Size, length: Size }

// This balances a seed's own cost with that of its copies, at about four bytes each. The search
// wouldn't find the start of a longer seed than 128 bytes.
fn seed_size(window: Window) -> Size { min((4 * window).isqrt(), 128) }

// Returns the runs from `start` on that are long enough to be worth a seed.
fn long_runs(image: [u8], start: Size, window: Window) -> List<Run> {
  var runs = List<Run>(), at = start, min_length = 4 * seed_size(window)
  while at < image.size {
    length = image[at..].find_where(byte => byte != image[at]) else image.size - at
    if length >= min_length { runs.push(Run { at, length }) }
    at += length
  }

  runs
}

// Returns the new image's padding, except for what a piece brings with it.
pub fn added(update: Update, pieces: [Piece]) -> List<Run> {
  long_runs(update.new_image, 0, update.window).filter(run => {
    piece = pieces.get(pieces.partition_point(it => it.at <= run.at) - 1) else return true
    run.at + run.length > piece.end()
      or not update.old_image[run.at + piece.shift..].starts_with(
        update.new_image[run.at..][..run.length]
      )
  })
}

// Replaces the padding in `next`, from `start` on, with whatever is cheap to copy from the flash.
pub fn leave_out(edit next: [u8], start: Size, flash: [u8], window: Window) {
  for run in long_runs(next, start, window) {
    for at in run.at..run.at + run.length {
      if (flash.get(at) else flash.get(at - window / 2)) is some(byte) { next[at] = byte }
    }
  }
}

// Puts a seed within reach of every part of these runs. The last pass restores what they cover.
pub fn plant_seeds(edit image: [u8], runs: [Run], update: Update) {
  size = min(seed_size(update.window), image.size)
  for run in runs {
    for part in 0..run.length.ceil_div(update.window) {
      start = part * update.window
      middle = run.at + start + min(run.length - start, update.window) / 2
      at = min(middle, image.size - size)
      image[at..at + size].fill(update.new_image[run.at])
    }
  }
}
