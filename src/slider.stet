// Slides pieces towards their places in the new image, a pass at a time.
//
// Between each two pieces is an edit, which slides all that follows it. A pass makes some of those
// edits, and leaves the others for later. An edit that's made in one pass costs what it would with
// a window that reaches everything, so it's only split between passes if it has to be.
import ./aligner { Piece }
import ./reach { Reach }
import ./update { Hint, Update, Window }

// The pieces' shifts are into the image that's in flash. There's one at each end that starts out
// empty.
pub type Slider { pub readonly pieces: List<Piece> }

// What a pass writes.
pub data Slide {
  image: List<u8>,
  hints: List<Hint>,              // where the pieces are
  additions: List<(Size, Size)>,  // where each stretch of added bytes starts and ends
}

// Whether the last piece is the empty one, at the end of both the flash and the new image.
pub spec fn Slider.ends_with(self, flash: [u8], update: Update) -> Bool {
  @pieces.size >= 2
    and @pieces[@pieces.size - 1].length == 0
    and @pieces[@pieces.size - 1].at == update.new_image.size
    and @pieces[@pieces.size - 1].shift == flash.size - update.new_image.size
}

pub fn Slider.new(update: Update, pieces: List<Piece>) -> Slider {
  claim result.ends_with(update.old_image, update)

  end = update.new_image.size
  first = Piece { at: 0, length: 0, shift: 0, matched: 0 }
  last = Piece { at: end, length: 0, shift: update.old_image.size - end, matched: 0 }
  Slider { pieces: [first] + pieces + [last] }
}

// Says where the pieces are, for a pass that writes the new image.
pub fn Slider.last_hints(self) -> List<Hint> {
  @pieces.map(piece => Hint { at: piece.at, shift: piece.shift })
}

// Makes a pass that `later_slides` more will follow.
pub fn Slider.slide(edit self, flash: [u8], update: Update, later_slides: Size) -> Slide {
  proved require @ends_with(flash, update)

  claim @ends_with(result.image, update)

  // The piece at the end only moves towards its place, like any other.
  claim result.image.size <= max(flash.size, update.new_image.size)

  steps = choose_steps(@pieces, update.window, later_slides)
  var read_to = @pieces[0].length, image = copy flash[..read_to]
  var hints = [Hint { at: 0, shift: 0 }].list(), additions = List<(Size, Size)>()
  for number in 1..@pieces.size {
    invariant image.size + steps[number - 1] == read_to
    invariant if number < @pieces.size {
      @pieces[@pieces.size - 1] == (old @pieces)[@pieces.size - 1]
    } else {
      read_to == flash.size and @ends_with(image, update)
    }

    (piece, step) = (@pieces[number], steps[number])
    source = piece.at + piece.shift
    removed = flash[read_to..source]
    added = update.new_image[@pieces[number - 1].end()..piece.at]
    (added_now, removed_now) = part_of_edit(added.size, removed.size, steps[number - 1] - step)

    // What's added stays with the piece before it from now on.
    if added_now > 0 { additions.push((image.size, image.size + added_now)) }
    image.extend(added[..added_now])
    @pieces[number - 1].length += added_now

    hints.push(Hint { at: image.size, shift: step })
    image.extend(flash[read_to + removed_now..source + piece.length])
    read_to = source + piece.length
    @pieces[number].shift -= step
  }

  Slide { image, hints, additions }
}

// Returns how many of an edit's bytes to add and to remove, to push what follows it this much
// later. An edit that moves nothing is left to the last pass.
fn part_of_edit(added: Size, removed: Size, push: Int) -> (Int, Int) {
  if push != 0 and push == added - removed {
    (added, removed)
  } else {
    (max(push, 0), max(-push, 0))
  }
}

// Returns each piece's step, which is the part of its shift that this pass takes.
fn choose_steps(pieces: [Piece], window: Window, later_slides: Size) -> List<Int> {
  require not pieces.is_empty()

  claim result.size == pieces.size and result[0] == 0

  // No piece moves away from its place or past it.
  claim every number in 0..pieces.size {
    min(pieces[number].shift, 0) <= result[number] <= max(pieces[number].shift, 0)
  }

  (now, later) = (Reach.of(window, 1), Reach.of(window, later_slides))
  var steps: List<Int> = [0]
  for number in 1..pieces.size {
    (shift, skipped) = (pieces[number].shift, steps[number - 1])
    whole = skipped + shift - pieces[number - 1].shift
    steps.push(choose_step(allowed_steps(shift, now, later), skipped, whole))
  }

  steps
}

// The lowest and highest part of a shift that this pass may take, so that it's in reach `now` and
// the rest is in reach `later`. If there's no such part, it takes all that it can.
fn allowed_steps(shift: Int, now: Reach, later: Reach) -> (Int, Int) {
  if shift >= 0 {
    highest = min(shift, now.ahead)
    ((shift - later.ahead).clamp(0, highest), highest)
  } else {
    lowest = max(shift, -now.behind)
    (lowest, (shift + later.behind).clamp(lowest, 0))
  }
}

// A piece's step is `whole` if all of the edit before it is made, and `skipped` if none of it is.
// Some step from one to the other is always allowed.
fn choose_step(allowed: (Int, Int), skipped: Int, whole: Int) -> Int {
  (lowest, highest) = allowed
  if lowest <= skipped <= highest and not (lowest <= whole <= highest) { return skipped }
  whole.clamp(lowest, highest)
}
