// Works out the images between passes, one at a time.
//
// Between each two pieces is an edit, which slides all that follows it. A pass makes some of those
// edits, and leaves the others for later. An edit that's made in one pass costs what it would with
// a window that reaches everything, so it's only split between passes if it has to be.
import ./aligner { Piece }
import ./framing { PassCount }
import ./reach { Reach }
import ./seeds { SeedKind, Seeds, growing_passes }
import ./update { Hint, Image, Update }

pub data Plan {
  pass_count: PassCount = 1,
  pieces: List<Piece> = [],  // to bring within reach of their places
  seeds: Seeds = Seeds {},
}

// What a pass does. The kinds come in this order, and only the last two write the new image.
type PassKind =
  | slide(later_slides: Size)
  | slide_and_plant(later_slides: Size)
  | grow
  | finish_sliding
  | finish_growing

fn kind_of_pass(seed_kind: SeedKind, passes_after: Size) -> PassKind {
  match seed_kind {
    :full_size => match passes_after {
      0 => :finish_sliding
      1 => :slide_and_plant(later_slides: 1)
      else => :slide(later_slides: passes_after)
    }
    :growing => match passes_after {
      0 => :finish_growing
      _ if passes_after < growing_passes => :grow
      _ if passes_after == growing_passes => :slide_and_plant(later_slides: 0)
      else => :slide(later_slides: passes_after - growing_passes)
    }
  }
}

pub type Mover {
  pub readonly update: read Update,
  pub readonly image: Image,  // what the flash holds after the passes so far
  pub readonly passes_left: Size,
  pieces: List<Piece>,  // with shifts into `image`, and one at each end that starts out empty
  seeds: Seeds,
}
  claim @image.size <= @update.larger_size()
  claim if @passes_left == 0 { @image == @update.new_image } else { @ends_with_image() }

// Whether the last piece is the empty one, at the end of both images.
spec fn Mover.ends_with_image(self) -> Bool {
  @pieces.size >= 2
    and @pieces[@pieces.size - 1].length == 0
    and @pieces[@pieces.size - 1].at == @update.new_image.size
    and @pieces[@pieces.size - 1].shift == @image.size - @update.new_image.size
}

pub fn Mover.new(update: Update, plan: Plan) -> Mover {
  claim result.update == update and result.image == update.old_image
  claim result.passes_left == plan.pass_count

  end = update.new_image.size
  first = Piece { at: 0, length: 0, shift: 0, matched: 0 }
  last = Piece { at: end, length: 0, shift: update.old_image.size - end, matched: 0 }
  pieces = [first] + plan.pieces + [last]
  Mover { update, image: update.old_image, passes_left: plan.pass_count, pieces, seeds: plan.seeds }
}

// Returns none once the new image has been written.
pub fn Mover.next_pass(edit self) -> Update? {
  claim @update == old @update
  claim (result is none) == (old @passes_left == 0)
  claim @passes_left == max(old @passes_left - 1, 0)
  claim if result is some(pass) {
    pass.old_image == old @image and pass.new_image == @image and pass.window == @update.window
  }

  if @passes_left == 0 { return none }
  old_image = copy @image
  passes_after = @passes_left - 1
  hints = match kind_of_pass(@seeds.kind, passes_after) {
    :slide(later_slides) => @slide(later_slides)
    :slide_and_plant(later_slides) => {
      piece_hints = @slide(later_slides)
      @seeds.plant(edit @image, @update)
      piece_hints
    }
    :grow => {
      @seeds.grow(edit @image, @update, passes_after)
      @seeds.growth_hints(@update.window, passes_after)
    }
    :finish_sliding => {
      @image = @update.new_image
      @pieces.map(piece => Hint { at: piece.at, shift: piece.shift })
    }
    :finish_growing => {
      @image = @update.new_image
      @seeds.growth_hints(@update.window, passes_after)
    }
  }

  @passes_left = passes_after
  Update { old_image, new_image: @image, window: @update.window, hints }
}

// Slides the pieces, and returns where they are. No piece moves away from its place or past it, and
// that includes the one at the end. So the image's size stays between the old one's and the new
// one's.
fn Mover.slide(edit self, later_slides: Size) -> List<Hint> {
  require @passes_left > 1

  claim @update == old @update and @passes_left == old @passes_left

  (now, later) = (Reach.of(@update.window, 1), Reach.of(@update.window, later_slides))
  var read_to = @pieces[0].length, next = copy @image[..read_to], step = 0
  var hints = [Hint { at: 0, shift: 0 }].list()
  for number in 1..@pieces.size {
    invariant next.size + step == read_to
    invariant if number < @pieces.size {
      @pieces[@pieces.size - 1] == (old @pieces)[@pieces.size - 1]
    } else {
      read_to == @image.size
        and min(@image.size - @update.new_image.size, 0)
          <= step
          <= max(@image.size - @update.new_image.size, 0)
        and @pieces[@pieces.size - 1]
          == Piece { ..(old @pieces)[@pieces.size - 1], shift: next.size - @update.new_image.size }
    }

    piece = @pieces[number]
    source = piece.at + piece.shift
    removed = @image[read_to..source]
    added = @update.new_image[@pieces[number - 1].end()..piece.at]

    whole = step + removed.size - added.size
    next_step = choose_step(allowed_steps(piece.shift, now, later), step, whole)
    growth = step - next_step
    (added_now, removed_now) = if growth != 0 and next_step == whole {
      (added.size, removed.size)
    } else {
      (max(growth, 0), max(-growth, 0))
    }

    // What's added stays with the piece before it from now on.
    next.extend(added[..added_now])
    @pieces[number - 1].length += added_now
    start = next.size - added_now
    @seeds.leave_out_padding(edit next[start..], start, @image, @update.window)

    step = next_step
    hints.push(Hint { at: next.size, shift: step })
    next.extend(@image[read_to + removed_now..source + piece.length])
    read_to = source + piece.length
    @pieces[number].shift -= step
  }

  @image = next
  hints
}

// The lowest and highest part of a shift that this pass may take, so that it's in reach `now` and
// the rest is in reach `later`. If there's no such part, it takes all that it can.
fn allowed_steps(shift: Int, now: Reach, later: Reach) -> (Int, Int) {
  if shift >= 0 {
    highest = min(shift, now.ahead)
    ((shift - later.ahead).clamp(0, highest), highest)
  } else {
    lowest = max(shift, -now.behind)
    (lowest, (shift + later.behind).clamp(lowest, 0))
  }
}

// A piece's step is `whole` if all of the edit before it is made, and `skipped` if none of it is.
// Some step from one to the other is always allowed.
fn choose_step(allowed: (Int, Int), skipped: Int, whole: Int) -> Int {
  (lowest, highest) = allowed
  if lowest <= skipped <= highest and not (lowest <= whole <= highest) { return skipped }
  whole.clamp(lowest, highest)
}
