// Works out the images between passes, one at a time.
import ./aligner { Piece }
import ./framing { PassCount }
import ./seeds { SeedKind, Seeds, growing_passes }
import ./slider { Slider }
import ./update { Hint, Image, Update }

pub data Plan {
  pass_count: PassCount = 1,
  pieces: List<Piece> = [],  // to bring within reach of their places
  seeds: Seeds = Seeds {},
}

// What a pass does. The kinds come in this order, and only the last two write the new image.
type PassKind =
  | slide(later_slides: Size)
  | slide_and_plant(later_slides: Size)
  | grow
  | finish_sliding
  | finish_growing

fn kind_of_pass(seed_kind: SeedKind, passes_after: Size) -> PassKind {
  match seed_kind {
    :full_size => match passes_after {
      0 => :finish_sliding
      1 => :slide_and_plant(later_slides: 1)
      else => :slide(later_slides: passes_after)
    }
    :growing => match passes_after {
      0 => :finish_growing
      _ if passes_after < growing_passes => :grow
      _ if passes_after == growing_passes => :slide_and_plant(later_slides: 0)
      else => :slide(later_slides: passes_after - growing_passes)
    }
  }
}

pub type Mover {
  pub readonly update: read Update,
  pub readonly image: Image,  // what the flash holds after the passes so far
  pub readonly passes_left: Size,
  slider: Slider,
  seeds: Seeds,
}
  claim @image.size <= @update.larger_size()
  claim if @passes_left == 0 {
    @image == @update.new_image
  } else {
    @slider.ends_with(@image, @update)
  }

pub fn Mover.new(update: Update, plan: Plan) -> Mover {
  claim result.update == update and result.image == update.old_image
  claim result.passes_left == plan.pass_count

  Mover {
    update,
    image: update.old_image,
    passes_left: plan.pass_count,
    slider: Slider.new(update, plan.pieces),
    seeds: plan.seeds,
  }
}

// Returns none once the new image has been written.
pub fn Mover.next_pass(edit self) -> Update? {
  claim @update == old @update
  claim (result is none) == (old @passes_left == 0)
  claim @passes_left == max(old @passes_left - 1, 0)
  claim if result is some(pass) {
    pass.old_image == old @image and pass.new_image == @image and pass.window == @update.window
  }

  if @passes_left == 0 { return none }
  old_image = copy @image
  passes_after = @passes_left - 1
  hints = match kind_of_pass(@seeds.kind, passes_after) {
    :slide(later_slides) => @slide(later_slides)
    :slide_and_plant(later_slides) => {
      piece_hints = @slide(later_slides)
      @seeds.plant(edit @image, @update)
      piece_hints
    }
    :grow => {
      @seeds.grow(edit @image, @update, passes_after)
      @seeds.growth_hints(@update.window, passes_after)
    }
    :finish_sliding => {
      @image = @update.new_image
      @slider.last_hints()
    }
    :finish_growing => {
      @image = @update.new_image
      @seeds.growth_hints(@update.window, passes_after)
    }
  }

  @passes_left = passes_after
  Update { old_image, new_image: @image, window: @update.window, hints }
}

// Slides the pieces, and returns where they are.
fn Mover.slide(edit self, later_slides: Size) -> List<Hint> {
  require @passes_left > 1

  claim @update == old @update and @passes_left == old @passes_left

  var slide = @slider.slide(@image, @update, later_slides)
  for (start, end) in slide.additions {
    @seeds.leave_out_padding(edit slide.image[start..end], start, @image, @update.window)
  }

  @image = slide.image
  slide.hints
}
