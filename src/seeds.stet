// Makes new padding from a few bytes of it. A copy can't read what its own pass has written, so
// padding with none near it would be inserted whole. Instead, the earlier passes only make room for
// it, and the last of them plants seeds, which the last pass copies over and over. Where there's a
// lot of it, smaller seeds grow over several passes.
import ./padding { Run }
import ./reach { Reach }
import ./update { Hint, Update, Window }

// The padding that's to be made from seeds. With no runs, there are none.
pub data Seeds { runs: List<Run> = [], kind: SeedKind = :full_size }

// Growing seeds start out smaller. They then get `growing_passes` that slide nothing, and each of
// those makes them `growth_factor` times as long. The last makes the whole run.
pub type SeedKind = full_size | growing

pub const growing_passes = 3
const growth_factor = 7

// A copy of fewer bytes saves next to nothing.
const min_growing_seed = 8

// Growing pays for its passes if there's more padding than the others reach. In a small window, a
// seed has no room to grow.
pub fn is_worth_growing(runs: [Run], window: Window, pass_count: Size) -> Bool {
  window >= growth_factor.pow(growing_passes)
    and runs.sum(run => run.length) > Reach.of(window, pass_count).behind
}

// If there are seeds, this replaces the padding in `added` with whatever is cheap to copy from the
// flash. A pass is about to write those bytes at `start`.
pub fn Seeds.leave_out_padding(self, edit added: [u8], start: Size, flash: [u8], window: Window) {
  if @runs.is_empty() { return }
  behind = Reach.of(window, 1).behind
  for run in padding.long_runs(added, window) {
    for at in run.at..run.end() {
      if (flash.get(start + at) else flash.get(start + at - behind)) is some(byte) {
        added[at] = byte
      }
    }
  }
}

// Puts a seed within reach of every part of the runs. The last pass restores what they cover.
pub fn Seeds.plant(self, edit image: [u8], update: Update) {
  for_each_part(@runs, update.window, part => {
    seed = match @kind {
      :full_size => part.middle(padding.seed_size(update.window))
      :growing => growing_seed(part, growing_passes)
    }

    put_seed(edit image, part, seed, update)
  })
}

// Gives the seeds the size that they have to have with this many more passes to grow them.
pub fn Seeds.grow(self, edit image: [u8], update: Update, passes_after: Size) {
  for_each_part(@runs, update.window, part => {
    put_seed(edit image, part, growing_seed(part, passes_after), update)
  })
}

// Says where each seed's copies come from in a pass that grows it, since it may be too long for the
// search to find its start.
pub fn Seeds.growth_hints(self, window: Window, passes_after: Size) -> List<Hint> {
  var hints = List<Hint>()
  for_each_part(@runs, window, part => {
    (seed, grown) = (growing_seed(part, passes_after + 1), growing_seed(part, passes_after))
    for number in -(growth_factor / 2)..=growth_factor / 2 {
      distance = number * seed.length
      hints.push(Hint { at: (seed.at + distance).clamp(grown.at, grown.end()), shift: -distance })
    }

    hints.push(Hint { at: grown.end(), shift: 0 })
  })

  hints.sorted_by(hint => hint.at)
}

// Cuts runs into equal parts that one seed reaches all of. Each has at least one period.
fn for_each_part(runs: [Run], window: Window, visit: fn(Run)) {
  for run in runs {
    count = run.length.ceil_div(window)
    for number in 0..count {
      start = number * (run.length / count) + min(number, run.length % count)
      length = run.length / count + Int(number < run.length % count)
      visit(Run { ..run, at: run.at + start, length })
    }
  }
}

fn growing_seed(part: Run, passes_after: Size) -> Run {
  part.middle(max(part.length.ceil_div(growth_factor.pow(passes_after)), min_growing_seed))
}

// If the image is still too short for the seed, that goes at its end.
fn put_seed(edit image: [u8], part: Run, seed: Run, update: Update) {
  end = min(seed.end(), image.size)
  for at in max(end - seed.length, 0)..end {
    image[at] = update.new_image[part.at + (at - part.at).floor_mod(part.period)]
  }
}
