// Makes new padding from a few bytes of it. A copy can't read what its own pass has written, so
// padding with none near it would be inserted whole. Instead, the earlier passes only make room for
// it, and the last of them plants seeds, which the last pass copies over and over. Where there's a
// lot of it, smaller seeds grow over several passes.
import ./padding { Run }
import ./reach { Reach }
import ./update { Hint, Update, Window }

// Seeds can start out smaller, and then get this many passes that each make them `growth` times as
// long. The last of those makes the whole run.
pub const growing_passes = 3
const growth = 7

// A copy of fewer bytes saves next to nothing.
const min_growing_seed = 8

// Replaces the padding in `next`, from `start` on, with whatever is cheap to copy from the flash.
pub fn leave_out(edit next: [u8], start: Size, flash: [u8], window: Window) {
  behind = Reach.of(window, 1).behind
  for run in padding.long_runs(next[start..], window) {
    for at in start + run.at..start + run.end() {
      if (flash.get(at) else flash.get(at - behind)) is some(byte) { next[at] = byte }
    }
  }
}

// Puts a seed within reach of every part of these runs. The last pass restores what they cover.
pub fn plant(edit image: [u8], runs: [Run], update: Update) {
  for_each_part(runs, update.window, part => {
    put_seed(edit image, part, full_size_seed(part, update.window), update)
  })
}

// Growing pays for its passes if there's more padding than the others reach. In a small window, a
// seed has no room to grow.
pub fn is_worth_growing(runs: [Run], window: Window, pass_count: Size) -> Bool {
  window >= growth.pow(growing_passes)
    and runs.sum(run => run.length) > Reach.of(window, pass_count).behind
}

// Gives the seeds the size that they have to have with this many passes left to grow them.
pub fn grow(edit image: [u8], runs: [Run], update: Update, passes_left: Size) {
  for_each_part(
    runs,
    update.window,
    part => put_seed(edit image, part, growing_seed(part, passes_left), update),
  )
}

// Says where each seed's copies come from in a pass that grows it, since it may be too long for the
// search to find its start.
pub fn growth_hints(runs: [Run], window: Window, passes_left: Size) -> List<Hint> {
  var hints = List<Hint>()
  for_each_part(runs, window, part => {
    (seed, grown) = (growing_seed(part, passes_left + 1), growing_seed(part, passes_left))
    for number in -(growth / 2)..=growth / 2 {
      distance = number * seed.length
      hints.push(Hint { at: (seed.at + distance).clamp(grown.at, grown.end()), shift: -distance })
    }

    hints.push(Hint { at: grown.end(), shift: 0 })
  })

  hints.sorted_by(hint => hint.at)
}

// Cuts runs into equal parts that one seed reaches all of. Each has at least one period.
fn for_each_part(runs: [Run], window: Window, visit: fn(Run)) {
  for run in runs {
    count = run.length.ceil_div(window)
    for number in 0..count {
      start = number * (run.length / count) + min(number, run.length % count)
      length = run.length / count + Int(number < run.length % count)
      visit(Run { ..run, at: run.at + start, length })
    }
  }
}

fn full_size_seed(part: Run, window: Window) -> Run { part.middle(padding.seed_size(window)) }

fn growing_seed(part: Run, passes_left: Size) -> Run {
  part.middle(max(part.length.ceil_div(growth.pow(passes_left)), min_growing_seed))
}

// If the image is still too short for the seed, that goes at its end.
fn put_seed(edit image: [u8], part: Run, seed: Run, update: Update) {
  end = min(seed.end(), image.size)
  for at in max(end - seed.length, 0)..end {
    image[at] = update.new_image[part.at + (at - part.at).floor_mod(part.period)]
  }
}
