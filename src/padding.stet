// Makes new padding from a few bytes of it. A copy can't read what its own pass has written, so
// padding with none near it would be inserted whole. Instead, the earlier passes only make room for
// it, and the last of them plants seeds, which the last pass copies over and over. Where there's a
// lot of it, smaller seeds grow over several passes.
import ./aligner { Piece }
import ./reach { Reach }
import ./update { Hint, Update, Window }

// Some bytes that repeat every `period`, such as one byte, a word or a record over and over.
pub data Run { at: Size, length: Size, period: Size }

pub fn Run.end(self) -> Int { @at + @length }

// This bounds the time that it takes to look for runs.
const max_period = 1024

// Seeds can start out smaller, and then get this many passes that each make them `growth` times as
// long. The last of those makes the whole run.
pub const growing_passes = 3
const growth = 7

// A copy of fewer bytes saves next to nothing.
const min_growing_seed = 8

// This balances a seed's own cost with that of its copies, at about four bytes each. The search
// wouldn't find the start of a longer seed than 128 bytes.
fn seed_size(window: Window) -> Size { min((4 * window).isqrt(), 128) }

// Returns the runs from `start` on that are long enough to be worth a seed, and whose period a copy
// reaches. It takes a sample at each step, and looks for that again just ahead.
pub fn long_runs(image: [u8], start: Size, window: Window) -> List<Run> {
  step = seed_size(window)
  longest_period = min(Reach.of(window, 1).behind, max_period)
  var runs = List<Run>(), free_from = start
  for at in start..image.size by step {
    if at < free_from { continue }
    sample = image.slice(at, at + 2 * step) else break
    nearby = image[at + 1..].first_items(longest_period + sample.size - 1)
    period = 1 + (nearby.find_bytes(sample) else continue)
    before = image[free_from..at].common_suffix(image[..at + period]).size
    length = before + period + image[at..].common_prefix(image[at + period..]).size
    if length >= max(4 * step, 2 * period) {
      runs.push(Run { at: at - before, length, period })
      free_from = at - before + length
    }
  }

  runs
}

// Returns the new image's padding, except for what a piece brings with it.
pub fn added(update: Update, pieces: [Piece]) -> List<Run> {
  long_runs(update.new_image, 0, update.window).filter(run => {
    piece = pieces.get(pieces.partition_point(it => it.at <= run.at) - 1) else return true
    not piece.keeps(update, run.at, run.end())
  })
}

// Replaces the padding in `next`, from `start` on, with whatever is cheap to copy from the flash.
pub fn leave_out(edit next: [u8], start: Size, flash: [u8], window: Window) {
  behind = Reach.of(window, 1).behind
  for run in long_runs(next, start, window) {
    for at in run.at..run.end() {
      if (flash.get(at) else flash.get(at - behind)) is some(byte) { next[at] = byte }
    }
  }
}

// Puts a seed within reach of every part of these runs. The last pass restores what they cover.
pub fn plant_seeds(edit image: [u8], runs: [Run], update: Update) {
  for_each_part(runs, update.window, part => {
    plant(edit image, part, part.middle(seed_size(update.window)), update)
  })
}

// Growing pays for its passes if there's more padding than the others reach. In a small window, a
// seed has no room to grow.
pub fn is_worth_growing(runs: [Run], window: Window, pass_count: Size) -> Bool {
  window >= growth.pow(growing_passes)
    and runs.sum(run => run.length) > Reach.of(window, pass_count).behind
}

// Gives the seeds the size that they have to have with this many passes left to grow them.
pub fn grow_seeds(edit image: [u8], runs: [Run], update: Update, passes_left: Size) {
  for_each_part(
    runs,
    update.window,
    part => plant(edit image, part, part.grown(passes_left), update),
  )
}

// Says where each seed's copies come from in a pass that grows it, since it may be too long for the
// search to find its start.
pub fn growth_hints(runs: [Run], window: Window, passes_left: Size) -> List<Hint> {
  var hints = List<Hint>()
  for_each_part(runs, window, part => {
    (seed, grown) = (part.grown(passes_left + 1), part.grown(passes_left))
    for number in -(growth / 2)..=growth / 2 {
      distance = number * seed.length
      hints.push(Hint { at: (seed.at + distance).clamp(grown.at, grown.end()), shift: -distance })
    }

    hints.push(Hint { at: grown.end(), shift: 0 })
  })

  hints.sorted_by(hint => hint.at)
}

// Cuts runs into equal parts that one seed reaches all of. Each has at least one period.
fn for_each_part(runs: [Run], window: Window, visit: fn(Run)) {
  for run in runs {
    count = run.length.ceil_div(window)
    for number in 0..count {
      start = number * (run.length / count) + min(number, run.length % count)
      length = run.length / count + Int(number < run.length % count)
      visit(Run { ..run, at: run.at + start, length })
    }
  }
}

// Returns whole periods around the run's middle, with at least this many bytes.
fn Run.middle(self, size: Size) -> Run {
  length = size.round_up(@period)
  Run { ..self, at: max(@at + (@length - length) / 2, 0), length }
}

fn Run.grown(self, passes_left: Size) -> Run {
  @middle(max(@length.ceil_div(growth.pow(passes_left)), min_growing_seed))
}

// If the image is still too short for the seed, that goes at its end.
fn plant(edit image: [u8], part: Run, seed: Run, update: Update) {
  end = min(seed.end(), image.size)
  for at in max(end - seed.length, 0)..end {
    image[at] = update.new_image[part.at + (at - part.at).floor_mod(part.period)]
  }
}
