// Says what padding is, and finds it. Padding is a byte, a word or a record, over and over.
import ./reach { Reach }
import ./update { Window }

// A stretch of padding, which repeats every `period` bytes.
pub data Run { at: Size, length: Size, period: Size }

pub fn Run.end(self) -> Int { @at + @length }

// Returns whole periods around the run's middle, with at least this many bytes.
pub fn Run.middle(self, size: Size) -> Run {
  length = size.round_up(@period)
  Run { ..self, at: max(@at + (@length - length) / 2, 0), length }
}

// Anything longer that repeats is a record.
const max_word_size = 32

// This bounds the time that it takes to look for runs.
const max_period = 1024

// How much of a run seeds.stet plants, for the rest to be copied from. This balances a seed's own
// cost with that of its copies, at about four bytes each. The search wouldn't find the start of a
// longer seed than 128 bytes.
pub fn seed_size(window: Window) -> Size { min((4 * window).isqrt(), 128) }

// Returns the runs that are long enough to be worth a seed, and whose period a copy reaches. It
// takes a sample at each step, and looks for that again just ahead.
pub fn long_runs(image: [u8], window: Window) -> List<Run> {
  step = seed_size(window)
  longest_period = min(Reach.of(window, 1).behind, max_period)
  var runs = List<Run>(), free_from = 0
  for at in 0..image.size by step {
    if at < free_from { continue }
    sample = image.slice(at, at + 2 * step) else break
    nearby = image[at + 1..].first_items(longest_period + sample.size - 1)
    period = 1 + (nearby.find_bytes(sample) else continue)
    before = image[free_from..at].common_suffix(image[..at + period]).size
    length = before + period + image[at..].common_prefix(image[at + period..]).size
    if length >= max(4 * step, 2 * period) {
      runs.push(Run { at: at - before, length, period })
      free_from = at - before + length
    }
  }

  runs
}

// The part of an image's padding that repeats a byte or a word, and not a record.
pub type Words { image: [u8], runs: List<Run> }

pub fn Words.new(image: [u8], window: Window) -> Words {
  Words { image, runs: long_runs(image, window).filter(run => run.period <= max_word_size) }
}

// Whether the `size` bytes at `at` are just more of the same words as the `size` before them. In a
// stretch that's too short to be among the runs, that only shows if the two are equal.
pub fn Words.carry_on_through(self, at: Size, size: Size) -> Bool {
  if @image[..at].ends_with(@image[at..].first_items(size)) { return true }
  run = @runs.get(@runs.partition_point(it => it.at + size <= at) - 1) else return false
  at + size <= run.end()
}
