// Finds the parts of the new image that can be copied from the window.
import leb128
import ./index { Index }
import ./ops { Length, Shift }
import ./update { Update }

// These bound the time that's spent at one position, at some cost in the patch's size.
const max_candidates = 128
const long_enough = 512

// The new image's bytes from `at` on are also in the old image, from `at + shift` on.
pub data Match { at: Size, length: Length, shift: Shift }

pub spec fn Match.is_sound(self, update: Update) -> Bool {
  @at + @length <= update.new_image.size
    and update.can_copy(@at, @length, @shift)
    and update.old_image[@at + @shift..@at + @shift + @length]
      == update.new_image[@at..@at + @length]
}

// How many bytes a copy saves over inserting. It costs its two varints, and usually another to
// start the insert that follows it.
fn Match.saving(self) -> Int {
  @length - varint_size(u64(2 * @length + 1)) - varint_size(leb128.zigzag(@shift)) - 1
}

fn varint_size(number: u64) -> Int { max(number.bit_width(), 1).ceil_div(7) }

pub type Matcher { index: Index, last_shift: Shift }

pub fn Matcher.new(update: Update) -> Matcher {
  Matcher { index: Index.new(update.old_image, update.window), last_shift: 0 }
}

// Returns the first match from `start` on that's worth a copy. Start each search where the last
// match ended.
pub fn Matcher.next(edit self, update: Update, start: Size) -> Match? {
  claim if result is some(found) { start <= found.at and found.is_sound(update) }

  var chosen: Match? = none
  for at in start..update.new_image.size {
    here = @best_at(update, at)
    if chosen is some(earlier) {
      // Inserting one more byte is worth it if a better match starts after it.
      if saving_of(here) <= earlier.saving() + 1 { break }
    }

    chosen = here
    if chosen is some(found) and found.length >= long_enough { break }
  }

  if chosen is some(found) { @last_shift = found.shift }
  chosen
}

fn saving_of(found: Match?) -> Int { found?.saving() else 0 }

// Returns the match at this position that saves the most, if any saves something.
fn Matcher.best_at(edit self, update: Update, at: Size) -> Match? {
  require at < update.new_image.size

  claim if result is some(found) { found.at == at and found.is_sound(update) }

  // After a small edit, the old image usually carries on where it left off.
  var best: Match? = none
  keep_better(edit best, match_at(update, at, at + @last_shift))

  (window_start, window_end) = window_at(update, at)
  @index.slide_to(window_start, window_end)
  var candidate = @index.last_like(update.new_image[at..])
  for _ in 0..max_candidates {
    if best is some(found) and found.length >= long_enough { break }
    source = candidate else break
    if source < window_start { break }
    keep_better(edit best, match_at(update, at, source))
    candidate = @index.previous(source)
  }

  best
}

fn keep_better(edit best: Match?, other: Match?) {
  if saving_of(other) > saving_of(best) { best = other }
}

// Returns the range of old positions that the device can read while it writes this one.
fn window_at(update: Update, at: Size) -> (Size, Size) {
  behind = update.window / 2
  (max(at - behind, 0), min(at + update.window - behind, update.old_image.size))
}

// Every match is made here, so no hint can lead to a wrong one.
fn match_at(update: Update, at: Size, source: Int) -> Match? {
  require at < update.new_image.size

  claim if result is some(found) { found.at == at and found.is_sound(update) }

  (window_start, window_end) = window_at(update, at)
  if source < window_start or source >= window_end { return none }
  shared = update.new_image[at..].common_prefix(update.old_image[source..])
  Match { at, length: try Length.of(shared.size), shift: source - at }
}
