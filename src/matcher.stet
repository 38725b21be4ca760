// Finds the parts of the new image that can be copied from the window.
import leb128
import ./index { Index }
import ./ops { Length, Shift }
import ./update { Update, can_copy }

// These bound the time that's spent at one position, at some cost in the patch's size.
const max_candidates = 128
const long_enough = 512

// Whatever those bounds cut short, the search still covers all that a window of this size reaches.
const nearby_window = 1024

// In a table of a few values, four bytes look the same almost everywhere, and it takes many more to
// tell places apart. The long keys cover only so much of the window, to bound their memory.
const short_key = 4
const long_key = 64
const long_key_window = 65536

// The new image's bytes from `at` on are also in the old image, from `at + shift` on.
pub data Match { at: Size, length: Length, shift: Shift }

pub spec fn Match.is_sound(self, update: Update) -> Bool {
  @at + @length <= update.new_image.size
    and can_copy(update.old_image.size, update.window, @at, @length, @shift)
    and update.old_image[@at + @shift..@at + @shift + @length]
      == update.new_image[@at..@at + @length]
}

spec fn is_sound_at(candidate: Match?, update: Update, at: Int) -> Bool {
  if candidate is some(found) { found.at == at and found.is_sound(update) } else { true }
}

// How many bytes a copy saves over inserting. It costs its two varints, and usually another to
// start the insert that follows it.
fn Match.saving(self) -> Int {
  @length - varint_size(u64(2 * @length + 1)) - varint_size(leb128.zigzag(@shift)) - 1
}

fn varint_size(number: u64) -> Int { max(number.bit_width(), 1).ceil_div(7) }

pub type Matcher { by_short_key: Index<short_key>, by_long_key: Index<long_key>, last_shift: Shift }

pub fn Matcher.new(update: Update) -> Matcher {
  Matcher {
    by_short_key: Index.new(update.old_image, update.window),
    by_long_key: Index.new(update.old_image, min(update.window, long_key_window)),
    last_shift: 0,
  }
}

// Returns the first match from `start` on that's worth a copy. Start each search where the last
// match ended.
pub fn Matcher.next(edit self, update: Update, start: Size) -> Match? {
  claim if result is some(found) { start <= found.at and found.is_sound(update) }

  var chosen: Match? = none
  for at in start..update.new_image.size {
    here = @best_at(update, at)
    if chosen is some(earlier) {
      // Inserting one more byte is worth it if a better match starts after it.
      if saving_of(here) <= earlier.saving() + 1 { break }
    }

    chosen = here
    if is_long_enough(chosen) { break }
  }

  if chosen is some(found) { @last_shift = found.shift }
  chosen
}

fn saving_of(found: Match?) -> Int { found?.saving() else 0 }

// Returns the best match that it finds at this position, if any saves something.
fn Matcher.best_at(edit self, update: Update, at: Size) -> Match? {
  require at < update.new_image.size

  claim is_sound_at(result, update, at)

  // After a small edit, the old image usually carries on where it left off.
  var best: Match? = none
  keep_better(edit best, match_at(update, at, at + @last_shift))
  if update.hints.get(update.hints.partition_point(it => it.at <= at) - 1) is some(hint) {
    keep_better(edit best, match_at(update, at, at + hint.shift))
  }

  has_tried_all = search_index(edit best, edit @by_short_key, update, at)
  if has_tried_all { return best }

  if not is_long_enough(best) { _ = search_index(edit best, edit @by_long_key, update, at) }
  search_nearby(edit best, update, at)
  best
}

// Returns whether it has tried every candidate that the index has.
fn search_index<key_size>(
  edit best: Match?,
  edit index: Index<key_size>,
  update: Update,
  at: Size,
) -> Bool {
  require at < update.new_image.size

  claim if is_sound_at(old best, update, at) { is_sound_at(best, update, at) }

  (window_start, window_end) = window_at(update, at, index.window)
  index.slide_to(window_start, window_end)
  var candidate = index.last_like(update.new_image[at..])
  for _ in 0..max_candidates {
    source = candidate else return true
    if source < window_start { return true }
    if is_long_enough(best) { break }
    keep_better(edit best, match_at(update, at, source))
    candidate = index.previous(source)
  }

  false
}

// An index offers the places furthest ahead first, so in a large window that's full of repeats it
// never gets to the near ones. This looks through all of those for a longer match.
fn search_nearby(edit best: Match?, update: Update, at: Size) {
  require at < update.new_image.size

  claim if is_sound_at(old best, update, at) { is_sound_at(best, update, at) }

  (start, end) = window_at(update, at, min(update.window, nearby_window))
  var source = start, longest = best?.length else short_key - 1
  while source < end {
    longer = update.new_image.slice(at, at + longest + 1) else break
    unsearched = update.old_image[source..].first_items(end - source + longest)
    source += unsearched.find_bytes(longer) else break
    found = match_at(update, at, source) else panic("the bytes that were found don't match")
    keep_better(edit best, found)
    longest = found.length
    source += 1
  }
}

fn is_long_enough(found: Match?) -> Bool { (found?.length else 0) >= long_enough }

fn keep_better(edit best: Match?, other: Match?) {
  if saving_of(other) > saving_of(best) { best = other }
}

// Returns the range of old positions that a window of this size holds while `at` is written.
fn window_at(update: Update, at: Size, window: Size) -> (Size, Size) {
  behind = window / 2
  (max(at - behind, 0), min(at + window - behind, update.old_image.size))
}

// Every match is made here, so no hint can lead to a wrong one.
fn match_at(update: Update, at: Size, source: Int) -> Match? {
  require at < update.new_image.size

  claim is_sound_at(result, update, at)

  (window_start, window_end) = window_at(update, at, update.window)
  if source < window_start or source >= window_end { return none }
  shared = update.new_image[at..].common_prefix(update.old_image[source..])
  Match { at, length: try Length.of(shared.size), shift: source - at }
}
