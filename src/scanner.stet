// Finds parts of the new image in the old one, however far outside the window they are. Its answers
// are only hints.
import ./matcher { Match }
import ./reach { Reach }
import ./update { Update }

// How many places that begin alike are tried on each side of the expected one.
const max_neighbors = 4

const hash_base = 0x9e37_79b9_7f4a_7c15

// Returns matches of at least `key_size` bytes, in the new image's order. They don't overlap there,
// except that bytes which the old image has in several places get a match for each.
pub fn scan(update: Update, reach: Reach, key_size: Size) -> List<Match> {
  require key_size > 0

  places = Places.new(update.old_image, key_size)
  var matches = List<Match>(), matched_to = 0, shift = 0, left_off = 0
  for_each_key(update.new_image, key_size, (at, hash) => {
    if at < matched_to { return }

    // The old image usually carries on near where it left off, after as many bytes as have changed.
    // If they were added instead, it carries on at once, and a table matches further from there.
    var longest = longest_matches(update, reach, at, places.around(hash, at + shift), key_size)
    min_length = longest.first().map(found => found.length + 1) else key_size
    further = longest_matches(update, reach, at, places.around(hash, left_off), min_length)
    if not further.is_empty() { longest = further }
    nearest = longest.min_by(found => (found.shift - shift).abs()) else return
    matched_to = at + nearest.length

    // Places that overlap the nearest are just more of the same padding.
    matches.push(nearest)
    matches.append(longest.filter(found => (found.shift - nearest.shift).abs() >= key_size))

    // A short match may be chance, and mustn't lead the search astray.
    if nearest.length >= 2 * key_size {
      (shift, left_off) = (nearest.shift, matched_to + nearest.shift)
    }
  })

  matches
}

fn longest_matches(
  update: Update,
  reach: Reach,
  at: Size,
  sources: [u32],
  min_length: Size,
) -> List<Match> {
  var longest = List<Match>(), longest_length = min_length
  for source in sources {
    if not reach.has(source - at) { continue }
    length = update.new_image[at..].common_prefix(update.old_image[source..]).size
    if length > longest_length {
      longest.clear()
      longest_length = length
    }

    if length == longest_length { longest.push(Match { at, length, shift: source - at }) }
  }

  longest
}

// Passes on each position that has `key_size` bytes from it on, with a rolling hash of those bytes.
fn for_each_key(image: [u8], key_size: Size, visit: fn(Size, u64)) {
  var first_weight = u64(1), hash = u64(0)
  for _ in 0..key_size { first_weight = first_weight *% hash_base }
  for end, byte in image {
    hash = (hash +% u64(byte)) *% hash_base
    at = Size.of(end + 1 - key_size) else continue
    visit(at, hash)
    hash = hash -% u64(image[at]) *% first_weight
  }
}

// `sources` has the old image's positions, in buckets by their keys' hashes, and in order within a
// bucket. `ends` has where each bucket ends in that list.
type Places { bucket_bits: Size, ends: List<u32>, sources: List<u32> }

fn Places.new(image: [u8], key_size: Size) -> Places {
  bucket_bits = max((image.size / 2).bit_width(), 1)
  var ends = List.filled(1 << bucket_bits, u32(0)), total = u32(0)
  for_each_key(image, key_size, (_, hash) => ends[bucket_of(hash, bucket_bits)] += 1)

  // Each bucket starts out empty, with room after it for as many as were counted.
  for edit end in ends { total += replace(edit end, total) }
  var sources = List.filled(total, u32(0))
  for_each_key(image, key_size, (at, hash) => {
    edit end = ends[bucket_of(hash, bucket_bits)]
    sources[end] = u32(at)
    end += 1
  })

  Places { bucket_bits, ends, sources }
}

fn bucket_of(hash: u64, bits: Size) -> Size { Int(hash >> (64 - bits)) }

// Returns the few positions around `expected` whose keys may have this hash.
fn Places.around(self, hash: u64, expected: Int) -> [u32] {
  bucket = bucket_of(hash, @bucket_bits)
  alike = @sources[if bucket == 0 { 0 } else { @ends[bucket - 1] }..@ends[bucket]]
  middle = alike.partition_point(source => source < expected)
  alike[max(middle - max_neighbors, 0)..min(middle + max_neighbors, alike.size)]
}
