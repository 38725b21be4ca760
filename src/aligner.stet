// Lines the new image up with the old one. Passes can only slide code along, so this looks for the
// most that the images share in the same order. Its answers are only hints.
import ./padding { Run }
import ./reach { Reach }
import ./scanner
import ./update { Update }

// Short keys find code whose addresses have changed. In padding and tables they match almost
// anywhere, and it takes long ones to tell the places apart.
const key_sizes = [8, 32, 128, 512, 2048, 8192, 32768]

// The new image is lined up in cells of this size, each by its first byte.
const cell_size = 8

// The new image's bytes from `at` on come from the old image's from `at + shift` on. Some of them
// may have changed, and about `matched` haven't.
pub data Piece { at: Size, length: Size, shift: Int, matched: Size }

pub fn Piece.end(self) -> Int { @at + @length }

// Whether the piece brings these bytes of the new image unchanged.
pub fn Piece.keeps(self, update: Update, start: Size, end: Size) -> Bool {
  @at <= start
    and end <= @end()
    and update.old_image[start + @shift..].starts_with(update.new_image[start..end])
}

// The pieces are in order in both images, and don't overlap in either.
pub fn align(update: Update, reach: Reach) -> List<Piece> {
  if around_one_block(update) is some(sides) and sides.all(it => reach.has(it.shift)) {
    return sides
  }

  var chain = longest_chain(update, reach), pieces = List<Piece>()
  straighten(edit chain, update)
  for link in chain {
    at = Int(link.at)
    if edit pieces.last() is some(last) and last.shift == link.source - at {
      last.length = at + 1 - last.at
      last.matched += cell_size
    } else {
      pieces.push(Piece { at, length: 1, shift: link.source - at, matched: cell_size })
    }
  }

  widen(edit pieces, update)
  pieces
}

// Returns what's on each side of a block, if adding or removing that is the only change. Beside
// padding or equal records, a search could find many other ways to line them up.
pub fn around_one_block(update: Update) -> List<Piece>? {
  (old_image, new_image) = (update.old_image, update.new_image)
  before = new_image.common_prefix(old_image).size
  after = new_image[before..].common_suffix(old_image[before..]).size
  if before + after < min(old_image.size, new_image.size) { return none }

  shift = old_image.size - new_image.size
  [
    Piece { at: 0, length: before, shift: 0, matched: before },
    Piece { at: new_image.size - after, length: after, shift, matched: after },
  ].filter(piece => piece.length > 0)
}

// Returns those of the new image's runs that no piece brings with it.
pub fn new_padding(update: Update, pieces: [Piece], runs: [Run]) -> List<Run> {
  runs.filter(run => {
    piece = pieces.get(pieces.partition_point(it => it.at <= run.at) - 1) else return true
    not piece.keeps(update, run.at, run.end())
  })
}

// A cell, where it may come from, and the link before it in its chain.
data Link { at: u32, source: u32, previous: u32? }

// The last link of a chain, and that link's source.
data Tip { link: u32, source: u32 }

// Returns as many cells as can have sources that are in order. This is patience sorting: `tips[n]`
// ends the chain of n + 1 links that has used up the least of the old image.
fn longest_chain(update: Update, reach: Reach) -> List<Link> {
  scans = key_sizes.map(key_size => scanner.scan(update, reach, key_size))
  words = padding.Words.new(update.new_image, update.window)
  var links = List<Link>(), tips = List<Tip>()
  for at in 0..update.new_image.size by cell_size {
    // A word over and over fits in many places, and mustn't push code out of the chain. `widen`
    // takes it in. Padding of longer records is lined up cell by cell.
    if words.carry_on_through(at, cell_size) { continue }

    sources = scans.flat_map(matches => {
      first = matches.partition_point(found => found.at + found.length <= at)
      end = matches.partition_point(found => found.at <= at)
      matches[first..end].map(found => u32(at + found.shift))
    })

    // The last source goes first, so that no chain gets the same cell twice.
    for source in reverse sources.sorted() {
      size = tips.partition_point(tip => Int(tip.source) + cell_size <= source)
      tip = Tip { link: u32(links.size), source }
      if size == tips.size {
        tips.push(tip)
      } else if source < tips[size].source {
        tips[size] = tip
      } else {
        continue
      }

      links.push(Link { at: u32(at), source, previous: tips.get(size - 1)?.link })
    }
  }

  var chain = List<Link>(), next = tips.last()?.link
  while next is some(link) {
    chain.push(links[link])
    next = links[link].previous
  }

  chain.reverse()
  chain
}

// Where bytes repeat, many chains are as long as the longest, and the one that's found takes the
// earliest sources. That would ask for moves that nothing needs, so this gives each cell the shift
// of the one after it, if it matches as far there. The sources only go up, so they stay in order.
fn straighten(edit chain: [Link], update: Update) {
  for number in reverse 1..chain.size {
    (link, next) = (chain[number - 1], chain[number])
    source = Int(next.source) - (next.at - link.at)
    if source <= link.source { continue }
    shared = update.new_image[link.at..next.at].common_prefix(update.old_image[link.source..])
    if update.old_image[source..].starts_with(shared) { chain[number - 1].source = u32(source) }
  }
}

// Gives the pieces the bytes on each side of them that still match, so that what's left between two
// of them is just what was added or removed.
fn widen(edit pieces: [Piece], update: Update) {
  for number in 0..=pieces.size {
    (before, after) = (pieces.get(number - 1), pieces.get(number))
    var added = update.new_image[(before?.end() else 0)..(after?.at else update.new_image.size)]
    old_start = before.map(it => it.end() + it.shift) else 0
    old_end = after.map(it => it.at + it.shift) else update.old_image.size
    var removed = update.old_image[old_start..old_end]

    if number > 0 {
      size = added.common_prefix(removed).size
      pieces[number - 1].length += size
      pieces[number - 1].matched += size
      (added, removed) = (added[size..], removed[size..])
    }

    if number < pieces.size {
      size = added.common_suffix(removed).size
      pieces[number].at -= size
      pieces[number].length += size
      pieces[number].matched += size
    }
  }
}
