// Decides how many passes a patch makes.
import ./aligner { Piece }
import ./format
import ./framing { ChunkSize, PassCount }
import ./mover { Mover, Plan }
import ./packer { Packer }
import ./padding { Run }
import ./scanner { Reach }
import ./update { Update }

// About what a pass costs, for its header and a chunk of copies.
const pass_cost = 100

// Returns the plan with the smallest patch, of a few that it tries. A tie goes to fewer passes.
pub fn plan(update: Update, chunk_size: ChunkSize, max_passes: PassCount) -> Plan {
  claim result.pass_count <= max_passes

  if max_passes == 1 { return Plan {} }
  pieces = aligner.align(update, Reach.of(update.window, max_passes))
  runs = padding.added(update, pieces)
  var counts = counts_to_try(update, pieces, runs, max_passes)

  // If one pass reaches everything, a second is only for seeds, and never for just one short block.
  is_only_for_seeds = counts.is_empty()
  if is_only_for_seeds {
    if runs.is_empty() or adds_one_short_block(update, pieces) { return Plan {} }
    counts.push(2)
  }

  tries = counts.map(pass_count => {
    reach = Reach.of(update.window, pass_count)
    Plan { pass_count, pieces: pieces.filter(piece => reach.has(piece.shift)) }
  })

  sizes = tries.map(it => patch_size(update, chunk_size, it))
  chosen = sizes.find_min_by(size => size) else return Plan {}
  var best = copy tries[chosen], best_size = sizes[chosen]

  // Seeds only add to the cost of padding that has more of it nearby.
  with_seeds = Plan { ..best, seeded: padding.added(update, best.pieces) }
  if not with_seeds.seeded.is_empty() {
    size = patch_size(update, chunk_size, with_seeds)
    if size < best_size { (best, best_size) = (with_seeds, size) }
  }

  if is_only_for_seeds and best.seeded.is_empty() { return Plan {} }
  if best_size < pass_size(update, chunk_size) { best } else { Plan {} }
}

// Whether the new image is the start of the old one, with one block added that one pass reaches.
fn adds_one_short_block(update: Update, pieces: [Piece]) -> Bool {
  kept = pieces.sum(piece => piece.length)
  old_end = pieces.last().map(last => last.end() + last.shift) else 0
  pieces.size <= 2
    and kept == old_end
    and 0 < update.new_image.size - kept <= Reach.of(update.window, 1).behind
}

// Only a count that's the fewest to reach something is worth a try. The last few bytes may not pay
// for their passes, so one try is the count that seems to save most. The other reaches everything,
// since a short piece of padding can save much more than its size.
fn counts_to_try(
  update: Update,
  pieces: [Piece],
  runs: [Run],
  max_passes: PassCount,
) -> List<PassCount> {
  claim every count in result { count <= max_passes }

  var tries = List<(PassCount, Int)>(), reached = reached_by(update, pieces, runs, 1)
  for count in 2..=max_passes {
    invariant every it in tries { it.0 <= max_passes }

    more = reached_by(update, pieces, runs, count)
    if more > reached { tries.push((count, more - count * pass_cost)) }
    reached = more
  }

  likeliest = tries.max_by(((count, saving)) => (saving, -count)) else return []
  var counts = [likeliest.0, tries[tries.size - 1].0].list()
  counts.dedup()
  counts
}

fn reached_by(update: Update, pieces: [Piece], runs: [Run], pass_count: PassCount) -> Int {
  reach = Reach.of(update.window, pass_count)
  moved = pieces.sum(piece => if reach.has(piece.shift) { piece.matched } else { 0 })

  // A pass can only copy padding as far beyond the end of its old image as the window reaches.
  old_end = update.old_image.size
  moved + runs.sum(run => max(min(run.end(), old_end + reach.behind) - max(run.at, old_end), 0))
}

// The size of the file that maker.stet makes from a plan of several passes.
fn patch_size(update: Update, chunk_size: ChunkSize, plan: Plan) -> Size {
  var mover = Mover.new(update, plan), size = format.opening_size + framing.overhead
  while mover.next_pass() is some(pass) { size += pass_size(pass, chunk_size) }
  size
}

fn pass_size(pass: Update, chunk_size: ChunkSize) -> Size {
  room = chunk_size - framing.overhead
  var size = format.header_size + format.header_size.ceil_div(room) * framing.overhead
  var packer = Packer.new(pass)
  while packer.next_payload(room) is some(payload) { size += payload.size + framing.overhead }
  size
}
