// Decides how many passes a patch makes.
import ./aligner { Piece }
import ./format
import ./framing { ChunkSize, PassCount }
import ./mover { Mover, Plan }
import ./packer { Packer }
import ./padding { Run }
import ./reach { Reach }
import ./seeds { Seeds }
import ./update { Update }

// About what a pass costs, for its header and a chunk of copies.
const pass_cost = 100

// A plan of several passes, and the size of its patch.
data Trial { plan: Plan, size: Size }

// Returns the plan with the smallest patch. It tries up to two that only slide code, then up to two
// that add seeds to the better of those, and then one pass. A tie goes to fewer passes.
pub fn plan(update: Update, chunk_size: ChunkSize, max_passes: PassCount) -> Plan {
  claim result.pass_count <= max_passes

  if max_passes == 1 { return Plan {} }
  pieces = aligner.align(update, Reach.of(update.window, max_passes))
  runs = padding.long_runs(update.new_image, update.window)

  var best: Trial? = none
  try_each(edit best, sliding_plans(update, pieces, runs, max_passes), update, chunk_size)
  sliding = best?.plan else Plan { pieces }
  try_each(edit best, seeded_plans(update, sliding, runs, max_passes), update, chunk_size)

  // One pass is only packed here if there's something to compare it with.
  several = take best else return Plan {}
  if several.size < pass_size(update, chunk_size) { several.plan } else { Plan {} }
}

// Keeps the first plan whose patch is the smallest.
fn try_each(edit best: Trial?, take plans: List<Plan>, update: Update, chunk_size: ChunkSize) {
  claim best == old best or (best is some(kept) and plans.has(kept.plan))

  for plan in take plans {
    size = patch_size(update, chunk_size, plan)
    if best is some(kept) and kept.size <= size { continue }
    best = Trial { plan, size }
  }
}

// Returns plans without seeds. There are none if more passes reach nothing that one doesn't.
fn sliding_plans(
  update: Update,
  pieces: [Piece],
  runs: [Run],
  max_passes: PassCount,
) -> List<Plan> {
  claim every it in result { it.pass_count <= max_passes }

  new_runs = aligner.new_padding(update, pieces, runs)
  counts_to_try(update, pieces, new_runs, max_passes).map(pass_count => {
    reach = Reach.of(update.window, pass_count)
    Plan { pass_count, pieces: pieces.filter(piece => reach.has(piece.shift)) }
  })
}

// Returns plans that slide the same pieces, and make the new padding from seeds. They may lose to
// the plan without, since seeds only add to the cost of padding that has more of it nearby.
//
// Users are promised that one added or removed block takes the fewest passes that reach. That's
// why seeds are left out in two places below, even where the patch would be smaller with them.
fn seeded_plans(update: Update, sliding: Plan, runs: [Run], max_passes: PassCount) -> List<Plan> {
  require max_passes >= max(sliding.pass_count, 2)

  claim every it in result { it.pass_count <= max_passes }

  new_runs = aligner.new_padding(update, sliding.pieces, runs)
  if new_runs.is_empty() { return [] }

  // Seeds are planted before the last pass, so they would turn one pass into two.
  if sliding.pass_count == 1 and adds_short_block_to_old_start(update, sliding.pieces) { return [] }
  full_size = Plan {
    ..sliding,
    pass_count: max(sliding.pass_count, 2),
    seeds: Seeds { runs: new_runs, kind: :full_size },
  }

  // Growing them always takes more passes than sliding does.
  pass_count = sliding.pass_count + seeds.growing_passes
  may_grow = pass_count <= max_passes
    and seeds.is_worth_growing(new_runs, update.window, full_size.pass_count)
    and not differs_only_by_a_block(update)
  if not may_grow { return [full_size] }

  [full_size, Plan { ..sliding, pass_count, seeds: Seeds { runs: new_runs, kind: :growing } }]
}

// The strict sense of "one block". It may be added or removed and have any size, but every other
// byte has to be in both images.
fn differs_only_by_a_block(update: Update) -> Bool { aligner.around_one_block(update) is not none }

// The other sense of "one block". It has to be added, and be no longer than one pass reaches, but
// the old image may also lose its end. That's how a short block looks in an image that's padded to
// a fixed size, and how a short fill looks in one that's cut off.
fn adds_short_block_to_old_start(update: Update, pieces: [Piece]) -> Bool {
  kept = pieces.sum(piece => piece.length)
  old_end = pieces.last().map(last => last.end() + last.shift) else 0
  pieces.size <= 2
    and kept == old_end
    and 0 < update.new_image.size - kept <= Reach.of(update.window, 1).behind
    and pieces.all(piece => piece.keeps(update, piece.at, piece.end()))
}

// Only a count that's the fewest to reach something is worth a try. The last few bytes may not pay
// for their passes, so one try is the count that seems to save most. The other reaches everything,
// since a short piece of padding can save much more than its size.
fn counts_to_try(
  update: Update,
  pieces: [Piece],
  runs: [Run],
  max_passes: PassCount,
) -> List<PassCount> {
  claim every count in result { count <= max_passes }

  var tries = List<(PassCount, Int)>(), reached = reached_by(update, pieces, runs, 1)
  for count in 2..=max_passes {
    invariant every it in tries { it.0 <= max_passes }

    more = reached_by(update, pieces, runs, count)
    if more > reached { tries.push((count, more - count * pass_cost)) }
    reached = more
  }

  likeliest = tries.max_by(((count, saving)) => (saving, -count)) else return []
  var counts = [likeliest.0, tries[tries.size - 1].0].list()
  counts.dedup()
  counts
}

fn reached_by(update: Update, pieces: [Piece], runs: [Run], pass_count: PassCount) -> Int {
  reach = Reach.of(update.window, pass_count)
  moved = pieces.sum(piece => if reach.has(piece.shift) { piece.matched } else { 0 })

  // A pass can only copy padding as far beyond the end of its old image as the window reaches.
  old_end = update.old_image.size
  moved + runs.sum(run => max(min(run.end(), old_end + reach.behind) - max(run.at, old_end), 0))
}

// The size of the file that maker.stet makes from a plan of several passes.
fn patch_size(update: Update, chunk_size: ChunkSize, plan: Plan) -> Size {
  var mover = Mover.new(update, plan), size = format.opening_size + framing.overhead
  while mover.next_pass() is some(pass) { size += pass_size(pass, chunk_size) }
  size
}

fn pass_size(pass: Update, chunk_size: ChunkSize) -> Size {
  room = chunk_size - framing.overhead
  var size = format.header_size + format.header_size.ceil_div(room) * framing.overhead
  var packer = Packer.new(pass)
  while packer.next_payload(room) is some(payload) { size += payload.size + framing.overhead }
  size
}
