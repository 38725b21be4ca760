// Decides how many passes a patch makes.
import ./aligner { Piece }
import ./format
import ./framing { ChunkSize, PassCount }
import ./mover { Mover, Plan }
import ./packer { Packer }
import ./padding { Run }
import ./reach { Reach }
import ./seeds { Seeds }
import ./update { Update }

// About what a pass costs, for its header and a chunk of copies.
const pass_cost = 100

// Returns the plan with the smallest patch, of a few that it tries. A tie goes to fewer passes.
pub fn plan(update: Update, chunk_size: ChunkSize, max_passes: PassCount) -> Plan {
  claim result.pass_count <= max_passes

  if max_passes == 1 { return Plan {} }
  pieces = aligner.align(update, Reach.of(update.window, max_passes))
  all_runs = padding.long_runs(update.new_image, update.window)
  runs = aligner.new_padding(update, pieces, all_runs)
  counts = counts_to_try(update, pieces, runs, max_passes)

  // If one pass reaches everything, more are only for seeds, and never for just one short block.
  if counts.is_empty() and (runs.is_empty() or adds_one_short_block(update, pieces)) {
    return Plan {}
  }

  var tries = counts.map(pass_count => {
    reach = Reach.of(update.window, pass_count)
    Plan { pass_count, pieces: pieces.filter(piece => reach.has(piece.shift)) }
  })

  var sizes = tries.map(it => patch_size(update, chunk_size, it))

  // Seeds only add to the cost of padding that has more of it nearby, so they're just more tries.
  moves = if sizes.find_min_by(size => size) is some(best) {
    copy tries[best]
  } else {
    Plan { pieces }
  }

  with_seeds = plans_with_seeds(update, moves, all_runs, max_passes)
  sizes.append(with_seeds.map(it => patch_size(update, chunk_size, it)))
  tries.append(with_seeds)

  chosen = sizes.find_min_by(size => size) else return Plan {}
  if sizes[chosen] < pass_size(update, chunk_size) { tries[chosen] } else { Plan {} }
}

// Returns plans that make these moves, and make the new padding from seeds.
fn plans_with_seeds(update: Update, moves: Plan, runs: [Run], max_passes: PassCount) -> List<Plan> {
  require max_passes >= max(moves.pass_count, 2)

  claim every it in result { it.pass_count <= max_passes }

  seeded = aligner.new_padding(update, moves.pieces, runs)
  if seeded.is_empty() { return [] }
  planted = Plan { ..moves, pass_count: max(moves.pass_count, 2), seeds: Seeds { runs: seeded } }

  // Growing the seeds takes more passes than reach, which one block never does.
  longer = moves.pass_count + seeds.growing_passes
  if longer > max_passes
      or not seeds.is_worth_growing(seeded, update.window, planted.pass_count)
      or aligner.around_one_block(update) is not none {
    return [planted]
  }

  [planted, Plan { ..planted, pass_count: longer, seeds: Seeds { runs: seeded, kind: :growing } }]
}

// Whether the new image is the start of the old one, with one block added that one pass reaches.
fn adds_one_short_block(update: Update, pieces: [Piece]) -> Bool {
  kept = pieces.sum(piece => piece.length)
  old_end = pieces.last().map(last => last.end() + last.shift) else 0
  pieces.size <= 2
    and kept == old_end
    and 0 < update.new_image.size - kept <= Reach.of(update.window, 1).behind
    and pieces.all(piece => piece.keeps(update, piece.at, piece.end()))
}

// Only a count that's the fewest to reach something is worth a try. The last few bytes may not pay
// for their passes, so one try is the count that seems to save most. The other reaches everything,
// since a short piece of padding can save much more than its size.
fn counts_to_try(
  update: Update,
  pieces: [Piece],
  runs: [Run],
  max_passes: PassCount,
) -> List<PassCount> {
  claim every count in result { count <= max_passes }

  var tries = List<(PassCount, Int)>(), reached = reached_by(update, pieces, runs, 1)
  for count in 2..=max_passes {
    invariant every it in tries { it.0 <= max_passes }

    more = reached_by(update, pieces, runs, count)
    if more > reached { tries.push((count, more - count * pass_cost)) }
    reached = more
  }

  likeliest = tries.max_by(((count, saving)) => (saving, -count)) else return []
  var counts = [likeliest.0, tries[tries.size - 1].0].list()
  counts.dedup()
  counts
}

fn reached_by(update: Update, pieces: [Piece], runs: [Run], pass_count: PassCount) -> Int {
  reach = Reach.of(update.window, pass_count)
  moved = pieces.sum(piece => if reach.has(piece.shift) { piece.matched } else { 0 })

  // A pass can only copy padding as far beyond the end of its old image as the window reaches.
  old_end = update.old_image.size
  moved + runs.sum(run => max(min(run.end(), old_end + reach.behind) - max(run.at, old_end), 0))
}

// The size of the file that maker.stet makes from a plan of several passes.
fn patch_size(update: Update, chunk_size: ChunkSize, plan: Plan) -> Size {
  var mover = Mover.new(update, plan), size = format.opening_size + framing.overhead
  while mover.next_pass() is some(pass) { size += pass_size(pass, chunk_size) }
  size
}

fn pass_size(pass: Update, chunk_size: ChunkSize) -> Size {
  room = chunk_size - framing.overhead
  var size = format.header_size + format.header_size.ceil_div(room) * framing.overhead
  var packer = Packer.new(pass)
  while packer.next_payload(room) is some(payload) { size += payload.size + framing.overhead }
  size
}
