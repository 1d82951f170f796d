// Shuffles the pieces of a knot among its gaps. It starts from the saved book and only ever moves
// to another possible one, so it can stop whenever its effort runs out.
import random { Rng }
import ../share/book { Book }
import ../share/effort { Effort }
import ../share/leaf_graph { LeafGraph }
import ../share/link { LeafId, Link }
import ../share/packing { Pieces, Stage, Window }
import ../share/puzzle { Puzzle }

// The most looks that are spent on one download.
pub const limit = 30_000_000

// Returns the folios of the links' leaves. The links have to be a knot, and `saved` has to obey
// them.
pub fn shuffle(
  links: [Link],
  saved: Book,
  edit lots: Rng,
  edit effort: Effort,
) -> Map<LeafId, Int> {
  var knot = LeafGraph()
  for link in links { knot.add(link) }
  puzzle = effort.within(limit, (edit part) => Puzzle.of(knot, edit part))
    else return Map.of(knot.leaves.keys(), leaf => (leaf, saved.folios[leaf]))

  // It lifts all the pieces out and packs them again. If that takes too long, it lifts half at a
  // time.
  var starts = puzzle.starts_in(saved), batches = Deque<List<Size>>()
  batches.push_back(lots.sample(starts.keys(), starts.size))
  while effort.left > 0 and batches.pop_front() is some(lifted) {
    stint = least_stint + looks_to_move * lifted.size * (links.size + knot.leaves.size)
    match effort.within(
      stint,
      (edit part) => repack(puzzle, starts, Set.of(lifted), edit lots, edit part),
    ) {
      some(moved) => for piece, start in moved { starts[piece] = start }
      none => if lifted.size > 1 {
        for half in lifted.chunks(lifted.size.ceil_div(2)) { batches.push_back(half) }
      }
    }
  }

  puzzle.folios(starts)
}

const least_stint = 300_000

// Moving a piece with no setback is fewer than this many looks at each leaf and link.
const looks_to_move = 8

fn repack(
  puzzle: Puzzle,
  starts: Map<Size, Int>,
  lifted: Set<Size>,
  edit lots: Rng,
  edit effort: Effort,
) -> Map<Size, Int>? {
  var stage = puzzle.opening
  for piece, start in starts {
    if lifted.has(piece) { continue }
    effort.spend(stage.taken.size + puzzle.pieces.ties.size)
    stage = puzzle.pieces.placing(stage, piece, start)
  }

  puzzle.pieces.pack(stage, edit effort, wishes: draw_wishes(puzzle.pieces, stage, edit lots))
}

// Draws a start for each waiting piece, with no thought for room.
fn draw_wishes(pieces: Pieces, stage: Stage, edit lots: Rng) -> Map<Size, Int> {
  var wishes = Map<Size, Int>()
  for piece, window in stage.windows {
    wishes[piece] = draw_start(window else continue, stage.taken, edit lots)
  }

  // Otherwise a sequence of pieces would bunch up behind whichever of them drew the latest.
  orders = pieces.ties.filter(it => it.least > 0 and wishes.has(it.from) and wishes.has(it.to))
  while orders.any(it => wishes[it.from] > wishes[it.to]) {
    for tie in orders {
      (first, second) = (wishes[tie.from], wishes[tie.to])
      wishes[tie.from] = min(first, second)
      wishes[tie.to] = max(first, second)
    }
  }

  wishes
}

// Each gap is as likely as any other, however wide they are.
fn draw_start(window: Window, taken: [Int], edit lots: Rng) -> Int {
  walls = [window.earliest - 1]
    + taken.filter(it => window.earliest <= it <= window.latest)
    + [window.latest + 1]
  gaps = List
    .filled_by(walls.size - 1, i => (walls[i] + 1, walls[i + 1] - 1))
    .filter(gap => gap.0 <= gap.1)
  (first, last) = lots.choice(gaps) else panic("the piece was in one of them")
  lots.between(first, last)
}
