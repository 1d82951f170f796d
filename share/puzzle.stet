// Sets a knot out as pieces to pack, and reads the answer back as folios.
import ./effort { Effort }
import ./graph { Graph }
import ./impasse { Impasse, bounds }
import ./link { LeafId, Link }
import ./packing { Pieces, Stage, Tie, Window }
import ./placing { Placing }
import ./room
import ./runs
import ./runs { Run }

// Positions are counted from the first leaf of the widest run, which `opening` has already placed.
pub type Puzzle {
  links: Set<Link>,
  pub readonly runs: List<Run>,
  pub readonly pieces: Pieces,
  pub readonly opening: Stage,
}

// Returns none if the knot's distances contradict each other.
pub fn Puzzle.of(knot: Graph, edit effort: Effort) -> Puzzle? {
  effort.spend(knot.leaves.size * (steps_to_set_out + knot.leaves.size / 4))
  placing = try Placing.of(knot.links.filter(it => it.is_distance()))
  found = runs.all(placing, knot.leaves.keys())
  widest = try found.find_max_by(run => run.spots.size + run.missing())
  anchor = found[widest].first()
  (outward, inward) = room.steps_around(
    knot,
    knot.node(anchor),
    found.map(run => knot.node(run.first())),
    edit effort,
  )
  var links = Set.of(knot.links)
  earliest = bounds(edit links, anchor, outward, true)
  latest = bounds(edit links, anchor, inward, false)
  windows =
    found.map(run => some(Window { earliest: earliest[run.first()], latest: latest[run.first()] }))

  // The windows already allow for the widest run's ties.
  ties = ties_between(found, knot.links).filter(it => it.from != widest and it.to != widest)
  pieces = Pieces {
    shapes: found.map(run => run.spots.map(spot => spot.offset)),
    ties: ties.sorted_by(tie => earliest[found[tie.from].first()]),
  }

  Puzzle { links, runs: found, opening: pieces.placing(Stage { windows }, widest, 0), pieces }
}

// Finding a leaf's run and its window are about this many looks at it, besides those at other
// leaves.
const steps_to_set_out = 20

fn ties_between(pieces: [Run], links: [Link]) -> List<Tie> {
  var homes = Map<LeafId, (Size, Int)>(), ties = List<Tie>()
  for piece, run in pieces {
    for spot in run.spots { homes[spot.leaf] = (piece, spot.offset) }
  }

  for link in links {
    ((from, earlier), (to, later)) = (homes[link.earlier], homes[link.later])
    if from != to { ties.push(Tie { from, to, least: earlier + 1 - later }) }
  }

  ties
}

pub type Solution = folios(Map<LeafId, Int>) | stuck(Impasse)

pub fn Puzzle.solve(self, edit effort: Effort) -> Solution {
  if @pieces.pack(@opening, edit effort) is some(starts) { return :folios(@folios(starts)) }
  :stuck(Impasse.collision(@links, @runs.flat_map(run => run.spots.map(spot => spot.leaf))))
}

// `starts` has every piece but the widest.
pub fn Puzzle.folios(self, starts: Map<Size, Int>) -> Map<LeafId, Int> {
  var folios = Map<LeafId, Int>()
  for piece, run in @runs {
    start = if @opening.windows[piece] is none { 0 } else { starts[piece] }
    for spot in run.spots { folios[spot.leaf] = start + spot.offset }
  }

  folios
}
