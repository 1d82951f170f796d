// Sets a knot out as pieces to pack, and reads the answer back as folios.
import ./book { Book }
import ./effort { Effort }
import ./impasse { Answer, Impasse, bounds, obeys_each }
import ./leaf_graph { LeafGraph }
import ./link { Binding, LeafId, Link, folio, is_a_book, obeys_all }
import ./packing { Pieces, Seating, Stage, Tie, Window, are_apart }
import ./placing { Placing }
import ./room
import ./runs
import ./runs { Run }

// Positions are counted from the start of the `widest` piece, which never moves. So its window is
// just 0, and `opening` has already placed it.
pub type Puzzle {
  links: Set<Link>,
  runs: List<Run>,
  widest: Size,
  windows: List<Window>,
  pub readonly pieces: Pieces,
  pub readonly opening: Stage,
}
  // No book is left out: if the pieces can't be packed, then none obeys the links.
  claim if @pieces.is_hopeless(@opening) {
    every binding: Binding { not (is_a_book(binding) and obeys_each(binding, @links)) }
  }

// Returns none if the knot's distances contradict each other.
pub fn Puzzle.of(knot: LeafGraph, edit effort: Effort) -> Puzzle? {
  effort.spend(knot.leaves.size * (looks_to_set_out + knot.leaves.size / 4))
  placing = try Placing.of(knot.links.filter(it => it.is_distance()))
  found = runs.all(placing, knot.leaves.keys())
  widest = try found.find_max_by(run => run.spots.size + run.missing())
  anchor = found[widest].first()
  starts = found.map(run => knot.node(run.first()))
  (outward, inward) = room.legs_around(knot, starts[widest], starts, edit effort)
  var links = Set.of(knot.links)
  earliest = bounds(edit links, anchor, outward, true)
  latest = bounds(edit links, anchor, inward, false)
  windows =
    found.map(run => Window { earliest: earliest[run.first()], latest: latest[run.first()] })
  unplaced = Stage { windows: windows.map(window => some(window)) }

  named = Set.of(knot.links.flat_map(it => [it.earlier, it.later]))
  if not found.all(run => run.spots.all(spot => named.has(spot.leaf))) {
    panic("links name every leaf")
  }

  // The windows already allow for the widest run's ties.
  ties = ties_between(found, knot.links).filter(it => it.from != widest and it.to != widest)
  pieces = Pieces {
    shapes: found.map(run => run.spots.map(spot => spot.offset)),
    ties: ties.sorted_by(tie => earliest[found[tie.from].first()]),
  }

  opening = pieces.placing(unplaced, widest, 0)
  prove every binding: Binding {
    if is_a_book(binding) and obeys_each(binding, links) { not pieces.is_hopeless(opening) }
  } by {
    if is_a_book(binding) and obeys_each(binding, links) {
      prove obeys_all(binding, knot.links) and obeys_all(binding, placing.links)
      prove every run in found { keeps_whole(binding, run) }
      prove every leaf in named { binding.has(leaf) }
      spec seating = Seating {
        starts: found.map(run => folio(binding, run.first()) - folio(binding, anchor)),
      }

      prove every i in 0..found.size {
        every j in 0..found.size {
          i == j
            or are_apart(pieces.shapes[i], seating.starts[i], pieces.shapes[j], seating.starts[j])
        }
      } by {
        if i != j {
          keeps_apart(binding, found[i], found[j], folio(binding, anchor))
        }
      }

      prove every tie in pieces.ties { keeps_tie(binding, found, tie) }
      prove pieces.solves(seating, unplaced)
      prove pieces.solves(seating, opening)
    }
  }

  Puzzle { links, runs: found, widest, windows, pieces, opening }
}

spec fn keeps_whole(binding: Binding, run: Run) -> Bool {
  every spot in run.spots {
    folio(binding, spot.leaf) == folio(binding, run.first()) + spot.offset
  }
}

proof fn keeps_apart(binding: Binding, run: Run, other: Run, origin: Int) {
  require is_a_book(binding) and keeps_whole(binding, run) and keeps_whole(binding, other)
  require every spot in run.spots { binding.has(spot.leaf) and not other.has(spot.leaf) }
  require every spot in other.spots { binding.has(spot.leaf) }
  claim are_apart(
    run.spots.map(spot => spot.offset),
    folio(binding, run.first()) - origin,
    other.spots.map(spot => spot.offset),
    folio(binding, other.first()) - origin,
  )
}

spec fn keeps_tie(binding: Binding, pieces: [Run], tie: Tie) -> Bool {
  pieces.get(tie.from) is some(from)
    and pieces.get(tie.to) is some(to)
    and folio(binding, to.first()) >= folio(binding, from.first()) + tie.least
}

// Finding a leaf's run and its window are about this many looks at it, besides those at other
// leaves.
const looks_to_set_out = 20

fn ties_between(pieces: [Run], links: [Link]) -> List<Tie> {
  claim every binding: Binding {
    if obeys_all(binding, links) and (every run in pieces { keeps_whole(binding, run) }) {
      every tie in result { keeps_tie(binding, pieces, tie) }
    }
  }

  homes = homes_in(pieces)
  links.filter_map(link => {
    ((from, earlier), (to, later)) = (homes[link.earlier], homes[link.later])
    if from == to { none } else { Tie { from, to, least: earlier + 1 - later } }
  })
}

// Gives each leaf's piece, and its offset there.
fn homes_in(pieces: [Run]) -> Map<LeafId, (Size, Int)> {
  claim every leaf, home in result { is_home(pieces, leaf, home) }

  var homes = Map<LeafId, (Size, Int)>()
  for piece, run in pieces {
    for spot in run.spots { homes[spot.leaf] = (piece, spot.offset) }
  }

  homes
}

spec fn is_home(pieces: [Run], leaf: LeafId, home: (Size, Int)) -> Bool {
  pieces.get(home.0) is some(run)
    and any spot in run.spots { spot.leaf == leaf and spot.offset == home.1 }
}

pub fn Puzzle.solve(self, edit effort: Effort) -> Answer<Map<LeafId, Int>> {
  if @pieces.pack(@opening, edit effort) is some(starts) { return :found(@folios(starts)) }
  :stuck(Impasse.collision(@links, @runs.flat_map(run => run.spots.map(spot => spot.leaf))))
}

// The leaves that are confined to the stretch in which the link's own two can lie.
pub fn Puzzle.leaves_near(self, link: Link) -> List<LeafId> {
  var bounded = Map<LeafId, (Int, Int)>()
  for piece, run in @runs {
    window = @windows[piece]
    for spot in run.spots {
      bounded[spot.leaf] = (window.earliest + spot.offset, window.latest + spot.offset)
    }
  }

  (first, last) = (bounded[link.earlier].0, bounded[link.later].1)
  bounded.keys().filter(leaf => first <= bounded[leaf].0 and bounded[leaf].1 <= last)
}

// Where the book has each piece that can move.
pub fn Puzzle.starts_in(self, book: Book) -> Map<Size, Int> {
  origin = book.folios[@runs[@widest].first()]
  var starts = Map<Size, Int>()
  for piece, run in @runs {
    if piece != @widest { starts[piece] = book.folios[run.first()] - origin }
  }

  starts
}

// `starts` has each piece that can move.
pub fn Puzzle.folios(self, starts: Map<Size, Int>) -> Map<LeafId, Int> {
  var folios = Map<LeafId, Int>()
  for piece, run in @runs {
    start = if piece == @widest { 0 } else { starts[piece] }
    for spot in run.spots { folios[spot.leaf] = start + spot.offset }
  }

  folios
}
