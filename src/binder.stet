// Binds the leaves into a book that the claims allow. Of the many that there may be, it picks one
// that reads well, and leaves the rest to chance.
import graph { Graph }
import random
import ../share/accepted { Accepted }
import ../share/book { Book }
import ../share/effort { Effort }
import ../share/link { LeafId }
import ../share/runs { Run }
import ./shuffling

pub fn bind(pieces: [Run], accepted: Accepted, seed: Int) -> Book {
  var lots = random.new(seed)
  shuffled = lots.sample(pieces, pieces.size)
  links = lots.sample(accepted.links, accepted.links.size)
  var holding = Map<LeafId, Int>()
  for piece, run in shuffled {
    for spot in run.spots { holding[spot.leaf] = piece }
  }

  // The first of each two pieces has to wait for the second.
  waits = links.map(it => (holding[it.later], holding[it.earlier]))

  // Any claim connects two pieces into a cluster. A knot is pieces that wait for each other, and so
  // can't go end to end. It has a higher number than the knots that it waits for.
  clusters = components(pieces.size, waits + waits.map(((waiting, awaited)) => (awaited, waiting)))
  knots = components(pieces.size, waits)
  var turns = List.filled_by(clusters.count, i => i)
  lots.shuffle(edit turns)
  inner = links
    .filter(it => knots.labels[holding[it.earlier]] == knots.labels[holding[it.later]])
    .group_by(it => Int(knots.labels[holding[it.earlier]]))

  var book = Book {}, end = 0, effort = Effort { left: shuffling.limit }
  for knot in List
      .filled_by(knots.count, i => i)
      .sorted_by(it => turns[clusters.labels[knots.members(it)[0]]]) {
    folios = if knots.members(knot) is [only] {
      Map.of(shuffled[only].spots, spot => (spot.leaf, spot.offset))
    } else {
      shuffling.shuffle(inner[knot], accepted.book, edit lots, edit effort)
    }

    shift = end + 1 - (folios.values().min() else panic("a knot has leaves"))
    for leaf, folio in folios {
      book.folios[leaf] = folio + shift
      end = max(end, folio + shift)
    }
  }

  book
}

fn components(count: Size, waits: [(Int, Int)]) -> graph.Components {
  waiting = Graph.from_edges(count, waits) else panic("only pieces wait for each other")
  waiting.strongly_connected_components()
}
