// Claims for tests of the reasoning to work on. models.tests has the slow models, and
// src/fixtures.tests has the helpers for scenes.
import sim
import ./accepted { Accepted }
import ./book { Book }
import ./link { Distance, LeafId, Link }
import ./placing { Placing }
import ./trial { Trial }

// ## Writing claims down

// The earlier leaf, the later one, and how far apart they are.
pub type LinkRow = (LeafId, LeafId, Distance?)

pub const somewhere: Distance? = none

// Numbers the links from 1.
pub fn numbered(rows: [LinkRow]) -> List<Link> {
  List.filled_by(rows.size, i => Link {
    id: i + 1,
    earlier: rows[i].0,
    later: rows[i].1,
    distance: rows[i].2,
  })
}

// The rows have to be distances.
pub fn placed(rows: [LinkRow]) -> Placing {
  Placing.of(numbered(rows)) else panic("the test's links contradict each other")
}

pub fn accepting(rows: [LinkRow]) -> Accepted {
  var accepted = Accepted([], Book {})
  for link in numbered(rows) {
    accepted = adding(accepted, link) else panic("#{link.id} isn't acceptable")
  }

  accepted
}

// Returns the claims with this one too, or none if it isn't acceptable.
pub fn adding(accepted: Accepted, link: Link) -> Accepted? {
  trial = Trial.of(accepted, link)
  if trial.finding.is_acceptable() { accepted.plus(link, trial.book) } else { none }
}

// Leaf 1 is at the first of these folios, and so on.
pub fn bound_at(folios: [Int]) -> Book {
  var book = Book {}
  for i, folio in folios { book.folios[i + 1] = folio }
  book
}

// ## Leaves in gaps

// A run from leaf 1 on that has these gaps, and then pieces of these many joined leaves. Each is
// put after the run's first leaf, and then before its last.
pub fn between_ends(gaps: [Int], sizes: [Int]) -> List<LinkRow> {
  var rows: List<LinkRow> = List.filled_by(gaps.size, i => (i + 1, i + 2, Distance.of(gaps[i] + 1)))
  var first = gaps.size + 2
  for size in sizes {
    last = first + size - 1
    for leaf in first..last { rows.push((leaf, leaf + 1, 1)) }
    rows.extend([(1, first, somewhere), (last, gaps.size + 1, somewhere)])
    first += size
  }

  rows
}

// Leaves 1 and 2 have a gap of twenty, and the ten pairs after them are each another distance
// apart. The last pair, which ends with leaf 22, comes after leaf 1. It can't come before leaf 2 as
// the others do, though there are enough positions, and only trying every way shows that.
pub fn unlike_pairs() -> List<LinkRow> {
  var rows: List<LinkRow> = [(1, 2, 21)]
  for pair in 1..=10 {
    first = 2 * pair + 1
    rows.extend([(first, first + 1, Distance.of(pair)), (1, first, somewhere)])
    if pair < 10 { rows.push((first + 1, 2, somewhere)) }
  }

  rows
}

// ## Drawn claims

// With so few leaves and such short distances, random links often meet, agree and clash.
pub type SmallLeaf = Int where 1 <= it <= 7
pub type SmallDistance = Int where 1 <= it <= 3
pub data SmallLink { earlier: SmallLeaf, later: SmallLeaf, distance: SmallDistance }

pub fn as_links(drawn: [SmallLink]) -> List<Link> {
  numbered(drawn.map(it => (it.earlier, it.later, it.distance)))
}

// Leaves 1 and 2 are some way apart, and most of the others lie between them. So these often run
// out of room, which links that are drawn evenly seldom do.
pub fn any_tight_links() -> List<Link> {
  leaf_count = 4 + Sim.below(4)
  var rows: List<LinkRow> = [(1, 2, Distance.of(leaf_count - 2 + Sim.below(3)))]
  for leaf in 3..=leaf_count {
    if Sim.below(6) > 0 { rows.push((1, leaf, somewhere)) }
    if Sim.below(6) > 0 { rows.push((leaf, 2, somewhere)) }
  }

  for _ in 0..2 + Sim.below(6) {
    earlier = Sim.below(leaf_count)
    later = (earlier + 1 + Sim.below(leaf_count - 1)) % leaf_count
    rows.push((earlier + 1, later + 1, Distance.of(Sim.below(4))))
  }

  numbered(List.filled_by(rows.size, _ => rows.swap_remove(Sim.below(rows.size))))
}

// Claims about leaves 1 to 7, which may be crowded into a gap or scattered.
pub fn any_accepted() -> Accepted {
  var accepted = accepting([])
  odds = 1 + Sim.below(4)
  for link in any_tight_links() {
    if Sim.below(4) < odds { accepted = adding(accepted, link) else accepted }
  }

  accepted
}
