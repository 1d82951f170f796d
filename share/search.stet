// Looks for a book that obeys one more link, starting from a book that obeys the rest.
//
// Most leaves can simply be moved out of the way. The search is only over the link's knot, which is
// the leaves that arrows lead both to and from it. The others go before or after the whole knot.
import ./book { Book }
import ./effort { Effort }
import ./guessing { Guesser }
import ./impasse { Answer }
import ./leaf_graph { LeafGraph, looks_to_draw, reach }
import ./link { LeafId, Link }
import ./puzzle { Puzzle }
import ./room
import ./room { Counter }

// `book` has to bear out `links`, but needn't have the new link's leaves.
pub fn fit(book: Book, links: [Link], link: Link, edit effort: Effort) -> Answer<UnboundBook> {
  effort.spend(looks_to_draw * links.size)
  var whole = LeafGraph()
  for it in links { whole.add(it) }
  whole.add(link)

  var parts = List.filled(whole.leaves.size, Part.before)
  for node in reach(whole.ahead, whole.node(link.later)) { parts[node] = :after }
  var knot = LeafGraph()
  for node in reach(whole.behind, whole.node(link.earlier)) {
    if parts[node] is not :after { continue }
    parts[node] = :within
    _ = knot.include(whole.leaves.key_at(node))
  }

  // A leaf that's new has no links yet, so it can start before all the others.
  known = whole.leaves.map(leaf => book.folios.get(leaf))
  front = (known.filter_map(folio => folio).min() else 0) - 1
  var folios = known.map(folio => folio else front)
  if not knot.leaves.is_empty() {
    for it in links {
      if knot.leaves.has(it.earlier) and knot.leaves.has(it.later) { knot.add(it) }
    }

    nodes = knot.leaves.map(leaf => whole.node(leaf))
    match settle(knot, nodes.map(node => folios[node]), link, edit effort) {
      :found(settled) => for i, node in nodes { folios[node] = settled[i] }
      :stuck(impasse) => return :stuck(impasse)
    }
  }

  :found(UnboundBook { whole, parts, folios })
}

// ## The book that was found

type Part = before | within | after

// Each part's folios are counted by themselves.
pub type UnboundBook { whole: LeafGraph, parts: List<Part>, folios: List<Int> }

// Binds the parts end to end. It closes each gap that no distance reaches across, so that the
// numbers stay small however many books are made from each other.
pub fn UnboundBook.bound(self) -> Book {
  var nodes = List.filled_by(@folios.size, node => node)
  nodes.sort_by(node => (Int(@parts[node]), @folios[node]))
  var book = Book {}, last = 0, held_until = 0, shift = 0
  for node in nodes {
    if held_until <= last { shift = last + 1 - @folios[node] }
    last = @folios[node] + shift
    book.folios[@whole.leaves.key_at(node)] = last
    for arrow in @whole.ahead[node] {
      if @whole.links[arrow.link].is_distance() { held_until = max(held_until, last + arrow.least) }
    }
  }

  book
}

// ## Untangling a knot

// Adds the link to a knot whose folios obey the rest, and looks for a folio of its own for each
// leaf. Three ways of looking take turns, since each is quick where the others are slow: packing
// whole pieces, counting the room in gaps, and guessing at pairs of leaves. A turn gives none if it
// settles nothing.
fn settle(
  take knot: LeafGraph,
  take folios: List<Int>,
  link: Link,
  edit effort: Effort,
) -> Answer<List<Int>> {
  var guesser = Guesser(knot, folios)
  if guesser.impose(link, edit effort) is some(circle) { return :stuck(circle) }

  unguessed = copy guesser.knot
  var packer = Packer(link, unguessed, effort), counter = Counter(unguessed)
  loop {
    effort.spend(guesser.looks_per_round())
    if take packer.take_turn(unguessed, guesser, edit effort) is some(answer) { return answer }

    // Unlike packing, these two may only be stuck because of a guess.
    var so_far = counter.take_turn(unguessed, guesser.knot, edit effort)
    if so_far is none { so_far = guesser.take_turn(edit effort) }
    match take so_far {
      none => {}
      some(:found(settled)) => return :found(settled)
      some(:stuck(dead_end)) => {
        if guesser.back_out(dead_end, edit effort) is some(impasse) { return :stuck(impasse) }
        counter.count_again()
      }
    }
  }
}

// ## When to pack

// Some knots take very many guesses, and others are too loose to pack. So once the effort that's
// spent is past `waits_until`, packing gets a stint of it. Each stint is twice the last, and
// guessing gets as much in between.
type Packer { link: Link, stint: Int = first_stint, waits_until: Int }

// Nothing is packed until a claim has taken this many looks, which an ordinary one doesn't.
const first_stint = 200_000

// After that, each search for the same claim still guesses first, for this many looks at each link.
const looks_to_guess = 20

fn Packer.new(link: Link, knot: LeafGraph, effort: Effort) -> Packer {
  Packer { link, waits_until: max(first_stint, effort.spent + looks_to_guess * knot.links.size) }
}

fn Packer.take_turn(
  edit self,
  unguessed: LeafGraph,
  guesser: Guesser,
  edit effort: Effort,
) -> Answer<List<Int>>? {
  if effort.spent <= @waits_until { return none }
  answer =
    effort.within(@stint, (edit part) => pack(unguessed, @link, guesser.foundered_on(), edit part))
  @stint *= 2
  @waits_until = effort.spent + @stint
  answer
}

// The trouble is often among a few leaves: those near the new link, or those that guesses have
// foundered on. It's quicker to pack just those, and then there's less to pare down.
fn pack(
  knot: LeafGraph,
  link: Link,
  foundered_on: [LeafId],
  edit effort: Effort,
) -> Answer<List<Int>>? {
  whole = try Puzzle.of(knot, edit effort)
  for suspects in [whole.leaves_near(link), foundered_on] {
    if suspects.is_empty() { continue }
    part = part_around(knot, Set.of(suspects), edit effort)
    if part.links.size < knot.links.size
        and (try Puzzle.of(part, edit effort)).solve(edit effort) is :stuck(impasse) {
      return :stuck(impasse)
    }
  }

  match whole.solve(edit effort) {
    :found(folios) => :found(knot.leaves.map(leaf => folios[leaf]))
    :stuck(impasse) => :stuck(impasse)
  }
}

// A smaller knot, in which these leaves have no more room to move.
fn part_around(knot: LeafGraph, leaves: Set<LeafId>, edit effort: Effort) -> LeafGraph {
  effort.spend(looks_to_draw * knot.links.size)
  nodes = leaves.map(leaf => knot.node(leaf))
  (outward, inward) = room.legs_around(knot, nodes[0], nodes, edit effort)
  ways = Set.of((outward + inward).map(leg => leg.link))
  var part = LeafGraph()
  for it in knot.links {
    if ways.has(it) or (leaves.has(it.earlier) and leaves.has(it.later)) { part.add(it) }
  }

  part
}
