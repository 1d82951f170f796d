// Looks for a book that obeys one more link, starting from a book that obeys the rest.
//
// Most leaves can simply be moved out of the way. The search is only over the link's knot, which is
// the leaves that arrows lead both to and from it. The others go before or after the whole knot.
import ./book { Book }
import ./effort { Effort }
import ./graph { Graph, Node, push_on, reach }
import ./impasse { Impasse }
import ./link { LeafId, Link }
import ./puzzle { Puzzle, Solution }
import ./room

pub type Answer = found(Layout) | stuck(Impasse)

// `book` has to bear out `links`, but needn't have the new link's leaves.
pub fn fit(book: Book, links: [Link], link: Link, edit effort: Effort) -> Answer {
  effort.spend(steps_to_draw * links.size)
  var whole = Graph()
  for it in links { whole.add(it) }
  whole.add(link)

  var parts = List.filled(whole.leaves.size, Part.before)
  for node in reach(whole.ahead, whole.node(link.later)) { parts[node] = :after }
  var knot = Graph()
  for node in reach(whole.behind, whole.node(link.earlier)) {
    if parts[node] is not :after { continue }
    parts[node] = :within
    _ = knot.include(whole.leaves.key_at(node))
  }

  // A leaf that's new has no links yet, so it can start before all the others.
  known = whole.leaves.map(leaf => book.folios.get(leaf))
  front = (known.filter_map(folio => folio).min() else 0) - 1
  var folios = known.map(folio => folio else front)
  if not knot.leaves.is_empty() {
    for it in links {
      if knot.leaves.has(it.earlier) and knot.leaves.has(it.later) { knot.add(it) }
    }

    nodes = knot.leaves.map(leaf => whole.node(leaf))
    var search = Search { knot, folios: nodes.map(node => folios[node]) }
    if search.settle(link, edit effort) is some(impasse) { return :stuck(impasse) }
    for i, node in nodes { folios[node] = search.folios[i] }
  }

  :found(Layout { whole, parts, folios })
}

// Drawing a link's arrows and finding its part of the book are about this many looks at it.
const steps_to_draw = 8

// ## The book that was found

type Part = before | within | after

// Each part's folios are counted by themselves.
pub type Layout { whole: Graph, parts: List<Part>, folios: List<Int> }

// Binds the parts end to end. It closes each gap that no distance reaches across, so that the
// numbers stay small however many books are made from each other.
pub fn Layout.book(self) -> Book {
  var nodes = List.filled_by(@folios.size, node => node)
  nodes.sort_by(node => (Int(@parts[node]), @folios[node]))
  var book = Book {}, last = 0, held_until = 0, shift = 0
  for node in nodes {
    if held_until <= last { shift = last + 1 - @folios[node] }
    last = @folios[node] + shift
    book.folios[@whole.leaves.key_at(node)] = last
    for arrow in @whole.ahead[node] {
      if @whole.links[arrow.link].is_distance() { held_until = max(held_until, last + arrow.least) }
    }
  }

  book
}

// ## Untangling a knot

// The folios obey all the knot's links, but two leaves may share one.
type Search { knot: Graph, folios: List<Int> }

// A guess at which of two leaves comes first. `refuted` is why the other way round failed, if that
// has been tried.
data Choice { guess: Link, folios_before: List<Int>, refuted: Impasse? = none }

// No claim has this number.
const guess_id = -1

// Adds the link, and then parts the leaves that collide, a pair at a time. Returns none once the
// folios are a book.
fn Search.settle(edit self, link: Link, edit effort: Effort) -> Impasse? {
  start = copy @folios
  if @impose(link, edit effort) is some(circle) { return circle }

  // The room is counted before any guess, and whenever one has had to be reversed. If that settles
  // nothing, it's the next run's turn. A run's first count leaves the guesses out, so that a crowd
  // isn't blamed on them if it would be there anyway.
  (anchors, unguessed) = (anchors_in(@knot), copy @knot)
  var turn = 0, should_count = true
  var choices = List<Choice>(), stuck: Impasse? = none

  // Some knots take very many guesses, and others are too loose to pack. So the two take turns.
  var stint = first_stint
  var guess_until = max(stint, effort.spent + steps_to_guess * @knot.links.size)
  loop {
    effort.spend(2 * @folios.size)
    if effort.spent > guess_until and stuck is none {
      match effort.within(stint, (edit part) => pack(unguessed, link, choices, edit part)) {
        some(:stuck(impasse)) => return impasse
        some(:folios(folios)) => {
          @folios = @knot.leaves.map(leaf => folios[leaf])
          return none
        }
        none => stint *= 2
      }

      guess_until = effort.spent + stint
    }

    if replace(edit should_count, false) and not anchors.is_empty() {
      counted = if turn < anchors.size { unguessed } else { @knot }
      match room.count(counted, anchors[turn % anchors.size], edit effort) {
        :crowded(impasse) => stuck = impasse
        :seated(folios) => {
          @folios = folios
          return none
        }
        :unsettled => turn += 1
      }
    }

    impasse = stuck.take() else {
      guess = try @next_guess(start)
      choices.push(Choice { guess, folios_before: @folios })
      stuck = @impose(guess, edit effort)
      continue
    }

    Choice { guess, folios_before, refuted } = choices.pop() else return impasse
    effort.spend(steps_to_draw * impasse.links.size)
    @knot.take_back()
    if not impasse.links.has(guess) {
      // The guess had no part in this, so its reverse would fail too.
      stuck = impasse
    } else if refuted is some(other) {
      stuck = Impasse.either_way(guess, impasse, other)
    } else {
      @folios = folios_before
      choices.push(Choice { guess: guess.reversed(), folios_before: [], refuted: impasse })
      stuck = @impose(guess.reversed(), edit effort)
      should_count = stuck is none
    }
  }
}

// Nothing is packed until a claim has taken this many steps, which an ordinary one doesn't.
const first_stint = 200_000

// After that, each search for the same claim still guesses first, for this many looks at each link.
const steps_to_guess = 20

// The trouble is often among a few leaves: those near the new link, or those that guesses have
// foundered on. It's quicker to pack just those, and then there's less to pare down.
fn pack(knot: Graph, link: Link, choices: [Choice], edit effort: Effort) -> Solution? {
  whole = try Puzzle.of(knot, edit effort)
  foundered = choices.flat_map(it => it.refuted?.links.keys() else [])
  for suspects in [whole.leaves_near(link), foundered.flat_map(it => [it.earlier, it.later])] {
    if suspects.is_empty() { continue }
    part = part_around(knot, Set.of(suspects), edit effort)
    if part.links.size < knot.links.size
        and (try Puzzle.of(part, edit effort)).solve(edit effort) is :stuck(impasse) {
      return :stuck(impasse)
    }
  }

  whole.solve(edit effort)
}

// A smaller knot, in which these leaves have no more room to move.
fn part_around(knot: Graph, leaves: Set<LeafId>, edit effort: Effort) -> Graph {
  effort.spend(steps_to_draw * knot.links.size)
  nodes = leaves.map(leaf => knot.node(leaf))
  (outward, inward) = room.steps_around(knot, nodes[0], nodes, edit effort)
  ways = Set.of((outward + inward).map(step => step.link))
  var part = Graph()
  for it in knot.links {
    if ways.has(it) or (leaves.has(it.earlier) and leaves.has(it.later)) { part.add(it) }
  }

  part
}

// Returns one leaf of each run that may have a gap. The first is the nearest to the new link.
fn anchors_in(knot: Graph) -> List<Node> {
  runs = knot.ahead.map(arrows => arrows.filter(it => knot.links[it.link].is_distance()))
  var anchors = List<Node>(), is_counted = List.filled(runs.size, false)
  for node, arrows in runs {
    if is_counted[node] or not arrows.any(it => it.least.abs() > 1) { continue }
    anchors.push(node)
    for other in reach(runs, node) { is_counted[other] = true }
  }

  anchors
}

// Adds the link, and moves leaves later until it holds. The other links all held, so if this goes
// in a circle, it comes back to the new one.
fn Search.impose(edit self, link: Link, edit effort: Effort) -> Impasse? {
  @knot.add(link)
  ends = [@knot.node(link.earlier), @knot.node(link.later)]
  broken = try ends
    .filter_map(end => @knot.ahead[end].first_where(it => @folios[it.to] < @folios[end] + it.least))
    .first()
  @folios[broken.to] = @folios[broken.from] + broken.least
  causes = push_on(@knot.ahead, edit @folios, broken.to, broken.from, edit effort)
  if causes[broken.from] is none { return none }
  Impasse.circle([@knot.step(broken)] + @knot.steps_to([broken.from], causes))
}

// Finds the earliest two leaves that share a folio. It guesses that the one which has moved further
// since `start` goes on, and so disturbs the rest least.
fn Search.next_guess(self, start: [Int]) -> Link? {
  var holders = Map<Int, Node>(), earliest: (Node, Node)? = none
  for node, folio in @folios {
    holder = holders.get_or_insert(folio, node)
    if holder != node and (earliest.map(it => folio < @folios[it.0]) else true) {
      earliest = (holder, node)
    }
  }

  (a, b) = try earliest
  (earlier, later) = (@knot.leaves.key_at(a), @knot.leaves.key_at(b))
  guess = Link { id: guess_id, earlier, later, distance: none }
  if start[a] < start[b] { guess.reversed() } else { guess }
}
