// Parts the leaves that share a folio, a pair at a time, by guessing which of the two comes first.
// A guess that leads to an impasse is taken back, and tried the other way round.
import ./effort { Effort }
import ./impasse { Answer, Impasse }
import ./leaf_graph { LeafGraph, Node, looks_to_draw, push_on }
import ./link { LeafId, Link }

// `knot` has the guesses among its links. The folios obey them all, but two leaves may share one.
// `start` has the folios as they were at first.
pub type Guesser {
  pub readonly knot: LeafGraph,
  folios: List<Int>,
  start: List<Int>,
  guesses: List<Guess> = [],
}

// `refuted` is why the other way round failed, if that has been tried.
data Guess { order: Link, folios_before: List<Int>, refuted: Impasse? = none }

// No claim has this number.
const guess_id = -1

// The folios have to obey the knot's links.
pub fn Guesser.new(take knot: LeafGraph, take folios: List<Int>) -> Guesser {
  Guesser { knot, start: folios, folios }
}

// Making a guess or taking one back is about this many looks at the leaves.
pub fn Guesser.looks_per_round(self) -> Int { 2 * @folios.size }

// Adds the link, and moves leaves later until it holds. Returns the circle if they'd never stop.
// The other links all held, so that comes back to the new one.
pub fn Guesser.impose(edit self, link: Link, edit effort: Effort) -> Impasse? {
  @knot.add(link)
  ends = [@knot.node(link.earlier), @knot.node(link.later)]
  broken = try ends
    .filter_map(end => @knot.ahead[end].first_where(it => @folios[it.to] < @folios[end] + it.least))
    .first()
  @folios[broken.to] = @folios[broken.from] + broken.least
  causes = push_on(@knot.ahead, edit @folios, broken.to, broken.from, edit effort)
  if causes[broken.from] is none { return none }
  Impasse.circle([@knot.leg(broken)] + @knot.legs_to([broken.from], causes))
}

// Makes one more guess, unless the folios are already a book. Returns none if that guess holds.
pub fn Guesser.take_turn(edit self, edit effort: Effort) -> Answer<List<Int>>? {
  order = @next_guess() else return :found(@folios)
  @guesses.push(Guess { order, folios_before: @folios })
  circle = try @impose(order, edit effort)
  effort.spend(@looks_per_round())
  :stuck(circle)
}

// Finds the earliest two leaves that share a folio. It guesses that the one which has moved further
// since the start goes on, and so disturbs the rest least.
fn Guesser.next_guess(self) -> Link? {
  var holders = Map<Int, Node>(), earliest: (Node, Node)? = none
  for node, folio in @folios {
    holder = holders.get_or_insert(folio, node)
    if holder != node and (earliest.map(it => folio < @folios[it.0]) else true) {
      earliest = (holder, node)
    }
  }

  (a, b) = try earliest
  (earlier, later) = (@knot.leaves.key_at(a), @knot.leaves.key_at(b))
  order = Link { id: guess_id, earlier, later, distance: none }
  if @start[a] < @start[b] { order.reversed() } else { order }
}

// Takes guesses back until one that's to blame holds the other way round. If it runs out of them,
// it returns an impasse that no guess has a part in.
pub fn Guesser.back_out(edit self, take dead_end: Impasse, edit effort: Effort) -> Impasse? {
  var impasse = dead_end
  while @guesses.pop() is some(guess) {
    effort.spend(looks_to_draw * impasse.links.size)
    @knot.take_back()

    // If the guess had no part in the impasse, its reverse would fail too.
    if impasse.links.has(guess.order) { impasse = try @reverse(guess, impasse, edit effort) }
    effort.spend(@looks_per_round())
  }

  impasse
}

// The guess has led to the impasse. Returns none if it holds the other way round.
fn Guesser.reverse(
  edit self,
  take guess: Guess,
  take impasse: Impasse,
  edit effort: Effort,
) -> Impasse? {
  Guess { order, folios_before, refuted } = take guess
  if refuted is some(other) { return Impasse.either_way(order, impasse, other) }
  @folios = folios_before
  @guesses.push(Guess { order: order.reversed(), folios_before: [], refuted: impasse })
  @impose(order.reversed(), edit effort)
}

// The leaves of the impasses that have made it reverse a guess.
pub fn Guesser.foundered_on(self) -> List<LeafId> {
  @guesses.flat_map(it => it.refuted?.links.keys() else []).flat_map(it => [it.earlier, it.later])
}
