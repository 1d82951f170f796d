// Counts the room in a run's gaps. Trying twenty loose leaves in every order would never end, but
// it's quick to see whether there are twenty positions for them.
import ./effort { Effort }
import ./impasse { Answer, Impasse, Leg }
import ./leaf_graph { Arrow, LeafGraph, Node, push_on, reach }

// ## When to count

// The room is counted before any guess, and whenever one has had to be reversed. If that settles
// nothing, it's the next run's turn.
pub type Counter { anchors: List<Node>, turn: Int = 0, is_due: Bool = true }

pub fn Counter.new(knot: LeafGraph) -> Counter { Counter { anchors: anchors_in(knot) } }

pub fn Counter.count_again(edit self) { @is_due = true }

// A run's first count leaves the guesses out, so that a crowd isn't blamed on them if it would be
// there anyway.
pub fn Counter.take_turn(
  edit self,
  unguessed: LeafGraph,
  guessed: LeafGraph,
  edit effort: Effort,
) -> Answer<List<Int>>? {
  if not replace(edit @is_due, false) or @anchors.is_empty() { return none }
  knot = if @turn < @anchors.size { unguessed } else { guessed }
  answer = count(knot, @anchors[@turn % @anchors.size], edit effort)
  if answer is none { @turn += 1 }
  answer
}

// Returns one leaf of each run that may have a gap. The first is the nearest to the new link.
fn anchors_in(knot: LeafGraph) -> List<Node> {
  runs = knot.ahead.map(arrows => arrows.filter(it => knot.links[it.link].is_distance()))
  var anchors = List<Node>(), is_counted = List.filled(runs.size, false)
  for node, arrows in runs {
    if is_counted[node] or not arrows.any(it => it.least.abs() > 1) { continue }
    anchors.push(node)
    for other in reach(runs, node) { is_counted[other] = true }
  }

  anchors
}

// ## Counting

// Works out how early and how late each leaf can be, counting from `anchor`, and gives each
// position to the most pressed leaf that can take it. Returns none if there's room, but other
// runs than the anchor's would have to be broken up to use it.
fn count(knot: LeafGraph, anchor: Node, edit effort: Effort) -> Answer<List<Int>>? {
  effort.spend(looks_to_seat * knot.leaves.size)
  (earliest, outward) = spread(knot.ahead, anchor, edit effort)
  (mirrored, inward) = spread(knot.behind, anchor, edit effort)
  latest = mirrored.map(folio => -folio)

  var coming = List.filled_by(earliest.size, node => node)
  coming.sort_by(node => -earliest[node])
  var waiting = Heap<Node>(), seated = List<Node>(), folios = copy earliest, folio = 0
  while seated.size < folios.size {
    if waiting.is_empty() { folio = earliest[coming[coming.size - 1]] }
    while coming.last() is some(node) and earliest[node] <= folio {
      waiting.push(node, (a, b) => latest[a] < latest[b])
      _ = coming.pop()
    }

    node = waiting.pop((a, b) => latest[a] < latest[b]) else panic("a leaf was waiting")
    if latest[node] < folio {
      crowd = crowd_around(node, folio, seated, earliest)
      return :stuck(
        Impasse.crowd(
          Set.of(crowd.map(it => knot.leaves.key_at(it))),
          knot.legs_to(crowd, outward),
          knot.legs_to(crowd, inward),
        )
      )
    }

    seated.push(node)
    folios[node] = folio
    folio += 1
  }

  is_obeyed =
    knot.ahead.all(arrows => arrows.all(it => folios[it.to] >= folios[it.from] + it.least))
  if is_obeyed { :found(folios) } else { none }
}

// Sorting and seating a leaf are about this many looks at it.
const looks_to_seat = 10

// Returns the legs that say how early these leaves can be, counting from `anchor`, and those that
// say how late.
pub fn legs_around(
  knot: LeafGraph,
  anchor: Node,
  nodes: [Node],
  edit effort: Effort,
) -> (List<Leg>, List<Leg>) {
  (_, outward) = spread(knot.ahead, anchor, edit effort)
  (_, inward) = spread(knot.behind, anchor, edit effort)
  (knot.legs_to(nodes, outward), knot.legs_to(nodes, inward))
}

// Returns the earliest that each leaf can be if `anchor` is at 0, and the arrow that says so.
fn spread(arrows: [List<Arrow>], anchor: Node, edit effort: Effort) -> (List<Int>, List<Arrow?>) {
  // In a knot, every leaf is reached, and so moved up from here.
  var folios = List.filled(arrows.size, -(1 << 50))
  folios[anchor] = 0
  causes = push_on(arrows, edit folios, anchor, anchor, edit effort)
  (folios, causes)
}

// `late` missed its turn, which would have been at `folio`. Returns it with the leaves that took
// its positions, those that took theirs, and so on.
fn crowd_around(late: Node, folio: Int, seated: [Node], earliest: [Int]) -> List<Node> {
  var taken = 0, first = earliest[late]
  while folio - taken > first {
    taken += 1
    first = min(first, earliest[seated[seated.size - taken]])
  }

  seated[seated.size - taken..] + [late]
}
