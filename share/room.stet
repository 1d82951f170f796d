// Counts the room in a run's gaps. Trying twenty loose leaves in every order would never end, but
// it's quick to see whether there are twenty positions for them.
import ./effort { Effort }
import ./graph { Arrow, Graph, Node, push_on }
import ./impasse { Impasse, Step }

pub type Count =
  | crowded(Impasse)
  | seated(List<Int>)  // Each leaf's folio, in a book that obeys the knot's links.
  | unsettled          // There's room, if runs could be broken up to use it.

// Works out how early and how late each leaf can be, counting from `anchor`, and gives each
// position to the most pressed leaf that can take it. Its answer is only :unsettled if the knot has
// another run besides the anchor's.
pub fn count(knot: Graph, anchor: Node, edit effort: Effort) -> Count {
  effort.spend(steps_to_seat * knot.leaves.size)
  (earliest, outward) = spread(knot.ahead, anchor, edit effort)
  (mirrored, inward) = spread(knot.behind, anchor, edit effort)
  latest = mirrored.map(folio => -folio)

  var coming = List.filled_by(earliest.size, node => node)
  coming.sort_by(node => -earliest[node])
  var waiting = Heap<Node>(), seated = List<Node>(), folios = copy earliest, folio = 0
  while seated.size < folios.size {
    if waiting.is_empty() { folio = earliest[coming[coming.size - 1]] }
    while coming.last() is some(node) and earliest[node] <= folio {
      waiting.push(node, (a, b) => latest[a] < latest[b])
      _ = coming.pop()
    }

    node = waiting.pop((a, b) => latest[a] < latest[b]) else panic("a leaf was waiting")
    if latest[node] < folio {
      crowd = crowd_around(node, folio, seated, earliest)
      return :crowded(
        Impasse.crowd(
          Set.of(crowd.map(it => knot.leaves.key_at(it))),
          knot.steps_to(crowd, outward),
          knot.steps_to(crowd, inward),
        )
      )
    }

    seated.push(node)
    folios[node] = folio
    folio += 1
  }

  is_obeyed =
    knot.ahead.all(arrows => arrows.all(it => folios[it.to] >= folios[it.from] + it.least))
  if is_obeyed { :seated(folios) } else { :unsettled }
}

// Sorting and seating a leaf are about this many looks at it.
const steps_to_seat = 10

// Returns the steps that say how early these leaves can be, counting from `anchor`, and those that
// say how late.
pub fn steps_around(
  knot: Graph,
  anchor: Node,
  nodes: [Node],
  edit effort: Effort,
) -> (List<Step>, List<Step>) {
  (_, outward) = spread(knot.ahead, anchor, edit effort)
  (_, inward) = spread(knot.behind, anchor, edit effort)
  (knot.steps_to(nodes, outward), knot.steps_to(nodes, inward))
}

// Returns the earliest that each leaf can be if `anchor` is at 0, and the arrow that says so.
fn spread(arrows: [List<Arrow>], anchor: Node, edit effort: Effort) -> (List<Int>, List<Arrow?>) {
  // In a knot, every leaf is reached, and so moved up from here.
  var folios = List.filled(arrows.size, -(1 << 50))
  folios[anchor] = 0
  causes = push_on(arrows, edit folios, anchor, anchor, edit effort)
  (folios, causes)
}

// `late` missed its turn, which would have been at `folio`. Returns it with the leaves that took
// its positions, those that took theirs, and so on.
fn crowd_around(late: Node, folio: Int, seated: [Node], earliest: [Int]) -> List<Node> {
  var taken = 0, first = earliest[late]
  while folio - taken > first {
    taken += 1
    first = min(first, earliest[seated[seated.size - taken]])
  }

  seated[seated.size - taken..] + [late]
}
