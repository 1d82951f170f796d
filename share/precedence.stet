// Which pieces the accepted claims put before which. A piece is a run or a loose leaf.
//
// This only follows steps. A step goes forward to a later leaf of the same run, or along an order.
// So it may miss that one piece precedes another, if only lack of room forces that.
import ./accepted { Accepted }
import ./link { Binding, LeafId, Link, folio, obeys_all }
import ./runs
import ./runs { Run }

// For each of some leaves, others that are all in one direction from it.
type Neighbors = Map<LeafId, Set<LeafId>>

// `ahead` has the leaves that steps lead to from each piece's last leaf, and `behind` has those
// from which they lead to its first.
pub type Precedence {
  pub readonly links: List<Link>,
  pub readonly pieces: List<Run>,
  ahead: Neighbors = Map(),
  behind: Neighbors = Map(),
}
  claim every binding: Binding {
    if obeys_all(binding, @links) {
      lie(binding, @ahead, :after) and lie(binding, @behind, :before)
    }
  }

type Direction = before | after

spec fn lie(binding: Binding, neighbors: Neighbors, direction: Direction) -> Bool {
  every leaf, others in neighbors {
    every other in others { lies(binding, other, direction, leaf) }
  }
}

spec fn lies(binding: Binding, other: LeafId, direction: Direction, leaf: LeafId) -> Bool {
  match direction {
    :before => folio(binding, other) < folio(binding, leaf)
    :after => folio(binding, other) > folio(binding, leaf)
  }
}

pub fn Precedence.new(accepted: Accepted, leaves: [LeafId]) -> Precedence {
  claim result.links == accepted.links and result.pieces == runs.all(accepted.placing, leaves)

  pieces = runs.all(accepted.placing, leaves)
  if accepted.orders.is_empty() { return Precedence { links: accepted.links, pieces } }

  steps = steps_forward(accepted, pieces)
  Precedence {
    links: accepted.links,
    pieces,
    ahead: follow(steps, pieces.map(run => run.last()), :after),
    behind: follow(steps, pieces.map(run => run.first()), :before),
  }
}

// Each is from a leaf to a later one: along an order, or to the next of the same run.
pub fn steps_forward(accepted: Accepted, pieces: [Run]) -> List<(LeafId, LeafId)> {
  claim every run in pieces {
    every i in 1..run.spots.size { result.has((run.spots[i - 1].leaf, run.spots[i].leaf)) }
  }

  accepted.orders.map(it => (it.earlier, it.later)) + pieces.flat_map(run => run.neighbors())
}

// Returns the leaves that the steps put in one direction from each start.
fn follow(steps: [(LeafId, LeafId)], starts: [LeafId], direction: Direction) -> Neighbors {
  claim every binding: Binding {
    if go_forward(binding, steps) { lie(binding, result, direction) }
  }

  var next = Neighbors(), found = Neighbors()
  for (earlier, later) in steps {
    invariant every binding: Binding {
      if go_forward(binding, steps) { lie(binding, next, direction) }
    }

    (from, to) = if direction is :after { (earlier, later) } else { (later, earlier) }
    next.get_or_insert(from, Set()).add(to)
  }

  for start in starts {
    invariant every binding: Binding {
      if go_forward(binding, steps) { lie(binding, found, direction) }
    }

    found[start] = reached(next, start)
  }

  found
}

pub spec fn go_forward(binding: Binding, steps: [(LeafId, LeafId)]) -> Bool {
  every step in steps { folio(binding, step.0) < folio(binding, step.1) }
}

fn reached(next: Neighbors, start: LeafId) -> Set<LeafId> {
  claim carries_on(next, start, result)

  var found = Set<LeafId>(), waiting: List<LeafId> = [start]
  while waiting.pop() is some(leaf) {
    invariant carries_on(next, start, found)
    invariant every it in waiting { it == start or found.has(it) }

    onward = next.get(leaf) else continue
    for other in onward {
      invariant carries_on(next, start, found)
      invariant leaf == start or found.has(leaf)
      invariant every it in waiting { it == start or found.has(it) }

      if found.add(other) { waiting.push(other) }
    }
  }

  found
}

// Whichever direction each leaf's neighbors are in, these are all in that direction from `start`.
spec fn carries_on(next: Neighbors, start: LeafId, leaves: Set<LeafId>) -> Bool {
  every binding: Binding {
    every direction: Direction {
      if lie(binding, next, direction) {
        every leaf in leaves { lies(binding, leaf, direction, start) }
      }
    }
  }
}

pub fn Precedence.precedes(self, piece: Run, other: Run) -> Bool {
  claim every binding: Binding {
    if result and obeys_all(binding, @links) {
      folio(binding, piece.last()) < folio(binding, other.first())
    }
  }

  @ahead.get(piece.last())?.has(other.first()) == true
}

// Whether the whole piece is after one leaf and before the other.
pub fn Precedence.is_between(self, piece: Run, earlier: LeafId, later: LeafId) -> Bool {
  claim every binding: Binding {
    if result and obeys_all(binding, @links) {
      folio(binding, earlier) < folio(binding, piece.first())
        and folio(binding, piece.last()) < folio(binding, later)
    }
  }

  @behind.get(piece.first())?.has(earlier) == true and @ahead.get(piece.last())?.has(later) == true
}
