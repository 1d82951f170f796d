// Links as arrows between leaves, for working out how early or late each leaf can be.
import ./effort { Effort }
import ./impasse { Leg }
import ./link { LeafId, Link }

// A leaf's position in `LeafGraph.leaves`.
pub type Node = Size

// Says that `to` is at least `least` after `from`, because of the link that's at position `link`.
pub data Arrow { from: Node, to: Node, least: Int, link: Size }

// An order makes one arrow, and a distance makes one each way. `ahead` has those that leave each
// leaf. `behind` has the same for the book's mirror image, in which every arrow is turned round.
pub type LeafGraph {
  pub readonly leaves: Set<LeafId> = Set(),
  pub readonly links: List<Link> = [],
  pub readonly ahead: List<List<Arrow>> = [],
  pub readonly behind: List<List<Arrow>> = [],
}

// Drawing a link's arrows and finding its part of the book are about this many looks at it.
pub const looks_to_draw = 8

pub fn LeafGraph.new() -> LeafGraph { LeafGraph {} }

pub fn LeafGraph.node(self, leaf: LeafId) -> Node {
  @leaves.position(leaf) else panic("the leaf is in the graph")
}

pub fn LeafGraph.include(edit self, leaf: LeafId) -> Node {
  if @leaves.position(leaf) is some(node) { return node }
  @leaves.add(leaf)
  @ahead.push([])
  @behind.push([])
  @leaves.size - 1
}

pub fn LeafGraph.add(edit self, link: Link) {
  (earlier, later) = (@include(link.earlier), @include(link.later))
  @draw(earlier, later, link.least())
  if link.is_distance() { @draw(later, earlier, -link.least()) }
  @links.push(link)
}

fn LeafGraph.draw(edit self, from: Node, to: Node, least: Int) {
  @ahead[from].push(Arrow { from, to, least, link: @links.size })
  @behind[to].push(Arrow { from: to, to: from, least, link: @links.size })
}

// Takes back the last link that was added, which has to be an order.
pub fn LeafGraph.take_back(edit self) {
  order = @links.pop() else panic("a link was added")
  (earlier, later) = (@node(order.earlier), @node(order.later))
  _ = (@ahead[earlier].pop(), @behind[later].pop())
}

pub fn LeafGraph.leg(self, arrow: Arrow) -> Leg {
  Leg { link: @links[arrow.link], is_forward: arrow.least > 0 }
}

// Returns the nodes that the arrows lead to from `start`, with the nearest first.
pub fn reach(arrows: [List<Arrow>], start: Node) -> List<Node> {
  var found: List<Node> = [start], is_found = List.filled(arrows.size, false), done = 0
  is_found[start] = true
  while done < found.size {
    for arrow in arrows[found[done]] {
      if not replace(edit is_found[arrow.to], true) { found.push(arrow.to) }
    }

    done += 1
  }

  found
}

// Moves leaves later, as little as it can, until all the arrows hold again after `start` has moved.
// It stops early if it has to move `watched`. Returns the arrow that last moved each leaf.
pub fn push_on(
  arrows: [List<Arrow>],
  edit folios: List<Int>,
  start: Node,
  watched: Node,
  edit effort: Effort,
) -> List<Arrow?> {
  var causes = List<Arrow?>.filled(arrows.size, none)
  var waiting = Deque<Node>(), is_waiting = List.filled(arrows.size, false)
  waiting.push_back(start)
  while waiting.pop_front() is some(node) {
    effort.spend(arrows[node].size)
    is_waiting[node] = false
    for arrow in arrows[node] {
      if folios[arrow.to] >= folios[node] + arrow.least { continue }
      folios[arrow.to] = folios[node] + arrow.least
      causes[arrow.to] = arrow
      if arrow.to == watched { return causes }
      if not replace(edit is_waiting[arrow.to], true) { waiting.push_back(arrow.to) }
    }
  }

  causes
}

// Returns the legs that moved these leaves, each after those that led to it.
pub fn LeafGraph.legs_to(self, nodes: [Node], take causes: List<Arrow?>) -> List<Leg> {
  var legs = List<Leg>()
  for end in nodes {
    var way = List<Leg>(), node = end
    while causes[node].take() is some(arrow) {
      way.push(@leg(arrow))
      node = arrow.from
    }

    legs.append(way.reversed())
  }

  legs
}
