// A chain of reasoning, which goes from leaf to leaf along links and keeps count of the distance.
import ./link { Binding, LeafId, Link, folio, obeys_all }

// A leaf, and how far it is after some other.
pub data Spot { leaf: LeafId, offset: Int }

// Each link goes between two neighboring spots, whose offsets are counted from `start`.
pub type Walk {
  pub readonly start: LeafId,
  pub readonly end: Spot,
  pub readonly links: List<Link>,
  pub readonly spots: List<Spot>,
}
  claim @spots.size == @links.size + 1
  claim if @links.is_empty() { @end.leaf == @start }
  // If the links are true, the count is right.
  claim every binding: Binding {
    if obeys_all(binding, @links) {
      folio(binding, @end.leaf) == folio(binding, @start) + @end.offset
        and (@links.is_empty() or (binding.has(@start) and binding.has(@end.leaf)))
    }
  }

pub fn Walk.new(start: LeafId) -> Walk {
  here = Spot { leaf: start, offset: 0 }
  Walk { start, end: here, links: [], spots: [here] }
}

// Goes to the link's other leaf, whether that's forward or back.
pub fn Walk.follow(edit self, link: Link) {
  require @end.leaf == link.earlier or @end.leaf == link.later

  @end = if @end.leaf == link.earlier {
    Spot { leaf: link.later, offset: @end.offset + link.distance }
  } else {
    Spot { leaf: link.earlier, offset: @end.offset - link.distance }
  }

  @links.push(link)
  @spots.push(@end)
}

// Finds the shortest ways between leaves.
pub type Paths { pub readonly links: List<Link>, by_leaf: Map<LeafId, List<Size>> }

pub fn Paths.new(links: [Link]) -> Paths {
  claim result.links == links

  var by_leaf = Map<LeafId, List<Size>>()
  for i, link in links {
    by_leaf.get_or_insert(link.earlier, []).push(i)
    by_leaf.get_or_insert(link.later, []).push(i)
  }

  Paths { links, by_leaf }
}

// Returns the position in `links` of the link to take from each leaf on the way to `goal`. It
// searches outward from there, so the way has as few links as possible.
pub fn Paths.signposts(self, from: LeafId, goal: LeafId) -> Map<LeafId, Size> {
  var signposts = Map<LeafId, Size>(), frontier = Deque<LeafId>()
  frontier.push_back(goal)
  while frontier.pop_front() is some(leaf) and leaf != from {
    for i in @by_leaf.get(leaf) else [] {
      link = @links[i]
      neighbor = if link.earlier == leaf { link.later } else { link.earlier }
      if neighbor == goal or signposts.has(neighbor) { continue }
      signposts[neighbor] = i
      frontier.push_back(neighbor)
    }
  }

  signposts
}
