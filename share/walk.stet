// A chain of reasoning, which goes from leaf to leaf along links and keeps count of the distance.
import ./link { Binding, LeafId, Link, folio, obeys_all }

// A leaf, and how far it is after some other.
pub data Spot { leaf: LeafId, offset: Int }

// Each link goes between two neighboring spots, whose offsets are counted from `start`.
pub type Walk {
  pub readonly start: LeafId,
  pub readonly end: Spot,
  pub readonly links: List<Link>,
  pub readonly spots: List<Spot>,
}
  claim @spots.size == @links.size + 1
  claim if @links.is_empty() { @end.leaf == @start }
  // If the links are true, the count is right.
  claim every binding: Binding {
    if obeys_all(binding, @links) {
      folio(binding, @end.leaf) == folio(binding, @start) + @end.offset
        and (@links.is_empty() or (binding.has(@start) and binding.has(@end.leaf)))
    }
  }

pub fn Walk.new(start: LeafId) -> Walk {
  here = Spot { leaf: start, offset: 0 }
  Walk { start, end: here, links: [], spots: [here] }
}

// Goes to the link's other leaf, whether that's forward or back.
pub fn Walk.follow(edit self, link: Link) {
  require link.is_distance()
  require @end.leaf == link.earlier or @end.leaf == link.later

  @end = if @end.leaf == link.earlier {
    Spot { leaf: link.later, offset: @end.offset + link.least() }
  } else {
    Spot { leaf: link.earlier, offset: @end.offset - link.least() }
  }

  @links.push(link)
  @spots.push(@end)
}

// A leaf's way to the goal has `length` links. The first is at position `link`, and leads to
// `next`.
data Signpost { link: Size, next: LeafId, length: Int }

// The ways to one leaf that have as few links as possible, from all the leaves that are tied to it.
pub type Paths { pub readonly links: List<Link>, goal: LeafId, signposts: Map<LeafId, Signpost> }

pub fn Paths.new(links: [Link], goal: LeafId) -> Paths {
  claim result.links == links

  var by_leaf = Map<LeafId, List<Size>>()
  for i, link in links {
    by_leaf.get_or_insert(link.earlier, []).push(i)
    by_leaf.get_or_insert(link.later, []).push(i)
  }

  // It searches outward from the goal, so each leaf is first reached by a shortest way.
  var signposts = Map<LeafId, Signpost>(), frontier = Deque<(LeafId, Int)>()
  frontier.push_back((goal, 0))
  while frontier.pop_front() is some((leaf, length)) {
    for i in by_leaf.get(leaf) else [] {
      neighbor = if links[i].earlier == leaf { links[i].later } else { links[i].earlier }
      if neighbor == goal or signposts.has(neighbor) { continue }
      signposts[neighbor] = Signpost { link: i, next: leaf, length: length + 1 }
      frontier.push_back((neighbor, length + 1))
    }
  }

  Paths { links, goal, signposts }
}

pub fn Paths.reaches(self, leaf: LeafId) -> Bool { leaf == @goal or @signposts.has(leaf) }

pub fn Paths.length_from(self, from: LeafId) -> Int {
  if from == @goal { 0 } else { @signposts[from].length }
}

// Returns the links on the ways from these leaves, each just once. A single way's are in order.
pub fn Paths.links_from(self, leaves: [LeafId]) -> List<Link> {
  claim every link in result { @links.has(link) }

  var found = List<Link>(), passed = Set<LeafId>()
  for start in leaves {
    var leaf = start
    while leaf != @goal and passed.add(leaf) {
      signpost = @signposts[leaf]
      found.push(@links[signpost.link])
      leaf = signpost.next
    }
  }

  found
}

// The leaves whose ways pass through one leaf are its branch. They're numbered so that a branch's
// numbers are in a row, beginning with that leaf's own.
pub type Branch { first: Int = 0, size: Int = 1 }

// Whether this leaf is on the other's way.
pub fn Branch.has(self, other: Branch) -> Bool { @first <= other.first < @first + @size }

pub fn Paths.branches(self) -> Map<LeafId, Branch> {
  var branches = Map<LeafId, Branch>()
  branches[@goal] = Branch {}
  for leaf, _ in @signposts { branches[leaf] = Branch {} }

  // From the farthest leaf inward, each branch is put at the end of the one that it grows from.
  for leaf in @signposts.keys().reversed() {
    next = @signposts[leaf].next
    branches[leaf].first = branches[next].size
    branches[next].size += branches[leaf].size
  }

  for leaf, signpost in @signposts { branches[leaf].first += branches[signpost.next].first }
  branches
}
