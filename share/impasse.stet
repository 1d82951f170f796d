// Reasons why no book obeys some links. A search proposes them, but can only make one by the
// functions here, and each of those checks the reasoning or needs a proof of it.
import ./link { Binding, LeafId, Link, folio, is_a_book, obeys }

// A link that some reasoning follows. It says that `to()` is at least `least()` leaves after
// `from()`. Only a distance can be followed backward, and that count is then negative.
pub data Leg { link: Link, is_forward: Bool = true } where is_forward or link.distance is not none

fn Leg.from(self) -> LeafId {
  if @is_forward { @link.earlier } else { @link.later }
}

fn Leg.to(self) -> LeafId {
  if @is_forward { @link.later } else { @link.earlier }
}

fn Leg.least(self) -> Int {
  if @is_forward { @link.least() } else { -@link.least() }
}

pub type Why =
  // Without its first leg, the circle has `to` at most this far after `from`.
  | circle(from: LeafId, to: LeafId, most: Int)
  // These leaves have only so many positions between them.
  | crowd(List<LeafId>, room: Int)
  // However these leaves are arranged, two of them share a position.
  | collision(List<LeafId>)

pub type Impasse { pub readonly links: Set<Link>, pub readonly why: Why }
  claim every binding: Binding { not (is_a_book(binding) and obeys_each(binding, @links)) }

// What any way of searching comes to: a book, in the form that it was found in, or why there's
// none.
pub type Answer<Folios> = found(Folios) | stuck(Impasse)

pub spec fn obeys_each(binding: Binding, links: Set<Link>) -> Bool {
  every link in links { obeys(binding, link) }
}

// The legs have to lead from a leaf back to itself, and yet gain ground.
pub fn Impasse.circle(legs: [Leg]) -> Impasse {
  start = legs[0].from()
  var links = Set<Link>(), leaf = start, gained = 0
  for leg in legs {
    invariant every binding: Binding {
      if obeys_each(binding, links) { folio(binding, leaf) >= folio(binding, start) + gained }
    }

    if leg.from() != leaf { panic("each leg begins where the last one ended") }
    links.add(leg.link)
    leaf = leg.to()
    gained += leg.least()
  }

  if leaf != start or gained <= 0 { panic("the legs put a leaf after itself") }
  Impasse { links, why: :circle(start, legs[0].to(), legs[0].least() - gained) }
}

// The legs have to confine the leaves to fewer positions than there are leaves. Those `outward`
// spread from one leaf, and say how early each can be. Those `inward` lead back to that leaf, and
// say how late. In both, the legs that are nearest to it come first.
pub fn Impasse.crowd(leaves: Set<LeafId>, outward: [Leg], inward: [Leg]) -> Impasse {
  anchor = outward[0].from()
  var links = Set<Link>()
  links.add(outward[0].link)
  earliest = bounds(edit links, anchor, outward, true)
  latest = bounds(edit links, anchor, inward, false)
  crowd = leaves.keys()
  first = crowd.map(leaf => earliest[leaf]).min() else panic("a crowd has leaves")
  last = crowd.map(leaf => latest[leaf]).max() else panic("a crowd has leaves")
  room = last + 1 - first
  if not (0 <= room < crowd.size) { panic("a crowd has more leaves than positions") }
  prove every binding: Binding { not (is_a_book(binding) and obeys_each(binding, links)) } by {
    if is_a_book(binding) and obeys_each(binding, links) {
      prove binding.has(anchor)
      prove every leaf in crowd {
        binding.has(leaf) and first <= folio(binding, leaf) - folio(binding, anchor) <= last
      }

      pigeonhole_in_range(
        crowd,
        leaf => folio(binding, leaf),
        folio(binding, anchor) + first,
        folio(binding, anchor) + last + 1,
      )
    }
  }

  Impasse { links, why: :crowd(crowd, room) }
}

// Adds the legs' links, and returns how far after `anchor` each of their leaves then is: at least,
// if they go outward, and otherwise at most.
pub fn bounds(
  edit links: Set<Link>,
  anchor: LeafId,
  legs: [Leg],
  go_outward: Bool,
) -> Map<LeafId, Int> {
  claim every link in old links { links.has(link) }
  claim every binding: Binding {
    if obeys_each(binding, links) { is_bounded(binding, result, anchor, go_outward) }
  }

  var found = Map<LeafId, Int>()
  found[anchor] = 0
  for leg in legs {
    invariant every link in old links { links.has(link) }
    invariant every binding: Binding {
      if obeys_each(binding, links) { is_bounded(binding, found, anchor, go_outward) }
    }

    links.add(leg.link)
    if go_outward {
      found[leg.to()] = found[leg.from()] + leg.least()
    } else {
      found[leg.from()] = found[leg.to()] - leg.least()
    }
  }

  found
}

spec fn is_bounded(
  binding: Binding,
  limits: Map<LeafId, Int>,
  anchor: LeafId,
  is_lower: Bool,
) -> Bool {
  every leaf, limit in limits {
    offset = folio(binding, leaf) - folio(binding, anchor)
    (leaf == anchor or binding.has(leaf))
      and if is_lower { offset >= limit } else { offset <= limit }
  }
}

// Of two leaves, one comes first. So if `guess` leads to one impasse, and its reverse to another,
// then the rest of their links are to blame.
pub fn Impasse.either_way(guess: Link, one: Impasse, other: Impasse) -> Impasse {
  require guess.distance is none and guess.earlier != guess.later

  reverse = guess.reversed()
  links = one.links.filter(it => it != guess).union(other.links.filter(it => it != reverse))
  if not mention(links, guess.earlier) or not mention(links, guess.later) {
    panic("a guess is about leaves that the links tie down")
  }

  leaves = [guess.earlier, guess.later] + one.why.leaves() + other.why.leaves()
  Impasse { links, why: :collision(Set.of(leaves).keys()) }
}

// For a search that's proved to miss no book, and has found none.
pub fn Impasse.collision(links: Set<Link>, leaves: [LeafId]) -> Impasse {
  proved require every binding: Binding { not (is_a_book(binding) and obeys_each(binding, links)) }

  Impasse { links, why: :collision(leaves) }
}

fn mention(links: Set<Link>, leaf: LeafId) -> Bool {
  links.any(link => link.earlier == leaf or link.later == leaf)
}

// The leaves that the reasoning had to keep apart.
fn Why.leaves(self) -> List<LeafId> {
  match self {
    :circle(_, _, _) => []
    :crowd(leaves, _) | :collision(leaves) => leaves
  }
}
