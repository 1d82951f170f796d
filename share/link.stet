// What a claim says about two leaves, and what it would mean for it to be true.

pub type LeafId = Int
pub type ClaimId = Int

// The largest medieval books have under a thousand leaves, so this leaves room for a set of
// volumes.
pub type Distance = Int where 1 <= it <= 5_000, "Enter a whole number from 1 to 5,000."

// Says that `later` came `distance` leaves after `earlier`, where 1 is directly after. With no
// distance, it says that `later` came somewhere after, and is called an order.
pub data Link { id: ClaimId, earlier: LeafId, later: LeafId, distance: Distance? }

pub fn Link.is_distance(self) -> Bool { @distance is not none }

// The fewest leaves that `later` can be after `earlier`.
pub fn Link.least(self) -> Distance { @distance else 1 }

// The order that puts its two leaves the other way round.
pub fn Link.reversed(self) -> Link {
  Link { id: @id, earlier: @later, later: @earlier, distance: none }
}

pub spec fn are_distances(links: [Link]) -> Bool {
  every link in links { link.is_distance() }
}

// One way that the book might have been bound, which gives each leaf its folio number. Nobody knows
// the real one, so the proofs speak of every binding that there could be. The numbers are wide
// enough to lay any runs end to end.
pub type Binding = SpecMap<LeafId, i128>

pub spec fn folio(binding: Binding, leaf: LeafId) -> Int { binding.get(leaf) else i128(leaf) }

pub spec fn obeys(binding: Binding, link: Link) -> Bool {
  binding.has(link.earlier) and binding.has(link.later) and match link.distance {
    some(distance) => folio(binding, link.later) == folio(binding, link.earlier) + distance
    none => folio(binding, link.later) > folio(binding, link.earlier)
  }
}

pub spec fn obeys_all(binding: Binding, links: [Link]) -> Bool {
  every link in links { obeys(binding, link) }
}

// No two leaves have the same folio number.
pub spec fn is_a_book(binding: Binding) -> Bool {
  every a, first in binding {
    every b, second in binding { a == b or first != second }
  }
}

// If a book has both of an order's leaves, it obeys just one of that order and its reverse.
pub proof fn one_comes_first(binding: Binding, order: Link) {
  require is_a_book(binding) and binding.has(order.earlier) and binding.has(order.later)
  require order.distance is none and order.earlier != order.later
  claim obeys(binding, order) != obeys(binding, order.reversed())
}

// Whether the book could have been bound like this, if all the links are true.
pub spec fn is_possible(binding: Binding, links: [Link]) -> Bool {
  is_a_book(binding) and obeys_all(binding, links)
}

// Whether the links could all be true of one book.
pub spec fn could_all_be_true(links: [Link]) -> Bool {
  any binding: Binding { is_possible(binding, links) }
}

// Whether one book could obey the link as well as the accepted ones.
pub spec fn fits_with(accepted: [Link], link: Link) -> Bool {
  any binding: Binding { is_possible(binding, accepted) and obeys(binding, link) }
}
