// How a claim of either kind stands against the accepted ones.
import ./impasse { Why }
import ./link { Binding, ClaimId, Link, is_a_book, obeys }
import ./placing { Clash }

// The links are the accepted ones that are behind it.
pub type Finding =
  // A distance that fits joins two runs. An order that fits is true of some books, but not of all.
  | fits
  | follows(List<Link>)
  | contradicts(List<Link>, Cause)
  | too_tangled

pub type Cause =
  // The distances alone rule it out. The clash with the shortest chain comes first.
  | clashes(List<Clash>)
  // It took a search, since an order has a part in it.
  | impasse(Why)

pub fn Finding.is_contradiction(self) -> Bool { self is :contradicts(_, _) }
pub fn Finding.is_acceptable(self) -> Bool { self is :fits | :follows(_) }

// Returns the numbers of the claims that are behind it, from the lowest.
pub fn Finding.named_claims(self) -> List<ClaimId> {
  claim every id: ClaimId { result.has(id) == @rests_on(id) }
  claim every i in 1..result.size { result[i - 1] < result[i] }

  (:follows(links) | :contradicts(links, _)) = self else return []
  Set.of(links.map(link => link.id)).keys().sorted()
}

pub spec fn Finding.rests_on(self, id: ClaimId) -> Bool {
  match self {
    :follows(links) | :contradicts(links, _) => any link in links { link.id == id }
    :fits | :too_tangled => false
  }
}

// Returns the numbers of the claims that it contradicts, from the lowest.
pub fn Finding.objections(self) -> List<ClaimId> {
  if @is_contradiction() { @named_claims() } else { [] }
}

// No book could obey both the link and the accepted links that have these numbers.
pub spec fn rule_out(ids: [ClaimId], accepted: [Link], link: Link) -> Bool {
  every binding: Binding {
    if is_a_book(binding) and obeys(binding, link) {
      any it in accepted { ids.has(it.id) and not obeys(binding, it) }
    }
  }
}
